// Keeps labels apart. Positions are in whole pixels.

// Moves labels as little as it can, so that they keep their order, stay from `top` to `bottom` and
// are at least `gap` apart.
pub fn spread(wanted: [Int], gap: Size, top: Int, bottom: Int) -> List<Int> {
  require top + (wanted.size - 1) * gap <= bottom
  claim result.size == wanted.size
  claim every y in result { top <= y <= bottom }
  claim every j in 0..result.size {
    every i in 0..j { result[i] + gap <= result[j] }
  }

  proposed = center_crowds(wanted, gap)
  var placed = List<Int>(), lowest = top, highest = bottom - (wanted.size - 1) * gap
  for at in 0..wanted.size {
    invariant placed.size == at and top <= lowest <= highest
    invariant highest == bottom - (wanted.size - 1 - at) * gap
    invariant every y in placed { top <= y <= bottom and y + gap <= lowest }
    invariant every j in 0..placed.size {
      every i in 0..j { placed[i] + gap <= placed[j] }
    }

    y = proposed[at].clamp(lowest, highest)
    placed.push(y)
    lowest = y + gap
    highest += gap
  }

  placed
}

// Labels that touch. `total` adds up where each of them would like the first to be.
data Crowd { count: Int, total: Int }

fn Crowd.start(self) -> Int { @total.floor_div(@count) }

// Joins labels that collide into crowds, and centers each crowd on where its labels want to be.
fn center_crowds(wanted: [Int], gap: Size) -> List<Int> {
  var crowds = List<Crowd>()
  for y in wanted {
    var crowd = Crowd { count: 1, total: y }
    while crowds.last() is some(above) and above.start() + above.count * gap > crowd.start() {
      crowd.total += above.total - crowd.count * above.count * gap
      crowd.count += above.count
      _ = crowds.pop()
    }

    crowds.push(crowd)
  }

  crowds.flat_map(crowd => List.filled_by(crowd.count, i => crowd.start() + i * gap))
}

expect spread([10, 50, 90], 20, 0, 100) == [10, 50, 90]
expect spread([50, 50, 50], 20, 0, 100) == [30, 50, 70]
expect spread([40, 60, 60, 200], 20, 0, 300) == [33, 53, 73, 200]
expect spread([0, 0, 100, 100], 20, 0, 100) == [0, 20, 80, 100]
