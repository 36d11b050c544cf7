// Keeps labels apart. Positions are in whole pixels.

// Moves labels as little as it can, so that they keep their order, stay from `top` to `bottom` and
// are at least `gap` apart.
pub fn spread(wanted: [Int], gap: Size, top: Int, bottom: Int) -> List<Int> {
  require top + (wanted.size - 1) * gap <= bottom
  claim result.size == wanted.size
  claim every y in result { top <= y <= bottom }
  claim every j in 0..result.size {
    every i in 0..j { result[i] + gap <= result[j] }
  }

  proposed = center_crowds(wanted, gap)
  var placed = List<Int>(), lowest = top, highest = bottom - (wanted.size - 1) * gap
  for at in 0..wanted.size {
    invariant placed.size == at and top <= lowest <= highest
    invariant highest == bottom - (wanted.size - 1 - at) * gap

    y = proposed[at].clamp(lowest, highest)
    placed.push(y)
    lowest = y + gap
    highest += gap
  }

  placed
}

// Labels that touch. `total` adds up where each of them would like the first to be.
data Crowd { count: Int, total: Int }

fn Crowd.start(self) -> Int { @total.floor_div(@count) }

// Joins labels that collide into crowds, and centers each crowd on where its labels want to be.
fn center_crowds(wanted: [Int], gap: Size) -> List<Int> {
  var crowds = List<Crowd>()
  for y in wanted {
    var crowd = Crowd { count: 1, total: y }
    while crowds.last() is some(above) and above.start() + above.count * gap > crowd.start() {
      crowd.total += above.total - crowd.count * above.count * gap
      crowd.count += above.count
      _ = crowds.pop()
    }

    crowds.push(crowd)
  }

  crowds.flat_map(crowd => List.filled_by(crowd.count, i => crowd.start() + i * gap))
}

pub data Span { left: Int, right: Int }

// A staircase of labels is easiest to read, but only this many steps are worth the room.
const staircase_lanes = 4

// Gives each label a lane in which it touches no other. A label goes above all the earlier ones
// that it overlaps if that's still on the staircase, and otherwise in the lowest lane that's free.
pub fn stack(spans: [Span]) -> List<Size> {
  claim result.size == spans.size
  claim every j in 0..spans.size {
    every i in 0..j {
      result[i] != result[j] or spans[i].right < spans[j].left or spans[j].right < spans[i].left
    }
  }

  var lanes = List<Size>()
  for at, span in spans {
    var taken = Set<Size>(), lane: Size = 0
    for i in 0..at {
      invariant every k in 0..i {
        taken.has(lanes[k]) or spans[k].right < span.left or span.right < spans[k].left
      }

      if spans[i].left <= span.right and span.left <= spans[i].right {
        taken.add(lanes[i])
        lane = max(lane, lanes[i] + 1)
      }
    }

    if lane >= staircase_lanes { lane = 0 }
    while taken.has(lane) { lane += 1 }
    lanes.push(lane)
  }

  lanes
}

test "a chain of labels climbs a staircase, and then starts again" {
  chain = List.filled_by(6, i => Span { left: 10 * i, right: 10 * i + 15 })
  expect stack(chain) == [0, 1, 2, 3, 0, 1]
  expect stack(List.filled(6, Span { left: 0, right: 9 })) == [0, 1, 2, 3, 4, 5]
}

expect spread([10, 50, 90], 20, 0, 100) == [10, 50, 90]
expect spread([50, 50, 50], 20, 0, 100) == [30, 50, 70]
expect spread([40, 60, 60, 200], 20, 0, 300) == [33, 53, 73, 200]
expect spread([0, 0, 100, 100], 20, 0, 100) == [0, 20, 80, 100]
