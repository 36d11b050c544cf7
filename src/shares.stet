// Shares out the weight among pollsters, so that none has more than the limit.
//
// Shares are integers, so that the limit holds exactly and not just to within rounding.

// The parts that all of the shares add up to.
pub const all_parts = 1_000_000_000

// The most that one pollster may have, in percent.
pub type Limit = Int where 1 <= it <= 100

// A pollster that's available is fully present. As its last poll ages, its presence fades, and the
// most that it can be given fades too. Otherwise the limit would hand a stale poll all the weight
// that the others can't take, and the line would jump on the day that the poll dropped out.
pub const fully_present = 100_000
pub type Presence = Int where 1 <= it <= fully_present

// `weight` is what a pollster would have if there were no limit. It's above zero.
pub data Bid { weight: F64, presence: Presence }

spec fn available(bids: [Bid]) -> Int { bids.count(bid => bid.presence == fully_present) }

// A share is within the limit, or else no more than an equal part among `pollsters`, rounded up.
pub spec fn is_fair(share: Int, limit: Int, pollsters: Int) -> Bool {
  share * 100 <= limit * all_parts or (share - 1) * pollsters < all_parts
}

// Returns each pollster's share. Those that aren't held back are in proportion to their weights.
pub fn share_out(bids: [Bid], limit: Limit) -> List<Int> {
  require not bids.is_empty()
  claim result.size == bids.size and result.sum() == all_parts
  claim every share in result { share >= 0 }

  // With enough pollsters available, none is over the limit.
  claim if available(bids) * limit >= 100 {
    every share in result { share * 100 <= limit * all_parts }
  }

  // With too few, none that's over the limit has more than an equal part, rounded up.
  claim every share in result { is_fair(share, limit, available(bids)) }

  most = ceilings(bids, limit)
  settle(fill(bids, most), most)
}

// Returns the most that each pollster may have. These are raised above the limit only as far as it
// takes for them to reach `all_parts`.
fn ceilings(bids: [Bid], limit: Limit) -> List<Int> {
  require not bids.is_empty()
  claim result.size == bids.size and result.sum() >= all_parts
  claim every most in result { most >= 0 }
  claim every most in result { is_fair(most, limit, available(bids)) }

  var present = 0
  for at, bid in bids {
    invariant present == bids[..at].sum(each => each.presence)
    invariant present >= at and present >= available(bids[..at]) * fully_present

    present += bid.presence
  }

  var allowed = List<Int>()
  for at, bid in bids {
    invariant allowed.size == at
    invariant allowed.sum() * present >= all_parts * bids[..at].sum(each => each.presence)
    invariant every most in allowed { most >= 0 }

    within_limit = all_parts / 100 * limit * bid.presence / fully_present
    equal_part = (all_parts * bid.presence).ceil_div(present)
    allowed.push(max(within_limit, equal_part))
  }

  allowed
}

// Proposes the shares. It serves first those that would overshoot their ceilings the furthest, and
// what they can't take goes to the rest in proportion.
fn fill(bids: [Bid], most: [Int]) -> List<Int> {
  order = List.filled_by(bids.size, i => i).sorted_by(i => F64(most[i]) / bids[i].weight)

  // Summing from the end keeps a tiny weight from being lost beside a huge one.
  var weight_from = List.filled(bids.size + 1, 0.0)
  for at, i in reverse order { weight_from[at] = weight_from[at + 1] + bids[i].weight }

  var proposed = List.filled(bids.size, 0), left = all_parts
  for at, i in order {
    fair = (F64(left) * (bids[i].weight / weight_from[at])).round().to_int()
      else panic("weights are above zero")
    proposed[i] = min(fair, most[i])
    left -= proposed[i]
  }

  proposed
}

// Keeps as near to the proposal as it can while staying under the ceilings and giving out all of
// the parts.
fn settle(proposed: [Int], most: [Int]) -> List<Int> {
  proved require most.sum() >= all_parts and every ceiling in most { ceiling >= 0 }
  claim result.size == most.size and result.sum() == all_parts
  claim every i, share in result { 0 <= share <= most[i] }

  var settled = List<Int>(), left = all_parts, room = most.sum()
  for at, ceiling in most {
    invariant settled.size == at and settled.sum() + left == all_parts
    invariant room == most[at..].sum() and 0 <= left <= room

    room -= ceiling
    share = proposed[at].clamp(max(left - room, 0), min(ceiling, left))
    settled.push(share)
    left -= share
  }

  settled
}
