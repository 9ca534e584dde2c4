// Divides one viewer's budget among the people that they watch.

import ./terms
import ./video { Bitrate, Layer, ParticipantId, Places }

// One sender's part of a viewer's budget.
pub data Share {
  sender: ParticipantId,
  is_pinned: Bool,
  priority: Int = 0,
  // The layers that the viewer can use, cheapest first.
  layers: [Layer],
  // How far up `layers` this share has got. 0 is no video, and 1 is the cheapest layer.
  level: Size = 0,
} where level <= layers.size

pub fn Share.chosen(self) -> Layer? { @layers.get(@level - 1) }

pub spec fn Share.cost(self) -> Int {
  if @level == 0 { 0 } else { @layers[@level - 1].bitrate }
}

// Whether a share has its best layer, or would need more than `spare` to move up to the next.
pub spec fn Share.is_stuck(self, spare: Int) -> Bool {
  @level == @layers.size or @layers[@level].bitrate - @cost() > spare
}

// Whether a share has no video, and `filled` places are all that the limit allows.
pub spec fn Share.is_shut_out(self, filled: Int, limit: Places?) -> Bool {
  @level == 0 and terms.is_full(filled, limit)
}

// Whether a share can't rise with what's left of the bandwidth and, if there's a limit, the places.
spec fn Share.is_settled(self, spare: Int, free_places: Places?) -> Bool {
  @is_stuck(spare) or (@level == 0 and free_places == 0)
}

// Whether two shares differ in nothing but their level and priority.
pub spec fn Share.is_for_same_tile(self, other: Share) -> Bool {
  @sender == other.sender and @is_pinned == other.is_pinned and @layers == other.layers
}

pub spec fn total_cost(shares: [Share]) -> Int { shares.sum(share => share.cost()) }

pub spec fn pinned_cost(shares: [Share]) -> Int {
  shares.sum(share => if share.is_pinned { share.cost() } else { 0 })
}

pub spec fn total_places(shares: [Share]) -> Int { shares.count(share => share.level > 0) }

pub spec fn pinned_places(shares: [Share]) -> Int {
  shares.count(share => share.is_pinned and share.level > 0)
}

spec fn levels_left(shares: [Share]) -> Int { shares.sum(share => share.layers.size - share.level) }

// Sets the level of each share, which starts at 0. The pinned shares take all that they can use,
// and the others divide the rest. Each group goes by priority, and then by its order in the list.
// If there's a limit, its places go in that same order, to the shares that can afford any video.
pub fn divide(budget: Bitrate, edit shares: [Share], limit: Places?) {
  proved require every share in shares { share.level == 0 }

  // **Budget.**
  claim total_cost(shares) <= budget

  // **No wasted budget** and **No wasted place.** What's left couldn't raise any share that has a
  // place, or could have one.
  claim every share in shares {
    share.is_stuck(budget - total_cost(shares)) or share.is_shut_out(total_places(shares), limit)
  }

  // **Video limit.**
  claim terms.is_within(total_places(shares), limit)

  // **Pinned first.** No pinned share could rise, even with all the bandwidth and places that the
  // others were given.
  claim every share in shares {
    if share.is_pinned {
      share.is_stuck(budget - pinned_cost(shares))
        or share.is_shut_out(pinned_places(shares), limit)
    }
  }

  // Only the order and the levels change.
  claim every share in shares {
    any before in old shares { share.is_for_same_tile(before) }
  }

  claim every before in old shares {
    any share in shares { share.is_for_same_tile(before) }
  }

  claim if (old shares).all_distinct(share => share.sender) {
    shares.all_distinct(share => share.sender)
  }

  shares.sort_with((a, b) => a.priority > b.priority)
  var free_places = limit
  left = raise_group(edit shares, true, budget, edit free_places)
  _ = raise_group(edit shares, false, left, edit free_places)
}

// Whether only the levels of one group's shares differ.
spec fn is_same_outside_group(before: [Share], after: [Share], is_pinned: Bool) -> Bool {
  every at, share in after {
    share.is_for_same_tile(before[at])
      and (share.is_pinned == is_pinned or share.level == before[at].level)
  }
}

// Raises the pinned shares, or else the others, and returns what's left of `available`. Each round
// offers every share one step, so nobody gets a second layer at the cost of another's first.
fn raise_group(
  edit shares: [Share],
  is_pinned: Bool,
  available: Int,
  edit free_places: Places?,
) -> Int {
  proved require 0 <= available and total_cost(shares) + available <= Bitrate.max_value()
  claim result >= 0
  claim total_cost(shares) + result == total_cost(old shares) + available
  claim pinned_cost(shares)
    == pinned_cost(old shares) + if is_pinned { available - result } else { 0 }
  claim (free_places is none) == (old free_places is none)
  claim if old free_places is some(before) {
    total_places(shares) + (free_places else 0) == total_places(old shares) + before
  }

  claim pinned_places(shares)
    == pinned_places(old shares)
      + if is_pinned { total_places(shares) - total_places(old shares) } else { 0 }
  claim is_same_outside_group(old shares, shares, is_pinned)
  claim every share in shares {
    if share.is_pinned == is_pinned { share.is_settled(result, free_places) }
  }

  var left = available
  loop {
    decreases levels_left(shares)
    invariant total_cost(shares) + left == total_cost(old shares) + available

    spec levels_before = levels_left(shares)
    var has_raised = false
    for at, edit share in shares {
      invariant total_cost(shares) + left == total_cost(old shares) + available
      invariant levels_left(shares) <= levels_before - if has_raised { 1 } else { 0 }

      // A round that raises nobody has found every share in the group settled.
      invariant has_raised or every done in shares[..at] {
        if done.is_pinned == is_pinned { done.is_settled(left, free_places) }
      }

      if share.is_pinned == is_pinned and share.raise(edit left, edit free_places) {
        has_raised = true
      }
    }

    if not has_raised { return left }
  }
}

// Moves up a level and takes the difference from `left`, if there's a level and `left` covers it.
// If places are limited, the first level takes one of those too.
fn Share.raise(edit self, edit left: Int, edit free_places: Places?) -> Bool {
  proved require 0 <= left <= Bitrate.max_value()

  next = @layers.get(@level) else return false
  step = Int(next.bitrate) - (@chosen()?.bitrate else 0)
  if step > left { return false }

  if @level == 0 and edit free_places is some(free) {
    if free == 0 { return false }
    free -= 1
  }

  left -= step
  @level += 1
  true
}
