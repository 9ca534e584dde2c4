// Divides one viewer's budget among the people that they watch.

import ./video { Bitrate, Layer, ParticipantId }

// One sender's part of a viewer's budget.
pub data Share {
  sender: ParticipantId,
  is_pinned: Bool,
  priority: Int = 0,
  // The layers that the viewer can use, cheapest first.
  layers: [Layer],
  // How far up `layers` this share has got. 0 is no video, and 1 is the cheapest layer.
  level: Size = 0,
} where level <= layers.size

pub fn Share.chosen(self) -> Layer? { @layers.get(@level - 1) }

// What this share would cost at a level.
fn Share.cost_at(self, level: Size) -> Bitrate {
  require level <= @layers.size

  if level == 0 { 0 } else { @layers[level - 1].bitrate }
}

// Sets the level of each share, which starts at 0. The pinned shares take all that they can use,
// and the others divide the rest. Each group goes by priority, and then by its order in the list.
pub fn divide(budget: Bitrate, edit shares: [Share]) {
  shares.sort_with((a, b) => a.priority > b.priority)
  left = raise_group(edit shares, true, budget)
  _ = raise_group(edit shares, false, left)
}

// Raises the pinned shares, or else the others, and returns what's left of `available`. Each round
// offers every share one step, so nobody gets a second layer at the cost of another's first.
fn raise_group(edit shares: [Share], is_pinned: Bool, available: Int) -> Int {
  var left = available
  loop {
    var has_raised = false
    for edit share in shares {
      if share.is_pinned != is_pinned or share.level == share.layers.size { continue }

      step = Int(share.cost_at(share.level + 1)) - share.cost_at(share.level)
      if step <= left {
        share.level += 1
        left -= step
        has_raised = true
      }
    }

    if not has_raised { return left }
  }
}
