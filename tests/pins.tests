// Checks "pinned first" by comparing two calls, so that it shares no rule with the code or the
// model.

import ../video { Bitrate, Tile }
import ./helpers { ann, call_where_ann_has, dan }

// The four people in the call, and one who isn't.
type Person = u64 where ann <= it <= dan + 1

// A tile of scale 0 is hidden, and the others reach each of the three layers.
type Scale = u32 where it < 4

data Wish { sender: Person, size: Scale, is_pinned: Bool }

test "someone who is pinned gets what they would if nobody unpinned were shown" (
  wishes: [Wish; 8],
  speakers: List<Person>,
) {
  tiles = wishes.map(wish => {
    Tile { sender: wish.sender, height: 180 * wish.size, is_pinned: wish.is_pinned }
  })

  // Each of these is too little for all the tiles that there could be.
  budget: Bitrate = each(150_000, 500_000, 650_000, 1_500_000, 2_000_000, 3_000_000)
  pinned = tiles.filter(tile => tile.is_pinned).map(tile => tile.sender)
  var crowded = call_where_ann_has(budget, tiles)
  var alone = call_where_ann_has(budget, tiles.filter(tile => pinned.has(tile.sender)))
  for speaker in speakers.filter(id => id <= dan) {
    _ = crowded.report_speaking(speaker, true)
    _ = alone.report_speaking(speaker, true)
  }

  for sender in pinned {
    expect crowded.target(ann, sender) == alone.target(ann, sender)
  }
}
