// Checks "pinned first" by comparing two calls, so that it shares no rule with the code or the
// model.

import ../video { Bitrate }
import ./helpers { Anyone, Wish, ann, call_where_ann_has, eve }

test "someone who is pinned gets what they would if nobody unpinned were shown" (
  wishes: [Wish; 8],
  speakers: List<Anyone>,
) {
  tiles = wishes.map(wish => wish.tile())

  // Each of these is too little for all the tiles that there could be.
  budget: Bitrate = each(150_000, 500_000, 650_000, 1_500_000, 2_000_000, 3_000_000)
  pinned = tiles.filter(tile => tile.is_pinned).map(tile => tile.sender)
  var crowded = call_where_ann_has(budget, tiles)
  var alone = call_where_ann_has(budget, tiles.filter(tile => pinned.has(tile.sender)))
  for speaker in speakers.filter(id => id != eve) {
    _ = crowded.report_speaking(speaker, true)
    _ = alone.report_speaking(speaker, true)
  }

  for sender in pinned {
    expect crowded.target(ann, sender) == alone.target(ann, sender)
  }
}
