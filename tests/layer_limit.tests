// How many layers a camera may list.

import ../video { Layer }
import ./helpers { ann, bob, call_where_ann_has, high, tile }

// Returns a good list of layers, with ids from 1 to `count`.
fn ladder(count: u8) -> List<Layer> {
  List.filled_by(count, at => Layer { id: u32(at + 1), height: 180, bitrate: u32(1000 * (at + 1)) })
}

test "65 layers are refused, and 64 are accepted" {
  var call = call_where_ann_has(2_000_000, [tile(bob)])
  expect call.report_layers(bob, ladder(65)) fails :too_many_layers
  expect call.target(ann, bob) == high
  expect call.report_layers(bob, ladder(64)) == [] and call.target(ann, bob)?.id == 64
}
