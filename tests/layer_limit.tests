// How many layers a camera may list.

import ../video { Layer }
import ./helpers { ann, bob, call_where_ann_has, high, tile }
import ./model { Step }

// Returns a good list of layers, with ids from 1 to `count`.
fn ladder(count: u8) -> List<Layer> {
  List.filled_by(count, at => Layer { id: u32(at + 1), height: 180, bitrate: u32(1000 * (at + 1)) })
}

test "65 layers are refused, and 64 are accepted" {
  var call = call_where_ann_has(2_000_000, [tile(bob)])
  expect call.report_layers(bob, ladder(65)) fails :too_many_layers
  expect call.target(ann, bob) == high
  expect call.report_layers(bob, ladder(64)) == [] and call.target(ann, bob)?.id == 64
}

test "lists of any length, good or bad, are refused as the model says" (count: u8, fault: Layer?) {
  var layers = ladder(count)
  if fault is some(layer) { layers.push(Layer { ..layer, height: 180 }) }

  // Bob reports the list before he has joined, and again once Ann is getting his video.
  steps: List<Step> = [
    :camera(bob, layers),
    :join(ann),
    :join(bob),
    :camera(bob, [high]),
    :tiles(ann, [tile(bob)]),
    :bandwidth(ann, 2_000_000),
    :keyframe(bob, high.id),
    :camera(bob, layers),
    :tick(0),
  ]

  model.expect_agreement(interval: 500, people: [ann, bob], steps: steps)
}
