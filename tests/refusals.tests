// Which calls are refused, and with what Problem.

import ../video { Layer }
import ./helpers {
  ann, bob, call_where_ann_has, call_where_ann_sees_bob, eve, high, low, medium, tile,
}
import ./model { Step }

test "only someone who is in the call can be reported on" {
  var call = call_where_ann_has(9_000_000, [tile(bob)])
  expect call.join(ann) fails :already_joined
  expect call.leave(eve) fails :unknown_participant
  expect call.report_layers(eve, [low]) fails :unknown_participant
  expect call.report_bandwidth(eve, 1) fails :unknown_participant
  expect call.report_tiles(eve, []) fails :unknown_participant
  expect call.set_video_limit(eve, 1) fails :unknown_participant
  expect call.set_video_limit(eve, none) fails :unknown_participant
  expect call.report_speaking(eve, true) fails :unknown_participant
  expect call.report_picture_loss(eve, bob) fails :unknown_participant
  expect call.target(eve, bob) is none and call.target(ann, bob) == high
}

test "a keyframe from a stranger is refused" {
  var call = call_where_ann_sees_bob()
  expect call.report_keyframe(eve, low.id) fails :unknown_participant
}

test "a bad list of layers is refused, and the old one stays" {
  var call = call_where_ann_has(9_000_000, [tile(bob)])
  for layers in [
    [medium, low],
    [low, Layer { ..medium, bitrate: 150_000 }],
    [low, Layer { ..medium, height: 179 }],
    [Layer { ..low, bitrate: 0 }, medium],
  ] {
    expect call.report_layers(bob, layers) fails :layers_out_of_order
  }

  expect call.report_layers(bob, [low, Layer { ..medium, id: low.id }]) fails :duplicate_layer
  _ = call.report_bandwidth(ann, 9_000_000)
  expect call.target(ann, bob) == high
}

// Returns a good list of layers, with ids from 1 to `count`.
fn ladder(count: u8) -> List<Layer> {
  List.filled_by(count, at => Layer { id: u32(at + 1), height: 180, bitrate: u32(1000 * (at + 1)) })
}

test "65 layers are refused, and 64 are accepted" {
  var call = call_where_ann_has(2_000_000, [tile(bob)])
  expect call.report_layers(bob, ladder(65)) fails :too_many_layers
  expect call.target(ann, bob) == high
  expect call.report_layers(bob, ladder(64)) == [] and call.target(ann, bob)?.id == 64
}

test "lists of any length, good or bad, are refused as the model says" (count: u8, fault: Layer?) {
  var layers = ladder(count)
  if fault is some(layer) { layers.push(Layer { ..layer, height: 180 }) }

  // Bob reports the list before he has joined, and again once Ann is getting his video.
  steps: List<Step> = [
    :camera(bob, layers),
    :join(ann),
    :join(bob),
    :camera(bob, [high]),
    :tiles(ann, [tile(bob)]),
    :bandwidth(ann, 2_000_000),
    :keyframe(bob, high.id),
    :camera(bob, layers),
    :tick(0),
  ]

  model.expect_agreement(interval: 500, people: [ann, bob], steps: steps)
}
