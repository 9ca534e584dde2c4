// When the forwarded layer changes.

import ../video { Layer }
import ./helpers {
  ann, bob, call_where_ann_has, call_where_ann_sees_bob, cat, high, low, medium, new_call, stop,
  switch_to, tile,
}

test "video starts on a keyframe of the target, and on no other" {
  var call = call_where_ann_has(500_000, [tile(bob)])
  expect call.report_keyframe(bob, low.id) == [] and call.report_keyframe(bob, high.id) == []
  expect call.report_keyframe(cat, medium.id) == []
  expect call.forwarded(ann, bob) is none
  expect call.report_keyframe(bob, medium.id) == [switch_to(ann, bob, medium)]
  expect call.forwarded(ann, bob) == medium.id
  expect call.report_keyframe(bob, medium.id) == []
}

test "the old layer plays until the new one's keyframe" {
  var call = call_where_ann_sees_bob()
  expect call.report_bandwidth(ann, 150_000) == [] and call.report_keyframe(bob, high.id) == []
  _ = call.tick(0)
  expect call.forwarded(ann, bob) == high.id
  expect call.report_keyframe(bob, low.id) == [switch_to(ann, bob, low)]
}

test "a switch that's no longer wanted doesn't happen" {
  var call = call_where_ann_sees_bob()
  expect call.report_bandwidth(ann, 150_000) == []
  _ = call.tick(0)
  expect call.report_bandwidth(ann, 1_500_000) == []
  expect call.report_keyframe(bob, low.id) == [] and call.report_keyframe(bob, high.id) == []
}

test "a move up doesn't wait for a move down" {
  var call = new_call([bob, cat], [tile(bob), tile(cat)])
  expect call.report_keyframe(bob, high.id) == [switch_to(ann, bob, high)]
  expect call.report_keyframe(cat, medium.id) == [switch_to(ann, cat, medium)]
  expect call.report_speaking(cat, true) == []
  expect call.report_keyframe(cat, high.id) == [switch_to(ann, cat, high)]
  expect call.forwarded(ann, bob) == high.id and call.forwarded(ann, cat) == high.id
  expect call.target(ann, bob) == medium
  expect call.report_keyframe(bob, medium.id) == [switch_to(ann, bob, medium)]
}

test "one keyframe switches everyone who waits for it" {
  var call = call_where_ann_has(150_000, [tile(bob)])
  expect call.report_bandwidth(cat, 150_000) == [] and call.report_tiles(cat, [tile(bob)]) == []
  expect call.report_keyframe(bob, low.id) == [switch_to(ann, bob, low), switch_to(cat, bob, low)]
}

test "video that loses its target stops at once" {
  var call = call_where_ann_sees_bob()
  stops = match each(0..5) {
    0 => call.report_bandwidth(ann, 149_999)
    1 => call.report_tiles(ann, [tile(cat)])
    2 => call.report_layers(bob, [])
    3 => call.leave(bob)
    else => call.leave(ann)
  }

  expect stops == [stop(ann, bob)] and call.forwarded(ann, bob) is none
}

test "a withdrawn layer stops, and one that takes its id needs a keyframe" {
  var call = call_where_ann_sees_bob()
  expect call.report_layers(bob, [low, medium]) == [stop(ann, bob)]
  expect call.report_keyframe(bob, high.id) fails :unknown_layer
  expect call.report_layers(bob, [low, medium, high]) == [] and call.forwarded(ann, bob) is none
  expect call.report_keyframe(bob, high.id) == [switch_to(ann, bob, high)]
}

test "a layer plays on through a change in its bitrate or in the other layers" {
  var call = call_where_ann_sees_bob()
  expect call.report_layers(bob, [Layer { ..high, bitrate: 1_200_000 }]) == []
  expect call.forwarded(ann, bob) == high.id
}
