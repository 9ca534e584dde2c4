// When a Resume is repeated, in case the camera missed it.

import ../chooser { Conference }
import ../video { Height }
import ./helpers { ann, bob, high, low, medium, pause, request, resume, switch_to, tile }

// Only Bob has a camera, and Ann can afford any of its layers.
fn call_where_ann_shows_bob(height: Height) -> Conference {
  var call = Conference.new(keyframe_interval: 500)
  for id in [ann, bob] { call.join(id) }
  _ = call.report_layers(bob, [low, medium, high])
  _ = call.report_tiles(ann, [tile(bob, height)])
  _ = call.report_bandwidth(ann, 2000)
  call
}

// Ann's target is Bob's high layer, and he was asked for it at 0.
fn call_where_bob_was_asked() -> Conference {
  var call = call_where_ann_shows_bob(720)
  expect call.tick(0)
    == [pause(bob, low), pause(bob, medium), resume(bob, high), request(bob, [high])]
  call
}

test "a layer is resumed again before each request, until its keyframe comes" {
  var call = call_where_ann_shows_bob(180)
  expect call.tick(0)
    == [resume(bob, low), pause(bob, medium), pause(bob, high), request(bob, [low])]
  expect call.tick(480) == []
  expect call.tick(500) == [resume(bob, low), request(bob, [low])]
  expect call.tick(1000) == [resume(bob, low), request(bob, [low])]
  expect call.report_keyframe(bob, low.id) == [switch_to(ann, bob, low)]
  expect call.tick(1500) == []
}

test "only a layer whose request is unanswered is resumed again" {
  var call = call_where_bob_was_asked()
  expect call.tick(500) == [resume(bob, low), resume(bob, high), request(bob, [low, high])]
  expect call.report_keyframe(bob, low.id) == [switch_to(ann, bob, low)]
  expect call.tick(1000) == [resume(bob, high), request(bob, [high])]
  expect call.report_keyframe(bob, high.id) == [switch_to(ann, bob, high)]
  call.report_picture_loss(ann, bob)
  expect call.tick(1500) == [pause(bob, low), request(bob, [high])]
}

test "only a layer that's asked for again is resumed again" {
  var call = call_where_bob_was_asked()
  _ = call.report_bandwidth(ann, 600)
  expect call.tick(500)
    == [resume(bob, low), resume(bob, medium), pause(bob, high), request(bob, [low, medium])]
}

test "an unanswered layer that's withdrawn and listed again gets one Resume" {
  var call = call_where_bob_was_asked()
  _ = call.report_layers(bob, [])
  _ = call.report_layers(bob, [high])
  expect call.tick(500) == [resume(bob, high), request(bob, [high])]
}
