// When a stranded viewer falls back to a camera's cheapest layer.

import ../chooser { Conference }
import ../video { Layer }
import ./helpers {
  ann, bob, call_after_one_request, cat, estimates, high, low, medium, new_call, pause, pin,
  request, resume, switch_to, targets, tile,
}

fn call_after_two_requests() -> Conference {
  var call = call_after_one_request()
  expect call.tick(499) == []
  expect call.tick(500) == [resume(bob, low), resume(bob, high), request(bob, [low, high])]
  call
}

test "a viewer whose target isn't sent gets the cheapest layer until it is" {
  var call = call_after_two_requests()
  expect call.report_keyframe(bob, low.id) == [switch_to(ann, bob, low)]
  expect call.target(ann, bob) == high
  expect call.tick(1000) == [resume(bob, high), request(bob, [high])]
  expect call.report_keyframe(bob, high.id) == [switch_to(ann, bob, high)]
  expect call.tick(1040) == [pause(bob, low)]
}

test "a wobbling estimate doesn't keep a viewer on a layer that's too dear" {
  var call = call_after_one_request()
  expect call.report_keyframe(bob, high.id) == [switch_to(ann, bob, high)]
  estimates(edit call, [510_000])
  expect call.tick(1000) == [resume(bob, medium), request(bob, [medium])]
  estimates(edit call, [490_000])
  expect call.report_keyframe(bob, medium.id) == []
  estimates(edit call, [510_000])
  expect call.tick(1500) == [resume(bob, low), request(bob, [low, medium])]
  estimates(edit call, [490_000])
  expect call.report_keyframe(bob, medium.id) == []
  expect call.report_keyframe(bob, low.id) == [switch_to(ann, bob, low)]
  expect call.tick(1540) == [pause(bob, medium), pause(bob, high)]
}

test "nobody falls back after only one request" {
  var call = new_call([bob], [tile(bob)])
  call.join(cat)
  _ = call.report_tiles(cat, [tile(bob, 180)])
  _ = call.report_bandwidth(cat, 2_000_000)
  expect call.tick(0)
    == [resume(bob, low), pause(bob, medium), resume(bob, high), request(bob, [low, high])]
  expect call.report_keyframe(bob, low.id) == [switch_to(cat, bob, low)]
  expect call.report_keyframe(bob, high.id) == [switch_to(ann, bob, high)]
}

test "a viewer who only waits to move up isn't stranded" {
  var call = new_call([bob], [tile(bob)])
  estimates(edit call, [500_000])
  expect call.tick(0)
    == [pause(bob, low), resume(bob, medium), pause(bob, high), request(bob, [medium])]
  expect call.report_keyframe(bob, medium.id) == [switch_to(ann, bob, medium)]
  estimates(edit call, [2_000_000])
  expect call.tick(500) == [resume(bob, high), request(bob, [high])]
  expect call.tick(1000) == [resume(bob, high), request(bob, [high])]
  expect call.tick(1500) == [resume(bob, high), request(bob, [high])]
}

test "the cheapest layer mends a lost picture, with no Switch for someone who is getting it" {
  var call = call_after_two_requests()
  expect call.report_keyframe(bob, low.id) == [switch_to(ann, bob, low)]
  call.report_picture_loss(ann, bob)
  expect call.tick(1000) == [resume(bob, high), request(bob, [high])]
  expect call.tick(1500) == [resume(bob, high), request(bob, [low, high])]
  expect call.report_keyframe(bob, low.id) == []
  expect call.tick(2000) == [resume(bob, high), request(bob, [high])]
}

test "the count restarts once a viewer isn't stranded, even between ticks" {
  var call = call_after_one_request()
  estimates(edit call, [0, 2_000_000])
  expect call.tick(500) == [resume(bob, high), request(bob, [high])]
  expect call.tick(1000) == [resume(bob, low), resume(bob, high), request(bob, [low, high])]
}

test "a viewer whose target comes first doesn't fall back" {
  var call = call_after_two_requests()
  expect call.report_keyframe(bob, high.id) == [switch_to(ann, bob, high)]
  expect call.report_keyframe(bob, low.id) == []
  expect call.tick(540) == [pause(bob, low)]
}

test "the cheapest layer goes by the latest list, and starts nobody while it's paused" {
  var call = call_after_two_requests()
  expect call.report_layers(bob, [medium, high]) == []
  expect call.report_keyframe(bob, medium.id) == []
  expect call.tick(540) == [resume(bob, medium)]
  expect call.tick(1000) == [resume(bob, high), request(bob, [medium, high])]
  expect call.report_keyframe(bob, medium.id) == [switch_to(ann, bob, medium)]
}

test "an answer on a layer that's no longer the cheapest starts nobody" {
  tiny = Layer { id: 4, height: 90, bitrate: 50_000 }
  var call = call_after_two_requests()
  expect call.report_layers(bob, [tiny, low, medium, high]) == []
  expect call.report_keyframe(bob, low.id) == []
  expect call.tick(1000)
    == [resume(bob, tiny), pause(bob, low), resume(bob, high), request(bob, [tiny, high])]
  expect call.report_keyframe(bob, tiny.id) == [switch_to(ann, bob, tiny)]
}

test "a layer that never comes keeps its budget until it's withdrawn" {
  var call = new_call([bob, cat], [pin(bob), tile(cat)], 1_600_000)
  _ = call.tick(0)
  _ = call.tick(500)
  expect call.report_keyframe(bob, low.id) == [switch_to(ann, bob, low)]
  expect targets(call) == [high, none, none]
  expect call.report_layers(bob, [low, medium]) == []
  expect targets(call) == [medium, medium, none] and call.forwarded(ann, bob) == low.id
}
