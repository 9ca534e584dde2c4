// When senders are asked for keyframes.

import ../chooser { Conference }
import ../video { Bitrate, Instruction, Layer, Milliseconds, ParticipantId }
import ./helpers {
  ann, bob, call_after_one_request, call_where_ann_has, call_where_ann_sees_bob, cat, dan, high,
  low, medium, new_call, pause, request, resume, switch_to, tile,
}

// Ticks, and returns the keyframe requests.
fn tick(edit call: Conference, now: Milliseconds) -> List<Instruction> {
  call.tick(now).filter(each => each is :request_keyframe(_))
}

fn watch_bob(edit call: Conference, viewer: ParticipantId, budget: Bitrate) {
  _ = call.report_bandwidth(viewer, budget)
  _ = call.report_tiles(viewer, [tile(bob)])
}

test "viewers who wait at the same time share one request, even for different layers" {
  var call = call_where_ann_has(1_500_000, [tile(bob)])
  watch_bob(edit call, cat, 1_500_000)
  watch_bob(edit call, dan, 150_000)
  expect tick(edit call, 0) == [request(bob, [low, high])]
}

test "each sender gets a request of their own" {
  var call = call_where_ann_has(650_000, [tile(bob), tile(cat)])
  expect tick(edit call, 0) == [request(bob, [medium]), request(cat, [low])]
}

test "a layer with no height is asked for like any other" {
  flat = Layer { ..low, height: 0 }
  var call = call_where_ann_has(150_000, [tile(bob)])
  _ = call.report_layers(bob, [flat, high])
  expect tick(edit call, 0) == [request(bob, [flat])]
}

test "a request is repeated at each interval until its keyframe comes" {
  var call = call_where_ann_has(1_500_000, [tile(bob)])
  expect tick(edit call, 1000) == [request(bob, [high])] and tick(edit call, 1499) == []
  expect tick(edit call, 1500) == [request(bob, [low, high])]
  _ = call.report_keyframe(bob, high.id)
  expect tick(edit call, 9000) == []
}

test "a viewer who comes during the interval waits for its end" {
  var call = call_where_ann_has(1_500_000, [tile(bob)])
  _ = tick(edit call, 0)
  _ = call.report_keyframe(bob, high.id)
  watch_bob(edit call, cat, 150_000)
  expect tick(edit call, 499) == [] and tick(edit call, 500) == [request(bob, [low])]
}

test "a keyframe that comes unasked saves the request" {
  var call = call_where_ann_sees_bob()
  watch_bob(edit call, cat, 1_500_000)
  _ = call.report_keyframe(bob, high.id)
  expect call.tick(0) == []
}

test "a paused layer is resumed before it's asked for a keyframe" {
  var call = call_where_ann_sees_bob()
  watch_bob(edit call, cat, 150_000)
  expect call.tick(0) == [resume(bob, low), request(bob, [low])]
}

test "a clock that goes back neither doubles a request nor blocks the next" {
  var call = call_where_ann_has(1_500_000, [tile(bob)])
  latest = Milliseconds.max_value()
  expect tick(edit call, latest) == [request(bob, [high])] and tick(edit call, latest - 1) == []
  expect tick(edit call, 0) == [request(bob, [low, high])]
}

test "a clock that goes back by just the interval allows another request" {
  var call = new_call([bob], [tile(bob)])
  expect tick(edit call, 1000) == [request(bob, [high])]
  expect call.tick(501) == []
  expect call.tick(500) == [resume(bob, low), resume(bob, high), request(bob, [low, high])]
  expect call.tick(999) == []
  expect call.tick(1000) == [resume(bob, low), resume(bob, high), request(bob, [low, high])]
}

test "with an interval of 0, every tick may ask, and no pause waits" {
  var call = new_call([bob], [tile(bob)], interval: 0)
  expect call.tick(0)
    == [pause(bob, low), pause(bob, medium), resume(bob, high), request(bob, [high])]
  expect call.tick(0) == [resume(bob, low), resume(bob, high), request(bob, [low, high])]
  expect call.report_keyframe(bob, high.id) == [switch_to(ann, bob, high)]
  expect call.tick(0) == [pause(bob, low)]
}

test "a sender who joins again is asked at once, and as if for the first time" {
  var call = call_after_one_request()
  expect call.leave(bob) == []
  call.join(bob)
  expect call.report_layers(bob, [low, medium, high]) == []
  expect call.tick(40)
    == [pause(bob, low), pause(bob, medium), resume(bob, high), request(bob, [high])]
}

test "viewers who lose the picture share one request, and aren't switched by its keyframe" {
  var call = call_where_ann_sees_bob()
  watch_bob(edit call, cat, 1_500_000)
  _ = call.report_keyframe(bob, high.id)
  for viewer in [ann, cat, ann] { call.report_picture_loss(viewer, bob) }
  expect call.tick(0) == [request(bob, [high])]
  expect call.report_keyframe(bob, high.id) == [] and call.tick(500) == []
}

test "a picture that's lost during a switch is mended by whichever layer ends up the target" {
  var call = call_where_ann_sees_bob()
  _ = call.report_bandwidth(ann, 150_000)
  call.report_picture_loss(ann, bob)
  expect tick(edit call, 0) == [request(bob, [low])]
  _ = call.report_bandwidth(ann, 1_500_000)
  expect tick(edit call, 500) == [request(bob, [low, high])]
}

test "a loss of video that isn't being forwarded asks for nothing" {
  var call = call_where_ann_sees_bob()
  for sender in [cat, 99] { call.report_picture_loss(ann, sender) }
  expect call.tick(0) == []
}
