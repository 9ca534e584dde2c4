// When senders are told to pause and resume layers.

import ../video { Instruction }
import ../chooser { Conference }
import ./helpers {
  ann, bob, call_where_ann_has, call_where_ann_sees_bob, cat, dan, high, low, medium, pause, resume,
  switch_to, tile,
}

// Ticks, and returns the pauses and resumes.
fn tick(edit call: Conference) -> List<Instruction> {
  call.tick(0).filter(each => each is :pause(_) | :resume(_))
}

test "each new layer is told once whether it's needed" {
  var call = call_where_ann_has(500_000, [tile(bob)])
  for id in [ann, cat, dan] { _ = call.report_layers(id, []) }
  expect tick(edit call) == [pause(bob, low), resume(bob, medium), pause(bob, high)]
  expect tick(edit call) == []
}

test "the old layer is paused only once the switch has happened" {
  var call = call_where_ann_sees_bob()
  _ = call.report_bandwidth(ann, 150_000)
  expect tick(edit call) == [resume(bob, low)]
  _ = call.report_keyframe(bob, low.id)
  expect tick(edit call) == [pause(bob, high)]
}

test "a layer is paused when its last viewer goes" {
  var call = call_where_ann_sees_bob()
  _ = call.report_bandwidth(cat, 1_500_000)
  _ = call.report_tiles(cat, [tile(bob)])
  _ = call.report_keyframe(bob, high.id)
  _ = call.report_tiles(ann, [])
  expect tick(edit call) == []
  _ = call.leave(cat)
  expect tick(edit call) == [pause(bob, high)]
}

test "nobody is switched to a paused layer by a late keyframe" {
  var call = call_where_ann_sees_bob()
  _ = call.report_bandwidth(ann, 150_000)
  expect call.report_keyframe(bob, low.id) == []
  expect tick(edit call) == [resume(bob, low)]
  expect call.report_keyframe(bob, low.id) == [switch_to(ann, bob, low)]
}

test "a pause waits for a keyframe that was requested, but only for the interval" {
  var call = call_where_ann_sees_bob()
  _ = call.report_bandwidth(ann, 150_000)
  expect tick(edit call) == [resume(bob, low)]
  _ = call.report_bandwidth(ann, 1_500_000)
  expect call.tick(499) == []
  if each(true, false) {
    expect call.report_keyframe(bob, low.id) == [] and call.tick(499) == [pause(bob, low)]
  } else {
    expect call.tick(500) == [pause(bob, low)]
  }
}

test "a layer that was withdrawn while paused is resumed when it comes back" {
  var call = call_where_ann_sees_bob()
  _ = call.report_layers(cat, [])
  _ = call.report_layers(cat, [low])
  _ = call.report_bandwidth(ann, 1_650_000)
  _ = call.report_tiles(ann, [tile(bob), tile(cat)])
  expect tick(edit call) == [resume(cat, low)]
}

test "reporting the same layers again repeats no instruction" {
  var call = call_where_ann_sees_bob()
  expect call.report_layers(bob, [low, medium, high]) == [] and tick(edit call) == []
}
