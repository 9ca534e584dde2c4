// Who gets a viewer's places when they have a video limit.

import ../chooser { Conference }
import ../video { Milliseconds, Tile }
import ./helpers {
  ann, bob, cat, dan, estimates, eve, high, low, medium, new_call, pause, pin, request, resume,
  stop, switch_to, targets, tile,
}

fn all_three() -> List<Tile> { [bob, cat, dan].map(id => tile(id, 360)) }

// Ann is getting the medium layer from Bob, Cat and Dan, and has no limit.
fn call_where_ann_sees_three(hold: Milliseconds = 0) -> Conference {
  var call = new_call([bob, cat, dan], all_three(), hold: hold)
  _ = call.tick(0)
  for id in [bob, cat, dan] {
    expect call.report_keyframe(id, medium.id) == [switch_to(ann, id, medium)]
  }

  call
}

test "a limit stops video at once, and lifting it brings that back on a keyframe" {
  var call = call_where_ann_sees_three()
  expect call.set_video_limit(ann, 2) == [stop(ann, dan)]
  expect targets(call) == [medium, medium, none]
  expect call.tick(1000) == [pause(dan, medium)]
  expect call.set_video_limit(ann, none) == []
  expect call.target(ann, dan) == medium and call.forwarded(ann, dan) is none
  expect call.tick(2000) == [resume(dan, medium), request(dan, [medium])]
  expect call.report_keyframe(dan, medium.id) == [switch_to(ann, dan, medium)]
}

test "a speaker takes a place, and keeps it through a silence" {
  var call = call_where_ann_sees_three()
  _ = call.set_video_limit(ann, 2)
  expect call.report_speaking(dan, true) == [stop(ann, cat)]
  expect targets(call) == [medium, none, medium]
  expect call.report_speaking(dan, false) == [] and targets(call) == [medium, none, medium]
  expect call.report_speaking(cat, true) == [stop(ann, bob)]
  expect targets(call) == [none, medium, medium]
}

test "an interruption doesn't take the speaker's place" {
  var call = call_where_ann_sees_three()
  expect call.set_video_limit(ann, 1) == [stop(ann, cat), stop(ann, dan)]
  expect call.report_speaking(cat, true) == [stop(ann, bob)]
  expect targets(call) == [none, medium, none]
  expect call.report_speaking(dan, true) == [] and targets(call) == [none, medium, none]
  expect call.report_speaking(cat, false) == [] and targets(call) == [none, none, medium]
}

test "the bandwidth that a limit frees is used" {
  var call = call_where_ann_sees_three()
  estimates(edit call, [1_000_000])
  expect targets(call) == [medium, low, low]
  expect call.set_video_limit(ann, 2) == [stop(ann, dan)]
  expect targets(call) == [medium, medium, none]
}

test "someone who would get no video anyway fills no place" {
  var call = call_where_ann_sees_three()
  estimates(edit call, [1_000_000])
  _ = call.set_video_limit(ann, 2)
  expect call.report_layers(bob, []) == [stop(ann, bob)]
  expect targets(call) == [none, medium, medium]
  expect call.report_layers(bob, [high]) == [] and targets(call) == [none, medium, medium]

  tiles = [
    tile(ann, 360),
    tile(eve, 360),
    tile(bob, 0),
    tile(cat, 180),
    tile(cat, 360),
    tile(dan, 360),
  ]
  expect call.report_tiles(ann, tiles) == []
  expect call.report_layers(bob, [low, medium, high]) == []
  expect targets(call) == [none, medium, medium]
}

test "a limit can be anything from 0 up, and goes when its viewer leaves" {
  var call = call_where_ann_sees_three()
  expect call.set_video_limit(ann, 3) == [] and call.set_video_limit(ann, 4_294_967_295) == []
  expect targets(call) == [medium, medium, medium]
  expect call.set_video_limit(ann, 0) == [stop(ann, bob), stop(ann, cat), stop(ann, dan)]
  expect targets(call) == [none, none, none] and call.budget(ann) == 2_000_000

  expect call.leave(ann) == []
  call.join(ann)
  _ = call.report_tiles(ann, all_three())
  estimates(edit call, [2_000_000])
  expect targets(call) == [medium, medium, medium]
}

test "with a hold, a limit acts at once, and leaves the budget and the trial alone" {
  var call = call_where_ann_sees_three(hold: 2000)
  _ = call.set_video_limit(ann, 1)
  estimates(edit call, [600_000, 2_000_000])
  expect call.budget(ann) == 2_000_000
  estimates(edit call, [400_000, 2_000_000])
  _ = call.tick(1000)
  expect targets(call) == [low, none, none]

  _ = call.tick(2000)
  expect call.set_video_limit(ann, none) == []
  expect call.budget(ann) == 400_000 and targets(call) == [low, low, none]
  _ = call.tick(3000)
  expect call.budget(ann) == 2_000_000 and targets(call) == [medium, medium, medium]
}

test "the end of a trial can give a place to someone who was passed over" {
  var call = call_where_ann_sees_three(hold: 2000)
  _ = call.set_video_limit(ann, 1)
  _ = call.report_layers(bob, [medium])
  expect call.report_bandwidth(ann, 400_000) == [stop(ann, bob)]
  expect call.report_keyframe(cat, low.id) == []
  estimates(edit call, [2_000_000])
  _ = call.tick(1000)
  expect call.report_keyframe(cat, low.id) == [switch_to(ann, cat, low)]
  expect call.tick(3000).first() == stop(ann, cat) and targets(call) == [medium, none, none]
}

test "someone who is pinned doesn't lose their place to a speaker who isn't" {
  var call = call_where_ann_sees_three()
  _ = call.report_tiles(ann, [tile(bob, 360), tile(cat, 360), pin(dan, 360)])
  expect call.set_video_limit(ann, 2) == [stop(ann, cat)]
  expect call.report_speaking(cat, true) == [stop(ann, bob)]
  expect targets(call) == [none, medium, medium]
  expect call.set_video_limit(ann, 1) == [] and targets(call) == [none, none, medium]
}

test "pins don't stretch a limit, and a speaker comes first among them" {
  var call = call_where_ann_sees_three()
  _ = call.report_tiles(ann, [bob, cat, dan].map(id => pin(id, 360)))
  expect call.set_video_limit(ann, 2) == [stop(ann, dan)]
  expect call.report_speaking(dan, true) == [stop(ann, cat)]
  expect targets(call) == [medium, none, medium]
}
