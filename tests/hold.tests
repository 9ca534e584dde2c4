// How a hold keeps a viewer's budget from following every rise in their estimate.

import ../chooser { Conference }
import ../video { Bitrate, Layer, Milliseconds }
import ./helpers {
  ann, bob, call_after_one_request, cat, dan, estimates, high, low, medium, pause, pin, request,
  resume, stop, switch_to, tile,
}

// Ann is getting Bob's high layer, and has had no setback.
fn call_with_a_hold(hold: Milliseconds = 2000) -> Conference {
  var call = call_after_one_request(hold)
  expect call.report_keyframe(bob, high.id) == [switch_to(ann, bob, high)]
  call
}

fn dip(edit call: Conference) { estimates(edit call, [600_000, 2_000_000]) }

// Ann's budget comes back from a dip at the last of these ticks, and no sooner.
fn dip_and_recover(edit call: Conference, ticks: [Milliseconds]) {
  dip(edit call)
  for now in ticks {
    expect call.budget(ann) == 600_000
    _ = call.tick(now)
  }

  expect call.budget(ann) == 2_000_000
}

// Ann's wait is two holds, from a setback that's dated 4000, and her estimate is still 600,000.
fn call_with_a_doubled_wait() -> Conference {
  var call = call_with_a_hold()
  dip_and_recover(edit call, [1000, 3000])
  estimates(edit call, [600_000])
  _ = call.tick(4000)
  call
}

test "a budget rises at once until the first setback" {
  var call = call_with_a_hold()
  call.join(cat)
  _ = call.report_tiles(cat, [tile(bob)])
  rises: List<(Bitrate, Layer)> = [(200_000, low), (600_000, medium), (2_000_000, high)]
  for (estimate, target) in rises {
    _ = call.report_bandwidth(cat, estimate)
    expect call.target(cat, bob) == target
  }

  expect call.report_bandwidth(cat, 1_500_000) == [] and call.budget(cat) == 1_500_000
  expect call.report_bandwidth(cat, 2_000_000) == [] and call.budget(cat) == 2_000_000
  expect call.budget(dan) is none
}

test "with no hold, the budget is the last estimate" {
  var call = call_with_a_hold(0)
  dip(edit call)
  expect call.target(ann, bob) == high and call.budget(ann) == 2_000_000
}

test "quality falls at once, and comes back after the hold" {
  var call = call_with_a_hold()
  estimates(edit call, [600_000])
  expect call.target(ann, bob) == medium
  expect call.tick(1000) == [resume(bob, medium), request(bob, [medium])]
  expect call.report_keyframe(bob, medium.id) == [switch_to(ann, bob, medium)]
  estimates(edit call, [2_000_000])
  expect call.budget(ann) == 600_000
  expect call.tick(1040) == [pause(bob, high)]
  expect call.tick(3039) == []
  expect call.tick(3040) == [resume(bob, high), request(bob, [high])]
  expect call.budget(ann) == 2_000_000
}

test "an estimate that falls back to the budget cancels a trial" {
  var call = call_with_a_hold()
  estimates(edit call, [490_000])
  _ = call.tick(1000)
  expect call.report_keyframe(bob, low.id) == [switch_to(ann, bob, low)]
  estimates(edit call, [510_000])
  _ = call.tick(1250)
  estimates(edit call, [490_000, 510_000])
  _ = call.tick(1500)
  expect call.tick(3250) == [] and call.budget(ann) == 490_000
  expect call.tick(3500) == [resume(bob, medium), request(bob, [medium])]
  expect call.budget(ann) == 510_000
}

test "a trial raises the budget to its lowest estimate, and a higher one starts another" {
  var call = call_with_a_hold()
  estimates(edit call, [600_000, 200_000, 2_000_000])
  _ = call.tick(1000)
  estimates(edit call, [600_000, 1_800_000])
  expect call.tick(3000) == [resume(bob, low), resume(bob, medium), request(bob, [low, medium])]
  expect call.budget(ann) == 600_000
  _ = call.tick(4999)
  expect call.budget(ann) == 600_000
  expect call.tick(5000) == [] and call.budget(ann) == 1_800_000
}

test "a tick stops a tile whose share a pin can now use" {
  var call = call_with_a_hold()
  call.join(cat)
  _ = call.report_layers(cat, [low, medium, high])
  estimates(edit call, [1_400_000])
  expect call.report_tiles(ann, [pin(bob), tile(cat, 180)]) == []
  expect call.target(ann, bob) == medium and call.target(ann, cat) == low
  _ = call.tick(1000)
  expect call.report_keyframe(bob, medium.id) == [switch_to(ann, bob, medium)]
  expect call.report_keyframe(cat, low.id) == [switch_to(ann, cat, low)]
  estimates(edit call, [1_500_000])
  _ = call.tick(2000)
  expect call.tick(4000)
    == [stop(ann, cat), resume(bob, high), request(bob, [high]), pause(cat, low)]
}

test "a clock that goes back dates a trial again" {
  var call = call_with_a_hold()
  dip_and_recover(edit call, [10_000, 5000, 6999, 7000])
}

test "someone who leaves and joins again has had no setback" {
  var call = call_with_a_hold()
  dip(edit call)
  _ = call.leave(ann)
  call.join(ann)
  expect call.budget(ann) == 0
  estimates(edit call, [2_000_000])
  expect call.budget(ann) == 2_000_000
}

test "each setback after a recovery doubles the wait, up to four holds, until it's forgotten" {
  var call = call_with_a_hold()
  dip_and_recover(edit call, [1000, 3000])
  dip_and_recover(edit call, [4000, 7999, 8000])
  dip_and_recover(edit call, [9000, 16_999, 17_000])
  dip_and_recover(edit call, [18_000, 25_999, 26_000])
  _ = call.tick(78_000)
  dip_and_recover(edit call, [79_000, 80_999, 81_000])
}

test "a viewer with no target only waits for the hold, though their wait stays as it was" {
  var call = call_with_a_hold()
  dip_and_recover(edit call, [1000, 3000])
  expect call.report_bandwidth(ann, 0) == [stop(ann, bob)]
  estimates(edit call, [2_000_000])
  _ = call.tick(4000)
  _ = call.tick(5999)
  expect call.target(ann, bob) is none
  expect call.tick(6000) == [resume(bob, high), request(bob, [high])]
  expect call.budget(ann) == 2_000_000
  dip_and_recover(edit call, [7000, 14_999, 15_000])
}

test "a trial that changes no target doesn't lead to a longer wait" {
  var call = call_with_a_hold()
  estimates(edit call, [600_000, 700_000])
  _ = call.tick(1000)
  _ = call.tick(3000)
  expect call.budget(ann) == 700_000
  estimates(edit call, [200_000, 2_000_000])
  _ = call.tick(4000)
  _ = call.tick(6000)
  expect call.budget(ann) == 2_000_000
}

test "a tick forgets a setback after 30 holds, before it looks at the trial" {
  var call = call_with_a_doubled_wait()

  // Her estimate is 600,000 already, so this dip isn't a setback.
  dip_and_recover(edit call, [61_000, 63_999, 64_000])
}

test "a clock that goes back dates a setback again" {
  var call = call_with_a_doubled_wait()
  _ = call.tick(100)
  dip_and_recover(edit call, [58_000, 60_099, 60_100])
}

test "the longest hold ends, and twice that never does" {
  longest = Milliseconds.max_value()
  var call = call_with_a_hold(longest)
  dip_and_recover(edit call, [0, longest - 1, longest])
  dip(edit call)
  _ = call.tick(0)
  _ = call.tick(longest)
  expect call.budget(ann) == 600_000
}
