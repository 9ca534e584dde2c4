// Which layers are chosen.

import ../video { Layer }
import ./helpers { ann, bob, call_where_ann_has, cat, dan, high, low, medium, pin, targets, tile }

test "targets follow the bandwidth at once" {
  var call = call_where_ann_has(3_000_000, [tile(bob), tile(cat)])
  expect targets(call) == [high, high, none]
  _ = call.report_bandwidth(ann, 650_000)
  expect targets(call) == [medium, low, none]
  _ = call.report_bandwidth(ann, 0)
  expect targets(call) == [none, none, none]
}

test "a tile gets no taller a layer than it takes to fill it" {
  expect targets(call_where_ann_has(9_000_000, [tile(bob, 180), tile(cat, 181), tile(dan, 4000)]))
    == [low, medium, high]
}

test "a tile can use a dearer layer of the same height" {
  smooth = Layer { id: 21, height: 360, bitrate: 800_000 }
  var call = call_where_ann_has(9_000_000, [tile(bob, 300)])
  _ = call.report_layers(bob, [low, medium, smooth, high])
  expect call.target(ann, bob) == smooth
}

test "a pinned tile is served first, but only up to its size" {
  expect targets(call_where_ann_has(1_500_000, [tile(bob), pin(cat)])) == [none, high, none]
  expect targets(call_where_ann_has(1_500_000, [tile(bob), pin(cat, 360)]))
    == [medium, medium, none]
}

test "a speaker is served before the other tiles, but after pinned ones" {
  var call = call_where_ann_has(800_000, [tile(bob), tile(cat), tile(dan)])
  _ = call.report_speaking(dan, true)
  expect targets(call) == [low, low, medium]
  _ = call.report_tiles(ann, [tile(bob), pin(cat), tile(dan)])
  _ = call.report_bandwidth(ann, 1_650_000)
  expect targets(call) == [none, high, low]
}

test "an interruption doesn't displace the speaker, however often they're reported" {
  var call = call_where_ann_has(150_000, [tile(bob), tile(cat), tile(dan)])
  for id in [dan, cat, dan] { _ = call.report_speaking(id, true) }
  expect targets(call) == [none, none, low]
  _ = call.report_speaking(dan, false)
  expect targets(call) == [none, low, none]
}

test "in a silence, those who spoke most recently come first" {
  var call = call_where_ann_has(650_000, [tile(bob), tile(cat), tile(dan)])
  for id in [cat, dan] {
    _ = call.report_speaking(id, true)
    _ = call.report_speaking(id, false)
  }

  _ = call.report_speaking(bob, false)
  _ = call.report_bandwidth(ann, 300_000)
  expect targets(call) == [none, low, low]
  _ = call.report_bandwidth(ann, 150_000)
  expect targets(call) == [none, none, low]
}

test "hidden tiles and a viewer's own tile cost nothing" {
  call = call_where_ann_has(150_000, [pin(ann), pin(bob, 0), tile(cat)])
  expect call.target(ann, ann) is none and targets(call) == [none, low, none]
}

test "a sender in two tiles is sent once, for the taller one, and pinned if either is" {
  tiles = [tile(cat), tile(bob, 90), pin(bob, 90), tile(bob), tile(bob, 90)]
  call = call_where_ann_has(1_650_000, tiles)
  expect targets(call) == [high, low, none]
}

test "a pin on a hidden tile counts for its sender's visible one, and doesn't enlarge it" {
  tiles = each([tile(cat), pin(bob, 0), tile(bob, 360)], [tile(cat), tile(bob, 360), pin(bob, 0)])
  expect targets(call_where_ann_has(500_000, tiles)) == [medium, none, none]
  expect targets(call_where_ann_has(9_000_000, tiles)) == [medium, high, none]
}

test "bandwidth goes to others when a camera turns off or its owner leaves" {
  var call = call_where_ann_has(1_500_000, [tile(bob), tile(cat), tile(dan)])
  _ = call.report_layers(bob, [])
  expect targets(call) == [none, medium, medium]
  _ = call.leave(cat)
  expect targets(call) == [none, none, high]
}

test "a layer that gets dearer is given up if it no longer fits" {
  var call = call_where_ann_has(1_500_000, [tile(bob)])
  _ = call.report_layers(bob, [low, medium, Layer { ..high, bitrate: 1_500_001 }])
  expect call.target(ann, bob) == medium
}

test "a tile can wait for its sender to join" {
  var call = call_where_ann_has(150_000, [tile(99)])
  call.join(99)
  _ = call.report_layers(99, [low])
  expect call.target(ann, 99) == low
}
