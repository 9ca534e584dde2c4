// When a Resume is repeated, in case the camera missed it.

import ../chooser { Conference }
import ../video { LayerId }
import ./helpers {
  ann, bob, call_after_one_request, cat, high, low, medium, new_call, pause, request, resume,
  switch_to, tile,
}

test "a layer is resumed again before each request, until its keyframe comes" {
  var call = new_call([bob], [tile(bob, 180)])
  expect call.tick(0)
    == [resume(bob, low), pause(bob, medium), pause(bob, high), request(bob, [low])]
  expect call.tick(480) == []
  expect call.tick(500) == [resume(bob, low), request(bob, [low])]
  expect call.tick(1000) == [resume(bob, low), request(bob, [low])]
  expect call.report_keyframe(bob, low.id) == [switch_to(ann, bob, low)]
  expect call.tick(1500) == []
}

test "only a layer whose request is unanswered is resumed again" {
  var call = call_after_one_request()
  expect call.tick(500) == [resume(bob, low), resume(bob, high), request(bob, [low, high])]
  expect call.report_keyframe(bob, low.id) == [switch_to(ann, bob, low)]
  expect call.tick(1000) == [resume(bob, high), request(bob, [high])]
  expect call.report_keyframe(bob, high.id) == [switch_to(ann, bob, high)]
  call.report_picture_loss(ann, bob)
  expect call.tick(1500) == [pause(bob, low), request(bob, [high])]
}

test "only a layer that's asked for again is resumed again" {
  var call = call_after_one_request()
  _ = call.report_bandwidth(ann, 600_000)
  expect call.tick(500)
    == [resume(bob, low), resume(bob, medium), pause(bob, high), request(bob, [low, medium])]
}

test "an unanswered layer that's withdrawn and listed again gets one Resume" {
  var call = call_after_one_request()
  _ = call.report_layers(bob, [])
  _ = call.report_layers(bob, [high])
  expect call.tick(500) == [resume(bob, high), request(bob, [high])]
}

test "a Resume between requests isn't repeated until its own request is" {
  var call = call_after_one_request()
  expect call.report_keyframe(bob, high.id) == [switch_to(ann, bob, high)]
  expect call.report_tiles(ann, [tile(bob, 180)]) == []
  expect call.tick(40) == [resume(bob, low)]
  expect call.tick(500) == [request(bob, [low])]
  expect call.tick(1000) == [resume(bob, low), request(bob, [low])]
}

type Who = Int where 0 <= it < 2
type Pick = Int where 0 <= it < 4

const viewers = [ann, cat]
const layers = [low, medium, high]
const budgets: [u32; 4] = [2_000_000, 600_000, 200_000, 0]
const heights: [u32; 4] = [720, 360, 180, 0]
const delays: [u64; 4] = [500, 40, 250, 1000]

// What becomes of a tick's messages to Bob about one layer.
data Luck { is_told: Bool, is_asked: Bool }

type Event =
  | bandwidth(Who, Pick)
  | resize(Who, Pick)
  | picture_loss(Who)
  // Bob lists the layers that are switched on.
  | camera([Bool; 3])
  | tick(Pick, [Luck; 3])

// A call, and Bob's camera, which starts with every layer paused.
data LossyCall { call: Conference, now: u64 = 0, running: Set<LayerId> = Set() }

fn position(id: LayerId) -> Int {
  layers.find_where(layer => layer.id == id) else panic("Bob has no such layer")
}

// The camera obeys the messages that reach it, in order, and ignores a request for a paused layer.
fn LossyCall.tick(edit self, elapsed: u64, luck: [Luck; 3]) {
  @now += elapsed
  for instruction in @call.tick(@now) {
    match instruction {
      :pause(which) if luck[position(which.layer)].is_told => _ = @running.swap_remove(which.layer)
      :resume(which) if luck[position(which.layer)].is_told => _ = @running.add(which.layer)
      :request_keyframe(asked) => {
        for id in asked.layers {
          if luck[position(id)].is_asked and @running.has(id) { _ = @call.report_keyframe(bob, id) }
        }
      }
      else => {}
    }
  }
}

fn LossyCall.undergo(edit self, event: Event) {
  match event {
    :bandwidth(who, pick) => _ = @call.report_bandwidth(viewers[who], budgets[pick])
    :resize(who, pick) => _ = @call.report_tiles(viewers[who], [tile(bob, heights[pick])])
    :picture_loss(who) => @call.report_picture_loss(viewers[who], bob)
    :camera(is_on) =>
      _ = @call.report_layers(bob, layers.filter(layer => is_on[position(layer.id)]))
    :tick(pick, luck) => @tick(delays[pick], luck)
  }
}

test "whichever messages were lost, everyone has their target two intervals after the last" (
  events: List<Event>,
) {
  var lossy = LossyCall { call: new_call([bob], [tile(bob)]) }
  lossy.call.join(cat)
  for event in [Event.resize(1, 2), Event.bandwidth(1, 0)] + events { lossy.undergo(event) }

  for _ in 0..2 { lossy.tick(500, [Luck { is_told: true, is_asked: true }; 3]) }
  for viewer in viewers {
    target = lossy.call.target(viewer, bob) else continue
    expect lossy.call.forwarded(viewer, bob) == target.id and lossy.running.has(target.id)
  }
}
