// The people, the camera and the small calls that the tests start from.

import ../chooser { Conference }
import ../video {
  Bitrate, Height, Instruction, KeyframeRequest, Layer, Milliseconds, ParticipantId, SenderLayer,
  Stop, Switch, Tile,
}

pub const ann: ParticipantId = 1
pub const bob: ParticipantId = 2
pub const cat: ParticipantId = 3
pub const dan: ParticipantId = 4

// She isn't in the call.
pub const eve: ParticipantId = 5

pub const low = Layer { id: 1, height: 180, bitrate: 150_000 }
pub const medium = Layer { id: 2, height: 360, bitrate: 500_000 }
pub const high = Layer { id: 3, height: 720, bitrate: 1_500_000 }

pub fn tile(sender: ParticipantId, height: Height = 720) -> Tile {
  Tile { sender, height, is_pinned: false }
}

pub fn pin(sender: ParticipantId, height: Height = 720) -> Tile {
  Tile { sender, height, is_pinned: true }
}

// One of the four people in the call, or Eve.
pub type Anyone = ParticipantId where ann <= it <= eve

// A tile of size 0 is hidden, and the others reach each of the three layers.
pub type TileSize = u32 where it < 4

// A tile for a test to draw. There are few of them, so that they often overlap.
pub data Wish { sender: Anyone, size: TileSize, is_pinned: Bool }

pub fn Wish.tile(self) -> Tile {
  Tile { sender: @sender, height: 180 * @size, is_pinned: @is_pinned }
}

pub fn switch_to(viewer: ParticipantId, sender: ParticipantId, layer: Layer) -> Instruction {
  :switch_to(Switch { viewer, sender, layer: layer.id })
}

pub fn stop(viewer: ParticipantId, sender: ParticipantId) -> Instruction {
  :stop(Stop { viewer, sender })
}

pub fn pause(sender: ParticipantId, layer: Layer) -> Instruction {
  :pause(SenderLayer { sender, layer: layer.id })
}

pub fn resume(sender: ParticipantId, layer: Layer) -> Instruction {
  :resume(SenderLayer { sender, layer: layer.id })
}

pub fn request(sender: ParticipantId, layers: [Layer]) -> Instruction {
  :request_keyframe(KeyframeRequest { sender, layers: layers.map(layer => layer.id) })
}

// Reports each of these estimates for Ann, and expects none of them to stop any video.
pub fn estimates(edit call: Conference, bitrates: [Bitrate]) {
  for bitrate in bitrates { expect call.report_bandwidth(ann, bitrate) == [] }
}

// Returns Ann's targets from Bob, Cat and Dan.
pub fn targets(call: Conference) -> List<Layer?> { [bob, cat, dan].map(id => call.target(ann, id)) }

// Each of `senders` has a camera with three layers, and only Ann is watching. She may be one of
// them. There hasn't been a tick.
pub fn new_call(
  senders: [ParticipantId],
  tiles: [Tile],
  estimate: Bitrate = 2_000_000,
  hold: Milliseconds = 0,
  interval: Milliseconds = 500,
) -> Conference {
  var call = Conference.with_hold(interval, hold)
  call.join(ann)
  for id in senders {
    if id != ann { call.join(id) }
    _ = call.report_layers(id, [low, medium, high])
  }

  _ = call.report_tiles(ann, tiles)
  estimates(edit call, [estimate])
  call
}

// All four are in the call, and have cameras.
pub fn call_where_ann_has(budget: Bitrate, tiles: [Tile]) -> Conference {
  new_call([ann, bob, cat, dan], tiles, budget)
}

// Only Ann and Bob are in the call. Her target is his high layer, and he was asked for it at 0.
pub fn call_after_one_request(hold: Milliseconds = 0) -> Conference {
  var call = new_call([bob], [tile(bob)], hold: hold)
  expect call.tick(0)
    == [pause(bob, low), pause(bob, medium), resume(bob, high), request(bob, [high])]
  call
}

// Ann is getting Bob's high layer, and every other layer is paused.
pub fn call_where_ann_sees_bob() -> Conference {
  var call = call_where_ann_has(1_500_000, [tile(bob)])
  expect call.report_keyframe(bob, high.id) == [switch_to(ann, bob, high)]
  _ = call.tick(0)
  call
}
