// A small call for the tests to start from.

import ../chooser { Conference }
import ../video {
  Bitrate, Height, Instruction, KeyframeRequest, Layer, ParticipantId, SenderLayer, Stop, Switch,
  Tile,
}

pub const ann: ParticipantId = 1
pub const bob: ParticipantId = 2
pub const cat: ParticipantId = 3
pub const dan: ParticipantId = 4

pub const low = Layer { id: 1, height: 180, bitrate: 150_000 }
pub const medium = Layer { id: 2, height: 360, bitrate: 500_000 }
pub const high = Layer { id: 3, height: 720, bitrate: 1_500_000 }

pub fn tile(sender: ParticipantId, height: Height = 720) -> Tile {
  Tile { sender, height, is_pinned: false }
}

pub fn pin(sender: ParticipantId, height: Height = 720) -> Tile {
  Tile { sender, height, is_pinned: true }
}

pub fn switch_to(viewer: ParticipantId, sender: ParticipantId, layer: Layer) -> Instruction {
  :switch_to(Switch { viewer, sender, layer: layer.id })
}

pub fn stop(viewer: ParticipantId, sender: ParticipantId) -> Instruction {
  :stop(Stop { viewer, sender })
}

pub fn pause(sender: ParticipantId, layer: Layer) -> Instruction {
  :pause(SenderLayer { sender, layer: layer.id })
}

pub fn resume(sender: ParticipantId, layer: Layer) -> Instruction {
  :resume(SenderLayer { sender, layer: layer.id })
}

pub fn request(sender: ParticipantId, layers: [Layer]) -> Instruction {
  :request_keyframe(KeyframeRequest { sender, layers: layers.map(layer => layer.id) })
}

// Everyone has a camera with three layers, and only Ann is watching.
pub fn call_where_ann_has(budget: Bitrate, tiles: [Tile]) -> Conference {
  var call = Conference.new(keyframe_interval: 500)
  for id in [ann, bob, cat, dan] {
    call.join(id)
    _ = call.report_layers(id, [low, medium, high])
  }

  _ = call.report_bandwidth(ann, budget)
  _ = call.report_tiles(ann, tiles)
  call
}

// Ann is getting Bob's high layer, and every other layer is paused.
pub fn call_where_ann_sees_bob() -> Conference {
  var call = call_where_ann_has(1_500_000, [tile(bob)])
  expect call.report_keyframe(bob, high.id) == [switch_to(ann, bob, high)]
  _ = call.tick(0)
  call
}
