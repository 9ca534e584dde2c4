// A small call for the tests to start from.

import ../chooser { Conference }
import ../video { Bitrate, Height, Layer, ParticipantId, Tile }

pub const ann: ParticipantId = 1
pub const bob: ParticipantId = 2
pub const cat: ParticipantId = 3
pub const dan: ParticipantId = 4

pub const low = Layer { id: 10, height: 180, bitrate: 150 }
pub const medium = Layer { id: 20, height: 360, bitrate: 500 }
pub const high = Layer { id: 30, height: 720, bitrate: 1500 }

pub fn tile(sender: ParticipantId, height: Height = 720) -> Tile {
  Tile { sender, height, is_pinned: false }
}

pub fn pin(sender: ParticipantId, height: Height = 720) -> Tile {
  Tile { sender, height, is_pinned: true }
}

// Everyone has a camera with three layers, and only Ann is watching.
pub fn call_where_ann_has(budget: Bitrate, tiles: [Tile]) -> Conference {
  var call = Conference.new()
  for id in [ann, bob, cat, dan] {
    call.join(id)
    call.report_layers(id, [low, medium, high])
  }

  call.report_bandwidth(ann, budget)
  call.report_tiles(ann, tiles)
  call
}
