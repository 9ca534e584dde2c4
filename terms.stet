// The terms in which claims describe limits, layers and instructions. None of this is ever run.

import ./video { Height, Instruction, Layer, LayerId, ParticipantId, Places }

pub spec fn is_within(filled: Int, limit: Places?) -> Bool {
  if limit is some(most) { filled <= most } else { true }
}

pub spec fn is_full(filled: Int, limit: Places?) -> Bool { limit is some(most) and filled >= most }

// Whether each layer costs something, costs more than those before it, and is at least as tall.
pub spec fn are_in_order(layers: [Layer]) -> Bool {
  every at, layer in layers {
    layer.bitrate > 0 and every below in 0..at {
      layers[below].bitrate < layer.bitrate and layers[below].height <= layer.height
    }
  }
}

pub spec fn are_distinct(layers: [Layer]) -> Bool { layers.all_distinct(layer => layer.id) }

pub spec fn are_acceptable(layers: [Layer]) -> Bool {
  layers.size <= 64 and are_in_order(layers) and are_distinct(layers)
}

// Whether a tile of this height can use one of a camera's layers. It can't if a shorter one fills
// it.
pub spec fn can_use(tile_height: Height, layer: Layer, layers: [Layer]) -> Bool {
  not any other in layers { tile_height <= other.height < layer.height }
}

// Whether `first` is the start of `layers`, and has just the ones that the tile can use.
pub spec fn are_usable(first: [Layer], tile_height: Height, layers: [Layer]) -> Bool {
  first.is_prefix_of(layers)
    and every at, layer in layers { (at < first.size) == can_use(tile_height, layer, layers) }
}

pub spec fn are_all_stops(instructions: [Instruction]) -> Bool {
  every instruction in instructions { instruction is :stop(_) }
}

pub spec fn are_stops_first(instructions: [Instruction]) -> Bool {
  every at in 1..instructions.size {
    if instructions[at] is :stop(_) { instructions[at - 1] is :stop(_) }
  }
}

pub spec fn has_stop(
  instructions: [Instruction],
  viewer: ParticipantId,
  sender: ParticipantId,
) -> Bool {
  any each in instructions {
    each is :stop(which) and which.viewer == viewer and which.sender == sender
  }
}

pub spec fn has_switch(
  instructions: [Instruction],
  viewer: ParticipantId,
  sender: ParticipantId,
) -> Bool {
  any each in instructions {
    each is :switch_to(to) and to.viewer == viewer and to.sender == sender
  }
}

pub spec fn count_requests(instructions: [Instruction], sender: ParticipantId) -> Int {
  instructions.count(each => each is :request_keyframe(request) and request.sender == sender)
}

pub spec fn asks_for(instructions: [Instruction], sender: ParticipantId, layer: LayerId) -> Bool {
  any each in instructions {
    each is :request_keyframe(request) and request.sender == sender and request.layers.has(layer)
  }
}

// Whether there's a Pause for this layer, or if `to_pause` is false, a Resume.
pub spec fn tells(
  instructions: [Instruction],
  sender: ParticipantId,
  layer: LayerId,
  to_pause: Bool,
) -> Bool {
  any each in instructions {
    match each {
      :pause(which) => to_pause and which.sender == sender and which.layer == layer
      :resume(which) => not to_pause and which.sender == sender and which.layer == layer
      else => false
    }
  }
}
