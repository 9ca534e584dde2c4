// What's known about one participant's camera and microphone.

import ./video { Height, Layer, LayerId, Problem }

pub type Sender {
  // Cheapest first. It's empty while the camera is off.
  pub readonly layers: List<Layer> = [],
  pub readonly is_speaking: Bool = false,
  // When `is_speaking` last changed, as a count of such changes in the call, or 0 if it never has.
  speech_changed_at: Size = 0,
}

pub fn Sender.new() -> Sender { Sender {} }

pub fn Sender.set_speaking(edit self, is_speaking: Bool, at: Size) {
  @is_speaking = is_speaking
  @speech_changed_at = at
}

// Senders with a higher priority are served earlier. Those who are speaking come first, and an
// interruption doesn't displace the one who began earlier. Then come those who spoke most recently.
pub fn Sender.priority(self) -> Int {
  if @is_speaking { Int.max_value() - @speech_changed_at } else { @speech_changed_at }
}

pub fn Sender.has_layer(self, id: LayerId) -> Bool { @layers.any(layer => layer.id == id) }

pub fn Sender.set_layers(edit self, layers: [Layer]) fails Problem {
  if not is_rising(layers) { fail :layers_out_of_order }
  if Set.of(layers.map(layer => layer.id)).size < layers.size { fail :duplicate_layer }

  @layers = layers
}

fn is_rising(layers: [Layer]) -> Bool {
  var below = Layer { id: 0, height: 0, bitrate: 0 }
  for layer in layers {
    if layer.bitrate <= below.bitrate or layer.height < below.height { return false }
    below = layer
  }

  true
}

// Returns the layers that are worth sending to a tile. Once a layer fills the tile, a taller one
// would only be scaled down.
pub fn Sender.layers_for(self, tile_height: Height) -> [Layer] {
  filling = @layers.first_where(layer => layer.height >= tile_height) else return @layers
  @layers[..@layers.find_where(layer => layer.height > filling.height) else @layers.size]
}
