// What's known about one participant's camera and microphone.

import ./demand { Demand }
import ./terms
import ./video {
  Bitrate, Height, Instruction, KeyframeRequest, Layer, LayerId, Milliseconds, ParticipantId,
  Problem, SenderLayer,
}

const max_layers = 64

// The least time between two keyframe requests to one sender. It has a type of its own so that it
// can't be swapped with the time, which is passed beside it.
pub type Interval = distinct Milliseconds

pub type Sender {
  pub readonly id: ParticipantId,
  // Cheapest first. It's empty while the camera is off.
  pub readonly layers: List<Layer> = [],
  // Whether each layer was last told to pause, or else to resume. One that's left out is told at
  // the next tick. A new layer is left out, since the camera may remember a pause from before.
  pub readonly paused: Map<LayerId, Bool> = Map(),
  pub readonly last_request_at: Milliseconds? = none,
  // The layers in that request whose keyframes haven't come, until it's time for another.
  pub readonly unanswered: List<LayerId> = [],
  pub readonly is_speaking: Bool = false,
  // When `is_speaking` last changed, as a count of such changes in the call, or 0 if it never has.
  speech_changed_at: Size = 0,
}
  claim terms.are_in_order(@layers) and terms.are_distinct(@layers)
  // The work for each of a camera's viewers grows with its layers.
  claim @layers.size <= 64
  claim every id, _ in @paused { @lists(id) }
  claim every pub method { @id == old @id }
  claim every pub method except [tick] { @last_request_at == old @last_request_at }
  claim every pub method except [tick] {
    every layer in @layers { @paused.get(layer.id) == (old @paused).get(layer.id) }
  }

pub fn Sender.new(id: ParticipantId) -> Sender { Sender { id } }

pub fn Sender.set_speaking(edit self, is_speaking: Bool, at: Size) {
  @is_speaking = is_speaking
  @speech_changed_at = at
}

// Senders with a higher priority are served earlier. Those who are speaking come first, and an
// interruption doesn't displace the one who began earlier. Then come those who spoke most recently.
pub fn Sender.priority(self) -> Int {
  if @is_speaking { Int.max_value() - @speech_changed_at } else { @speech_changed_at }
}

pub spec fn Sender.lists(self, id: LayerId) -> Bool {
  any layer in @layers { layer.id == id }
}

pub fn Sender.has_layer(self, id: LayerId) -> Bool { @layers.any(layer => layer.id == id) }

pub fn Sender.cheapest(self) -> LayerId? { @layers.first()?.id }

pub fn Sender.costs_more(self, id: LayerId, bitrate: Bitrate) -> Bool {
  @layers.any(layer => layer.id == id and layer.bitrate > bitrate)
}

fn Sender.is_paused(self, id: LayerId) -> Bool { @paused.get(id) == true }

pub fn Sender.set_layers(edit self, layers: [Layer]) fails Problem {
  claim succeeds == terms.are_acceptable(layers)
  claim if succeeds { @layers == layers } else { identical(self, old self) }

  if layers.size > max_layers { fail :too_many_layers }
  if not is_rising(layers) { fail :layers_out_of_order }
  ids = Set.of(layers.map(layer => layer.id))
  if ids.size < layers.size { fail :duplicate_layer }

  @layers = layers
  @paused.retain((id, _) => ids.has(id))
}

fn is_rising(layers: [Layer]) -> Bool {
  claim result == terms.are_in_order(layers)

  var below = Layer { id: 0, height: 0, bitrate: 0 }
  for layer in layers {
    if layer.bitrate <= below.bitrate or layer.height < below.height { return false }
    below = layer
  }

  true
}

// Returns the layers that are worth sending to a tile. Once a layer fills the tile, a taller one
// would only be scaled down.
pub fn Sender.layers_for(self, tile_height: Height) -> [Layer] {
  claim terms.are_usable(result, tile_height, @layers)

  filling = @layers.first_where(layer => layer.height >= tile_height) else return @layers
  @layers[..@layers.find_where(layer => layer.height > filling.height) else @layers.size]
}

// Returns whether viewers can start from this keyframe. If the layer is paused, the keyframe was
// made before the pause took effect, so the frames after it may never come.
pub fn Sender.receive_keyframe(edit self, layer: LayerId) -> Bool {
  @unanswered.retain(id => id != layer)
  not @is_paused(layer)
}

// Whether the last request is less than `interval` away from `now`, in either direction.
pub spec fn Sender.was_asked_within(self, now: Milliseconds, interval: Interval) -> Bool {
  @last_request_at is some(last) and last - u64(interval) < now < last + u64(interval)
}

// The distance is measured both ways, so that a clock that's set back can't block requests.
pub fn Sender.is_too_soon(self, now: Milliseconds, interval: Interval) -> Bool {
  claim result == @was_asked_within(now, interval)

  @last_request_at is some(last) and max(now, last) - min(now, last) < u64(interval)
}

// Whether a keyframe was requested on this layer less than `interval` from `now`, and hasn't come.
pub spec fn Sender.owes_keyframe(
  self,
  layer: LayerId,
  now: Milliseconds,
  interval: Interval,
) -> Bool {
  @unanswered.has(layer) and @was_asked_within(now, interval)
}

// Whether this layer is paused in `after` and wasn't before, or if `to_pause` is false, resumed.
pub spec fn Sender.changes_to(self, after: Sender, layer: LayerId, to_pause: Bool) -> Bool {
  after.paused.get(layer) == to_pause and @paused.get(layer) != to_pause
}

// Whether a tick's instructions only ask this sender once the interval has passed, and `after` has
// the time of whichever request is now the last.
pub spec fn Sender.keeps_interval(
  self,
  after: Sender,
  instructions: [Instruction],
  now: Milliseconds,
  interval: Interval,
) -> Bool {
  if terms.count_requests(instructions, @id) == 0 {
    after.last_request_at == @last_request_at
  } else {
    after.last_request_at == now and not @was_asked_within(now, interval)
  }
}

pub spec fn Sender.is_request_due(
  self,
  demand: Demand,
  now: Milliseconds,
  interval: Interval,
) -> Bool {
  if @was_asked_within(now, interval) { return false }
  any layer in @layers { demand.awaited.has((@id, layer.id)) }
}

pub spec fn Sender.should_ask_for(
  self,
  layer: LayerId,
  demand: Demand,
  now: Milliseconds,
  interval: Interval,
) -> Bool {
  @lists(layer) and demand.awaited.has((@id, layer)) and not @was_asked_within(now, interval)
}

// Whether a tick repeats an unanswered request for this layer, and so resumes it again too.
pub spec fn Sender.should_ask_again_for(
  self,
  layer: LayerId,
  demand: Demand,
  now: Milliseconds,
  interval: Interval,
) -> Bool {
  @unanswered.has(layer) and @should_ask_for(layer, demand, now, interval)
}

// Whether `after` has a request out for just the layers that a tick asks for, or that are still
// owed.
pub spec fn Sender.leaves_unanswered(
  self,
  after: Sender,
  demand: Demand,
  now: Milliseconds,
  interval: Interval,
) -> Bool {
  every layer: LayerId {
    after.unanswered.has(layer)
      == (@should_ask_for(layer, demand, now, interval) or @owes_keyframe(layer, now, interval))
  }
}

// Returns the pauses and resumes that are due, and then at most one request for keyframes.
pub fn Sender.tick(
  edit self,
  demand: Demand,
  now: Milliseconds,
  interval: Interval,
) -> List<Instruction> {
  proved require every pair in demand.awaited { demand.needed.has(pair) }

  // **One request.** There's one exactly when a keyframe is awaited and the interval has passed.
  spec is_due = (old self).is_request_due(demand, now, interval)

  claim every id: ParticipantId {
    terms.count_requests(result, id) == if id == @id and is_due { 1 } else { 0 }
  }

  claim @last_request_at == if is_due { now } else { old @last_request_at }

  // **No stuck picture.** The request names the layers that are awaited, and no others.
  claim every id: ParticipantId, layer: LayerId {
    terms.asks_for(result, id, layer)
      == (id == @id and (old self).should_ask_for(layer, demand, now, interval))
  }

  // **Pauses.** Each layer ends up paused or resumed as it should be, and is told if that's a
  // change. One whose unanswered request is repeated is resumed again.
  claim every layer in @layers {
    @paused.get(layer.id)
      == not (demand.needed.has((@id, layer.id))
        or (old self).owes_keyframe(layer.id, now, interval))
  }

  claim every id: ParticipantId, layer: LayerId, to_pause: Bool {
    terms.tells(result, id, layer, to_pause)
      == (id == @id
        and ((old self).changes_to(self, layer, to_pause)
          or (not to_pause and (old self).should_ask_again_for(layer, demand, now, interval))))
  }

  claim (old self).leaves_unanswered(self, demand, now, interval)
  claim demand.allows(result)

  if @is_too_soon(now, interval) { return @update_pauses(demand) }

  @start_request(demand)
  var instructions = @update_pauses(demand)
  if not @unanswered.is_empty() {
    @last_request_at = now
    instructions.push(:request_keyframe(KeyframeRequest { sender: @id, layers: @unanswered }))
  }

  instructions
}

// Replaces the last request with one for the layers that are awaited now. A layer that's asked for
// again may have missed its Resume, so what it was told is forgotten.
fn Sender.start_request(edit self, demand: Demand) {
  var awaited = @layers.map(layer => layer.id)
  awaited.retain(id => demand.awaited.has((@id, id)))
  for at, id in @unanswered {
    invariant every layer: LayerId {
      @paused.get(layer)
        == if @unanswered[..at].has(layer) and awaited.has(layer) {
          none
        } else {
          (old @paused).get(layer)
        }
    }

    if awaited.has(id) { @paused.swap_remove(id) }
  }

  @unanswered = awaited
}

// Pauses the layers that nobody needs and resumes the rest, unless they've been told already.
fn Sender.update_pauses(edit self, demand: Demand) -> List<Instruction> {
  claim every instruction in result { instruction is :pause(_) | :resume(_) }
  claim every layer in @layers {
    @paused.get(layer.id) == not (demand.needed.has((@id, layer.id)) or @unanswered.has(layer.id))
  }

  claim every id: ParticipantId, layer: LayerId, to_pause: Bool {
    terms.tells(result, id, layer, to_pause)
      == (id == @id and (old self).changes_to(self, layer, to_pause))
  }

  claim demand.allows(result)

  var instructions = List<Instruction>()
  for at, layer in @layers {
    invariant every later in @layers[at..] { @paused.get(later.id) == (old @paused).get(later.id) }

    // A pause waits for a keyframe that's on its way. Otherwise a quick resume would let a viewer
    // start from that keyframe, just before the gap that the pause makes.
    should_pause = not demand.needed.has((@id, layer.id)) and not @unanswered.has(layer.id)
    was_told = @paused.put(layer.id, should_pause) == should_pause
    if was_told { continue }

    which = SenderLayer { sender: @id, layer: layer.id }
    instructions.push(if should_pause { :pause(which) } else { :resume(which) })
  }

  instructions
}
