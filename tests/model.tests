// Runs the library beside a slow, plain model, which is written from the rules and shares no code
// with it.

import ../chooser { Conference }
import ../video { Instruction, KeyframeRequest, Layer, SenderLayer, Stop, Switch, Tile }

// There are few of each, so that steps often overlap.
type Person = u64 where it < 4
type Slot = u32 where it < 3
type Scale = u32 where it < 4

data Wish { sender: Person, size: Scale, is_pinned: Bool }

type Step =
  | join(Person)
  | leave(Person)
  | camera(Person, [Bool; 3], Scale)
  | bandwidth(Person, u8)
  | tiles(Person, List<Wish>)
  | speaking(Person, Bool)
  | keyframe(Person, Slot)
  | picture_loss(Person, Person)
  | tick(u8)

const interval = 100

// A camera with the layers that are switched on. `scale` varies their bitrates.
fn camera_layers(is_on: [Bool; 3], scale: Scale) -> List<Layer> {
  all = [
    Layer { id: 0, height: 100, bitrate: 10 + scale },
    Layer { id: 1, height: 200, bitrate: 30 + 10 * scale },
    Layer { id: 2, height: if scale == 3 { 200 } else { 300 }, bitrate: 100 - 10 * scale },
  ]

  all.filter(layer => is_on[layer.id])
}

data Member {
  layers: List<Layer> = [],
  budget: Int = 0,
  tiles: List<Tile> = [],
  // The last pause or resume of each layer.
  told: Map<u32, Instruction> = Map(),
  asked_at: u64? = none,
  unanswered: List<u32> = [],
}

data Route { layer: u32, is_broken: Bool = false }

data Model {
  members: Map<u64, Member> = Map(),
  // Those who are speaking, earliest first, and then those who have, latest first.
  speaking: List<u64> = [],
  spoke: List<u64> = [],
  // By viewer and sender.
  routes: Map<(u64, u64), Route> = Map(),
  now: u64 = 0,
}

data Candidate { sender: u64, is_pinned: Bool, upgrades: List<Layer>, got: List<Layer> = [] }

fn Candidate.next_cost(self) -> Int { Int(@upgrades[0].bitrate) - (@got.last()?.bitrate else 0) }

// Returns the senders that a viewer could be sent, in the order that they're served.
fn Model.candidates(self, viewer: u64) -> List<Candidate> {
  visible = @members[viewer].tiles.filter(tile => tile.height > 0 and tile.sender != viewer)
  var order = List<u64>()
  for id in @speaking + @spoke + visible.map(tile => tile.sender) { order.push_unique(id) }

  order.filter_map(sender => {
    tiles = visible.filter(tile => tile.sender == sender)
    height = try tiles.map(tile => tile.height).max()
    layers = (try @members.get(sender)).layers
    upgrades =
      layers.filter(layer => not layers.any(other => height <= other.height < layer.height))
    Candidate { sender, is_pinned: tiles.any(tile => tile.is_pinned), upgrades }
  })
}

// Keeps buying one upgrade: for a pinned tile if possible, and for the one that has had fewest.
fn Model.target(self, viewer: u64, sender: u64) -> Layer? {
  var left = (try @members.get(viewer)).budget
  var candidates = @candidates(viewer)
  loop {
    affordable = List
      .filled_by(candidates.size, at => at)
      .filter(at => candidates[at].upgrades.size > 0 and candidates[at].next_cost() <= left)
    best = affordable.min_by(at => (not candidates[at].is_pinned, candidates[at].got.size, at))
      else break
    left -= candidates[best].next_cost()
    upgrade = candidates[best].upgrades.remove(0)
    candidates[best].got.push(upgrade)
  }

  (try candidates.first_where(candidate => candidate.sender == sender)).got.last()
}

fn Model.stops(edit self) -> List<Instruction> {
  var stops = List<Instruction>()
  for (viewer, sender), route in copy @routes {
    if @target(viewer, sender) is none
        or @members[sender].layers.all(each => each.id != route.layer) {
      @routes.swap_remove((viewer, sender))
      stops.push(:stop(Stop { viewer, sender }))
    }
  }

  stops
}

fn Model.keyframe(edit self, sender: u64, layer: u32) -> List<Instruction> {
  @members[sender].unanswered.retain(other => other != layer)
  if @members[sender].told.get(layer) is some(:pause(_)) { return [] }

  var switches = List<Instruction>()
  for viewer in @members.keys().filter(viewer => @target(viewer, sender)?.id == layer) {
    if @routes.get((viewer, sender))?.layer != layer {
      switches.push(:switch_to(Switch { viewer, sender, layer }))
    }

    @routes[(viewer, sender)] = Route { layer }
  }

  switches
}

fn Model.tick(edit self, sender: u64) -> List<Instruction> {
  is_too_soon = @members[sender].asked_at is some(then) and @now < then + interval
  var instructions = List<Instruction>(), awaited = List<u32>()
  for layer in @members[sender].layers.map(each => each.id) {
    wanting = @members.keys().filter(viewer => @target(viewer, sender)?.id == layer)
    is_watched = @routes.any((key, route) => key.1 == sender and route.layer == layer)
    is_coming = is_too_soon and @members[sender].unanswered.has(layer)
    is_needed = is_watched or is_coming or wanting.size > 0
    which = SenderLayer { sender, layer }
    order: Instruction = if is_needed { :resume(which) } else { :pause(which) }
    if @members[sender].told.put(layer, order) != order { instructions.push(order) }
    if wanting.any(viewer => @routes.get((viewer, sender)) != Route { layer }) {
      awaited.push(layer)
    }
  }

  if awaited.size > 0 and not is_too_soon {
    @members[sender].asked_at = @now
    @members[sender].unanswered = awaited
    instructions.push(:request_keyframe(KeyframeRequest { sender, layers: awaited }))
  }

  instructions
}

// Takes a step in the library, and then in the model, and returns what each of them instructs.
fn take_step(
  edit call: Conference,
  edit model: Model,
  step: Step,
) -> (List<Instruction>, List<Instruction>) {
  var actual = List<Instruction>()
  match step {
    :join(id) => {
      call.join(id)
      model.members[id] = Member {}
    }
    :leave(id) => {
      actual = call.leave(id)
      model.members.swap_remove(id)
      model.speaking.retain(other => other != id)
      model.spoke.retain(other => other != id)
    }
    :camera(id, is_on, scale) => {
      actual = call.report_layers(id, camera_layers(is_on, scale))
      model.members[id].layers = camera_layers(is_on, scale)
      model.members[id].told.retain((layer, _) => is_on[layer])
    }
    :bandwidth(id, budget) => {
      actual = call.report_bandwidth(id, budget)
      model.members[id].budget = budget
    }
    :tiles(id, wishes) => {
      tiles = wishes.map(wish => Tile {
        sender: wish.sender,
        height: 100 * wish.size,
        is_pinned: wish.is_pinned,
      })

      actual = call.report_tiles(id, tiles)
      model.members[id].tiles = tiles
    }
    :speaking(id, is_speaking) => {
      actual = call.report_speaking(id, is_speaking)
      if is_speaking {
        model.speaking.push_unique(id)
      } else if model.speaking.has(id) {
        model.speaking.retain(other => other != id)
        model.spoke.insert(0, id)
      }
    }
    :keyframe(id, layer) => {
      actual = call.report_keyframe(id, layer)
      return (actual, model.keyframe(id, layer))
    }
    :picture_loss(viewer, sender) => {
      call.report_picture_loss(viewer, sender)
      if edit model.routes.get((viewer, sender)) is some(route) { route.is_broken = true }
    }
    :tick(elapsed) => {
      model.now += elapsed
      return (call.tick(model.now), model.members.keys().flat_map(id => model.tick(id)))
    }
  }

  (actual, model.stops())
}

fn Model.refuses(self, step: Step) -> Bool {
  match step {
    :join(id) => @members.has(id)
    :leave(id)
      | :camera(id, _, _)
      | :bandwidth(id, _)
      | :tiles(id, _)
      | :speaking(id, _)
      | :picture_loss(id, _) => not @members.has(id)
    :keyframe(id, layer) =>
      not (@members.get(id) is some(member) and member.layers.any(each => each.id == layer))
    :tick(_) => false
  }
}

fn expect_agreement(edit call: Conference, edit model: Model, step: Step) {
  if model.refuses(step) {
    expect take_step(edit call, edit model, step) fails _
  } else {
    (actual, expected) = take_step(edit call, edit model, step)
    expect actual.size == expected.size and expected.all(each => actual.has(each))
  }

  for viewer in 0..u64(4) {
    for sender in 0..u64(4) {
      expect call.target(viewer, sender) == model.target(viewer, sender)
      expect call.forwarded(viewer, sender) == model.routes.get((viewer, sender))?.layer
    }
  }
}

// The steps that get everyone watching everyone, so that later ones have something to disturb.
fn opening() -> List<Step> {
  people: List<Person> = [0, 1, 2, 3]
  everyone = people.map(sender => Wish { sender, size: 3, is_pinned: false })
  var steps = List<Step>()
  for id in people {
    steps.extend([:join(id), :camera(id, [true; 3], 0), :tiles(id, everyone)])
    steps.push(:bandwidth(id, u8(30 + 60 * id)))
  }

  for id in people {
    steps.extend([:keyframe(id, 0), :keyframe(id, 1), :keyframe(id, 2)])
  }

  steps
}

test "the library agrees with the model" (steps: List<Step>) {
  var call = Conference.new(interval), model = Model {}
  for step in opening() + steps { expect_agreement(edit call, edit model, step) }
}
