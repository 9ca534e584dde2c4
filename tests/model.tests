// Runs the library beside a slow, plain model, which is written from the rules and shares no code
// with it.

import ../chooser { Conference }
import ../video { Instruction, KeyframeRequest, Layer, Problem, SenderLayer, Stop, Switch, Tile }

// One call of the library, with its arguments.
pub type Step =
  | join(u64)
  | leave(u64)
  | camera(u64, List<Layer>)
  | bandwidth(u64, u32)
  | tiles(u64, List<Tile>)
  | video_limit(u64, u32?)
  | speaking(u64, Bool)
  | keyframe(u64, u32)
  | picture_loss(u64, u64)
  | tick(u64)

data Member {
  layers: List<Layer> = [],
  budget: Int = 0,
  wait: i128,
  has_had_setback: Bool = false,
  // The times of the ticks since the latest setback, until it's forgotten.
  setback_ticks: List<u64>? = none,
  has_trial_changed_targets: Bool = false,
  // All the estimates and ticks of the trial, if one is running.
  trial_estimates: List<u32> = [],
  trial_ticks: List<u64> = [],
  tiles: List<Tile> = [],
  video_limit: u32? = none,
  // The last pause or resume of each layer.
  told: Map<u32, Instruction> = Map(),
  asked_at: u64? = none,
  unanswered: List<u32> = [],
}

data Route { layer: u32, is_broken: Bool = false }

data Model {
  interval: u64,
  hold: i128,
  members: Map<u64, Member> = Map(),
  // Those who are speaking, earliest first, and then those who have, latest first.
  speaking: List<u64> = [],
  spoke: List<u64> = [],
  // By viewer and sender.
  routes: Map<(u64, u64), Route> = Map(),
  // How many requests have gone to the sender while the viewer stayed stranded, by the same key.
  stranded_for: Map<(u64, u64), Int> = Map(),
}

data Candidate { sender: u64, is_pinned: Bool, upgrades: List<Layer>, got: List<Layer> = [] }

fn Candidate.next_cost(self) -> Int { Int(@upgrades[0].bitrate) - (@got.last()?.bitrate else 0) }

// Returns the senders that a viewer could be sent, in the order that they're served.
fn Model.candidates(self, viewer: u64) -> List<Candidate> {
  visible = @members[viewer].tiles.filter(tile => tile.height > 0 and tile.sender != viewer)
  var order = List<u64>()
  for id in @speaking + @spoke + visible.map(tile => tile.sender) { order.push_unique(id) }

  order.filter_map(sender => {
    tiles = visible.filter(tile => tile.sender == sender)
    height = try tiles.map(tile => tile.height).max()
    layers = (try @members.get(sender)).layers
    upgrades =
      layers.filter(layer => not layers.any(other => height <= other.height < layer.height))
    is_pinned = @members[viewer].tiles.any(tile => tile.sender == sender and tile.is_pinned)
    Candidate { sender, is_pinned, upgrades }
  })
}

// Keeps buying one upgrade: for a pinned tile if possible, and for the one that has had fewest.
fn divided(budget: Int, take candidates: List<Candidate>) -> List<Candidate> {
  var left = budget
  loop {
    affordable = List
      .filled_by(candidates.size, at => at)
      .filter(at => candidates[at].upgrades.size > 0 and candidates[at].next_cost() <= left)
    best = affordable.min_by(at => (not candidates[at].is_pinned, candidates[at].got.size, at))
      else break
    left -= candidates[best].next_cost()
    upgrade = candidates[best].upgrades.remove(0)
    candidates[best].got.push(upgrade)
  }

  candidates
}

// Returns the candidates who have a place. The pinned are served before the others' turns come.
fn Model.placed(self, viewer: u64) -> List<Candidate> {
  member = @members[viewer]
  limit = member.video_limit else return @candidates(viewer)
  var placed = List<Candidate>()
  for is_pinned in [true, false] {
    spent = divided(member.budget, placed).sum(each => Int(each.got.last()?.bitrate else 0))
    var left = member.budget - spent
    for candidate in @candidates(viewer).filter(each => each.is_pinned == is_pinned) {
      cheapest = candidate.upgrades.first() else continue
      if placed.size < limit and cheapest.bitrate <= left {
        left -= cheapest.bitrate
        placed.push(candidate)
      }
    }
  }

  placed
}

fn Model.target(self, viewer: u64, sender: u64) -> Layer? {
  served = divided((try @members.get(viewer)).budget, @placed(viewer))
  (try served.first_where(candidate => candidate.sender == sender)).got.last()
}

fn Model.targets(self, viewer: u64) -> List<Layer?> {
  @members.keys().map(sender => @target(viewer, sender))
}

fn Model.estimate(edit self, viewer: u64, estimate: u32) {
  total = @targets(viewer).sum(target => Int(target?.bitrate else 0))
  edit member = @members[viewer]
  if estimate < total {
    if member.setback_ticks is not none and member.has_trial_changed_targets {
      member.wait = min(2 * member.wait, 4 * @hold)
    }

    member.has_had_setback = true
    member.setback_ticks = List<u64>()
    member.has_trial_changed_targets = false
  }

  if @hold > 0 and member.has_had_setback and estimate > member.budget {
    member.trial_estimates.push(estimate)
  } else {
    member.budget = estimate
    member.trial_estimates = []
    member.trial_ticks = []
  }
}

// The time from the earliest of these ticks to the last of them.
fn time_through(ticks: [u64]) -> i128 { ticks[ticks.size - 1] - ticks.sorted()[0] }

fn Model.forget_setback(edit self, viewer: u64, now: u64) {
  edit member = @members[viewer]
  edit ticks = member.setback_ticks else return
  ticks.push(now)
  if time_through(ticks) >= 30 * @hold {
    member.setback_ticks = none
    member.wait = @hold
  }
}

fn Model.end_trial(edit self, viewer: u64, now: u64) {
  estimates = @members[viewer].trial_estimates
  last = estimates.last() else return
  before = @targets(viewer)
  edit member = @members[viewer]
  member.trial_ticks.push(now)
  is_dark = before.all(target => target is none)
  if time_through(member.trial_ticks) < (if is_dark { @hold } else { member.wait }) { return }

  member.budget = estimates.sorted()[0]
  member.trial_estimates = if last > member.budget { [last] } else { [] }
  member.trial_ticks = if last > member.budget { [now] } else { [] }
  if @targets(viewer) != before { @members[viewer].has_trial_changed_targets = true }
}

fn Model.is_stranded(self, viewer: u64, sender: u64) -> Bool {
  target = @target(viewer, sender) else return false
  route = @routes.get((viewer, sender)) else return true
  dearer = @members[sender].layers.filter(layer => layer.bitrate > target.bitrate)
  route.is_broken or dearer.any(layer => layer.id == route.layer)
}

fn Model.restart_counts(edit self) {
  for (viewer, sender) in @stranded_for.keys() {
    if not @is_stranded(viewer, sender) { @stranded_for.swap_remove((viewer, sender)) }
  }
}

// Whether a keyframe of this layer would do for the viewer.
fn Model.wants(self, viewer: u64, sender: u64, layer: u32) -> Bool {
  cheapest = @members[sender].layers.min_by(each => each.bitrate)
  @target(viewer, sender)?.id == layer
    or (cheapest?.id == layer and (@stranded_for.get((viewer, sender)) else 0) >= 2)
}

fn Model.stops(edit self) -> List<Instruction> {
  var stops = List<Instruction>()
  for (viewer, sender), route in copy @routes {
    if @target(viewer, sender) is none
        or @members[sender].layers.all(each => each.id != route.layer) {
      @routes.swap_remove((viewer, sender))
      stops.push(:stop(Stop { viewer, sender }))
    }
  }

  stops
}

fn Model.keyframe(edit self, sender: u64, layer: u32) -> List<Instruction> {
  @members[sender].unanswered.retain(other => other != layer)
  if @members[sender].told.get(layer) is some(:pause(_)) { return [] }

  var switches = List<Instruction>()
  for viewer in @members.keys().filter(viewer => @wants(viewer, sender, layer)) {
    if @routes.get((viewer, sender))?.layer != layer {
      switches.push(:switch_to(Switch { viewer, sender, layer }))
    }

    @routes[(viewer, sender)] = Route { layer }
  }

  switches
}

fn Model.tick(edit self, now: u64) -> List<Instruction> {
  for viewer in @members.keys() { @forget_setback(viewer, now) }
  for viewer in @members.keys() { @end_trial(viewer, now) }
  stops = @stops()
  @restart_counts()
  stops + @members.keys().flat_map(sender => @tick_sender(sender, now))
}

fn Model.tick_sender(edit self, sender: u64, now: u64) -> List<Instruction> {
  is_too_soon = @members[sender].asked_at is some(then)
    and -i128(@interval) < i128(now) - i128(then) < i128(@interval)
  var overdue = List<u32>()
  if not is_too_soon {
    overdue = @members[sender].unanswered
    @members[sender].unanswered = []
    for viewer in @members.keys().filter(viewer => @is_stranded(viewer, sender)) {
      @stranded_for.increment((viewer, sender))
    }
  }

  var instructions = List<Instruction>(), awaited = List<u32>()
  for layer in @members[sender].layers.map(each => each.id) {
    wanting = @members.keys().filter(viewer => @wants(viewer, sender, layer))
    is_watched = @routes.any((key, route) => key.1 == sender and route.layer == layer)
    is_coming = @members[sender].unanswered.has(layer)
    is_needed = is_watched or is_coming or wanting.size > 0
    which = SenderLayer { sender, layer }
    order: Instruction = if is_needed { :resume(which) } else { :pause(which) }
    if @members[sender].told.put(layer, order) != order { instructions.push(order) }
    if wanting.any(viewer => @routes.get((viewer, sender)) != Route { layer }) {
      awaited.push(layer)
    }
  }

  if awaited.size > 0 and not is_too_soon {
    @members[sender].asked_at = now
    @members[sender].unanswered = awaited
    for layer in awaited.filter(each => overdue.has(each)) {
      instructions.push_unique(:resume(SenderLayer { sender, layer }))
    }

    instructions.push(:request_keyframe(KeyframeRequest { sender, layers: awaited }))
  }

  instructions
}

// Takes a step in the library, and then in the model, and returns what each of them instructs.
fn take_step(
  edit call: Conference,
  edit model: Model,
  step: Step,
) -> (List<Instruction>, List<Instruction>) {
  var actual = List<Instruction>()
  match step {
    :join(id) => {
      call.join(id)
      model.members[id] = Member { wait: model.hold }
    }
    :leave(id) => {
      actual = call.leave(id)
      model.members.swap_remove(id)
      model.speaking.retain(other => other != id)
      model.spoke.retain(other => other != id)
    }
    :camera(id, layers) => {
      actual = call.report_layers(id, layers)
      model.members[id].layers = layers
      model.members[id].told.retain((layer, _) => layers.any(each => each.id == layer))
    }
    :bandwidth(id, estimate) => {
      actual = call.report_bandwidth(id, estimate)
      model.estimate(id, estimate)
    }
    :tiles(id, tiles) => {
      actual = call.report_tiles(id, tiles)
      model.members[id].tiles = tiles
    }
    :video_limit(id, limit) => {
      actual = call.set_video_limit(id, limit)
      model.members[id].video_limit = limit
    }
    :speaking(id, is_speaking) => {
      actual = call.report_speaking(id, is_speaking)
      if is_speaking {
        model.speaking.push_unique(id)
      } else if model.speaking.has(id) {
        model.speaking.retain(other => other != id)
        model.spoke.insert(0, id)
      }
    }
    :keyframe(id, layer) => {
      actual = call.report_keyframe(id, layer)
      return (actual, model.keyframe(id, layer))
    }
    :picture_loss(viewer, sender) => {
      call.report_picture_loss(viewer, sender)
      if edit model.routes.get((viewer, sender)) is some(route) { route.is_broken = true }
    }
    :tick(now) => return (call.tick(now), model.tick(now))
  }

  (actual, model.stops())
}

fn problem_with(layers: [Layer]) -> Problem? {
  if layers.size > 64 { return :too_many_layers }

  for at, layer in layers {
    is_out_of_order =
      layers[..at].any(earlier => earlier.bitrate >= layer.bitrate or earlier.height > layer.height)
    if layer.bitrate == 0 or is_out_of_order { return :layers_out_of_order }
  }

  has_repeat = layers.any(layer => layers.count(other => other.id == layer.id) > 1)
  if has_repeat { :duplicate_layer } else { none }
}

fn Model.refusal(self, step: Step) -> Problem? {
  match step {
    :join(id) if @members.has(id) => :already_joined
    :leave(id)
        | :camera(id, _)
        | :bandwidth(id, _)
        | :tiles(id, _)
        | :video_limit(id, _)
        | :speaking(id, _)
        | :keyframe(id, _)
        | :picture_loss(id, _) if not @members.has(id) => :unknown_participant
    :camera(_, layers) => problem_with(layers)
    :keyframe(id, layer) if @members[id].layers.all(each => each.id != layer) => :unknown_layer
    else => none
  }
}

// Takes the steps in a new call, and after each, compares what any two of `people` get.
pub fn expect_agreement(interval: u64, people: [u64], steps: [Step], hold: u64 = 0) {
  var call = Conference.with_hold(interval, hold), model = Model { interval, hold }
  for step in steps {
    if model.refusal(step) is some(problem) {
      expect take_step(edit call, edit model, step) fails refused and refused == problem
    } else {
      (actual, expected) = take_step(edit call, edit model, step)
      expect actual.size == expected.size and expected.all(each => actual.has(each))
      expect actual.map(each => each is not :stop(_)).is_sorted()  // The Stops come first.
      model.restart_counts()
    }

    for viewer in people {
      expect call.budget(viewer).map(budget => Int(budget)) == model.members.get(viewer)?.budget
      for sender in people {
        expect call.target(viewer, sender) == model.target(viewer, sender)
        expect call.forwarded(viewer, sender) == model.routes.get((viewer, sender))?.layer
      }
    }
  }
}
