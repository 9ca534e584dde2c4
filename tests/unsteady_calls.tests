// Generates calls in which Ann and Cat watch Bob while their targets keep changing, and his camera
// can only be relied on for its cheapest layer. One test checks what they would notice, and the
// other compares the library with the model.

import ../chooser { Conference }
import ../video { Layer, LayerId, ParticipantId }
import ./helpers { ann, bob, cat, high, low, medium, tile }
import ./model { Step }

const interval: u64 = 500
const holds: [u64; 2] = [0, interval / 2]
const viewers: [ParticipantId; 2] = [ann, cat]

type Who = Int where 0 <= it < 2
type Pick = Int where 0 <= it < 4

const budgets: [u32; 4] = [1_500_000, 510_000, 490_000, 0]
const heights: [u32; 4] = [720, 360, 180, 0]

// The lists that Bob may report. One drops the cheapest layer, and one swaps two layers' ids.
const cameras: [List<Layer>; 4] = [
  [low, medium, high],
  [medium, high],
  [Layer { ..low, id: high.id }, medium, Layer { ..high, id: low.id }],
  [low, Layer { ..medium, bitrate: 400_000 }, Layer { ..high, bitrate: 500_000 }],
]

type Event =
  | bandwidth(Who, Pick)
  | resize(Who, Pick)
  | picture_loss(Who)
  | camera(Pick)
  // Bob makes a keyframe, whether or not he was asked for it.
  | keyframe(Pick)
  | rejoin(Who)

// Something happens, there's a tick, something else happens, and then Bob may answer the last
// request.
data Round { before: Event?, is_tick_early: Bool, after: Event?, is_answered: Bool }

fn Event.steps(self) -> List<Step> {
  match self {
    :bandwidth(who, pick) => [:bandwidth(viewers[who], budgets[pick])]
    :resize(who, pick) => [:tiles(viewers[who], [tile(bob, heights[pick])])]
    :picture_loss(who) => [:picture_loss(viewers[who], bob)]
    :camera(pick) => [:camera(bob, cameras[pick])]
    :keyframe(pick) => [:keyframe(bob, [high.id, high.id, medium.id, low.id][pick])]
    :rejoin(who) => [:leave(viewers[who])] + arrival(viewers[who])
  }
}

fn arrival(viewer: ParticipantId) -> List<Step> {
  [:join(viewer), :tiles(viewer, [tile(bob)]), :bandwidth(viewer, 1_500_000)]
}

fn opening() -> List<Step> {
  [:join(bob), :camera(bob, cameras[0])] + arrival(ann) + arrival(cat)
}

fn Round.steps(self, edit now: u64) -> List<Step> {
  now += if @is_tick_early { interval / 2 } else { interval }
  (@before?.steps() else []) + [:tick(now)] + (@after?.steps() else [])
}

// A call, and what Bob and his viewers can tell of it from outside.
data Observer {
  call: Conference,
  layers: List<Layer> = [],
  asked_at: u64? = none,
  // The last request, until it's answered or the layers change.
  unanswered: List<LayerId>? = none,
  // The viewers who can't decode what they're getting.
  broken: Set<ParticipantId> = Set(),
  // How many requests each viewer has been stranded through.
  waits: Map<ParticipantId, Int> = Map(),
}

fn Observer.is_stranded(self, viewer: ParticipantId) -> Bool {
  target = @call.target(viewer, bob) else return false
  playing = @layers.first_where(layer => layer.id == @call.forwarded(viewer, bob)) else return true
  @broken.has(viewer) or playing.bitrate > target.bitrate
}

fn Observer.take_step(edit self, step: Step) {
  match step {
    :join(id) => @call.join(id)
    :leave(id) => _ = @call.leave(id)
    :bandwidth(id, budget) => _ = @call.report_bandwidth(id, budget)
    :tiles(id, tiles) => _ = @call.report_tiles(id, tiles)
    :video_limit(id, limit) => _ = @call.set_video_limit(id, limit)
    :speaking(id, is_speaking) => _ = @call.report_speaking(id, is_speaking)
    :camera(id, layers) => {
      _ = @call.report_layers(id, layers)
      if layers != @layers { @unanswered = none }
      @layers = layers
    }
    :picture_loss(viewer, sender) => {
      @call.report_picture_loss(viewer, sender)
      @broken.add(viewer)
    }
    :keyframe(_, layer) => @send_keyframe(layer)
    :tick(now) => @tick(now)
  }

  for viewer in viewers {
    if not @is_stranded(viewer) { @waits.swap_remove(viewer) }
  }
}

fn Observer.tick(edit self, now: u64) {
  for instruction in @call.tick(now) {
    :request_keyframe(request) = instruction else continue
    expect @asked_at is none or (@asked_at is some(last) and now - last >= interval)
    @asked_at = now
    @unanswered = request.layers
    for viewer in viewers { @waits.increment(viewer) }
  }
}

fn Observer.send_keyframe(edit self, id: LayerId) {
  layer = @layers.first_where(each => each.id == id) else return
  for instruction in @call.report_keyframe(bob, id) {
    expect instruction is :switch_to(to)
      and to.layer == id
      and layer.bitrate <= (@call.target(to.viewer, bob)?.bitrate else 0)
  }

  for viewer in viewers {
    if @call.forwarded(viewer, bob) == id { @broken.swap_remove(viewer) }
  }
}

fn observe(rounds: [Round], hold: u64) {
  var seen = Observer { call: Conference.with_hold(interval, hold) }, now: u64 = 0
  for step in opening() { seen.take_step(step) }
  for round in rounds {
    for step in round.steps(edit now) { seen.take_step(step) }
    if round.is_answered and seen.unanswered.take() is some(request) {
      cheapest = seen.layers[0].id
      if request.has(cheapest) { seen.take_step(:keyframe(bob, cheapest)) }
      expect seen.waits.all((_, requests) => requests < 2)
    }
  }
}

test "nobody is stranded past the answer to a second request, or switched above their target" (
  rounds: List<Round>,
) {
  for hold in holds { observe(rounds, hold) }
}

test "the library agrees with the model on unsteady calls" (rounds: List<Round>) {
  var steps = opening(), now: u64 = 0
  for round in rounds {
    steps += round.steps(edit now)
    if round.is_answered { steps.push(:keyframe(bob, low.id)) }
  }

  for hold in holds {
    model.expect_agreement(interval, people: [ann, bob, cat], steps: steps, hold: hold)
  }
}
