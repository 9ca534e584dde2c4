// Generates calls with values at the ends of their ranges, bad lists of layers and a clock that
// jumps both ways, and compares the library with the model on them.

import ../video { Layer, Tile }
import ./model { Step }

const top32 = u32.max_value()
const top64 = u64.max_value()

// A Pick chooses one of a few values, so that steps still overlap. Some of the ids only differ in
// their high bits, and any two of the large bitrates add up to more than 32 bits hold.
type Pick = Int where 0 <= it < 4

const people: [u64; 4] = [0, 1 << 32, top32, top64]
const layer_ids: [u32; 4] = [0, 1 << 16, 1 << 31, top32]
const heights: [u32; 4] = [0, 1, top32 - 1, top32]
const bitrates: [u32; 4] = [1, 1 << 31, top32 - 1, top32]
const intervals: [u64; 4] = [0, 2, 1 << 32, top64]
const holds: [u64; 4] = [1, 1 << 32, 1 << 63, top64]
const video_limits: [u32; 4] = [0, 1, 1 << 31, top32]

data LayerPicks { id: Pick, height: Pick, bitrate: Pick }
data TilePicks { sender: Pick, height: Pick, is_pinned: Bool }

type Event =
  | join(Pick)
  | leave(Pick)
  // These layers are put in order first, so they're accepted.
  | camera(Pick, List<LayerPicks>)
  // These are reported as they are, each a bit cheaper if the Bool is set.
  | careless_camera(Pick, [LayerPicks?; 3], Bool)
  | bandwidth(Pick, Pick, Bool)
  | tiles(Pick, List<TilePicks>)
  | video_limit(Pick, Pick?)
  | speaking(Pick, Bool)
  | keyframe(Pick, Pick)
  | picture_loss(Pick, Pick)
  | tick_later(Pick)
  | tick_earlier(Pick)

fn bitrate(pick: Pick, is_one_less: Bool) -> u32 {
  bitrates[pick] - if is_one_less { 1 } else { 0 }
}

fn LayerPicks.layer(self, is_cheaper: Bool = false) -> Layer {
  Layer { id: layer_ids[@id], height: heights[@height], bitrate: bitrate(@bitrate, is_cheaper) }
}

fn TilePicks.tile(self) -> Tile {
  Tile { sender: people[@sender], height: heights[@height], is_pinned: @is_pinned }
}

// Sorts the layers by bitrate, and keeps each one that may follow those before it.
fn in_order(layers: [Layer]) -> List<Layer> {
  var kept = List<Layer>()
  for layer in layers.sorted_by(each => each.bitrate) {
    may_follow = kept.all(earlier => {
      earlier.id != layer.id and earlier.bitrate < layer.bitrate and earlier.height <= layer.height
    })

    if may_follow { kept.push(layer) }
  }

  kept
}

// The clock moves by nothing, by a little, or by just under or exactly the interval. It wraps, so
// it also leaps from one end of its range to the other.
fn jump(pick: Pick, interval: u64) -> u64 { [0, 1, interval -% 1, interval][pick] }

fn Event.step(self, interval: u64, edit now: u64) -> Step {
  match self {
    :join(who) => :join(people[who])
    :leave(who) => :leave(people[who])
    :camera(who, picks) => :camera(people[who], in_order(picks.map(each => each.layer())))
    :careless_camera(who, picks, is_cheaper) =>
      :camera(people[who], picks.filter_map(each => (try each).layer(is_cheaper)))
    :bandwidth(who, pick, is_one_less) => :bandwidth(people[who], bitrate(pick, is_one_less))
    :tiles(who, picks) => :tiles(people[who], picks.map(each => each.tile()))
    :video_limit(who, pick) => :video_limit(people[who], pick.map(at => video_limits[at]))
    :speaking(who, is_speaking) => :speaking(people[who], is_speaking)
    :keyframe(who, layer) => :keyframe(people[who], layer_ids[layer])
    :picture_loss(viewer, sender) => :picture_loss(people[viewer], people[sender])
    :tick_later(pick) => {
      now +%= jump(pick, interval)
      :tick(now)
    }
    :tick_earlier(pick) => {
      now -%= jump(pick, interval)
      :tick(now)
    }
  }
}

// Gets everyone watching everyone, with a budget and a tile size of their own.
fn opening() -> List<Event> {
  picks: List<Pick> = [0, 1, 2, 3]
  camera = picks.map(pick => LayerPicks { id: pick, height: pick, bitrate: pick })
  var events = List<Event>()
  for who in picks {
    tiles = picks.map(sender => TilePicks { sender, height: max(who, 1), is_pinned: false })
    events.extend([:join(who), :camera(who, camera), :tiles(who, tiles)])
    events.push(:bandwidth(who, who, false))
  }

  events
}

test "the library agrees with the model at the limits" (
  pick: Pick,
  hold_pick: Pick,
  has_video_started: Bool,
  events: List<Event>,
) {
  var all = opening()
  if has_video_started {
    for who in 0..4 {
      for layer in 0..4 { all.push(:keyframe(who, layer)) }
    }
  }

  interval = intervals[pick]
  var now: u64 = 0
  steps = (all + events).map(event => event.step(interval, edit now))
  model.expect_agreement(interval, people, steps)
  model.expect_agreement(interval, people, steps, holds[hold_pick])
}
