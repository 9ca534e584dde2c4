// Generates calls with a hold, in which Ann has one setback and trial after another, and compares
// the library with the model on them.

import ../video { Tile }
import ./helpers { ann, bob, cat, high, low, medium, pin, tile }
import ./model { Step }

const hold: u64 = 1000

type Pick = Int where 0 <= it < 4

// With Bob pinned, 1,400,000 buys both tiles, and 1,500,000 only his.
const troughs: [u32; 4] = [600_000, 1_400_000, 150_000, 0]
const peaks: [u32; 4] = [3_000_000, 1_500_000, 1_400_000, 620_000]

const layouts: [List<Tile>; 4] = [
  [pin(bob), tile(cat, 180)],
  [tile(bob), tile(cat)],
  [tile(bob, 180)],
  [],
]

const video_limits: [u32?; 4] = [none, 1, 2, 0]

// These add up to times at and just before the end of each wait, and of a setback's 30 holds.
const delays: [u64; 4] = [hold, hold - 1, 2 * hold, 27 * hold]

type Event =
  | estimate(Pick)
  | layout(Pick)
  | video_limit(Pick)
  | cat_speaks(Bool)
  | keyframes
  | clock_goes_back(Pick)

// Ann's estimate may dip, and then rises. Something may happen before each of the ticks after that.
data Round { trough: Pick?, peak: Pick, ticks: [(Event?, Pick); 4] }

fn Event.steps(self, edit now: u64) -> List<Step> {
  match self {
    :estimate(pick) => [:bandwidth(ann, peaks[pick])]
    :layout(pick) => [:tiles(ann, layouts[pick])]
    :video_limit(pick) => [:video_limit(ann, video_limits[pick])]
    :cat_speaks(is_speaking) => [:speaking(cat, is_speaking)]
    :keyframes => [:keyframe(bob, high.id), :keyframe(bob, medium.id), :keyframe(cat, low.id)]
    :clock_goes_back(pick) => {
      now -= 2 * delays[pick]
      []
    }
  }
}

fn opening() -> List<Step> {
  var steps = List<Step>()
  for id in [bob, cat, ann] { steps.extend([:join(id), :camera(id, [low, medium, high])]) }

  steps + [:tiles(ann, layouts[0]), :bandwidth(ann, peaks[0])]
}

test "the library agrees with the model on wobbling estimates" (rounds: List<Round>) {
  var steps = opening(), now: u64 = 1 << 40
  for round in rounds {
    if round.trough is some(pick) { steps.push(:bandwidth(ann, troughs[pick])) }
    steps.push(:bandwidth(ann, peaks[round.peak]))
    for (event, delay) in round.ticks {
      if event is some(happening) { steps += happening.steps(edit now) }
      now += delays[delay]
      steps.push(:tick(now))
    }
  }

  // A limit makes setbacks rarer, so the same call is also run with none.
  for run in [steps, steps.filter(step => step is not :video_limit(_, _))] {
    model.expect_agreement(interval: 1500, people: [ann, bob, cat], steps: run, hold: hold)
  }
}
