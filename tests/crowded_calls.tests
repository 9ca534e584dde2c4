// Generates calls in which Ann shows more people than she has places for. One test compares the
// library with the model, and the others compare two calls, so that they share no rule with either.

import ../chooser { Conference }
import ../video { Bitrate, Layer, ParticipantId, Tile }
import ./helpers { ann, high, low, medium }
import ./model { Step }

const others: [ParticipantId; 5] = [2, 3, 4, 5, 6]

type Person = u64 where 2 <= it <= 6
type Pick = Int where 0 <= it < 4
type Limit = u32 where it <= 5

// Their cheapest layers differ, so that a sender can be passed over for a later one.
const cameras: [List<Layer>; 4] = [[low, medium, high], [medium, high], [high], []]
const heights: [u32; 4] = [720, 360, 180, 0]
const budgets: [Bitrate; 6] = [150_000, 650_000, 1_500_000, 2_150_000, 3_500_000, 9_000_000]

data Guest { camera: Pick, height: Pick, is_pinned: Bool }
data Scene { guests: [Guest; 5], speech: [(Person, Bool); 6] }

fn Scene.tiles(self) -> List<Tile> {
  List.filled_by(others.size, at => {
    Tile {
      sender: others[at],
      height: heights[@guests[at].height],
      is_pinned: @guests[at].is_pinned,
    }
  })
}

// Returns Ann's targets, by sender, if she shows these tiles.
fn Scene.targets(self, budget: Bitrate, tiles: [Tile], limit: u32?) -> Map<ParticipantId, Layer> {
  var call = Conference.new(keyframe_interval: 500)
  call.join(ann)
  _ = call.set_video_limit(ann, limit)
  _ = call.report_bandwidth(ann, budget)
  _ = call.report_tiles(ann, tiles)
  for at, id in others {
    call.join(id)
    _ = call.report_layers(id, cameras[@guests[at].camera])
  }

  for (id, is_speaking) in @speech { _ = call.report_speaking(id, is_speaking) }
  Map.of_pairs(others.filter_map(id => (id, try call.target(ann, id))))
}

test "the library agrees with the model on crowded calls" (scene: Scene, limit: Limit) {
  var steps: List<Step> = [:join(ann), :video_limit(ann, limit), :tiles(ann, scene.tiles())]
  for at, id in others {
    steps.extend([:join(id), :camera(id, cameras[scene.guests[at].camera])])
  }

  for at, (id, is_speaking) in scene.speech {
    steps.extend([:bandwidth(ann, budgets[at]), :speaking(id, is_speaking)])
  }

  model.expect_agreement(interval: 500, people: [ann] + others, steps: steps)
}

test "those with a place get what they would with no limit, if nobody else were shown" (
  scene: Scene,
  limit: Limit,
) {
  for budget in budgets {
    limited = scene.targets(budget, scene.tiles(), limit)
    placed = scene.tiles().filter(tile => limited.has(tile.sender))
    expect limited == scene.targets(budget, placed, none)
  }
}

test "a limit only takes video from as many people as it has to" (scene: Scene, limit: Limit) {
  for budget in budgets {
    limited = scene.targets(budget, scene.tiles(), limit)
    free = scene.targets(budget, scene.tiles(), none)
    expect limited.size == min(free.size, limit) and limited.all((id, _) => free.has(id))
    expect free.size > limit or limited == free
  }
}

test "under a limit, someone who is pinned gets what they would if nobody unpinned were shown" (
  scene: Scene,
  limit: Limit,
) {
  pinned = scene.tiles().filter(tile => tile.is_pinned)
  for budget in budgets {
    crowded = scene.targets(budget, scene.tiles(), limit)
    alone = scene.targets(budget, pinned, limit)
    expect pinned.all(tile => crowded.get(tile.sender) == alone.get(tile.sender))
  }
}
