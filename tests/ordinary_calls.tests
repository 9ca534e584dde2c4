// Generates calls with small, sensible values, and compares the library with the model on them.

import ../video { Layer }
import ./helpers { Wish, ann, bob, cat, dan, eve }
import ./model { Step }

// There are few of each, so that steps often overlap.
type Person = u64 where ann <= it <= dan
type Slot = u32 where it < 3
type Scale = u32 where it < 4

const people: List<Person> = [ann, bob, cat, dan]

type Event =
  | join(Person)
  | leave(Person)
  | camera(Person, [Bool; 3], Scale)
  | bandwidth(Person, u8)
  | tiles(Person, List<Wish>)
  | video_limit(Person, Scale?)
  | speaking(Person, Bool)
  | keyframe(Person, Slot)
  | picture_loss(Person, Person)
  | tick(u8)

// A camera with the layers that are switched on. `scale` varies their bitrates.
fn camera_layers(is_on: [Bool; 3], scale: Scale) -> List<Layer> {
  all = [
    Layer { id: 0, height: 180, bitrate: 10 + scale },
    Layer { id: 1, height: 360, bitrate: 30 + 10 * scale },
    Layer { id: 2, height: if scale == 3 { 360 } else { 540 }, bitrate: 100 - 10 * scale },
  ]

  all.filter(layer => is_on[layer.id])
}

fn Event.step(self, edit now: u64) -> Step {
  match self {
    :join(id) => :join(id)
    :leave(id) => :leave(id)
    :camera(id, is_on, scale) => :camera(id, camera_layers(is_on, scale))
    :bandwidth(id, budget) => :bandwidth(id, budget)
    :tiles(id, wishes) => :tiles(id, wishes.map(wish => wish.tile()))
    :video_limit(id, limit) => :video_limit(id, limit)
    :speaking(id, is_speaking) => :speaking(id, is_speaking)
    :keyframe(id, layer) => :keyframe(id, layer)
    :picture_loss(viewer, sender) => :picture_loss(viewer, sender)
    :tick(elapsed) => {
      now += elapsed
      :tick(now)
    }
  }
}

// Gets everyone watching everyone, so that later events have something to disturb.
fn opening() -> List<Event> {
  everyone = people.map(sender => Wish { sender, size: 3, is_pinned: false })
  var events = List<Event>()
  for at, id in people {
    events.extend([:join(id), :camera(id, [true; 3], 0), :tiles(id, everyone)])
    events.push(:bandwidth(id, u8(30 + 60 * at)))
  }

  for id in people {
    events.extend([:keyframe(id, 0), :keyframe(id, 1), :keyframe(id, 2)])
  }

  events
}

test "the library agrees with the model" (events: List<Event>) {
  var now: u64 = 0
  steps = (opening() + events).map(event => event.step(edit now))
  model.expect_agreement(interval: 100, people: [ann, bob, cat, dan, eve], steps: steps)
  model.expect_agreement(interval: 100, people: [ann, bob, cat, dan, eve], steps: steps, hold: 10)
}
