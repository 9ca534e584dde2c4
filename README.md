# Conference video layer chooser

In a video call, each camera sends several versions of its picture, called *layers*, and the server
forwards one of them to each viewer. This library makes that choice for a server written in C++ or
C. It divides each viewer's bandwidth among the people whom they watch, and has cameras pause the
layers that nobody needs. It only switches a viewer to a layer at a *keyframe*, which is a frame
that can be decoded without the ones before it.

The server reports what it knows, and gets back instructions. It handles all the packets itself, and
never passes in any video.

## An example
A server includes one header, [hosts/cpp/conference.hpp](hosts/cpp/conference.hpp), and links
libchooser.a. In this program, Bob's camera has two layers, and Ann has the bandwidth for the better
one. She shows him in a *tile*, which is an area of her screen.

```cpp
#include <iostream>

#include "conference.hpp"

using namespace chooser;
using namespace std::chrono_literals;

// A real server would change what it forwards, or send a message to a camera.
void carry_out(const Instructions &instructions) {
  for (const Instruction &instruction : instructions) {
    if (auto *to = std::get_if<Switch>(&instruction)) {
      std::cout << "forward layer " << to->layer << " to viewer " << to->viewer << "\n";
    } else if (auto *stop = std::get_if<Stop>(&instruction)) {
      std::cout << "stop forwarding to viewer " << stop->viewer << "\n";
    } else if (auto *pause = std::get_if<Pause>(&instruction)) {
      std::cout << "pause layer " << pause->layer << "\n";
    } else if (auto *resume = std::get_if<Resume>(&instruction)) {
      std::cout << "resume layer " << resume->layer << "\n";
    } else if (auto *request = std::get_if<KeyframeRequest>(&instruction)) {
      for (LayerId layer : request->layers) std::cout << "ask for a keyframe on " << layer << "\n";
    }
  }
}

int main() {
  const ParticipantId ann = 1, bob = 2;
  Conference call(500ms);  // No sender is asked for keyframes more often than this.
  call.join(ann);
  call.join(bob);

  // A layer is {id, height, bits per second}, and a tile is {sender, height, is_pinned}.
  carry_out(call.report_layers(bob, {{10, 180, 150'000}, {20, 720, 1'500'000}}));
  carry_out(call.report_tiles(ann, {{bob, 720, false}}));
  carry_out(call.report_bandwidth(ann, 2'000'000));

  carry_out(call.tick(std::chrono::steady_clock::now()));
  carry_out(call.report_keyframe(bob, 20));
  carry_out(call.leave(bob));
}
```

The program is in hosts/cpp/demo/example.cpp. These commands build the library, and then build and
run the program, from the top of the repository:

```sh
stet release chooser.stet --lib c -o out
c++ -std=c++17 -O2 -Iout -Ihosts/cpp hosts/cpp/demo/example.cpp out/libchooser.a -pthread \
  -o out/example
out/example
```

The tick gives the first three of these instructions. The keyframe then starts Ann's video, and it
stops when Bob leaves.

```text
pause layer 10
resume layer 20
ask for a keyframe on 20
forward layer 20 to viewer 1
stop forwarding to viewer 1
```

[demo.cpp](hosts/cpp/demo/demo.cpp) is built in the same way. It plays out a longer call, and prints
[these instructions](hosts/cpp/demo/demo.txt). Its [server](hosts/cpp/demo/server.hpp) shows how to
carry them out.

## How layers are chosen
A viewer's *budget* is the bandwidth that their layers are chosen from. It's the last estimate that
the server reported for them, unless you ask for rises to be delayed, as "Keep pictures steady"
describes. A viewer can *pin* a tile, to have it served first.

1. A tile can use its sender's layers up to the first height that fills it.
2. The pinned tiles take all that they can use of the budget, even if that leaves nothing. The
   others divide the rest.
3. Within each of those groups, the tiles take turns to move up one layer, for as long as any can.
4. Those who are speaking have the first turns, earliest first. Then come those who spoke most
   recently, and then the rest, in the order of the tiles.

The layer that's chosen is the *target*. Targets change as soon as a report comes, but the old layer
is forwarded until a keyframe switches the viewer, so one who is moving down is over budget until
then. Meanwhile the sender is asked for that keyframe, at most once in each *keyframe interval*,
which was 500 ms in the example.

A viewer is *stranded* on a sender while they have a target from them, and get no video, or have
reported the picture lost, or are getting a layer that's dearer than the target. If they stay
stranded until a second keyframe request, they *fall back*: that request and each later one also
names the sender's cheapest layer, and its keyframe switches them to it. They then go on waiting for
their target. This can't help a viewer if the camera doesn't send its cheapest layer either, or if
they keep losing their target altogether, since that restarts the count of requests.

## Limit how many videos a viewer gets
A phone can only decode a few videos at once. `set_video_limit(viewer, 4)` gives it four *places*,
and each sender from whom it has a target fills one. A limit is from 0, which means no video, to
4,294,967,295, and `lift_video_limit(viewer)` removes it. Everyone starts with none, even if they
had one before they left. In plain C, `chooser_Conference_set_video_limit` takes `{true, 4}` to set
a limit, and `{false, 0}` to lift it.

- **Pinned senders get places first**, so a speaker never takes a pin's place unless they're pinned
  too. If pins fill every place, the viewer doesn't see an unpinned speaker.
- Among the pinned, and then among the others, places go to those who are speaking, earliest first,
  then to those who spoke most recently, and then to the rest, in the order of the tiles.
- A sender is passed over if they'd get no video anyway: they aren't in the call, their camera is
  off, their tile is hidden or is the viewer's own, or what's left of the budget at their turn
  doesn't cover their cheapest layer. A sender in several tiles fills one place.
- Those with a place divide the whole budget as above. Someone who loses their place is stopped at
  once, and someone who gains one starts on a keyframe.
- Setting or lifting a limit acts at once, and leaves the budget as it is.

## Keep pictures steady
If a viewer's budget is always their last estimate, their targets follow its every twitch. A *hold*
is how long a higher estimate has to last before the budget rises to it. With one, quality still
falls at once, but only comes back when the bandwidth has lasted. **We recommend a hold of
2,000 ms**, which you pass after the keyframe interval, as in `Conference call(500ms, 2000ms)`. In
plain C, pass it to `chooser_Conference_with_hold`. A hold of 0 is the same as none.

This is what each person sees when everyone watches everyone else, and each estimate wobbles by up
to 5% four times a second. [wobble_test.cpp](hosts/cpp/tests/wobble_test.cpp) counts it over ten
minutes.

| Call | Hold | Switches a minute | Tiles that go dark a minute | Video received |
|-|-:|-:|-:|-:|
| 6 people, 2.5 Mbit/s | none | 59.0 | 0.0 | 2.33 Mbit/s |
| 6 people, 2.5 Mbit/s | 2,000 | 0.1 | 0.0 | 2.15 Mbit/s |
| 9 people, 1.05 Mbit/s | none | 47.0 | 47.0 | 0.94 Mbit/s |
| 9 people, 1.05 Mbit/s | 2,000 | 0.0 | 0.0 | 0.90 Mbit/s |

With a hold, a viewer's budget follows these rules:
- An estimate at or below the budget becomes the budget at once. So does a higher one, until the
  viewer's first *setback*, which is an estimate below the total of their targets.
- After that, an estimate above the budget starts a *trial*, unless one is running, and one at or
  below the budget cancels it.
- A trial ends at the first tick by which it has lasted for the viewer's *wait*, and its lowest
  estimate becomes the budget. If the last estimate is higher still, another trial starts.
- The wait starts as the hold. A setback doubles it, up to four holds, if the end of a trial has
  changed the viewer's targets since their previous setback, and that one isn't forgotten.
- The latest setback is *forgotten* after 30 holds, and the wait is then the hold again. Rises still
  need trials.
- A viewer who has no target at all when a tick comes only has to have waited for the hold.

Changes of tiles, pins, speech, layers and video limits still act at once, and none of them is a
setback. A higher budget can let a pin take another tile's share, or a sender who was passed over
take another's place, so with a hold, a tick can return Stops.

NOTES.md has the finer rules.

## The calls
A `Conference` is one video call. Use it from one thread at a time, and carry out each method's
instructions, in order, before you call the next. The generated out/chooser.h has the same calls in
plain C.

| Method | When to call it | What it may return |
|-|-|-|
| `join` | Someone joins. | Nothing |
| `leave` | Someone leaves. | Stop |
| `report_layers` | A camera's layers change, or it goes off and has none. | Stop |
| `report_bandwidth` | There's a new estimate of a viewer's bandwidth for video. | Stop |
| `report_tiles` | A viewer's layout or pins change. | Stop |
| `set_video_limit` | A viewer can only decode so many videos. | Stop |
| `lift_video_limit` | A viewer no longer needs that limit. | Stop |
| `report_speaking` | Someone starts or stops speaking. | Stop |
| `report_picture_loss` | A viewer asks for a keyframe, as with an RTCP PLI. | Nothing |
| `report_keyframe` | A keyframe arrives, and you haven't yet forwarded its first packet. | Switch |
| `tick` | A few tens of milliseconds have passed. | Stop, Pause, Resume, KeyframeRequest |

A Switch tells you to forward a layer to a viewer, in place of any other from its sender, and a Stop
tells you to forward nothing from that sender to them. The other three are messages for a camera.

List up to 64 layers for a camera, cheapest first, and include the paused ones. Give their
configured bitrates, since measured ones can cross, and a list that's out of order is refused.

`target` returns the layer that's been chosen for a viewer, `forwarded` returns the one that they
get now, and `budget` returns their budget.

**A call that throws has changed nothing.** It throws `Refused` if the library refuses it, and
`std::invalid_argument` for a negative interval or hold, a time before the clock's epoch, or a video
limit that's out of range. Running out of memory in any call aborts the process, so no instruction
is ever lost to it.

## Advice for a server's author
- **Smooth the speaking reports.** Under a video limit, a place changes hands at the first sound,
  and the viewer sees nothing there until a keyframe comes. An open microphone keeps its place for
  as long as it's reported as speaking.
- **Withdraw a layer that doesn't arrive**, by reporting the camera's layers without it. Otherwise
  it keeps its share of the budget and its place, and falling back skips the layers in between.
- **Pin a screen share for a viewer who has a limit.** Each participant has one camera, so a share
  joins as a participant of its own. It never speaks, so anyone who has spoken goes before it.
- **List only the tiles that are shown.** A large call is slow if everyone lists everyone, even with
  a limit.
- **Don't report an unsigned "unlimited" estimate.** The class's estimate is signed, so `UINT64_MAX`
  becomes -1. An estimate below 0 counts as 0, which gives no video. Report `UINT32_MAX` instead,
  which is also what any higher estimate counts as.
- **Expect bursts above the budget.** A move up doesn't wait for a move down, so what's forwarded
  can rise while it's over budget.

### If a keyframe comes too late
A keyframe can still be on its way when its camera goes off or changes its layers, or when its
sender leaves. `report_keyframe` then throws `Refused`, whose `problem` is
`chooser_Problem_unknown_layer` or `chooser_Problem_unknown_participant`. Both are ordinary races,
and not faults. **Catch the exception, drop the frame, and carry on**, as `forward` does in the
demo's [server](hosts/cpp/demo/server.hpp). Nobody is waiting for that frame, and anyone who was
getting its layer has had a Stop.

### If a camera misses a message
- **A lost request or Resume mends itself.** If a requested keyframe hasn't been reported by the
  first tick at which its sender may be asked again, and that tick asks for the same layer, it also
  returns a Resume for that layer, before the request. So a camera has to put up with a Resume for a
  layer that it's already sending.
- **A lost Pause wastes the sender's bandwidth.** No Pause is repeated, so the camera goes on
  sending a layer that nobody gets, until that layer is next resumed and paused.

### If your server is in several parts
A program and its shared libraries can each link libchooser.a, and pass a Conference between them.
**Through the class, every part gets the same answers**, and any part may destroy it. This links and
runs a server in two parts:

    stet release chooser.stet --lib c -o out
    c++ -std=c++17 -O2 -Iout -Ihosts/cpp -fPIC -shared hosts/cpp/tests/part.cpp out/libchooser.a \
      -o out/libpart.so
    c++ -std=c++17 -O2 -Iout -Ihosts/cpp hosts/cpp/tests/parts_test.cpp out/libchooser.a -Lout \
      -lpart -pthread -o out/parts_test
    LD_LIBRARY_PATH=out out/parts_test

- Build every part from the same release, and the same conference.hpp.
- The part that made a Conference has to stay loaded until the Conference is destroyed.
- **The plain C calls have a limit.** Only the part that made a `chooser_Conference` may use or drop
  it. Another part has its own copy of the library, and gets wrong answers with no error, though a
  call of eight or fewer people may seem to work. To lift the limit, release with `--shared`, and
  have every part link that one libchooser.so in place of libchooser.a.

## What's proved, and what's tested
The library never sees any video, so a viewer *gets* a layer here if the server has been told to
forward it. If that layer stops arriving, the library only knows once the picture is reported lost.
Times are the ones that are passed to `tick`. `stet prove --thorough` checks the proofs, and
`stet test --thorough --scripts` runs the tests.

These are proved of a Conference's own calls, for all inputs and in any order:
- **Budget.** A viewer's targets never total more than their budget. The budget is never above their
  last estimate, and equals it if there's no hold. Each target is a layer that its sender last
  reported, and that its tile can use. What's forwarded can exceed the budget during a move down.
- **Steady.** With a hold, after a viewer's first setback, their budget only rises at a tick, and
  never above the lowest estimate that stood for them during the hold before that tick. Until that
  setback, each estimate becomes the budget at once.
- **Recovery.** If a viewer's estimate stays at or above some level, their budget reaches it by the
  time two trials have ended. Three ticks are always enough, with four holds from each to the next.
- **Safe switches.** Only `report_keyframe` returns a Switch. It's to that keyframe's layer, for a
  viewer who has it as their target or is falling back to it, and it's never dearer than their
  target. All such viewers then get the layer, unless it's paused, when nobody is switched.
- **Pinned first.** A pinned sender couldn't have a better target, even with all the bandwidth and
  places that the unpinned were given. Someone is pinned if any of their tiles is, even a hidden
  one, but they only get video if one is visible.
- **No wasted budget.** What's left of the budget wouldn't buy any tile a better layer that it can
  use, unless its sender has no place and every place is filled.
- **Video limit.** A viewer never has targets from, or gets video from, more senders than the limit
  that was last set for them. A newcomer has none. Setting or lifting one changes no budget or
  trial.
- **No wasted place.** While one of a viewer's places is empty, what's left of their budget wouldn't
  buy any layer of someone whom they show and have no target from. A target fills a place even if
  its video never comes.
- **One request.** A tick asks each sender for keyframes at most once, and never within the interval
  of their last request since they joined.
- **Pauses.** After a tick, each layer that someone is getting, has as a target or is falling back
  to is resumed. Every other layer is paused, except that one whose requested keyframe hasn't come
  waits for the interval to pass. A Pause is returned exactly when a layer becomes paused. A Resume
  is returned exactly when a layer becomes resumed, or its unanswered request is repeated.
- **No stuck picture.** A viewer waits while they aren't getting their target, or have reported its
  picture lost. Once the interval has passed, a tick asks the sender for just the layers that
  someone is waiting for or falling back to. If the next report after a tick is a keyframe of a
  viewer's target, they get that layer. If the target keeps changing, they may never get it. Once
  a viewer's target has been asked for, every tick that may ask its sender again both resumes that
  layer and asks for it. That lasts for as long as the viewer waits for that layer and its keyframe
  isn't reported, whatever else is reported meanwhile.
- **Never stranded.** If a viewer stays stranded through two requests, the second names the sender's
  cheapest layer, and that layer's keyframe ends the stranding. That holds whatever else is reported
  meanwhile, unless another layer becomes the cheapest after the second request. Nobody falls back
  any sooner, and the count of requests restarts exactly when a call leaves them not stranded.
- **Stops.** Video stops exactly when its viewer has no target from that sender, or its layer is
  withdrawn. A Stop or a Switch is returned exactly when `forwarded` changes. A tick only changes
  the targets or stops the video of a viewer whose budget it raises, and its Stops come first.
- **Refusals.** A call is refused exactly when it's for someone who isn't in the call, joins someone
  twice, reports a bad list of layers, or reports a keyframe on an unlisted one. It then changes
  nothing. A good list has distinct ids and no bitrate of 0, and each layer costs more than the one
  before and is at least as tall. A list of more than 64 layers is refused as too many. A tile or a
  picture loss may name a sender who isn't in the call, and `target`, `forwarded` and `budget` are
  never refused.
- **No hang or panic.** Every call ends, though how soon isn't proved. No index or sum in the
  library's own code can fail. The exception is the count of speaking reports, which is checked at
  run time, and would abort the server at 2^56.

The generated chooser.h labels the `every method` claims "not proved". That label is wrong, since
`stet prove` proves them of each method.

The rules below are only tested, by examples and against [a plain model](tests/model.tests). The
model is run on [ordinary calls](tests/ordinary_calls.tests), on
[unsteady ones](tests/unsteady_calls.tests) that strand their viewers, and on
[extreme ones](tests/extreme_calls.tests) with values at their limits, bad lists of layers and a
clock that goes back. Each runs with and without a hold, and
[wobbling ones](tests/wobbling_calls.tests) have one setback and trial after another.
[Crowded ones](tests/crowded_calls.tests) show more people than there are places.
- How long a trial lasts, between one hold and four: the doubling of the wait, forgetting a setback,
  and the shorter wait of a viewer who has no target.
- How the pinned tiles share among themselves, and the unpinned: the turns, and speakers first.
  That includes which of them get the places.
- That a viewer with no video limit gets just what "How layers are chosen" gives, and that those
  with a place get what they would if nobody else were shown.
- That a picture only counts as lost once that's reported.
- Which Problem any other refusal names.
- That no Stop, Switch, Pause or Resume is repeated in one list.

That a Resume comes before its layer's request is only tested, by examples and by
[a camera that loses messages](tests/lost_resumes.tests), whose viewers have to get their targets
within two intervals of the last loss. Drawn layouts [test](tests/pins.tests) that those who are
pinned get just what they would with nobody else shown.

The proofs end at the C interface, and the C++ class is only tested. test/hosts.sh also runs long
random calls through the demo's server, in which cameras change their layers and go off and on, and
checks that every frame that a viewer gets is of a listed layer and can be decoded. Its cameras only
make a keyframe when asked, and within the interval. With other cameras, a viewer can be started
just before a gap, which a reported picture loss mends (see NOTES.md). The script also checks that a
viewer gets video in time when their estimate wobbles, or their target is never sent, and gets
frames from no more senders than their limit. It checks on drawn calls that one that throws has
changed nothing, and that the example above runs as shown. Nothing checks that your own server ticks
and carries out the instructions.

test/parts.sh has a program and its shared library make drawn calls of one Conference, linked in
four ways, and checks that the answers are those of a server in one part. test/memory.sh fails
each allocation of drawn calls in turn, and checks that the call aborts or gives its whole answer.

## Speed
hosts/cpp/tests/scale_test.cpp times a call in which everyone sends three layers and watches 49
tiles. These times varied by up to a factor of two between runs.

| Participants | Bandwidth or tiles | Keyframe | Tick | Speech by someone whom everyone watches |
|-:|-:|-:|-:|-:|
| 50 | 5 µs | 3 µs | 70 µs | 0.1 ms |
| 1,000 | 4 µs | 6 µs | 2 ms | 4 ms |
| 10,000 | 4 µs | 130 µs | 13 ms | 35 ms |

Speech takes about twice as long if that speaker lists the full 64 layers, and a tick half as long
again if everyone is stranded on them. A tick that ends everyone's trial at once takes about four
times as long as one that ends none. Setting a video limit takes up to about 10 µs.
