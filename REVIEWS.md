# Reviews

## 2027-01-07, at a2d1403
**No bug was found.** Everything below went through the C++ class and a release build.

### What was tried
- A second model, written in C++ for this review, agreed with the library on 3 million random calls:
  on every instruction and refusal, and on budgets, targets and forwarded layers. The calls had up
  to 120 people, many ties, repeated and hidden tiles, pins, limits, holds and intervals from 0 to
  2^63 - 1, 62 to 65 layers, bad lists of layers, rejoining, and a clock that goes back. 73,500 of
  them also ran clean with the caller and the runtime built under the address sanitizer.
- A Conference was passed between threads, dropped on another thread, and used after a fork and on
  a 64 KB stack. Eight threads ran their own at once. Memory stayed level over 450,000 joins and
  leaves.
- Times grew about in step with size up to 200,000 people or tiles, and ids that differ only in
  their high bits cost little more. README.md's example, demo and table of switches are right.

### For the owner to decide
Each of these follows the rules as they're written, but could hurt a user. Bob, Cat and Dan have
layers of 150,000, 500,000 and 1,500,000, and Ann has an estimate of 2,000,000. Times are from the
demo's server, whose cameras are 120 ms away.

1. **With a limit, quick turns of speech leave a viewer in the dark.** Ann has a limit of 1, and Bob
   and Cat take turns to speak. Each turn stops one video at once, and the other waits for a
   keyframe. Over a minute she had no video at all for 4% of the time with turns of 3 s, 12% with
   1 s, 25% with 480 ms and 85% with 240 ms. She had a hold, which doesn't help, and with no limit
   she was never dark. Should a place be kept for some least time, or should README.md tell the
   server to smooth its speaking reports?
2. **A camera that sends nothing keeps its place.** Ann has a limit of 1, and shows Bob, Cat and
   Dan, who are silent. Bob lists his layers, but none arrives. She had no video for the whole
   minute, though Cat's would have played. Should a sender who doesn't answer be passed over?
3. **An open microphone keeps its place.** With a limit of 1, Cat is reported as speaking and never
   stops, and then Dan speaks for a minute. Ann never gets Dan. Nor does she get a speaker while a
   pin fills her place, which is the open question in NOTES.md.
4. **A layer that dries up isn't noticed.** Ann is getting Bob's 720p when he stops sending it. For
   the next minute she got no frames, and no tick returned anything. When her picture was reported
   lost instead, 180p came in 640 ms. Should the server be told to report a silent layer as a loss?
5. **Falling back skips the layers in between.** Bob never sends 720p, which is Ann's target. A
   minute later she was still on 180p. His 360p, which she could afford, was never resumed, and he
   had been asked for keyframes 116 times.
6. **A large call in which everyone shows everyone is slow, even with a limit.** A server might list
   every participant as a tile, and leave the choice to a limit of 4. With 1,000 people, a speaking
   report then took 30 to 60 ms, and it took 13 s for everyone to leave. With 2,000, those were
   160 ms and 111 s. No screen shows that many, so this isn't counted as a bug, but README.md only
   gives times for 49 tiles each. Should it warn of this, or should such a call be fast?
7. **New video can start while a viewer is already over budget.** Ann is getting a pinned Bob's 720p
   when her estimate falls from 1,500,000 to 700,000. That frees enough for Cat's 180p, and if Cat's
   keyframe comes first, Ann is sent 1,650,000 until Bob's comes. NOTES.md allows the dearer layer
   to play on, but doesn't say that the total can rise.
8. **An unsigned "unlimited" estimate means no video.** `report_bandwidth` takes an int64_t, so
   UINT64_MAX becomes -1 without a word, and gives a budget of 0.

The generated chooser.h lists the `claim every method` rules as "not proved". That label is wrong:
`stet prove` proves them with each method, and refused a change that was made to break one.

## 2027-01-07, a second look, at 27bf3c6
**Two bugs were found,** both where the library meets the server, and none in how it chooses layers.
Everything used a release build. Unless it says otherwise, the keyframe interval is 500 ms, and a
camera has layers 1, 2 and 3, which are 180p at 150,000, 360p at 500,000 and 720p at 1,500,000.

### Bug 1: with nine people, a Conference that's passed to a shared library gives wrong answers
**Input.** A server is in two parts, a program and a shared library. Each includes conference.hpp
and links libchooser.a, as README.md says to. They pass a `Conference &`, on one thread.
```sh
c++ -std=c++17 -O2 -Iout -Ihosts/cpp -fPIC -shared part.cpp out/libchooser.a -pthread -o libpart.so
c++ -std=c++17 -O2 -Iout -Ihosts/cpp main.cpp out/libchooser.a -L. -lpart -pthread -o server
```
The program makes a call with a hold of 2,000, and joins 1 to 9. Number 2 has a camera, and 1 shows
it at 720 with an estimate of 2,000,000. Then come a tick at 0, a keyframe on 3, an estimate of
600,000, a tick at 500, a keyframe on 2, and an estimate of 2,000,000. The shared library then ticks
at 1000 and 3000.

**Right answer.** The tick at 3000 resumes layer 3 and asks for it, and 1 keeps their video, as in
"Keep pictures steady". Neither README.md nor chooser.h says where a Conference may be used.

**What it did.** That tick returned a Stop and a Pause, and left 1 with a budget of 2,000,000 and no
target. Nothing warned of it. In another call of nine, the shared library got no `budget` for
anyone, had `leave(2)` refused, and joined 1 a second time. Each of those happened in 100 runs of
100, and **with eight people every answer was right**, so a server's small tests would pass. A
plugin that's loaded by dlopen also found nobody, with 9, 17 or 100 people. The answers were right
with both parts in one program, and with both linked to a `--shared` release.

### Bug 2: running out of memory can lose a call's instructions, and doesn't always abort
**Input.** 100 viewers wait for Bob's layer 3, after a tick has asked for it. Then malloc is capped
at 15,600 bytes above what's in use, and the C++ class is given `report_keyframe(bob, 3)`.

**Right answer.** An abort, since README.md says "Running out of memory aborts the process."

**What it did.** It threw std::bad_alloc, though the call had taken effect, so its 100 Switches were
lost. A server that catches std::exception carries on with those viewers dark. `forwarded` said 3,
the next minute's ticks returned nothing, and nor did another keyframe. Turning Bob's camera off
lost its Stops in the same way, with 5,500 to 9,000 bytes to spare. With less, both calls aborted.

### What else was tried
- 750 random calls were played frame by frame, 45 million frames in all, with delay both ways,
  changing layers, unasked keyframes, slow cameras, lost packets and decoders that report losses.
  Once things were quiet, everyone was decoding their target within 3 s of its last change, and just
  the watched layers were running. Where cameras only answered requests, and in time, no frame was
  undecodable. Keyframes every 2 s led to the gap that NOTES.md names, once in about 280 switches.
- The plain C calls, under valgrind, with null lists, and ids, times and holds up to 2^64 - 1.
- C++17, 20 and 23, link-time optimization, a static link, a global Conference, and 2,000 runs in
  which four threads raced to make the first one.
- 20,000 tied tiles got the places and layers that were worked out beforehand. One viewer's million
  tiles made a speaking report take 6 ms. It took 17 s for an audience of 50,000 to leave.

### More for the owner to decide
These follow the rules as they're written, and go on from the eight above.

9. **With a limit, a cough takes a screen share away.** A share is a participant who never speaks.
   Ann has a limit of 2, and the slides in her first and largest tile, unpinned. Bob presents, and
   Cat is reported as speaking for 200 ms. The slides didn't come back in ten minutes, since anyone
   who has ever spoken goes first. Should README.md tell the server to pin a share?
10. **A Resume that's lost is never repeated.** Bob's camera misses the Resume for layer 1, which is
    Ann's target. She was dark for the whole minute, while he was asked 116 times for a keyframe of
    a paused layer. Listing the same layers again didn't help, though an empty list and then the
    full one did. Should README.md say that Pauses and Resumes need a reliable channel?
11. **A layer that's never sent still spends the budget.** Ann has 1,600,000 and pins Bob, who never
    sends 720p. A minute later she had his 180p and nothing from Cat, with 1,450,000 unused.
12. **Speech alone can send a viewer half as much again as their estimate.** Ann has a steady
    2,000,000, and shows Bob and Cat at 720. When Cat speaks, the move up doesn't wait for the move
    down. With round trips of 120 ms to Cat and 400 to Bob, Ann was sent 3,000,000 for 280 ms.
13. **An estimate that crosses a layer's bitrate every 260 ms can keep a viewer low, or dark.**
    README.md names both gaps. Around 1,500,000 and with no hold, Ann stayed on 180p for the whole
    minute in 8 of 13 timings, though she could always afford 360p. A hold cured that. Around
    150,000, she had video for 10% of the time with no hold, and for almost none of it with one.
14. **A keyframe that crosses a camera going off throws.** It's refused, as the rules say, but it's
    an ordinary race, and the demo's server, which people will copy, doesn't catch `Refused`. It
    threw when Bob's camera was reported off with a request on its way. It also threw
    std::out_of_range for a camera that came on after joining, since its cameras can't change.
15. **A time before the clock's epoch wraps round in the C++ class.** A tick at 0 and then at -1 ms
    ended a trial of 2,000 ms, and ticks at -40 and 0 both asked for a keyframe. That takes a clock
    of the server's own, since Linux's is never negative. Should such a time be refused?
