# Reviews

## 2027-01-07, at a2d1403
**No bug was found.** Everything below went through the C++ class and a release build.

### What was tried
- A second model, written in C++ for this review, agreed with the library on 3 million random calls:
  on every instruction and refusal, and on budgets, targets and forwarded layers. The calls had up
  to 120 people, many ties, repeated and hidden tiles, pins, limits, holds and intervals from 0 to
  2^63 - 1, 62 to 65 layers, bad lists of layers, rejoining, and a clock that goes back. 73,500 of
  them also ran clean with the caller and the runtime built under the address sanitizer.
- A Conference was passed between threads, dropped on another thread, and used after a fork and on
  a 64 KB stack. Eight threads ran their own at once. Memory stayed level over 450,000 joins and
  leaves.
- Times grew about in step with size up to 200,000 people or tiles, and ids that differ only in
  their high bits cost little more. README.md's example, demo and table of switches are right.

### For the owner to decide
Each of these follows the rules as they're written, but could hurt a user. Bob, Cat and Dan have
layers of 150,000, 500,000 and 1,500,000, and Ann has an estimate of 2,000,000. Times are from the
demo's server, whose cameras are 120 ms away.

1. **With a limit, quick turns of speech leave a viewer in the dark.** Ann has a limit of 1, and Bob
   and Cat take turns to speak. Each turn stops one video at once, and the other waits for a
   keyframe. Over a minute she had no video at all for 4% of the time with turns of 3 s, 12% with
   1 s, 25% with 480 ms and 85% with 240 ms. She had a hold, which doesn't help, and with no limit
   she was never dark. Should a place be kept for some least time, or should README.md tell the
   server to smooth its speaking reports?
2. **A camera that sends nothing keeps its place.** Ann has a limit of 1, and shows Bob, Cat and
   Dan, who are silent. Bob lists his layers, but none arrives. She had no video for the whole
   minute, though Cat's would have played. Should a sender who doesn't answer be passed over?
3. **An open microphone keeps its place.** With a limit of 1, Cat is reported as speaking and never
   stops, and then Dan speaks for a minute. Ann never gets Dan. Nor does she get a speaker while a
   pin fills her place, which is the open question in NOTES.md.
4. **A layer that dries up isn't noticed.** Ann is getting Bob's 720p when he stops sending it. For
   the next minute she got no frames, and no tick returned anything. When her picture was reported
   lost instead, 180p came in 640 ms. Should the server be told to report a silent layer as a loss?
5. **Falling back skips the layers in between.** Bob never sends 720p, which is Ann's target. A
   minute later she was still on 180p. His 360p, which she could afford, was never resumed, and he
   had been asked for keyframes 116 times.
6. **A large call in which everyone shows everyone is slow, even with a limit.** A server might list
   every participant as a tile, and leave the choice to a limit of 4. With 1,000 people, a speaking
   report then took 30 to 60 ms, and it took 13 s for everyone to leave. With 2,000, those were
   160 ms and 111 s. No screen shows that many, so this isn't counted as a bug, but README.md only
   gives times for 49 tiles each. Should it warn of this, or should such a call be fast?
7. **New video can start while a viewer is already over budget.** Ann is getting a pinned Bob's 720p
   when her estimate falls from 1,500,000 to 700,000. That frees enough for Cat's 180p, and if Cat's
   keyframe comes first, Ann is sent 1,650,000 until Bob's comes. NOTES.md allows the dearer layer
   to play on, but doesn't say that the total can rise.
8. **An unsigned "unlimited" estimate means no video.** `report_bandwidth` takes an int64_t, so
   UINT64_MAX becomes -1 without a word, and gives a budget of 0.

The generated chooser.h lists the `claim every method` rules as "not proved". That label is wrong:
`stet prove` proves them with each method, and refused a change that was made to break one.
