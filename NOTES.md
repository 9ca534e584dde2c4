# Notes

## Open questions
None.

## Rules that must always hold
1. **Budget.** The qualities chosen for me never total more than my budget, or my last estimate.
2. **Safe switches.** My picture only changes to another layer on a keyframe of that layer, and
   never to one that's dearer than my target.
3. **Pinned first.** Someone I pinned never loses quality to someone I didn't.
4. **One request.** However many viewers need a keyframe from my camera at once, I'm asked once.
   However many are stranded, I'm asked at most once in each interval.
5. **Pauses.** Nobody pauses a layer that I'm watching or waiting for. At the next tick, a paused
   layer that I need is resumed, and one that nobody needs is paused. A pause waits, for at most the
   keyframe interval, for a keyframe that was requested.
6. **No stuck picture.** While I wait for a keyframe, its sender keeps being asked for one.
7. **Never stranded.** If Bob's camera answers requests for its cheapest layer, I'm never stranded
   past its answer to the second request, however my target changes. README.md defines *stranded*.
8. **Steady.** With a hold, after my first setback, my budget only rises at a tick, and never above
   any estimate that stood for me during the hold before that tick.
9. **Recovery.** If my estimate stays at or above some level, my budget reaches that level by the
   time two trials have ended. README.md defines *hold*, *setback* and *trial*.
10. **Video limit.** I never have targets from, or get video from, more senders than my limit.
11. **No wasted place.** None of my places stays empty while what's left of my budget would buy
    video from another person whom I show. README.md defines *place*.
12. **No limit, no effect.** While I have no limit, my layers are chosen as if there were no places.
13. **Any part.** I never get a wrong answer because of which part of my server called the class.
14. **Lost Resumes.** A lost Resume never leaves me waiting for good: while my target's keyframe
    doesn't come, its layer keeps being resumed.
15. **Exceptions.** A call that throws has changed nothing.

## Other rules
- A participant has one camera. A screen share joins as a participant of its own.
- A participant starts with a budget of 0, so they get no video until there's an estimate.
- With no hold, or one of 0, the budget is the last estimate. There's never any headroom, so the
  server takes off what audio and retransmissions need before it reports one.
- The C++ class throws std::invalid_argument for a negative keyframe interval or hold, and for a
  time that's before the clock's epoch by even less than a millisecond. The plain C calls take them
  all as uint64_t, so their caller has to keep out negative ones.
- Reports carry no time, so a setback or a trial's start is dated by the next tick. If a later
  tick's time is before that date, it becomes the date.
- A tick first forgets setbacks, then ends trials, and then pauses, resumes, requests and counts for
  the stranded by the new targets. Its Stops come first in its list.
- A setback goes by the total of the targets just before the estimate, and not by the budget or by
  what's forwarded. An estimate that equals that total isn't one.
- What's forwarded may exceed the budget during a move down. The dearer layer plays until a cheaper
  one's keyframe comes, and the picture is never frozen.
- "Pinned first" goes all the way, and reserves nothing for the unpinned. A pinned tile gets the
  best layer that it can use, even if everyone else then gets no video.
- A pin keeps its place when someone else speaks, so rule 3 has no exception. A viewer whose pins
  fill their places doesn't see an unpinned speaker.
- An unpinned sender's turn for a place comes after the pinned have taken all that they can use, so
  places can stay empty while a pin has the whole budget.
- A place isn't kept for whoever has it. Places are given afresh whenever targets are chosen, so a
  higher budget can give one to a sender who was passed over, and stop someone later in the order.
- The C++ class throws std::invalid_argument for a video limit below 0 or above 2^32 - 1. The plain
  C call takes a uint32_t.
- The C++ class counts an estimate below 0 as 0, and one above 2^32 - 1 bits per second as that. The
  plain C call takes a uint32_t, so its caller has to do the same.
- A tile of height 0, or of the viewer's own camera, gets no video, even if it's pinned.
- A sender in several of a viewer's tiles is sent once, for the tallest, and is pinned if any is,
  even one of height 0.
- A tile may show someone who isn't in the call. It gets video once they join and report layers.
- Each layer must cost more than the one before it, and be at least as tall. A bitrate of 0 and a
  repeated id are refused. So report configured bitrates, since measured ones can cross.
- A list of more than 64 layers is refused as too many, whatever else is wrong with it, though an
  unknown participant is refused first. Tiles have no limit.
- Video stops at once, with no keyframe, if it loses its target or its layer is withdrawn.
- Each new layer gets a Pause or a Resume at the next tick, whatever the camera was told before.
- A tick has at most one Resume for a layer. A Resume is only repeated with a repeated request, so
  one that's lost between requests can take two more to mend.
- A keyframe on a paused layer switches nobody. One on a layer that isn't listed is refused.
- A keyframe that crosses a pause and a resume on the network may start a viewer just before a gap,
  and a reported picture loss mends that. It can happen if the keyframe wasn't asked for, or takes
  longer than the keyframe interval to come.
- A viewer who starts to wait just after a request went to the sender, and isn't served by it, waits
  for the rest of the keyframe interval before the sender is asked again.
- A picture loss is ignored, and not refused, if its sender has left or isn't being forwarded.
- A lost picture is mended by the target's keyframe, or by the cheapest layer's from the second
  request on, with no Switch if that's the layer being forwarded. No other keyframe mends it.
- The requests that go to a sender are counted for each viewer who stays stranded on them. A change
  of target doesn't restart the count. Any call that leaves the viewer not stranded does.
- "Cheapest" and "dearer" go by the sender's latest list of layers.
- If the cheapest layer changes between a second request and its answer, a stranded viewer waits one
  more request, which names the new one. So rule 7 takes one more request for each such change.
- From the second request on, the cheapest layer is named in each request, is resumed before it, and
  isn't paused while the viewer stays stranded. Before then, its keyframe does nothing for them,
  unless it's their target.
- A clock that goes back to a whole keyframe interval or more before a sender's last request counts
  as that interval having passed. If it goes back less far, the next request or a pause that's
  waiting can be delayed by that much.
- Someone who leaves and joins again is a new sender, and can be asked for a keyframe at once.
  They're a new viewer too, who has had no setback and has no video limit.
