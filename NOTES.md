# Notes

## Open questions
None.

## Rules that must always hold
README.md defines the terms that these use.

1. **Budget.** The qualities chosen for me never total more than my budget, or my last estimate.
2. **Safe switches.** My picture only changes to another layer on a keyframe of that layer, and
   never to one that's dearer than my target.
3. **Pinned first.** Someone I pinned never loses quality to someone I didn't.
4. **One request.** However many viewers need a keyframe from my camera, I'm asked at most once in
   each interval.
5. **Pauses.** Nobody pauses a layer that I'm watching or waiting for. At the next tick, a paused
   layer that I need is resumed, and one that nobody needs is paused. A pause waits, for at most the
   keyframe interval, for a keyframe that was requested.
6. **No stuck picture.** While I wait for my target's keyframe, its sender keeps being asked for
   one, and its layer keeps being resumed. So a lost request or Resume never leaves me waiting for
   good.
7. **Never stranded.** If Bob's camera answers requests for its cheapest layer, I'm never stranded
   past its answer to the second request, however my target changes.
8. **Steady.** With a hold, after my first setback, my budget only rises at a tick, and never above
   any estimate that stood for me during the hold before that tick.
9. **Recovery.** If my estimate stays at or above some level, my budget reaches that level by the
   time two trials have ended.
10. **Video limit.** I never have targets from, or get video from, more senders than my limit.
11. **No wasted place.** None of my places stays empty while what's left of my budget would buy
    video from another person whom I show.
12. **Any part.** I never get a wrong answer because of which part of my server called the class.
13. **Exceptions.** A call that throws has changed nothing.

## Other rules
### Participants and tiles
- A participant starts with a budget of 0, so they get no video until there's an estimate.
- Someone who leaves and joins again has had no setback, and can be asked for a keyframe at once.
- A tile of height 0 is hidden. A viewer may have any number of tiles.
- A sender in several of a viewer's tiles is sent once, for the tallest.
- A tile that shows someone who isn't in the call gets video once they join and report layers.
- An unknown participant is refused before their list of layers is looked at, and a list that's too
  long is refused as that, whatever else is wrong with it.

### Budgets and places
- A budget has no headroom, so the server takes off what audio and retransmissions need before it
  reports an estimate.
- The plain C calls take unsigned times, estimates and limits, so their caller has to keep out
  numbers that would wrap.
- Reports carry no time, so a setback or a trial's start is dated by the next tick. If a later
  tick's time is before that date, it becomes the date.
- A tick first forgets setbacks, then ends trials, and then pauses, resumes, requests and counts for
  the stranded by the new targets.
- An unpinned sender's turn for a place comes after the pinned have taken all that they can use, so
  places can stay empty while a pin has the whole budget.
- A place isn't kept for whoever has it. Places are given afresh whenever targets are chosen.

### Pauses and keyframes
- Each new layer gets a Pause or a Resume at the next tick, whatever the camera was told before.
- A Resume that's lost between requests can take two more requests to mend.
- A keyframe that crosses a pause and a resume on the network may start a viewer just before a gap,
  and a reported picture loss mends that. It can happen if the keyframe wasn't asked for, or takes
  longer than the keyframe interval to come.
- A viewer who starts to wait just after a request went to the sender, and isn't served by it, waits
  for the rest of the keyframe interval before the sender is asked again.
- A picture loss is ignored if its sender isn't being forwarded.
- A lost picture is mended by the target's keyframe, or by the cheapest layer's from the second
  request on, with no Switch if that's the layer being forwarded. No other keyframe mends it.
- "Cheapest" and "dearer" go by the sender's latest list of layers. If the cheapest changes between
  a second request and its answer, a stranded viewer waits one more request, which names the new
  one. So "Never stranded" takes one more request for each such change.
- A clock that goes back to a whole keyframe interval or more before a sender's last request counts
  as that interval having passed. If it goes back less far, the next request or a pause that's
  waiting can be delayed by that much.
