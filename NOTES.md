# Notes

## Open questions
- **May what's forwarded exceed the budget during a switch?** SPEC.md bounds the *targets*, and a
  switch has to wait for a keyframe. So a viewer who is moving down keeps the dearer layer until the
  cheaper one's keyframe comes, and can be over budget until then. The alternative is to freeze the
  picture at each move down.
- **May a viewer start on a layer that has stopped being their target?** Here they may not. So if
  the target changes between each request and its keyframe, the viewer stays on the dearer layer, or
  without video, for as long as that goes on. An estimate that hovers around a layer's bitrate can
  cause that. The same goes for a target that its camera lists but never sends. The alternative is
  to take any layer's keyframe, if it's no dearer than the target, while they wait.
- **How far does "pinned first" go?** Here it goes all the way: a pinned tile gets the best layer
  that it can use, even if everyone else then gets no video. The alternative is to reserve the
  lowest layer for the others first.
- **Is the budget the bandwidth estimate itself?** Here it is, with no headroom and no smoothing.
  The server takes off what audio and retransmissions need before it reports an estimate. Unless it
  smooths the estimate too, the last tiles to be served keep stopping and starting.
- **Does a camera's stream stay decodable across a pause?** A keyframe that a camera makes unasked
  can cross a pause and a quick resume on the network, and start a viewer just before the gap. So
  can one that was asked for, if it takes longer than the keyframe interval to come. That's harmless
  if the camera resumes with a keyframe or from its last frame. Otherwise the viewer has to report a
  picture loss. Ruling it out would delay each resume that closely follows a pause.
- **Should the number of layers or tiles be limited?** Here it isn't. One camera with 100,000 layers
  and 1,000 viewers makes each speaking report take seconds, so the server has to limit any list
  that comes from a client.

## Rules that must always hold
1. **Budget.** The qualities chosen for me never total more than my bandwidth.
2. **Safe switches.** My picture only changes to another layer on a keyframe of that layer.
3. **Pinned first.** Someone I pinned never loses quality to someone I didn't.
4. **One request.** However many viewers need a keyframe from my camera at once, I'm asked once.
5. **Pauses.** Nobody pauses a layer that I'm watching or waiting for. At the next tick, a paused
   layer that I need is resumed, and one that nobody needs is paused. A pause waits, for at most the
   keyframe interval, for a keyframe that was requested.
6. **No stuck picture.** While I wait for a keyframe, its sender keeps being asked for one.

## Other rules
- A participant has one camera. A screen share joins as a participant of its own.
- A participant starts with a budget of 0, so they get no video until there's an estimate.
- The C++ class counts an estimate below 0 as 0, and one above 2^32 - 1 bits per second as that. The
  plain C call takes a uint32_t, so its caller has to do the same.
- A tile of height 0, or of the viewer's own camera, gets no video, even if it's pinned.
- A sender in several of a viewer's tiles is sent once, for the tallest, and is pinned if any is,
  even one of height 0.
- A tile may show someone who isn't in the call. It gets video once they join and report layers.
- Each layer must cost more than the one before it, and be at least as tall. A bitrate of 0 and a
  repeated id are refused. So report configured bitrates, since measured ones can cross.
- Video stops at once, with no keyframe, if it loses its target or its layer is withdrawn.
- Each new layer gets a Pause or a Resume at the next tick, whatever the camera was told before.
- A keyframe on a paused layer switches nobody. One on a layer that isn't listed is refused.
- A viewer who starts to wait just after a request went to the sender, and isn't served by it, waits
  for the rest of the keyframe interval before the sender is asked again.
- A picture loss is ignored, and not refused, if its sender has left or isn't being forwarded.
- A lost picture during a switch is mended by the target's keyframe, not the old layer's.
- A clock that goes back to a whole keyframe interval or more before a sender's last request counts
  as that interval having passed. If it goes back less far, the next request or a pause that's
  waiting can be delayed by that much.
- Someone who leaves and joins again is a new sender, and can be asked for a keyframe at once.
