# Notes

## Open questions
- **May what's forwarded exceed the budget during a switch?** SPEC.md bounds the *targets*, and a
  switch has to wait for a keyframe. So a viewer who is moving down keeps the dearer layer until the
  cheaper one's keyframe comes, and can be over budget until then. The alternative is to freeze the
  picture at each move down.
- **How far does "pinned first" go?** Here it goes all the way: a pinned tile gets the best layer
  that it can use, even if everyone else then gets no video. The alternative is to reserve the
  lowest layer for the others first.
- **Is the budget the bandwidth estimate itself?** Here it is, with no headroom and no smoothing.
  The server takes off what audio and retransmissions need before it reports an estimate.
- **Does a camera's stream stay decodable across a pause?** A keyframe that a camera makes unasked
  can cross a pause and a quick resume on the network, and start a viewer just before the gap. That's
  harmless if the camera resumes with a keyframe or from its last frame. Otherwise the viewer has to
  report a picture loss. Ruling it out would delay each resume that closely follows a pause.

## Rules that must always hold
1. **Budget.** The qualities chosen for me never total more than my bandwidth.
2. **Safe switches.** My picture only changes to another layer on a keyframe of that layer.
3. **Pinned first.** Someone I pinned never loses quality to someone I didn't.
4. **One request.** However many viewers need a keyframe from my camera at once, I'm asked once.
5. **Pauses.** A layer that I'm watching or waiting for is never paused, and one that nobody needs
   is. A pause waits, for at most the keyframe interval, for a keyframe that was requested.
6. **No stuck picture.** While I wait for a keyframe, its sender keeps being asked for one.
