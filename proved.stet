// Rules about several calls in a row. Each holds for any Conference, whatever led up to it.

import ./chooser { Conference }
import ./video { Milliseconds, ParticipantId }

// **No stuck picture.** Whatever was paused before, a tick and then a keyframe of the target are
// all that it takes for a viewer to get that layer.
pub fn target_plays_after_its_keyframe(
  take call: Conference,
  viewer: ParticipantId,
  sender: ParticipantId,
  now: Milliseconds,
) -> Bool {
  claim succeeds and result

  target = call.target(viewer, sender) else return true
  _ = call.tick(now)
  _ = call.report_keyframe(sender, target.id)
  call.forwarded(viewer, sender) == target.id
}
