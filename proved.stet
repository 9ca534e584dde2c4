// Rules about several calls in a row. Each holds for any Conference, whatever led up to it.

import ./chooser { Conference }
import ./video { Bitrate, Layer, LayerId, Milliseconds, ParticipantId, Tile }

// **No stuck picture.** Whatever was paused before, a tick and then a keyframe of the target that
// it leaves are all that it takes for a viewer to get that layer.
pub fn target_plays_after_its_keyframe(
  take call: Conference,
  viewer: ParticipantId,
  sender: ParticipantId,
  now: Milliseconds,
) -> Bool {
  claim succeeds and result

  _ = call.tick(now)
  target = call.target(viewer, sender) else return true
  prove not call.is_paused(sender, target.id)
  _ = call.report_keyframe(sender, target.id)
  call.forwarded(viewer, sender) == target.id
}

// Any one call that can change a Conference.
pub type Step =
  | join(ParticipantId)
  | leave(ParticipantId)
  | layers(ParticipantId, List<Layer>)
  | bandwidth(ParticipantId, Bitrate)
  | tiles(ParticipantId, List<Tile>)
  | speaking(ParticipantId, Bool)
  | keyframe(ParticipantId, LayerId)
  | picture_loss(ParticipantId, ParticipantId)
  | tick(Milliseconds)

// **Never stranded.** If a viewer stays stranded through two requests, the second names the
// sender's cheapest layer. If that's still the cheapest, its keyframe ends the stranding. Any steps
// may come between the requests, and before the keyframe.
pub fn second_answer_ends_stranding(
  take call: Conference,
  viewer: ParticipantId,
  sender: ParticipantId,
  layer: LayerId,
  first_at: Milliseconds,
  between: [Step],
  second_at: Milliseconds,
  after: [Step],
) -> ProofOnly<Bool> {
  claim result

  first = call.tick(first_at)
  spec var has_waited = call.is_stranded(viewer, sender) and video.count_requests(first, sender) > 0
  for step in between {
    invariant not has_waited
      or (call.is_stranded(viewer, sender) and call.requests(viewer, sender) >= 1)

    take_step(edit call, step)
    spec has_waited = has_waited and call.is_stranded(viewer, sender)
  }

  second = call.tick(second_at)
  spec has_waited = has_waited and call.is_stranded(viewer, sender)
  spec is_second =
    has_waited and video.count_requests(second, sender) > 0 and call.is_cheapest(sender, layer)
  spec var is_owed = is_second
  for step in after {
    invariant not is_owed
      or (call.requests(viewer, sender) == 2
        and call.is_cheapest(sender, layer)
        and not call.is_paused(sender, layer))

    take_step(edit call, step)
    spec is_owed = is_owed and call.is_stranded(viewer, sender) and call.is_cheapest(sender, layer)
  }

  _ = call.report_keyframe(sender, layer) catch _ {}
  proof_only(
    (not is_second or video.asks_for(second, sender, layer))
      and (not is_owed or not call.is_stranded(viewer, sender))
  )
}

// A step that's refused is passed over, as a server would.
fn take_step(edit call: Conference, step: Step) {
  claim every viewer: ParticipantId, sender: ParticipantId {
    if call.is_stranded(viewer, sender) {
      call.requests(viewer, sender) >= (old call).requests(viewer, sender)
    }
  }

  claim every viewer: ParticipantId, sender: ParticipantId, layer: LayerId {
    if (old call).requests(viewer, sender) == 2
        and (old call).is_cheapest(sender, layer)
        and not (old call).is_paused(sender, layer)
        and call.is_stranded(viewer, sender)
        and call.is_cheapest(sender, layer) {
      not call.is_paused(sender, layer)
    }
  }

  {
    match step {
      :join(id) => call.join(id)
      :leave(id) => _ = call.leave(id)
      :layers(id, layers) => _ = call.report_layers(id, layers)
      :bandwidth(id, estimate) => _ = call.report_bandwidth(id, estimate)
      :tiles(id, tiles) => _ = call.report_tiles(id, tiles)
      :speaking(id, is_speaking) => _ = call.report_speaking(id, is_speaking)
      :keyframe(id, layer) => _ = call.report_keyframe(id, layer)
      :picture_loss(viewer, sender) => call.report_picture_loss(viewer, sender)
      :tick(now) => _ = call.tick(now)
    }
  } catch _ {}
}
