// Rules that span several calls. Each holds for any Conference, whatever led up to it.

import ./bandwidth { Bandwidth }
import ./chooser { Conference }
import ./targets
import ./terms
import ./video { Bitrate, Layer, LayerId, Milliseconds, ParticipantId, Places, Tile }

// **No stuck picture.** Whatever was paused before, a tick and then a keyframe of the target that
// it leaves are all that it takes for a viewer to get that layer.
pub fn target_plays_after_its_keyframe(
  take call: Conference,
  viewer: ParticipantId,
  sender: ParticipantId,
  now: Milliseconds,
) -> Bool {
  claim succeeds and result

  _ = call.tick(now)
  target = call.target(viewer, sender) else return true
  prove not call.is_paused(sender, target.id)
  _ = call.report_keyframe(sender, target.id)
  call.forwarded(viewer, sender) == target.id
}

// Any one call that can change a Conference.
pub type Step =
  | join(ParticipantId)
  | leave(ParticipantId)
  | layers(ParticipantId, List<Layer>)
  | bandwidth(ParticipantId, Bitrate)
  | tiles(ParticipantId, List<Tile>)
  | video_limit(ParticipantId, Places?)
  | speaking(ParticipantId, Bool)
  | keyframe(ParticipantId, LayerId)
  | picture_loss(ParticipantId, ParticipantId)
  | tick(Milliseconds)

// **Never stranded.** If a viewer stays stranded through two requests, the second names the
// sender's cheapest layer. If that's still the cheapest, its keyframe ends the stranding. Any steps
// may come between the requests, and before the keyframe.
pub fn second_answer_ends_stranding(
  take call: Conference,
  viewer: ParticipantId,
  sender: ParticipantId,
  layer: LayerId,
  first_at: Milliseconds,
  between: [Step],
  second_at: Milliseconds,
  after: [Step],
) -> ProofOnly<Bool> {
  claim result

  first = call.tick(first_at)
  spec var has_waited = call.is_stranded(viewer, sender) and terms.count_requests(first, sender) > 0
  for step in between {
    invariant not has_waited
      or (call.is_stranded(viewer, sender) and call.requests(viewer, sender) >= 1)

    take_step(edit call, step)
    spec has_waited = has_waited and call.is_stranded(viewer, sender)
  }

  second = call.tick(second_at)
  spec has_waited = has_waited and call.is_stranded(viewer, sender)
  spec is_second =
    has_waited and terms.count_requests(second, sender) > 0 and call.is_cheapest(sender, layer)
  spec var is_owed = is_second
  for step in after {
    invariant not is_owed
      or (call.requests(viewer, sender) == 2
        and call.is_cheapest(sender, layer)
        and not call.is_paused(sender, layer))

    take_step(edit call, step)
    spec is_owed = is_owed and call.is_stranded(viewer, sender) and call.is_cheapest(sender, layer)
  }

  _ = call.report_keyframe(sender, layer) catch _ {}
  proof_only(
    (not is_second or terms.asks_for(second, sender, layer))
      and (not is_owed or not call.is_stranded(viewer, sender))
  )
}

// **No stuck picture.** Once a viewer's target has been asked for, and for as long as they wait and
// its keyframe doesn't come, every tick that may ask its sender resumes that layer and asks for it.
// Any steps may come between, so it doesn't matter which of the earlier Resumes the camera got.
pub fn target_is_resumed_until_its_keyframe(
  take call: Conference,
  viewer: ParticipantId,
  sender: ParticipantId,
  layer: LayerId,
  first_at: Milliseconds,
  between: [Step],
  later_at: Milliseconds,
) -> ProofOnly<Bool> {
  proved require every step in between { not step.is_keyframe_of(sender, layer) }
  claim result

  first = call.tick(first_at)
  spec var has_waited = terms.asks_for(first, sender, layer)
  for step in between {
    invariant not has_waited or call.is_unanswered(sender, layer)

    take_step(edit call, step)
    spec has_waited = has_waited and call.waits_for(viewer, sender, layer)
  }

  spec may_ask = call.may_ask(sender, later_at)
  later = call.tick(later_at)
  proof_only(
    not (has_waited and call.waits_for(viewer, sender, layer) and may_ask)
      or (terms.tells(later, sender, layer, to_pause: false)
        and terms.asks_for(later, sender, layer))
  )
}

// **Steady.** With a hold, and at any time after a setback, the budget only rises at a tick. Nor
// does it rise above an estimate that stood less than a hold before: here, the one that stands
// between the `earlier` steps and the `later` ones, whose ticks are all within a hold of `since`.
pub fn budget_waits_for_the_hold(
  take call: Conference,
  viewer: ParticipantId,
  setback: Bitrate,
  earlier: [Step],
  since: Milliseconds,
  later: [Step],
) -> ProofOnly<Bool> {
  proved require call.bandwidth(viewer) is some(found) and found.hold > 0
  proved require call.is_setback(viewer, setback)
  proved require stays(viewer, earlier) and stays(viewer, later)
  proved require every step in later {
    if step is :tick(now) { since <= now < since + (call.bandwidth(viewer)?.hold else 0) }
  }

  claim succeeds and result

  spec hold = call.bandwidth(viewer)?.hold else 0
  _ = call.report_bandwidth(viewer, setback)
  spec var only_rose_at_ticks = true
  for step in earlier {
    invariant call.bandwidth(viewer) is some(found) and found.needs_trials and found.hold == hold

    before = call.budget(viewer) else 0
    take_step(edit call, step)
    after = call.budget(viewer) else 0
    spec only_rose_at_ticks = only_rose_at_ticks and (after <= before or step is :tick(_))
  }

  spec stood = call.bandwidth(viewer)?.estimate else 0
  for step in later {
    // A trial that could take the budget any higher began too late to have ended.
    invariant call.bandwidth(viewer) is some(found)
      and found.needs_trials
      and found.hold == hold
      and found.budget <= stood
      and if found.trial is some(trial) {
        trial.lowest <= stood or (trial.date else since) >= since
      }

    take_step(edit call, step)
  }

  budget = call.budget(viewer)
  proof_only(only_rose_at_ticks and budget is some(bitrate) and bitrate <= stood)
}

// **Recovery.** While the estimate stays at or above a level, the budget has reached it once two
// trials have ended. A trial ends exactly when a tick raises the budget.
pub fn two_trials_reach_the_level(
  take call: Conference,
  viewer: ParticipantId,
  level: Bitrate,
  steps: [Step],
) -> ProofOnly<Bool> {
  proved require call.bandwidth(viewer) is some(found) and found.estimate >= level
  proved require stays_above(viewer, level, steps)
  claim result

  spec var trials = 0
  for step in steps {
    invariant call.bandwidth(viewer) is some(found)
      and found.estimate >= level
      and (trials <= 0 or is_on_course(found, level))
      and (trials <= 1 or found.budget >= level)

    before = call.budget(viewer) else 0
    take_step(edit call, step)
    after = call.budget(viewer) else 0
    spec trials += if step is :tick(_) and after > before { 1 } else { 0 }
  }

  budget = call.budget(viewer) else 0
  proof_only(trials < 2 or budget >= level)
}

// Nor can those trials go on for ever. Three ticks that are four holds apart are enough, whatever
// comes between them.
pub fn eight_holds_reach_the_level(
  take call: Conference,
  viewer: ParticipantId,
  level: Bitrate,
  first_at: Milliseconds,
  earlier: [Step],
  second_at: Milliseconds,
  later: [Step],
  third_at: Milliseconds,
) -> Bool {
  proved require call.bandwidth(viewer) is some(found)
    and found.estimate >= level
    and second_at >= first_at + 4 * found.hold
    and third_at >= second_at + 4 * found.hold
  proved require stays_above(viewer, level, earlier) and stays_above(viewer, level, later)
  claim result

  spec hold = call.bandwidth(viewer)?.hold else 0
  take_step(edit call, :tick(first_at))
  for step in earlier {
    invariant call.bandwidth(viewer) is some(found)
      and found.hold == hold
      and found.estimate >= level
      and (is_on_course(found, level) or is_dated_by(found, first_at))

    take_step(edit call, step)
  }

  take_step(edit call, :tick(second_at))
  for step in later {
    invariant call.bandwidth(viewer) is some(found)
      and found.hold == hold
      and found.estimate >= level
      and (found.budget >= level or (is_on_course(found, level) and is_dated_by(found, second_at)))

    take_step(edit call, step)
  }

  take_step(edit call, :tick(third_at))
  call.budget(viewer) is some(budget) and budget >= level
}

// **Video limit.** The senders that a viewer has a target from, or gets video from, are no more
// than their limit.
pub proof fn video_keeps_within_the_limit(
  call: Conference,
  viewer: ParticipantId,
  limit: Places,
  senders: [ParticipantId],
) {
  require call.viewer(viewer)?.video_limit == limit
  require senders.all_distinct(sender => sender)
  require every sender in senders {
    call.target(viewer, sender) is not none or call.forwarded(viewer, sender) is not none
  }

  claim senders.size <= limit

  if call.viewer(viewer) is some(found) {
    pigeonhole(senders, sender => sender, found.targets.keys())
  }
}

// **No wasted place.** While a place is empty, what's left of the budget wouldn't buy any layer of
// someone who is shown and has no target.
pub proof fn no_place_is_wasted(call: Conference, viewer: ParticipantId, sender: ParticipantId) {
  claim if call.viewer(viewer) is some(found)
      and found.video_limit is some(limit)
      and found.targets.size < limit
      and found.tiles.has(sender)
      and call.target(viewer, sender) is none {
    left = found.bandwidth.budget - targets.total_bitrate(found.targets)
    every layer in call.layers(sender) { layer.bitrate > left }
  }

  layers = call.layers(sender)
  prove terms.are_in_order(layers)
  prove every height: video.Height {
    layers.is_empty() or terms.can_use(height, layers[0], layers)
  }
}

// Whether the budget has reached the level, or will when the trial ends.
spec fn is_on_course(bandwidth: Bandwidth, level: Bitrate) -> Bool {
  (bandwidth.trial?.lowest else bandwidth.budget) >= level
}

spec fn is_dated_by(bandwidth: Bandwidth, time: Milliseconds) -> Bool {
  bandwidth.trial?.date is some(date) and date <= time
}

// Whether the viewer stays in the call, and has no estimate below the level.
spec fn stays_above(viewer: ParticipantId, level: Bitrate, steps: [Step]) -> Bool {
  stays(viewer, steps) and every step in steps {
    if step is :bandwidth(id, estimate) and id == viewer { estimate >= level }
  }
}

spec fn stays(viewer: ParticipantId, steps: [Step]) -> Bool {
  every step in steps { not step.is_leave_of(viewer) }
}

spec fn Step.is_leave_of(self, viewer: ParticipantId) -> Bool {
  self is :leave(id) and id == viewer
}

spec fn Step.is_keyframe_of(self, sender: ParticipantId, layer: LayerId) -> Bool {
  self is :keyframe(id, other) and id == sender and other == layer
}

// Whether this step could take a viewer's bandwidth from `before` to `after`.
spec fn Step.leads(self, viewer: ParticipantId, before: Bandwidth, after: Bandwidth) -> Bool {
  match self {
    :bandwidth(id, estimate) if id == viewer => after.follows_report(before, estimate)
    :tick(now) => after.follows_tick(before, now)
    else => after == before
  }
}

// A step that's refused is passed over, as a server would.
fn take_step(edit call: Conference, step: Step) {
  claim every viewer: ParticipantId, sender: ParticipantId {
    if call.is_stranded(viewer, sender) {
      call.requests(viewer, sender) >= (old call).requests(viewer, sender)
    }
  }

  claim every viewer: ParticipantId, sender: ParticipantId, layer: LayerId {
    if (old call).requests(viewer, sender) == 2
        and (old call).is_cheapest(sender, layer)
        and not (old call).is_paused(sender, layer)
        and call.is_stranded(viewer, sender)
        and call.is_cheapest(sender, layer) {
      not call.is_paused(sender, layer)
    }
  }

  claim every viewer: ParticipantId {
    if (old call).bandwidth(viewer) is some(before) and not step.is_leave_of(viewer) {
      call.bandwidth(viewer) is some(after) and step.leads(viewer, before, after)
    }
  }

  claim every viewer: ParticipantId, sender: ParticipantId, layer: LayerId {
    if (old call).is_unanswered(sender, layer)
        and not step.is_keyframe_of(sender, layer)
        and call.waits_for(viewer, sender, layer) {
      call.is_unanswered(sender, layer)
    }
  }

  {
    match step {
      :join(id) => call.join(id)
      :leave(id) => _ = call.leave(id)
      :layers(id, layers) => _ = call.report_layers(id, layers)
      :bandwidth(id, estimate) => _ = call.report_bandwidth(id, estimate)
      :tiles(id, tiles) => _ = call.report_tiles(id, tiles)
      :video_limit(id, limit) => _ = call.set_video_limit(id, limit)
      :speaking(id, is_speaking) => _ = call.report_speaking(id, is_speaking)
      :keyframe(id, layer) => _ = call.report_keyframe(id, layer)
      :picture_loss(viewer, sender) => call.report_picture_loss(viewer, sender)
      :tick(now) => _ = call.tick(now)
    }
  } catch _ {}
}
