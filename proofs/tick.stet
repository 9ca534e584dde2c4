// Why Conference.tick keeps its claims. A tick takes a call from `before` to `updated` by updating
// the budgets, and then to `after` by counting for the stranded and instructing the senders.

part of chooser

// Whether two calls have the same people, who list the same layers.
spec fn Conference.has_cameras_of(self, other: Conference) -> Bool {
  every id: ParticipantId {
    @has(id) == other.has(id) and layers_of(@senders, id) == layers_of(other.senders, id)
  }
}

// Whether the viewers went through a tick's two stages, and no camera changed.
spec fn are_stages(
  before: Conference,
  updated: Conference,
  after: Conference,
  now: Milliseconds,
) -> Bool {
  updated.has_cameras_of(before)
    and after.has_cameras_of(before)
    and (every id, viewer in updated.viewers {
      viewer.follows_update(before.viewers[id], before.senders, now)
    })
    and every id, viewer in after.viewers {
      viewer.follows_tick(updated.viewers[id], before.senders, now, before.keyframe_interval)
    }
}

// **No stuck picture.** A sender is only asked for layers that they list, and every target is one.
proof fn targets_are_listed(call: Conference) {
  claim every _, viewer in call.viewers {
    every id, target in viewer.targets {
      call.senders.get(id) is some(sender) and sender.lists(target.id)
    }
  }
}

// Only the first stage touches anyone's video, so a tick keeps the claims that Conference makes of
// every method: video goes on as it was or stops for a reason, and a lost picture stays lost.
proof fn video_only_stops(
  before: Conference,
  updated: Conference,
  after: Conference,
  now: Milliseconds,
) {
  require are_stages(before, updated, after, now)
  claim every id, viewer in after.viewers {
    viewer.bandwidth.estimate == before.viewers[id].bandwidth.estimate
      and viewer.plays_on_from(before.viewers[id], after.senders)
      and viewer.only_stops_since(before.viewers[id])
  }

  claim every viewer: ParticipantId, sender: ParticipantId {
    after.forwarded(viewer, sender) is none
      or after.forwarded(viewer, sender) == before.forwarded(viewer, sender)
  }

  claim every viewer: ParticipantId, sender: ParticipantId {
    if before.has_lost(viewer, sender) {
      after.has_lost(viewer, sender) or after.forwarded(viewer, sender) is none
    }
  }
}

// **Never stranded.** Viewers count a request before it's made, by whether the interval has passed.
// That's the right count, since a stranded viewer awaits a listed layer, and so its sender is
// asked.
proof fn requests_are_counted(
  before: Conference,
  updated: Conference,
  after: Conference,
  demand: Demand,
  instructions: [Instruction],
  now: Milliseconds,
) {
  require are_stages(before, updated, after, now)
  require every _, viewer in updated.viewers { viewer.is_heard_in(demand, before.senders) }
  require every id: ParticipantId {
    (terms.count_requests(instructions, id) > 0)
      == (before.senders.get(id) is some(sender)
        and sender.is_request_due(demand, now, before.keyframe_interval))
  }

  claim every viewer: ParticipantId, sender: ParticipantId {
    so_far = before.requests(viewer, sender)
    counted = if terms.count_requests(instructions, sender) > 0 {
      min(so_far + 1, 2)
    } else {
      so_far
    }

    after.requests(viewer, sender) == if after.is_stranded(viewer, sender) { counted } else { 0 }
  }

  targets_are_listed(updated)
  prove every viewer: ParticipantId, sender: ParticipantId {
    if updated.is_stranded(viewer, sender) {
      before.senders.get(sender) is some(found)
        and any layer in found.layers { demand.awaited.has((sender, layer.id)) }
    }
  }

  prove every viewer: ParticipantId, sender: ParticipantId {
    if updated.is_stranded(viewer, sender) {
      (terms.count_requests(instructions, sender) > 0) == before.may_ask(sender, now)
    }
  }

  prove every viewer: ParticipantId, sender: ParticipantId {
    after.requests(viewer, sender)
      == if updated.viewers.get(viewer) is some(found) {
        found.requests_after_tick(sender, before.senders, now, before.keyframe_interval)
      } else {
        0
      }
  }

  prove every viewer: ParticipantId, sender: ParticipantId {
    after.is_stranded(viewer, sender) == updated.is_stranded(viewer, sender)
  }
}

// **Pauses** and **Never stranded.** The demand was gathered before the senders were instructed,
// but it's still just what's needed afterward. So a layer that someone is falling back to isn't
// paused.
proof fn fallbacks_are_not_paused(before: Conference, after: Conference, demand: Demand) {
  require after.has_cameras_of(before)
  require every id: ParticipantId, layer: LayerId {
    demand.needed.has((id, layer))
      == any _, viewer in after.viewers { viewer.needs(id, layer, before.senders) }
  }

  require every id, sender in before.senders {
    every layer in sender.layers {
      if demand.needed.has((id, layer.id)) { not after.is_paused(id, layer.id) }
    }
  }

  claim every id: ParticipantId, layer: LayerId {
    demand.needed.has((id, layer)) == after.is_needed(id, layer)
  }

  claim every viewer: ParticipantId, sender: ParticipantId, layer: LayerId {
    if after.requests(viewer, sender) == 2 and after.is_cheapest(sender, layer) {
      not after.is_paused(sender, layer)
        and before.senders.get(sender) is some(found)
        and found.lists(layer)
    }
  }
}

// Putting Stops in front of the instructions for senders changes what neither of them says.
proof fn stops_go_in_front(stops: [Instruction], rest: [Instruction]) {
  require terms.are_all_stops(stops), every instruction in rest { instruction is not :stop(_) }
  claim terms.are_stops_first(stops + rest)
  claim every viewer: ParticipantId, sender: ParticipantId {
    terms.has_stop(stops + rest, viewer, sender) == terms.has_stop(stops, viewer, sender)
  }

  claim every sender: ParticipantId {
    terms.count_requests(stops + rest, sender) == terms.count_requests(rest, sender)
  }

  claim every sender: ParticipantId, layer: LayerId {
    terms.asks_for(stops + rest, sender, layer) == terms.asks_for(rest, sender, layer)
  }

  claim every sender: ParticipantId, layer: LayerId, to_pause: Bool {
    terms.tells(stops + rest, sender, layer, to_pause) == terms.tells(rest, sender, layer, to_pause)
  }
}
