// Takes a keyframe, a tick or a change of sender to each of a call's viewers. These aren't methods
// of Conference, since its claims needn't hold until they're done.

import ./demand { Demand }
import ./sender { Interval }
import ./targets { Senders }
import ./terms
import ./video { Instruction, LayerId, Milliseconds, ParticipantId, Switch }
import ./viewer { Viewer }

pub type Viewers = Map<ParticipantId, Viewer>

// Gives a keyframe to each viewer who would take it, and returns the switches.
pub fn switch_viewers(
  sender: ParticipantId,
  layer: LayerId,
  edit viewers: Viewers,
  senders: Senders,
) -> List<Instruction> {
  proved require every _, viewer in viewers { viewer.is_up_to_date(senders) }
  claim every id: ParticipantId { viewers.has(id) == (old viewers).has(id) }
  claim every id, viewer in viewers {
    viewer.is_up_to_date(senders)
      and viewer.follows_keyframe((old viewers)[id], sender, layer, senders)
      and viewer.counts_on_from((old viewers)[id], senders)
  }

  claim every instruction in result {
    instruction is :switch_to(to)
      and to.sender == sender
      and to.layer == layer
      and (old viewers).get(to.viewer) is some(viewer)
      and viewer.takes(sender, layer, senders)
      and viewer.can_afford(sender, layer, senders)
  }

  claim every id: ParticipantId, other: ParticipantId {
    terms.has_switch(result, id, other)
      == (viewers.get(id) is some(viewer)
        and viewer.forwarded.get(other) != (old viewers)[id].forwarded.get(other))
  }

  var switches = List<Instruction>()
  for id, edit viewer in viewers {
    // The prover can do without this, but takes far longer.
    invariant every other, each in viewers {
      before = (old viewers)[other]
      if _rest.has(other) {
        identical(each, before)
      } else {
        each.is_up_to_date(senders)
          and each.follows_keyframe(before, sender, layer, senders)
          and each.counts_on_from(before, senders)
      }
    }

    invariant every each: ParticipantId, other: ParticipantId {
      terms.has_switch(switches, each, other)
        == (viewers.get(each) is some(done)
          and done.forwarded.get(other) != (old viewers)[each].forwarded.get(other))
    }

    if viewer.receive_keyframe(sender, layer, senders) {
      switches.push(:switch_to(Switch { viewer: id, sender, layer }))
    }
  }

  switches
}

// Ends the trials that have lasted, and returns the Stops that the new targets call for.
pub fn update_budgets(
  edit viewers: Viewers,
  senders: Senders,
  now: Milliseconds,
) -> List<Instruction> {
  proved require every id, viewer in viewers { viewer.id == id and viewer.is_up_to_date(senders) }
  claim every id: ParticipantId { viewers.has(id) == (old viewers).has(id) }
  claim every id, viewer in viewers {
    viewer.is_up_to_date(senders) and viewer.follows_update((old viewers)[id], senders, now)
  }

  claim terms.are_all_stops(result)
  claim every id: ParticipantId, other: ParticipantId {
    terms.has_stop(result, id, other)
      == (viewers.get(id) is some(viewer) and viewer.has_dropped(other, (old viewers)[id]))
  }

  var stops = List<Instruction>()
  for _, edit viewer in viewers {
    invariant every id, each in viewers {
      if _rest.has(id) {
        identical(each, (old viewers)[id])
      } else {
        each.is_up_to_date(senders) and each.follows_update((old viewers)[id], senders, now)
      }
    }

    invariant every id: ParticipantId, other: ParticipantId {
      terms.has_stop(stops, id, other)
        == (viewers.get(id) is some(each) and each.has_dropped(other, (old viewers)[id]))
    }

    stops.append(viewer.update_budget(senders, now))
  }

  stops
}

// Counts this tick's requests for the stranded, and returns what all the viewers then want.
pub fn tick_viewers(
  edit viewers: Viewers,
  senders: Senders,
  now: Milliseconds,
  interval: Interval,
) -> Demand {
  proved require every _, viewer in viewers { viewer.is_up_to_date(senders) }
  claim every id: ParticipantId { viewers.has(id) == (old viewers).has(id) }
  claim every id, viewer in viewers {
    viewer.is_up_to_date(senders) and viewer.follows_tick((old viewers)[id], senders, now, interval)
  }

  claim every sender: ParticipantId, layer: LayerId {
    result.needed.has((sender, layer))
      == any _, viewer in viewers { viewer.needs(sender, layer, senders) }
  }

  claim every sender: ParticipantId, layer: LayerId {
    result.awaited.has((sender, layer))
      == any _, viewer in viewers { viewer.awaits(sender, layer, senders) }
  }

  claim every pair in result.awaited { result.needed.has(pair) }
  claim every _, viewer in old viewers { viewer.is_heard_in(result, senders) }

  var demand = Demand {}
  for _, edit viewer in viewers {
    invariant every id, each in viewers {
      if _rest.has(id) {
        identical(each, (old viewers)[id])
      } else {
        each.is_up_to_date(senders) and each.follows_tick((old viewers)[id], senders, now, interval)
      }
    }

    invariant every sender: ParticipantId, layer: LayerId {
      demand.needed.has((sender, layer))
        == any id, each in viewers { not _rest.has(id) and each.needs(sender, layer, senders) }
    }

    invariant every sender: ParticipantId, layer: LayerId {
      demand.awaited.has((sender, layer))
        == any id, each in viewers { not _rest.has(id) and each.awaits(sender, layer, senders) }
    }

    invariant every id, each in old viewers { _rest.has(id) or each.is_heard_in(demand, senders) }

    viewer.tick(edit demand, senders, now, interval)
  }

  demand
}

// Brings the viewers up to date after a change to one sender.
pub fn choose_for_viewers_of(
  sender: ParticipantId,
  edit viewers: Viewers,
  senders: Senders,
) -> List<Instruction> {
  proved require every id, viewer in viewers { viewer.id == id }
  proved require every _, viewer in viewers {
    viewer.tiles.has(sender) or viewer.is_up_to_date(senders)
  }

  claim every id: ParticipantId { viewers.has(id) == (old viewers).has(id) }
  claim every id, viewer in viewers {
    viewer.is_up_to_date(senders)
      and viewer.is_rechosen_from((old viewers)[id])
      and viewer.plays_on_from((old viewers)[id], senders)
      and viewer.counts_on_from((old viewers)[id], senders)
  }

  claim terms.are_all_stops(result)
  claim every id: ParticipantId, other: ParticipantId {
    terms.has_stop(result, id, other)
      == (viewers.get(id) is some(viewer) and viewer.has_dropped(other, (old viewers)[id]))
  }

  var stops = List<Instruction>()
  for _, edit viewer in viewers {
    invariant every id, each in viewers {
      if _rest.has(id) {
        identical(each, (old viewers)[id])
      } else {
        each.is_up_to_date(senders)
          and each.is_rechosen_from((old viewers)[id])
          and each.plays_on_from((old viewers)[id], senders)
          and each.counts_on_from((old viewers)[id], senders)
      }
    }

    invariant every id: ParticipantId, other: ParticipantId {
      terms.has_stop(stops, id, other)
        == (viewers.get(id) is some(each) and each.has_dropped(other, (old viewers)[id]))
    }

    if viewer.has_tile(sender) { stops.append(viewer.choose(senders)) }
  }

  stops
}
