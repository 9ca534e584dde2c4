// Takes a tick to each of a call's senders.

import ./demand { Demand }
import ./sender { Interval }
import ./targets { Senders }
import ./terms
import ./video { Instruction, LayerId, Milliseconds, ParticipantId }

// Returns the pauses, resumes and requests that the demand calls for.
pub fn tick_senders(
  edit senders: Senders,
  demand: Demand,
  now: Milliseconds,
  interval: Interval,
) -> List<Instruction> {
  proved require every id, sender in senders { sender.id == id }
  proved require every pair in demand.awaited { demand.needed.has(pair) }
  claim every id: ParticipantId { senders.has(id) == (old senders).has(id) }
  claim every id, sender in senders {
    sender.id == id and sender.layers == (old senders)[id].layers
  }

  claim every id: ParticipantId {
    is_asked =
      (old senders).get(id) is some(before) and before.is_request_due(demand, now, interval)
    terms.count_requests(result, id) == if is_asked { 1 } else { 0 }
  }

  claim every id, before in old senders {
    before.keeps_interval(senders[id], result, now, interval)
  }

  claim every id: ParticipantId, layer: LayerId {
    terms.asks_for(result, id, layer)
      == ((old senders).get(id) is some(before)
        and before.should_ask_for(layer, demand, now, interval))
  }

  claim every id, before in old senders {
    every layer in before.layers {
      senders[id].paused.get(layer.id)
        == not (demand.needed.has((id, layer.id)) or before.owes_keyframe(layer.id, now, interval))
    }
  }

  claim every id: ParticipantId, layer: LayerId, to_pause: Bool {
    terms.tells(result, id, layer, to_pause)
      == ((old senders).get(id) is some(before)
        and (before.changes_to(senders[id], layer, to_pause)
          or (not to_pause and before.should_ask_again_for(layer, demand, now, interval))))
  }

  claim every id, before in old senders {
    before.leaves_unanswered(senders[id], demand, now, interval)
  }

  claim demand.allows(result)
  claim every instruction in result { instruction is not :switch_to(_) | :stop(_) }

  var instructions = List<Instruction>()
  for _, edit sender in senders {
    invariant every id: ParticipantId {
      is_asked = not _rest.has(id)
        and (old senders).get(id) is some(before)
        and before.is_request_due(demand, now, interval)
      terms.count_requests(instructions, id) == if is_asked { 1 } else { 0 }
    }

    invariant every id, before in old senders {
      before.keeps_interval(senders[id], instructions, now, interval)
    }

    invariant every id: ParticipantId, layer: LayerId {
      terms.asks_for(instructions, id, layer)
        == (not _rest.has(id)
          and (old senders).get(id) is some(before)
          and before.should_ask_for(layer, demand, now, interval))
    }

    invariant every id, before in old senders {
      _rest.has(id) or every layer in before.layers {
        senders[id].paused.get(layer.id)
          == not (demand.needed.has((id, layer.id))
            or before.owes_keyframe(layer.id, now, interval))
      }
    }

    invariant every id: ParticipantId, layer: LayerId, to_pause: Bool {
      terms.tells(instructions, id, layer, to_pause)
        == ((old senders).get(id) is some(before)
          and (before.changes_to(senders[id], layer, to_pause)
            or (not to_pause
              and not _rest.has(id)
              and before.should_ask_again_for(layer, demand, now, interval))))
    }

    invariant every id, before in old senders {
      _rest.has(id) or before.leaves_unanswered(senders[id], demand, now, interval)
    }

    invariant demand.allows(instructions)
    invariant every instruction in instructions { instruction is not :switch_to(_) | :stop(_) }

    instructions.append(sender.tick(demand, now, interval))
  }

  instructions
}
