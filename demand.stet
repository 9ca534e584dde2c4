// What all the viewers together want from the senders.

import ./video { Instruction, LayerId, ParticipantId }

pub data Demand {
  // The layers that someone is getting, has as a target, or is falling back to.
  needed: Set<(ParticipantId, LayerId)> = Set(),
  // The layers whose next keyframe someone is waiting for.
  awaited: Set<(ParticipantId, LayerId)> = Set(),
}

// Whether none of the instructions pauses a layer that's needed.
pub spec fn Demand.allows(self, instructions: [Instruction]) -> Bool {
  every instruction in instructions {
    not (instruction is :pause(which) and @needed.has((which.sender, which.layer)))
  }
}
