// What all the viewers together want from the senders.

import ./video { LayerId, ParticipantId }

pub data Demand {
  // The layers that someone is getting, or has as a target.
  needed: Set<(ParticipantId, LayerId)> = Set(),
  // The layers whose next keyframe someone is waiting for.
  awaited: Set<(ParticipantId, LayerId)> = Set(),
}
