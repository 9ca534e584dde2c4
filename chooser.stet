// Chooses which quality of each participant's video a conference server forwards to each viewer.

import ./sender { Sender }
import ./video { Bitrate, Layer, ParticipantId, Problem, Tile }
import ./viewer { Senders, Viewer }

// One call. Each participant is both a sender and a viewer.
pub type Conference { senders: Senders = Map(), viewers: Map<ParticipantId, Viewer> = Map() }

export fn Conference.new() -> Conference { Conference {} }

// Adds a participant, who starts with no camera, no tiles and no bandwidth.
export fn Conference.join(edit self, id: ParticipantId) fails Problem {
  if @viewers.has(id) { fail :already_joined }
  @senders[id] = Sender.new()
  @viewers[id] = Viewer.new(id)
}

// Removes a participant, and gives the bandwidth that their video used to others.
export fn Conference.leave(edit self, id: ParticipantId) fails Problem {
  _ = @viewers.swap_remove(id) else fail :unknown_participant
  @senders.swap_remove(id)
  @choose_for_viewers_of(id)
}

// Says which layers a camera can send, cheapest first, including any that are paused. An empty list
// means that the camera is off.
export fn Conference.report_layers(edit self, sender: ParticipantId, layers: [Layer])
    fails Problem {
  edit found = @senders.get(sender) else fail :unknown_participant
  found.set_layers(layers)
  @choose_for_viewers_of(sender)
}

// Sets a viewer's budget, which is the bandwidth that's available for video.
export fn Conference.report_bandwidth(edit self, viewer: ParticipantId, budget: Bitrate)
    fails Problem {
  edit found = @viewers.get(viewer) else fail :unknown_participant
  found.set_budget(budget, @senders)
}

// Replaces a viewer's tiles. A tile may show someone who hasn't joined yet.
export fn Conference.report_tiles(edit self, viewer: ParticipantId, tiles: [Tile]) fails Problem {
  edit found = @viewers.get(viewer) else fail :unknown_participant
  found.set_tiles(tiles, @senders)
}

// Returns the layer that's been chosen for a viewer from a sender, if there is one.
export fn Conference.target(self, viewer: ParticipantId, sender: ParticipantId) -> Layer? {
  (try @viewers.get(viewer)).targets.get(sender)
}

fn Conference.choose_for_viewers_of(edit self, sender: ParticipantId) {
  for _, edit viewer in @viewers {
    if viewer.has_tile(sender) { viewer.choose(@senders) }
  }
}
