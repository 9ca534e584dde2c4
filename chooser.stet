// Chooses which quality of each participant's video a conference server forwards to each viewer.

// A panic would abort the server, and every call on it. An endless loop would hang it, so each
// export claims that it terminates.
must only panic explicitly

part proofs/tick

import ./all_senders { tick_senders }
import ./all_viewers {
  Viewers, choose_for_viewers_of, switch_viewers, tick_viewers, update_budgets,
}
import ./bandwidth { Bandwidth }
import ./demand { Demand }
import ./sender { Interval, Sender }
import ./targets { Senders, layers_of }
import ./terms
import ./video {
  Bitrate, Instruction, Layer, LayerId, Milliseconds, ParticipantId, Places, Problem, Tile,
}
import ./viewer { Viewer, is_merge_of }

// One call. Each participant is both a sender and a viewer.
pub type Conference {
  keyframe_interval: Interval,
  hold: Milliseconds,
  senders: Senders = Map(),
  viewers: Viewers = Map(),
  // How many times anyone has started or stopped speaking.
  speech_changes: Size = 0,
}
  claim every id, sender in @senders { sender.id == id }
  claim every id, viewer in @viewers { viewer.id == id }
  claim every id: ParticipantId { @senders.has(id) == @viewers.has(id) }
  claim every method except [join, leave] {
    every id: ParticipantId { @has(id) == (old self).has(id) }
  }
  // A call that's refused changes nothing.
  claim every method {
    if fails { identical(self, old self) }
  }
  // **Budget.** Each Viewer keeps within its estimate, and only a report changes that.
  claim every method except [report_bandwidth] {
    every id, viewer in @viewers {
      viewer.bandwidth.estimate == ((old @viewers).get(id)?.bandwidth.estimate else 0)
    }
  }
  // **Steady.** Only an estimate or a tick changes a budget or a trial, and a newcomer starts
  // afresh.
  claim every method except [report_bandwidth, tick] {
    every id, viewer in @viewers {
      viewer.bandwidth == ((old @viewers).get(id)?.bandwidth else Bandwidth.new(@hold))
    }
  }
  claim every _, viewer in @viewers { viewer.bandwidth.hold == @hold }
  claim every method { @hold == old @hold }
  // **Budget**, **Pinned first**, **No wasted budget**, **Video limit** and **No wasted place**
  // hold of the layers that were last reported, and not older ones.
  claim every _, viewer in @viewers { viewer.is_up_to_date(@senders) }
  claim every method except [report_layers] {
    every id, sender in @senders { sender.layers == layers_of(old @senders, id) }
  }
  // **Pinned first.** The tiles and pins are the ones that were last reported.
  claim every method except [report_tiles] {
    every id, viewer in @viewers {
      if (old @viewers).get(id) is some(before) {
        identical(viewer.tiles, before.tiles)
      } else {
        viewer.tiles.is_empty()
      }
    }
  }
  // **Video limit.** It's the one that was last set, and a newcomer has none.
  claim every method except [set_video_limit] {
    every id, viewer in @viewers { viewer.video_limit == (old @viewers).get(id)?.video_limit }
  }
  // **Safe switches.** Without a keyframe, video can only go on as it was, or stop.
  claim every method except [report_keyframe] {
    every viewer: ParticipantId, sender: ParticipantId {
      @forwarded(viewer, sender) is none
        or @forwarded(viewer, sender) == (old self).forwarded(viewer, sender)
    }
  }
  // Video is never stopped without a reason.
  claim every method {
    every id, viewer in @viewers {
      (old @viewers).get(id) is none or viewer.plays_on_from((old @viewers)[id], @senders)
    }
  }
  // **One request.** The interval never changes, and only a tick moves a sender's last request.
  claim every method { @keyframe_interval == old @keyframe_interval }
  claim every method except [tick] {
    every id, sender in @senders {
      sender.last_request_at == (old @senders).get(id)?.last_request_at
    }
  }
  // **No stuck picture.** Without a keyframe, a lost picture stays lost until its video stops.
  claim every method except [report_keyframe] {
    every viewer: ParticipantId, sender: ParticipantId {
      if (old self).has_lost(viewer, sender) {
        @has_lost(viewer, sender) or @forwarded(viewer, sender) is none
      }
    }
  }
  // **Never stranded.** Only a tick adds to a count of requests. It restarts as soon as a call
  // leaves its viewer not stranded, and at no other time.
  claim every method except [tick] {
    every id, viewer in @viewers {
      if (old @viewers).get(id) is some(before) {
        viewer.counts_on_from(before, @senders)
      } else {
        viewer.stranded_for.is_empty()
      }
    }
  }
  // **Pauses.** Only a tick changes what a listed layer was last told.
  claim every method except [tick] {
    every id, sender in @senders {
      every layer in sender.layers {
        sender.paused.get(layer.id) == (old @senders).get(id)?.paused.get(layer.id)
      }
    }
  }
  // **No stuck picture.** Only a tick or a keyframe changes which requests are unanswered.
  claim every method except [tick, report_keyframe] {
    every sender: ParticipantId, layer: LayerId {
      @is_unanswered(sender, layer) == (@has(sender) and (old self).is_unanswered(sender, layer))
    }
  }

spec fn Conference.has(self, id: ParticipantId) -> Bool { @viewers.has(id) }

spec fn Conference.forwards_as(self, before: Conference) -> Bool {
  every viewer: ParticipantId, sender: ParticipantId {
    @forwarded(viewer, sender) == before.forwarded(viewer, sender)
  }
}

spec fn Conference.are_stops_since(self, before: Conference, instructions: [Instruction]) -> Bool {
  terms.are_all_stops(instructions) and @has_stops_since(before, instructions)
}

// Whether there are Stops for just the video that has ended since `before`. A server that carries
// them out then forwards what `forwarded` says.
spec fn Conference.has_stops_since(self, before: Conference, instructions: [Instruction]) -> Bool {
  every viewer: ParticipantId, sender: ParticipantId {
    terms.has_stop(instructions, viewer, sender)
      == (before.forwarded(viewer, sender) is not none and @forwarded(viewer, sender) is none)
  }
}

pub spec fn Conference.bandwidth(self, viewer: ParticipantId) -> Bandwidth? {
  @viewers.get(viewer)?.bandwidth
}

pub spec fn Conference.is_setback(self, viewer: ParticipantId, estimate: Bitrate) -> Bool {
  @viewers.get(viewer) is some(found) and estimate < targets.total_bitrate(found.targets)
}

pub spec fn Conference.viewer(self, id: ParticipantId) -> Viewer? { @viewers.get(id) }

pub spec fn Conference.layers(self, sender: ParticipantId) -> [Layer] {
  layers_of(@senders, sender)
}

// Whether the viewer has reported that they can't decode what they're getting from the sender.
spec fn Conference.has_lost(self, viewer: ParticipantId, sender: ParticipantId) -> Bool {
  @viewers.get(viewer) is some(found) and found.lost_pictures.has(sender)
}

pub spec fn Conference.is_stranded(self, viewer: ParticipantId, sender: ParticipantId) -> Bool {
  @viewers.get(viewer) is some(found) and found.is_stranded_on(sender, @senders)
}

// How many requests have gone to the sender while the viewer stayed stranded, up to 2.
pub spec fn Conference.requests(self, viewer: ParticipantId, sender: ParticipantId) -> Int {
  if @viewers.get(viewer) is some(found) { found.requests(sender) } else { 0 }
}

pub spec fn Conference.is_cheapest(self, sender: ParticipantId, layer: LayerId) -> Bool {
  layers_of(@senders, sender).first()?.id == layer
}

pub spec fn Conference.is_paused(self, sender: ParticipantId, layer: LayerId) -> Bool {
  @senders.get(sender)?.paused.get(layer) == true
}

// Whether this layer's keyframe was requested and hasn't come, and no tick has since found that the
// interval has passed.
pub spec fn Conference.is_unanswered(self, sender: ParticipantId, layer: LayerId) -> Bool {
  @senders.get(sender) is some(found) and found.unanswered.has(layer)
}

pub spec fn Conference.may_ask(self, sender: ParticipantId, now: Milliseconds) -> Bool {
  @senders.get(sender) is some(found) and not found.was_asked_within(now, @keyframe_interval)
}

// Whether this layer is the viewer's target, and they aren't getting it or have lost its picture.
pub spec fn Conference.waits_for(
  self,
  viewer: ParticipantId,
  sender: ParticipantId,
  layer: LayerId,
) -> Bool {
  @has(sender)
    and @target(viewer, sender)?.id == layer
    and (@forwarded(viewer, sender) != layer or @has_lost(viewer, sender))
}

// Whether this layer is the viewer's target, or else the sender's cheapest, and they've stayed
// stranded through two requests.
spec fn Conference.would_take(
  self,
  viewer: ParticipantId,
  sender: ParticipantId,
  layer: LayerId,
) -> Bool {
  @viewers.get(viewer) is some(found) and found.takes(sender, layer, @senders)
}

// Whether anyone is getting this layer, has it as a target, or is falling back to it.
spec fn Conference.is_needed(self, sender: ParticipantId, layer: LayerId) -> Bool {
  any _, viewer in @viewers { viewer.needs(sender, layer, @senders) }
}

// Whether anyone is waiting for this layer's next keyframe.
spec fn Conference.is_awaited(self, sender: ParticipantId, layer: LayerId) -> Bool {
  any _, viewer in @viewers { viewer.awaits(sender, layer, @senders) }
}

// A sender is asked for keyframes at most once in each `keyframe_interval`, and again after it if
// one is still awaited. It's in milliseconds, and should exceed a round trip. 500 suits most calls.
export fn Conference.new(keyframe_interval: Milliseconds) -> Conference {
  claim terminates
  claim result.keyframe_interval == Interval(keyframe_interval) and result.viewers.is_empty()
  claim result.hold == 0

  Conference.with_hold(keyframe_interval, 0)
}

// Like `new`, but once a viewer's estimate has been below the total of their targets, their budget
// only rises when higher estimates have lasted for at least `hold`. It's in milliseconds, and 2,000
// suits most calls. A hold of 0 is the same as none.
export fn Conference.with_hold(keyframe_interval: Milliseconds, hold: Milliseconds) -> Conference {
  claim terminates
  claim result.keyframe_interval == Interval(keyframe_interval) and result.viewers.is_empty()
  claim result.hold == hold

  Conference { keyframe_interval: Interval(keyframe_interval), hold }
}

// Adds a participant, who starts with no camera, no tiles, no bandwidth and no video limit.
export fn Conference.join(edit self, id: ParticipantId) fails Problem {
  claim terminates
  claim succeeds == not (old self).has(id)
  claim every other: ParticipantId { @has(other) == (other == id or (old self).has(other)) }
  claim @forwards_as(old self)

  if @viewers.has(id) { fail :already_joined }
  @senders[id] = Sender.new(id)
  @viewers[id] = Viewer.new(id, @hold)
}

// Removes a participant, and gives the bandwidth that their video used to others.
export fn Conference.leave(edit self, id: ParticipantId) -> List<Instruction> fails Problem {
  claim terminates
  claim succeeds == (old self).has(id)
  claim every other: ParticipantId { @has(other) == (other != id and (old self).has(other)) }
  claim if succeeds { @are_stops_since(old self, result) }

  var leaver = @viewers.swap_remove(id) else fail :unknown_participant
  @senders.swap_remove(id)

  // The prover can do without this, but takes far longer.
  prove every _, viewer in @viewers {
    viewer.tiles.has(id) or every other, _ in viewer.tiles {
      identical(@senders.get(other), (old @senders).get(other))
    }
  }

  prove every _, viewer in @viewers { viewer.tiles.has(id) or viewer.is_up_to_date(@senders) }

  // The server has to stop the video that goes to the leaver too, and closing their tiles gives the
  // Stops for that.
  own = leaver.set_tiles([], @senders)
  prove every viewer: ParticipantId, sender: ParticipantId {
    terms.has_stop(own, viewer, sender)
      == (viewer == id and (old self).forwarded(id, sender) is not none)
  }

  others = choose_for_viewers_of(id, edit @viewers, @senders)

  // Between them, the two lists stop just the video that has ended.
  prove every viewer: ParticipantId, sender: ParticipantId {
    terms.has_stop(own + others, viewer, sender)
      == (terms.has_stop(own, viewer, sender) or terms.has_stop(others, viewer, sender))
  }

  prove every viewer: ParticipantId, sender: ParticipantId {
    terms.has_stop(others, viewer, sender)
      == (viewer != id
        and (old self).forwarded(viewer, sender) is not none
        and @forwarded(viewer, sender) is none)
  }

  own + others
}

// Says which layers a camera can send, cheapest first, including any that are paused. An empty list
// means that the camera is off, and one of more than 64 is refused.
export fn Conference.report_layers(
  edit self,
  sender: ParticipantId,
  layers: [Layer],
) -> List<Instruction> fails Problem {
  claim terminates
  claim succeeds == (@has(sender) and terms.are_acceptable(layers))
  claim if not @has(sender) { fails :unknown_participant }
  claim if @has(sender) and layers.size > 64 { fails :too_many_layers }
  claim if succeeds { @are_stops_since(old self, result) }
  claim if succeeds {
    every id, each in @senders {
      each.layers == if id == sender { layers } else { (old @senders)[id].layers }
    }
  }

  edit found = @senders.get(sender) else fail :unknown_participant
  found.set_layers(layers)
  choose_for_viewers_of(sender, edit @viewers, @senders)
}

// Reports an estimate of the bits per second that are available for a viewer's video. It becomes
// their budget at once, unless it's a rise that the hold delays.
export fn Conference.report_bandwidth(
  edit self,
  viewer: ParticipantId,
  estimate: Bitrate,
) -> List<Instruction> fails Problem {
  claim terminates
  claim succeeds == @has(viewer)
  claim if succeeds { @are_stops_since(old self, result) }
  claim every id, each in @viewers {
    before = (old @viewers)[id]
    if id == viewer {
      each.follows_estimate(before, estimate)
    } else {
      each.bandwidth == before.bandwidth
    }
  }

  edit found = @viewers.get(viewer) else fail :unknown_participant
  found.set_estimate(estimate, @senders)
}

// Replaces a viewer's tiles. A tile may show someone who hasn't joined yet.
export fn Conference.report_tiles(
  edit self,
  viewer: ParticipantId,
  tiles: [Tile],
) -> List<Instruction> fails Problem {
  claim terminates
  claim succeeds == @has(viewer)
  claim if succeeds { @are_stops_since(old self, result) }
  claim every id, each in @viewers {
    if id == viewer {
      is_merge_of(each.tiles, tiles, id)
    } else {
      identical(each.tiles, (old @viewers)[id].tiles)
    }
  }

  edit found = @viewers.get(viewer) else fail :unknown_participant
  found.set_tiles(tiles, @senders)
}

// Limits how many senders a viewer gets video from, or with no value, lifts the limit. It acts at
// once, even with a hold. A limit of 0 means no video.
export fn Conference.set_video_limit(
  edit self,
  viewer: ParticipantId,
  limit: Places?,
) -> List<Instruction> fails Problem {
  claim terminates
  claim succeeds == @has(viewer)
  claim if not @has(viewer) { fails :unknown_participant }
  claim if succeeds { @are_stops_since(old self, result) }
  claim every id, each in @viewers {
    each.video_limit == if id == viewer { limit } else { (old @viewers)[id].video_limit }
  }

  edit found = @viewers.get(viewer) else fail :unknown_participant
  found.set_video_limit(limit, @senders)
}

// Says whether someone is speaking. Repeating the last report changes nothing.
export fn Conference.report_speaking(
  edit self,
  sender: ParticipantId,
  is_speaking: Bool,
) -> List<Instruction> fails Problem {
  claim terminates
  claim succeeds == @has(sender)
  claim if succeeds { @are_stops_since(old self, result) }

  edit found = @senders.get(sender) else fail :unknown_participant
  if found.is_speaking == is_speaking { return [] }

  @speech_changes += 1
  found.set_speaking(is_speaking, @speech_changes)
  choose_for_viewers_of(sender, edit @viewers, @senders)
}

// Reports a keyframe, and switches the viewers who were waiting for it. Call it before forwarding
// the keyframe's first packet.
export fn Conference.report_keyframe(
  edit self,
  sender: ParticipantId,
  layer: LayerId,
) -> List<Instruction> fails Problem {
  claim terminates
  claim succeeds == (@has(sender) and @senders[sender].lists(layer))
  claim every viewer: ParticipantId, other: ParticipantId {
    @target(viewer, other) == (old self).target(viewer, other)
  }

  // **Safe switches.** Each is to this keyframe's layer, for a viewer who would take it.
  claim if succeeds {
    every instruction in result {
      instruction is :switch_to(to)
        and to.sender == sender
        and to.layer == layer
        and (old self).would_take(to.viewer, sender, layer)
        and @forwarded(to.viewer, sender) == layer
    }
  }

  // None is to a layer that's dearer than the viewer's target.
  claim if succeeds {
    every instruction in result {
      if instruction is :switch_to(to) {
        @viewers.get(to.viewer) is some(viewer) and viewer.can_afford(sender, layer, @senders)
      }
    }
  }

  // What's forwarded changes exactly where there's a Switch.
  claim if succeeds {
    every viewer: ParticipantId, other: ParticipantId {
      terms.has_switch(result, viewer, other)
        == (@forwarded(viewer, other) != (old self).forwarded(viewer, other))
    }
  }

  // A keyframe on a paused layer may be the last frame that it sends, so it switches nobody.
  claim if succeeds and @senders[sender].paused.get(layer) == true { result.is_empty() }

  // Unless it's paused, everyone who would take it gets it, and nobody is left waiting.
  claim if succeeds and @senders[sender].paused.get(layer) != true {
    not @is_awaited(sender, layer) and every viewer: ParticipantId {
      if (old self).would_take(viewer, sender, layer) {
        @forwarded(viewer, sender) == layer and not @has_lost(viewer, sender)
      }
    }
  }

  // **Never stranded.** After two requests, the cheapest layer's keyframe is all that it takes.
  claim every viewer: ParticipantId {
    if (old self).requests(viewer, sender) == 2
        and (old self).is_cheapest(sender, layer)
        and not (old self).is_paused(sender, layer) {
      succeeds and not @is_stranded(viewer, sender)
    }
  }

  // **No stuck picture.** It only mends the pictures of those who would take it.
  claim every viewer: ParticipantId, other: ParticipantId {
    if (old self).has_lost(viewer, other) {
      @has_lost(viewer, other) or (other == sender and (old self).would_take(viewer, sender, layer))
    }
  }

  // **No stuck picture.** It answers the request for its own layer, and no other.
  claim if succeeds {
    every id: ParticipantId, other: LayerId {
      @is_unanswered(id, other)
        == ((old self).is_unanswered(id, other) and not (id == sender and other == layer))
    }
  }

  edit found = @senders.get(sender) else fail :unknown_participant
  if not found.has_layer(layer) { fail :unknown_layer }
  if not found.receive_keyframe(layer) { return [] }

  switch_viewers(sender, layer, edit @viewers, @senders)
}

// Passes on a viewer's own request for a keyframe, such as an RTCP PLI, so that it's merged with
// the others. It has no effect if nothing is being forwarded from that sender.
export fn Conference.report_picture_loss(edit self, viewer: ParticipantId, sender: ParticipantId)
    fails Problem {
  claim terminates
  claim succeeds == @has(viewer)
  claim @forwards_as(old self)
  claim if @forwarded(viewer, sender) is not none { @has_lost(viewer, sender) }

  edit found = @viewers.get(viewer) else fail :unknown_participant
  found.lose_picture(sender)
}

// Raises the budgets whose trials have ended, and returns any Stops that follow from that, and then
// the instructions for senders. Call it every few tens of milliseconds, with a steady clock's time
// in milliseconds.
export fn Conference.tick(edit self, now: Milliseconds) -> List<Instruction> {
  claim terminates
  claim every id, viewer in @viewers {
    viewer.bandwidth.follows_tick((old @viewers)[id].bandwidth, now)
  }

  // Only a higher budget changes a viewer's targets, or stops their video.
  claim every id, viewer in @viewers {
    before = (old @viewers)[id]
    viewer.bandwidth.budget > before.bandwidth.budget or viewer.has_same_video_as(before)
  }

  claim @has_stops_since(old self, result) and terms.are_stops_first(result)
  claim every instruction in result { instruction is not :switch_to(_) }

  // **One request.** A sender is asked at most once, and never within the interval of the last
  // time.
  claim every sender: ParticipantId { terms.count_requests(result, sender) <= 1 }
  claim every id, sender in old @senders {
    sender.keeps_interval(@senders[id], result, now, @keyframe_interval)
  }

  // **No stuck picture.** A layer is asked for exactly when it's awaited and the interval has
  // passed.
  claim every id: ParticipantId, layer: LayerId {
    terms.asks_for(result, id, layer)
      == ((old @senders).get(id) is some(sender)
        and sender.lists(layer)
        and @is_awaited(id, layer)
        and not sender.was_asked_within(now, @keyframe_interval))
  }

  // So nobody waits for a picture unless its sender is asked now, or was within the interval.
  claim every viewer: ParticipantId, sender: ParticipantId {
    if @target(viewer, sender) is some(target)
        and (@forwarded(viewer, sender) != target.id or @has_lost(viewer, sender)) {
      terms.asks_for(result, sender, target.id)
        or (old @senders)[sender].was_asked_within(now, @keyframe_interval)
    }
  }

  // **Never stranded.** Each request counts for those who are stranded on its sender, by their
  // new targets. From the second on, it names the cheapest layer, and that isn't paused.
  claim every viewer: ParticipantId, sender: ParticipantId {
    before = (old self).requests(viewer, sender)
    counted = if terms.count_requests(result, sender) > 0 { min(before + 1, 2) } else { before }
    @requests(viewer, sender) == if @is_stranded(viewer, sender) { counted } else { 0 }
  }

  claim every viewer: ParticipantId, sender: ParticipantId, layer: LayerId {
    if @requests(viewer, sender) == 2 and @is_cheapest(sender, layer) {
      not @is_paused(sender, layer)
        and (terms.count_requests(result, sender) == 0 or terms.asks_for(result, sender, layer))
    }
  }

  // **Pauses.** No layer is paused that someone is getting, has as a target, or is falling back to.
  claim every instruction in result {
    if instruction is :pause(which) {
      every _, viewer in @viewers { not viewer.needs(which.sender, which.layer, @senders) }
    }
  }

  // A layer ends up paused exactly when nobody needs it and no keyframe is owed on it. Its sender
  // is told whenever that's a change, and otherwise only to resume a layer whose unanswered request
  // is repeated.
  claim every id, sender in old @senders {
    every layer in sender.layers {
      @senders[id].paused.get(layer.id)
        == not (@is_needed(id, layer.id) or sender.owes_keyframe(layer.id, now, @keyframe_interval))
    }
  }

  claim every id: ParticipantId, layer: LayerId, to_pause: Bool {
    terms.tells(result, id, layer, to_pause)
      == ((old @senders).get(id) is some(sender)
        and (sender.changes_to(@senders[id], layer, to_pause)
          or (not to_pause and sender.unanswered.has(layer) and terms.asks_for(result, id, layer))))
  }

  // **No stuck picture.** A request stays unanswered until its sender may be asked again.
  claim every id: ParticipantId, layer: LayerId {
    @is_unanswered(id, layer)
      == (terms.asks_for(result, id, layer)
        or ((old self).is_unanswered(id, layer) and not (old self).may_ask(id, now)))
  }

  stops = update_budgets(edit @viewers, @senders, now)
  spec updated = self
  demand = tick_viewers(edit @viewers, @senders, now, @keyframe_interval)
  instructions = tick_senders(edit @senders, demand, now, @keyframe_interval)
  proof targets_are_listed(updated)
  proof video_only_stops(old self, updated, self, now)
  proof requests_are_counted(old self, updated, self, demand, instructions, now)
  proof fallbacks_are_not_paused(old self, self, demand)
  proof stops_go_in_front(stops, instructions)
  stops + instructions
}

// Returns the bits per second that a viewer's targets are chosen from, if they're in the call.
export fn Conference.budget(self, viewer: ParticipantId) -> Bitrate? {
  claim terminates
  claim result == if @has(viewer) { @viewers[viewer].bandwidth.budget } else { none }
  claim if @has(viewer) and @hold == 0 { result == @viewers[viewer].bandwidth.estimate }

  @viewers.get(viewer)?.bandwidth.budget
}

// Returns the layer that's been chosen for a viewer from a sender, if there is one.
export fn Conference.target(self, viewer: ParticipantId, sender: ParticipantId) -> Layer? {
  claim terminates
  claim result == if @has(viewer) { @viewers[viewer].targets.get(sender) } else { none }

  (try @viewers.get(viewer)).targets.get(sender)
}

// Returns the layer that the server should be forwarding to a viewer from a sender, if any.
export fn Conference.forwarded(self, viewer: ParticipantId, sender: ParticipantId) -> LayerId? {
  claim terminates
  claim result == if @has(viewer) { @viewers[viewer].forwarded.get(sender) } else { none }

  (try @viewers.get(viewer)).forwarded.get(sender)
}
