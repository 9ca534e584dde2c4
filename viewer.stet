// What one participant is watching, the layers chosen for them, and the layers that they get now.

import ./bandwidth { Bandwidth }
import ./demand { Demand }
import ./sender { Interval }
import ./targets { Senders, Targets, Tiles, choose_targets }
import ./terms
import ./video { Bitrate, Instruction, LayerId, Milliseconds, ParticipantId, Places, Stop, Tile }

// A viewer is *stranded* on a sender while they have a target from them, and get no video, or a
// picture that they've lost, or a layer that's dearer than the target. From the second keyframe
// request on, they *fall back*, and will take the sender's cheapest layer too. Later requests
// change nothing, so the count stops there.
pub type Requests = one | several

pub type Viewer {
  pub readonly id: ParticipantId,
  pub readonly bandwidth: Bandwidth,
  // The most senders that the viewer may have targets from, if there's a limit.
  pub readonly video_limit: Places? = none,
  // One visible tile for each sender, in the order that the viewer listed them.
  pub readonly tiles: Tiles = Map(),
  // The layer that the viewer should get from each sender. It leaves out those who get no share.
  pub readonly targets: Targets = Map(),
  // The layer that the server is forwarding from each sender. It only changes on a keyframe.
  pub readonly forwarded: Map<ParticipantId, LayerId> = Map(),
  // The senders whose forwarded video the viewer can't decode until its next keyframe.
  pub readonly lost_pictures: Set<ParticipantId> = Set(),
  // How many requests have gone to each sender while the viewer has stayed stranded on them.
  pub readonly stranded_for: Map<ParticipantId, Requests> = Map(),
}
  claim every pub method { @id == old @id and @bandwidth.hold == old @bandwidth.hold }
  claim every pub method except [set_tiles] { identical(@tiles, old @tiles) }
  // **Budget.**
  claim @targets.values().sum(layer => layer.bitrate) <= @bandwidth.budget <= @bandwidth.estimate
  claim every pub method except [set_estimate, update_budget] { @bandwidth == old @bandwidth }
  claim every pub method except [set_video_limit] { @video_limit == old @video_limit }
  // **Safe switches.** Without a keyframe, video can only go on as it was, or stop.
  claim every pub method except [receive_keyframe] {
    every sender, layer in @forwarded { (old @forwarded).get(sender) == layer }
  }
  // **No stuck picture.** Without a keyframe, a lost picture stays lost until its video stops.
  claim every pub method except [receive_keyframe] {
    every sender in old @lost_pictures { @lost_pictures.has(sender) or not @forwarded.has(sender) }
  }

pub fn Viewer.new(id: ParticipantId, hold: Milliseconds) -> Viewer {
  Viewer { id, bandwidth: Bandwidth.new(hold) }
}

// Video goes on for as long as there's a target from its sender, and its layer isn't withdrawn.
pub spec fn Viewer.can_play(self, sender: ParticipantId, layer: LayerId, senders: Senders) -> Bool {
  @targets.has(sender) and any each in targets.layers_of(senders, sender) { each.id == layer }
}

// Whether all the video that `before` was getting still plays, if it can.
pub spec fn Viewer.plays_on_from(self, before: Viewer, senders: Senders) -> Bool {
  every sender, layer in before.forwarded {
    @forwarded.has(sender) or not @can_play(sender, layer, senders)
  }
}

// Whether the targets suit the tiles, the budget and the limit, the video that's forwarded may go
// on, and only the stranded have a count, with the senders' layers as they are now.
pub spec fn Viewer.is_up_to_date(self, senders: Senders) -> Bool {
  targets.are_on_offer(@targets, @tiles, senders)
    and terms.is_within(@targets.size, @video_limit)
    and targets.serve_pinned_first(@targets, @bandwidth.budget, @video_limit, @tiles, senders)
    and targets.waste_nothing(@targets, @bandwidth.budget, @video_limit, @tiles, senders)
    and (every sender, layer in @forwarded { @can_play(sender, layer, senders) })
    and every sender, _ in @stranded_for { @is_stranded_on(sender, senders) }
}

pub spec fn Viewer.is_stranded_on(self, sender: ParticipantId, senders: Senders) -> Bool {
  @targets.get(sender) is some(target)
    and (not @forwarded.has(sender)
      or @lost_pictures.has(sender)
      or any layer in targets.layers_of(senders, sender) {
        @forwarded.get(sender) == layer.id and layer.bitrate > target.bitrate
      })
}

// How many requests the viewer has stayed stranded through, up to 2.
pub spec fn Viewer.requests(self, sender: ParticipantId) -> Int {
  match @stranded_for.get(sender) {
    none => 0
    some(:one) => 1
    some(:several) => 2
  }
}

// Whether each count is as it was in `before` if the viewer is stranded, and has restarted if not.
pub spec fn Viewer.counts_on_from(self, before: Viewer, senders: Senders) -> Bool {
  every sender: ParticipantId {
    @stranded_for.get(sender)
      == if @is_stranded_on(sender, senders) { before.stranded_for.get(sender) } else { none }
  }
}

// Whether `merged` has a tile for each sender that `reported` shows to this viewer, which is as
// tall as their tallest, and is pinned if any of theirs is, even a hidden one.
pub spec fn is_merge_of(merged: Tiles, reported: [Tile], viewer: ParticipantId) -> Bool {
  has_tallest_of(merged, reported, viewer)
    and every sender, kept in merged { kept.is_pinned == has_pin(reported, sender) }
}

spec fn has_tallest_of(merged: Tiles, reported: [Tile], viewer: ParticipantId) -> Bool {
  (every tile in reported {
    if tile.height > 0 and tile.sender != viewer {
      merged.get(tile.sender) is some(kept) and kept.height >= tile.height
    }
  })
    and every sender, kept in merged {
      sender != viewer
        and kept.height > 0
        and any tile in reported { tile.sender == sender and tile.height == kept.height }
    }
}

spec fn has_pin(tiles: [Tile], sender: ParticipantId) -> Bool {
  any tile in tiles { tile.sender == sender and tile.is_pinned }
}

// Whether this could be `before` with its targets chosen again, which can only stop video.
pub spec fn Viewer.is_rechosen_from(self, before: Viewer) -> Bool {
  @bandwidth == before.bandwidth and @only_stops_since(before)
}

pub spec fn Viewer.only_stops_since(self, before: Viewer) -> Bool {
  @id == before.id
    and @video_limit == before.video_limit
    and identical(@tiles, before.tiles)
    and (every sender, layer in @forwarded { before.forwarded.get(sender) == layer })
    and every sender in before.lost_pictures {
      @lost_pictures.has(sender) or not @forwarded.has(sender)
    }
}

// Whether this viewer was getting video from the sender in `before`, and isn't now.
pub spec fn Viewer.has_dropped(self, sender: ParticipantId, before: Viewer) -> Bool {
  before.forwarded.has(sender) and not @forwarded.has(sender)
}

// Whether the instructions stop just the video that this viewer has dropped since `before`.
spec fn Viewer.is_told_by(self, instructions: [Instruction], before: Viewer) -> Bool {
  every viewer: ParticipantId, sender: ParticipantId {
    terms.has_stop(instructions, viewer, sender) == (viewer == @id and @has_dropped(sender, before))
  }
}

// Whether this could be `before` after a keyframe, which only affects video that takes it.
pub spec fn Viewer.follows_keyframe(
  self,
  before: Viewer,
  sender: ParticipantId,
  layer: LayerId,
  senders: Senders,
) -> Bool {
  @id == before.id
    and @bandwidth == before.bandwidth
    and @video_limit == before.video_limit
    and identical(@tiles, before.tiles)
    and identical(@targets, before.targets)
    and every other: ParticipantId {
      if other == sender and before.takes(sender, layer, senders) {
        @forwarded.get(other) == layer
          and not @lost_pictures.has(other)
          and not @stranded_for.has(other)
      } else {
        @forwarded.get(other) == before.forwarded.get(other)
          and @lost_pictures.has(other) == before.lost_pictures.has(other)
          and @stranded_for.get(other) == before.stranded_for.get(other)
      }
    }
}

pub fn Viewer.has_tile(self, sender: ParticipantId) -> Bool { @tiles.has(sender) }

// Whether the bandwidth is that of `before` after this estimate, which may be their first setback.
pub spec fn Viewer.follows_estimate(self, before: Viewer, estimate: Bitrate) -> Bool {
  is_setback = estimate < targets.total_bitrate(before.targets)
  @bandwidth.follows_report(before.bandwidth, estimate)
    and @bandwidth.needs_trials
      == (before.bandwidth.needs_trials or (is_setback and @bandwidth.hold > 0))
}

pub fn Viewer.set_estimate(edit self, estimate: Bitrate, senders: Senders) -> List<Instruction> {
  claim @follows_estimate(old self, estimate)
  claim @is_up_to_date(senders) and terms.are_all_stops(result)
  claim @plays_on_from(old self, senders) and @is_told_by(result, old self)
  claim @counts_on_from(old self, senders)

  is_setback = estimate < @targets.values().sum(layer => i128(layer.bitrate))

  // A Viewer has to be within its budget when `choose` is called, and the old targets may not be.
  @targets.clear()
  @bandwidth.report(estimate, is_setback)
  @choose(senders)
}

pub spec fn Viewer.has_same_video_as(self, before: Viewer) -> Bool {
  identical(@targets, before.targets)
    and identical(@forwarded, before.forwarded)
    and identical(@lost_pictures, before.lost_pictures)
}

// Whether this could be `before` once a tick has updated its budget.
pub spec fn Viewer.follows_update(
  self,
  before: Viewer,
  senders: Senders,
  now: Milliseconds,
) -> Bool {
  @bandwidth.follows_tick(before.bandwidth, now)
    and (@bandwidth.budget > before.bandwidth.budget or @has_same_video_as(before))
    and @only_stops_since(before)
    and @plays_on_from(before, senders)
    and @counts_on_from(before, senders)
}

// Begins a tick. If that ends a trial, it chooses the targets from the new budget.
pub fn Viewer.update_budget(edit self, senders: Senders, now: Milliseconds) -> List<Instruction> {
  proved require @is_up_to_date(senders)
  claim @is_up_to_date(senders) and terms.are_all_stops(result)
  claim @follows_update(old self, senders, now) and @is_told_by(result, old self)

  if not @bandwidth.tick(now, has_targets: not @targets.is_empty()) { return [] }

  before = @targets
  stops = @choose(senders)
  if @targets != before { @bandwidth.note_recovery() }
  stops
}

// A sender who is in several tiles is only forwarded once, so those tiles are merged.
pub fn Viewer.set_tiles(edit self, tiles: [Tile], senders: Senders) -> List<Instruction> {
  claim @is_up_to_date(senders) and terms.are_all_stops(result)
  claim @plays_on_from(old self, senders) and @is_told_by(result, old self)
  claim @counts_on_from(old self, senders)
  claim is_merge_of(@tiles, tiles, @id)

  @tiles.clear()
  for at, tile in tiles {
    invariant has_tallest_of(@tiles, tiles[..at], @id)
    invariant every sender, kept in @tiles { not kept.is_pinned or has_pin(tiles, sender) }

    if tile.height == 0 or tile.sender == @id { continue }

    edit merged = @tiles.get_or_insert(tile.sender, tile)
    merged.height = max(merged.height, tile.height)
  }

  // It's the sender who is pinned, so a hidden tile's pin counts too.
  for at, tile in tiles {
    invariant has_tallest_of(@tiles, tiles, @id)
    invariant every sender, kept in @tiles {
      if kept.is_pinned { has_pin(tiles, sender) } else { not has_pin(tiles[..at], sender) }
    }

    if tile.is_pinned and edit @tiles.get(tile.sender) is some(merged) { merged.is_pinned = true }
  }

  @choose(senders)
}

pub fn Viewer.set_video_limit(edit self, limit: Places?, senders: Senders) -> List<Instruction> {
  claim @is_up_to_date(senders) and terms.are_all_stops(result)
  claim @plays_on_from(old self, senders) and @is_told_by(result, old self)
  claim @counts_on_from(old self, senders)
  claim @video_limit == limit

  @video_limit = limit
  @choose(senders)
}

// Chooses the targets afresh, and stops the video that can't go on. Call it whenever a sender in
// one of the tiles changes.
pub fn Viewer.choose(edit self, senders: Senders) -> List<Instruction> {
  claim @is_up_to_date(senders) and terms.are_all_stops(result)
  claim @plays_on_from(old self, senders) and @is_told_by(result, old self)
  claim @counts_on_from(old self, senders)
  claim @is_rechosen_from(old self)

  @targets = choose_targets(@bandwidth.budget, @video_limit, @tiles, senders)

  // Stopping needs no keyframe. Nor can a withdrawn layer be kept until its replacement's keyframe,
  // since a new stream might take its id.
  stopped = @forwarded.filter_map((id, layer) => {
    goes_on = @targets.has(id) and senders.get(id) is some(sender) and sender.has_layer(layer)
    if goes_on { none } else { id }
  })

  prove every id, layer in @forwarded { stopped.has(id) == not @can_play(id, layer, senders) }
  for at, id in stopped {
    invariant every sender: ParticipantId {
      @forwarded.has(sender) == ((old @forwarded).has(sender) and not stopped[..at].has(sender))
    }

    @forwarded.swap_remove(id)
    @lost_pictures.swap_remove(id)
  }

  @restart_counts(senders)
  stopped.map(id => :stop(Stop { viewer: @id, sender: id }))
}

fn Viewer.restart_counts(edit self, senders: Senders) {
  claim @counts_on_from(old self, senders)

  counted = @stranded_for.keys()
  for at, id in counted {
    invariant every sender: ParticipantId {
      @stranded_for.get(sender)
        == if counted[..at].has(sender) and not @is_stranded_on(sender, senders) {
          none
        } else {
          (old @stranded_for).get(sender)
        }
    }

    if not @is_stranded(id, senders) { @stranded_for.swap_remove(id) }
  }
}

fn Viewer.is_stranded(self, sender: ParticipantId, senders: Senders) -> Bool {
  claim result == @is_stranded_on(sender, senders)

  target = @targets.get(sender) else return false
  playing = @forwarded.get(sender) else return true
  @lost_pictures.has(sender)
    or (senders.get(sender) is some(found) and found.costs_more(playing, target.bitrate))
}

pub fn Viewer.lose_picture(edit self, sender: ParticipantId) {
  claim if @forwarded.has(sender) { @lost_pictures.has(sender) }

  if @forwarded.has(sender) { @lost_pictures.add(sender) }
}

// Whether this layer is no dearer than the viewer's target.
pub spec fn Viewer.can_afford(
  self,
  sender: ParticipantId,
  layer: LayerId,
  senders: Senders,
) -> Bool {
  @targets.get(sender) is some(target) and any each in targets.layers_of(senders, sender) {
    each.id == layer and each.bitrate <= target.bitrate
  }
}

// Returns whether the viewer switches to this layer.
pub fn Viewer.receive_keyframe(
  edit self,
  sender: ParticipantId,
  layer: LayerId,
  senders: Senders,
) -> Bool {
  proved require @is_up_to_date(senders)
  claim @follows_keyframe(old self, sender, layer, senders)
  claim @is_up_to_date(senders) and @counts_on_from(old self, senders)
  claim not result or @can_afford(sender, layer, senders)
  claim result == (@forwarded.get(sender) != (old @forwarded).get(sender))

  target = @targets.get(sender) else return false
  is_fallback = @stranded_for.get(sender) == :several and senders.get(sender)?.cheapest() == layer
  if layer != target.id and not is_fallback { return false }

  @stranded_for.swap_remove(sender)
  @lost_pictures.swap_remove(sender)
  @forwarded.put(sender, layer) != layer
}

pub spec fn Viewer.falls_back_to(
  self,
  sender: ParticipantId,
  layer: LayerId,
  senders: Senders,
) -> Bool {
  @requests(sender) == 2 and targets.layers_of(senders, sender).first()?.id == layer
}

// Whether a keyframe of this layer would start the viewer on it.
pub spec fn Viewer.takes(self, sender: ParticipantId, layer: LayerId, senders: Senders) -> Bool {
  @targets.get(sender)?.id == layer or @falls_back_to(sender, layer, senders)
}

pub spec fn Viewer.needs(self, sender: ParticipantId, layer: LayerId, senders: Senders) -> Bool {
  @takes(sender, layer, senders) or @forwarded.get(sender) == layer
}

// Whether the viewer has this layer as a target, and can't watch it until its next keyframe.
spec fn Viewer.awaits_target(self, sender: ParticipantId, layer: LayerId) -> Bool {
  @targets.get(sender)?.id == layer
    and not (@forwarded.get(sender) == layer and not @lost_pictures.has(sender))
}

pub spec fn Viewer.awaits(self, sender: ParticipantId, layer: LayerId, senders: Senders) -> Bool {
  @awaits_target(sender, layer) or @falls_back_to(sender, layer, senders)
}

// Whether the viewer's target is awaited wherever they're stranded.
pub spec fn Viewer.is_heard_in(self, demand: Demand, senders: Senders) -> Bool {
  every sender, target in @targets {
    not @is_stranded_on(sender, senders) or demand.awaited.has((sender, target.id))
  }
}

// What the viewer's count for this sender should be after a tick.
pub spec fn Viewer.requests_after_tick(
  self,
  sender: ParticipantId,
  senders: Senders,
  now: Milliseconds,
  interval: Interval,
) -> Int {
  is_asked = senders.get(sender) is some(found) and not found.was_asked_within(now, interval)
  if is_asked and @is_stranded_on(sender, senders) {
    min(@requests(sender) + 1, 2)
  } else {
    @requests(sender)
  }
}

// Whether this could be `before` after the rest of a tick, which only changes the counts.
pub spec fn Viewer.follows_tick(
  self,
  before: Viewer,
  senders: Senders,
  now: Milliseconds,
  interval: Interval,
) -> Bool {
  identical(self, Viewer { ..before, stranded_for: @stranded_for })
    and every sender: ParticipantId {
      @requests(sender) == before.requests_after_tick(sender, senders, now, interval)
    }
}

// Counts the requests that this tick will make, and adds the viewer's part of the demand. It's one
// pass over the targets, since a second would double the time of a tick.
pub fn Viewer.tick(
  edit self,
  edit demand: Demand,
  senders: Senders,
  now: Milliseconds,
  interval: Interval,
) {
  proved require targets.are_on_offer(@targets, @tiles, senders)
  claim @follows_tick(old self, senders, now, interval)
  claim (old self).is_heard_in(demand, senders)
  claim every sender: ParticipantId, layer: LayerId {
    demand.needed.has((sender, layer))
      == ((old demand).needed.has((sender, layer)) or @needs(sender, layer, senders))
  }

  claim every sender: ParticipantId, layer: LayerId {
    demand.awaited.has((sender, layer))
      == ((old demand).awaited.has((sender, layer)) or @awaits(sender, layer, senders))
  }

  for sender, target in @targets {
    invariant every id: ParticipantId, layer: LayerId {
      demand.needed.has((id, layer))
        == ((old demand).needed.has((id, layer))
          or (not _rest.has(id) and @targets.get(id)?.id == layer))
    }

    invariant every id: ParticipantId, layer: LayerId {
      demand.awaited.has((id, layer))
        == ((old demand).awaited.has((id, layer))
          or (not _rest.has(id) and @awaits_target(id, layer)))
    }

    invariant every id: ParticipantId {
      @requests(id)
        == if _rest.has(id) {
          (old self).requests(id)
        } else {
          (old self).requests_after_tick(id, senders, now, interval)
        }
    }

    demand.needed.add((sender, target.id))
    if @forwarded.get(sender) == target.id and not @lost_pictures.has(sender) { continue }

    // The target is awaited, so its sender will be asked unless it's too soon.
    demand.awaited.add((sender, target.id))
    is_asked = senders.get(sender) is some(found) and not found.is_too_soon(now, interval)
    if is_asked and @is_stranded(sender, senders) {
      @stranded_for[sender] = if @stranded_for.has(sender) { :several } else { :one }
    }
  }

  for sender, playing in @forwarded {
    invariant every id: ParticipantId, layer: LayerId {
      demand.needed.has((id, layer))
        == ((old demand).needed.has((id, layer))
          or @targets.get(id)?.id == layer
          or (not _rest.has(id) and @forwarded.get(id) == layer))
    }

    demand.needed.add((sender, playing))
  }

  @add_fallbacks(edit demand, senders)
}

fn Viewer.add_fallbacks(self, edit demand: Demand, senders: Senders) {
  claim every sender: ParticipantId, layer: LayerId {
    is_added = @falls_back_to(sender, layer, senders)
    demand.needed.has((sender, layer)) == ((old demand).needed.has((sender, layer)) or is_added)
      and demand.awaited.has((sender, layer))
        == ((old demand).awaited.has((sender, layer)) or is_added)
  }

  for sender, requests in @stranded_for {
    invariant every id: ParticipantId, layer: LayerId {
      is_added = not _rest.has(id) and @falls_back_to(id, layer, senders)
      demand.needed.has((id, layer)) == ((old demand).needed.has((id, layer)) or is_added)
        and demand.awaited.has((id, layer)) == ((old demand).awaited.has((id, layer)) or is_added)
    }

    if requests == :several and senders.get(sender)?.cheapest() is some(cheapest) {
      demand.needed.add((sender, cheapest))
      demand.awaited.add((sender, cheapest))
    }
  }
}
