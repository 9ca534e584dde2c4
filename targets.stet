// Chooses a layer for each of one viewer's tiles.

import ./allocation { Share }
import ./sender { Sender }
import ./terms
import ./video { Bitrate, Height, Layer, ParticipantId, Places, Tile }

pub type Senders = Map<ParticipantId, Sender>

// A viewer's tiles, and the layers chosen for them, by sender.
pub type Tiles = Map<ParticipantId, Tile>
pub type Targets = Map<ParticipantId, Layer>

// The layers that a sender last reported. Someone who isn't in the call has none.
pub spec fn layers_of(senders: Senders, id: ParticipantId) -> [Layer] {
  if senders.get(id) is some(sender) { sender.layers } else { [] }
}

// Whether each target is one of its sender's layers, and there's a tile that can use it.
pub spec fn are_on_offer(targets: Targets, tiles: Tiles, senders: Senders) -> Bool {
  every id, target in targets {
    layers = layers_of(senders, id)
    tiles.get(id) is some(tile)
      and layers.has(target)
      and terms.can_use(tile.height, target, layers)
  }
}

// **Pinned first.** Whether no pinned tile could have a better layer, even with all the bandwidth
// and places that the unpinned tiles were given.
pub spec fn serve_pinned_first(
  targets: Targets,
  budget: Bitrate,
  limit: Places?,
  tiles: Tiles,
  senders: Senders,
) -> Bool {
  spare = budget - pinned_bitrate(targets, tiles)
  every id, tile in tiles {
    not tile.is_pinned
      or (not targets.has(id) and terms.is_full(pinned_count(targets, tiles), limit))
      or cannot_rise(tile.height, targets.get(id)?.bitrate else 0, spare, layers_of(senders, id))
  }
}

// **No wasted budget** and **No wasted place.** Whether no tile could have a better layer with
// what's left of the bandwidth and places.
pub spec fn waste_nothing(
  targets: Targets,
  budget: Bitrate,
  limit: Places?,
  tiles: Tiles,
  senders: Senders,
) -> Bool {
  spare = budget - total_bitrate(targets)
  every id, tile in tiles {
    (not targets.has(id) and terms.is_full(targets.size, limit))
      or cannot_rise(tile.height, targets.get(id)?.bitrate else 0, spare, layers_of(senders, id))
  }
}

pub spec fn total_bitrate(targets: Targets) -> Int { targets.values().sum(layer => layer.bitrate) }

spec fn pinned_bitrate(targets: Targets, tiles: Tiles) -> Int {
  targets.entry_list()
    .sum(entry => if tiles.get(entry.key)?.is_pinned == true { entry.value.bitrate } else { 0 })
}

spec fn pinned_count(targets: Targets, tiles: Tiles) -> Int {
  targets.entry_list().count(entry => tiles.get(entry.key)?.is_pinned == true)
}

// Whether a tile that has `bitrate` would need more than `spare` for any dearer layer that it can
// use.
spec fn cannot_rise(tile_height: Height, bitrate: Int, spare: Int, layers: [Layer]) -> Bool {
  every layer in layers {
    not (terms.can_use(tile_height, layer, layers) and bitrate < layer.bitrate <= bitrate + spare)
  }
}

pub fn choose_targets(budget: Bitrate, limit: Places?, tiles: Tiles, senders: Senders) -> Targets {
  claim total_bitrate(result) <= budget
  claim terms.is_within(result.size, limit)
  claim are_on_offer(result, tiles, senders)
  claim serve_pinned_first(result, budget, limit, tiles, senders)
  claim waste_nothing(result, budget, limit, tiles, senders)

  var shares = shares_for(tiles, senders)
  allocation.divide(budget, edit shares, limit)
  prove every share in shares { is_for_a_tile(share, tiles, senders) }
  prove every id, _ in tiles {
    not senders.has(id) or any share in shares { share.sender == id }
  }

  proof stuck_shares_cannot_rise(shares, budget - allocation.pinned_cost(shares), tiles, senders)
  proof stuck_shares_cannot_rise(shares, budget - allocation.total_cost(shares), tiles, senders)
  targets_of(shares, proof_only(tiles))
}

// Returns a share for each tile whose sender is in the call.
fn shares_for(tiles: Tiles, senders: Senders) -> List<Share> {
  claim every share in result { share.level == 0 and is_for_a_tile(share, tiles, senders) }
  claim every id, _ in tiles {
    not senders.has(id) or any share in result { share.sender == id }
  }

  claim result.all_distinct(share => share.sender)

  var shares = List<Share>()
  for id, tile in tiles {
    invariant every share in shares {
      is_for_a_tile(share, tiles, senders) and not _rest.has(share.sender)
    }

    sender = senders.get(id) else continue
    shares.push(Share {
      sender: id,
      is_pinned: tile.is_pinned,
      priority: sender.priority(),
      layers: sender.layers_for(tile.height),
    })
  }

  shares
}

// Returns the layer that each share has reached.
fn targets_of(shares: [Share], tiles: ProofOnly<Tiles>) -> Targets {
  proved require shares.all_distinct(share => share.sender)
  proved require every share in shares { tiles.get(share.sender)?.is_pinned == share.is_pinned }
  claim are_targets_of(result, shares, tiles)

  var targets = Targets()
  targets.reserve(shares.size)
  for at, share in shares {
    invariant are_targets_of(targets, shares[..at], tiles)

    if share.chosen() is some(layer) { targets[share.sender] = layer }
  }

  targets
}

// Whether a share stands for one of the tiles, with its pin and the layers that it can use.
spec fn is_for_a_tile(share: Share, tiles: Tiles, senders: Senders) -> Bool {
  tiles.get(share.sender) is some(tile)
    and share.is_pinned == tile.is_pinned
    and terms.are_usable(share.layers, tile.height, layers_of(senders, share.sender))
}

// Whether the targets are just the layers that the shares have reached, and cost and fill as much.
spec fn are_targets_of(targets: Targets, shares: [Share], tiles: Tiles) -> Bool {
  (every share in shares {
    targets.get(share.sender) == share.layers.get(share.level - 1)
  })
    and (every id, _ in targets {
      any share in shares { share.sender == id }
    })
    and total_bitrate(targets) == allocation.total_cost(shares)
    and pinned_bitrate(targets, tiles) == allocation.pinned_cost(shares)
    and targets.size == allocation.total_places(shares)
    and pinned_count(targets, tiles) == allocation.pinned_places(shares)
}

// A share that can't afford its next layer can't afford a later one either.
proof fn stuck_shares_cannot_rise(shares: [Share], spare: Int, tiles: Tiles, senders: Senders) {
  require every share in shares { is_for_a_tile(share, tiles, senders) }
  claim every share in shares {
    height = tiles[share.sender].height
    layers = layers_of(senders, share.sender)
    not share.is_stuck(spare) or cannot_rise(height, share.cost(), spare, layers)
  }
}
