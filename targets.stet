// Chooses a layer for each of one viewer's tiles.

import ./allocation { Share }
import ./sender { Sender }
import ./video { Bitrate, Layer, ParticipantId, Tile }

pub type Senders = Map<ParticipantId, Sender>

// A viewer's tiles, and the layers chosen for them, by sender.
pub type Tiles = Map<ParticipantId, Tile>
pub type Targets = Map<ParticipantId, Layer>

// The layers that a sender last reported. Someone who isn't in the call has none.
pub spec fn layers_of(senders: Senders, id: ParticipantId) -> [Layer] {
  if senders.get(id) is some(sender) { sender.layers } else { [] }
}

// Whether a share is for one of the tiles, and only has layers that its sender has.
spec fn is_for_a_tile(share: Share, tiles: Tiles, senders: Senders) -> Bool {
  tiles.has(share.sender)
    and every layer in share.layers { layers_of(senders, share.sender).has(layer) }
}

pub fn choose_targets(budget: Bitrate, tiles: Tiles, senders: Senders) -> Targets {
  claim result.values().sum(layer => layer.bitrate) <= budget
  claim every id, target in result { tiles.has(id) and layers_of(senders, id).has(target) }

  var shares = List<Share>()
  for id, tile in tiles {
    invariant every share in shares { is_for_a_tile(share, tiles, senders) }

    sender = senders.get(id) else continue
    shares.push(Share {
      sender: id,
      is_pinned: tile.is_pinned,
      priority: sender.priority(),
      layers: sender.layers_for(tile.height),
    })
  }

  allocation.divide(budget, edit shares)
  prove every share in shares { is_for_a_tile(share, tiles, senders) }

  var targets = Targets()
  targets.reserve(shares.size)
  for at, share in shares {
    invariant targets.values().sum(layer => layer.bitrate) <= allocation.total_cost(shares[..at])
    invariant every id, target in targets { tiles.has(id) and layers_of(senders, id).has(target) }

    if share.chosen() is some(layer) { targets[share.sender] = layer }
  }

  targets
}
