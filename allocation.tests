const camera: [Layer; 3] = [
  Layer { id: 1, height: 180, bitrate: 150 },
  Layer { id: 2, height: 360, bitrate: 500 },
  Layer { id: 3, height: 720, bitrate: 1500 },
]

const dear_camera: [Layer; 1] = [Layer { id: 1, height: 1080, bitrate: 3000 }]

fn pinned(layers: [Layer]) -> Share { Share { sender: 0, is_pinned: true, layers } }
fn unpinned(layers: [Layer]) -> Share { Share { sender: 0, is_pinned: false, layers } }

// Returns the bitrate that each share gets.
fn divided(budget: Bitrate, take shares: List<Share>, limit: Places? = none) -> List<Bitrate> {
  divide(budget, edit shares, limit)
  shares.map(share => share.chosen()?.bitrate else 0)
}

test "a share gets the best layer that fits, to the last bit" {
  expect divided(149, [unpinned(camera)]) == [0]
  expect divided(150, [unpinned(camera)]) == [150]
  expect divided(1499, [unpinned(camera)]) == [500]
  expect divided(1500, [unpinned(camera)]) == [1500]
  expect divided(Bitrate.max_value(), [unpinned(camera)]) == [1500]
}

test "shares rise a step at a time, earliest first" {
  three: List<Share> = [unpinned(camera), unpinned(camera), unpinned(camera)]
  expect divided(300, three) == [150, 150, 0]
  expect divided(799, three) == [150, 150, 150]
  expect divided(800, three) == [500, 150, 150]
  expect divided(1800, three) == [500, 500, 500]
  expect divided(2500, three) == [1500, 500, 500]
}

test "a pinned share takes all that it can use, wherever it's listed" {
  expect divided(1500, [unpinned(camera), pinned(camera)]) == [0, 1500]
  expect divided(1650, [unpinned(camera), pinned(camera)]) == [150, 1500]
}

test "what a pinned share can't use goes to the others" {
  expect divided(1499, [unpinned(camera), pinned(camera)]) == [500, 500]
  expect divided(1500, [unpinned(camera), pinned(dear_camera)]) == [1500, 0]
}

test "pinned shares rise together" {
  expect divided(1700, [pinned(camera), pinned(camera), unpinned(camera)]) == [500, 500, 500]
}

test "a share that can't be served doesn't hold up later ones" {
  expect divided(500, [unpinned(dear_camera), unpinned([]), unpinned(camera)]) == [0, 0, 500]
}

test "the earliest shares get the places, and divide the whole budget" {
  three: List<Share> = [unpinned(camera), unpinned(camera), unpinned(camera)]
  expect divided(2000, three, limit: 0) == [0, 0, 0]
  expect divided(2000, three, limit: 1) == [1500, 0, 0]
  expect divided(2000, three, limit: 2) == [1500, 500, 0]
  expect divided(2000, three, limit: 3) == [500, 500, 500]
}

test "a share that can't be served at its turn fills no place" {
  expect divided(500, [unpinned(dear_camera), unpinned([]), unpinned(camera)], limit: 1)
    == [0, 0, 500]
  shares: List<Share> = [unpinned(camera), unpinned(dear_camera), unpinned(camera)]
  expect divided(3149, shares, limit: 2) == [1500, 0, 1500]
  expect divided(3150, shares, limit: 2) == [150, 3000, 0]
}

test "pinned shares get places first, if they can be served" {
  expect divided(9000, [unpinned(camera), pinned(camera), pinned(camera)], limit: 1) == [0, 1500, 0]
  expect divided(1500, [unpinned(camera), pinned(dear_camera)], limit: 1) == [1500, 0]
}

test "an unpinned share's turn for a place comes after the pinned have all that they can use" {
  shares: List<Share> = [unpinned(dear_camera), unpinned(camera), pinned(camera)]
  expect divided(4499, shares, limit: 2) == [0, 1500, 1500]
  expect divided(4500, shares, limit: 2) == [3000, 0, 1500]
}

expect divided(500, []) == []
