// The values that pass between the server and the library. None has a `where`, since a value that
// broke one would abort the server.

pub type ParticipantId = u64

// Tells one camera's layers apart. The server chooses it, and an RTP SSRC will do.
pub type LayerId = u32

// In bits per second.
pub type Bitrate = u32

// In pixels.
pub type Height = u32

// One of the versions that a camera sends.
pub data Layer { id: LayerId, height: Height, bitrate: Bitrate }

// A place on a viewer's screen that shows a sender. One with a height of 0 is hidden.
pub data Tile { sender: ParticipantId, height: Height, is_pinned: Bool }

// Why a call was refused. A call that's refused changes nothing.
pub type Problem =
  | unknown_participant
  | already_joined
  // Each layer has to cost more than the one before it, and be at least as tall. None may be free.
  | layers_out_of_order
  | duplicate_layer
