// The values that pass between the server and the library. None has a `where`, since a value that
// broke one would abort the server.

pub type ParticipantId = u64

// Tells one camera's layers apart. The server chooses it, and an RTP SSRC will do.
pub type LayerId = u32

// In bits per second.
pub type Bitrate = u32

// In pixels.
pub type Height = u32

pub type Milliseconds = u64

// A number of senders that a viewer may get video from. Each one who has a target fills a place.
pub type Places = u32

// One of the versions that a camera sends. Its height is in pixels, and its bitrate in bits per
// second.
pub data Layer { id: LayerId, height: Height, bitrate: Bitrate }

// An area of a viewer's screen that shows a sender. One with a height of 0 is hidden.
pub data Tile { sender: ParticipantId, height: Height, is_pinned: Bool }

// Something for the server to do. It has to carry out each one, in order.
pub type Instruction =
  // Forward this layer to the viewer in place of any other from its sender, beginning with the
  // keyframe that was just reported.
  | switch_to(Switch)
  // Forward nothing from the sender to the viewer.
  | stop(Stop)
  // Tell the sender to stop sending this layer.
  | pause(SenderLayer)
  // Tell the sender to send this layer. It may be sending it already.
  | resume(SenderLayer)
  // Ask the sender, in one message, for a keyframe on each of these layers.
  | request_keyframe(KeyframeRequest)

pub data Switch { viewer: ParticipantId, sender: ParticipantId, layer: LayerId }
pub data Stop { viewer: ParticipantId, sender: ParticipantId }
pub data SenderLayer { sender: ParticipantId, layer: LayerId }
pub data KeyframeRequest { sender: ParticipantId, layers: List<LayerId> }

// Why a call was refused. A call that's refused changes nothing.
pub type Problem =
  | unknown_participant
  | already_joined
  // Each layer has to cost more than the one before it, and be at least as tall. None may be free.
  | layers_out_of_order
  | duplicate_layer
  | unknown_layer
  // A camera may list at most 64 layers.
  | too_many_layers
