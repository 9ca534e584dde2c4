// The values that pass between the server and the library. None has a `where`, since a value that
// broke one would abort the server.

pub type ParticipantId = u64

// Tells one camera's layers apart. The server chooses it, and an RTP SSRC will do.
pub type LayerId = u32

// In bits per second.
pub type Bitrate = u32

// In pixels.
pub type Height = u32

// One of the versions that a camera sends.
pub data Layer { id: LayerId, height: Height, bitrate: Bitrate }
