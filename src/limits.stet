// How many slots there are, and how many of them a task may pin.

pub const slot_count = 8

// An instruction's fetch and its access can each straddle two blocks, and it would fault forever if
// those four had to share fewer slots. So a task that can fault has only this many blocks pinned.
pub const max_pinned = slot_count - 4
