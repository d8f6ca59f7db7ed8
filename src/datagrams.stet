// What the sensors' socket and the panels' have in common.

// No datagram is larger. If Stet had to drop one, it would write to the log from the pumps' thread.
pub const max_datagram_size = 65_535
