// The flags in an object's tag. They only describe the current period, and settling clears them.

// The object was made in this period, and nothing that it refers to has been counted.
pub const is_new: u8 = 1

// The fields that the object had at the start of the period are in the log.
pub const is_logged: u8 = 2

// At some point in the period, this new object was linked from a new one, or to a new one.
pub const had_new_parent: u8 = 4
pub const had_new_child: u8 = 8

// These are for the search in cycles.stet.
pub const is_suspect: u8 = 16
pub const is_visited: u8 = 32
pub const is_on_path: u8 = 64
