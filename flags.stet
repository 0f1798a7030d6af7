// The flags in an object's tag. They only describe the current period, and settling clears them.

// The object was made in this period, and nothing that it refers to has been counted.
pub const is_new: u8 = 1

// The fields that the object had at the start of the period are in the log.
pub const is_logged: u8 = 2
