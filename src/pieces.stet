// What a build is made of.

pub const max_pieces = 64

// A part's id appears once for each copy of it.
pub type PartIds = List<Int> where it.size <= max_pieces
