// A set of positions under 64, such as some of a part's slots or some of a build's pieces.

pub type Position = Int where 0 <= it < 64

pub type Bits { mask: u64 = 0 }

pub fn empty() -> Bits { Bits {} }

pub fn only(position: Position) -> Bits { Bits { mask: u64(1) << position } }

pub fn Bits.has(self, position: Position) -> Bool { @overlaps(only(position)) }

pub fn Bits.has_all(self, other: Bits) -> Bool { (other.mask & ~@mask) == 0 }

pub fn Bits.overlaps(self, other: Bits) -> Bool { (@mask & other.mask) != 0 }

pub fn Bits.without(self, other: Bits) -> Bits { Bits { mask: @mask & ~other.mask } }

pub fn Bits.size(self) -> Int { @mask.count_ones() }

pub fn Bits.add(edit self, position: Position) { @add_all(only(position)) }

pub fn Bits.add_all(edit self, other: Bits) { @mask |= other.mask }
