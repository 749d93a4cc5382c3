// A set of positions under 64, such as some of a part's slots or some of a build's pieces.

pub type Position = Int where 0 <= it < 64

pub type Bits { mask: u64 = 0 }

pub fn empty() -> Bits {
  claim every at: Position { not result.has(at) }

  Bits {}
}

pub fn only(position: Position) -> Bits {
  claim every other: Position { result.has(other) == (other == position) }

  Bits { mask: u64(1) << position }
}

pub fn below(count: Size) -> Bits {
  claim every at: Position { result.has(at) == (at < count) }

  Bits { mask: if count < 64 { (u64(1) << count) - 1 } else { ~u64(0) } }
}

pub fn Bits.has(self, position: Position) -> Bool { ((@mask >> position) & 1) == 1 }

pub fn Bits.is_empty(self) -> Bool {
  claim result == every at: Position { not @has(at) }

  @mask == 0
}

pub fn Bits.has_all(self, other: Bits) -> Bool {
  claim result == every at: Position { @has(at) or not other.has(at) }

  other.without(self).is_empty()
}

pub fn Bits.overlaps(self, other: Bits) -> Bool {
  claim result == any at: Position { @has(at) and other.has(at) }

  not @among(other).is_empty()
}

pub fn Bits.without(self, other: Bits) -> Bits {
  claim every at: Position { result.has(at) == (@has(at) and not other.has(at)) }

  Bits { mask: @mask & ~other.mask }
}

pub fn Bits.except(self, position: Position) -> Bits {
  claim every at: Position { result.has(at) == (@has(at) and at != position) }
  claim if @has(position) { 0 <= result.size() < @size() }

  @without(only(position))
}

pub fn Bits.among(self, other: Bits) -> Bits {
  claim every at: Position { result.has(at) == (@has(at) and other.has(at)) }

  Bits { mask: @mask & other.mask }
}

pub fn Bits.size(self) -> Int { @mask.count_ones() }

pub fn Bits.add(edit self, position: Position) {
  claim every at: Position { @has(at) == ((old self).has(at) or at == position) }

  @add_all(only(position))
}

pub fn Bits.add_all(edit self, other: Bits) {
  claim every at: Position { @has(at) == ((old self).has(at) or other.has(at)) }

  @mask |= other.mask
}
