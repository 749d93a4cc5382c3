// Numbers a build's plugs and slots, so that the search can work without comparing names.
import ./bits { Bits, Position }
import ./parts { Label, Slots }
import ./pieces { Piece }

// In both, `piece` is a position in the build, and `index` is one in that part's description.
pub data PlugAt { piece: Position, index: Size, connector: Size }

pub data SlotAt {
  piece: Position,
  index: Position,
  // The piece's slots that can't be in use along with this one, whichever of the two said so.
  rivals: Bits,
  // The slots of a group are all rivals of each other, so the group serves one plug at most. It
  // goes by the number of its first slot.
  group: Size,
}

pub data Layout {
  piece_count: Size,
  // For each piece, those that it never plugs into: itself and later copies of its part. Copies are
  // alike, so any chain of them may as well start with the first, and the search needn't try
  // others.
  barred_hosts: List<Bits> = [],
  plugs: List<PlugAt> = [],
  slots: List<SlotAt> = [],
  // For each connector, the slots that accept it.
  accepting: List<List<Size>> = [],
  // For each connector, the pieces that have such a slot.
  offering: List<Bits> = [],
}

pub fn of(build: [Piece]) -> Layout {
  var layout = Layout { piece_count: build.size }, connectors = Map<Label, Size>()
  for at, piece in build {
    layout.barred_hosts.push(copies_from(build, at))
    for index, plug in piece.part.plugs {
      unused = connectors.size
      connector = connectors.get_or_insert(plug.connector, unused)
      layout.plugs.push(PlugAt { piece: at, index, connector })
    }
  }

  layout.accepting = List.filled(connectors.size, List<Size>())
  layout.offering = List.filled(connectors.size, bits.empty())
  for at, piece in build {
    rivals = rivals_among(piece.part.slots)
    (first, leaders) = (layout.slots.size, group_leaders(rivals))
    for index, slot in piece.part.slots {
      for name in slot.accepts {
        if connectors.get(name) is some(connector) {
          layout.accepting[connector].push(layout.slots.size)
          layout.offering[connector].add(at)
        }
      }

      layout.slots.push(SlotAt {
        piece: at,
        index,
        rivals: rivals[index],
        group: first + leaders[index],
      })
    }
  }

  layout
}

fn copies_from(build: [Piece], first: Size) -> Bits {
  var copies = bits.empty()
  for at in first..build.size {
    if build[at].id.part_id == build[first].id.part_id { copies.add(at) }
  }

  copies
}

fn rivals_among(slots: Slots) -> List<Bits> {
  var indexes = Map<Str, Position>(), rivals = List.filled(slots.size, bits.empty())
  for index, slot in slots { indexes[slot.name] = index }
  for index, slot in slots {
    for name in slot.disables {
      other = indexes.get(name) else panic("a part only disables its own slots")
      rivals[index].add(other)
      rivals[other].add(index)
    }
  }

  rivals
}

// Puts each slot in the first group whose members are all its rivals, and returns the index of each
// one's first member.
fn group_leaders(rivals: [Bits]) -> List<Size> {
  var leaders = List<Size>(), members = List<Bits>()
  for index, own in rivals {
    members.push(bits.empty())
    leader = members.find_where(group => group.size() > 0 and own.has_all(group)) else index
    members[leader].add(index)
    leaders.push(leader)
  }

  leaders
}

// For each piece, its slots that serve a plug.
pub fn Layout.slots_in_use(self, seats: [Size?]) -> List<Bits> {
  var in_use = List.filled(@piece_count, bits.empty())
  for seat in seats {
    slot = @slots[seat else continue]
    in_use[slot.piece].add(slot.index)
  }

  in_use
}

pub fn SlotAt.is_disabled(self, in_use: [Bits]) -> Bool { @rivals.overlaps(in_use[@piece]) }

pub fn Layout.slots_for(self, plug: Size) -> [Size] { @accepting[@plugs[plug].connector] }
