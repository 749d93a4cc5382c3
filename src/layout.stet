// Numbers a build's plugs and slots, so that the search can work without comparing names.
import ./bits { Bits, Position }
import ./parts { Label, Slots }
import ./proofs/numbering
import ./pieces { Piece }
import ./proofs/seating

// In both, `piece` is a position in the build, and `index` is one in that part's description.
pub data PlugAt { piece: Position, index: Size, connector: Size }

pub data SlotAt {
  piece: Position,
  index: Position,
  // The piece's slots that can't be in use along with this one, whichever of the two said so.
  rivals: Bits,
  // The slots of a group are all rivals of each other, so the group serves one plug at most. It
  // goes by the number of its first slot.
  group: Size,
}

pub data Layout {
  piece_count: Size,
  // For each piece, those that it never plugs into: itself and later copies of its part. Copies are
  // alike, so any chain of them may as well start with the first, and the search needn't try
  // others.
  barred_hosts: List<Bits> = [],
  plugs: List<PlugAt> = [],
  slots: List<SlotAt> = [],
  // For each connector, the slots that accept it.
  accepting: List<List<Size>> = [],
  // For each connector, the pieces that have such a slot.
  offering: List<Bits> = [],
}

pub fn of(build: [Piece]) -> Layout {
  claim numbering.describes(result, build)

  var connectors = Map<Label, Size>()
  plugs = number_plugs(build, edit connectors)
  slots = number_slots(build)
  var accepting = List.filled(connectors.size, List<Size>())
  var offering = List.filled(connectors.size, bits.empty())
  for number, slot in slots {
    invariant accepting.size == connectors.size and offering.size == connectors.size
    invariant every name, connector in connectors {
      every other: Size {
        accepting[connector].has(other)
          == (other < number and numbering.accepts(build, slots[other], name))
      }
    }

    invariant every connector in 0..accepting.size {
      every other in accepting[connector] {
        other < slots.size and offering[connector].has(slots[other].piece)
      }
    }

    names = build[slot.piece].part.slots[slot.index].accepts
    for at, name in names {
      invariant accepting.size == connectors.size and offering.size == connectors.size
      invariant every known, connector in connectors {
        every other: Size {
          accepting[connector].has(other)
            == ((other < number and numbering.accepts(build, slots[other], known))
              or (other == number and names[..at].has(known)))
        }
      }

      invariant every connector in 0..accepting.size {
        every other in accepting[connector] {
          other < slots.size and offering[connector].has(slots[other].piece)
        }
      }

      if connectors.get(name) is some(connector) {
        accepting[connector].push(number)
        offering[connector].add(slot.piece)
      }
    }
  }

  barred_hosts = List.filled_by(build.size, at => copies_from(build, at))
  prove numbering.bars_only_copies(barred_hosts, build)
  Layout { piece_count: build.size, barred_hosts, plugs, slots, accepting, offering }
}

spec fn are_numbered(connectors: Map<Label, Size>) -> Bool {
  every name, number in connectors {
    number < connectors.size and every other, same in connectors { same != number or other == name }
  }
}

// It also numbers each connector that they need.
fn number_plugs(build: [Piece], edit connectors: Map<Label, Size>) -> List<PlugAt> {
  proved require are_numbered(connectors)

  claim are_numbered(connectors)
  claim numbering.lists_plugs(result, build)
  claim every plug in result {
    connectors.get(build[plug.piece].part.plugs[plug.index].connector) == plug.connector
  }

  var plugs = List<PlugAt>()
  for at, piece in build {
    invariant plugs.all_distinct(one => (one.piece, one.index))

    for index, plug in piece.part.plugs {
      invariant every one in plugs {
        (one.piece < at or (one.piece == at and one.index < index))
          and numbering.is_plug(build, one)
          and connectors.get(build[one.piece].part.plugs[one.index].connector) == one.connector
      }

      invariant every done in 0..at {
        every other in 0..build[done].part.plugs.size { numbering.has_plug(plugs, done, other) }
      }

      invariant every other in 0..index { numbering.has_plug(plugs, at, other) }

      unused = connectors.size
      connector = connectors.get_or_insert(plug.connector, unused)
      plugs.push(PlugAt { piece: at, index, connector })
    }
  }

  plugs
}

fn number_slots(build: [Piece]) -> List<SlotAt> {
  claim numbering.lists_slots(result, build)

  var slots = List<SlotAt>()
  for at, piece in build {
    invariant every one in slots {
      one.piece < at and one.group < slots.size and numbering.is_slot(build, one)
    }

    invariant numbering.groups_only_rivals(slots)

    rivals = rivals_among(piece.part.slots)
    (first, leaders) = (slots.size, group_leaders(rivals))
    for index, own in rivals {
      invariant slots.size == first + index
      invariant every number, one in slots {
        numbering.is_slot(build, one)
          and if number < first {
            one.piece < at and one.group < first
          } else {
            one.piece == at
              and one.index == number - first
              and one.group == first + leaders[one.index]
          }
      }

      invariant every done in 0..at {
        every other in 0..build[done].part.slots.size { numbering.has_slot(slots, done, other) }
      }

      invariant every other in 0..index { numbering.has_slot(slots, at, other) }

      slots.push(SlotAt { piece: at, index, rivals: own, group: first + leaders[index] })
    }
  }

  slots
}

fn copies_from(build: [Piece], first: Size) -> Bits {
  claim every at: Position {
    if result.has(at) {
      first <= at < build.size and build[at].id.part_id == build[first].id.part_id
    }
  }

  var copies = bits.empty()
  for at in first..build.size {
    if build[at].id.part_id == build[first].id.part_id { copies.add(at) }
  }

  copies
}

fn rivals_among(slots: Slots) -> List<Bits> {
  proved require slots.all_distinct(slot => slot.name)

  claim result.size == slots.size
  claim every one in 0..slots.size {
    every other: Position {
      result[one].has(other)
        == (numbering.disables(slots, one, other) or numbering.disables(slots, other, one))
    }
  }

  var indexes = Map<Str, Position>(), rivals = List.filled(slots.size, bits.empty())
  for index, slot in slots {
    invariant every name, known in indexes { known < index and slots[known].name == name }

    indexes[slot.name] = index
  }

  for index, slot in slots {
    for at, name in slot.disables {
      invariant every a in 0..slots.size {
        every b: Position {
          rivals[a].has(b)
            == ((a < index and numbering.disables(slots, a, b))
              or (b < index and numbering.disables(slots, b, a))
              or (a == index and b < slots.size and slot.disables[..at].has(slots[b].name))
              or (b == index and slot.disables[..at].has(slots[a].name)))
        }
      }

      other = indexes.get(name) else panic("a part only disables its own slots")
      rivals[index].add(other)
      rivals[other].add(index)
    }
  }

  rivals
}

// Puts each slot in the first group whose members are all its rivals, and returns the index of each
// one's first member.
fn group_leaders(rivals: [Bits]) -> List<Size> {
  claim result.size == rivals.size and rivals.size <= 64
  claim every one, leader in result {
    leader <= one and every other in 0..one { result[other] != leader or rivals[one].has(other) }
  }

  var leaders = List<Size>(), members = List<Bits>()
  for index, own in rivals {
    invariant leaders.size == index and members.size == index and index <= 64
    invariant every one, first in leaders {
      first <= one
        and members[first].has(one)
        and every other in 0..one { leaders[other] != first or rivals[one].has(other) }
    }

    members.push(bits.empty())
    leader = members.find_where(group => not group.is_empty() and own.has_all(group)) else index
    members[leader].add(index)
    leaders.push(leader)
  }

  leaders
}

// For each piece, its slots that serve a plug.
pub fn Layout.slots_in_use(self, seats: [Size?]) -> List<Bits> {
  claim seating.marks_use(result, self, seats)

  var in_use = List.filled(@piece_count, bits.empty())
  for seat in seats {
    slot = @slots[seat else continue]
    in_use[slot.piece].add(slot.index)
  }

  in_use
}

pub fn SlotAt.is_disabled(self, in_use: [Bits]) -> Bool { @rivals.overlaps(in_use[@piece]) }

pub fn Layout.slots_for(self, plug: Size) -> [Size] { @accepting[@plugs[plug].connector] }
