// Why what's true of the numbered seats is true of the connections that they're described as. None
// of this runs.
part of placing

spec fn names(build: [Piece], it: Connection, plug: PlugAt, slot: SlotAt) -> Bool {
  numbering.is_plug(build, plug)
    and slot.piece < build.size
    and slot.index < build[slot.piece].part.slots.size
    and it.piece == build[plug.piece].id
    and it.plug == build[plug.piece].part.plugs[plug.index].name
    and it.host == build[slot.piece].id
    and it.slot == build[slot.piece].part.slots[slot.index].name
}

spec fn names_slot(build: [Piece], it: DisabledSlot, slot: SlotAt) -> Bool {
  slot.piece < build.size
    and slot.index < build[slot.piece].part.slots.size
    and it.host == build[slot.piece].id
    and it.slot == build[slot.piece].part.slots[slot.index].name
}

spec fn names_seat(
  build: [Piece],
  numbered: Layout,
  seats: [Size?],
  it: Connection,
  plug: Int,
) -> Bool {
  0 <= plug < seats.size
    and plug < numbered.plugs.size
    and seats[plug] is some(slot)
    and slot < numbered.slots.size
    and names(build, it, numbered.plugs[plug], numbered.slots[slot])
}

// There's a connection for each seat, and no others.
spec fn name_seats(
  build: [Piece],
  numbered: Layout,
  seats: [Size?],
  connections: [Connection],
) -> Bool {
  (every it in connections {
    any plug in 0..seats.size { names_seat(build, numbered, seats, it, plug) }
  })
    and every plug, seat in seats {
      seat is none or any it in connections { names_seat(build, numbered, seats, it, plug) }
    }
}

// Each slot is in use, or disabled, in the connections just as it is in the seats.
spec fn agree_on_slots(
  build: [Piece],
  numbered: Layout,
  seats: [Size?],
  connections: [Connection],
) -> Bool {
  every slot in numbered.slots {
    numbering.is_slot(build, slot)
      and rules.is_in_use(build[slot.piece], build[slot.piece].part.slots[slot.index], connections)
        == seating.is_in_use(numbered, seats, slot.piece, slot.index)
      and rules.is_disabled(
        build[slot.piece],
        build[slot.piece].part.slots[slot.index],
        connections,
      ) == seating.is_disabled(numbered, seats, slot)
  }
}

proof fn named_slots_agree(
  build: [Piece],
  numbered: Layout,
  seats: [Size?],
  connections: [Connection],
) {
  require rules.has_numbered_copies(build), numbering.lists_slots(numbered.slots, build)
  require name_seats(build, numbered, seats, connections)

  claim agree_on_slots(build, numbered, seats, connections)

  prove every at, host in build {
    every index, slot in host.part.slots {
      rules.is_in_use(host, slot, connections) == seating.is_in_use(numbered, seats, at, index)
    }
  }
}

proof fn options_agree(
  build: [Piece],
  numbered: Layout,
  seats: [Size?],
  connections: [Connection],
  plug: Size,
  left: Unplaced,
) {
  require rules.has_numbered_copies(build), numbering.lists_slots(numbered.slots, build)
  require name_seats(build, numbered, seats, connections),
    agree_on_slots(build, numbered, seats, connections)
  require plug < numbered.plugs.size,
    numbering.offers_what_fits(numbered, build, numbered.plugs[plug])
  require seating.is_stuck(numbered, seats, plug)
  require left.piece == build[numbered.plugs[plug].piece].id
  require left.connector
    == build[numbered.plugs[plug].piece].part.plugs[numbered.plugs[plug].index].connector

  claim every state: rules.SlotState {
    rules.has_option(build, left, connections, state)
      == seating.has_option(numbered, seats, plug, state)
  }

  claim rules.free_options_loop(build, left, connections)

  prove every slot in numbered.slots {
    rules.state_of(build[slot.piece], build[slot.piece].part.slots[slot.index], connections)
      == seating.state_of(numbered, seats, slot)
  }

  prove every at, host in build {
    every index, slot in host.part.slots {
      if slot.accepts.has(left.connector) {
        numbering.has_slot(numbered.slots, at, index)
          and any number in seating.options(numbered, plug) {
            number < numbered.slots.size
              and numbered.slots[number].piece == at
              and numbered.slots[number].index == index
          }
      }
    }
  }

  prove every at, host in build {
    if seating.hangs_from(numbered, seats, at, numbered.plugs[plug].piece) {
      rules.hangs_from(host.id, left.piece, connections)
    }
  } by {
    hanging_agrees(build, numbered, seats, connections, at, numbered.plugs[plug].piece)
  }
}

proof fn hanging_agrees(
  build: [Piece],
  numbered: Layout,
  seats: [Size?],
  connections: [Connection],
  start: Int,
  end: Int,
) {
  require name_seats(build, numbered, seats, connections),
    seating.hangs_from(numbered, seats, start, end)
  require 0 <= start < build.size, 0 <= end < build.size

  claim rules.hangs_from(build[start].id, build[end].id, connections)

  prove every group: List<PieceId> {
    if group.has(build[start].id)
        and connections.all(it => not group.has(it.piece) or group.has(it.host)) {
      group.has(build[end].id)
    }
  } by {
    positions = range_list(0, build.size).filter(at => group.has(id_at(build, at)))
    prove every at in 0..build.size { positions.has(at) == group.has(build[at].id) }
    prove seating.is_closed(numbered, seats, positions)
  }
}
