// Why any way of putting a build together gives its layout a plan. None of this runs.
part of placing

proof fn assembly_has_plan(build: [Piece], numbered: Layout, connections: List<Connection>) {
  require rules.has_numbered_copies(build), numbering.describes(numbered, build)
  require rules.assemble(build, connections)

  claim plans.has_plan(numbered)

  copies.can_be_put_in_order(build, connections)
  prove every ordered: List<Connection> {
    if copies.assemble_in_order(build, ordered) { plans.has_plan(numbered) }
  } by {
    ordered_assembly_has_plan(build, numbered, ordered)
  }
}

spec fn joins(build: [Piece], it: Connection, plug: PlugAt, slot: SlotAt) -> Bool {
  names(build, it, plug, slot)
    and numbering.accepts(build, slot, build[plug.piece].part.plugs[plug.index].connector)
}

spec fn are_joined(build: [Piece], connections: [Connection], plug: PlugAt, slot: SlotAt) -> Bool {
  any it in connections { joins(build, it, plug, slot) }
}

// The plan has a seat for each of the first plugs, in the slot that it's connected to.
spec fn follows(build: [Piece], numbered: Layout, connections: [Connection], plan: [Seat]) -> Bool {
  plan.size <= numbered.plugs.size and every at, seat in plan {
    seat.number < numbered.slots.size
      and numbered.slots[seat.number] == seat.slot
      and are_joined(build, connections, numbered.plugs[at], seat.slot)
  }
}

proof fn ordered_assembly_has_plan(build: [Piece], numbered: Layout, connections: [Connection]) {
  require rules.has_numbered_copies(build), numbering.describes(numbered, build)
  require copies.assemble_in_order(build, connections)

  claim plans.has_plan(numbered)

  prove every plug in numbered.plugs {
    any slot in numbered.slots { are_joined(build, connections, plug, slot) }
  } by {
    plug_is_joined(build, numbered, connections, plug)
  }

  plan = numbered.plugs.map(plug => seat_of(build, numbered, connections, plug))
  prove follows(build, numbered, connections, plan)
  prove every i in 0..plan.size {
    every j in 0..i { are_compatible(plan[i].slot, plan[j].slot) }
  } by {
    seats_are_compatible(
      build,
      connections,
      numbered.plugs[i],
      plan[i].slot,
      numbered.plugs[j],
      plan[j].slot,
    )
  }

  compatible_seats_are_proper(build, numbered, plan)
  prove every members: Bits { not plans.is_loop(numbered, plan, members) } by {
    plan_has_no_loop(build, numbered, connections, plan, members)
  }

  plan_keeps_copies_in_order(build, numbered, connections, plan)
}

spec fn seat_of(build: [Piece], numbered: Layout, connections: [Connection], plug: PlugAt) -> Seat {
  number = numbered.slots.find_where(slot => are_joined(build, connections, plug, slot))
    else return Seat {
      number: 0,
      slot: SlotAt { piece: 0, index: 0, rivals: bits.empty(), group: 0 },
    }

  Seat { number, slot: numbered.slots[number] }
}

proof fn plug_is_joined(build: [Piece], numbered: Layout, connections: [Connection], plug: PlugAt) {
  require rules.has_numbered_copies(build), numbering.lists_slots(numbered.slots, build)
  require rules.assemble(build, connections), numbering.is_plug(build, plug)

  claim any slot in numbered.slots { are_joined(build, connections, plug, slot) }

  piece = build[plug.piece]
  named = piece.part.plugs[plug.index]
  it = connections.first_where(one => one.piece == piece.id and one.plug == named.name) else return

  host = build.find_where(
    one => one.id == it.host
      and one.part.slots.any(slot => slot.name == it.slot and slot.accepts.has(named.connector))
  ) else return
  index = build[host].part.slots.find_where(
    slot => slot.name == it.slot and slot.accepts.has(named.connector)
  ) else return
  prove numbering.has_slot(numbered.slots, host, index)
  found = numbered.slots.first_where(slot => slot.piece == host and slot.index == index) else return
  prove joins(build, it, plug, found)
}

spec fn are_compatible(one: SlotAt, other: SlotAt) -> Bool {
  one.piece != other.piece
    or not (one.index == other.index or one.rivals.has(other.index) or other.rivals.has(one.index))
}

proof fn seats_are_compatible(
  build: [Piece],
  connections: [Connection],
  plug: PlugAt,
  slot: SlotAt,
  other_plug: PlugAt,
  other_slot: SlotAt,
) {
  require rules.has_numbered_copies(build), rules.are_proper(build, connections)
  require numbering.is_slot(build, slot), numbering.is_slot(build, other_slot)
  require are_joined(build, connections, plug, slot),
    are_joined(build, connections, other_plug, other_slot)
  require plug.piece != other_plug.piece or plug.index != other_plug.index

  claim are_compatible(slot, other_slot)

  i = connections.find_where(it => joins(build, it, plug, slot)) else return
  j = connections.find_where(it => joins(build, it, other_plug, other_slot)) else return
  prove i != j
  prove rules.disables_none_in_use(build, connections[i], connections)
  prove rules.disables_none_in_use(build, connections[j], connections)
}

proof fn compatible_seats_are_proper(build: [Piece], numbered: Layout, plan: [Seat]) {
  require numbering.lists_slots(numbered.slots, build)
  require every seat in plan {
    seat.number < numbered.slots.size and numbered.slots[seat.number] == seat.slot
  }

  require every i in 0..plan.size {
    every j in 0..i { are_compatible(plan[i].slot, plan[j].slot) }
  }

  claim plan.all_distinct(seat => seat.slot.group)
  claim every slot in numbered.slots {
    not plans.uses_slot(plan, slot.piece, slot.index) or plans.spares_rivals(plan, slot)
  }
}

proof fn plan_has_no_loop(
  build: [Piece],
  numbered: Layout,
  connections: [Connection],
  plan: [Seat],
  members: Bits,
) {
  require rules.has_no_loop(connections), follows(build, numbered, connections, plan)

  claim not plans.is_loop(numbered, plan, members)

  if plans.is_loop(numbered, plan, members) {
    inside = range_list(0, build.size).filter(at => 0 <= at < 64 and members.has(at))
    ids = inside.map(at => id_at(build, at))
    prove every at: Position {
      if members.has(at) {
        at < build.size and inside.has(at) and ids.has(id_at(build, at))
      }
    }

    prove every at in inside {
      any it in connections { it.piece == id_at(build, at) and ids.has(it.host) }
    }
  }
}

spec fn id_at(build: [Piece], at: Int) -> PieceId {
  if 0 <= at < build.size { build[at].id } else { PieceId { part_id: 0, number: 0 } }
}

proof fn plan_keeps_copies_in_order(
  build: [Piece],
  numbered: Layout,
  connections: [Connection],
  plan: [Seat],
) {
  require rules.has_numbered_copies(build), numbering.bars_only_copies(numbered.barred_hosts, build)
  require follows(build, numbered, connections, plan), plan.size == numbered.plugs.size
  require every it in connections {
    it.host != it.piece and not copies.is_later_copy(it.host, it.piece)
  }

  claim plans.avoids_hosts(numbered, plan, numbered.barred_hosts)
}
