// Terms for claims about the search, which works on a Layout. None of this runs.
//
// A plan is any proper way to seat all of a layout's plugs, whether or not the search would find
// it. The search is proved never to rule one out.
import ../bits { Bits, Position }
import ../layout { Layout, SlotAt }

// A plug's slot, with its number in the layout.
pub data Seat { number: Size, slot: SlotAt }

// It has a seat for each plug.
pub type Plan = List<Seat>

pub spec fn is_among(sets: [Bits], at: Int, position: Position) -> Bool {
  0 <= at < sets.size and sets[at].has(position)
}

pub spec fn is_offered(layout: Layout, connector: Int, seat: Seat) -> Bool {
  seat.number < layout.slots.size
    and layout.slots[seat.number] == seat.slot
    and seat.slot.piece < layout.piece_count
    and 0 <= connector < layout.accepting.size
    and layout.accepting[connector].has(seat.number)
    and is_among(layout.offering, connector, seat.slot.piece)
}

pub spec fn uses_slot(plan: [Seat], piece: Position, index: Position) -> Bool {
  any seat in plan { seat.slot.piece == piece and seat.slot.index == index }
}

pub spec fn spares_rivals(plan: [Seat], slot: SlotAt) -> Bool {
  every seat in plan {
    seat.slot.piece != slot.piece or not slot.rivals.has(seat.slot.index)
  }
}

pub spec fn plugs_into(layout: Layout, plan: [Seat], piece: Position, hosts: Bits) -> Bool {
  any number, plug in layout.plugs {
    plug.piece == piece and number < plan.size and hosts.has(plan[number].slot.piece)
  }
}

pub spec fn is_loop(layout: Layout, plan: [Seat], members: Bits) -> Bool {
  not members.is_empty() and every piece: Position {
    if members.has(piece) { plugs_into(layout, plan, piece, members) }
  }
}

pub spec fn is_plan(layout: Layout, plan: [Seat]) -> Bool {
  plan.size == layout.plugs.size
    and (every number, plug in layout.plugs { is_offered(layout, plug.connector, plan[number]) })
    and plan.all_distinct(seat => seat.slot.group)
    and (every slot in layout.slots {
      not uses_slot(plan, slot.piece, slot.index) or spares_rivals(plan, slot)
    })
    and every members: Bits { not is_loop(layout, plan, members) }
}

// No piece plugs into one of those that `hosts` lists for it.
pub spec fn avoids_hosts(layout: Layout, plan: [Seat], hosts: [Bits]) -> Bool {
  every number, plug in layout.plugs {
    number < plan.size and not is_among(hosts, plug.piece, plan[number].slot.piece)
  }
}

pub spec fn has_plan(layout: Layout) -> Bool {
  any plan: Plan {
    is_plan(layout, plan) and avoids_hosts(layout, plan, layout.barred_hosts)
  }
}
