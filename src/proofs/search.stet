// Why the search misses no plan. None of this runs.
part of search

spec fn obeys(layout: Layout, plan: [Seat], bans: Bans) -> Bool {
  plans.is_plan(layout, plan)
    and plans.avoids_hosts(layout, plan, bans.hosts)
    and every seat in plan {
      not plans.is_among(bans.slots, seat.slot.piece, seat.slot.index)
    }
}

spec fn leave_no_plan(layout: Layout, bans: Bans) -> Bool {
  every plan: Plan { not obeys(layout, plan, bans) }
}

// A plan that obeys `bans` also obeys one of the ways out.
spec fn lose_no_plan(layout: Layout, ways_out: [Bans], bans: Bans) -> Bool {
  every plan: Plan {
    if obeys(layout, plan, bans) {
      any stricter in ways_out { obeys(layout, plan, stricter) }
    }
  }
}

// ## Matching

// The group that the plug sits in, or -1.
spec fn group_under(layout: Layout, seats: [Size?], plug: Int) -> Int {
  if 0 <= plug < seats.size and seats[plug] is some(slot) and slot < layout.slots.size {
    layout.slots[slot].group
  } else {
    -1
  }
}

// Each group's holder sits in it, apart from the one group that may have just been left.
spec fn holders_are_seated(layout: Layout, seats: [Size?], holders: [Size?], left: Int) -> Bool {
  every group, holder in holders {
    if group != left and holder is some(plug) { group_under(layout, seats, plug) == group }
  }
}

spec fn Search.is_consistent(self) -> Bool { holders_are_seated(@layout, @seats, @holders, -1) }

spec fn is_seated(seats: [Size?], plug: Int) -> Bool {
  0 <= plug < seats.size and seats[plug] is not none
}

spec fn is_tried(tried: [Bool], group: Int) -> Bool { 0 <= group < tried.size and tried[group] }

// Its seat, if it has one, is already being asked for, so `seat` won't come to it again.
spec fn is_pinned(layout: Layout, seats: [Size?], tried: [Bool], plug: Int) -> Bool {
  not is_seated(seats, plug) or is_tried(tried, group_under(layout, seats, plug))
}

spec fn is_open_to(layout: Layout, bans: Bans, plug: Int, slot: Int) -> Bool {
  0 <= plug < layout.plugs.size
    and 0 <= slot < layout.slots.size
    and not plans.is_among(bans.hosts, layout.plugs[plug].piece, layout.slots[slot].piece)
    and not plans.is_among(bans.slots, layout.slots[slot].piece, layout.slots[slot].index)
}

spec fn is_ruled_out(layout: Layout, bans: Bans, tried: [Bool], plug: Int, slot: Int) -> Bool {
  not is_open_to(layout, bans, plug, slot) or is_tried(tried, layout.slots[slot].group)
}

// Every slot that the plug could use is in a group that has been tried.
spec fn is_confined(layout: Layout, bans: Bans, tried: [Bool], plug: Int) -> Bool {
  0 <= plug < layout.plugs.size
    and layout.plugs[plug].connector < layout.accepting.size
    and every slot in layout.accepting[layout.plugs[plug].connector] {
      is_ruled_out(layout, bans, tried, plug, slot)
    }
}

// More groups have been tried, and each of those has a holder with nowhere else to go.
spec fn are_dead_ends(
  layout: Layout,
  bans: Bans,
  holders: [Size?],
  earlier: [Bool],
  tried: [Bool],
) -> Bool {
  tried.size == earlier.size and every group in 0..tried.size {
    if earlier[group] {
      tried[group]
    } else {
      not tried[group]
        or (group < holders.size
          and holders[group] is some(holder)
          and is_confined(layout, bans, tried, holder))
    }
  }
}

// The plug and the holders of the tried groups can only go in those groups, and outnumber them.
proof fn too_few_groups(
  layout: Layout,
  bans: Bans,
  seats: [Size?],
  holders: [Size?],
  tried: [Bool],
  plug: Int,
  plan: [Seat],
) {
  require holders_are_seated(layout, seats, holders, -1), not is_seated(seats, plug)
  require is_confined(layout, bans, tried, plug)
  require every group in 0..tried.size {
    if tried[group] {
      group < holders.size
        and holders[group] is some(holder)
        and is_confined(layout, bans, tried, holder)
    }
  }

  claim not obeys(layout, plan, bans)

  if obeys(layout, plan, bans) {
    groups = range_list(0, tried.size).filter(group => is_tried(tried, group))
    crowd = groups.map(group => holder_of(holders, group)) + [plug]
    prove groups.all_distinct(group => group)
    prove every group in groups {
      group_under(layout, seats, holder_of(holders, group)) == group
    }

    prove every one in crowd { is_tried(tried, planned_group(plan, one)) } by {
      stays_confined(layout, bans, tried, one, plan)
    }

    prove every group in 0..tried.size { not is_tried(tried, group) or groups.has(group) }
    pigeonhole(crowd, one => planned_group(plan, one), groups)
  }
}

proof fn stays_confined(layout: Layout, bans: Bans, tried: [Bool], plug: Int, plan: [Seat]) {
  require obeys(layout, plan, bans), is_confined(layout, bans, tried, plug)

  claim is_tried(tried, planned_group(plan, plug))
}

spec fn holder_of(holders: [Size?], group: Int) -> Int {
  if 0 <= group < holders.size and holders[group] is some(plug) { plug } else { -1 }
}

spec fn planned_group(plan: [Seat], plug: Int) -> Int {
  if 0 <= plug < plan.size { plan[plug].slot.group } else { -1 }
}

// ## Loops

// The piece has a plug that none of the fed pieces can take.
spec fn is_starved(layout: Layout, bans: Bans, fed: Bits, piece: Position) -> Bool {
  any plug in layout.plugs {
    plug.piece == piece and every host: Position {
      not (fed.has(host)
        and plans.is_among(layout.offering, plug.connector, host)
        and not plans.is_among(bans.hosts, piece, host))
    }
  }
}

proof fn starved_pieces_loop(layout: Layout, bans: Bans, fed: Bits, starved: Bits, plan: [Seat]) {
  require not starved.is_empty()
  require every piece: Position {
    if starved.has(piece) { is_starved(layout, bans, fed, piece) }
  }

  require every piece: Position {
    piece >= layout.piece_count or starved.has(piece) or fed.has(piece)
  }

  claim not obeys(layout, plan, bans)

  prove if obeys(layout, plan, bans) { plans.is_loop(layout, plan, starved) }
}
