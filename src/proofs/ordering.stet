// Why there's no plan if counting finds no order. None of this runs.
part of ordering

// ## Counting plugs and slots

spec fn is_for(layout: Layout, plug: Int, connector: Int) -> Bool {
  0 <= plug < layout.plugs.size and layout.plugs[plug].connector == connector
}

spec fn is_slot_of(layout: Layout, slot: Int, piece: Int) -> Bool {
  0 <= slot < layout.slots.size and layout.slots[slot].piece == piece
}

spec fn is_in(layout: Layout, waiting: Bits, piece: Position) -> Bool {
  piece < layout.piece_count and not waiting.has(piece)
}

spec fn is_plug_in(layout: Layout, waiting: Bits, plug: Int, connector: Int) -> Bool {
  is_for(layout, plug, connector) and is_in(layout, waiting, layout.plugs[plug].piece)
}

spec fn is_slot_in(layout: Layout, waiting: Bits, slot: Int) -> Bool {
  0 <= slot < layout.slots.size and is_in(layout, waiting, layout.slots[slot].piece)
}

spec fn slots_for(layout: Layout, connector: Int) -> [Size] {
  if 0 <= connector < layout.accepting.size { layout.accepting[connector] } else { [] }
}

spec fn total(layout: Layout, plugs: [Size], connector: Int) -> Int {
  plugs.count(plug => is_for(layout, plug, connector))
}

// These two are one piece's.
spec fn need(layout: Layout, plugs: [Size], piece: Int, connector: Int) -> Int {
  plugs.count(plug => is_for(layout, plug, connector) and layout.plugs[plug].piece == piece)
}

spec fn gift(layout: Layout, piece: Int, connector: Int) -> Int {
  slots_for(layout, connector).count(slot => is_slot_of(layout, slot, piece))
}

// These two are of all the pieces that aren't waiting.
spec fn demand(layout: Layout, plugs: [Size], waiting: Bits, connector: Int) -> Int {
  plugs.count(plug => is_plug_in(layout, waiting, plug, connector))
}

spec fn supply(layout: Layout, waiting: Bits, connector: Int) -> Int {
  slots_for(layout, connector).count(slot => is_slot_in(layout, waiting, slot))
}

proof fn counts_grow(layout: Layout, plugs: [Size], waiting: Bits, piece: Position) {
  require piece < layout.piece_count, waiting.has(piece)

  claim every connector: Int {
    demand(layout, plugs, waiting.except(piece), connector)
      == demand(layout, plugs, waiting, connector) + need(layout, plugs, piece, connector)
  }

  claim every connector: Int {
    supply(layout, waiting.except(piece), connector)
      == supply(layout, waiting, connector) + gift(layout, piece, connector)
  }
}

// ## Orders

spec fn can_go_next(layout: Layout, plugs: [Size], waiting: Bits, piece: Position) -> Bool {
  piece < layout.piece_count
    and waiting.has(piece)
    and every connector in 0..layout.accepting.size {
      demand(layout, plugs, waiting, connector) + need(layout, plugs, piece, connector)
        <= supply(layout, waiting, connector)
    }
}

spec fn can_finish(layout: Layout, plugs: [Size], waiting: Bits) -> Bool {
  decreases waiting.size()

  waiting.is_empty() or any piece: Position {
    can_go_next(layout, plugs, waiting, piece) and can_finish(layout, plugs, waiting.except(piece))
  }
}

// A plan has no loop, so one of the waiting pieces plugs into none of the others.
proof fn plan_can_finish(layout: Layout, plugs: [Size], plan: [Seat], waiting: Bits) {
  require plans.is_plan(layout, plan), plugs.all_distinct(number => number)
  require every piece: Position { piece < layout.piece_count or not waiting.has(piece) }
  require every number, plug in layout.plugs {
    not is_in(layout, waiting, plug.piece) or not waiting.has(plan[number].slot.piece)
  }

  decreases waiting.size()

  claim can_finish(layout, plugs, waiting)

  prove every piece: Position {
    if waiting.has(piece) and not plans.plugs_into(layout, plan, piece, waiting) {
      can_go_next(layout, plugs, waiting, piece)
        and can_finish(layout, plugs, waiting.except(piece))
    }
  } by {
    prove every connector in 0..layout.accepting.size {
      demand(layout, plugs, waiting.except(piece), connector) <= supply(layout, waiting, connector)
    } by {
      each_has_a_slot(layout, plugs, plan, waiting.except(piece), waiting, connector)
    }

    plan_can_finish(layout, plugs, plan, waiting.except(piece))
  }
}

// The pieces that are in afterwards only plug into those that were in before.
proof fn each_has_a_slot(
  layout: Layout,
  plugs: [Size],
  plan: [Seat],
  after: Bits,
  before: Bits,
  connector: Int,
) {
  require plans.is_plan(layout, plan), plugs.all_distinct(number => number)
  require every number, plug in layout.plugs {
    not is_in(layout, after, plug.piece) or not before.has(plan[number].slot.piece)
  }

  claim demand(layout, plugs, after, connector) <= supply(layout, before, connector)

  seated = plugs.filter(plug => is_plug_in(layout, after, plug, connector))
  slots = slots_for(layout, connector).filter(slot => is_slot_in(layout, before, slot))
  prove seated.all_distinct(plug => plug)
  prove every plug in seated { plug < plan.size and slots.has(planned_slot(plan, plug)) }
  pigeonhole(seated, plug => planned_slot(plan, plug), slots)
}

spec fn planned_slot(plan: [Seat], plug: Int) -> Size {
  if 0 <= plug < plan.size { plan[plug].number } else { 0 }
}

// ## The choices that are left out

spec fn lose_no_order(layout: Layout, plugs: [Size], waiting: Bits, choices: [Position]) -> Bool {
  waiting.is_empty()
    or not can_finish(layout, plugs, waiting)
    or any piece in choices { can_finish(layout, plugs, waiting.except(piece)) }
}

spec fn costs_nothing(layout: Layout, plugs: [Size], waiting: Bits, piece: Position) -> Bool {
  piece < layout.piece_count
    and waiting.has(piece)
    and every connector in 0..layout.accepting.size {
      need(layout, plugs, piece, connector) <= gift(layout, piece, connector)
        or total(layout, plugs, connector) <= supply(layout, waiting, connector)
    }
}

proof fn harmless_can_go_first(layout: Layout, plugs: [Size], waiting: Bits, piece: Position) {
  decreases waiting.size()

  claim if costs_nothing(layout, plugs, waiting, piece) and can_finish(layout, plugs, waiting) {
    can_finish(layout, plugs, waiting.except(piece))
  }

  prove every next: Position {
    if next != piece
        and costs_nothing(layout, plugs, waiting, piece)
        and can_go_next(layout, plugs, waiting, next)
        and can_finish(layout, plugs, waiting.except(next)) {
      can_finish(layout, plugs, waiting.except(piece))
    }
  } by {
    counts_grow(layout, plugs, waiting, piece)
    counts_grow(layout, plugs, waiting, next)
    counts_grow(layout, plugs, waiting.except(piece), next)
    prove every connector: Int {
      demand(layout, plugs, waiting.except(piece).except(next), connector)
        <= total(layout, plugs, connector)
    }

    prove can_go_next(layout, plugs, waiting.except(piece), next)
    prove costs_nothing(layout, plugs, waiting.except(next), piece)
    harmless_can_go_first(layout, plugs, waiting.except(next), piece)
    prove waiting.except(next).except(piece) == waiting.except(piece).except(next)
  }
}

spec fn are_alike(layout: Layout, plugs: [Size], one: Position, other: Position) -> Bool {
  one < layout.piece_count
    and other < layout.piece_count
    and every connector in 0..layout.accepting.size {
      need(layout, plugs, one, connector) == need(layout, plugs, other, connector)
        and gift(layout, one, connector) == gift(layout, other, connector)
    }
}

proof fn alike_can_trade(
  layout: Layout,
  plugs: [Size],
  waiting: Bits,
  one: Position,
  other: Position,
) {
  require are_alike(layout, plugs, one, other), waiting.has(one), waiting.has(other)
  require can_finish(layout, plugs, waiting.except(other))
  decreases waiting.size()

  claim can_finish(layout, plugs, waiting.except(one))

  if one == other { return }
  counts_grow(layout, plugs, waiting, one)
  counts_grow(layout, plugs, waiting, other)
  prove every next: Position {
    if can_go_next(layout, plugs, waiting.except(other), next)
        and can_finish(layout, plugs, waiting.except(other).except(next)) {
      can_finish(layout, plugs, waiting.except(one))
    }
  } by {
    prove waiting.except(other).except(next) == waiting.except(next).except(other)
    if next == one {
      prove can_go_next(layout, plugs, waiting.except(one), other)
    } else {
      prove can_go_next(layout, plugs, waiting.except(one), next)
      alike_can_trade(layout, plugs, waiting.except(next), one, other)
      prove waiting.except(next).except(one) == waiting.except(one).except(next)
    }
  }
}

proof fn one_of_each_will_do(layout: Layout, plugs: [Size], waiting: Bits, choices: [Position]) {
  require every it in choices { waiting.has(it) }

  claim if every other: Position {
    if can_go_next(layout, plugs, waiting, other) {
      any it in choices { are_alike(layout, plugs, it, other) }
    }
  } {
    lose_no_order(layout, plugs, waiting, choices)
  }

  prove every other: Position {
    every it in choices {
      if waiting.has(other)
          and are_alike(layout, plugs, it, other)
          and can_finish(layout, plugs, waiting.except(other)) {
        can_finish(layout, plugs, waiting.except(it))
      }
    }
  } by {
    alike_can_trade(layout, plugs, waiting, it, other)
  }
}

// ## What the search keeps

spec fn have_sizes(layout: Layout, tallies: [Tally]) -> Bool {
  tallies.size == layout.piece_count and every tally in tallies {
    tally.needs.size == layout.accepting.size and tally.gives.size == layout.accepting.size
  }
}

spec fn are_tallies(layout: Layout, plugs: [Size], tallies: [Tally]) -> Bool {
  have_sizes(layout, tallies) and every piece, tally in tallies {
    every connector in 0..layout.accepting.size {
      tally.needs[connector] == need(layout, plugs, piece, connector)
        and tally.gives[connector] == gift(layout, piece, connector)
    }
  }
}

spec fn Count.is_right(self) -> Bool { are_tallies(@layout, @plugs, @tallies) }

spec fn Count.are_dead_ends(self, sets: Set<Bits>) -> Bool {
  every waiting in sets { not can_finish(@layout, @plugs, waiting) }
}

spec fn Count.is_at(self, stage: Stage) -> Bool {
  stage.spare.size == @layout.accepting.size
    and stage.unmet.size == @layout.accepting.size
    and every connector in 0..@layout.accepting.size {
      met = demand(@layout, @plugs, stage.waiting, connector)
      stage.spare[connector] == supply(@layout, stage.waiting, connector) - met
        and stage.unmet[connector] == total(@layout, @plugs, connector) - met
    }
}
