// Terms for claims about the seats that have been found for a layout's plugs. None of this runs.
import ../bits { Bits, Position }
import ../layout { Layout, SlotAt }
import ../rules { SlotState }

pub spec fn is_in_use(layout: Layout, seats: [Size?], piece: Int, index: Int) -> Bool {
  any seat in seats {
    seat is some(slot)
      and slot < layout.slots.size
      and layout.slots[slot].piece == piece
      and layout.slots[slot].index == index
  }
}

pub spec fn marks_use(in_use: [Bits], layout: Layout, seats: [Size?]) -> Bool {
  in_use.size == layout.piece_count and every piece, marked in in_use {
    every index: Position { marked.has(index) == is_in_use(layout, seats, piece, index) }
  }
}

pub spec fn is_disabled(layout: Layout, seats: [Size?], slot: SlotAt) -> Bool {
  any rival: Position {
    slot.rivals.has(rival) and is_in_use(layout, seats, slot.piece, rival)
  }
}

pub spec fn state_of(layout: Layout, seats: [Size?], slot: SlotAt) -> SlotState {
  if is_disabled(layout, seats, slot) {
    :disabled
  } else if is_in_use(layout, seats, slot.piece, slot.index) {
    :taken
  } else {
    :free
  }
}

// The numbers of the slots that accept the plug.
pub spec fn options(layout: Layout, plug: Int) -> [Size] {
  if 0 <= plug < layout.plugs.size and layout.plugs[plug].connector < layout.accepting.size {
    layout.accepting[layout.plugs[plug].connector]
  } else {
    []
  }
}

pub spec fn is_option(
  layout: Layout,
  seats: [Size?],
  plug: Int,
  slot: Int,
  state: SlotState,
) -> Bool {
  0 <= plug < layout.plugs.size
    and 0 <= slot < layout.slots.size
    and layout.slots[slot].piece != layout.plugs[plug].piece
    and state_of(layout, seats, layout.slots[slot]) == state
}

pub spec fn has_option(layout: Layout, seats: [Size?], plug: Int, state: SlotState) -> Bool {
  any slot in options(layout, plug) { is_option(layout, seats, plug, slot, state) }
}

// None of these pieces plugs into any other.
pub spec fn is_closed(layout: Layout, seats: [Size?], group: [Int]) -> Bool {
  every plug, seat in seats {
    if seat is some(slot)
        and plug < layout.plugs.size
        and slot < layout.slots.size
        and group.has(layout.plugs[plug].piece) {
      group.has(layout.slots[slot].piece)
    }
  }
}

pub spec fn hangs_from(layout: Layout, seats: [Size?], start: Int, end: Int) -> Bool {
  every group: List<Int> {
    if is_closed(layout, seats, group) and group.has(start) { group.has(end) }
  }
}

// The slot isn't free, or else putting the plug in it would make a loop.
pub spec fn is_barred(layout: Layout, seats: [Size?], plug: Int, slot: Int) -> Bool {
  0 <= plug < layout.plugs.size
    and 0 <= slot < layout.slots.size
    and (state_of(layout, seats, layout.slots[slot]) is not :free
      or hangs_from(layout, seats, layout.slots[slot].piece, layout.plugs[plug].piece))
}

pub spec fn is_stuck(layout: Layout, seats: [Size?], plug: Int) -> Bool {
  every slot in options(layout, plug) { is_barred(layout, seats, plug, slot) }
}
