// Terms for claims about the seats that have been found for a layout's plugs. None of this runs.
import ./bits { Bits, Position }
import ./layout { Layout, SlotAt }
import ./plans

pub spec fn is_in_use(layout: Layout, seats: [Size?], piece: Int, index: Int) -> Bool {
  any seat in seats {
    seat is some(slot)
      and slot < layout.slots.size
      and layout.slots[slot].piece == piece
      and layout.slots[slot].index == index
  }
}

pub spec fn marks_use(in_use: [Bits], layout: Layout, seats: [Size?]) -> Bool {
  in_use.size == layout.piece_count and every piece, marked in in_use {
    every index: Position { marked.has(index) == is_in_use(layout, seats, piece, index) }
  }
}

pub spec fn is_disabled(layout: Layout, seats: [Size?], slot: SlotAt) -> Bool {
  any rival: Position {
    slot.rivals.has(rival) and is_in_use(layout, seats, slot.piece, rival)
  }
}
