// Seats the plugs that the search left out, wherever there's a slot that they can simply go into.
//
// The search never plugs a piece into a later copy of its part. That costs nothing if every plug
// can be seated, since the copies could trade places. But once some are left out, the copies are no
// longer alike, and a plug could be called `circular` beside a slot that's free and makes no loop.
import ./bits { Bits }
import ./layout { Layout }

pub fn seat(layout: Layout, edit seats: List<Size?>) {
  claim seats.size == (old seats).size
  claim if (old seats).all(seat => seat is not none) { seats == old seats }

  if seats.all(seat => seat is not none) { return }
  var in_use = layout.slots_in_use(seats)
  var feeders = List.filled_by(layout.piece_count, piece => bits.only(piece))
  for number, plug in layout.plugs {
    if seats[number] is some(slot) { link(edit feeders, plug.piece, layout.slots[slot].piece) }
  }

  for number, plug in layout.plugs {
    if seats[number] is not none { continue }
    for candidate in layout.slots_for(number) {
      slot = layout.slots[candidate]
      if feeders[slot.piece].has(plug.piece) { continue }
      if in_use[slot.piece].has(slot.index) or slot.is_disabled(in_use) { continue }
      seats[number] = candidate
      in_use[slot.piece].add(slot.index)
      link(edit feeders, plug.piece, slot.piece)
      break
    }
  }
}

// A piece's feeders are itself, those that it plugs into, those that they plug into, and so on.
fn link(edit feeders: List<Bits>, piece: Size, host: Size) {
  added = feeders[host]
  for edit own in feeders {
    if own.has(piece) { own.add_all(added) }
  }
}
