// Seats the plugs that the search left out, wherever there's a slot that they can simply go into.
//
// The search never plugs a piece into a later copy of its part. That costs nothing if every plug
// can be seated, since the copies could trade places. But once some are left out, the copies are no
// longer alike, and a plug could be called `circular` beside a slot that's free and makes no loop.
import ./bits { Bits, Position }
import ./layout { Layout }
import ./proofs/seating

pub fn fill(layout: Layout, edit seats: List<Size?>) {
  proved require seats.size == layout.plugs.size

  claim seats.size == layout.plugs.size
  claim if (old seats).all(seat => seat is not none) { seats == old seats }
  claim every plug, seat in seats { seat is not none or seating.is_stuck(layout, seats, plug) }

  if seats.all(seat => seat is not none) { return }
  var in_use = layout.slots_in_use(seats), feeders = feeders_of(layout, seats)

  // Seating a plug never opens a slot to another, so one pass is enough.
  for number, plug in layout.plugs {
    invariant seating.marks_use(in_use, layout, seats) and are_feeders(feeders, layout, seats)

    if seats[number] is not none { continue }
    found = open_slot(layout, number, in_use, feeders, proof_only(seats)) else continue
    slot = layout.slots[found]
    seats[number] = found
    in_use[slot.piece].add(slot.index)
    prove are_feeders(feeders, layout, seats)
    link(edit feeders, plug.piece, slot.piece)
  }
}

// `seats` is what `in_use` and `feeders` were worked out from.
fn open_slot(
  layout: Layout,
  plug: Size,
  in_use: [Bits],
  feeders: [Bits],
  seats: ProofOnly<List<Size?>>,
) -> Size? {
  proved require seating.marks_use(in_use, layout, seats), are_feeders(feeders, layout, seats)

  claim result is not none or seating.is_stuck(layout, seats, plug)

  options = layout.slots_for(plug)
  for number in options {
    slot = layout.slots[number]
    if feeders[slot.piece].has(layout.plugs[plug].piece) { continue }
    if not in_use[slot.piece].has(slot.index) and not slot.is_disabled(in_use) { return number }
  }

  none
}

// A piece's feeders are itself, those that it plugs into, those that they plug into, and so on.
fn feeders_of(layout: Layout, seats: [Size?]) -> List<Bits> {
  claim are_feeders(result, layout, seats)

  var feeders = List.filled_by(layout.piece_count, piece => bits.only(piece))
  for number, plug in layout.plugs {
    host = layout.slots[seats[number] else continue].piece
    link(edit feeders, plug.piece, host)
  }

  feeders
}

fn link(edit feeders: List<Bits>, piece: Position, host: Position) {
  claim feeders.size == (old feeders).size and host < feeders.size
  claim every at, own in feeders {
    every one: Position {
      own.has(one)
        == ((old feeders)[at].has(one)
          or ((old feeders)[at].has(piece) and (old feeders)[host].has(one)))
    }
  }

  added = feeders[host]
  for edit own in feeders {
    if own.has(piece) { own.add_all(added) }
  }
}

spec fn are_feeders(feeders: [Bits], layout: Layout, seats: [Size?]) -> Bool {
  every piece, own in feeders {
    every feeder: Position {
      if own.has(feeder) { seating.hangs_from(layout, seats, piece, feeder) }
    }
  }
}
