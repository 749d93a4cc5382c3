// Places a build's pieces, and says what went where in the words of their descriptions.
import json { Json }
import ./attempts
import ./bits { Bits, Position }
import ./budget
import ./proofs/copies
import ./layout { Layout, PlugAt, SlotAt }
import ./proofs/numbering
import ./parts { Label }
import ./pieces { Piece, PieceId }
import ./proofs/plans { Seat }
import ./rules
import ./proofs/seating
import ./shortfalls { Obstacle, Unplaced }

part proofs/placing, proofs/describing

// A piece's plug is in a slot of its host.
pub data Connection is Json { piece: PieceId, plug: Label, host: PieceId, slot: Label }

pub data DisabledSlot is Json { host: PieceId, slot: Label }

pub data Placement {
  connections: List<Connection> = [],
  unplaced: List<Unplaced> = [],
  disabled: List<DisabledSlot> = [],
}

pub fn place(build: [Piece], steps: Int = budget.max_steps) -> Placement {
  proved require rules.has_numbered_copies(build)

  claim if succeeds and rules.can_be_assembled(build) { result.unplaced.is_empty() }
  claim if succeeds {
    rules.are_the_disabled(build, result.disabled, result.connections)
  }

  claim if succeeds {
    every left in result.unplaced { rules.has_right_reason(build, left, result.connections) }
  }

  numbered = layout.of(build)
  prove every connections: List<Connection> {
    if rules.assemble(build, connections) { plans.has_plan(numbered) }
  } by {
    assembly_has_plan(build, numbered, connections)
  }

  describe(build, numbered, attempts.seat_build(build, numbered, steps))
}

fn describe(build: [Piece], numbered: Layout, seats: [Size?]) -> Placement {
  proved require rules.has_numbered_copies(build), numbering.describes(numbered, build)
  proved require seats.size == numbered.plugs.size
  proved require every plug, seat in seats {
    seat is not none or seating.is_stuck(numbered, seats, plug)
  }

  claim every left in result.unplaced { rules.has_right_reason(build, left, result.connections) }
  claim if seats.all(seat => seat is not none) { result.unplaced.is_empty() }
  claim rules.are_the_disabled(build, result.disabled, result.connections)

  in_use = numbered.slots_in_use(seats)
  connections = connections_of(build, numbered, seats)
  proof named_slots_agree(build, numbered, seats, connections)
  disabled = disabled_slots(build, numbered, in_use)
  prove every slot in numbered.slots {
    slot.is_disabled(in_use) == seating.is_disabled(numbered, seats, slot)
  }

  prove every at, host in build {
    every index in 0..host.part.slots.size { numbering.has_slot(numbered.slots, at, index) }
  }

  prove rules.are_the_disabled(build, disabled, connections)

  var unplaced = List<Unplaced>()
  for number, at in numbered.plugs {
    invariant every left in unplaced { rules.has_right_reason(build, left, connections) }

    if seats[number] is not none { continue }
    piece = build[at.piece]
    plug = piece.part.plugs[at.index]
    reason = obstacle(numbered, number, in_use, proof_only(seats))
    left = Unplaced { piece: piece.id, plug: plug.name, connector: plug.connector, reason }
    proof options_agree(build, numbered, seats, connections, number, left)
    unplaced.push(left)
  }

  Placement { connections, unplaced, disabled }
}

fn connections_of(build: [Piece], numbered: Layout, seats: [Size?]) -> List<Connection> {
  claim name_seats(build, numbered, seats, result)

  var connections = List<Connection>()
  for number, seat in seats {
    invariant every plug in 0..number {
      seats[plug] is none or any it in connections { names_seat(build, numbered, seats, it, plug) }
    }

    (at, slot) = (numbered.plugs[number], numbered.slots[seat else continue])
    piece = build[at.piece]
    host = build[slot.piece]
    connection = Connection {
      piece: piece.id,
      plug: piece.part.plugs[at.index].name,
      host: host.id,
      slot: host.part.slots[slot.index].name,
    }

    connections.push(connection)
  }

  connections
}

fn disabled_slots(build: [Piece], numbered: Layout, in_use: [Bits]) -> List<DisabledSlot> {
  proved require every slot in numbered.slots { slot.piece < in_use.size }

  claim every it in result {
    any slot in numbered.slots { slot.is_disabled(in_use) and names_slot(build, it, slot) }
  }

  claim every slot in numbered.slots {
    not slot.is_disabled(in_use) or any it in result { names_slot(build, it, slot) }
  }

  var disabled = List<DisabledSlot>()
  for slot in numbered.slots {
    if not slot.is_disabled(in_use) { continue }
    host = build[slot.piece]
    disabled.push(DisabledSlot { host: host.id, slot: host.part.slots[slot.index].name })
  }

  disabled
}

// `seats` is what `in_use` was worked out from.
fn obstacle(
  numbered: Layout,
  plug: Size,
  in_use: [Bits],
  seats: ProofOnly<List<Size?>>,
) -> Obstacle {
  proved require seating.marks_use(in_use, numbered, seats)

  claim if seating.has_option(numbered, seats, plug, :free) {
    result is :circular
  } else if seating.has_option(numbered, seats, plug, :disabled) {
    result is :disabled
  } else if seating.has_option(numbered, seats, plug, :taken) {
    result is :taken
  } else {
    result is :missing
  }

  var found = Obstacle.missing
  options = numbered.slots_for(plug)
  for at, number in options {
    invariant not options[..at].any(done => seating.is_option(numbered, seats, plug, done, :free))
    invariant if options[..at].any(
      done => seating.is_option(numbered, seats, plug, done, :disabled)
    ) {
      found is :disabled
    } else if options[..at].any(done => seating.is_option(numbered, seats, plug, done, :taken)) {
      found is :taken
    } else {
      found is :missing
    }

    slot = numbered.slots[number]
    if slot.piece == numbered.plugs[plug].piece { continue }
    if slot.is_disabled(in_use) {
      found = :disabled
    } else if not in_use[slot.piece].has(slot.index) {
      return :circular  // Nothing else keeps a plug out of a working slot that's free.
    } else if found is :missing {
      found = :taken
    }
  }

  found
}
