// Places a build's pieces, and says what went where in the words of their descriptions.
import json { Json }
import ./bits { Bits, Position }
import ./copies
import ./layout { Layout, PlugAt, SlotAt }
import ./leftovers
import ./numbering
import ./parts { Label }
import ./pieces { Piece, PieceId }
import ./plans { Seat }
import ./rules
import ./search
import ./shortfalls { Obstacle, Unplaced }

part proofs/placing

// A piece's plug is in a slot of its host.
pub data Connection is Json { piece: PieceId, plug: Label, host: PieceId, slot: Label }

pub data DisabledSlot is Json { host: PieceId, slot: Label }

pub data Placement {
  connections: List<Connection> = [],
  unplaced: List<Unplaced> = [],
  disabled: List<DisabledSlot> = [],
}

pub fn place(build: [Piece], steps: Int = search.max_steps) -> Placement {
  proved require rules.has_numbered_copies(build)

  claim if succeeds and rules.can_be_assembled(build) { result.unplaced.is_empty() }

  numbered = layout.of(build)
  prove every connections: List<Connection> {
    if rules.assemble(build, connections) { plans.has_plan(numbered) }
  } by {
    assembly_has_plan(build, numbered, connections)
  }

  var seats = search.seat_plugs(numbered, steps)
  leftovers.seat(numbered, edit seats)
  describe(build, numbered, seats)
}

fn describe(build: [Piece], numbered: Layout, seats: [Size?]) -> Placement {
  claim if seats.all(seat => seat is not none) { result.unplaced.is_empty() }

  in_use = numbered.slots_in_use(seats)
  var placement = Placement {}
  for number, at in numbered.plugs {
    piece = build[at.piece]
    plug = piece.part.plugs[at.index]
    if seats[number] is some(seat) {
      slot = numbered.slots[seat]
      host = build[slot.piece]
      placement.connections.push(Connection {
        piece: piece.id,
        plug: plug.name,
        host: host.id,
        slot: host.part.slots[slot.index].name,
      })
    } else {
      placement.unplaced.push(Unplaced {
        piece: piece.id,
        plug: plug.name,
        connector: plug.connector,
        reason: obstacle(numbered, number, in_use),
      })
    }
  }

  for slot in numbered.slots {
    if not slot.is_disabled(in_use) { continue }
    host = build[slot.piece]
    placement.disabled.push(DisabledSlot { host: host.id, slot: host.part.slots[slot.index].name })
  }

  placement
}

fn obstacle(numbered: Layout, plug: Size, in_use: [Bits]) -> Obstacle {
  var found = Obstacle.missing
  for number in numbered.slots_for(plug) {
    slot = numbered.slots[number]
    if slot.piece == numbered.plugs[plug].piece { continue }
    if slot.is_disabled(in_use) {
      found = :disabled
    } else if not in_use[slot.piece].has(slot.index) {
      return :circular  // Nothing else keeps a plug out of a working slot that's free.
    } else if found is :missing {
      found = :taken
    }
  }

  found
}
