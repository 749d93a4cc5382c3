// Places a build's pieces, and says what went where in the words of their descriptions.
import json { Json }
import ./layout { Layout }
import ./parts { Label }
import ./pieces { Piece, PieceId }
import ./search
import ./shortfalls { Obstacle, Unplaced }

// A piece's plug is in a slot of its host.
pub data Connection is Json { piece: PieceId, plug: Label, host: PieceId, slot: Label }

pub data Placement { connections: List<Connection> = [], unplaced: List<Unplaced> = [] }

pub fn place(build: [Piece]) -> Placement {
  numbered = layout.of(build)
  describe(build, numbered, search.seat_plugs(numbered))
}

fn describe(build: [Piece], numbered: Layout, seats: [Size?]) -> Placement {
  var placement = Placement {}
  for number, at in numbered.plugs {
    piece = build[at.piece]
    plug = piece.part.plugs[at.index]
    if seats[number] is some(seat) {
      slot = numbered.slots[seat]
      host = build[slot.piece]
      placement.connections.push(Connection {
        piece: piece.id,
        plug: plug.name,
        host: host.id,
        slot: host.part.slots[slot.index].name,
      })
    } else {
      placement.unplaced.push(Unplaced {
        piece: piece.id,
        plug: plug.name,
        connector: plug.connector,
        reason: obstacle(numbered, number),
      })
    }
  }

  placement
}

fn obstacle(numbered: Layout, plug: Size) -> Obstacle {
  own = numbered.plugs[plug].piece
  if numbered.slots_for(plug).any(slot => numbered.slots[slot].piece != own) {
    :taken
  } else {
    :missing
  }
}
