// Inspects a finished placement against the parts' own descriptions. It shares nothing with the
// search, so a bug there can't reach a customer as a placement that breaks a rule.
import ./pieces { Piece }
import ./placing { Connection, Placement }
import ./rules

pub fn is_sound(build: [Piece], placement: Placement) -> Bool {
  claim result == rules.is_sound(build, placement)

  connections = placement.connections
  shares_no_slot(connections)
    and connections.all(connection => joins_what_fits(build, connection))
    and connections.all(connection => disables_none_in_use(build, connection, connections))
    and build.all(piece => accounts_for_plugs(piece, placement))
}

fn shares_no_slot(connections: [Connection]) -> Bool {
  claim result == rules.shares_no_slot(connections)

  for at, one in connections {
    if connections[..at].any(other => one.host == other.host and one.slot == other.slot) {
      return false
    }
  }

  true
}

fn joins_what_fits(build: [Piece], connection: Connection) -> Bool {
  claim result == rules.joins_what_fits(build, connection)

  connection.piece != connection.host and build.any(piece => {
    piece.id == connection.piece and piece.part.plugs.any(plug => {
      plug.name == connection.plug and build.any(host => {
        host.id == connection.host
          and host.part.slots.any(
            slot => slot.name == connection.slot and slot.accepts.has(plug.connector)
          )
      })
    })
  })
}

fn disables_none_in_use(build: [Piece], connection: Connection, connections: [Connection]) -> Bool {
  claim result == rules.disables_none_in_use(build, connection, connections)

  build.all(host => {
    host.id != connection.host or host.part.slots.all(slot => {
      slot.name != connection.slot
        or not connections.any(other => other.host == host.id and slot.disables.has(other.slot))
    })
  })
}

fn accounts_for_plugs(piece: Piece, placement: Placement) -> Bool {
  claim result == rules.accounts_for_plugs(piece, placement)

  piece.part.plugs.all(plug => {
    placement.connections.any(it => it.piece == piece.id and it.plug == plug.name)
      or placement.unplaced.any(it => it.piece == piece.id and it.plug == plug.name)
  })
}
