// Inspects a finished placement against the parts' own descriptions. It shares nothing with the
// search, so a bug there can't reach a customer as a placement that breaks a rule.
import ./pieces { Piece, PieceId }
import ./placing { Connection, Placement }
import ./rules
import ./shortfalls { Unplaced }

pub fn is_sound(build: [Piece], placement: Placement) -> Bool {
  claim result == rules.is_sound(build, placement)

  connections = placement.connections
  shares_no_slot(connections)
    and seats_no_plug_twice(connections)
    and has_no_loop(connections)
    and connections.all(connection => joins_what_fits(build, connection))
    and connections.all(connection => disables_none_in_use(build, connection, connections))
    and reports_no_plug_twice(placement.unplaced)
    and placement.unplaced.all(left => is_left_out(build, left, connections))
    and build.all(piece => accounts_for_plugs(piece, placement))
}

fn shares_no_slot(connections: [Connection]) -> Bool {
  claim result == rules.shares_no_slot(connections)

  for at, one in connections {
    if connections[..at].any(other => one.host == other.host and one.slot == other.slot) {
      return false
    }
  }

  true
}

fn seats_no_plug_twice(connections: [Connection]) -> Bool {
  claim result == rules.seats_no_plug_twice(connections)

  for at, one in connections {
    if connections[..at].any(other => one.piece == other.piece and one.plug == other.plug) {
      return false
    }
  }

  true
}

// A piece that plugs into no suspect can't be in a loop. Those are cleared until there are no
// suspects left, or those that are left are a loop.
fn has_no_loop(connections: [Connection]) -> Bool {
  claim result == rules.has_no_loop(connections)

  var suspects = Set.of(connections.map(it => it.piece))
  while not suspects.is_empty() {
    invariant every members: List<PieceId> {
      if rules.is_loop(members, connections) { members.all(id => suspects.has(id)) }
    }

    hanging = plugged_into(suspects, connections)
    if hanging.has_all(suspects) {
      prove rules.is_loop(suspects.keys(), connections)
      return false
    }

    suspects = hanging
  }

  true
}

fn plugged_into(hosts: Set<PieceId>, connections: [Connection]) -> Set<PieceId> {
  claim every id: PieceId {
    result.has(id) == connections.any(it => it.piece == id and hosts.has(it.host))
  }

  Set.of(connections.filter_map(it => if hosts.has(it.host) { it.piece } else { none }))
}

fn joins_what_fits(build: [Piece], connection: Connection) -> Bool {
  claim result == rules.joins_what_fits(build, connection)

  connection.piece != connection.host and build.any(piece => {
    piece.id == connection.piece and piece.part.plugs.any(plug => {
      plug.name == connection.plug and build.any(host => {
        host.id == connection.host
          and host.part.slots.any(
            slot => slot.name == connection.slot and slot.accepts.has(plug.connector)
          )
      })
    })
  })
}

fn disables_none_in_use(build: [Piece], connection: Connection, connections: [Connection]) -> Bool {
  claim result == rules.disables_none_in_use(build, connection, connections)

  build.all(host => {
    host.id != connection.host or host.part.slots.all(slot => {
      slot.name != connection.slot
        or not connections.any(other => other.host == host.id and slot.disables.has(other.slot))
    })
  })
}

fn reports_no_plug_twice(unplaced: [Unplaced]) -> Bool {
  claim result == rules.reports_no_plug_twice(unplaced)

  for at, one in unplaced {
    if unplaced[..at].any(other => one.piece == other.piece and one.plug == other.plug) {
      return false
    }
  }

  true
}

fn is_left_out(build: [Piece], left: Unplaced, connections: [Connection]) -> Bool {
  claim result == rules.is_left_out(build, left, connections)

  build.any(piece => {
    piece.id == left.piece
      and piece.part.plugs.any(plug => plug.name == left.plug and plug.connector == left.connector)
      and not connections.any(it => it.piece == piece.id and it.plug == left.plug)
  })
}

fn accounts_for_plugs(piece: Piece, placement: Placement) -> Bool {
  claim result == rules.accounts_for_plugs(piece, placement)

  piece.part.plugs.all(plug => {
    placement.connections.any(it => it.piece == piece.id and it.plug == plug.name)
      or placement.unplaced.any(it => it.piece == piece.id and it.plug == plug.name)
  })
}
