// Why the search loses nothing by never plugging a piece into a later copy of its part. Copies are
// alike, so in any build that's been put together, they can trade places until none is. None of
// this runs.
import ../pieces { Piece, PieceId }
import ../placing { Connection }
import ../rules

pub spec fn is_later_copy(one: PieceId, other: PieceId) -> Bool {
  one.part_id == other.part_id and one.number > other.number
}

pub spec fn assemble_in_order(build: [Piece], connections: [Connection]) -> Bool {
  rules.assemble(build, connections)
    and every it in connections { not is_later_copy(it.host, it.piece) }
}

pub proof fn can_be_put_in_order(build: [Piece], connections: List<Connection>) {
  require rules.has_numbered_copies(build), rules.assemble(build, connections)

  claim any ordered: List<Connection> { assemble_in_order(build, ordered) }

  ids = build.map(piece => piece.id)
  order_the_rest(build, connections, ids)
}

spec fn is_in(build: [Piece], id: PieceId) -> Bool {
  any piece in build { piece.id == id }
}

// The pieces that aren't among the `rest` are settled. They're the first copies of their parts, and
// only plug into each other, in order.
spec fn are_settled(build: [Piece], connections: [Connection], rest: [PieceId]) -> Bool {
  (every it in connections {
    rest.has(it.piece) or not (rest.has(it.host) or is_later_copy(it.host, it.piece))
  })
    and every id in rest {
      is_in(build, id)
        and every piece in build { rest.has(piece.id) or not is_later_copy(piece.id, id) }
    }
}

// There's no loop, so one of the rest plugs into none of the others. It trades places with the
// first of them that's a copy of its part, which is then settled.
proof fn order_the_rest(build: [Piece], connections: List<Connection>, rest: List<PieceId>) {
  require rules.has_numbered_copies(build), rules.assemble(build, connections)
  require are_settled(build, connections, rest)
  decreases rest.size

  claim any ordered: List<Connection> { assemble_in_order(build, ordered) }

  ready = rest.first_where(
    id => not connections.any(it => it.piece == id and rest.has(it.host))
  ) else {
    prove assemble_in_order(build, connections)
    return
  }

  first = rest.filter(id => id.part_id == ready.part_id).min_by(id => id.number) else return
  fewer = rest.filter(id => id != first)
  trading_keeps_rules(build, connections, ready, first)
  trading_settles_one(build, connections, rest, ready, first)
  order_the_rest(build, traded(connections, ready, first), fewer)
}

spec fn trade(id: PieceId, a: PieceId, b: PieceId) -> PieceId {
  if id == a { b } else if id == b { a } else { id }
}

spec fn trade_ends(it: Connection, a: PieceId, b: PieceId) -> Connection {
  Connection { ..it, piece: trade(it.piece, a, b), host: trade(it.host, a, b) }
}

spec fn traded(connections: [Connection], a: PieceId, b: PieceId) -> [Connection] {
  connections.map(it => trade_ends(it, a, b))
}

proof fn trading_settles_one(
  build: [Piece],
  connections: [Connection],
  rest: [PieceId],
  ready: PieceId,
  first: PieceId,
) {
  require rules.assemble(build, connections), are_settled(build, connections, rest)
  require rest.has(ready), rest.has(first), first.part_id == ready.part_id
  require every id in rest { not is_later_copy(first, id) }
  require every it in connections { it.piece != ready or not rest.has(it.host) }

  claim are_settled(build, traded(connections, ready, first), rest.filter(id => id != first))

  fewer = rest.filter(id => id != first)
  prove every id: PieceId { fewer.has(id) == (rest.has(id) and id != first) }
  prove every it in connections { is_in(build, it.host) }
}

proof fn trading_keeps_rules(build: [Piece], connections: [Connection], a: PieceId, b: PieceId) {
  require rules.has_numbered_copies(build), rules.assemble(build, connections)
  require is_in(build, a), is_in(build, b), a.part_id == b.part_id

  claim rules.assemble(build, traded(connections, a, b))

  after = traded(connections, a, b)
  prove every piece in build {
    any twin in build {
      twin.id == trade(piece.id, a, b) and identical(twin.part, piece.part)
    }
  }

  prove rules.shares_no_slot(after)
  prove rules.seats_no_plug_twice(after)
  prove every members: List<PieceId> { not rules.is_loop(members, after) } by {
    trading_makes_no_loop(connections, a, b, members)
  }

  prove every it in connections { rules.joins_what_fits(build, trade_ends(it, a, b)) }

  prove every it in connections {
    rules.disables_none_in_use(build, trade_ends(it, a, b), after)
  } by {
    trading_disables_none(build, connections, it, a, b)
  }

  prove every piece in build {
    every plug in piece.part.plugs { rules.is_connected(piece, plug.name, after) }
  } by {
    trading_keeps_plugs(build, connections, piece, a, b)
  }
}

spec fn are_twins(build: [Piece], a: PieceId, b: PieceId) -> Bool {
  every piece in build {
    any twin in build {
      twin.id == trade(piece.id, a, b) and identical(twin.part, piece.part)
    }
  }
}

proof fn trading_makes_no_loop(
  connections: [Connection],
  a: PieceId,
  b: PieceId,
  members: List<PieceId>,
) {
  require rules.has_no_loop(connections)

  claim not rules.is_loop(members, traded(connections, a, b))

  before = members.map(id => trade(id, a, b))
  prove every id: PieceId { before.has(id) == members.has(trade(id, a, b)) }
  prove not rules.is_loop(before, connections)
}

proof fn trading_disables_none(
  build: [Piece],
  connections: [Connection],
  it: Connection,
  a: PieceId,
  b: PieceId,
) {
  require are_twins(build, a, b), rules.disables_none_in_use(build, it, connections)

  claim rules.disables_none_in_use(build, trade_ends(it, a, b), traded(connections, a, b))
}

proof fn trading_keeps_plugs(
  build: [Piece],
  connections: [Connection],
  piece: Piece,
  a: PieceId,
  b: PieceId,
) {
  require rules.connects_every_plug(build, connections)
  require any twin in build {
    twin.id == trade(piece.id, a, b) and identical(twin.part, piece.part)
  }

  claim every plug in piece.part.plugs {
    rules.is_connected(piece, plug.name, traded(connections, a, b))
  }
}
