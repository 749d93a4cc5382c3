import ./samples { catalog_of, part }

fn first(part_id: Int) -> PieceId { PieceId { part_id, number: 1 } }

// A board, and a drive whose plugs p and q are in these slots of it.
fn passes(slots: [Str]) -> Bool {
  catalog = catalog_of([
    part(`
      "slots":[{"name":"a","accepts":["x"],"disables":["b"]},{"name":"b","accepts":["x"]},
        {"name":"c","accepts":["x"]},{"name":"d","accepts":["y"]}]
      `),
    part(`"plugs":[{"name":"p","connector":"x"},{"name":"q","connector":"x"}]`),
  ])
  var placement = Placement {}
  for at, slot in slots {
    plug = ["p", "q"][at]
    placement.connections.push(Connection { piece: first(1), plug, host: first(0), slot })
  }

  is_sound(pieces.of(catalog, [0, 1]), placement)
}

test "a placement passes only if it keeps every rule" {
  expect passes(["a", "c"]) and passes(["c", "b"])
  expect not passes(["c", "c"])                             // shared
  expect not passes(["a", "b"]) and not passes(["b", "a"])  // disabled
  expect not passes(["a", "d"]) and not passes(["a", "e"])  // the wrong connector, or no such slot
  expect not passes(["a"])                                  // forgotten
}

// Pieces 0 to 3 are splitters, with a plug p and slots a and b. Piece 4 has the slots, but no plug.
fn splitters_pass(links: [(Int, Int, Str)], unplaced: List<Unplaced> = []) -> Bool {
  slots = `"slots":[{"name":"a","accepts":["x"]},{"name":"b","accepts":["x"]}]`
  splitter = part(slots + `,"plugs":[{"name":"p","connector":"x"}]`)
  catalog = catalog_of([splitter, splitter, splitter, splitter, part(slots)])
  connections = links.map(((piece, host, slot)) => {
    Connection { piece: first(piece), plug: "p", host: first(host), slot }
  })

  is_sound(pieces.of(catalog, [0, 1, 2, 3, 4]), Placement { connections, unplaced })
}

test "a chain of splitters passes, but a loop doesn't" {
  expect splitters_pass([(0, 1, "a"), (1, 2, "a"), (2, 3, "a"), (3, 4, "a")])
  expect not splitters_pass([(0, 1, "a"), (1, 2, "a"), (2, 3, "a"), (3, 0, "a")])
  expect not splitters_pass([(0, 1, "a"), (1, 0, "a"), (2, 3, "a"), (3, 4, "a")])  // beside a chain
  expect not splitters_pass([(0, 1, "a"), (1, 2, "a"), (2, 3, "a"), (3, 2, "b")])  // under a chain
}

test "each plug is in one slot, or else is reported once" {
  three: List<(Int, Int, Str)> = [(0, 1, "a"), (1, 2, "a"), (2, 3, "a")]
  left = Unplaced { piece: first(3), plug: "p", connector: "x", reason: :taken }
  expect splitters_pass(three, [left])
  expect not splitters_pass(three + [(3, 4, "a"), (3, 4, "b")])
  expect not splitters_pass(three + [(3, 4, "a")], [left])
  expect not splitters_pass(three, [left, left])
  expect not splitters_pass(three, [left, Unplaced { ..left, plug: "q" }])
  expect not splitters_pass(three, [Unplaced { ..left, connector: "y" }])
}
