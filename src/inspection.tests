import ./pieces { PieceId }
import ./samples { catalog_of, part }

fn first(part_id: Int) -> PieceId { PieceId { part_id, number: 1 } }

// A board, and a drive whose plugs p and q are in these slots of it.
fn passes(slots: [Str]) -> Bool {
  catalog = catalog_of([
    part(`
      "slots":[{"name":"a","accepts":["x"],"disables":["b"]},{"name":"b","accepts":["x"]},
        {"name":"c","accepts":["x"]},{"name":"d","accepts":["y"]}]
      `),
    part(`"plugs":[{"name":"p","connector":"x"},{"name":"q","connector":"x"}]`),
  ])
  var placement = Placement {}
  for at, slot in slots {
    plug = ["p", "q"][at]
    placement.connections.push(Connection { piece: first(1), plug, host: first(0), slot })
  }

  is_sound(pieces.of(catalog, [0, 1]), placement)
}

test "a placement passes only if it keeps every rule" {
  expect passes(["a", "c"]) and passes(["c", "b"])
  expect not passes(["c", "c"])                             // shared
  expect not passes(["a", "b"]) and not passes(["b", "a"])  // disabled
  expect not passes(["a", "d"]) and not passes(["a", "e"])  // the wrong connector, or no such slot
  expect not passes(["a"])                                  // forgotten
}
