import ./samples { catalog_of, part }

// Lists each plug as "PART.PLUG>HOST.SLOT", or with the reason that it has no slot.
fn outcome(descriptions: [Str], part_ids: List<Int>) -> Text {
  placement = place(pieces.of(catalog_of(descriptions), part_ids))
  seated =
    placement.connections.map(it => "{it.piece.part_id}.{it.plug}>{it.host.part_id}.{it.slot}")
  left = placement.unplaced.map(it => "{it.piece.part_id}.{it.plug} {it.reason.name}")
  (seated + left).join(", ")
}

fn needing(connector: Str) -> Text {
  part(`"plugs":[{"name":"p","connector":"` + connector + `"}]`)
}

test "a small card moves over for one that only fits the long slot" {
  parts = [
    part(`"slots":[{"name":"long","accepts":["x1","x16"]},{"name":"short","accepts":["x1"]}]`),
    needing("x1"),
    needing("x16"),
    needing("agp"),
  ]
  expect outcome(parts, [0, 1]) == "1.p>0.long"
  expect outcome(parts, [0, 1, 2]) == "1.p>0.short, 2.p>0.long"
  expect outcome(parts, [0, 2, 2, 3]) == "2.p>0.long, 2.p taken, 3.p missing"
}
