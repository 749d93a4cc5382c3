import ./samples { catalog_of, part }

// Lists each plug as "PART.PLUG>HOST.SLOT", or with the reason that it has no slot.
fn outcome(descriptions: [Str], part_ids: List<Int>) -> Text {
  placement = place(pieces.of(catalog_of(descriptions), part_ids))
  seated =
    placement.connections.map(it => "{it.piece.part_id}.{it.plug}>{it.host.part_id}.{it.slot}")
  left = placement.unplaced.map(it => "{it.piece.part_id}.{it.plug} {it.reason.name}")
  (seated + left).join(", ")
}

fn needing(connector: Str) -> Text {
  part(`"plugs":[{"name":"p","connector":"` + connector + `"}]`)
}

test "a small card moves over for one that only fits the long slot" {
  parts = [
    part(`"slots":[{"name":"long","accepts":["x1","x16"]},{"name":"short","accepts":["x1"]}]`),
    needing("x1"),
    needing("x16"),
    needing("agp"),
  ]
  expect outcome(parts, [0, 1]) == "1.p>0.long"
  expect outcome(parts, [0, 1, 2]) == "1.p>0.short, 2.p>0.long"
  expect outcome(parts, [0, 2, 2, 3]) == "2.p>0.long, 2.p taken, 3.p missing"
}

const board = part(`
  "slots":[
    {"name":"m2-a","accepts":["m2"],"disables":["sata-1","sata-2"]},
    {"name":"m2-b","accepts":["m2"]},
    {"name":"sata-1","accepts":["sata"]},
    {"name":"sata-2","accepts":["sata"]}]
  `)

test "a drive moves so as not to disable a port that's needed" {
  parts = [board, needing("m2"), needing("sata")]
  expect outcome(parts, [0, 1]) == "1.p>0.m2-a"
  expect outcome(parts, [0, 1, 2, 2]) == "1.p>0.m2-b, 2.p>0.sata-2, 2.p>0.sata-1"
  expect outcome(parts, [0, 1, 1, 2]) == "1.p>0.m2-a, 1.p>0.m2-b, 2.p disabled"
}

test "disabling works both ways, but only within one piece" {
  parts = [board, needing("sata"), needing("m2")]
  expect outcome(parts, [0, 1, 2, 2]) == "1.p>0.sata-1, 2.p>0.m2-b, 2.p disabled"
  expect place(pieces.of(catalog_of(parts), [0, 0, 1, 1, 2, 2, 2])).unplaced == []
  expect place(pieces.of(catalog_of(parts), [0, 1])).disabled.map(it => it.slot) == ["m2-a"]
}

const splitter = part(`
  "plugs":[{"name":"in","connector":"power"}],
  "slots":[{"name":"a","accepts":["power"]},{"name":"b","accepts":["power"]}]
  `)

test "splitters can't feed themselves or each other" {
  parts = [splitter, splitter, needing("power"), part(`"slots":[{"name":"s","accepts":["power"]}]`)]
  expect outcome(parts, [0, 2]) == "2.p>0.a, 0.in missing"
  expect outcome(parts, [0, 1, 2]) == "0.in>1.a, 2.p>0.a, 1.in circular"
  expect outcome(parts, [0, 0]) == "0.in>0.a, 0.in circular"
  expect place(pieces.of(catalog_of(parts), [0, 0, 1, 2, 2, 2, 2, 3])).unplaced == []
  expect place(pieces.of(catalog_of(parts), [0, 0, 1, 2, 2, 2, 2, 2, 3])).unplaced.size == 1
}

test "a plug isn't called circular beside a later copy's free slot that makes no loop" {
  hub = part(`
    "plugs":[{"name":"in","connector":"power"},{"name":"data","connector":"usb"}],
    "slots":[{"name":"out","accepts":["power"]},{"name":"port","accepts":["usb"]}]
    `)
  lead =
    part(`"plugs":[{"name":"in","connector":"power"}],"slots":[{"name":"out","accepts":["power"]}]`)

  // The first hub is fed by the lead, and that by the second hub, whose port is free.
  expect outcome([lead, hub], [0, 1, 1])
    == "0.in>1.out, 1.in>0.out, 1.data>1.port, 1.in circular, 1.data circular"
}

test "many cards whose slots are either-or are counted, and not tried in every combination" {
  card =
    part(`"slots":[{"name":"a","accepts":["m2"],"disables":["b"]},{"name":"b","accepts":["m2"]}]`)
  build = pieces.of(catalog_of([card, needing("m2")]), List.filled(31, 0) + List.filled(32, 1))
  expect place(build).unplaced.map(plug => plug.reason) == [:disabled]
}

test "many different splitters are judged, whether or not anything feeds them" {
  var parts = List.filled(40, copy splitter)
  parts.push(part(`"slots":[{"name":"s","accepts":["power"]}]`))
  catalog = catalog_of(parts.map(text => text[..]))
  unplaced = place(pieces.of(catalog, List.filled_by(40, id => id))).unplaced
  expect unplaced.map(plug => plug.reason) == [:circular]
  expect place(pieces.of(catalog, List.filled_by(41, id => id))).unplaced == []
}

test "a search that runs out of steps gives no answer" {
  build = pieces.of(catalog_of([board, needing("m2"), needing("sata")]), [0, 1, 1, 2])
  expect place(build, steps: 20) fails attempts.TooComplex {}
}
