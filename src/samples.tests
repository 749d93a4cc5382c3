// Makes catalogs and builds for tests, from descriptions or at random.
import json
import random { Rng }
import ./gains { Gains, Stock }
import ./goals { Counts }
import ./parts { Amount, Amounts, Label, Part, Plug, Slot }
import ./pieces { Catalog, Piece }

// Each part's id is its position.
pub fn catalog_of(descriptions: [Str]) -> Catalog {
  var catalog = Catalog()
  for id, description in descriptions { catalog[id] = Frozen.of(json.decode<Part>(description)) }
  catalog
}

// A part whose name and kind don't matter.
pub fn part(fields: Str) -> Text { `{"name":"Part","kind":"part",` + fields + `}` }

// The most that a random catalog and its builds can have of each thing.
pub data Shape {
  parts: Int = 5,
  pieces: Int = 6,
  connectors: Int = 2,
  slots: Int = 4,
  plugs: Int = 2,
}

// A few parts with so few connectors and amounts that they often get in each other's way.
pub fn random_catalog(edit rng: Rng, shape: Shape = Shape {}) -> Catalog {
  var catalog = Catalog()
  for id in 0..shape.parts { catalog[id] = Frozen.of(random_part(edit rng, shape)) }
  catalog
}

pub fn random_build(edit rng: Rng, shape: Shape = Shape {}) -> List<Int> {
  List.filled_by(rng.below(shape.pieces + 1), _ => rng.below(shape.parts))
}

fn random_connector(edit rng: Rng, shape: Shape) -> Label { "c{rng.below(shape.connectors)}" }

fn random_part(edit rng: Rng, shape: Shape) -> Part {
  var slots = List<Slot>()
  slot_count = rng.below(shape.slots + 1)
  for index in 0..slot_count {
    slots.push(Slot {
      name: "s{index}",
      accepts: List.filled_by(1 + rng.below(2), _ => random_connector(edit rng, shape)),
      disables: List
        .filled_by(slot_count, other => other)
        .filter(other => other != index and rng.below(4) == 0)
        .map(other => Label("s{other}")),
    })
  }

  Part {
    name: "Part",
    kind: if rng.below(3) == 0 { "rare" } else { "common" },
    slots,
    plugs: List.filled_by(rng.below(shape.plugs + 1), index => Plug {
      name: "p{index}",
      connector: random_connector(edit rng, shape),
    }),
    provides: random_amounts(edit rng, "watts", 9),
    consumes: random_amounts(edit rng, "watts", 3),
    allows: random_amounts(edit rng, "length", 9),
    narrows: random_amounts(edit rng, "length", 2),
    measures: random_amounts(edit rng, "length", 5),
  }
}

fn random_amounts(edit rng: Rng, name: Label, most: Int) -> Amounts {
  var amounts = Map<Label, Amount>()
  if rng.below(3) == 0 { amounts[name] = rng.below(most + 1) }
  amounts
}

pub const shop_shape = Shape { parts: 8, pieces: 4, connectors: 4 }

// A catalog with more kinds, and a checklist's needs for some of them.
pub fn random_shop(edit rng: Rng) -> (Catalog, Counts) {
  kinds: List<Label> = ["supply", "cpu", "board", "memory"]
  var catalog = Catalog(), needs = Counts()
  for id in 0..shop_shape.parts {
    kind = kinds[rng.below(kinds.size)]
    catalog[id] = Frozen.of(Part { ..random_part(edit rng, shop_shape), kind })
  }

  for _ in kinds { needs[kinds[rng.below(kinds.size)]] = 1 + rng.below(2) }
  (catalog, needs)
}

pub fn stock_of(catalog: Catalog) -> Stock {
  var stock = Stock()
  for _, it in catalog {
    stock.get_or_insert(it.kind, []).push(Gains {
      connectors: gains.in_connectors(it.slots.map(slot => slot.accepts), it.plugs),
      resources: gains.in_resources(it.provides, it.consumes),
    })
  }

  stock
}

pub const chain_connectors: List<Label> = ["pwm", "rgb", "power"]

// A fan, a light, a splitter or a hub. It only has slots for what it takes in itself.
fn random_accessory(edit rng: Rng) -> Part {
  var plugs = List<Plug>(), slots = List<Slot>()
  for connector in chain_connectors {
    if rng.below(2) == 0 { continue }
    plugs.push(Plug { name: connector, connector })
    for index in 0..[0, 1, 1, 2, 6][rng.below(5)] {
      slots.push(Slot { name: "{connector}{index}", accepts: [connector] })
    }
  }

  Part { name: "Accessory", kind: "accessory", plugs, slots }
}

// Nothing in this catalog can feed a chain.
pub fn only_accessories(edit rng: Rng, count: Int) -> Catalog {
  var catalog = Catalog()
  for id in 0..count { catalog[id] = Frozen.of(random_accessory(edit rng)) }
  catalog
}

// At least three parts, of which one is a board with headers for each connector.
pub fn random_accessories(edit rng: Rng, most_parts: Int = 8, most_headers: Int = 3) -> Catalog {
  count = 3 + rng.below(most_parts - 2)
  var catalog = only_accessories(edit rng, count)
  slots = chain_connectors.flat_map(connector => headers(connector, 1 + rng.below(most_headers)))
  board = rng.below(catalog.size)
  catalog[board] = Frozen.of(Part { name: "Board", kind: "board", slots })
  catalog
}

// Most of these pass on just what they take, so the order of a chain matters. The last is a board.
fn random_fans(edit rng: Rng) -> Catalog {
  var catalog = Catalog()
  for id in 0..2 + rng.below(4) {
    connectors =
      [chain_connectors[..1], chain_connectors[1..2], chain_connectors[..2]][min(2, rng.below(4))]
    catalog[id] = Frozen.of(Part {
      name: "Fan",
      kind: "fan",
      plugs: connectors.map(connector => Plug { name: connector, connector }),
      slots: connectors.flat_map(connector => headers(connector, [0, 1, 1, 1, 2][rng.below(5)])),
    })
  }

  slots = headers("pwm", 1 + rng.below(4)) + headers("rgb", 1 + rng.below(2))
  catalog[catalog.size] = Frozen.of(Part { name: "Board", kind: "board", slots })
  catalog
}

// Half of them have a board.
pub fn random_fan_build(edit rng: Rng, most_fans: Int) -> List<Piece> {
  catalog = random_fans(edit rng)
  fans = random_build(edit rng, Shape { parts: catalog.size - 1, pieces: most_fans })
  pieces.of(catalog, fans + List.filled(rng.below(2), catalog.size - 1))
}

fn headers(connector: Label, count: Size) -> List<Slot> {
  List.filled_by(count, index => Slot { name: "{connector}{index}", accepts: [connector] })
}
