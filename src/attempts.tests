// Places random builds. Small ones are compared with a model that tries every slot for every plug.
// Larger ones are known to fit or to fall short, or are used to compare one search with another.
// The last tests add a part that has no slots, and check what's said about a placement.
import random { Rng }
import ./inspection
import ./parts { Label, Part, Plug, Slot }
import ./pieces { Catalog, Piece, PieceId, max_pieces }
import ./placing { DisabledSlot, Placement }
import ./samples { Shape }
import ./shortfalls { Obstacle, Unplaced }

// ## Builds that are small enough for the model

data Need { piece: PieceId, plug: Plug }
data Link { piece: PieceId, host: PieceId, slot: Slot }

// Whether following links from `piece` leads to `target`.
fn hangs_from(piece: PieceId, target: PieceId, links: [Link]) -> Bool {
  piece == target or links.any(link => link.piece == piece and hangs_from(link.host, target, links))
}

fn can_join(new: Link, links: [Link]) -> Bool {
  not hangs_from(new.host, new.piece, links) and links.all(link => {
    (one, other) = (link.slot, new.slot)
    link.host != new.host
      or not (one.name == other.name
        or one.disables.has(other.name)
        or other.disables.has(one.name))
  })
}

fn is_later_copy(host: PieceId, piece: PieceId) -> Bool {
  host.part_id == piece.part_id and host.number > piece.number
}

fn can_seat(build: [Piece], needs: [Need], links: List<Link>, keeps_copies_in_order: Bool) -> Bool {
  need = needs.first() else return true
  for host in build {
    if keeps_copies_in_order and is_later_copy(host.id, need.piece) { continue }
    for slot in host.part.slots {
      link = Link { piece: need.piece, host: host.id, slot }
      if not slot.accepts.has(need.plug.connector) or not can_join(link, links) { continue }
      if can_seat(build, needs[1..], links + [link], keeps_copies_in_order) { return true }
    }
  }

  false
}

fn needs_of(build: [Piece]) -> List<Need> {
  build.flat_map(piece => piece.part.plugs.map(plug => Need { piece: piece.id, plug }))
}

// Plugs of a lower rank are seated first.
fn rank(need: Need, build: [Piece]) -> Int {
  piece = build.first_where(it => it.id == need.piece) else panic("no such piece")
  if piece.part.slots.any(slot => slot.accepts.has(need.plug.connector)) { return 0 }
  if piece.part.slots.is_empty() { 2 } else { 1 }
}

fn expect_same_as_model(build: [Piece]) {
  placement = placing.place(build)
  needs = needs_of(build)
  expect placement.unplaced.is_empty() == can_seat(build, needs, [], keeps_copies_in_order: false)

  // A plug is left out only if it can't be seated along with those before it.
  var seated = List<Need>()
  for need in needs.sorted_by(it => rank(it, build)) {
    if can_seat(build, seated + [need], [], keeps_copies_in_order: true) { seated.push(need) }
  }

  // Only a plug that's left over goes into a later copy.
  searched = placement.connections.filter(it => not is_later_copy(it.host, it.piece))
  expect searched.map(it => (it.piece, it.plug))
    == needs.filter(it => seated.has(it)).map(it => (it.piece, it.plug.name))

  _ = links_of(build, placement)

  // These builds are too small to be tangled, but counting has to get them right too.
  counted = seat_tangled(layout.of(build), budget.max_steps)
  expect counted.seats.map(seat => seat is not none) == needs.map(it => seated.has(it))
}

// It also expects each to be allowed.
fn links_of(build: [Piece], placement: Placement) -> List<Link> {
  var links = List<Link>()
  for connection in placement.connections {
    host = build.first_where(piece => piece.id == connection.host) else panic("no such host")
    slot = host.part.slots.first_where(it => it.name == connection.slot) else panic("no such slot")
    link = Link { piece: connection.piece, host: host.id, slot }
    expect can_join(link, links)
    links.push(link)
  }

  links
}

test "the search seats exactly the plugs that the model does" {
  set_time_limit(120s)
  var rng = random.new(1), reasons = Map<Text, Int>(), fitting = 0
  for _ in 0..3000 {
    build = pieces.of(samples.random_catalog(edit rng), samples.random_build(edit rng))
    if needs_of(build).size > 7 { continue }  // The model would take too long.
    expect_same_as_model(build)

    placement = placing.place(build)
    for plug in placement.unplaced { reasons.increment(plug.reason.name) }
    if placement.unplaced.is_empty() and placement.connections.size >= 3 { fitting += 1 }
  }

  // The builds are varied enough to mean something.
  expect fitting > 100 and reasons.size == 4 and reasons.all((_, count) => count > 100)
}

test "the search agrees with the model on more plugs, connectors and copies" {
  set_time_limit(120s)
  shape = each(
    Shape { parts: 2, pieces: 5, slots: 3, plugs: 3 },
    Shape { parts: 6, pieces: 7, connectors: 4, slots: 4, plugs: 3 },
    Shape { parts: 4, pieces: 6, connectors: 6, slots: 6, plugs: 4 },
  )

  var rng = random.new(7), large = 0
  for _ in 0..500 {
    build =
      pieces.of(samples.random_catalog(edit rng, shape), samples.random_build(edit rng, shape))
    if needs_of(build).size > 12 { continue }  // The model would take too long.
    expect_same_as_model(build)
    if needs_of(build).size > 7 { large += 1 }
  }

  expect large > 50
}

// ## Builds that are too large for the model

// Puts a build together at random, a piece at a time, so it's known that there's a way to.
fn assembled(edit rng: Rng, catalog: Catalog) -> List<Int> {
  var build = List<Piece>(), links = List<Link>()
  for attempt in 0..200 {
    if build.size == max_pieces { break }
    part_id = rng.below(catalog.size)
    part = catalog.get(part_id) else panic("ids are positions")

    // A part with no plugs could always go in, and would leave slots to spare.
    if part.plugs.is_empty() and build.size >= 3 { continue }
    piece = Piece { id: PieceId { part_id, number: attempt }, part }
    links = plugged_in(edit rng, piece, build, links) else continue
    build.push(piece)
  }

  build.map(piece => piece.id.part_id)
}

fn plugged_in(edit rng: Rng, piece: Piece, hosts: [Piece], earlier: [Link]) -> List<Link>? {
  var links = copy earlier
  for plug in piece.part.plugs {
    working = options_for(piece.id, plug.connector, hosts).filter(it => {
      not is_in_use(it.host, it.slot, links) and not is_disabled(it.host, it.slot, links)
    })

    links.push(try rng.choice(working))
  }

  links
}

test "a build that has been put together is never said to fall short" {
  set_time_limit(120s)
  var rng = random.new(8), large = 0, undecided = 0
  for round in 0..150 {
    shape = Shape { parts: 16, connectors: [3, 8, 16][round % 3], slots: 8, plugs: 4 }
    catalog = samples.random_catalog(edit rng, shape)
    build = pieces.of(catalog, assembled(edit rng, catalog))

    // Almost any of these parts can plug into any other, which is the hardest case for the search.
    placement = placing.place(build, steps: 500_000) catch TooComplex(_) {
      undecided += 1
      continue
    }

    expect placement.unplaced == [] and links_of(build, placement).size == needs_of(build).size
    if placement.connections.size >= 64 { large += 1 }
  }

  expect large >= 20 and undecided <= 35
}

test "accessories that nothing feeds are always placed, however their chains cross" {
  set_time_limit(120s)
  var rng = random.new(9), large = 0
  for _ in 0..300 {
    shape = Shape { parts: 2 + rng.below(10), pieces: max_pieces }
    catalog = samples.only_accessories(edit rng, shape.parts)
    build = pieces.of(catalog, samples.random_build(edit rng, shape))

    placement = placing.place(build, steps: 5_000_000)
    expect inspection.is_sound(build, placement)
    expect placement.unplaced.is_empty() == needs_of(build).is_empty()
    if placement.connections.size >= 40 { large += 1 }
  }

  expect large >= 50
}

test "accessories that have been put together on a board are always found to fit" {
  set_time_limit(5m)
  var rng = random.new(11), large = 0
  for _ in 0..300 {
    catalog = samples.random_accessories(edit rng, most_parts: 10, most_headers: 1)
    build = pieces.of(catalog, assembled(edit rng, catalog).first_items(30))

    placement = placing.place(build, steps: 5_000_000)
    expect placement.unplaced == [] and inspection.is_sound(build, placement)
    if placement.connections.size >= 40 { large += 1 }
  }

  expect large >= 50
}

fn first_to_differ(numbered: Layout, one: Found, other: Found) -> Size? {
  search.seating_order(numbered)
    .first_where(it => (one.seats[it] is none) != (other.seats[it] is none))
}

test "counting seats the same plugs of chained fans as banning loops does, until that gives up" {
  set_time_limit(120s)
  var rng = random.new(14), rescued = 0, short = 0
  for _ in 0..1500 {
    numbered = layout.of(samples.random_fan_build(edit rng, most_fans: 16))
    banned = search.seat_in_turn(numbered, 100_000, :ban_all)
    counted = seat_tangled(numbered, 1_000_000)
    if not counted.is_full() { short += 1 }
    expect banned.given_up.has(first_to_differ(numbered, counted, banned) else continue)
    rescued += 1
  }

  expect rescued >= 10 and short >= 300
}

fn is_tangled(numbered: Layout) -> Bool {
  search.seat_in_turn(numbered, budget.max_steps, :ban_a_few).is_tangled
}

// That's a few milliseconds, so thousands of parts can be tried in such a build.
test "every plug of up to 20 chained fans is decided in few steps" {
  set_time_limit(120s)
  var rng = random.new(15), tangled = 0
  for _ in 0..3000 {
    numbered = layout.of(samples.random_fan_build(edit rng, most_fans: 20))
    expect seat_plugs(numbered, steps: 2_000_000).given_up == []
    if is_tangled(numbered) { tangled += 1 }
  }

  expect tangled >= 100
}

test "no build gets a worse answer than banning each loop would give it" {
  set_time_limit(120s)
  var rng = random.new(16), tangled = 0
  for round in 0..400 {
    shape = Shape { parts: 8, pieces: 20, connectors: [2, 3, 5][round % 3], slots: 6, plugs: 4 }
    build =
      pieces.of(samples.random_catalog(edit rng, shape), samples.random_build(edit rng, shape))
    numbered = layout.of(build)
    banned = search.seat_in_turn(numbered, 100_000, :ban_all)
    if not banned.is_known_short and not banned.is_full() { continue }
    expect placing.place(build, steps: 100_000).unplaced.is_empty() == banned.is_full()
    found = seat_plugs(numbered, steps: 100_000)
    expect first_to_differ(numbered, found, banned).map(plug => found.seats[plug] is none) != true
    if is_tangled(numbered) { tangled += 1 }
  }

  expect tangled >= 20
}

// ## Adding a part that has no slots

// Its plugs are for the catalog's connectors, or for one that nothing accepts.
fn random_slotless(edit rng: Rng, connectors: [Label]) -> Part {
  plugs = List.filled_by(1 + rng.below(3), index => Plug {
    name: "p{index}",
    connector: rng.choice(connectors + ["unheard-of"]) else panic("there's a connector"),
  })

  Part { name: "Extra", kind: "extra", plugs }
}

// Each id n becomes 2n + 1, and the extra part gets one that's anywhere among them.
fn with_any_id(edit rng: Rng, take catalog: Catalog, take extra: Part) -> (Catalog, Int) {
  id = rng.below(catalog.size + 1)
  var moved = Map.of(catalog.entry_list(), it => (2 * it.key + 1, it.value))
  moved[2 * id] = Frozen.of(extra)
  (moved, 2 * id)
}

test "a part with no slots only takes slots from accessories that have its connectors" {
  set_time_limit(120s)
  var rng = random.new(12), crowded = 0
  for _ in 0..1000 {
    accessories = samples.random_accessories(edit rng)
    part_ids = assembled(edit rng, accessories).first_items(20).map(id => 2 * id + 1)
    extra = random_slotless(edit rng, samples.chain_connectors)
    (catalog, added) = with_any_id(edit rng, accessories, extra)
    expect placing.place(pieces.of(catalog, part_ids)).unplaced == []

    // No slot takes two connectors, so each is short by just as many as its plugs outnumber them.
    build = pieces.of(catalog, part_ids + [added])
    unplaced = placing.place(build).unplaced
    for connector in samples.chain_connectors + ["unheard-of"] {
      plugs = needs_of(build).count(it => it.plug.connector == connector)
      slots = build.sum(it => it.part.slots.count(slot => slot.accepts.has(connector)))
      expect unplaced.count(it => it.connector == connector) == max(0, plugs - slots)
    }

    if unplaced.any(it => it.piece.part_id != added) { crowded += 1 }
  }

  expect crowded >= 10
}

// With so few steps, the search often gives up on a plug that it could have seated.
test "however hard a build was to fit, a part with no slots only takes slots for its connectors" {
  set_time_limit(120s)
  steps = each(3000, 100_000)
  var rng = random.new(13), checked = 0
  for round in 0..300 {
    shape = Shape { parts: 8, connectors: [3, 8][round % 2], slots: 8, plugs: 4 }
    var tangle = samples.random_catalog(edit rng, shape)
    chosen = assembled(edit rng, tangle).first_items(8 + rng.below(16))

    // Beside those, one drive fills one bay.
    bay = Slot { name: "bay", accepts: ["bay"] }
    tangle[8] = Frozen.of(Part { name: "Cage", kind: "cage", slots: [bay] })
    tangle[9] = Frozen.of(Part {
      name: "Drive",
      kind: "drive",
      plugs: [Plug { name: "p", connector: "bay" }],
    })

    part_ids = (chosen + [8, 9]).map(id => 2 * id + 1)
    extra = random_slotless(edit rng, ["bay"])
    (catalog, added) = with_any_id(edit rng, tangle, extra)
    _ = placing.place(pieces.of(catalog, part_ids), steps) catch TooComplex(_) { continue }

    build = pieces.of(catalog, part_ids + [added])
    placement = placing.place(build, steps) catch TooComplex(_) { continue }
    expect inspection.is_sound(build, placement)
    expect placement.unplaced.map(it => it.connector).sorted()
      == extra.plugs.map(it => it.connector).sorted()
    checked += 1
  }

  expect checked >= 100
}

// ## What's said about a placement

fn is_in_use(host: PieceId, slot: Slot, links: [Link]) -> Bool {
  links.any(link => link.host == host and link.slot.name == slot.name)
}

fn is_disabled(host: PieceId, slot: Slot, links: [Link]) -> Bool {
  links.any(link => {
    link.host == host and (link.slot.disables.has(slot.name) or slot.disables.has(link.slot.name))
  })
}

fn options_for(piece: PieceId, connector: Str, build: [Piece]) -> List<Link> {
  build.filter(host => host.id != piece).flat_map(host => {
    host.part.slots
      .filter(slot => slot.accepts.has(connector))
      .map(slot => Link { piece, host: host.id, slot })
  })
}

fn expected_reason(build: [Piece], left: Unplaced, links: [Link]) -> Obstacle {
  options = options_for(left.piece, left.connector, build)
  free = options.filter(it => not is_in_use(it.host, it.slot, links))
  working = free.filter(it => not is_disabled(it.host, it.slot, links))

  // No plug is left out that could simply be put in.
  expect working.all(it => hangs_from(it.host, left.piece, links))
  if options.is_empty() { return :missing }
  if free.is_empty() { return :taken }
  if working.is_empty() { :disabled } else { :circular }
}

test "each reason is true, and just the slots that are disabled are listed" {
  set_time_limit(120s)
  shape = each(
    Shape {},
    Shape { parts: 2, pieces: 5, slots: 3, plugs: 3 },
    Shape { parts: 8, pieces: 12, connectors: 4, slots: 6, plugs: 3 },
  )

  var rng = random.new(6), reasons = Map<Text, Int>(), undecided = 0
  for _ in 0..3000 {
    build =
      pieces.of(samples.random_catalog(edit rng, shape), samples.random_build(edit rng, shape))

    // A few of the largest are too complex even for the full budget, and so get no placement.
    placement = placing.place(build, steps: 200_000) catch TooComplex(_) {
      undecided += 1
      continue
    }

    links = links_of(build, placement)
    for left in placement.unplaced {
      expect left.reason == expected_reason(build, left, links)
      reasons.increment(left.reason.name)
    }

    expect placement.disabled == build.flat_map(host => {
      host.part.slots
        .filter(slot => is_disabled(host.id, slot, links))
        .map(slot => DisabledSlot { host: host.id, slot: slot.name })
    })
  }

  expect undecided <= if shape.pieces > 6 { 30 } else { 0 }
  expect reasons.size == 4 and reasons.all((_, count) => count > 100)
}
