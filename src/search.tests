// Compares the search with a model that tries every slot for every plug.
import random
import ./parts { Plug, Slot }
import ./pieces { Piece, PieceId }
import ./placing { DisabledSlot, Placement }
import ./samples { Shape }
import ./shortfalls { Obstacle, Unplaced }

data Need { piece: PieceId, plug: Plug }
data Link { piece: PieceId, host: PieceId, slot: Slot }

// Whether following links from `piece` leads to `target`.
fn hangs_from(piece: PieceId, target: PieceId, links: [Link]) -> Bool {
  piece == target or links.any(link => link.piece == piece and hangs_from(link.host, target, links))
}

fn can_join(new: Link, links: [Link]) -> Bool {
  not hangs_from(new.host, new.piece, links) and links.all(link => {
    (one, other) = (link.slot, new.slot)
    link.host != new.host
      or not (one.name == other.name
        or one.disables.has(other.name)
        or other.disables.has(one.name))
  })
}

fn is_later_copy(host: PieceId, piece: PieceId) -> Bool {
  host.part_id == piece.part_id and host.number > piece.number
}

fn can_seat(build: [Piece], needs: [Need], links: List<Link>, keeps_copies_in_order: Bool) -> Bool {
  need = needs.first() else return true
  for host in build {
    if keeps_copies_in_order and is_later_copy(host.id, need.piece) { continue }
    for slot in host.part.slots {
      link = Link { piece: need.piece, host: host.id, slot }
      if not slot.accepts.has(need.plug.connector) or not can_join(link, links) { continue }
      if can_seat(build, needs[1..], links + [link], keeps_copies_in_order) { return true }
    }
  }

  false
}

fn needs_of(build: [Piece]) -> List<Need> {
  build.flat_map(piece => piece.part.plugs.map(plug => Need { piece: piece.id, plug }))
}

fn expect_same_as_model(build: [Piece]) {
  placement = placing.place(build)
  needs = needs_of(build)
  expect placement.unplaced.is_empty() == can_seat(build, needs, [], keeps_copies_in_order: false)

  // A plug is left out only if it can't be seated along with those before it.
  var seated = List<Need>()
  for need in needs {
    if can_seat(build, seated + [need], [], keeps_copies_in_order: true) { seated.push(need) }
  }

  // Only a plug that's left over goes into a later copy.
  searched = placement.connections.filter(it => not is_later_copy(it.host, it.piece))
  expect searched.map(it => (it.piece, it.plug)) == seated.map(it => (it.piece, it.plug.name))

  _ = links_of(build, placement)
}

// It also expects each to be allowed.
fn links_of(build: [Piece], placement: Placement) -> List<Link> {
  var links = List<Link>()
  for connection in placement.connections {
    host = build.first_where(piece => piece.id == connection.host) else panic("no such host")
    slot = host.part.slots.first_where(it => it.name == connection.slot) else panic("no such slot")
    link = Link { piece: connection.piece, host: host.id, slot }
    expect can_join(link, links)
    links.push(link)
  }

  links
}

test "the search seats exactly the plugs that the model does" {
  set_time_limit(120s)
  var rng = random.new(1), reasons = Map<Text, Int>(), fitting = 0
  for _ in 0..3000 {
    build = pieces.of(samples.random_catalog(edit rng), samples.random_build(edit rng))
    if needs_of(build).size > 7 { continue }  // The model would take too long.
    expect_same_as_model(build)

    placement = placing.place(build)
    for plug in placement.unplaced { reasons.increment(plug.reason.name) }
    if placement.unplaced.is_empty() and placement.connections.size >= 3 { fitting += 1 }
  }

  // The builds are varied enough to mean something.
  expect fitting > 100 and reasons.size == 4 and reasons.all((_, count) => count > 100)
}

// ## What's said about a placement

fn is_in_use(host: PieceId, slot: Slot, links: [Link]) -> Bool {
  links.any(link => link.host == host and link.slot.name == slot.name)
}

fn is_disabled(host: PieceId, slot: Slot, links: [Link]) -> Bool {
  links.any(link => {
    link.host == host and (link.slot.disables.has(slot.name) or slot.disables.has(link.slot.name))
  })
}

fn expected_reason(build: [Piece], left: Unplaced, links: [Link]) -> Obstacle {
  options = build.filter(host => host.id != left.piece).flat_map(host => {
    host.part.slots
      .filter(slot => slot.accepts.has(left.connector))
      .map(slot => Link { piece: left.piece, host: host.id, slot })
  })

  free = options.filter(it => not is_in_use(it.host, it.slot, links))
  working = free.filter(it => not is_disabled(it.host, it.slot, links))

  // No plug is left out that could simply be put in.
  expect working.all(it => hangs_from(it.host, left.piece, links))
  if options.is_empty() { return :missing }
  if free.is_empty() { return :taken }
  if working.is_empty() { :disabled } else { :circular }
}

test "each reason is true, and just the slots that are disabled are listed" {
  set_time_limit(120s)
  shape = each(
    Shape {},
    Shape { parts: 2, pieces: 5, slots: 3, plugs: 3 },
    Shape { parts: 8, pieces: 12, connectors: 4, slots: 6, plugs: 3 },
  )

  var rng = random.new(6), reasons = Map<Text, Int>(), undecided = 0
  for _ in 0..3000 {
    build =
      pieces.of(samples.random_catalog(edit rng, shape), samples.random_build(edit rng, shape))

    // A few of the largest are too complex even for the full budget, and so get no placement.
    placement = placing.place(build, steps: 200_000) catch TooComplex(_) {
      undecided += 1
      continue
    }

    links = links_of(build, placement)
    for left in placement.unplaced {
      expect left.reason == expected_reason(build, left, links)
      reasons.increment(left.reason.name)
    }

    expect placement.disabled == build.flat_map(host => {
      host.part.slots
        .filter(slot => is_disabled(host.id, slot, links))
        .map(slot => DisabledSlot { host: host.id, slot: slot.name })
    })
  }

  expect undecided <= if shape.pieces > 6 { 200 } else { 0 }
  expect reasons.size == 4 and reasons.all((_, count) => count > 100)
}
