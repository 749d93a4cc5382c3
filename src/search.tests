// Compares the search with a model that tries every slot for every plug.
import random
import ./parts { Plug, Slot }
import ./pieces { Piece, PieceId }
import ./placing
import ./samples

data Need { piece: PieceId, plug: Plug }
data Link { piece: PieceId, host: PieceId, slot: Slot }

// Whether following links from `piece` leads to `target`.
fn hangs_from(piece: PieceId, target: PieceId, links: [Link]) -> Bool {
  piece == target or links.any(link => link.piece == piece and hangs_from(link.host, target, links))
}

fn can_join(new: Link, links: [Link]) -> Bool {
  not hangs_from(new.host, new.piece, links) and links.all(link => {
    (one, other) = (link.slot, new.slot)
    link.host != new.host
      or not (one.name == other.name
        or one.disables.has(other.name)
        or other.disables.has(one.name))
  })
}

fn can_seat(build: [Piece], needs: [Need], links: List<Link>, keeps_copies_in_order: Bool) -> Bool {
  need = needs.first() else return true
  for host in build {
    is_later_copy = host.id.part_id == need.piece.part_id and host.id.number > need.piece.number
    if keeps_copies_in_order and is_later_copy { continue }
    for slot in host.part.slots {
      link = Link { piece: need.piece, host: host.id, slot }
      if not slot.accepts.has(need.plug.connector) or not can_join(link, links) { continue }
      if can_seat(build, needs[1..], links + [link], keeps_copies_in_order) { return true }
    }
  }

  false
}

fn needs_of(build: [Piece]) -> List<Need> {
  build.flat_map(piece => piece.part.plugs.map(plug => Need { piece: piece.id, plug }))
}

fn expect_same_as_model(build: [Piece]) {
  placement = placing.place(build)
  needs = needs_of(build)
  expect placement.unplaced.is_empty() == can_seat(build, needs, [], keeps_copies_in_order: false)

  // A plug is left out only if it can't be seated along with those before it.
  var seated = List<Need>()
  for need in needs {
    if can_seat(build, seated + [need], [], keeps_copies_in_order: true) { seated.push(need) }
  }

  expect placement.connections.map(it => (it.piece, it.plug))
    == seated.map(it => (it.piece, it.plug.name))

  var links = List<Link>()
  for connection in placement.connections {
    host = build.first_where(piece => piece.id == connection.host) else panic("no such host")
    slot = host.part.slots.first_where(it => it.name == connection.slot) else panic("no such slot")
    link = Link { piece: connection.piece, host: host.id, slot }
    expect can_join(link, links)
    links.push(link)
  }
}

test "the search seats exactly the plugs that the model does" {
  set_time_limit(120s)
  var rng = random.new(1), reasons = Map<Text, Int>(), fitting = 0
  for _ in 0..3000 {
    build = pieces.of(samples.random_catalog(edit rng), samples.random_build(edit rng))
    if needs_of(build).size > 7 { continue }  // The model would take too long.
    expect_same_as_model(build)

    placement = placing.place(build)
    for plug in placement.unplaced { reasons.increment(plug.reason.name) }
    if placement.unplaced.is_empty() and placement.connections.size >= 3 { fitting += 1 }
  }

  // The builds are varied enough to mean something.
  expect fitting > 100 and reasons.size == 4 and reasons.all((_, count) => count > 100)
}
