// Keeps a piece that has no slots from spoiling a build that fits without it.
//
// No search is quick on every build, and a plug that it gives up on is left out. If the build fits
// without some slotless piece, a customer may have seen that verdict before they added it. So the
// search for that build is run again, exactly as it was then, and the piece's plugs go in last.
import ./bits { Position }
import ./budget
import ./layout { Layout, PlugAt }
import ./pieces { Piece }
import ./search { Found, TooComplex }

// `numbered` is the build's layout, and `first` is what the search found for it.
pub fn recheck(build: [Piece], numbered: Layout, take first: Found, steps: Int) -> Found {
  claim if succeeds and first.seats.size == numbered.plugs.size {
    result.seats.size == numbered.plugs.size
  }

  claim if succeeds and first.is_full() { result.is_full() }

  if first.is_full() or first.given_up.is_empty() { return first }
  var found = first, searches = 0
  for extra in slotless_pieces(build) {
    if found.given_up.all(plug => yields_to(build, numbered, numbered.plugs[plug], extra)) {
      continue
    }

    rest = layout.of(build[..extra] + build[extra + 1..])
    if search.is_plainly_short(rest, steps) { continue }
    if searches == budget.max_slotless_searches { break }
    searches += 1
    seats = seat_without(numbered, rest, extra, steps) else continue
    found = search.seat_rest(numbered, seats, steps)
  }

  found
}

// It has the last copy of each such part that has a plug. The highest id comes first, as that's the
// one to go without.
fn slotless_pieces(build: [Piece]) -> List<Position> {
  var found = List<Position>()
  for at, piece in reverse build {
    is_last_copy = not build[at + 1..].any(later => later.id.part_id == piece.id.part_id)
    if is_last_copy and piece.part.slots.is_empty() and not piece.part.plugs.is_empty() {
      found.push(at)
    }
  }

  found
}

// Whether the plug is the piece's own, or comes after one of those that has the same connector.
fn yields_to(build: [Piece], numbered: Layout, plug: PlugAt, extra: Position) -> Bool {
  plug.piece >= extra
    and build[plug.piece].part.slots.is_empty()
    and numbered.plugs.any(other => other.piece == extra and other.connector == plug.connector)
}

// If the rest of the build is found to fit, this has its seats, and none for the piece's own plugs.
// The piece has no slots, so theirs are numbered alike with it and without.
fn seat_without(numbered: Layout, rest: Layout, extra: Position, steps: Int) -> List<Size?>? {
  claim if result is some(seats) { seats.size == numbered.plugs.size }

  found = search.seat_plugs(rest, steps) catch TooComplex(_) { return none }
  if not found.is_full() { return none }
  own = numbered.plugs.size - rest.plugs.size
  List.filled_by(numbered.plugs.size, number => {
    piece = numbered.plugs[number].piece
    if piece == extra {
      none
    } else {
      found.seats[if piece < extra { number } else { number - own }]
    }
  })
}
