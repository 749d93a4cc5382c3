// The attempts that are made to seat a build's plugs, in order. No one search is quick on every
// build, so each takes over where those before it leave doubt. Most builds only need the first.
//
// 1. Seat the plugs in turn, banning each clash that comes up.
// 2. If that meets too many loops, start again, and order the pieces by counting their slots.
// 3. If a plug was left out, but it wasn't shown that one has to be, try the whole build at once.
//    If even that can't tell, the build is too complex.
// 4. If a plug was given up on, and the build fits without a slotless piece, seat that piece last.
// 5. Put each plug that's still left out into any slot that's simply free.
//
// src/search.stet does the searching, and src/budget.stet says how long each search may take.
import random
import ./bits { Position }
import ./budget
import ./free_slots
import ./layout { Layout, PlugAt }
import ./pieces { Piece }
import ./proofs/plans
import ./search { Found }
import ./proofs/seating

// It couldn't be told whether the plugs can all be seated.
pub data TooComplex {}

// Returns each plug's slot, or none for one that's left out. `numbered` is the build's layout.
pub fn seat_build(build: [Piece], numbered: Layout, steps: Int) -> List<Size?> {
  claim if succeeds { result.size == numbered.plugs.size }
  claim if succeeds and plans.has_plan(numbered) { result.all(seat => seat is not none) }
  claim if succeeds {
    every plug, seat in result { seat is not none or seating.is_stuck(numbered, result, plug) }
  }

  found = seat_plugs(numbered, steps)
  var seats = seat_slotless_last(build, numbered, found, steps).seats
  free_slots.fill(numbered, edit seats)
  seats
}

// ## Attempts 1 to 3: whether the plugs can all be seated

fn seat_plugs(numbered: Layout, steps: Int) -> Found {
  claim if succeeds { result.seats.size == numbered.plugs.size }
  claim if succeeds and plans.has_plan(numbered) { result.is_full() }

  var found = search.seat_in_turn(numbered, steps, :ban_a_few)
  if found.is_tangled { found = seat_tangled(numbered, steps) }
  if found.is_known_short or found.is_full() { return found }
  Found { seats: find_full_seating(numbered, steps) else return found }
}

// Chained fans can loop in far too many ways to ban them one at a time.
fn seat_tangled(numbered: Layout, steps: Int) -> Found {
  claim result.seats.size == numbered.plugs.size
  claim if result.is_known_short { not plans.has_plan(numbered) }

  counting_steps = budget.for_counting(steps)
  whole = search.seat_together(numbered, search.all_plugs(numbered), counting_steps, :count)
  if whole is :seated(seats) { return Found { seats } }

  var counted = search.seat_in_turn(numbered, counting_steps, :count)
  if whole is :impossible { counted.is_known_short = true }
  if counted.given_up.is_empty() and (counted.is_known_short or counted.is_full()) {
    return counted
  }

  // Counting can mislead where slots disable others or take several connectors. The better answer
  // is the one that seats the first plug on which they differ.
  banned = search.seat_in_turn(numbered, steps, :ban_all)
  order = search.seating_order(numbered)
  is_known_short = counted.is_known_short or banned.is_known_short
  best = if are_seated(counted, order) > are_seated(banned, order) { counted } else { banned }
  Found { ..best, is_known_short }
}

fn are_seated(found: Found, plugs: [Size]) -> List<Bool> {
  plugs.map(plug => found.seats[plug] is not none)
}

// It's none if that can't be done. A whole build can be far easier to decide than some of its plugs
// are, as when it has chains of fans and nothing to feed them.
fn find_full_seating(numbered: Layout, steps: Int) -> List<Size?>? {
  claim if succeeds and result is none { not plans.has_plan(numbered) }
  claim if succeeds and result is some(seats) {
    seats.size == numbered.plugs.size and seats.all(seat => seat is not none)
  }

  // One bad choice early on can take any number of steps to undo, so many short tries in different
  // orders find far more than one long try. The seed is fixed, so a build always gets the same
  // ones.
  plugs = search.all_plugs(numbered)
  var rng = random.new(0)
  for _ in 0..budget.shuffled_tries {
    var order = copy plugs
    rng.shuffle(edit order)
    match search.seat_together(numbered, order, budget.for_shuffled_try(steps), :ban_all) {
      :seated(seats) => return seats
      :impossible => return none
      :undecided => {}
    }
  }

  match search.seat_together(numbered, plugs, steps, :ban_all) {
    :seated(seats) => seats
    :impossible => none
    :undecided => fail TooComplex {}
  }
}

// ## Attempt 4: keeping a slotless piece from spoiling a build that fits without it

// A plug that a search gives up on is left out. If the build fits without some slotless piece, a
// customer may have seen that verdict before they added it. So the search for that build is run
// again, exactly as it was then, and the piece's plugs go in last.
fn seat_slotless_last(build: [Piece], numbered: Layout, take first: Found, steps: Int) -> Found {
  claim if first.seats.size == numbered.plugs.size { result.seats.size == numbered.plugs.size }
  claim if first.is_full() { result.is_full() }

  if first.is_full() or first.given_up.is_empty() { return first }
  var found = first, searches = 0
  for extra in slotless_pieces(build) {
    if found.given_up.all(plug => yields_to(build, numbered, numbered.plugs[plug], extra)) {
      continue
    }

    rest = layout.of(build[..extra] + build[extra + 1..])
    if is_plainly_short(rest, steps) { continue }
    if searches == budget.max_slotless_searches { break }
    searches += 1
    seats = seat_without(numbered, rest, extra, steps) else continue
    found = search.seat_rest(numbered, seats, steps)
  }

  found
}

// Whether a short search shows that the plugs can't all be seated.
fn is_plainly_short(numbered: Layout, steps: Int) -> Bool {
  claim if result { not plans.has_plan(numbered) }

  plugs = search.all_plugs(numbered)
  search.seat_together(numbered, plugs, budget.for_quick_look(steps), :count) is :impossible
}

// It has the last copy of each such part that has a plug. The highest id comes first, as that's the
// one to go without.
fn slotless_pieces(build: [Piece]) -> List<Position> {
  var found = List<Position>()
  for at, piece in reverse build {
    is_last_copy = not build[at + 1..].any(later => later.id.part_id == piece.id.part_id)
    if is_last_copy and piece.part.slots.is_empty() and not piece.part.plugs.is_empty() {
      found.push(at)
    }
  }

  found
}

// Whether the plug is the piece's own, or comes after one of those that has the same connector.
fn yields_to(build: [Piece], numbered: Layout, plug: PlugAt, extra: Position) -> Bool {
  plug.piece >= extra
    and build[plug.piece].part.slots.is_empty()
    and numbered.plugs.any(other => other.piece == extra and other.connector == plug.connector)
}

// If the rest of the build is found to fit, this has its seats, and none for the piece's own plugs.
// The piece has no slots, so theirs are numbered alike with it and without.
fn seat_without(numbered: Layout, rest: Layout, extra: Position, steps: Int) -> List<Size?>? {
  claim if result is some(seats) { seats.size == numbered.plugs.size }

  found = seat_plugs(rest, steps) catch TooComplex(_) { return none }
  if not found.is_full() { return none }
  own = numbered.plugs.size - rest.plugs.size
  List.filled_by(numbered.plugs.size, number => {
    piece = numbered.plugs[number].piece
    if piece == extra {
      none
    } else {
      found.seats[if piece < extra { number } else { number - own }]
    }
  })
}
