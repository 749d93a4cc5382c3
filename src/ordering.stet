// Looks for an order in which to put a build together, so that each piece finds enough free slots
// on those before it. Pieces that go in like that can't make a loop.
//
// This only counts slots. It overlooks that one may disable another, or be counted for two
// connectors. So if there's no order, the plugs can't all be seated, but one that's found still has
// to be tried.
import ./bits { Bits, Position }
import ./layout { Layout }
import ./search

// Returns the pieces whose order matters, or none if no order leaves a slot for each of the plugs.
pub fn find(layout: Layout, plugs: [Size], edit steps_left: Int) -> List<Position>? {
  search.spend(edit steps_left, layout.accepting.sum(slots => slots.size + layout.piece_count))
  counted = plugs_of_hosts(layout, plugs)
  var ordering = Ordering { tallies: tallies_of(layout, counted) }
  start = Stage {
    waiting: bits.below(layout.piece_count),
    spare: List.filled(layout.accepting.size, 0),
    unmet: count_connectors(layout, counted),
  }

  order = try ordering.finish(start, edit steps_left)
  order.filter(piece => ordering.tallies[piece].needs.any(count => count > 0))
}

// A piece that none of the plugs can go into may as well come last, so its own aren't counted.
fn plugs_of_hosts(layout: Layout, plugs: [Size]) -> List<Size> {
  var hosts = bits.empty()
  for number in plugs {
    hosts.add_all(layout.offering[layout.plugs[number].connector])
  }

  plugs.filter(number => hosts.has(layout.plugs[number].piece))
}

fn count_connectors(layout: Layout, plugs: [Size]) -> List<Int> {
  var counts = List.filled(layout.accepting.size, 0)
  for number in plugs { counts[layout.plugs[number].connector] += 1 }
  counts
}

// How many plugs and slots a piece has, for each connector.
type Tally { needs: List<Int>, gives: List<Int> }

fn tallies_of(layout: Layout, plugs: [Size]) -> List<Tally> {
  zeros = List.filled(layout.accepting.size, 0)
  var tallies = List.filled(layout.piece_count, Tally { needs: zeros, gives: zeros })
  for number in plugs {
    plug = layout.plugs[number]
    tallies[plug.piece].needs[plug.connector] += 1
  }

  for connector, slots in layout.accepting {
    for number in slots { tallies[layout.slots[number].piece].gives[connector] += 1 }
  }

  tallies
}

// A build that's partly put together.
type Stage {
  waiting: Bits,     // the pieces that aren't in yet
  spare: List<Int>,  // for each connector, the free slots on those that are
  unmet: List<Int>,  // for each connector, the plugs on those that aren't
}

fn Stage.has_room_for(self, tally: Tally) -> Bool {
  for connector, count in tally.needs {
    if count > @spare[connector] { return false }
  }

  true
}

// Putting it in now can't keep another piece out, since each slot that it takes is either made up
// for or won't be missed.
fn Stage.loses_nothing_to(self, tally: Tally) -> Bool {
  for connector, count in tally.needs {
    if count > tally.gives[connector] and @spare[connector] < @unmet[connector] { return false }
  }

  true
}

fn Stage.after(self, piece: Position, tally: Tally) -> Stage {
  Stage {
    waiting: @waiting.without(bits.only(piece)),
    spare: List.filled_by(@spare.size, at => @spare[at] + tally.gives[at] - tally.needs[at]),
    unmet: List.filled_by(@unmet.size, at => @unmet[at] - tally.needs[at]),
  }
}

type Ordering { tallies: List<Tally>, dead_ends: Set<Stage> = Set() }

// Returns an order for the waiting pieces.
// allow(may-not-terminate): each level has one piece fewer waiting.
fn Ordering.finish(edit self, stage: Stage, edit steps_left: Int) -> List<Position>? {
  if stage.waiting.is_empty() { return [] }
  search.spend(edit steps_left, @tallies.size * (stage.spare.size + 1))
  if @dead_ends.has(stage) { return none }
  for piece in @choices(stage) {
    var order = @finish(stage.after(piece, @tallies[piece]), edit steps_left) else continue
    order.insert(0, piece)
    return order
  }

  @dead_ends.add(stage)
  none
}

// The pieces that are worth trying next. Of those that are alike, that's only the first.
fn Ordering.choices(self, stage: Stage) -> List<Position> {
  var choices = List<Position>()
  for piece, tally in @tallies {
    if not stage.waiting.has(piece) or not stage.has_room_for(tally) { continue }
    if stage.loses_nothing_to(tally) { return [piece] }
    if not choices.any(other => @tallies[other] == tally) { choices.push(piece) }
  }

  choices
}
