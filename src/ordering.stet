// Looks for an order in which to put a build together, so that each piece finds enough free slots
// on those before it. Pieces that go in like that can't make a loop.
//
// This only counts slots. It overlooks that one may disable another, or be counted for two
// connectors. So if there's no order, the plugs can't all be seated, but one that's found still has
// to be tried.
//
// The proof of a verdict rests on all of this file, since finding no order shows that a build is
// short. It lets a piece plug into any copy of its part. src/later_copies.stet has a stricter
// count, on which no proof rests.
import ./bits { Bits, Position }
import ./budget
import ./layout { Layout }
import ./proofs/plans { Plan, Seat }

part proofs/ordering

// Returns the pieces whose order matters, or none if no order leaves a slot for each of the plugs.
pub fn find(layout: Layout, plugs: [Size], edit steps_left: Int) -> List<Position>? {
  proved require plugs.all_distinct(number => number)

  claim if succeeds and result is none { not plans.has_plan(layout) }

  count = Count(layout, plugs, edit steps_left)
  start = count.start()
  prove every plan: Plan {
    if plans.is_plan(layout, plan) { can_finish(layout, count.plugs, start.waiting) }
  } by {
    plan_can_finish(layout, count.plugs, plan, start.waiting)
  }

  var dead_ends = Set<Bits>()
  count.with_plugs(try count.finish(start, edit dead_ends, edit steps_left))
}

// ## Counting

// The plugs that are counted, and a tally for each piece.
pub type Count { layout: read Layout, plugs: List<Size>, pub readonly tallies: List<Tally> }

// All that matters about a piece, so two with the same tally can trade places.
pub data Tally {
  needs: List<Int>,  // for each connector, its plugs
  gives: List<Int>,  // for each connector, its slots
}

pub fn Count.new(layout: Layout, plugs: [Size], edit steps_left: Int) -> Count {
  proved require plugs.all_distinct(number => number)

  budget.spend(edit steps_left, layout.accepting.sum(slots => slots.size + layout.piece_count))
  counted = plugs_of_hosts(layout, plugs)
  tallies = tallies_of(layout, counted)
  Count { layout, plugs: counted, tallies }
}

// A piece that none of the plugs can go into may as well come last, so its own aren't counted.
fn plugs_of_hosts(layout: Layout, plugs: [Size]) -> List<Size> {
  proved require plugs.all_distinct(number => number)

  claim result.all_distinct(number => number)

  var hosts = bits.empty()
  for number in plugs {
    hosts.add_all(layout.offering[layout.plugs[number].connector])
  }

  plugs.filter(number => hosts.has(layout.plugs[number].piece))
}

fn tallies_of(layout: Layout, plugs: [Size]) -> List<Tally> {
  claim are_tallies(layout, plugs, result)

  zeros = List.filled(layout.accepting.size, 0)
  var tallies = List.filled(layout.piece_count, Tally { needs: zeros, gives: zeros })
  for at, number in plugs {
    invariant every piece, tally in tallies {
      every connector in 0..layout.accepting.size {
        tally.needs[connector] == need(layout, plugs[..at], piece, connector)
          and tally.gives[connector] == 0
      }
    }

    plug = layout.plugs[number]
    tallies[plug.piece].needs[plug.connector] += 1
  }

  for connector, slots in layout.accepting {
    for at, number in slots {
      invariant every piece, tally in tallies {
        every other in 0..layout.accepting.size {
          tally.needs[other] == need(layout, plugs, piece, other)
            and tally.gives[other]
              == if other < connector {
                gift(layout, piece, other)
              } else if other == connector {
                slots[..at].count(slot => is_slot_of(layout, slot, piece))
              } else {
                0
              }
        }
      }

      tallies[layout.slots[number].piece].gives[connector] += 1
    }
  }

  tallies
}

// Those of the pieces that have a plug that's counted.
pub fn Count.with_plugs(self, pieces: [Position]) -> List<Position> {
  pieces.filter(piece => @tallies[piece].needs.any(count => count > 0))
}

// A build that's partly put together.
pub data Stage {
  waiting: Bits,     // the pieces that aren't in yet
  spare: List<Int>,  // for each connector, the free slots on those that are
  unmet: List<Int>,  // for each connector, the plugs on those that aren't
}

pub fn Count.start(self) -> Stage {
  claim @is_at(result) and result.waiting == bits.below(@layout.piece_count)

  var unmet = List.filled(@layout.accepting.size, 0)
  for at, number in @plugs {
    invariant every connector, count in unmet { count == total(@layout, @plugs[..at], connector) }

    unmet[@layout.plugs[number].connector] += 1
  }

  Stage { waiting: bits.below(@layout.piece_count), spare: List.filled(unmet.size, 0), unmet }
}

// The stage that comes of putting the piece in.
pub fn Count.after(self, stage: Stage, piece: Position) -> Stage {
  claim result.waiting == stage.waiting.except(piece)
  claim if @is_right() and @is_at(stage) and stage.waiting.has(piece) { @is_at(result) }

  tally = @tallies[piece]
  if piece < @layout.piece_count and stage.waiting.has(piece) {
    proof counts_grow(@layout, @plugs, stage.waiting, piece)
  }

  Stage {
    waiting: stage.waiting.except(piece),
    spare: List.filled_by(
      tally.needs.size,
      at => stage.spare[at] + tally.gives[at] - tally.needs[at],
    ),
    unmet: List.filled_by(tally.needs.size, at => stage.unmet[at] - tally.needs[at]),
  }
}

// ## Looking for an order

// Returns an order for the waiting pieces. `dead_ends` has the sets of them that have none.
// allow(may-not-terminate): each level has one piece fewer waiting.
fn Count.finish(
  self,
  stage: Stage,
  edit dead_ends: Set<Bits>,
  edit steps_left: Int,
) -> List<Position>? {
  proved require @is_right(), @is_at(stage), @are_dead_ends(dead_ends)

  claim if succeeds and result is none {
    @are_dead_ends(dead_ends) and not can_finish(@layout, @plugs, stage.waiting)
  }

  if stage.waiting.is_empty() { return [] }
  budget.spend(edit steps_left, @tallies.size * (stage.spare.size + 1))
  if dead_ends.has(stage.waiting) { return none }
  choices = @choices(stage)
  for at, piece in choices {
    invariant every tried in choices[..at] {
      not can_finish(@layout, @plugs, stage.waiting.except(tried))
    }

    var order = @finish(@after(stage, piece), edit dead_ends, edit steps_left) else continue
    order.insert(0, piece)
    return order
  }

  dead_ends.add(stage.waiting)
  none
}

// The pieces that are worth trying next. Of those that are alike, that's only the first.
fn Count.choices(self, stage: Stage) -> List<Position> {
  proved require @is_right(), @is_at(stage)

  claim every piece in result { piece < @tallies.size and stage.waiting.has(piece) }
  claim lose_no_order(@layout, @plugs, stage.waiting, result)

  var choices = List<Position>()
  for piece, tally in @tallies {
    invariant every other: Position {
      if other < piece and can_go_next(@layout, @plugs, stage.waiting, other) {
        any it in choices { are_alike(@layout, @plugs, it, other) }
      }
    }

    if not stage.waiting.has(piece) or not stage.has_room_for(tally) { continue }
    if stage.loses_nothing_by(tally) {
      proof harmless_can_go_first(@layout, @plugs, stage.waiting, piece)
      return [piece]
    }

    if not choices.any(other => @tallies[other] == tally) { choices.push(piece) }
  }

  proof one_of_each_will_do(@layout, @plugs, stage.waiting, choices)
  choices
}

fn Stage.has_room_for(self, tally: Tally) -> Bool {
  for connector, count in tally.needs {
    if count > 0 and count > @spare[connector] { return false }
  }

  true
}

// Putting the piece in now can't keep another out, since each slot that it takes is either made up
// for or won't be missed.
fn Stage.loses_nothing_by(self, tally: Tally) -> Bool {
  for connector, count in tally.needs {
    if count > tally.gives[connector] and @spare[connector] < @unmet[connector] { return false }
  }

  true
}
