// Looks for an order in which to put a build together, so that each piece finds enough free slots
// on those before it. Pieces that go in like that can't make a loop.
//
// This only counts slots. It overlooks that one may disable another, or be counted for two
// connectors. So if there's no order, the plugs can't all be seated, but one that's found still has
// to be tried.
import ./bits { Bits, Position }
import ./budget
import ./layout { Layout }
import ./plans { Plan, Seat }

part proofs/ordering

// A piece never plugs into a later copy of its part. That only matters where the two have different
// plugs to seat, and heeding it takes longer.
pub type Copies = ignored | heeded

// Returns the pieces whose order matters, or none if no order leaves a slot for each of the plugs.
pub fn find(
  layout: Layout,
  plugs: [Size],
  copies: Copies,
  edit steps_left: Int,
) -> List<Position>? {
  proved require plugs.all_distinct(number => number)

  claim if succeeds and result is none and copies is :ignored { not plans.has_plan(layout) }

  budget.spend(edit steps_left, layout.accepting.sum(slots => slots.size + layout.piece_count))
  counted = plugs_of_hosts(layout, plugs)
  var ordering = Ordering(layout, counted)
  start = ordering.start()
  if copies is :heeded {
    ordering.bar_later_copies()
    if ordering.is_stuck_on_one_connector(start, edit steps_left) { return none }
  }

  prove every plan: Plan {
    if plans.is_plan(layout, plan) { can_finish(layout, counted, start.waiting) }
  } by {
    plan_can_finish(layout, counted, plan, start.waiting)
  }

  order = try ordering.finish(start, edit steps_left)
  order.filter(piece => ordering.tallies[piece].needs.any(count => count > 0))
}

// A piece that none of the plugs can go into may as well come last, so its own aren't counted.
fn plugs_of_hosts(layout: Layout, plugs: [Size]) -> List<Size> {
  proved require plugs.all_distinct(number => number)

  claim result.all_distinct(number => number)

  var hosts = bits.empty()
  for number in plugs {
    hosts.add_all(layout.offering[layout.plugs[number].connector])
  }

  plugs.filter(number => hosts.has(layout.plugs[number].piece))
}

// All that matters about a piece, so two with the same tally can trade places.
type Tally {
  needs: List<Int>,                    // for each connector, its plugs
  gives: List<Int>,                    // for each connector, its slots
  barred_guests: Bits = bits.empty(),  // the pieces that can't plug into it
  barred_hosts: Bits = bits.empty(),   // those that it can't plug into
}

fn tallies_of(layout: Layout, plugs: [Size]) -> List<Tally> {
  claim are_tallies(layout, plugs, result)

  zeros = List.filled(layout.accepting.size, 0)
  var tallies = List.filled(layout.piece_count, Tally { needs: zeros, gives: zeros })
  for at, number in plugs {
    invariant every piece, tally in tallies {
      every connector in 0..layout.accepting.size {
        tally.needs[connector] == need(layout, plugs[..at], piece, connector)
          and tally.gives[connector] == 0
      }
    }

    plug = layout.plugs[number]
    tallies[plug.piece].needs[plug.connector] += 1
  }

  for connector, slots in layout.accepting {
    for at, number in slots {
      invariant every piece, tally in tallies {
        every other in 0..layout.accepting.size {
          tally.needs[other] == need(layout, plugs, piece, other)
            and tally.gives[other]
              == if other < connector {
                gift(layout, piece, other)
              } else if other == connector {
                slots[..at].count(slot => is_slot_of(layout, slot, piece))
              } else {
                0
              }
        }
      }

      tallies[layout.slots[number].piece].gives[connector] += 1
    }
  }

  tallies
}

// A free slot that some of the waiting pieces can't use.
type Reserved { connector: Size, barred_guests: Bits }

fn Reserved.is_open_to(self, piece: Position, connector: Size) -> Bool {
  @connector == connector and not @barred_guests.has(piece)
}

// A build that's partly put together.
type Stage {
  waiting: Bits,                  // the pieces that aren't in yet
  spare: List<Int>,               // for each connector, the free slots on those that are
  unmet: List<Int>,               // for each connector, the plugs on those that aren't
  reserved: List<Reserved> = [],  // These are among the spare ones.
}

fn Stage.has_room_for(self, piece: Position, tally: Tally) -> Bool {
  for connector, count in tally.needs {
    if count == 0 { continue }
    barred = @reserved.count(it => it.connector == connector and it.barred_guests.has(piece))
    if count > @spare[connector] - barred { return false }
  }

  true
}

// There's already a slot for every waiting plug with this connector, whichever ones they take.
fn Stage.has_plenty(self, connector: Size) -> Bool {
  @spare[connector] - @reserved.count(it => it.connector == connector) >= @unmet[connector]
}

type Ordering {
  layout: read Layout,
  plugs: [Size],
  tallies: List<Tally>,
  shut_out: List<Bits>,  // for each connector, the pieces that need it and can't use all its slots
  dead_ends: Set<Stage> = Set(),
}

fn Ordering.new(layout: Layout, plugs: [Size]) -> Ordering {
  shut_out = List.filled(layout.accepting.size, bits.empty())
  Ordering { layout, plugs, tallies: tallies_of(layout, plugs), shut_out }
}

fn Ordering.start(self) -> Stage {
  claim @is_at(result) and result.waiting == bits.below(@layout.piece_count)

  var unmet = List.filled(@layout.accepting.size, 0)
  for at, number in @plugs {
    invariant every connector, count in unmet { count == total(@layout, @plugs[..at], connector) }

    unmet[@layout.plugs[number].connector] += 1
  }

  Stage { waiting: bits.below(@layout.piece_count), spare: List.filled(unmet.size, 0), unmet }
}

// Neighbors with the same plugs to seat need no bar, since the earlier is always put in first.
fn Ordering.bar_later_copies(edit self) {
  for piece, barred in @layout.barred_hosts {
    var is_alike = true
    for host in piece + 1..@tallies.size {
      is_alike = is_alike and @tallies[host].needs == @tallies[piece].needs
      if is_alike or not barred.has(host) { continue }
      @tallies[piece].barred_hosts.add(host)
      @tallies[host].barred_guests.add(piece)
      for connector, count in @tallies[piece].needs {
        if count > 0 and @tallies[host].gives[connector] > 0 { @shut_out[connector].add(piece) }
      }
    }
  }
}

// If the bars on one connector leave no order, that's far quicker to find with the others lifted.
fn Ordering.is_stuck_on_one_connector(self, start: Stage, edit steps_left: Int) -> Bool {
  for connector, barred in @shut_out {
    if barred.is_empty() { continue }
    var eased = Ordering { ..self, shut_out: List.filled(@shut_out.size, bits.empty()) }
    eased.shut_out[connector] = barred
    if eased.finish(start, edit steps_left) is none { return true }
  }

  false
}

// Returns an order for the waiting pieces.
// allow(may-not-terminate): each level has one piece fewer waiting.
fn Ordering.finish(edit self, stage: Stage, edit steps_left: Int) -> List<Position>? {
  claim if succeeds and result is none and (old self).is_plain() and (old self).is_at(stage) {
    @is_plain() and not can_finish(@layout, @plugs, stage.waiting)
  }

  if stage.waiting.is_empty() { return [] }
  budget.spend(edit steps_left, @tallies.size * (stage.spare.size + stage.reserved.size + 1))
  if @dead_ends.has(stage) { return none }
  spec is_plain = @is_plain() and @is_at(stage)
  choices = @choices(stage)
  for at, piece in choices {
    invariant if is_plain {
      @is_plain() and every tried in choices[..at] {
        not can_finish(@layout, @plugs, stage.waiting.except(tried))
      }
    }

    for way, left in ways_to_plug_in(piece, @tallies[piece], stage.reserved, edit steps_left) {
      invariant if is_plain {
        @is_plain() and (way == 0 or not can_finish(@layout, @plugs, stage.waiting.except(piece)))
      }

      var order = @finish(@after(stage, piece, left), edit steps_left) else continue
      order.insert(0, piece)
      return order
    }
  }

  @dead_ends.add(stage)
  none
}

// The pieces that are worth trying next. Of those that are alike, that's only the first.
fn Ordering.choices(self, stage: Stage) -> List<Position> {
  claim every piece in result { piece < @tallies.size and stage.waiting.has(piece) }
  claim if @is_plain() and @is_at(stage) { lose_no_order(@layout, @plugs, stage.waiting, result) }

  var choices = List<Position>()
  for piece, tally in @tallies {
    invariant every it in choices { it < @tallies.size and stage.waiting.has(it) }
    invariant if @is_plain() and @is_at(stage) {
      every other: Position {
        if other < piece and can_go_next(@layout, @plugs, stage.waiting, other) {
          any it in choices { are_alike(@layout, @plugs, it, other) }
        }
      }
    }

    if not stage.waiting.has(piece) or not stage.has_room_for(piece, tally) { continue }
    if @is_harmless(stage, tally) {
      proof harmless_can_go_first(@layout, @plugs, stage.waiting, piece)
      return [piece]
    }

    if not choices.any(other => @tallies[other] == tally) { choices.push(piece) }
  }

  proof one_of_each_will_do(@layout, @plugs, stage.waiting, choices)
  choices
}

// Putting it in now can't keep another piece out, since each slot that it takes is either made up
// for or won't be missed.
fn Ordering.is_harmless(self, stage: Stage, tally: Tally) -> Bool {
  for connector, count in tally.needs {
    if count == 0 or stage.has_plenty(connector) { continue }

    // While slots differ in who can use them, a piece may be needed later to trade one for another.
    if count > tally.gives[connector] or @shut_out[connector].overlaps(stage.waiting) {
      return false
    }
  }

  true
}

// Each way is the reserved slots that it leaves. A plug takes one of those if it can, since any
// other is at least as useful to the pieces that follow.
fn ways_to_plug_in(
  piece: Position,
  tally: Tally,
  reserved: List<Reserved>,
  edit steps_left: Int,
) -> List<List<Reserved>> {
  claim if succeeds and reserved.is_empty() { result.size == 1 and result[0].is_empty() }

  var ways: List<List<Reserved>> = [reserved]
  if reserved.is_empty() { return ways }
  for connector, count in tally.needs {
    for _ in 0..count {
      var next = Set<List<Reserved>>()
      for way in ways {
        open = Set.of(way.filter(it => it.is_open_to(piece, connector)))
        budget.spend(edit steps_left, way.size * (open.size + 1))
        if open.is_empty() { next.add(way) }
        for taken in open {
          at = way.find(taken) else panic("it came from that list")
          next.add(way[..at] + way[at + 1..])
        }
      }

      ways = next.keys()
    }
  }

  ways
}

// `left` is the reserved slots that the piece didn't take.
fn Ordering.after(self, stage: Stage, piece: Position, left: [Reserved]) -> Stage {
  claim result.waiting == stage.waiting.except(piece)
  claim if @is_plain() and @is_at(stage) and stage.waiting.has(piece) and left.is_empty() {
    @is_at(result)
  }

  tally = @tallies[piece]
  waiting = stage.waiting.except(piece)
  if piece < @layout.piece_count and stage.waiting.has(piece) {
    proof counts_grow(@layout, @plugs, stage.waiting, piece)
  }

  var reserved = left.filter_map(it => reserve(it.connector, it.barred_guests.among(waiting)))
  for connector, count in tally.gives {
    barred = tally.barred_guests.among(@shut_out[connector]).among(waiting)
    if reserve(connector, barred) is some(slot) { reserved.grow_by(count, slot) }
  }

  Stage {
    waiting,
    spare: List.filled_by(
      tally.needs.size,
      at => stage.spare[at] + tally.gives[at] - tally.needs[at],
    ),
    unmet: List.filled_by(tally.needs.size, at => stage.unmet[at] - tally.needs[at]),
    reserved,
  }
}

fn reserve(connector: Size, barred_guests: Bits) -> Reserved? {
  if barred_guests.is_empty() { none } else { Reserved { connector, barred_guests } }
}
