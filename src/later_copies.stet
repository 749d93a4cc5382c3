// Looks for an order as src/ordering.stet does, but one in which no piece needs a slot on a later
// copy of its part, since the search never uses those. That only matters where two copies have
// different plugs to seat, and it takes longer, so it's only tried if the plain order didn't work.
//
// Nothing here is proved, and no proof rests on it. An order that it finds still has to be tried,
// and finding none is never taken to show that a build is short.
import ./bits { Bits, Position }
import ./budget
import ./layout { Layout }
import ./ordering { Count, Stage, Tally }

// Returns the pieces whose order matters, or none if there's no such order.
pub fn find_order(layout: Layout, plugs: [Size], edit steps_left: Int) -> List<Position>? {
  proved require plugs.all_distinct(number => number)

  count = Count(layout, plugs, edit steps_left)
  var search = OrderSearch(layout, count)
  start = StrictStage { counts: count.start() }
  if search.is_stuck_on_one_connector(start, edit steps_left) { return none }
  count.with_plugs(try search.finish(start, edit steps_left))
}

type Bars {
  guests: Bits = bits.empty(),  // the pieces that can't plug into this one
  hosts: Bits = bits.empty(),   // those that it can't plug into
}

// A free slot that some of the waiting pieces can't use.
type Reserved { connector: Size, barred_guests: Bits }

fn reserve(connector: Size, barred_guests: Bits) -> Reserved? {
  if barred_guests.is_empty() { none } else { Reserved { connector, barred_guests } }
}

fn Reserved.is_open_to(self, piece: Position, connector: Size) -> Bool {
  @connector == connector and not @barred_guests.has(piece)
}

// The reserved slots are among those that `counts` has spare.
type StrictStage { counts: Stage, reserved: List<Reserved> = [] }

fn StrictStage.has_room_for(self, piece: Position, tally: Tally) -> Bool {
  for connector, needed in tally.needs {
    if needed == 0 { continue }
    barred = @reserved.count(it => it.connector == connector and it.barred_guests.has(piece))
    if needed > @counts.spare[connector] - barred { return false }
  }

  true
}

// There's already a slot for every waiting plug with this connector, whichever ones they take.
fn StrictStage.has_plenty(self, connector: Size) -> Bool {
  @counts.spare[connector] - @reserved.count(it => it.connector == connector)
    >= @counts.unmet[connector]
}

type OrderSearch {
  count: read Count,
  bars: List<Bars>,      // for each piece
  shut_out: List<Bits>,  // for each connector, the pieces that need it and can't use all its slots
  dead_ends: Set<StrictStage> = Set(),
}

// Neighbors with the same plugs to seat need no bar, since the earlier is always put in first.
fn OrderSearch.new(layout: Layout, count: Count) -> OrderSearch {
  tallies = count.tallies
  var bars = List.filled(tallies.size, Bars {})
  var shut_out = List.filled(layout.accepting.size, bits.empty())
  for piece, barred in layout.barred_hosts {
    var is_alike = true
    for host in piece + 1..tallies.size {
      is_alike = is_alike and tallies[host].needs == tallies[piece].needs
      if is_alike or not barred.has(host) { continue }
      bars[piece].hosts.add(host)
      bars[host].guests.add(piece)
      for connector, needed in tallies[piece].needs {
        if needed > 0 and tallies[host].gives[connector] > 0 { shut_out[connector].add(piece) }
      }
    }
  }

  OrderSearch { count, bars, shut_out }
}

// If the bars on one connector leave no order, that's far quicker to find with the others lifted.
fn OrderSearch.is_stuck_on_one_connector(self, start: StrictStage, edit steps_left: Int) -> Bool {
  for connector, barred in @shut_out {
    if barred.is_empty() { continue }
    var eased = OrderSearch { ..self, shut_out: List.filled(@shut_out.size, bits.empty()) }
    eased.shut_out[connector] = barred
    if eased.finish(start, edit steps_left) is none { return true }
  }

  false
}

// Returns an order for the waiting pieces.
// allow(may-not-terminate): each level has one piece fewer waiting.
fn OrderSearch.finish(edit self, stage: StrictStage, edit steps_left: Int) -> List<Position>? {
  if stage.counts.waiting.is_empty() { return [] }
  budget.spend(edit steps_left, @bars.size * (stage.counts.spare.size + stage.reserved.size + 1))
  if @dead_ends.has(stage) { return none }
  for piece in @choices(stage) {
    for left in ways_to_plug_in(piece, @count.tallies[piece], stage.reserved, edit steps_left) {
      var order = @finish(@after(stage, piece, left), edit steps_left) else continue
      order.insert(0, piece)
      return order
    }
  }

  @dead_ends.add(stage)
  none
}

// The pieces that are worth trying next. Of those that are alike, that's only the first.
fn OrderSearch.choices(self, stage: StrictStage) -> List<Position> {
  var choices = List<Position>()
  for piece, tally in @count.tallies {
    if not stage.counts.waiting.has(piece) or not stage.has_room_for(piece, tally) { continue }
    if @is_harmless(stage, tally) { return [piece] }
    if not choices.any(other => @count.tallies[other] == tally and @bars[other] == @bars[piece]) {
      choices.push(piece)
    }
  }

  choices
}

// Putting the piece in now can't keep another out, since each slot that it takes is either made up
// for or won't be missed.
fn OrderSearch.is_harmless(self, stage: StrictStage, tally: Tally) -> Bool {
  for connector, needed in tally.needs {
    if needed == 0 or stage.has_plenty(connector) { continue }

    // While slots differ in who can use them, a piece may be needed later to trade one for another.
    if needed > tally.gives[connector] or @shut_out[connector].overlaps(stage.counts.waiting) {
      return false
    }
  }

  true
}

// Each way is the reserved slots that it leaves. A plug takes one of those if it can, since any
// other is at least as useful to the pieces that follow.
fn ways_to_plug_in(
  piece: Position,
  tally: Tally,
  reserved: List<Reserved>,
  edit steps_left: Int,
) -> List<List<Reserved>> {
  var ways: List<List<Reserved>> = [reserved]
  if reserved.is_empty() { return ways }
  for connector, needed in tally.needs {
    for _ in 0..needed {
      var next = Set<List<Reserved>>()
      for way in ways {
        open = Set.of(way.filter(it => it.is_open_to(piece, connector)))
        budget.spend(edit steps_left, way.size * (open.size + 1))
        if open.is_empty() { next.add(way) }
        for taken in open {
          at = way.find(taken) else panic("it came from that list")
          next.add(way[..at] + way[at + 1..])
        }
      }

      ways = next.keys()
    }
  }

  ways
}

// `left` is the reserved slots that the piece didn't take.
fn OrderSearch.after(self, stage: StrictStage, piece: Position, left: [Reserved]) -> StrictStage {
  counts = @count.after(stage.counts, piece)
  waiting = counts.waiting
  var reserved = left.filter_map(it => reserve(it.connector, it.barred_guests.among(waiting)))
  for connector, given in @count.tallies[piece].gives {
    barred = @bars[piece].guests.among(@shut_out[connector]).among(waiting)
    if reserve(connector, barred) is some(slot) { reserved.grow_by(given, slot) }
  }

  StrictStage { counts, reserved }
}
