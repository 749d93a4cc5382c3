// What it means for a build to fit, as terms for claims. None of this runs, and it calls none of
// the code that it judges.
import ./awaiting { Outlook }
import ./gains { Gains, Stock }
import ./goals { Counts, Goal }
import ./parts { Label, Slot }
import ./pieces { Catalog, Piece, PieceId }
import ./placing { Connection, DisabledSlot, Placement }
import ./progress { Progress, Report }
import ./shortfalls { Overdrawn, Shortfall, TooLarge, Unplaced }
import ./verdicts { Verdict }

// Copies of a part are alike, and come in order of their numbers.
pub spec fn has_numbered_copies(build: [Piece]) -> Bool {
  every i in 0..build.size {
    every j in 0..i {
      if build[i].id.part_id == build[j].id.part_id {
        identical(build[i].part, build[j].part) and build[j].id.number < build[i].id.number
      }
    }
  }
}

// ## Slots and cables

pub spec fn shares_no_slot(connections: [Connection]) -> Bool {
  every i in 0..connections.size {
    every j in 0..i {
      connections[i].host != connections[j].host or connections[i].slot != connections[j].slot
    }
  }
}

pub spec fn seats_no_plug_twice(connections: [Connection]) -> Bool {
  every i in 0..connections.size {
    every j in 0..i {
      connections[i].piece != connections[j].piece or connections[i].plug != connections[j].plug
    }
  }
}

// Each of these pieces plugs into one of them, so following their plugs never comes to an end.
pub spec fn is_loop(members: [PieceId], connections: [Connection]) -> Bool {
  not members.is_empty() and every member in members {
    any connection in connections { connection.piece == member and members.has(connection.host) }
  }
}

pub spec fn has_no_loop(connections: [Connection]) -> Bool {
  every members: List<PieceId> { not is_loop(members, connections) }
}

// The slot that `connection` uses disables none that any of `connections` uses.
pub spec fn disables_none_in_use(
  build: [Piece],
  connection: Connection,
  connections: [Connection],
) -> Bool {
  every host in build {
    every slot in host.part.slots {
      if host.id == connection.host and slot.name == connection.slot {
        every other in connections { other.host != host.id or not slot.disables.has(other.slot) }
      }
    }
  }
}

// It joins a plug of one of the build's pieces to a slot of another, which accepts it.
pub spec fn joins_what_fits(build: [Piece], connection: Connection) -> Bool {
  connection.piece != connection.host and any piece in build {
    piece.id == connection.piece and any plug in piece.part.plugs {
      plug.name == connection.plug and any host in build {
        host.id == connection.host and any slot in host.part.slots {
          slot.name == connection.slot and slot.accepts.has(plug.connector)
        }
      }
    }
  }
}

pub spec fn are_proper(build: [Piece], connections: [Connection]) -> Bool {
  shares_no_slot(connections)
    and seats_no_plug_twice(connections)
    and has_no_loop(connections)
    and every connection in connections {
      joins_what_fits(build, connection) and disables_none_in_use(build, connection, connections)
    }
}

pub spec fn is_connected(piece: Piece, plug: Label, connections: [Connection]) -> Bool {
  any connection in connections { connection.piece == piece.id and connection.plug == plug }
}

pub spec fn connects_every_plug(build: [Piece], connections: [Connection]) -> Bool {
  every piece in build {
    every plug in piece.part.plugs { is_connected(piece, plug.name, connections) }
  }
}

// These connections put the whole build together.
pub spec fn assemble(build: [Piece], connections: [Connection]) -> Bool {
  are_proper(build, connections) and connects_every_plug(build, connections)
}

pub spec fn can_be_assembled(build: [Piece]) -> Bool {
  any connections: List<Connection> { assemble(build, connections) }
}

// Each of the piece's plugs has a slot, or is reported as having none.
pub spec fn accounts_for_plugs(piece: Piece, placement: Placement) -> Bool {
  every plug in piece.part.plugs {
    is_connected(piece, plug.name, placement.connections)
      or any left in placement.unplaced { left.piece == piece.id and left.plug == plug.name }
  }
}

// It names one of the build's plugs, which really has no slot.
pub spec fn is_left_out(build: [Piece], left: Unplaced, connections: [Connection]) -> Bool {
  any piece in build {
    piece.id == left.piece
      and piece.part.plugs.any(plug => plug.name == left.plug and plug.connector == left.connector)
      and not is_connected(piece, left.plug, connections)
  }
}

pub spec fn reports_no_plug_twice(unplaced: [Unplaced]) -> Bool {
  every i in 0..unplaced.size {
    every j in 0..i {
      unplaced[i].piece != unplaced[j].piece or unplaced[i].plug != unplaced[j].plug
    }
  }
}

pub spec fn is_sound(build: [Piece], placement: Placement) -> Bool {
  are_proper(build, placement.connections)
    and reports_no_plug_twice(placement.unplaced)
    and placement.unplaced.all(left => is_left_out(build, left, placement.connections))
    and every piece in build { accounts_for_plugs(piece, placement) }
}

// ## What's said about a placement

pub spec fn is_in_use(host: Piece, slot: Slot, connections: [Connection]) -> Bool {
  any it in connections { it.host == host.id and it.slot == slot.name }
}

pub spec fn is_disabled(host: Piece, slot: Slot, connections: [Connection]) -> Bool {
  any other in host.part.slots {
    is_in_use(host, other, connections)
      and (other.disables.has(slot.name) or slot.disables.has(other.name))
  }
}

pub spec fn names_disabled_slot(
  build: [Piece],
  it: DisabledSlot,
  connections: [Connection],
) -> Bool {
  any host in build {
    any slot in host.part.slots {
      it.host == host.id and it.slot == slot.name and is_disabled(host, slot, connections)
    }
  }
}

pub spec fn are_the_disabled(
  build: [Piece],
  listed: [DisabledSlot],
  connections: [Connection],
) -> Bool {
  listed.all(it => names_disabled_slot(build, it, connections)) and every host in build {
    every slot in host.part.slots {
      not is_disabled(host, slot, connections)
        or listed.any(it => it.host == host.id and it.slot == slot.name)
    }
  }
}

pub spec type SlotState = free | taken | disabled

pub spec fn state_of(host: Piece, slot: Slot, connections: [Connection]) -> SlotState {
  if is_disabled(host, slot, connections) {
    :disabled
  } else if is_in_use(host, slot, connections) {
    :taken
  } else {
    :free
  }
}

// Another piece has a slot for the plug, in this state.
pub spec fn has_option(
  build: [Piece],
  left: Unplaced,
  connections: [Connection],
  state: SlotState,
) -> Bool {
  any host in build {
    host.id != left.piece and any slot in host.part.slots {
      slot.accepts.has(left.connector) and state_of(host, slot, connections) == state
    }
  }
}

// Following plugs from `start` leads to `end`, since no group that has one and is never plugged out
// of can lack the other.
pub spec fn hangs_from(start: PieceId, end: PieceId, connections: [Connection]) -> Bool {
  every group: List<PieceId> {
    if group.has(start) and connections.all(it => not group.has(it.piece) or group.has(it.host)) {
      group.has(end)
    }
  }
}

// Putting the plug in any free slot that accepts it would make a loop.
pub spec fn free_options_loop(build: [Piece], left: Unplaced, connections: [Connection]) -> Bool {
  every host in build {
    every slot in host.part.slots {
      if slot.accepts.has(left.connector) and state_of(host, slot, connections) is :free {
        hangs_from(host.id, left.piece, connections)
      }
    }
  }
}

pub spec fn has_right_reason(build: [Piece], left: Unplaced, connections: [Connection]) -> Bool {
  free_options_loop(build, left, connections)
    and if has_option(build, left, connections, :free) {
      left.reason is :circular
    } else if has_option(build, left, connections, :disabled) {
      left.reason is :disabled
    } else if has_option(build, left, connections, :taken) {
      left.reason is :taken
    } else {
      left.reason is :missing
    }
}

// ## Resources and clearances

pub spec fn consumed(pieces: [Piece], name: Label) -> Int {
  pieces.sum(piece => piece.part.consumes.get(name) else 0)
}

pub spec fn provided(pieces: [Piece], name: Label) -> Int {
  pieces.sum(piece => piece.part.provides.get(name) else 0)
}

pub spec fn has_enough_resources(pieces: [Piece]) -> Bool {
  every piece in pieces {
    every name, _ in piece.part.consumes { consumed(pieces, name) <= provided(pieces, name) }
  }
}

pub spec fn narrowed_for(piece: Piece, name: Label, pieces: [Piece]) -> Int {
  pieces.sum(other => if other.id == piece.id { 0 } else { other.part.narrows.get(name) else 0 })
}

// A piece of this size is within what each other piece allows, beside all that's in its way.
pub spec fn clears(piece: Piece, name: Label, size: Int, pieces: [Piece]) -> Bool {
  every other in pieces {
    if other.id != piece.id and other.part.allows.get(name) is some(allowed) {
      size + narrowed_for(piece, name, pieces) <= allowed
    }
  }
}

pub spec fn has_room(piece: Piece, pieces: [Piece]) -> Bool {
  every name, size in piece.part.measures { clears(piece, name, size, pieces) }
}

pub spec fn has_enough_clearance(pieces: [Piece]) -> Bool {
  every piece in pieces { has_room(piece, pieces) }
}

// ## Shortfalls

// What a shortfall is about.
pub spec type Subject = plug(PieceId, Label) | resource(Label) | clearance(PieceId, Label)

pub spec fn subject_of(shortfall: Shortfall) -> Subject {
  match shortfall {
    :slot(it) => :plug(it.piece, it.plug)
    :resource(it) => :resource(it.name)
    :clearance(it) => :clearance(it.piece, it.name)
  }
}

pub spec fn reports(shortfalls: [Shortfall], subject: Subject) -> Bool {
  any shortfall in shortfalls { subject_of(shortfall) == subject }
}

pub spec fn has_no_repeats(shortfalls: [Shortfall]) -> Bool {
  shortfalls.all_distinct(shortfall => subject_of(shortfall))
}

pub spec fn is_overdrawn(build: [Piece], it: Overdrawn) -> Bool {
  it.needed == consumed(build, it.name)
    and it.available == provided(build, it.name)
    and it.needed > it.available
}

// It's the largest size that would clear.
pub spec fn is_room(piece: Piece, name: Label, room: Int, build: [Piece]) -> Bool {
  clears(piece, name, room, build) and not clears(piece, name, room + 1, build)
}

pub spec fn is_too_large(piece: Piece, it: TooLarge, build: [Piece]) -> Bool {
  it.piece == piece.id
    and piece.part.measures.get(it.name) is some(size)
    and it.needed == size
    and is_room(piece, it.name, it.available, build)
    and it.needed > it.available
}

// The build does fall short in this way, and by just these amounts.
pub spec fn is_real(build: [Piece], shortfall: Shortfall, connections: [Connection]) -> Bool {
  match shortfall {
    :slot(it) => is_left_out(build, it, connections) and has_right_reason(build, it, connections)
    :resource(it) => is_overdrawn(build, it)
    :clearance(it) => any piece in build { is_too_large(piece, it, build) }
  }
}

pub spec fn reports_plugs(
  build: [Piece],
  shortfalls: [Shortfall],
  connections: [Connection],
) -> Bool {
  every piece in build {
    every plug in piece.part.plugs {
      is_connected(piece, plug.name, connections) or reports(shortfalls, :plug(piece.id, plug.name))
    }
  }
}

pub spec fn reports_resources(build: [Piece], shortfalls: [Shortfall]) -> Bool {
  every name: Label {
    consumed(build, name) <= provided(build, name) or reports(shortfalls, :resource(name))
  }
}

pub spec fn reports_clearances(piece: Piece, shortfalls: [Shortfall], build: [Piece]) -> Bool {
  every name, size in piece.part.measures {
    clears(piece, name, size, build) or reports(shortfalls, :clearance(piece.id, name))
  }
}

// They're all real, none is missing, and none is there twice.
pub spec fn are_exact(build: [Piece], shortfalls: [Shortfall], connections: [Connection]) -> Bool {
  shortfalls.all(shortfall => is_real(build, shortfall, connections))
    and reports_plugs(build, shortfalls, connections)
    and reports_resources(build, shortfalls)
    and build.all(piece => reports_clearances(piece, shortfalls, build))
    and has_no_repeats(shortfalls)
}

// ## The whole build

// With these connections, the build has no conflict of any kind.
pub spec fn fits(build: [Piece], connections: [Connection]) -> Bool {
  assemble(build, connections) and has_enough_resources(build) and has_enough_clearance(build)
}

pub spec fn can_fit(build: [Piece]) -> Bool {
  any connections: List<Connection> { fits(build, connections) }
}

// All that a customer can rely on in a verdict, whether or not their build fits.
pub spec fn is_right(build: [Piece], verdict: Verdict) -> Bool {
  verdict.fits == verdict.shortfalls.is_empty()
    and are_proper(build, verdict.connections)
    and are_exact(build, verdict.shortfalls, verdict.connections)
    and are_the_disabled(build, verdict.disabled, verdict.connections)
    and verdict.fits == can_fit(build)
    and verdict.shortfalls.any(it => it is :slot(_)) == not can_be_assembled(build)
    and verdict.shortfalls.any(it => it is :resource(_)) == not has_enough_resources(build)
    and verdict.shortfalls.any(it => it is :clearance(_)) == not has_enough_clearance(build)
    and if verdict.fits { fits(build, verdict.connections) }
}

// ## Checklists

pub spec fn copies_of(build: [Piece], kind: Label) -> Int {
  build.count(piece => piece.part.kind == kind)
}

pub spec fn are_the_lacks(build: [Piece], needs: Counts, lacks: Counts) -> Bool {
  every kind: Label {
    (lacks.get(kind) else 0) == max(0, (needs.get(kind) else 0) - copies_of(build, kind))
  }
}

pub spec fn has_all_needs(build: [Piece], needs: Counts) -> Bool {
  every kind, needed in needs { copies_of(build, kind) >= needed }
}

// These follow README.md's numbered rules for `awaits`.

pub spec fn gain(part: Gains, shortfall: Shortfall) -> Int {
  match shortfall {
    :slot(it) => part.connectors.get(it.connector) else 0
    :resource(it) => part.resources.get(it.name) else 0
    :clearance(_) => 0
  }
}

// It's 0 unless it's positive.
pub spec fn best_gain(parts: [Gains], shortfall: Shortfall) -> Int {
  claim result >= 0 and every part in parts { gain(part, shortfall) <= result }
  claim result == 0 or any part in parts { gain(part, shortfall) == result }

  last = parts.last() else return 0
  max(best_gain(parts[..parts.size - 1], shortfall), gain(last, shortfall))
}

pub spec fn kind_gain(kind: Label, shortfall: Shortfall, stock: Stock) -> Int {
  if stock.get(kind) is some(parts) { best_gain(parts, shortfall) } else { 0 }
}

pub spec fn shared_deficit(shortfall: Shortfall, all: [Shortfall]) -> Int {
  if shortfall is :slot(it) {
    all.count(other => other is :slot(left) and left.connector == it.connector)
  } else {
    deficit(shortfall)
  }
}

pub spec fn reach(shortfall: Shortfall, lacks: Counts, stock: Stock) -> Int {
  lacks.entry_list().sum(it => kind_gain(it.key, shortfall, stock) * it.value)
}

// Rule 4.
pub spec fn could_meet(
  kind: Label,
  it: Shortfall,
  all: [Shortfall],
  lacks: Counts,
  stock: Stock,
) -> Bool {
  lacks.has(kind)
    and kind_gain(kind, it, stock) > 0
    and reach(it, lacks, stock) >= shared_deficit(it, all)
}

pub spec fn alone_could_meet(
  kind: Label,
  it: Shortfall,
  all: [Shortfall],
  lacks: Counts,
  stock: Stock,
) -> Bool {
  every other: Label { could_meet(other, it, all, lacks, stock) == (other == kind) }
}

// Rule 5.
pub spec fn is_dead_end(kind: Label, all: [Shortfall], lacks: Counts, stock: Stock) -> Bool {
  lacks.get(kind) == 1
    and not (stock.get(kind) is some(parts) and any part in parts {
      every it in all {
        if alone_could_meet(kind, it, all, lacks, stock) {
          gain(part, it) >= shared_deficit(it, all)
        }
      }
    })
}

pub spec fn awaits(
  kind: Label,
  it: Shortfall,
  all: [Shortfall],
  lacks: Counts,
  stock: Stock,
) -> Bool {
  it is not :clearance(_)
    and could_meet(kind, it, all, lacks, stock)
    and not (alone_could_meet(kind, it, all, lacks, stock) and is_dead_end(kind, all, lacks, stock))
}

pub spec fn is_right_outlook(it: Outlook, all: [Shortfall], lacks: Counts, stock: Stock) -> Bool {
  it.awaits.is_sorted() and it.awaits.all_distinct(kind => kind) and every kind: Label {
    it.awaits.has(kind) == awaits(kind, it.shortfall, all, lacks, stock)
  }
}

// Whatever the rules say, nobody is sent for a kind that they have enough of, or that can't help.
pub spec fn raises_no_false_hope(it: Outlook, lacks: Counts, stock: Stock) -> Bool {
  every kind in it.awaits {
    lacks.has(kind)
      and stock.get(kind) is some(parts)
      and any part in parts { gain(part, it.shortfall) > 0 }
  }
}

pub spec fn is_right_progress(build: [Piece], goal: Goal, it: Progress) -> Bool {
  is_right(build, it.verdict)
    and are_the_lacks(build, goal.needs, it.lacks)
    and it.lacks.is_empty() == has_all_needs(build, goal.needs)
    and it.outlooks.map(outlook => outlook.shortfall) == it.verdict.shortfalls
    and every outlook in it.outlooks {
      is_right_outlook(outlook, it.verdict.shortfalls, it.lacks, goal.stock)
        and raises_no_false_hope(outlook, it.lacks, goal.stock)
    }
}

// Whatever else the report says, it has all of this verdict, unchanged.
pub spec fn shows_verdict(report: Report, verdict: Verdict) -> Bool {
  report.fits == verdict.fits
    and report.shortfalls.map(it => it.shortfall.value) == verdict.shortfalls
    and report.connections == verdict.connections
    and report.disabled == verdict.disabled
}

pub spec fn shows_progress(report: Report, build: [Piece], goal: Goal, it: Progress) -> Bool {
  if goal.needs.is_empty() {
    report.complete is none
      and report.lacks is none
      and report.shortfalls.all(shown => shown.awaits is none)
  } else {
    report.complete == (fits(build, report.connections) and has_all_needs(build, goal.needs))
      and identical(report.lacks, some(it.lacks))
      and report.shortfalls.size == it.outlooks.size
      and every at, shown in report.shortfalls { shown.awaits == it.outlooks[at].awaits }
  }
}

// ## Advice

pub spec fn deficit(shortfall: Shortfall) -> Int {
  match shortfall {
    :slot(_) => 1
    :resource(it) => it.needed - it.available
    :clearance(it) => it.needed - it.available
  }
}

// No shortfall is new, and none has grown.
pub spec fn are_no_worse(later: [Shortfall], earlier: [Shortfall]) -> Bool {
  every now in later {
    any was in earlier {
      subject_of(was) == subject_of(now) and deficit(now) <= deficit(was)
    }
  }
}

pub spec fn has_conflict(outlooks: [Outlook]) -> Bool {
  any it in outlooks { it.awaits.is_empty() }
}

// The rule for an addition: each conflict was a conflict before, and hasn't grown.
pub spec fn conflicts_no_worse(later: [Outlook], earlier: [Outlook]) -> Bool {
  every now in later {
    not now.awaits.is_empty() or any was in earlier {
      was.awaits.is_empty()
        and subject_of(was.shortfall) == subject_of(now.shortfall)
        and deficit(now.shortfall) <= deficit(was.shortfall)
    }
  }
}

// A part of a kind that isn't lacking has to leave room for all that is.
pub spec fn has_place_for(kind: Label, part_ids: [Int], lacks: Counts) -> Bool {
  part_ids.size < 64 and (lacks.has(kind) or part_ids.size + 1 + lacks.values().sum() <= 64)
}

pub spec fn resolved_count(later: [Shortfall], earlier: [Shortfall]) -> Int {
  earlier.count(was => not reports(later, subject_of(was)))
}

// The next three say what an addition must never do, in terms of the builds before and after it,
// and not of their shortfalls.

// A plug that has no slot was there before, and had none then either.
pub spec fn unseats_no_plug(
  before: [Piece],
  was: [Connection],
  after: [Piece],
  now: [Connection],
) -> Bool {
  every piece in after {
    every plug in piece.part.plugs {
      is_connected(piece, plug.name, now) or any earlier in before {
        earlier.id == piece.id and not is_connected(earlier, plug.name, was)
      }
    }
  }
}

pub spec fn overdraws_no_further(before: [Piece], after: [Piece]) -> Bool {
  every name: Label {
    consumed(after, name) - provided(after, name)
      <= max(0, consumed(before, name) - provided(before, name))
  }
}

// A piece that's too large was there before, and any trim that would have done then still would.
pub spec fn crowds_no_further(before: [Piece], after: [Piece]) -> Bool {
  every piece in after {
    every name, size in piece.part.measures {
      clears(piece, name, size, after) or any earlier in before {
        earlier.id == piece.id
          and earlier.part.measures.get(name) is some(was)
          and every trim: Int {
            if clears(earlier, name, was - trim, before) { clears(piece, name, size - trim, after) }
          }
      }
    }
  }
}

pub spec fn does_no_harm(before: [Piece], was: Verdict, after: [Piece], now: Verdict) -> Bool {
  unseats_no_plug(before, was.connections, after, now.connections)
    and overdraws_no_further(before, after)
    and crowds_no_further(before, after)
    and (now.fits or not was.fits)
}

// One of the build's parts makes way for a different part of the same kind.
pub spec fn may_swap(catalog: Catalog, part_ids: [Int], removed: Int, added: Int) -> Bool {
  part_ids.has(removed)
    and removed != added
    and catalog.get(removed) is some(old_part)
    and catalog.get(added) is some(new_part)
    and old_part.kind == new_part.kind
}

pub spec fn conflict_count(outlooks: [Outlook]) -> Int {
  outlooks.count(it => it.awaits.is_empty())
}

// They're about the same thing, though perhaps on different copies of a part.
pub spec fn is_same_fault(one: Shortfall, other: Shortfall) -> Bool {
  match one {
    :slot(it) =>
      other is :slot(that) and that.piece.part_id == it.piece.part_id and that.plug == it.plug
    :resource(it) => other is :resource(that) and that.name == it.name
    :clearance(it) =>
      other is :clearance(that) and that.piece.part_id == it.piece.part_id and that.name == it.name
  }
}

pub spec fn is_as_bad(other: Shortfall, it: Shortfall) -> Bool {
  is_same_fault(it, other) and deficit(other) >= deficit(it)
}

pub spec fn conflicts_as_bad(it: Shortfall, outlooks: [Outlook]) -> Int {
  outlooks.count(other => other.awaits.is_empty() and is_as_bad(other.shortfall, it))
}

// The rule for a partial swap: there are fewer conflicts, and none is new, is larger or has spread
// to more copies of its part.
pub spec fn swap_helps(later: [Outlook], earlier: [Outlook]) -> Bool {
  conflict_count(later) < conflict_count(earlier) and every it in later {
    not it.awaits.is_empty()
      or conflicts_as_bad(it.shortfall, later) <= conflicts_as_bad(it.shortfall, earlier)
  }
}

pub spec fn is_worth_swapping(later: [Outlook], earlier: [Outlook], allows_partial: Bool) -> Bool {
  not has_conflict(later) or (allows_partial and swap_helps(later, earlier))
}

// Whatever that rule says, each conflict after a swap was a conflict before, and hasn't grown.
pub spec fn swap_brings_no_conflict(later: [Outlook], earlier: [Outlook]) -> Bool {
  every now in later {
    not now.awaits.is_empty() or any was in earlier {
      was.awaits.is_empty() and is_as_bad(was.shortfall, now.shortfall)
    }
  }
}

// If nothing is lacking, as with no checklist, it also overdraws no resource further, and a build
// that's left with no conflict fits.
pub spec fn swap_does_no_harm(
  before: [Piece],
  was: Progress,
  after: [Piece],
  now: Progress,
  goal: Goal,
) -> Bool {
  swap_brings_no_conflict(now.outlooks, was.outlooks)
    and if now.lacks.is_empty() or goal.needs.is_empty() {
      (if is_right_progress(before, goal, was) { overdraws_no_further(before, after) })
        and (has_conflict(now.outlooks)
          or (now.verdict.fits and fits(after, now.verdict.connections)))
    }
}
