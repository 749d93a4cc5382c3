// The ways in which a build can fail to fit.
import json { Json }
import ./parts { Label }
import ./pieces { PieceId }
import ./rules

pub type Shortfall = slot(Unplaced) | resource(Overdrawn) | clearance(TooLarge)
pub Shortfall is Json { tag = :member("type") }

pub data Unplaced { piece: PieceId, plug: Label, connector: Label, reason: Obstacle }

pub type Obstacle =
  | missing   // No other piece has a slot for the connector.
  | taken     // Those slots all serve other plugs.
  | disabled  // One is free, but a slot that's in use disables it.
  | circular  // One is free, but its piece is fed by this one.

pub data Overdrawn { name: Label, needed: Int, available: Int }
pub data TooLarge { piece: PieceId, name: Label, needed: Int, available: Int }

// Whether each of `later` was already among `earlier`, and hasn't grown. An addition renumbers no
// piece, so it has to be the same copy that falls short.
pub fn are_no_worse_after_addition(later: [Shortfall], earlier: [Shortfall]) -> Bool {
  claim result == rules.are_no_worse(later, earlier)

  later.all(shortfall => earlier.any(known => shortfall.is_within(known)))
}

// The same for a swap, which can renumber the copies of a part. So it doesn't matter which copies
// fall short in some way, but no more of them may.
pub fn are_no_worse_after_swap(later: [Shortfall], earlier: [Shortfall]) -> Bool {
  claim result == every it in later {
    later.count(other => rules.is_as_bad(other, it))
      <= earlier.count(other => rules.is_as_bad(other, it))
  }

  (now, was) = (group_by_fault(later), group_by_fault(earlier))
  later.all(it => count_as_bad(it, now) <= count_as_bad(it, was))
}

// What a shortfall is about, whichever copy of a part has it.
type Fault =
  | plug(part_id: Int, name: Label)
  | resource(Label)
  | clearance(part_id: Int, name: Label)

fn Shortfall.fault(self) -> Fault {
  match self {
    :slot(it) => :plug(it.piece.part_id, it.plug)
    :resource(it) => :resource(it.name)
    :clearance(it) => :clearance(it.piece.part_id, it.name)
  }
}

type ByFault = Map<Fault, List<Shortfall>>

fn group_by_fault(all: [Shortfall]) -> ByFault {
  claim every it: Shortfall {
    as_bad_in_group(it, result) == all.count(other => rules.is_as_bad(other, it))
  } by {
    counted_by_fault(it, all)
  }

  all.group_by(it => it.fault())
}

fn count_as_bad(it: Shortfall, groups: ByFault) -> Int {
  claim result == as_bad_in_group(it, groups)

  alike = groups.get(it.fault()) else return 0
  alike.count(other => other.deficit() >= it.deficit())
}

spec fn as_bad_in_group(it: Shortfall, groups: ByFault) -> Int {
  alike = groups.get(it.fault()) else return 0
  alike.count(other => rules.deficit(other) >= rules.deficit(it))
}

proof fn counted_by_fault(it: Shortfall, all: [Shortfall]) {
  claim all
      .filter(other => other.fault() == it.fault())
      .count(other => rules.deficit(other) >= rules.deficit(it))
    == all.count(other => rules.is_as_bad(other, it))

  if not all.is_empty() { counted_by_fault(it, all[..all.size - 1]) }
}

// How many of `earlier` are gone from `later`.
pub fn resolved_count(later: [Shortfall], earlier: [Shortfall]) -> Int {
  claim result == rules.resolved_count(later, earlier)

  earlier.count(known => not later.any(shortfall => shortfall.has_subject_of(known)))
}

fn Shortfall.is_within(self, known: Shortfall) -> Bool {
  claim result
    == (rules.subject_of(self) == rules.subject_of(known)
      and rules.deficit(self) <= rules.deficit(known))

  @has_subject_of(known) and @deficit() <= known.deficit()
}

fn Shortfall.has_subject_of(self, known: Shortfall) -> Bool {
  claim result == (rules.subject_of(self) == rules.subject_of(known))

  match self {
    :slot(now) => known is :slot(was) and was.piece == now.piece and was.plug == now.plug
    :resource(now) => known is :resource(was) and was.name == now.name
    :clearance(now) => known is :clearance(was) and was.piece == now.piece and was.name == now.name
  }
}

// How far it falls short.
pub fn Shortfall.deficit(self) -> Int {
  match self {
    :slot(_) => 1
    :resource(it) => it.needed - it.available
    :clearance(it) => it.needed - it.available
  }
}
