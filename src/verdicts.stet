// Judges a whole build.
import json { Json }
import ./amounts
import ./inspection
import ./pieces { Catalog, PartIds, Piece }
import ./placing { Connection, DisabledSlot }
import ./rules
import ./search { TooComplex }
import ./shortfalls { Shortfall }

pub data Verdict is Json {
  fits: Bool,
  shortfalls: List<Shortfall>,
  connections: List<Connection>,
  disabled: List<DisabledSlot>,
}

pub fn judge(catalog: Catalog, part_ids: PartIds) -> Verdict {
  claim if succeeds { rules.is_right(pieces.of(catalog, part_ids), result) }

  judge_pieces(pieces.of(catalog, part_ids))
}

// It's none if the build is too complex to judge.
pub fn try_judge(catalog: Catalog, part_ids: PartIds) -> Verdict? {
  claim if result is some(verdict) { rules.is_right(pieces.of(catalog, part_ids), verdict) }

  judge(catalog, part_ids) catch TooComplex(_) { none }
}

fn judge_pieces(build: [Piece]) -> Verdict {
  claim if succeeds { rules.is_right(build, result) }

  placement = placing.place(build)
  if not inspection.is_sound(build, placement) { panic("the search broke a rule") }
  overdrawn = amounts.resource_shortfalls(build)
  too_large = amounts.clearance_shortfalls(build)
  shortfalls = placement.unplaced.map(plug => Shortfall.slot(plug)) + overdrawn + too_large

  // If there's a shortfall of clearance, the last one shows it.
  prove rules.has_enough_clearance(build) or shortfalls[shortfalls.size - 1] is :clearance(_)
  Verdict {
    fits: shortfalls.is_empty(),
    shortfalls,
    connections: placement.connections,
    disabled: placement.disabled,
  }
}

// Nothing calls this. It's here for its claim.
pub fn order_is_ignored(catalog: Catalog, one: PartIds, other: PartIds) -> Bool {
  proved require is_permutation(one, other)

  claim result

  proof permutation_sorted(one.sorted(), other.sorted(), (a, b) => a < b)
  try_judge(catalog, one) == try_judge(catalog, other)
}
