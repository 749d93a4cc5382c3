// Judges a whole build.
import json { Json }
import ./amounts
import ./pieces { Catalog, PartIds, Piece }
import ./placing { Connection, DisabledSlot }
import ./rules
import ./search { TooComplex }
import ./shortfalls { Shortfall }

pub data Verdict is Json {
  fits: Bool,
  shortfalls: List<Shortfall>,
  connections: List<Connection>,
  disabled: List<DisabledSlot>,
}

pub fn judge(catalog: Catalog, part_ids: PartIds) -> Verdict {
  judge_pieces(pieces.of(catalog, part_ids))
}

// It's none if the build is too complex to judge.
pub fn try_judge(catalog: Catalog, part_ids: PartIds) -> Verdict? {
  judge(catalog, part_ids) catch TooComplex(_) { none }
}

fn judge_pieces(build: [Piece]) -> Verdict {
  claim if succeeds { result.fits == result.shortfalls.is_empty() }
  claim if succeeds and result.fits {
    rules.has_enough_resources(build) and rules.has_enough_clearance(build)
  }

  placement = placing.place(build)
  shortfalls = placement.unplaced.map(plug => Shortfall.slot(plug))
    + amounts.resource_shortfalls(build)
    + amounts.clearance_shortfalls(build)
  Verdict {
    fits: shortfalls.is_empty(),
    shortfalls,
    connections: placement.connections,
    disabled: placement.disabled,
  }
}

// Nothing calls this. It's here for its claim.
pub fn order_is_ignored(catalog: Catalog, one: PartIds, other: PartIds) -> Bool {
  proved require is_permutation(one, other)

  claim result

  proof permutation_sorted(one.sorted(), other.sorted(), (a, b) => a < b)
  try_judge(catalog, one) == try_judge(catalog, other)
}
