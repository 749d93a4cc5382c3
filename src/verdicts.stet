// Judges a whole build.
import json { Json }
import ./amounts
import ./pieces { Catalog, PartIds, Piece }
import ./placing { Connection }
import ./rules
import ./shortfalls { Shortfall }

pub data Verdict is Json { fits: Bool, shortfalls: List<Shortfall>, connections: List<Connection> }

pub fn judge(catalog: Catalog, part_ids: PartIds) -> Verdict {
  judge_pieces(pieces.of(catalog, part_ids))
}

fn judge_pieces(build: [Piece]) -> Verdict {
  claim result.fits == result.shortfalls.is_empty()
  claim if result.fits {
    rules.has_enough_resources(build) and rules.has_enough_clearance(build)
  }

  placement = placing.place(build)
  shortfalls = placement.unplaced.map(plug => Shortfall.slot(plug))
    + amounts.resource_shortfalls(build)
    + amounts.clearance_shortfalls(build)
  Verdict { fits: shortfalls.is_empty(), shortfalls, connections: placement.connections }
}

// Nothing calls this. It's here for its claim.
pub fn order_is_ignored(catalog: Catalog, one: PartIds, other: PartIds) -> Bool {
  proved require is_permutation(one, other)

  claim result

  proof permutation_sorted(one.sorted(), other.sorted(), (a, b) => a < b)
  judge(catalog, one) == judge(catalog, other)
}
