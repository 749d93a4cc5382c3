// Judges a whole build.
import json { Json }
import ./amounts
import ./attempts { TooComplex }
import ./inspection
import ./pieces { Catalog, PartIds, Piece }
import ./placing { Connection, DisabledSlot }
import ./rules
import ./shortfalls { Shortfall }

pub data Verdict is Json {
  fits: Bool,
  shortfalls: List<Shortfall>,
  connections: List<Connection>,
  disabled: List<DisabledSlot>,
}

pub fn judge(catalog: Catalog, part_ids: PartIds) -> Verdict {
  claim if succeeds { rules.is_right(pieces.of(catalog, part_ids), result) }

  judge_pieces(pieces.of(catalog, part_ids))
}

// It's none if the build is too complex to judge.
pub fn try_judge(catalog: Catalog, part_ids: PartIds) -> Verdict? {
  claim if result is some(verdict) { rules.is_right(pieces.of(catalog, part_ids), verdict) }

  judge(catalog, part_ids) catch TooComplex(_) { none }
}

fn judge_pieces(build: [Piece]) -> Verdict {
  proved require rules.has_numbered_copies(build)

  claim if succeeds { rules.is_right(build, result) }

  placement = placing.place(build)
  if not inspection.is_sound(build, placement) { panic("the search broke a rule") }
  overdrawn = amounts.resource_shortfalls(build)
  too_large = amounts.clearance_shortfalls(build)
  unplaced = placement.unplaced.map(plug => Shortfall.slot(plug))
  prove every left in placement.unplaced { rules.reports(unplaced, :plug(left.piece, left.plug)) }
  proof exact_together(build, placement.connections, unplaced, overdrawn, too_large)
  shortfalls = unplaced + overdrawn + too_large

  // If there's a shortfall of clearance, the last one shows it.
  prove rules.has_enough_clearance(build) or shortfalls[shortfalls.size - 1] is :clearance(_)
  Verdict {
    fits: shortfalls.is_empty(),
    shortfalls,
    connections: placement.connections,
    disabled: placement.disabled,
  }
}

proof fn exact_together(
  build: [Piece],
  connections: [Connection],
  unplaced: [Shortfall],
  overdrawn: [Shortfall],
  too_large: [Shortfall],
) {
  require every it in unplaced { it is :slot(_) and rules.is_real(build, it, connections) }
  require every it in overdrawn { it is :resource(_) and rules.is_real(build, it, connections) }
  require every it in too_large {
    it is :clearance(_) and rules.is_real(build, it, connections)
  }

  require rules.reports_plugs(build, unplaced, connections), rules.has_no_repeats(unplaced)
  require rules.reports_resources(build, overdrawn), rules.has_no_repeats(overdrawn)
  require every piece in build { rules.reports_clearances(piece, too_large, build) }
  require rules.has_no_repeats(too_large)

  claim rules.are_exact(build, unplaced + overdrawn + too_large, connections)
}
