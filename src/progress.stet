// Says how far a build is from its goal. This only reads the verdict, so a checklist can't change
// whether parts fit or where they go.
import json { Json }
import ./goals { Counts, Goal }
import ./pieces { Catalog, PartIds }
import ./placing { Connection, DisabledSlot }
import ./shortfalls { Shortfall }
import ./verdicts { Verdict }

pub data Progress { verdict: Verdict, lacks: Counts }

// It's none if the build is too complex to judge.
pub fn assess(catalog: Catalog, goal: Goal, part_ids: PartIds) -> Progress? {
  verdict = try verdicts.try_judge(catalog, part_ids)
  Progress { verdict, lacks: goal.lacks(pieces.of(catalog, part_ids)) }
}

// A verdict as clients see it. The optional fields are only for a build that has a checklist.
pub data Report is Json {
  fits: Bool,
  complete: Bool?,
  lacks: Counts?,
  shortfalls: List<Shortfall>,
  connections: List<Connection>,
  disabled: List<DisabledSlot>,
}

pub fn Progress.report(self, goal: Goal) -> Report {
  has_checklist = goal.has_checklist()
  Report {
    fits: @verdict.fits,
    complete: if has_checklist { @verdict.fits and @lacks.is_empty() } else { none },
    lacks: if has_checklist { @lacks } else { none },
    shortfalls: @verdict.shortfalls,
    connections: @verdict.connections,
    disabled: @verdict.disabled,
  }
}
