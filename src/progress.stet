// Says how far a build is from its goal. This only reads the verdict, so a checklist can't change
// whether parts fit or where they go.
import format { Flat }
import json { Json }
import ./awaiting { Outlook }
import ./goals { Counts, Goal }
import ./parts { Label }
import ./pieces { Catalog, PartIds }
import ./placing { Connection, DisabledSlot }
import ./rules
import ./shortfalls { Shortfall }
import ./verdicts { Verdict }

pub data Progress { verdict: Verdict, lacks: Counts, outlooks: List<Outlook> }

// It's none if the build is too complex to judge.
pub fn assess(catalog: Catalog, goal: Goal, part_ids: PartIds) -> Progress? {
  claim (result is none) == (verdicts.try_judge(catalog, part_ids) is none)
  claim if result is some(it) { verdicts.try_judge(catalog, part_ids) == it.verdict }
  claim if result is some(it) {
    rules.is_right_progress(pieces.of(catalog, part_ids), goal, it)
  }

  verdict = try verdicts.try_judge(catalog, part_ids)
  lacks = goal.lacks(pieces.of(catalog, part_ids))
  outlooks = awaiting.outlooks(verdict.shortfalls, lacks, goal.stock)
  Progress { verdict, lacks, outlooks }
}

// The order in which the parts were added changes neither a verdict nor what's made of it.
pub proof fn order_is_ignored(catalog: Catalog, goal: Goal, one: PartIds, other: PartIds) {
  require is_permutation(one, other)

  claim verdicts.try_judge(catalog, one) == verdicts.try_judge(catalog, other)
  claim assess(catalog, goal, one) == assess(catalog, goal, other)

  permutation_sorted(one.sorted(), other.sorted(), (a, b) => a < b)
}

pub fn Progress.conflicts(self) -> List<Shortfall> {
  claim every it: Shortfall {
    result.count(other => rules.is_as_bad(other, it)) == rules.conflicts_as_bad(it, @outlooks)
  }

  @outlooks.filter_map(it => if it.is_conflict() { it.shortfall } else { none })
}

pub fn Progress.has_conflict(self) -> Bool { @outlooks.any(it => it.is_conflict()) }

pub fn Progress.conflict_count(self) -> Int {
  claim result == rules.conflict_count(@outlooks)

  @outlooks.count(it => it.is_conflict())
}

// A verdict as clients see it. The optional fields are only for a build that has a checklist.
pub data Report is Json {
  fits: Bool,
  complete: Bool?,
  lacks: Counts?,
  shortfalls: List<Reported>,
  connections: List<Connection>,
  disabled: List<DisabledSlot>,
}

pub data Reported { shortfall: Flat<Shortfall>, awaits: List<Label>? }

pub fn Progress.report(self, goal: Goal) -> Report {
  has_checklist = goal.has_checklist()
  Report {
    fits: @verdict.fits,
    complete: if has_checklist { @verdict.fits and @lacks.is_empty() } else { none },
    lacks: if has_checklist { @lacks } else { none },
    shortfalls: @outlooks.map(it => Reported {
      shortfall: Flat(it.shortfall),
      awaits: if has_checklist { it.awaits } else { none },
    }),
    connections: @verdict.connections,
    disabled: @verdict.disabled,
  }
}
