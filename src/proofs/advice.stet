// Why an addition or a swap that's offered does no harm. None of this runs.
part of advice

// With nothing lacking, there's nothing to await.
proof fn all_are_conflicts(build: [Piece], goal: Goal, it: Progress) {
  require rules.is_right_progress(build, goal, it)

  claim if it.lacks.is_empty() or goal.needs.is_empty() {
    it.outlooks.all(outlook => outlook.awaits.is_empty())
      and it.verdict.fits == not rules.has_conflict(it.outlooks)
  }

  prove every outlook in it.outlooks {
    outlook.awaits.is_empty() or it.lacks.has(outlook.awaits[0])
  }
}

// ## Additions

proof fn no_shortfall_is_worse(later: Progress, earlier: Progress) {
  require later.outlooks.map(it => it.shortfall) == later.verdict.shortfalls
  require earlier.outlooks.map(it => it.shortfall) == earlier.verdict.shortfalls
  require later.outlooks.all(it => it.awaits.is_empty())
  require rules.conflicts_no_worse(later.outlooks, earlier.outlooks)

  claim rules.are_no_worse(later.verdict.shortfalls, earlier.verdict.shortfalls)
}

proof fn no_worse_is_harmless(before: [Piece], was: Verdict, after: [Piece], now: Verdict) {
  require rules.is_right(before, was), rules.is_right(after, now)
  require after.all_distinct(piece => piece.id)
  require rules.are_no_worse(now.shortfalls, was.shortfalls)

  claim rules.does_no_harm(before, was, after, now)

  prove rules.unseats_no_plug(before, was.connections, after, now.connections)
  prove rules.overdraws_no_further(before, after)
  prove every piece in after {
    every other in after {
      if other.id == piece.id { identical(other, piece) }
    }
  }

  prove every shortfall in now.shortfalls {
    if shortfall is :clearance(it) {
      any known in was.shortfalls {
        known is :clearance(old_one)
          and old_one.piece == it.piece
          and old_one.name == it.name
          and it.needed - it.available <= old_one.needed - old_one.available
      }
    }
  }

  prove every piece in after {
    every name, size in piece.part.measures {
      rules.clears(piece, name, size, after) or any shortfall in now.shortfalls {
        shortfall is :clearance(it) and it.name == name and rules.is_too_large(piece, it, after)
      }
    }
  }

  prove rules.crowds_no_further(before, after)
}

// ## Swaps

proof fn swap_is_harmless(
  before: [Piece],
  was: Progress,
  after: [Piece],
  now: Progress,
  goal: Goal,
) {
  require rules.is_right_progress(after, goal, now)
  require rules.is_worth_swapping(now.outlooks, was.outlooks, allows_partial: true)

  claim rules.swap_does_no_harm(before, was, after, now, goal)

  all_are_conflicts(after, goal, now)
  prove rules.swap_brings_no_conflict(now.outlooks, was.outlooks)
  if rules.is_right_progress(before, goal, was)
      and (now.lacks.is_empty() or goal.needs.is_empty()) {
    no_resource_is_worse(before, was.verdict, after, now.verdict)
  }
}

proof fn no_resource_is_worse(before: [Piece], was: Verdict, after: [Piece], now: Verdict) {
  require rules.is_right(before, was), rules.is_right(after, now)
  require every it in now.shortfalls { was.shortfalls.any(known => rules.is_as_bad(known, it)) }

  claim rules.overdraws_no_further(before, after)
}
