// Says which of the catalog's parts a build could take. Each is tried by judging the build that it
// would make, so the advice can't disagree with the verdict that follows it.
import json { Json }
import ./goals { Goal }
import ./parts { Name, Part }
import ./pieces { Catalog, PartIds, Piece, max_pieces }
import ./progress { Progress }
import ./rules
import ./shortfalls
import ./verdicts { Verdict }

part proofs/advice

// What came of trying one part. It's undecided if a build with that part was too complex to judge.
pub data Findings<T> { items: List<T> = [], is_undecided: Bool = false }

pub data NamedPart is Json { id: Int, name: Name }

fn named(catalog: Catalog, id: Int) -> NamedPart {
  NamedPart { id, name: described(catalog, id).name }
}

fn described(catalog: Catalog, id: Int) -> Frozen<Part> {
  catalog.get(id) else panic("the catalog has the build's parts and the candidate")
}

// ## Additions

// `resolves` counts the build's shortfalls that would go away. If the build has a checklist,
// `wanted` says whether it lacks the part's kind.
pub data Addition is Json { part: NamedPart, resolves: Int, wanted: Bool? }

// `now` is the progress of `part_ids`.
pub fn additions(
  catalog: Catalog,
  goal: Goal,
  part_ids: PartIds,
  now: Progress,
  candidate: Int,
) -> Findings<Addition> {
  // The candidate is listed exactly when there's room for it, and it makes no conflict worse.
  claim if not rules.has_place_for(described(catalog, candidate).kind, part_ids, now.lacks) {
    result.items.is_empty() and not result.is_undecided
  } else if progress.assess(catalog, goal, part_ids + [candidate]) is some(then) {
    not result.is_undecided
      and result.items.size
        == if rules.conflicts_no_worse(then.outlooks, now.outlooks) { 1 } else { 0 }
  } else {
    result.items.is_empty() and result.is_undecided
  }

  claim every addition in result.items { addition.part.id == candidate }
  claim every addition in result.items {
    if goal.needs.is_empty() {
      addition.wanted is none
    } else {
      addition.wanted == now.lacks.has(described(catalog, candidate).kind)
    }
  }

  // If it leaves nothing lacking, as with no checklist, it makes no shortfall of any sort worse.
  claim every addition in result.items {
    if rules.is_right_progress(pieces.of(catalog, part_ids), goal, now) {
      progress.assess(catalog, goal, part_ids + [candidate]) is some(then)
        and addition.resolves
          == rules.resolved_count(then.verdict.shortfalls, now.verdict.shortfalls)
        and if then.lacks.is_empty() or goal.needs.is_empty() {
          rules.does_no_harm(
            pieces.of(catalog, part_ids),
            now.verdict,
            pieces.of(catalog, part_ids + [candidate]),
            then.verdict,
          )
        }
    }
  }

  is_wanted = now.lacks.has(described(catalog, candidate).kind)
  reserved = if is_wanted { 0 } else { now.lacks.values().sum() }
  if part_ids.size + reserved >= max_pieces { return Findings {} }
  then = progress.assess(catalog, goal, part_ids + [candidate])
    else return Findings { is_undecided: true }
  if not is_worth_adding(then, now) { return Findings {} }

  spec before = pieces.of(catalog, part_ids)
  spec after = pieces.of(catalog, part_ids + [candidate])
  prove if rules.is_right_progress(before, goal, now) and then.lacks.is_empty() {
    rules.does_no_harm(before, now.verdict, after, then.verdict)
  } by {
    all_are_conflicts(after, goal, then)
    no_shortfall_is_worse(then, now)
    no_worse_is_harmless(before, now.verdict, after, then.verdict)
  }

  resolves = shortfalls.resolved_count(then.verdict.shortfalls, now.verdict.shortfalls)
  wanted: Bool? = if goal.has_checklist() { is_wanted } else { none }
  Findings { items: [Addition { part: named(catalog, candidate), resolves, wanted }] }
}

// The rule for an addition: each conflict was already one, and hasn't grown.
fn is_worth_adding(then: Progress, now: Progress) -> Bool {
  claim result == rules.conflicts_no_worse(then.outlooks, now.outlooks)

  shortfalls.are_no_worse_after_addition(then.conflicts(), now.conflicts())
}

// ## Swaps

// One copy of a part is taken out, and another part of the same kind goes in. If partial swaps were
// asked for, `remaining` counts the conflicts that the build would then have.
pub data Replacement is Json { remove: NamedPart, add: NamedPart, remaining: Int? = none }

// The ways in which the candidate would leave the build with no conflict, or if `allows_partial`,
// would get it part of the way there. `now` is the progress of `part_ids`.
pub fn replacements(
  catalog: Catalog,
  goal: Goal,
  part_ids: PartIds,
  now: Progress,
  candidate: Int,
  allows_partial: Bool = false,
) -> Findings<Replacement> {
  claim every it in result.items {
    it.add.id == candidate
      and rules.may_swap(catalog, part_ids, it.remove.id, candidate)
      and progress.assess(catalog, goal, swapped(part_ids, it.remove.id, candidate)) is some(then)
      and rules.is_worth_swapping(then.outlooks, now.outlooks, allows_partial)
      and if allows_partial {
        it.remaining is some(count) and count == rules.conflict_count(then.outlooks)
      } else {
        it.remaining is none
      }
  }

  claim every it in result.items {
    ids = swapped(part_ids, it.remove.id, candidate)
    progress.assess(catalog, goal, ids) is some(then)
      and rules.swap_does_no_harm(
        pieces.of(catalog, part_ids),
        now,
        pieces.of(catalog, ids),
        then,
        goal,
      )
  }

  // No swap is passed over without a word.
  claim every removed in part_ids {
    if rules.may_swap(catalog, part_ids, removed, candidate) {
      if progress.assess(catalog, goal, swapped(part_ids, removed, candidate)) is some(then) {
        not rules.is_worth_swapping(then.outlooks, now.outlooks, allows_partial)
          or result.items.any(it => it.remove.id == removed)
      } else {
        result.is_undecided
      }
    }
  }

  var found = Findings<Replacement> {}
  distinct_ids = Set.of(part_ids).keys()
  for at, removed in distinct_ids {
    invariant every done in distinct_ids[..at] {
      if rules.may_swap(catalog, part_ids, done, candidate) {
        if progress.assess(catalog, goal, swapped(part_ids, done, candidate)) is some(then) {
          not rules.is_worth_swapping(then.outlooks, now.outlooks, allows_partial)
            or found.items.any(it => it.remove.id == done)
        } else {
          found.is_undecided
        }
      }
    }

    if removed == candidate
        or described(catalog, removed).kind != described(catalog, candidate).kind {
      continue
    }

    then = progress.assess(catalog, goal, swapped(part_ids, removed, candidate)) else {
      found.is_undecided = true
      continue
    }

    if not then.has_conflict() or (allows_partial and is_worth_partial_swap(then, now)) {
      spec after = pieces.of(catalog, swapped(part_ids, removed, candidate))
      proof swap_is_harmless(pieces.of(catalog, part_ids), now, after, then, goal)
      found.items.push(Replacement {
        remove: named(catalog, removed),
        add: named(catalog, candidate),
        remaining: if allows_partial { then.conflict_count() } else { none },
      })
    }
  }

  found
}

// The rule for a partial swap. Leaving fewer conflicts isn't enough, since it mustn't trade two for
// a new or larger one.
fn is_worth_partial_swap(then: Progress, now: Progress) -> Bool {
  claim result == rules.swap_helps(then.outlooks, now.outlooks)

  then.conflict_count() < now.conflict_count()
    and shortfalls.are_no_worse_after_swap(then.conflicts(), now.conflicts())
}

fn swapped(part_ids: PartIds, removed: Int, added: Int) -> PartIds {
  claim is_permutation(result + [removed], part_ids + [added])

  var ids = part_ids
  ids[part_ids.find(removed) else panic("only a part of the build is removed")] = added
  ids
}
