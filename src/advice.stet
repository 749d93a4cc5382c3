// Says which of the catalog's parts a build could take. Each is tried by judging the build that it
// would make, so the advice can't disagree with the verdict that follows it.
import json { Json }
import ./parts { Name, Part }
import ./pieces { Catalog, PartIds, Piece, max_pieces }
import ./rules
import ./shortfalls { Shortfall }
import ./verdicts { Verdict }

// What came of trying one part. It's undecided if a build with that part was too complex to judge.
pub data Findings<T> { items: List<T> = [], is_undecided: Bool = false }

pub data NamedPart is Json { id: Int, name: Name }

// `resolves` counts the build's shortfalls that would go away.
pub data Addition is Json { part: NamedPart, resolves: Int }

// `now` is the verdict on `part_ids`.
pub fn additions(
  catalog: Catalog,
  part_ids: PartIds,
  now: Verdict,
  candidate: Int,
) -> Findings<Addition> {
  // The candidate is listed exactly when it makes nothing worse.
  claim if part_ids.size == max_pieces {
    result.items.is_empty() and not result.is_undecided
  } else if verdicts.try_judge(catalog, part_ids + [candidate]) is some(then) {
    not result.is_undecided
      and result.items.size
        == if rules.are_no_worse(then.shortfalls, now.shortfalls) { 1 } else { 0 }
  } else {
    result.items.is_empty() and result.is_undecided
  }

  claim every addition in result.items { addition.part.id == candidate }

  claim every addition in result.items {
    if rules.is_right(pieces.of(catalog, part_ids), now) {
      verdicts.try_judge(catalog, part_ids + [candidate]) is some(then)
        and addition.resolves == rules.resolved_count(then.shortfalls, now.shortfalls)
        and rules.does_no_harm(
          pieces.of(catalog, part_ids),
          now,
          pieces.of(catalog, part_ids + [candidate]),
          then,
        )
    }
  }

  if part_ids.size == max_pieces { return Findings {} }
  then = verdicts.try_judge(catalog, part_ids + [candidate])
    else return Findings { is_undecided: true }
  if not shortfalls.are_no_worse(then.shortfalls, now.shortfalls) { return Findings {} }
  spec before = pieces.of(catalog, part_ids)
  spec after = pieces.of(catalog, part_ids + [candidate])
  prove if rules.is_right(before, now) {
    rules.does_no_harm(before, now, after, then)
      and rules.resolved_count(then.shortfalls, now.shortfalls)
        == now.shortfalls.size - then.shortfalls.size
  } by {
    no_worse_is_harmless(before, now, after, then)
    fewer_are_resolved(then.shortfalls, now.shortfalls)
  }

  resolves = now.shortfalls.size - then.shortfalls.size
  Findings { items: [Addition { part: named(catalog, candidate), resolves }] }
}

proof fn no_worse_is_harmless(before: [Piece], was: Verdict, after: [Piece], now: Verdict) {
  require rules.is_right(before, was), rules.is_right(after, now)
  require after.all_distinct(piece => piece.id)
  require rules.are_no_worse(now.shortfalls, was.shortfalls)

  claim rules.does_no_harm(before, was, after, now)

  prove rules.unseats_no_plug(before, was.connections, after, now.connections)
  prove rules.overdraws_no_further(before, after)
  prove every piece in after {
    every other in after {
      if other.id == piece.id { identical(other, piece) }
    }
  }

  prove every shortfall in now.shortfalls {
    if shortfall is :clearance(it) {
      any known in was.shortfalls {
        known is :clearance(old_one)
          and old_one.piece == it.piece
          and old_one.name == it.name
          and it.needed - it.available <= old_one.needed - old_one.available
      }
    }
  }

  prove every piece in after {
    every name, size in piece.part.measures {
      rules.clears(piece, name, size, after) or any shortfall in now.shortfalls {
        shortfall is :clearance(it) and it.name == name and rules.is_too_large(piece, it, after)
      }
    }
  }

  prove rules.crowds_no_further(before, after)
}

// Each later shortfall stands for a different earlier one, so the rest of those are resolved.
proof fn fewer_are_resolved(later: [Shortfall], earlier: [Shortfall]) {
  require rules.has_no_repeats(later), rules.has_no_repeats(earlier)
  require rules.are_no_worse(later, earlier)

  claim rules.resolved_count(later, earlier) == earlier.size - later.size

  kept = earlier.filter(was => rules.reports(later, rules.subject_of(was)))
  pigeonhole(later, it => rules.subject_of(it), kept.map(it => rules.subject_of(it)))
  pigeonhole(kept, it => rules.subject_of(it), later.map(it => rules.subject_of(it)))
}

// One copy of a part is taken out, and another part of the same kind goes in.
pub data Replacement is Json { remove: NamedPart, add: NamedPart }

// The ways in which the candidate would leave the build with no shortfall at all.
pub fn replacements(catalog: Catalog, part_ids: PartIds, candidate: Int) -> Findings<Replacement> {
  claim every it in result.items {
    it.add.id == candidate
      and rules.may_swap(catalog, part_ids, it.remove.id, candidate)
      and verdicts.try_judge(catalog, swapped(part_ids, it.remove.id, candidate)) is some(then)
      and then.fits
      and rules.fits(
        pieces.of(catalog, swapped(part_ids, it.remove.id, candidate)),
        then.connections,
      )
  }

  // No swap is passed over without a word.
  claim every removed in part_ids {
    if rules.may_swap(catalog, part_ids, removed, candidate) {
      if verdicts.try_judge(catalog, swapped(part_ids, removed, candidate)) is some(then) {
        not then.fits or result.items.any(it => it.remove.id == removed)
      } else {
        result.is_undecided
      }
    }
  }

  var found = Findings<Replacement> {}
  distinct_ids = Set.of(part_ids).keys()
  for at, removed in distinct_ids {
    invariant every done in distinct_ids[..at] {
      if rules.may_swap(catalog, part_ids, done, candidate) {
        if verdicts.try_judge(catalog, swapped(part_ids, done, candidate)) is some(then) {
          not then.fits or found.items.any(it => it.remove.id == done)
        } else {
          found.is_undecided
        }
      }
    }

    if removed == candidate
        or described(catalog, removed).kind != described(catalog, candidate).kind {
      continue
    }

    then = verdicts.try_judge(catalog, swapped(part_ids, removed, candidate)) else {
      found.is_undecided = true
      continue
    }

    if then.fits {
      found.items.push(Replacement {
        remove: named(catalog, removed),
        add: named(catalog, candidate),
      })
    }
  }

  found
}

fn swapped(part_ids: PartIds, removed: Int, added: Int) -> PartIds {
  claim is_permutation(result + [removed], part_ids + [added])

  var ids = part_ids
  ids[part_ids.find(removed) else panic("only a part of the build is removed")] = added
  ids
}

fn named(catalog: Catalog, id: Int) -> NamedPart {
  NamedPart { id, name: described(catalog, id).name }
}

fn described(catalog: Catalog, id: Int) -> Frozen<Part> {
  catalog.get(id) else panic("the catalog has the build's parts and the candidate")
}
