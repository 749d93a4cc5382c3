// Says which of the catalog's parts a build could take. Each is tried by judging the build that it
// would make, so the advice can't disagree with the verdict that follows it.
import json { Json }
import ./parts { Name, Part }
import ./pieces { Catalog, PartIds, max_pieces }
import ./shortfalls
import ./verdicts { Verdict }

// What came of trying one part. It's undecided if a build with that part was too complex to judge.
pub data Findings<T> { items: List<T> = [], is_undecided: Bool = false }

pub data NamedPart is Json { id: Int, name: Name }

// `resolves` counts the build's shortfalls that would go away.
pub data Addition is Json { part: NamedPart, resolves: Int }

// `now` is the verdict on `part_ids`.
pub fn additions(
  catalog: Catalog,
  part_ids: PartIds,
  now: Verdict,
  candidate: Int,
) -> Findings<Addition> {
  claim every addition in result.items {
    verdicts.try_judge(catalog, part_ids + [addition.part.id]) is some(then)
      and shortfalls.are_no_worse(then.shortfalls, now.shortfalls)
      and (then.fits or not now.shortfalls.is_empty())
  }

  if part_ids.size == max_pieces { return Findings {} }
  then = verdicts.try_judge(catalog, part_ids + [candidate])
    else return Findings { is_undecided: true }
  if not shortfalls.are_no_worse(then.shortfalls, now.shortfalls) { return Findings {} }
  resolves = now.shortfalls.size - then.shortfalls.size
  Findings { items: [Addition { part: named(catalog, candidate), resolves }] }
}

// One copy of a part is taken out, and another part of the same kind goes in.
pub data Replacement is Json { remove: NamedPart, add: NamedPart }

// The ways in which the candidate would leave the build with no shortfall at all.
pub fn replacements(catalog: Catalog, part_ids: PartIds, candidate: Int) -> Findings<Replacement> {
  claim every it in result.items {
    verdicts.try_judge(catalog, swapped(part_ids, it.remove.id, it.add.id)) is some(then)
      and then.fits
  }

  var found = Findings<Replacement> {}
  for removed in Set.of(part_ids) {
    if removed == candidate
        or described(catalog, removed).kind != described(catalog, candidate).kind {
      continue
    }

    then = verdicts.try_judge(catalog, swapped(part_ids, removed, candidate)) else {
      found.is_undecided = true
      continue
    }

    if then.fits {
      found.items.push(Replacement {
        remove: named(catalog, removed),
        add: named(catalog, candidate),
      })
    }
  }

  found
}

fn swapped(part_ids: PartIds, removed: Int, added: Int) -> PartIds {
  claim is_permutation(result + [removed], part_ids + [added])

  var ids = part_ids
  ids[part_ids.find(removed) else panic("only a part of the build is removed")] = added
  ids
}

fn named(catalog: Catalog, id: Int) -> NamedPart {
  NamedPart { id, name: described(catalog, id).name }
}

fn described(catalog: Catalog, id: Int) -> Frozen<Part> {
  catalog.get(id) else panic("the catalog has the build's parts and the candidate")
}
