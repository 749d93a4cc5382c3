// A slow, plain version of the rules for checklists and partial swaps, written from their words in
// README.md. It only shares the verdict with the real code.
import ./advice { Addition, NamedPart, Replacement }
import ./goals { Counts }
import ./parts { Label, Part }
import ./pieces { Catalog }
import ./shortfalls { Shortfall }
import ./verdicts

pub data Model { catalog: Catalog, needs: Counts }

fn Model.kind_of(self, id: Int) -> Label { (@catalog.get(id) else panic("it's a part's id")).kind }

fn Model.parts_of(self, kind: Label) -> List<Frozen<Part>> {
  @catalog.values().filter(part => part.kind == kind)
}

pub fn Model.lacks(self, part_ids: List<Int>) -> Counts {
  var left = @needs.entry_list().flat_map(need => List.filled(need.value, need.key))
  for id in part_ids {
    if left.find(@kind_of(id)) is some(at) { left.remove(at) }
  }

  var lacks = Counts()
  for kind in left { lacks[kind] = left.count(other => other == kind) }
  lacks
}

type Supply = connector(Label) | resource(Label)

fn supply_of(shortfall: Shortfall) -> Supply? {
  match shortfall {
    :slot(it) => :connector(it.connector)
    :resource(it) => :resource(it.name)
    :clearance(_) => none
  }
}

fn gain(part: Part, supply: Supply) -> Int {
  match supply {
    :resource(name) => (part.provides.get(name) else 0) - (part.consumes.get(name) else 0)
    :connector(name) => part.slots.count(slot => slot.accepts.has(name))
      - part.plugs.count(plug => plug.connector == name)
  }
}

// What each of the verdict's shortfalls awaits.
pub fn Model.awaits(self, part_ids: List<Int>) -> List<List<Label>> {
  (shortfalls, lacks) = (verdicts.judge(@catalog, part_ids).shortfalls, @lacks(part_ids))
  var deficits = Map<Supply, Int>(), awaited = Map<Supply, List<Label>>()
  for shortfall in shortfalls {
    amount = if shortfall is :resource(it) { it.needed - it.available } else { 1 }
    deficits.get_or_insert(supply_of(shortfall) else continue, 0) += amount
  }

  for supply, deficit in deficits {
    var helps = Map<Label, Int>()
    for kind, copies in lacks {
      best = @parts_of(kind).map(part => gain(part, supply)).max() else continue
      if best > 0 { helps[kind] = best * copies }
    }

    if helps.values().sum() >= deficit { awaited[supply] = helps.keys().sorted() }
  }

  for kind, copies in lacks {
    alone = deficits.entry_list().filter(it => awaited.get(it.key) == List.filled(1, kind))
    is_covered = @parts_of(kind).any(part => alone.all(it => gain(part, it.key) >= it.value))
    if copies == 1 and not is_covered {
      for it in alone { awaited[it.key] = [] }
    }
  }

  shortfalls.map(it => if supply_of(it) is some(supply) and awaited.get(supply) is some(kinds) {
    copy kinds
  } else {
    List<Label>()
  })
}

// What falls short, and by how much.
fn Model.shortfalls(self, part_ids: List<Int>) -> List<(Text, Int)> {
  verdicts.judge(@catalog, part_ids).shortfalls.map(shortfall => match shortfall {
    :slot(it) => ("plug {it.plug} of {it.piece}", 1)
    :resource(it) => ("resource {it.name}", it.needed - it.available)
    :clearance(it) => ("clearance {it.name} of {it.piece}", it.needed - it.available)
  })
}

pub fn Model.conflicts(self, part_ids: List<Int>) -> Map<Text, Int> {
  awaits = @awaits(part_ids)
  var conflicts = Map<Text, Int>()
  for at, (what, size) in @shortfalls(part_ids) {
    if awaits[at].is_empty() { conflicts[what] = size }
  }

  conflicts
}

fn Model.named(self, id: Int) -> NamedPart {
  NamedPart { id, name: (@catalog.get(id) else panic("it's a part's id")).name }
}

pub fn Model.additions(self, part_ids: List<Int>) -> List<Addition> {
  now = @conflicts(part_ids)
  var listed = List<Addition>()
  for id, part in @catalog {
    then = [id] + part_ids
    wanted = @lacks(part_ids).has(part.kind)
    if then.size > 64 or (not wanted and then.size + @lacks(then).values().sum() > 64) { continue }
    if @conflicts(then).any((what, size) => size > (now.get(what) else 0)) { continue }
    left = Map.of_pairs(@shortfalls(then))
    resolves = @shortfalls(part_ids).count(((what, _)) => not left.has(what))
    listed.push(Addition { part: @named(id), resolves, wanted })
  }

  listed
}

pub fn Model.replacements(self, part_ids: List<Int>) -> List<Replacement> {
  var listed = List<Replacement>()
  if @conflicts(part_ids).is_empty() { return listed }
  for added, part in @catalog {
    for at, removed in part_ids {
      if added == removed or part.kind != @kind_of(removed) { continue }
      if @conflicts([added] + part_ids[..at] + part_ids[at + 1..]).is_empty() {
        listed.push_unique(Replacement { remove: @named(removed), add: @named(added) })
      }
    }
  }

  listed
}

// Each conflict's size, and what it's about, without a copy's number. The smallest come first.
fn Model.faults(self, part_ids: List<Int>) -> List<(Int, Text)> {
  awaits = @awaits(part_ids)
  var faults = List<(Int, Text)>()
  for at, shortfall in verdicts.judge(@catalog, part_ids).shortfalls {
    if not awaits[at].is_empty() { continue }
    faults.push(match shortfall {
      :slot(it) => (1, "plug {it.plug} of {it.piece.part_id}")
      :resource(it) => (it.needed - it.available, "resource {it.name}")
      :clearance(it) => (it.needed - it.available, "clearance {it.name} of {it.piece.part_id}")
    })
  }

  faults.sorted()
}

// Each conflict afterward crosses off one from before, and at least one has to be left over.
fn Model.helps(self, before: List<Int>, after: List<Int>) -> Bool {
  var known = @faults(before)
  for (size, what) in @faults(after) {
    at = known.find_where(it => it.1 == what and it.0 >= size) else return false
    known.remove(at)
  }

  not known.is_empty()
}

pub fn Model.partial_replacements(self, part_ids: List<Int>) -> List<Replacement> {
  var listed = List<Replacement>()
  for added, part in @catalog {
    for at, removed in part_ids {
      if added == removed or part.kind != @kind_of(removed) { continue }
      then = [added] + part_ids[..at] + part_ids[at + 1..]
      if not @helps(part_ids, then) { continue }
      remaining = @conflicts(then).size
      listed.push_unique(Replacement { remove: @named(removed), add: @named(added), remaining })
    }
  }

  listed
}
