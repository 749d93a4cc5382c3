// Tells the shortfalls that a part still to be chosen could meet from those that are conflicts. It
// only counts, and never places a part, so it can overlook a dead end or a roundabout solution.
import ./gains { Stock }
import ./goals { Counts }
import ./parts { Label }
import ./rules
import ./shortfalls { Shortfall }

// A shortfall, and the lacking kinds that could meet it.
pub data Outlook { shortfall: Shortfall, awaits: List<Label> }

pub fn Outlook.is_conflict(self) -> Bool { @awaits.is_empty() }

pub fn outlooks(all: [Shortfall], lacks: Counts, stock: Stock) -> List<Outlook> {
  claim result.map(it => it.shortfall) == all
  claim every it in result { rules.is_right_outlook(it, all, lacks, stock) }
  claim every it in result { rules.raises_no_false_hope(it, lacks, stock) }

  if lacks.is_empty() {
    return all.map(shortfall => Outlook { shortfall, awaits: [] })
  }

  hopes = all.map(shortfall => hope_for(shortfall, all, lacks, stock))
  dead_ends =
    lacks.keys().filter(kind => lacks.get(kind) == 1 and not one_covers(kind, hopes, stock))
  prove every hope in hopes {
    every kind: Label {
      hope.is_for_only(kind) == rules.alone_could_meet(kind, hope.shortfall, all, lacks, stock)
    }
  } by {
    only_kind(hope, kind, all, lacks, stock)
  }

  prove every kind: Label {
    dead_ends.has(kind) == rules.is_dead_end(kind, all, lacks, stock)
  }

  hopes.map(hope => Outlook {
    shortfall: hope.shortfall,
    awaits: if hope.kinds is [kind] and dead_ends.has(kind) { [] } else { hope.kinds },
  })
}

// The kinds that a shortfall would await if its deficit were the only one.
data Hope { shortfall: Shortfall, deficit: Int, kinds: List<Label> }

fn Hope.is_for_only(self, kind: Label) -> Bool { @kinds is [only] and only == kind }

proof fn only_kind(hope: Hope, kind: Label, all: [Shortfall], lacks: Counts, stock: Stock) {
  require hope.kinds.all_distinct(it => it)
  require every it: Label {
    hope.kinds.has(it) == rules.could_meet(it, hope.shortfall, all, lacks, stock)
  }

  claim hope.is_for_only(kind) == rules.alone_could_meet(kind, hope.shortfall, all, lacks, stock)

  prove if hope.kinds is [first, second, ..] {
    first != second and hope.kinds.has(first) and hope.kinds.has(second)
  }
}

fn hope_for(shortfall: Shortfall, all: [Shortfall], lacks: Counts, stock: Stock) -> Hope {
  claim result.shortfall == shortfall and result.deficit == rules.shared_deficit(shortfall, all)
  claim result.kinds.is_sorted() and result.kinds.all_distinct(kind => kind)
  claim every kind: Label {
    result.kinds.has(kind) == rules.could_meet(kind, shortfall, all, lacks, stock)
  }

  deficit = shared_deficit(shortfall, all)
  var kinds = List<Label>(), reach = 0
  for kind, copies in lacks {
    invariant reach
        + _rest.entry_list().sum(it => rules.kind_gain(it.key, shortfall, stock) * it.value)
      == rules.reach(shortfall, lacks, stock)
    invariant kinds.all_distinct(it => it)
    invariant every it: Label {
      kinds.has(it)
        == (lacks.has(it) and not _rest.has(it) and rules.kind_gain(it, shortfall, stock) > 0)
    }

    gain = best_gain(kind, shortfall, stock)
    if gain > 0 { kinds.push(kind) }
    reach += gain * copies
  }

  Hope { shortfall, deficit, kinds: if reach >= deficit { kinds.sorted() } else { [] } }
}

// The plugs of one connector share a deficit.
fn shared_deficit(shortfall: Shortfall, all: [Shortfall]) -> Int {
  claim result == rules.shared_deficit(shortfall, all)

  :slot(it) = shortfall else return shortfall.deficit()
  all.count(other => other is :slot(left) and left.connector == it.connector)
}

// It's 0 if no part of that kind has a positive gain.
fn best_gain(kind: Label, shortfall: Shortfall, stock: Stock) -> Int {
  claim result == rules.kind_gain(kind, shortfall, stock)

  parts = stock.get(kind) else return 0
  var best = 0
  for at, gains in parts {
    invariant best == rules.best_gain(parts[..at], shortfall)

    best = max(best, gains.toward(shortfall))
  }

  best
}

// Whether a single part of this kind covers all the deficits that await it alone.
fn one_covers(kind: Label, hopes: [Hope], stock: Stock) -> Bool {
  claim result
    == (stock.get(kind) is some(parts) and any gains in parts {
      every hope in hopes {
        if hope.is_for_only(kind) { rules.gain(gains, hope.shortfall) >= hope.deficit }
      }
    })

  waiting = hopes.filter(hope => hope.is_for_only(kind))
  stock.get(kind) is some(parts)
    and parts.any(gains => waiting.all(hope => gains.toward(hope.shortfall) >= hope.deficit))
}
