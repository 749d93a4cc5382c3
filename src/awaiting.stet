// Tells the shortfalls that a part still to be chosen could meet from those that are conflicts. It
// only counts, and never places a part, so it can overlook a dead end or a roundabout solution.
import ./gains { Stock }
import ./goals { Counts }
import ./parts { Label }
import ./shortfalls { Shortfall }

// A shortfall, and the lacking kinds that could meet it. If there are none, it's a conflict.
pub data Outlook { shortfall: Shortfall, awaits: List<Label> }

pub fn outlooks(shortfalls: [Shortfall], lacks: Counts, stock: Stock) -> List<Outlook> {
  if lacks.is_empty() {
    return shortfalls.map(shortfall => Outlook { shortfall, awaits: [] })
  }

  hopes = shortfalls.map(shortfall => hope_for(shortfall, shortfalls, lacks, stock))
  dead_ends =
    lacks.keys().filter(kind => lacks.get(kind) == 1 and not one_covers(kind, hopes, stock))
  hopes.map(hope => Outlook {
    shortfall: hope.shortfall,
    awaits: if hope.kinds is [kind] and dead_ends.has(kind) { [] } else { hope.kinds },
  })
}

// The kinds that a shortfall would await if its deficit were the only one.
data Hope { shortfall: Shortfall, deficit: Int, kinds: List<Label> }

fn hope_for(shortfall: Shortfall, shortfalls: [Shortfall], lacks: Counts, stock: Stock) -> Hope {
  deficit = shared_deficit(shortfall, shortfalls)
  var kinds = List<Label>(), reach = 0
  for kind in lacks.keys().sorted() {
    gain = best_gain(kind, shortfall, stock)
    if gain > 0 { kinds.push(kind) }
    reach += gain * (lacks.get(kind) else panic("it's one of the keys"))
  }

  Hope { shortfall, deficit, kinds: if reach >= deficit { kinds } else { [] } }
}

// The plugs of one connector share a deficit.
fn shared_deficit(shortfall: Shortfall, shortfalls: [Shortfall]) -> Int {
  :slot(it) = shortfall else return shortfall.amount()
  shortfalls.count(other => other is :slot(left) and left.connector == it.connector)
}

// It's 0 if no part of that kind has a positive gain.
fn best_gain(kind: Label, shortfall: Shortfall, stock: Stock) -> Int {
  var best = 0
  for gains in stock.get(kind) else return 0 { best = max(best, gains.toward(shortfall)) }
  best
}

// Whether a single part of this kind covers all the deficits that await it alone.
fn one_covers(kind: Label, hopes: [Hope], stock: Stock) -> Bool {
  waiting = hopes.filter(hope => hope.kinds is [only] and only == kind)
  stock.get(kind) is some(parts)
    and parts.any(gains => waiting.all(hope => gains.toward(hope.shortfall) >= hope.deficit))
}
