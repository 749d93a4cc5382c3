import random
import ./model { Model }
import ./parts { Connectors, Label, Plug, Slot }
import ./samples { catalog_of, part }

// What's offered when each of the catalog's parts is tried in the build.
fn offers<T: Owned>(
  catalog: Catalog,
  part_ids: List<Int>,
  goal: Goal,
  advise: fn(Progress, Int) -> Findings<T>,
) -> List<T> {
  now = progress.assess(catalog, goal, part_ids) else panic("it's a simple build")
  catalog.keys().flat_map(candidate => advise(now, candidate).items)
}

// ## Additions

fn addable(catalog: Catalog, part_ids: List<Int>, goal: Goal = Goal {}) -> List<Addition> {
  offers(catalog, part_ids, goal, (now, id) => additions(catalog, goal, part_ids, now, id))
}

fn addable_ids(catalog: Catalog, part_ids: List<Int>) -> List<Int> {
  addable(catalog, part_ids).map(addition => addition.part.id)
}

test "a part can be added only while there's a slot and power for it" {
  catalog = catalog_of([
    part(
      `"slots":[{"name":"a","accepts":["x"]},{"name":"b","accepts":["x"]}],"provides":{"watts":9}`
    ),
    part(`"plugs":[{"name":"p","connector":"x"}],"consumes":{"watts":5}`),
    part(`"plugs":[{"name":"p","connector":"x"}]`),
  ])
  expect addable_ids(catalog, []) == [0] and addable_ids(catalog, [0]) == [0, 1, 2]
  expect addable_ids(catalog, [0, 1]) == [0, 2] and addable_ids(catalog, [0, 1, 2]) == [0]
  expect addable_ids(catalog, List.filled(63, 0)) == [0, 1, 2]
  expect addable_ids(catalog, List.filled(64, 0)) == []
}

test "a build that falls short can take what helps or does no harm" {
  catalog = catalog_of([
    part(`"consumes":{"watts":5},"measures":{"length":300}`),
    part(`"provides":{"watts":5}`),
    part(`"provides":{"watts":1}`),
    part(`"consumes":{"watts":1}`),
    part(`"provides":{"watts":5},"allows":{"length":200}`),  // It trades one shortfall for another.
  ])
  expect addable(catalog, [0]).map(it => (it.part.id, it.resolves)) == [(1, 1), (2, 0)]
}

test "three fans on one header can take a splitter, whether it's older or newer than they are" {
  splitter = part(`
    "plugs":[{"name":"in","connector":"pwm"}],
    "slots":[{"name":"a","accepts":["pwm"]},{"name":"b","accepts":["pwm"]}]
    `)
  catalog = catalog_of([
    splitter,
    part(`"slots":[{"name":"header","accepts":["pwm"]}]`),
    part(`"plugs":[{"name":"motor","connector":"pwm"}]`),
    splitter,
  ])
  expect addable(catalog, [1, 2, 2, 2]).map(it => (it.part.id, it.resolves))
    == [(0, 1), (1, 1), (3, 1)]
}

fn wired(plugs: List<Label>, slot_count: Size, accepts: Connectors) -> Frozen<Part> {
  Frozen.of(Part {
    name: "Part",
    kind: "part",
    plugs: plugs.map(connector => Plug { name: connector, connector }),
    slots: List.filled_by(slot_count, index => Slot { name: "s{index}", accepts }),
  })
}

test "a part that turns one slot into several is offered for all that it gains, whatever its id" {
  var rng = random.new(10), ids = List.filled_by(3, id => id)
  for _ in 0..500 {
    rng.shuffle(edit ids)
    (board, device, hub) = (ids[0], ids[1], ids[2])
    (ports, short, outlets) = (1 + rng.below(3), rng.below(6), 1 + rng.below(4))

    // It's a splitter, whose devices may have slots of their own, or else an adapter.
    is_splitter = rng.below(2) == 0
    var catalog = Catalog()
    catalog[board] = wired([], ports, ["wide", "narrow"])
    catalog[device] = wired(["narrow"], if is_splitter { rng.below(3) } else { 0 }, ["other"])
    catalog[hub] = wired(if is_splitter { ["narrow"] } else { ["wide"] }, outlets, ["narrow"])

    offered = addable(catalog, [board] + List.filled(ports + short, device))
    expect offered.filter(it => it.part.id == hub).map(it => it.resolves)
      == [min(short, outlets - 1)]
  }
}

test "a build that fits can take exactly the parts that leave it fitting" {
  var rng = random.new(2), listed = 0
  for _ in 0..1000 {
    (catalog, part_ids) = (samples.random_catalog(edit rng), samples.random_build(edit rng))
    if not verdicts.judge(catalog, part_ids).fits { continue }
    fitting = catalog.keys().filter(id => verdicts.judge(catalog, [id] + part_ids).fits)
    expect addable_ids(catalog, part_ids) == fitting
    listed += fitting.size
  }

  expect listed > 100
}

// What falls short, and by how much.
fn deficits(verdict: Verdict) -> Map<Text, Int> {
  Map.of(verdict.shortfalls, shortfall => match shortfall {
    :slot(it) => ("plug {it.plug} of {it.piece}", 1)
    :resource(it) => ("resource {it.name}", it.needed - it.available)
    :clearance(it) => ("clearance {it.name} of {it.piece}", it.needed - it.available)
  })
}

test "any build can take exactly the parts that make none of its deficits larger" {
  var rng = random.new(4)
  for _ in 0..1000 {
    (catalog, part_ids) = (samples.random_catalog(edit rng), samples.random_build(edit rng))
    now = deficits(verdicts.judge(catalog, part_ids))
    harmless = catalog.keys().filter(id => {
      deficits(verdicts.judge(catalog, [id] + part_ids))
        .all((what, size) => size <= (now.get(what) else 0))
    })

    expect addable_ids(catalog, part_ids) == harmless
  }
}

test "an addition resolves the shortfalls that are gone from the next verdict" {
  var rng = random.new(5), several = 0
  for _ in 0..1000 {
    (catalog, part_ids) = (samples.random_catalog(edit rng), samples.random_build(edit rng))
    now = deficits(verdicts.judge(catalog, part_ids))
    for addition in addable(catalog, part_ids) {
      then = deficits(verdicts.judge(catalog, [addition.part.id] + part_ids))
      expect addition.resolves == now.count((what, _) => not then.has(what))
      if addition.resolves > 1 { several += 1 }
    }
  }

  expect several > 100
}

// ## Swaps

fn swaps(catalog: Catalog, part_ids: List<Int>, goal: Goal, partial: Bool) -> List<Replacement> {
  offers(catalog, part_ids, goal, (now, id) => {
    replacements(catalog, goal, part_ids, now, id, partial)
  })
}

// Each is what's removed, and what's added.
fn full_swaps(catalog: Catalog, part_ids: List<Int>, goal: Goal = Goal {}) -> List<(Int, Int)> {
  swaps(catalog, part_ids, goal, partial: false).map(it => (it.remove.id, it.add.id))
}

test "a replacement is of the same kind, and doesn't trade one shortfall for another" {
  catalog = catalog_of([
    `{"name":"Box","kind":"case","provides":{"watts":300},"allows":{"length":300}}`,
    `{"name":"Hungry","kind":"card","consumes":{"watts":200}}`,
    `{"name":"Long","kind":"card","consumes":{"watts":100},"measures":{"length":301}}`,
    `{"name":"Modest","kind":"card","consumes":{"watts":100}}`,
    `{"name":"Breeze","kind":"fan"}`,
    `{"name":"Tower","kind":"case","provides":{"watts":400}}`,
  ])
  expect full_swaps(catalog, [0, 1, 1]) == [(1, 3), (0, 5)]
  expect full_swaps(catalog, [0, 1, 1, 1]) == []  // Only one copy is swapped.
}

test "the replacements are exactly the swaps after which the build fits" {
  var rng = random.new(3), suggested = 0
  for _ in 0..1000 {
    (catalog, part_ids) = (samples.random_catalog(edit rng), samples.random_build(edit rng))
    var expected = Set<(Int, Int)>()
    for at, removed in part_ids {
      for added, description in catalog {
        if added == removed or description.kind != described(catalog, removed).kind { continue }
        if verdicts.judge(catalog, [added] + part_ids[..at] + part_ids[at + 1..]).fits {
          expected.add((removed, added))
        }
      }
    }

    expect full_swaps(catalog, part_ids).sorted() == expected.keys().sorted()
    suggested += expected.size
  }

  expect suggested > 100
}

// ## With a checklist

fn goal_of(catalog: Catalog, needs: Str) -> Goal {
  Goal { needs: json.decode<goals.Counts>(needs), stock: samples.stock_of(catalog) }
}

test "a part isn't offered if it shrinks a shortfall but turns it into a conflict" {
  catalog = catalog_of([
    `{"name":"Spark","kind":"cpu","consumes":{"watts":100}}`,
    `{"name":"Brook","kind":"supply","provides":{"watts":99}}`,
    `{"name":"River","kind":"supply","provides":{"watts":100}}`,
  ])
  expect addable(catalog, [0], goal_of(catalog, `{"supply":1}`)).map(it => it.part.id) == [2]
  expect addable(catalog, [0], goal_of(catalog, `{"supply":2}`)).map(it => it.part.id) == [0, 1, 2]
}

test "a wanted part is offered until the build is full, even with no room for the rest" {
  catalog = catalog_of([`{"name":"Dot","kind":"sticker"}`, `{"name":"Moss","kind":"memory"}`])
  goal = goal_of(catalog, `{"memory":2}`)
  expect addable(catalog, List.filled(63, 0), goal).map(it => it.part.id) == [1]
  expect addable(catalog, List.filled(64, 0), goal) == []
}

test "with a checklist, the additions agree with the model" {
  var rng = random.new(21), wanted = 0
  for _ in 0..500 {
    (catalog, needs) = samples.random_shop(edit rng)
    part_ids = samples.random_build(edit rng, samples.shop_shape)
    expected = Model { catalog, needs }.additions(part_ids)
    expect addable(catalog, part_ids, Goal { needs, stock: samples.stock_of(catalog) }) == expected
    wanted += expected.count(it => it.wanted == true and it.resolves > 0)
  }

  expect wanted > 100
}

test "with a checklist, the replacements agree with the model" {
  var rng = random.new(22), suggested = 0
  for _ in 0..500 {
    (catalog, needs) = samples.random_shop(edit rng)
    part_ids = samples.random_build(edit rng, samples.shop_shape).sorted()
    plain = Model { catalog, needs }
    if plain.conflicts(part_ids).is_empty() { continue }  // The route tries no swaps for it.
    expected = plain.replacements(part_ids).map(it => (it.remove.id, it.add.id))
    expect full_swaps(catalog, part_ids, Goal { needs, stock: samples.stock_of(catalog) })
      == expected
    suggested += expected.size
  }

  expect suggested > 100
}

// ## Partial swaps

// Each is what's removed, what's added, and how many conflicts remain.
fn partial_swaps(
  catalog: Catalog,
  part_ids: List<Int>,
  goal: Goal = Goal {},
) -> List<(Int, Int, Int)> {
  swaps(catalog, part_ids, goal, partial: true).map(it => with_remaining(it))
}

fn with_remaining(it: Replacement) -> (Int, Int, Int) {
  (it.remove.id, it.add.id, it.remaining else panic("partial swaps were asked for"))
}

test "a partial swap ends a conflict, and makes none that's new or larger" {
  catalog = catalog_of([
    `{"name":"Box","kind":"case","provides":{"watts":100},"allows":{"length":9,"width":9}}`,
    part(`"consumes":{"watts":200},"measures":{"length":20,"width":20}`),
    part(`"consumes":{"watts":200}`),
    part(`"consumes":{"watts":101}`),
    part(`"consumes":{"watts":100}`),
    part(`"consumes":{"watts":201}`),  // One conflict is left, but it's larger.
    part(`"consumes":{"lanes":1}`),    // One is left, but it's new.
    part(`"measures":{"length":10}`),  // So is this, since it's another part that's too long.
    `{"name":"Crate","kind":"case","provides":{"watts":199},"allows":{"length":19,"width":19}}`,
  ])
  expect partial_swaps(catalog, [0, 1]) == [(1, 2, 1), (1, 3, 1), (1, 4, 0)]
}

test "a partial swap doesn't turn a shortfall that awaits a part into a conflict" {
  catalog = catalog_of([
    `{"name":"Spark","kind":"cpu","plugs":[{"name":"pins","connector":"k1"}]}`,
    `{"name":"Meadow","kind":"board","slots":[{"name":"a","accepts":["k1"]}]}`,
    `{"name":"Prairie","kind":"board","slots":[{"name":"a","accepts":["d5"]}]}`,
    part(`"consumes":{"a":1,"b":1,"c":1}`),
    part(`"consumes":{"a":1,"b":1}`),
    part(`"plugs":[{"name":"edge","connector":"d5"}]`),  // No one board takes this and Spark.
  ])
  expect partial_swaps(catalog, [0, 3], goal_of(catalog, `{"board":1}`)) == [(3, 4, 2)]
}

test "a conflict isn't new just because it falls to another copy of the same part" {
  frugal = part(`"plugs":[{"name":"edge","connector":"d4"}]`)
  catalog = catalog_of([
    `{"name":"Meadow","kind":"board","slots":[{"name":"a","accepts":["d4"]},{"name":"b","accepts":["d4"]}]}`,
    frugal,
    part(`"plugs":[{"name":"edge","connector":"d4"}],"consumes":{"watts":2}`),
    frugal,
    `{"name":"Brook","kind":"supply","provides":{"watts":5}}`,
  ])

  // The third copy of part 2 has no slot, and after the swap it's the second.
  expect partial_swaps(catalog, [0, 2, 2, 2, 4]) == [(2, 1, 1)]

  // The second copy of part 3 has no slot, and after the swap it's the third.
  expect partial_swaps(catalog, [0, 2, 3, 3]) == [(2, 1, 1), (2, 3, 1)]
}

test "a conflict is new if one more copy of a part has it" {
  catalog = catalog_of([
    `{"name":"Box","kind":"case","allows":{"length":9}}`,
    part(`"measures":{"length":10}`),
    part(`"consumes":{"watts":1,"lanes":1}`),
  ])
  expect partial_swaps(catalog, [0, 1, 2]) == []
}

test "with or without a checklist, the partial swaps agree with the model" {
  has_checklist = each(true, false)
  var rng = random.new(23), partial = 0
  for _ in 0..500 {
    (catalog, drawn) = samples.random_shop(edit rng)
    needs = if has_checklist { drawn } else { goals.Counts() }
    part_ids =
      samples.random_build(edit rng, samples.Shape { ..samples.shop_shape, pieces: 7 }).sorted()
    (plain, goal) = (Model { catalog, needs }, Goal { needs, stock: samples.stock_of(catalog) })
    if plain.conflicts(part_ids).is_empty() { continue }  // The route tries no swaps for it.
    found = partial_swaps(catalog, part_ids, goal)
    expect found == plain.partial_replacements(part_ids).map(it => with_remaining(it))
    expect found.filter(it => it.2 == 0).map(it => (it.0, it.1))
      == full_swaps(catalog, part_ids, goal)
    partial += found.count(it => it.2 > 0)
  }

  expect partial > 100
}
