import json
import random
import ./model { Model }
import ./pieces { Catalog }
import ./samples { catalog_of }
import ./verdicts

fn awaited(catalog: Catalog, needs: Counts, part_ids: List<Int>) -> List<List<Label>> {
  lacks = goals.Goal { needs }.lacks(pieces.of(catalog, part_ids))
  found = outlooks(verdicts.judge(catalog, part_ids).shortfalls, lacks, samples.stock_of(catalog))
  found.map(it => it.awaits)
}

// The needs and the result are JSON.
fn awaits(catalog: Catalog, needs: Str, part_ids: List<Int>) -> Text {
  json.encode(awaited(catalog, json.decode<Counts>(needs), part_ids))
}

test "a resource awaits the kinds that gain it, if their best parts add up to its deficit" {
  catalog = catalog_of([
    `{"name":"Blaze","kind":"card","consumes":{"watts":100}}`,
    `{"name":"Volt","kind":"supply","provides":{"watts":60},"consumes":{"watts":10}}`,
    `{"name":"Cell","kind":"battery","provides":{"watts":50}}`,
    `{"name":"Even","kind":"fan","provides":{"watts":500},"consumes":{"watts":500}}`,
  ])
  expect awaits(catalog, `{"supply":1,"fan":1,"unsold":1}`, [0]) == `[[]]`
  expect awaits(catalog, `{"supply":2,"fan":1,"unsold":1,"card":2}`, [0]) == `[["supply"]]`
  expect awaits(catalog, `{"supply":2}`, [0, 1]) == `[["supply"]]`
  expect awaits(catalog, `{"supply":1,"battery":1}`, [0]) == `[["battery","supply"]]`
}

test "a connector's gain counts each slot once, less the part's own plugs" {
  catalog = catalog_of([
    `{"name":"Breeze","kind":"fan","plugs":[{"name":"motor","connector":"pwm"}]}`,
    `{"name":"Echo","kind":"board","slots":[{"name":"a","accepts":["pwm","pwm"]}]}`,
    `
      {"name":"Fork","kind":"cable","plugs":[{"name":"in","connector":"pwm"}],
       "slots":[{"name":"a","accepts":["pwm"]},{"name":"b","accepts":["pwm"]}]}
      `,
  ])
  expect awaits(catalog, `{"board":1}`, [0]) == `[["board"]]`
  expect awaits(catalog, `{"board":1}`, [0, 0]) == `[[],[]]`
  expect awaits(catalog, `{"cable":1}`, [0, 0, 1]) == `[["cable"]]`
  expect awaits(catalog, `{"cable":1}`, [0, 0, 0, 1]) == `[[],[]]`
}

test "a last copy has to cover all that awaits its kind alone, and a clearance awaits nothing" {
  // The connector, the resource and the clearance have one name, and are still three things.
  catalog = catalog_of([
    `
      {"name":"Blaze","kind":"card","plugs":[{"name":"edge","connector":"x"}],
       "consumes":{"x":1},"measures":{"x":2}}
      `,
    `{"name":"Cubby","kind":"case","allows":{"x":1}}`,
    `{"name":"Meadow","kind":"board","slots":[{"name":"a","accepts":["x"]}],"allows":{"x":9}}`,
    `{"name":"Prairie","kind":"board","provides":{"x":1}}`,
    `{"name":"Volt","kind":"supply","provides":{"x":1}}`,
  ])
  expect awaits(catalog, `{"board":1}`, [0, 1]) == `[[],[],[]]`
  expect awaits(catalog, `{"board":2}`, [0, 1]) == `[["board"],["board"],[]]`
  expect awaits(catalog, `{"board":1,"supply":1}`, [0, 1]) == `[["board"],["board","supply"],[]]`
}

test "what shortfalls await agrees with the model" {
  var rng = random.new(20), several = 0
  for _ in 0..2000 {
    (catalog, needs) = samples.random_shop(edit rng)
    part_ids = samples.random_build(edit rng, samples.shop_shape)
    expected = Model { catalog, needs }.awaits(part_ids)
    expect awaited(catalog, needs, part_ids) == expected
    several += expected.count(kinds => kinds.size > 1)
  }

  expect several > 100
}
