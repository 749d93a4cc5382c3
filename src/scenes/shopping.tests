// Verdicts and advice for builds that have a checklist.
import json
import random
import server/scenarios { Reply, TestClient }
import /src/goals
import /src/main {
  add_checklist, add_part, add_to, add_user, admin, awaited, build_json, checklist_json, desktop,
  desktop_needs, fan, only_page, save_build, unplaced, with_server,
}
import /src/model { Model }
import /src/samples
import /src/verdicts
import ./shops { Shop, copies, described, with_shop }

with main

const desktop_parts: List<Str> = [
  `{"name":"Spark","kind":"cpu","plugs":[{"name":"pins","connector":"k1"}],"consumes":{"watts":100}}`,
  `{"name":"Ember","kind":"cpu","plugs":[{"name":"pins","connector":"k2"}],"consumes":{"watts":100}}`,
  `
    {"name":"Meadow","kind":"board","slots":[{"name":"socket","accepts":["k1"]},
      {"name":"a","accepts":["d4"]},{"name":"b","accepts":["d4"]}]}
    `,
  `
    {"name":"Prairie","kind":"board","slots":[{"name":"socket","accepts":["k2"]},
      {"name":"a","accepts":["d5"]},{"name":"b","accepts":["d5"]}]}
    `,
  `{"name":"Moss","kind":"memory","plugs":[{"name":"edge","connector":"d4"}]}`,
  `{"name":"Fern","kind":"memory","plugs":[{"name":"edge","connector":"d5"}]}`,
  `{"name":"Brook","kind":"supply","provides":{"watts":80}}`,
  `{"name":"River","kind":"supply","provides":{"watts":300}}`,
  `{"name":"Glow","kind":"lamp","consumes":{"watts":200}}`,
  `{"name":"Blaze","kind":"lamp","consumes":{"watts":201}}`,
  `{"name":"Dot","kind":"sticker"}`,
]

test "a build is complete when it fits and has all that its checklist now needs" {
  with_shop(desktop_parts, desktop_needs, (shop, ann, _) => {
    empty = ann.get("{shop.save(ann, [])}/verdict")
    expect empty.json_at("fits") == "true" and empty.json_at("complete") == "false"
    expect empty.json_at("lacks") == `{"cpu":1,"board":1,"memory":2,"supply":1}`

    build = shop.save(ann, ["Spark", "Meadow", "Moss", "River"])
    expect ann.get("{build}/verdict").contains(`"fits":true,"complete":false,"lacks":{"memory":1}`)
    _ = add_to(ann, build, shop.id("Moss"))
    expect ann.get("{build}/verdict").contains(`"fits":true,"complete":true,"lacks":{}`)
    _ = admin().put("/checklists/1", desktop.replace(`"cpu":1`, `"cpu":1,"lamp":1`))
    expect ann.get("{build}/verdict").contains(`"fits":true,"complete":false,"lacks":{"lamp":1}`)

    // Extra copies and other kinds are allowed, so long as they fit.
    for name in ["Glow", "Brook", "Dot"] { _ = add_to(ann, build, shop.id(name)) }
    expect ann.get("{build}/verdict").contains(`"fits":true,"complete":true,"lacks":{}`)
    _ = add_to(ann, build, shop.id("Moss"))
    expect ann.get("{build}/verdict").contains(`"fits":false,"complete":false,"lacks":{}`)
  })
}

fn weaken_river(shop: Shop) {
  weaker = described(desktop_parts, "River").replace("300", "99")
  _ = admin().put("/parts/{shop.id("River")}", weaker)
}

test "a processor awaits a board and a supply, while the catalog has ones that would do" {
  with_shop(desktop_parts, desktop_needs, (shop, ann, _) => {
    build = shop.save(ann, ["Spark"])
    verdict = ann.get("{build}/verdict")
    expect verdict.json_at("fits") == "false" and awaited(verdict) == `[["board"],["supply"]]`
    expect verdict.json_at("lacks") == `{"board":1,"memory":2,"supply":1}`
    expect verdict.json_at("shortfalls.1")
      == `{"type":"resource","awaits":["supply"],"name":"watts","needed":100,"available":0}`

    weaken_river(shop)
    expect awaited(ann.get("{build}/verdict")) == `[["board"],[]]`

    _ = ann.put(build, build_json([shop.id("Spark")]))
    plain = ann.get("{build}/verdict")
    expect plain.int_at("shortfalls.size") == 2
    for field in ["lacks", "complete", "awaits"] { expect not plain.contains(field) }
  })
}

test "plugs are conflicts when no one board takes them all" {
  with_shop(desktop_parts, desktop_needs, (shop, ann, _) => {
    mismatched = shop.save(ann, ["Spark", "Fern"])
    expect awaited(ann.get("{mismatched}/verdict")) == `[[],[],["supply"]]`

    build = shop.save(ann, ["Moss", "Moss"])
    expect awaited(ann.get("{build}/verdict")) == `[["board"],["board"]]`
    _ = add_to(ann, build, shop.id("Moss"))
    expect awaited(ann.get("{build}/verdict")) == `[[],[],[]]`
  })
}

test "two drives await a board that can't take them both, and get no advice" {
  parts: List<Str> = [
    `
      {"name":"Meadow","kind":"board","slots":[{"name":"m2","accepts":["m2"],"disables":["sata"]},
        {"name":"sata","accepts":["sata"]}]}
      `,
    `{"name":"Wisp","kind":"drive","plugs":[{"name":"edge","connector":"m2"}]}`,
    `{"name":"Barrel","kind":"drive","plugs":[{"name":"data","connector":"sata"}]}`,
  ]
  with_shop(parts, `{"board":1}`, (shop, ann, sue) => {
    build = shop.save(ann, ["Wisp", "Barrel"])
    verdict = ann.get("{build}/verdict")
    expect unplaced(verdict) == ["2#1.edge missing", "3#1.data missing"]
    expect awaited(verdict) == `[["board"],["board"]]`
    expect ann.get("{build}/additions").body == only_page("[]")
    expect sue.get("{build}/replacements").body == only_page("[]")
  })
}

// Each addition's name, with a star if it's wanted, and how many shortfalls it resolves, if any.
fn offered(page: Reply) -> Text {
  items = List.filled_by(page.int_at("items.size"), at => {
    var item = page.text_at("items.{at}.part.name")
    if page.contains("wanted") and page.json_at("items.{at}.wanted") == "true" { item += "*" }
    resolves = page.int_at("items.{at}.resolves")
    if resolves == 0 { item } else { "{item}{resolves}" }
  })

  items.join(" ")
}

fn offered_with(shop: Shop, client: TestClient, names: [Str], query: Str = "") -> Text {
  offered(client.get("{shop.save(client, names)}/additions{query}"))
}

test "any part can come first, and unwanted ones leave room for the wanted" {
  with_shop(desktop_parts, desktop_needs, (shop, ann, _) => {
    wanted = "Spark* Ember* Meadow* Prairie* Moss* Fern* Brook* River*"
    expect offered_with(shop, ann, []) == "{wanted} Glow Blaze Dot"
    build = shop.save(ann, copies([("Dot", 58)]))
    expect offered(ann.get("{build}/additions")) == "{wanted} Glow Blaze Dot"
    _ = add_to(ann, build, shop.id("Dot"))
    expect offered(ann.get("{build}/additions")) == wanted
  })
}

test "a part is offered if it brings no new or larger conflict, whatever page it's on" {
  with_shop(desktop_parts, desktop_needs, (shop, ann, _) => {
    expect offered_with(shop, ann, ["Spark"]) == "Meadow*1 Moss* River*1 Glow Dot"
    expect offered_with(shop, ann, ["Spark"], "?kind=memory") == "Moss*"
    expect offered_with(shop, ann, ["Spark"], "?after={shop.id("River")}") == "Glow Dot"
    expect offered_with(shop, ann, ["Spark", "Fern"]) == "Meadow*1 Prairie*1 River*1 Glow Dot"
    expect offered_with(shop, ann, ["Moss", "Moss"])
      == "Spark* Meadow*2 Brook* River* Glow Blaze Dot"

    weaken_river(shop)
    expect offered_with(shop, ann, ["Spark"]) == "Meadow*1 Moss* Brook* River* Dot"
  })
}

test "a build that drops its checklist is offered only what brings no new or larger shortfall" {
  with_shop(desktop_parts, desktop_needs, (shop, ann, _) => {
    build = shop.save(ann, ["Spark"])
    _ = ann.put(build, build_json([shop.id("Spark")]))
    page = ann.get("{build}/additions")
    expect offered(page) == "Meadow1 Prairie Brook River1 Dot" and not page.contains("wanted")
  })
}

test "a swap is offered if it leaves no conflict, and only to a build that has one" {
  with_shop(desktop_parts, desktop_needs, (shop, ann, sue) => {
    found = sue.get("{shop.save(ann, ["Spark", "Fern"])}/replacements")
    expect found.int_at("items.size") == 2
    expect found.json_at("items.0")
      == `{"remove":{"id":1,"name":"Spark"},"add":{"id":2,"name":"Ember"}}`
    expect found.json_at("items.1")
      == `{"remove":{"id":6,"name":"Fern"},"add":{"id":5,"name":"Moss"}}`
    expect sue.get("{shop.save(ann, ["Spark"])}/replacements").body == only_page("[]")
    three = shop.save(ann, ["Moss", "Moss", "Moss"])
    expect sue.get("{three}/replacements").body == only_page("[]")
  })
}

test "as a build, its checklist and the catalog change, the routes agree with the model" {
  set_time_limit(120s)
  seed = each(0..3)
  with_server(() => {
    (ann, sue, checklist_id) = (add_user("ann"), add_user("sue", "support"), add_checklist(desktop))
    var rng = random.new(seed), suggested = 0, partial = 0
    for _ in 0..samples.shop_shape.parts { _ = add_part(fan) }
    (build, without) = (save_build(ann, []), save_build(ann, []))
    for _ in 0..20 {
      (drawn, needs) = samples.random_shop(edit rng)
      plain = Model { catalog: Map.of(drawn.entry_list(), it => (it.key + 1, it.value)), needs }
      part_ids = samples.random_build(edit rng, samples.shop_shape).map(index => index + 1)
      _ = ann.put(build, build_json(part_ids, checklist_id: checklist_id))
      _ = ann.put(without, build_json(part_ids.reversed()))
      for id, part in plain.catalog { _ = admin().put("/parts/{id}", json.encode(part)) }
      _ = admin().put("/checklists/{checklist_id}", checklist_json(json.encode(needs)))

      (verdict, bare) = (ann.get("{build}/verdict"), ann.get("{without}/verdict"))
      expect json.encode(json.decode<verdicts.Verdict>(verdict.body)) == bare.body
      lacks = plain.lacks(part_ids)
      expect json.decode<goals.Counts>(verdict.json_at("lacks")) == lacks
      expect verdict.json_at("complete") == "{bare.json_at("fits") == "true" and lacks.is_empty()}"
      expect awaited(verdict) == json.encode(plain.awaits(part_ids))

      swaps = plain.replacements(part_ids.sorted())
      expect ann.get("{build}/additions").body == only_page(json.encode(plain.additions(part_ids)))
      expect sue.get("{build}/replacements").body == only_page(json.encode(swaps))
      suggested += swaps.size

      steps = plain.partial_replacements(part_ids.sorted())
      expect sue.get("{build}/replacements?partial=true").body == only_page(json.encode(steps))
      partial += steps.size - swaps.size
      step = rng.choice(steps) else continue
      _ = ann.delete("{build}/parts/{step.remove.id}")
      _ = add_to(ann, build, step.add.id)
      expect step.remaining == ann.get("{build}/verdict").body.count(`"awaits":[]`)
    }

    expect suggested > 0 and partial > 0
  })
}
