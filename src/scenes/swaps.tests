// Mending a build one swap at a time.
import server/scenarios { TestClient }
import /src/main { add_part, add_to, add_user, only_page, partial_swaps, save_build, unplaced }
import ./shops { Shop, described, with_shop }

with main

const swap_parts: List<Str> = [
  `{"name":"Nook","kind":"case","allows":{"card-length":300}}`,
  `{"name":"Hall","kind":"case","allows":{"card-length":400}}`,
  `{"name":"Brook","kind":"supply","provides":{"watts":200}}`,
  `{"name":"Creek","kind":"supply","provides":{"watts":250}}`,
  `{"name":"River","kind":"supply","provides":{"watts":400}}`,
  `
    {"name":"Meadow","kind":"board","slots":[{"name":"socket","accepts":["k1"]},
      {"name":"a","accepts":["d4"]},{"name":"b","accepts":["d4"]}]}
    `,
  `
    {"name":"Prairie","kind":"board","slots":[{"name":"socket","accepts":["k1"]},
      {"name":"a","accepts":["d5"]},{"name":"b","accepts":["d5"]}]}
    `,
  `{"name":"Spark","kind":"cpu","plugs":[{"name":"pins","connector":"k1"}],"consumes":{"watts":100}}`,
  `{"name":"Comet","kind":"card","measures":{"card-length":340},"consumes":{"watts":200}}`,
  `{"name":"Wren","kind":"card","measures":{"card-length":250},"consumes":{"watts":100}}`,
  `{"name":"Moss","kind":"memory","plugs":[{"name":"edge","connector":"d4"}]}`,
  `{"name":"Fern","kind":"memory","plugs":[{"name":"edge","connector":"d5"}]}`,
]

const faulty: List<Str> = ["Nook", "Brook", "Meadow", "Spark", "Comet", "Fern", "Fern"]

test "a build with four conflicts is mended one swap at a time" {
  with_shop(swap_parts, (shop, ann, sue) => {
    build = shop.save(ann, faulty)
    expect ann.get("{build}/verdict").int_at("shortfalls.size") == 4
    expect sue.get("{build}/replacements").body == only_page("[]")
    expect partial_swaps(sue, build) == [
      "Hall for Nook (3)",
      "River for Brook (3)",
      "Prairie for Meadow (2)",
      "Wren for Comet (2)",
      "Moss for Fern (3)",
    ]

    make_swap(shop, ann, build, "Meadow", "Prairie")
    expect ann.get("{build}/verdict").int_at("shortfalls.size") == 2
    expect partial_swaps(sue, build)
      == ["Hall for Nook (1)", "River for Brook (1)", "Wren for Comet (0)"]
    for query in ["", "?partial=false"] {
      expect sue.get("{build}/replacements{query}").body
        == only_page(`[{"remove":{"id":9,"name":"Comet"},"add":{"id":10,"name":"Wren"}}]`)
    }

    make_swap(shop, ann, build, "Comet", "Wren")
    expect ann.get("{build}/verdict").json_at("fits") == "true"
    expect sue.get("{build}/replacements?partial=true").body == only_page("[]")
  })
}

fn make_swap(shop: Shop, owner: TestClient, build: Str, removed: Str, added: Str) {
  _ = owner.delete("{build}/parts/{shop.id(removed)}")
  _ = add_to(owner, build, shop.id(added))
}

test "a shortfall that awaits a part isn't counted as remaining" {
  needs = `{"board":1,"card":1,"case":1,"cpu":1,"supply":1}`
  with_shop(swap_parts, needs, (shop, ann, sue) => {
    names: List<Str> = ["Nook", "Brook", "Spark", "Comet"]
    expect partial_swaps(sue, shop.save(ann, names))
      == ["Hall for Nook (1)", "River for Brook (1)", "Wren for Comet (0)"]
    expect partial_swaps(sue, save_build(ann, shop.ids(names)))
      == ["Hall for Nook (2)", "River for Brook (2)", "Wren for Comet (1)"]
  })
}

test "partial swaps come in pages" {
  with_shop(swap_parts, (shop, ann, sue) => {
    for _ in 0..189 { _ = add_part(described(swap_parts, "Hall")) }
    build = shop.save(ann, faulty)
    first = sue.get("{build}/replacements?partial=true")
    expect first.int_at("items.size") == 5 + 188 and first.int_at("next") == 200
    expect partial_swaps(sue, build, "&after=200") == ["Hall for Nook (3)"]
  })
}

test "partial is true or false, and only support staff may ask" {
  with_shop(swap_parts, (shop, ann, sue) => {
    build = shop.save(ann, faulty)
    odd: List<Str> = ["maybe", "", "1", "0", "on", "off", "yes", "TRUE", "true&partial=false"]
    expect odd.filter(it => sue.get("{build}/replacements?partial={it}").status() != 400) == []
    for other in [ann, add_user("eve", "editor")] {
      expect other.get("{build}/replacements?partial=true").status() == 403
    }
  })
}

test "twin parts can get different advice, since the lower id wins a contested slot" {
  card = `
    {"name":"Wren","kind":"card","measures":{"card-length":250},
     "plugs":[{"name":"power","connector":"8pin"}]}
    `
  (comet, lark) =
    (card.replace("Wren", "Comet").replace("250", "340"), card.replace("Wren", "Lark"))
  parts: List<Str> = [
    `{"name":"Nook","kind":"case","allows":{"card-length":300}}`,
    `{"name":"River","kind":"supply","slots":[{"name":"cable","accepts":["8pin"]}]}`,
    comet,
    card,
    `{"name":"Pump","kind":"pump","plugs":[{"name":"power","connector":"8pin"}]}`,
    lark,
  ]
  with_shop(parts, (shop, ann, sue) => {
    build = shop.save(ann, ["Nook", "River", "Comet", "Pump"])
    verdict = ann.get("{build}/verdict")
    expect verdict.int_at("shortfalls.size") == 2
    expect verdict.json_at("shortfalls.0")
      == `{"type":"slot","piece":{"part_id":5,"number":1},"plug":"power","connector":"8pin","reason":"taken"}`
    expect verdict.json_at("shortfalls.1")
      == `{"type":"clearance","piece":{"part_id":3,"number":1},"name":"card-length","needed":340,"available":300}`
    expect partial_swaps(sue, build) == ["Wren for Comet (1)"]

    make_swap(shop, ann, build, "Comet", "Lark")
    expect unplaced(ann.get("{build}/verdict")) == ["6#1.power taken"]
  })
}
