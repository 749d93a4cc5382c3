// The surprises that README.md warns editors of, where it says how to describe a part.
import json
import /src/main { admin, unplaced }
import ./shops { copies, described, with_shop }

with main

test "a misspelt clearance limits nothing, until it's put right" {
  parts: List<Str> = [
    `{"name":"Nook","kind":"case","allows":{"card-lenght":300}}`,
    `{"name":"Comet","kind":"card","measures":{"card-length":340}}`,
    `{"name":"Brook","kind":"cooler","narrows":{"card-length":320}}`,
  ]
  with_shop(parts, (shop, ann, _) => {
    build = shop.save(ann, ["Nook", "Comet", "Brook"])
    expect ann.get("{build}/verdict").json_at("fits") == "true"

    respelt = described(parts, "Nook").replace("lenght", "length")
    _ = admin().put("/parts/{shop.id("Nook")}", respelt)
    expect ann.get("{build}/verdict").json_at("shortfalls")
      == `[{"type":"clearance","piece":{"part_id":2,"number":1},"name":"card-length","needed":340,"available":-20}]`
  })
}

test "a case and a board can't plug into each other, but a lead can plug into both" {
  parts: List<Str> = [
    `
      {"name":"Nook","kind":"case","slots":[{"name":"atx","accepts":["atx"]}],
       "plugs":[{"name":"panel","connector":"panel"}]}
      `,
    `
      {"name":"Meadow","kind":"board","slots":[{"name":"panel","accepts":["panel"]}],
       "plugs":[{"name":"atx","connector":"atx"}]}
      `,
    `
      {"name":"Hall","kind":"case",
       "slots":[{"name":"atx","accepts":["atx"]},{"name":"front","accepts":["front"]}]}
      `,
    `
      {"name":"Lead","kind":"cable",
       "plugs":[{"name":"front","connector":"front"},{"name":"panel","connector":"panel"}]}
      `,
  ]
  with_shop(parts, (shop, ann, _) => {
    looped = shop.save(ann, ["Nook", "Meadow"])
    expect unplaced(ann.get("{looped}/verdict")) == ["2#1.atx circular"]

    verdict = ann.get("{shop.save(ann, ["Hall", "Meadow", "Lead"])}/verdict")
    expect verdict.json_at("fits") == "true" and verdict.int_at("connections.size") == 3
  })
}

// Each bay takes one large drive or two small ones.
fn case_with_bays(name: Str, count: Size) -> Text {
  bay = `
    {"name":"largeN","accepts":["large"],"disables":["leftN","rightN"]},
    {"name":"leftN","accepts":["small"]},{"name":"rightN","accepts":["small"]}
    `
  slots = List.filled_by(count, number => bay.replace("N", "{number}")).join(",")
  `{"name":` + json.quote(name) + `,"kind":"case","slots":[` + slots + `]}`
}

test "one case with enough either-or bays is too complex, if it's a drive short" {
  set_time_limit(120s)
  (tower, vault) = (case_with_bays("Tower", 16), case_with_bays("Vault", 18))
  parts: List<Str> = [
    tower,
    vault,
    `{"name":"Large","kind":"drive","plugs":[{"name":"body","connector":"large"}]}`,
    `{"name":"Small","kind":"drive","plugs":[{"name":"body","connector":"small"}]}`,
  ]
  with_shop(parts, (shop, ann, sue) => {
    short = shop.save(ann, copies([("Tower", 1), ("Large", 8), ("Small", 17)]))
    expect unplaced(ann.get("{short}/verdict")) == ["4#17.body disabled"]

    full = shop.save(ann, copies([("Vault", 1), ("Large", 9), ("Small", 18)]))
    expect ann.get("{full}/verdict").json_at("fits") == "true"

    hard = shop.save(ann, copies([("Vault", 1), ("Large", 9), ("Small", 19)]))
    for route in ["verdict", "additions", "replacements"] {
      refused = sue.get("{hard}/{route}")
      expect refused.status() == 422 and refused.text_at("code") == "too_complex"
    }
  })
}
