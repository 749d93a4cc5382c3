// Builds whose fans and lights plug into each other.
import server/scenarios
import /src/main { add_to, awaited, only_page, unplaced }
import ./shops { copies, described, with_shop }

with main

const fan_parts: List<Str> = [
  `
    {"name":"Breeze","kind":"fan","plugs":[{"name":"pwm","connector":"pwm"}],
     "slots":[{"name":"pwm","accepts":["pwm"]}]}
    `,
  `
    {"name":"Board","kind":"board","slots":[{"name":"a","accepts":["pwm"]},
      {"name":"b","accepts":["pwm"]},{"name":"c","accepts":["pwm"]},
      {"name":"rgb","accepts":["rgb"]},{"name":"x16","accepts":["x16"]}]}
    `,
  `
    {"name":"Half","kind":"fan",
     "plugs":[{"name":"pwm","connector":"pwm"},{"name":"rgb","connector":"rgb"}],
     "slots":[{"name":"rgb","accepts":["rgb"]}]}
    `,
  `
    {"name":"Halo","kind":"fan",
     "plugs":[{"name":"pwm","connector":"pwm"},{"name":"rgb","connector":"rgb"}],
     "slots":[{"name":"pwm","accepts":["pwm"]},{"name":"rgb","accepts":["rgb"]}]}
    `,
  `
    {"name":"Comet","kind":"card",
     "plugs":[{"name":"x16","connector":"x16"},{"name":"8pin","connector":"8pin"}]}
    `,
  `{"name":"River","kind":"supply","slots":[{"name":"8pin","accepts":["8pin"]}]}`,
  `
    {"name":"Strip","kind":"light","plugs":[{"name":"rgb","connector":"rgb"}],
     "slots":[{"name":"rgb","accepts":["rgb"]}]}
    `,
  `{"name":"Plain","kind":"fan","plugs":[{"name":"pwm","connector":"pwm"}]}`,
  `{"name":"Spark","kind":"cpu","plugs":[{"name":"k1","connector":"k1"}]}`,
]

// Only these are entered, in this order.
fn fan_catalog(names: [Str]) -> List<Str> { names.map(name => described(fan_parts, name)) }

const the_ten: List<(Str, Int)> = [("Board", 1), ("Breeze", 3), ("Half", 3), ("Halo", 3)]

test "a card with no power cable leaves the fans alone, in whatever order they were entered" {
  set_time_limit(120s)
  var names: List<Str> = ["Halo"]
  names.insert(each(0..2), "Half")
  names.insert(each(0..3), "Board")
  names.insert(each(0..4), "Breeze")
  needs = `{"board":1,"card":1,"supply":1}`
  with_shop(fan_catalog(names + ["Comet", "River"]), needs, (shop, ann, sue) => {
    build = shop.save(ann, copies(the_ten))
    expect ann.get("{build}/verdict").json_at("fits") == "true"
    expect ann.get("{build}/additions?kind=card").body
      == only_page(`[{"part":{"id":5,"name":"Comet"},"resolves":0,"wanted":true}]`)

    _ = add_to(ann, build, shop.id("Comet"))
    verdict = ann.get("{build}/verdict")
    expect unplaced(verdict) == ["5#1.8pin missing"] and awaited(verdict) == `[["supply"]]`
    expect sue.get("{build}/replacements").body == only_page("[]")

    _ = add_to(ann, build, shop.id("River"))
    expect ann.get("{build}/verdict").json_at("complete") == "true"
  })
}

test "a card too many leaves the fans alone" {
  entered = fan_catalog(["Breeze", "Board", "Half", "Halo", "Comet", "River"])
  with_shop(entered, (shop, ann, _) => {
    build = shop.save(ann, copies(the_ten + [("Comet", 2), ("River", 1)]))
    expect unplaced(ann.get("{build}/verdict")) == ["5#2.x16 taken", "5#2.8pin taken"]
  })
}

test "a fan that passes nothing on is the one to go without, wherever it was entered" {
  var names: List<Str> = ["Board", "Breeze", "Half", "Halo"]
  names.insert(each(0..5), "Plain")
  with_shop(fan_catalog(names), (shop, ann, _) => {
    build = shop.save(ann, copies(the_ten + [("Plain", 1)]))
    expect unplaced(ann.get("{build}/verdict")) == ["{shop.id("Plain")}#1.pwm taken"]
  })
}

test "a processor with no socket leaves the fans and lights alone" {
  entered = fan_catalog(["Half", "Board", "Spark", "Strip", "Breeze", "Halo"])
  with_shop(entered, (shop, ann, _) => {
    counts: List<(Str, Int)> = [("Board", 1), ("Strip", 1), ("Half", 3), ("Breeze", 4), ("Halo", 6)]
    build = shop.save(ann, copies(counts))
    expect ann.get("{build}/verdict").json_at("fits") == "true"
    _ = add_to(ann, build, shop.id("Spark"))
    expect unplaced(ann.get("{build}/verdict")) == ["3#1.k1 missing"]
  })
}
