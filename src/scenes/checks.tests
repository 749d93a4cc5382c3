// Verdicts and advice for builds that have no checklist.
import json
import random
import tasks
import server/scenarios
import /src/advice
import /src/goals { Goal }
import /src/main {
  add_part, add_to, add_user, admin, build_json, only_page, save_build, with_server,
}
import /src/pieces { Catalog }
import /src/progress
import /src/samples
import /src/verdicts

with main

test "a verdict follows the catalog as it is now" {
  with_server(() => {
    supply = add_part(`{"name":"Volt","kind":"supply","provides":{"watts":300}}`)
    card = add_part(`{"name":"Blaze","kind":"card","consumes":{"watts":200}}`)
    ann = add_user("ann")
    build = save_build(ann, [card, supply, card])
    verdict = ann.get("{build}/verdict")
    expect verdict.json_at("fits") == "false"
    expect verdict.json_at("shortfalls")
      == `[{"type":"resource","name":"watts","needed":400,"available":300}]`

    _ = admin().put("/parts/{supply}", `{"name":"Volt","kind":"supply","provides":{"watts":400}}`)
    expect ann.get("{build}/verdict").json_at("fits") == "true"
    expect add_user("sue", "support").get("{build}/verdict").json_at("fits") == "true"
    expect add_user("bo").get("{build}/verdict").status() == 404
  })
}

const computer: List<Str> = [
  `
    {"name":"Cubby","kind":"case","allows":{"card-length":320},
     "slots":[{"name":"tray","accepts":["atx"]},{"name":"cellar","accepts":["psu"]},
       {"name":"front","accepts":["radiator"]}]}
    `,
  `
    {"name":"Volt","kind":"supply","provides":{"watts":400},
     "plugs":[{"name":"body","connector":"psu"}],
     "slots":[{"name":"main","accepts":["24-pin"]},{"name":"spare","accepts":["8-pin"]}]}
    `,
  `
    {"name":"Meadow","kind":"board","consumes":{"watts":120},
     "plugs":[{"name":"mount","connector":"atx"},{"name":"power","connector":"24-pin"}],
     "slots":[{"name":"pcie","accepts":["x16"]},{"name":"sata","accepts":["sata"]},
       {"name":"m2","accepts":["m2"],"disables":["sata"]}]}
    `,
  `
    {"name":"Blaze","kind":"card","consumes":{"watts":275},"measures":{"card-length":300},
     "plugs":[{"name":"edge","connector":"x16"},{"name":"power","connector":"8-pin"}]}
    `,
  `{"name":"Wisp","kind":"drive","plugs":[{"name":"edge","connector":"m2"}]}`,
  `{"name":"Barrel","kind":"drive","plugs":[{"name":"data","connector":"sata"}]}`,
  `
    {"name":"Brook","kind":"cooler","consumes":{"watts":10},"narrows":{"card-length":55},
     "plugs":[{"name":"body","connector":"radiator"}]}
    `,
]

test "parts that each fit fail as a set, in the same way whatever order they came in" {
  with_server(() => {
    (ann, ids) = (add_user("ann"), computer.map(description => add_part(description)))
    for extra in ids[3..] {
      expect ann.get("{save_build(ann, ids[..3] + [extra])}/verdict").json_at("fits") == "true"
    }

    verdict = ann.get("{save_build(ann, ids)}/verdict")
    expect verdict.int_at("shortfalls.size") == 3
    expect verdict.json_at("shortfalls.0")
      == `{"type":"slot","piece":{"part_id":6,"number":1},"plug":"data","connector":"sata","reason":"disabled"}`
    expect verdict.json_at("shortfalls.1")
      == `{"type":"resource","name":"watts","needed":405,"available":400}`
    expect verdict.json_at("shortfalls.2")
      == `{"type":"clearance","piece":{"part_id":4,"number":1},"name":"card-length","needed":300,"available":265}`
    expect verdict.json_at("connections.0")
      == `{"piece":{"part_id":2,"number":1},"plug":"body","host":{"part_id":1,"number":1},"slot":"cellar"}`
    expect verdict.json_at("disabled") == `[{"host":{"part_id":3,"number":1},"slot":"sata"}]`

    (backward, at_once) = (save_build(ann, []), save_build(ann, []))
    for id in ids.reversed() { _ = add_to(ann, backward, id) }
    _ = tasks.map_index(ids.size, at => add_to(ann, at_once, ids[at]).status())
    expect ann.get("{backward}/verdict").body == verdict.body
    expect ann.get("{at_once}/verdict").body == verdict.body
  })
}

test "fans and lights that are chosen before a board get a verdict, and the board is suggested" {
  with_server(() => {
    splitter = add_part(`
      {"name":"Fork","kind":"cable","plugs":[{"name":"in","connector":"pwm"}],
       "slots":[{"name":"a","accepts":["pwm"]},{"name":"b","accepts":["pwm"]}]}
      `)
    lit_fan = add_part(`
      {"name":"Halo","kind":"fan",
       "plugs":[{"name":"motor","connector":"pwm"},{"name":"light","connector":"rgb"}],
       "slots":[{"name":"motor","accepts":["pwm"]},{"name":"light","accepts":["rgb"]}]}
      `)
    strip = add_part(`
      {"name":"Glow","kind":"light","plugs":[{"name":"in","connector":"rgb"}],
       "slots":[{"name":"out","accepts":["rgb"]}]}
      `)
    board = add_part(`
      {"name":"Meadow","kind":"board",
       "slots":[{"name":"fan","accepts":["pwm"]},{"name":"light","accepts":["rgb"]}]}
      `)

    ann = add_user("ann")
    build = save_build(ann, [splitter, splitter, strip, strip] + List.filled(9, lit_fan))
    verdict = ann.get("{build}/verdict")
    expect verdict.status() == 200 and verdict.json_at("fits") == "false"

    boards = ann.get("{build}/additions?kind=board")
    expect boards.int_at("items.0.part.id") == board
    expect boards.int_at("items.0.resolves") == verdict.int_at("shortfalls.size")
  })
}

test "the parts that can be added are listed in pages, and by kind" {
  with_server(() => {
    supply = add_part(`{"name":"Volt","kind":"supply","provides":{"watts":300}}`)
    for index in 0..201 {
      watts = if index % 2 == 0 { 300 } else { 301 }
      _ = add_part(`{"name":"Blaze","kind":"card","consumes":{"watts":` + "{watts}}}")
    }

    ann = add_user("ann")
    build = save_build(ann, [supply])
    first = ann.get("{build}/additions")
    expect first.int_at("items.size") == 101 and first.int_at("next") == 200
    expect ann.get("{build}/additions?after=200").body
      == `{"items":[{"part":{"id":202,"name":"Blaze"},"resolves":0}],"undecided":[]}`
    expect not ann.get("{build}/additions?after=2").contains("next")
    expect ann.get("{build}/additions?kind=supply").int_at("items.size") == 1
    expect add_user("bo").get("{build}/additions").status() == 404
  })
}

test "support staff are told of replacements, and following one fixes the build" {
  with_server(() => {
    small = add_part(`{"name":"Volt","kind":"supply","provides":{"watts":300}}`)
    large = add_part(`{"name":"Surge","kind":"supply","provides":{"watts":500}}`)
    card = add_part(`{"name":"Blaze","kind":"card","consumes":{"watts":400}}`)
    _ = add_part(`{"name":"Storm","kind":"supply","provides":{"watts":900}}`)
    (ann, sue) = (add_user("ann"), add_user("sue", "support"))
    build = save_build(ann, [card, small])
    expect ann.get("{build}/replacements").status() == 403
    expect add_user("eve", "editor").get("{build}/replacements").status() == 403

    found = sue.get("{build}/replacements")
    expect found.int_at("items.size") == 2
    expect found.json_at("items.0")
      == `{"remove":{"id":1,"name":"Volt"},"add":{"id":2,"name":"Surge"}}`
    expect sue.get("{build}/replacements?after={large}").int_at("items.size") == 1

    _ = ann.delete("{build}/parts/{small}")
    _ = add_to(ann, build, large)
    expect ann.get("{build}/verdict").json_at("fits") == "true"
    expect sue.get("{build}/replacements").json_at("items") == "[]"
  })
}

// The proofs start from a build and a catalog that have been loaded. This tests that the routes
// load the right ones, try the right candidates, and send all that comes of them.
test "as a build and the catalog change, the routes say what the proved functions do" {
  set_time_limit(120s)
  seed = each(0..3)
  with_server(() => {
    (ann, sue) = (add_user("ann"), add_user("sue", "support"))
    var rng = random.new(seed), parts = Catalog(), part_ids = List<Int>(), suggested = 0
    for _, part in samples.random_catalog(edit rng) { parts[add_part(json.encode(part))] = part }
    build = save_build(ann, [])
    _ = save_build(ann, parts.keys())  // Her other build makes no difference.
    for _ in 0..40 {
      id = 1 + rng.below(parts.size)
      match rng.below(4) {
        0 => {
          _ = add_to(ann, build, id)
          part_ids.push(id)
        }
        1 => {
          _ = ann.delete("{build}/parts/{id}")
          if part_ids.find(id) is some(at) { part_ids.remove(at) }
        }
        2 => {
          part_ids = samples.random_build(edit rng).map(index => index + 1)
          _ = ann.put(build, build_json(part_ids))
        }
        else => {
          part = samples.random_catalog(edit rng).get(0) else panic("ids start at 0")
          _ = admin().put("/parts/{id}", json.encode(part))
          parts[id] = part
        }
      }

      now = verdicts.judge(parts, part_ids)
      assessed = progress.assess(parts, Goal {}, part_ids) else panic("it's been judged")
      additions =
        parts.keys().flat_map(it => advice.additions(parts, Goal {}, part_ids, assessed, it).items)
      candidates = if now.fits { List<Int>() } else { parts.keys() }
      swaps = candidates.flat_map(it => {
        advice.replacements(parts, Goal {}, part_ids.sorted(), assessed, it).items
      })

      expect ann.get("{build}/verdict").body == json.encode(now)
      expect ann.get("{build}/additions").body == only_page(json.encode(additions))
      expect sue.get("{build}/replacements").body == only_page(json.encode(swaps))
      suggested += swaps.size
    }

    expect suggested > 0
  })
}
