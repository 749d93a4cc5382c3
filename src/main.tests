// These tests run the real server beside an empty database, on a simulated network and clock.
import json
import keys { FakeKeys }
import random
import sql
import tasks
import server/access_test { Customer }
import server/db { Schema }
import server/scenarios {
  PeerResponse, Reply, TestClient, anonymous, as_user, becomes_true, day, kill, set_peer, start,
  wait,
}
import server/test_db
import server/two_worlds
import ./advice
import ./goals { Goal }
import ./model { Model }
import ./pieces { Catalog }
import ./progress
import ./samples
import ./verdicts

with scenarios

const admin_token: Str = "the admin's token for tests"

// The test database accepts any client, so its password is empty.
with Keys, KeyChecks =
  FakeKeys.with_keys([("DATABASE_URL", "".bytes), ("ADMIN_TOKEN", admin_token.bytes)])

fn with_server(scene: fn()) { test_db.run(main, database.Migrations.steps, scene) }

fn with_token(name: Str, token: Str) -> TestClient {
  as_user(name).with_header("authorization", "Bearer {token}")
}

fn admin() -> TestClient { with_token("admin", admin_token) }

fn add_user(name: Str, role: Str = "customer") -> TestClient {
  body = json.object().text("name", name).text("role", role).finish()
  id = admin().post("/accounts", body).int_at("id")
  with_token(name, admin().post("/accounts/{id}/token", "").text_at("token"))
}

const fan: Str = `{"name":"Breeze","kind":"fan"}`

// ## Accounts

test "only an admin adds accounts and hands out tokens" {
  with_server(() => {
    for role in ["customer", "editor", "support"] {
      user = add_user(role, role)
      expect user.post("/accounts", `{"name":"me","role":"admin"}`).status() == 403
      expect user.post("/accounts/1/token", "").status() == 403
    }
  })
}

test "a new token ends the last one" {
  with_server(() => {
    eve = add_user("eve", "editor")
    expect eve.post("/parts", fan).status() == 201
    expect admin().post("/accounts/2/token", "").status() == 201
    expect eve.post("/parts", fan).status() == 401
  })
}

fn restart_with(new_admin_token: Str) {
  Keys.put("ADMIN_TOKEN", new_admin_token.bytes)
  start([])
}

const old_token: Str = "a token that an earlier version made"

fn with_old_token_for_account_1(scene: fn()) {
  old_rows: [Sql] = [
    "update account set token_hash = sha256('a token that an earlier version made') where id = 1",
  ]
  test_db.run(main, database.Migrations.steps, inserts: old_rows, scene)
}

test "nobody can make a token for account 1" {
  with_server(() => {
    for caller in [admin(), add_user("al", "admin")] {
      expect caller.post("/accounts/1/token", "").status() == 409
    }
  })
}

test "after ADMIN_TOKEN is changed, only the new one reaches account 1" {
  with_old_token_for_account_1(() => {
    (ann, build) = (add_user("ann"), save_build(admin(), []))
    restart_with("the admin's second token")
    for shut_out in [with_token("thief", old_token), admin()] {
      expect shut_out.post("/accounts", `{"name":"me","role":"admin"}`).status() == 401
    }

    owner = with_token("owner", "the admin's second token")
    expect owner.put(build, build_json([], "Still mine")).int_at("customer_id") == 1
    expect ann.get("/builds").status() == 200
  })
}

// A new build shows whose it is.
fn account_of(token: Str) -> Int? {
  reply = with_token("someone", token).post("/builds", build_json([]))
  if reply.status() == 401 { none } else { reply.int_at("customer_id") }
}

test "whatever admins do, just the present ADMIN_TOKEN acts as account 1, and others keep theirs" {
  seed = each(0..3)
  with_old_token_for_account_1(() => {
    var rng = random.new(seed), account_count = 1
    var seen: List<Text> = [admin_token, old_token]
    var current = Map.of_pairs([(1, copy admin_token)])  // each account's one token
    for round in 0..15 {
      caller = with_token("admin", rng.choice(current.values()) else panic("there's an admin"))
      match rng.below(4) {
        0 => account_count = caller.post("/accounts", `{"name":"al","role":"admin"}`).int_at("id")
        1 => {
          token = "the admin's token number {round}"
          restart_with(token)
          current[1] = token
          seen.push(token)
        }
        else => {
          id = 1 + rng.below(account_count)
          reply = caller.post("/accounts/{id}/token", "")
          if reply.status() == 201 { seen.push(reply.text_at("token")) }
          if id != 1 { current[id] = reply.text_at("token") }
        }
      }

      for token in seen {
        expect account_of(token) == current.entry_list().first_where(it => it.value == token)?.key
      }
    }
  })
}

// ## The catalog

test "only editors change the catalog" {
  with_server(() => {
    expect add_user("eve", "editor").post("/parts", fan).text_at("name") == "Breeze"
    expect anonymous().post("/parts", fan).status() == 401
    for role in ["customer", "support"] {
      user = add_user(role, role)
      expect user.post("/parts", fan).status() == 403
      expect user.put("/parts/1", fan).status() == 403
      expect user.delete("/parts/1").status() == 403
      expect user.get("/parts/1").text_at("name") == "Breeze"
    }
  })
}

test "a description that makes no sense is refused" {
  with_server(() => {
    for fields in [
      `"slots":[{"name":"a","accepts":["x"]},{"name":"a","accepts":["y"]}]`,
      `"slots":[{"name":"a","accepts":[]}]`,
      `"slots":[{"name":"a","accepts":["x"],"disables":["a"]}]`,
      `"slots":[{"name":"a","accepts":["x"],"disables":["b"]}]`,
      `"plugs":[{"name":"a","connector":"x"},{"name":"a","connector":"y"}]`,
      `"plugs":[{"name":"a","connector":"SATA"}]`,
      `"consumes":{"watts":-1}`,
      `"consumes":{"watts":1000000001}`,
      `"consumes":{"watts":500,"watts":5}`,
      `"consumes":{"":1}`,
      `"consume":{"watts":1}`,
    ] {
      expect admin().post("/parts", `{"name":"Odd","kind":"fan",` + fields + `}`).status() == 400
    }

    expect admin().post("/parts", `{"name":"a\u0000b","kind":"fan"}`).status() == 400
  })
}

test "a part is saved as it was described" {
  with_server(() => {
    described = `
      {"name":"Twin","kind":"adapter",
       "slots":[{"name":"a","accepts":["m2"],"disables":["b"]},{"name":"b","accepts":["sata"]}],
       "plugs":[{"name":"edge","connector":"pcie"}],
       "consumes":{"watts":5},"measures":{"card-length":120}}
      `
    added = admin().post("/parts", described)
    expect added.status() == 201 and added.int_at("id") == 1
    expect added.text_at("slots.0.disables.0") == "b"
    expect added.text_at("plugs.0.connector") == "pcie"
    expect added.int_at("consumes.watts") == 5 and added.int_at("measures.card-length") == 120
  })
}

test "parts are listed by kind and in pages, and can be replaced or deleted" {
  with_server(() => {
    for _ in 0..3 { _ = admin().post("/parts", fan) }
    expect admin().put("/parts/2", `{"name":"Box","kind":"case"}`).status() == 200
    expect admin().get("/parts?kind=case").text_at("items.0.name") == "Box"

    first = admin().get("/parts?kind=fan&limit=1")
    expect first.int_at("items.size") == 1 and first.int_at("items.0.id") == 1
    expect admin().get("/parts?kind=fan&after={first.text_at("next")}").int_at("items.0.id") == 3

    expect admin().delete("/parts/2").status() == 204
    expect admin().get("/parts/2").status() == 404 and admin().put("/parts/2", fan).status() == 404
  })
}

// ## Builds

fn add_part(description: Str) -> Int { admin().post("/parts", description).int_at("id") }

fn build_json(part_ids: [Int], name: Str = "Mine", checklist_id: Int? = none) -> Text {
  fields = json.object().put("name", name).put("parts", part_ids)
  if checklist_id is some(id) { fields.put("checklist_id", id).finish() } else { fields.finish() }
}

// Returns the build's path.
fn save_build(
  client: TestClient,
  part_ids: [Int],
  name: Str = "Mine",
  checklist_id: Int? = none,
) -> Text {
  "/builds/{client.post("/builds", build_json(part_ids, name, checklist_id)).int_at("id")}"
}

fn add_to(client: TestClient, build: Str, part_id: Int) -> Reply {
  client.post("{build}/parts", json.object().put("part_id", part_id).finish())
}

test "a build is saved, changed and deleted, and outlasts a restart" {
  with_server(() => {
    (ann, a, b) = (add_user("ann"), add_part(fan), add_part(fan))
    build = save_build(ann, [b, a])
    expect add_to(ann, build, a).json_at("parts") == "[1,1,2]"
    kill()
    start([])
    expect ann.delete("{build}/parts/{a}").json_at("parts") == "[1,2]"
    expect ann.put(build, build_json([b], "Small")).json_at("parts") == "[2]"
    expect ann.delete("{build}/parts/{a}").status() == 404
    expect ann.get("/builds").text_at("items.0.name") == "Small"
    expect ann.delete(build).status() == 204 and ann.get(build).status() == 404
  })
}

test "a build only has parts that are in the catalog" {
  with_server(() => {
    (ann, part_id) = (add_user("ann"), add_part(fan))
    build = save_build(ann, [part_id])
    expect ann.post("/builds", build_json([part_id, 99])).status() == 422
    expect ann.put(build, build_json([99])).status() == 422
    expect add_to(ann, build, 99).status() == 422
    expect admin().delete("/parts/{part_id}").status() == 409
    expect ann.get("/builds").int_at("items.size") == 1 and ann.get(build).json_at("parts") == "[1]"
  })
}

test "support staff see every build, but only its owner changes it" {
  with_server(() => {
    (ann, sue, eve) = (add_user("ann"), add_user("sue", "support"), add_user("eve", "editor"))
    part_id = add_part(fan)
    build = save_build(ann, [part_id])
    expect sue.get(build).json_at("parts") == "[1]" and eve.get(build).status() == 404
    expect sue.get("/builds?customer_id=2").int_at("items.size") == 1
    expect sue.get("/builds?customer_id=4").int_at("items.size") == 0
    for other in [sue, eve, admin()] {
      expect other.put(build, build_json([])).status() == 404
      expect add_to(other, build, part_id).status() == 404
      expect other.delete("{build}/parts/{part_id}").status() == 404
      expect other.delete(build).status() == 404
    }
  })
}

test "when several requests race for a build's last places, it doesn't overfill" {
  with_server(() => {
    (ann, part_id) = (add_user("ann"), add_part(fan))
    expect ann.post("/builds", build_json(List.filled(65, part_id))).status() == 400
    build = save_build(ann, List.filled(62, part_id))
    statuses = tasks.map_index(4, _ => add_to(ann, build, part_id).status())
    expect statuses.sorted() == [200, 200, 409, 409]
    expect ann.get(build).int_at("parts.size") == 64
  })
}

test "when a part is deleted as it's being added to a build, just one of the two succeeds" {
  with_server(() => {
    (ann, part_id) = (add_user("ann"), add_part(fan))
    build = save_build(ann, [])
    statuses = simulate(only: [], () => tasks.map_index(2, at => if at == 0 {
      add_to(ann, build, part_id).status()
    } else {
      admin().delete("/parts/{part_id}").status()
    }))

    expect statuses
      == if ann.get(build).int_at("parts.size") == 1 { [200, 409] } else { [422, 204] }
    expect ann.get("{build}/verdict").json_at("fits") == "true"
  })
}

test "a retry doesn't add a part twice, even if a reply is lost" {
  with_server(() => {
    (ann, part_id) = (add_user("ann"), add_part(fan))
    build = save_build(ann, [])
    retrying = ann.with_header("idempotency-key", "k")
    _ = simulate(only: [:lost_reply], () => add_to(retrying, build, part_id))
    expect add_to(retrying, build, part_id).status() == 200
    expect ann.get(build).json_at("parts") == "[1]"
  })
}

// ## Checks

test "a verdict follows the catalog as it is now" {
  with_server(() => {
    supply = add_part(`{"name":"Volt","kind":"supply","provides":{"watts":300}}`)
    card = add_part(`{"name":"Blaze","kind":"card","consumes":{"watts":200}}`)
    ann = add_user("ann")
    build = save_build(ann, [card, supply, card])
    verdict = ann.get("{build}/verdict")
    expect verdict.json_at("fits") == "false"
    expect verdict.json_at("shortfalls")
      == `[{"type":"resource","name":"watts","needed":400,"available":300}]`

    _ = admin().put("/parts/{supply}", `{"name":"Volt","kind":"supply","provides":{"watts":400}}`)
    expect ann.get("{build}/verdict").json_at("fits") == "true"
    expect add_user("sue", "support").get("{build}/verdict").json_at("fits") == "true"
    expect add_user("bo").get("{build}/verdict").status() == 404
  })
}

const computer: List<Str> = [
  `
    {"name":"Cubby","kind":"case","allows":{"card-length":320},
     "slots":[{"name":"tray","accepts":["atx"]},{"name":"cellar","accepts":["psu"]},
       {"name":"front","accepts":["radiator"]}]}
    `,
  `
    {"name":"Volt","kind":"supply","provides":{"watts":400},
     "plugs":[{"name":"body","connector":"psu"}],
     "slots":[{"name":"main","accepts":["24-pin"]},{"name":"spare","accepts":["8-pin"]}]}
    `,
  `
    {"name":"Meadow","kind":"board","consumes":{"watts":120},
     "plugs":[{"name":"mount","connector":"atx"},{"name":"power","connector":"24-pin"}],
     "slots":[{"name":"pcie","accepts":["x16"]},{"name":"sata","accepts":["sata"]},
       {"name":"m2","accepts":["m2"],"disables":["sata"]}]}
    `,
  `
    {"name":"Blaze","kind":"card","consumes":{"watts":275},"measures":{"card-length":300},
     "plugs":[{"name":"edge","connector":"x16"},{"name":"power","connector":"8-pin"}]}
    `,
  `{"name":"Wisp","kind":"drive","plugs":[{"name":"edge","connector":"m2"}]}`,
  `{"name":"Barrel","kind":"drive","plugs":[{"name":"data","connector":"sata"}]}`,
  `
    {"name":"Brook","kind":"cooler","consumes":{"watts":10},"narrows":{"card-length":55},
     "plugs":[{"name":"body","connector":"radiator"}]}
    `,
]

test "parts that each fit fail as a set, in the same way whatever order they came in" {
  with_server(() => {
    (ann, ids) = (add_user("ann"), computer.map(description => add_part(description)))
    for extra in ids[3..] {
      expect ann.get("{save_build(ann, ids[..3] + [extra])}/verdict").json_at("fits") == "true"
    }

    verdict = ann.get("{save_build(ann, ids)}/verdict")
    expect verdict.int_at("shortfalls.size") == 3
    expect verdict.json_at("shortfalls.0")
      == `{"type":"slot","piece":{"part_id":6,"number":1},"plug":"data","connector":"sata","reason":"disabled"}`
    expect verdict.json_at("shortfalls.1")
      == `{"type":"resource","name":"watts","needed":405,"available":400}`
    expect verdict.json_at("shortfalls.2")
      == `{"type":"clearance","piece":{"part_id":4,"number":1},"name":"card-length","needed":300,"available":265}`
    expect verdict.json_at("connections.0")
      == `{"piece":{"part_id":2,"number":1},"plug":"body","host":{"part_id":1,"number":1},"slot":"cellar"}`
    expect verdict.json_at("disabled") == `[{"host":{"part_id":3,"number":1},"slot":"sata"}]`

    (backward, at_once) = (save_build(ann, []), save_build(ann, []))
    for id in ids.reversed() { _ = add_to(ann, backward, id) }
    _ = tasks.map_index(ids.size, at => add_to(ann, at_once, ids[at]).status())
    expect ann.get("{backward}/verdict").body == verdict.body
    expect ann.get("{at_once}/verdict").body == verdict.body
  })
}

test "fans and lights that are chosen before a board get a verdict, and the board is suggested" {
  with_server(() => {
    splitter = add_part(`
      {"name":"Fork","kind":"cable","plugs":[{"name":"in","connector":"pwm"}],
       "slots":[{"name":"a","accepts":["pwm"]},{"name":"b","accepts":["pwm"]}]}
      `)
    lit_fan = add_part(`
      {"name":"Halo","kind":"fan",
       "plugs":[{"name":"motor","connector":"pwm"},{"name":"light","connector":"rgb"}],
       "slots":[{"name":"motor","accepts":["pwm"]},{"name":"light","accepts":["rgb"]}]}
      `)
    strip = add_part(`
      {"name":"Glow","kind":"light","plugs":[{"name":"in","connector":"rgb"}],
       "slots":[{"name":"out","accepts":["rgb"]}]}
      `)
    board = add_part(`
      {"name":"Meadow","kind":"board",
       "slots":[{"name":"fan","accepts":["pwm"]},{"name":"light","accepts":["rgb"]}]}
      `)

    ann = add_user("ann")
    build = save_build(ann, [splitter, splitter, strip, strip] + List.filled(9, lit_fan))
    verdict = ann.get("{build}/verdict")
    expect verdict.status() == 200 and verdict.json_at("fits") == "false"

    boards = ann.get("{build}/additions?kind=board")
    expect boards.int_at("items.0.part.id") == board
    expect boards.int_at("items.0.resolves") == verdict.int_at("shortfalls.size")
  })
}

test "the parts that can be added are listed in pages, and by kind" {
  with_server(() => {
    supply = add_part(`{"name":"Volt","kind":"supply","provides":{"watts":300}}`)
    for index in 0..201 {
      watts = if index % 2 == 0 { 300 } else { 301 }
      _ = add_part(`{"name":"Blaze","kind":"card","consumes":{"watts":` + "{watts}}}")
    }

    ann = add_user("ann")
    build = save_build(ann, [supply])
    first = ann.get("{build}/additions")
    expect first.int_at("items.size") == 101 and first.int_at("next") == 200
    expect ann.get("{build}/additions?after=200").body
      == `{"items":[{"part":{"id":202,"name":"Blaze"},"resolves":0}],"undecided":[]}`
    expect not ann.get("{build}/additions?after=2").contains("next")
    expect ann.get("{build}/additions?kind=supply").int_at("items.size") == 1
    expect add_user("bo").get("{build}/additions").status() == 404
  })
}

test "support staff are told of replacements, and following one fixes the build" {
  with_server(() => {
    small = add_part(`{"name":"Volt","kind":"supply","provides":{"watts":300}}`)
    large = add_part(`{"name":"Surge","kind":"supply","provides":{"watts":500}}`)
    card = add_part(`{"name":"Blaze","kind":"card","consumes":{"watts":400}}`)
    _ = add_part(`{"name":"Storm","kind":"supply","provides":{"watts":900}}`)
    (ann, sue) = (add_user("ann"), add_user("sue", "support"))
    build = save_build(ann, [card, small])
    expect ann.get("{build}/replacements").status() == 403
    expect add_user("eve", "editor").get("{build}/replacements").status() == 403

    found = sue.get("{build}/replacements")
    expect found.int_at("items.size") == 2
    expect found.json_at("items.0")
      == `{"remove":{"id":1,"name":"Volt"},"add":{"id":2,"name":"Surge"}}`
    expect sue.get("{build}/replacements?after={large}").int_at("items.size") == 1

    _ = ann.delete("{build}/parts/{small}")
    _ = add_to(ann, build, large)
    expect ann.get("{build}/verdict").json_at("fits") == "true"
    expect sue.get("{build}/replacements").json_at("items") == "[]"
  })
}

// The proofs start from a build and a catalog that have been loaded. This tests that the routes
// load the right ones, try the right candidates, and send all that comes of them.
test "as a build and the catalog change, the routes say what the proved functions do" {
  set_time_limit(120s)
  seed = each(0..3)
  with_server(() => {
    (ann, sue) = (add_user("ann"), add_user("sue", "support"))
    var rng = random.new(seed), parts = Catalog(), part_ids = List<Int>(), suggested = 0
    for _, part in samples.random_catalog(edit rng) { parts[add_part(json.encode(part))] = part }
    build = save_build(ann, [])
    _ = save_build(ann, parts.keys())  // Her other build makes no difference.
    for _ in 0..40 {
      id = 1 + rng.below(parts.size)
      match rng.below(4) {
        0 => {
          _ = add_to(ann, build, id)
          part_ids.push(id)
        }
        1 => {
          _ = ann.delete("{build}/parts/{id}")
          if part_ids.find(id) is some(at) { part_ids.remove(at) }
        }
        2 => {
          part_ids = samples.random_build(edit rng).map(index => index + 1)
          _ = ann.put(build, build_json(part_ids))
        }
        else => {
          part = samples.random_catalog(edit rng).get(0) else panic("ids start at 0")
          _ = admin().put("/parts/{id}", json.encode(part))
          parts[id] = part
        }
      }

      now = verdicts.judge(parts, part_ids)
      assessed = progress.assess(parts, Goal {}, part_ids) else panic("it's been judged")
      additions =
        parts.keys().flat_map(it => advice.additions(parts, Goal {}, part_ids, assessed, it).items)
      candidates = if now.fits { List<Int>() } else { parts.keys() }
      swaps = candidates.flat_map(it => {
        advice.replacements(parts, Goal {}, part_ids.sorted(), assessed, it).items
      })

      expect ann.get("{build}/verdict").body == json.encode(now)
      expect ann.get("{build}/additions").body == only_page(json.encode(additions))
      expect sue.get("{build}/replacements").body == only_page(json.encode(swaps))
      suggested += swaps.size
    }

    expect suggested > 0
  })
}

fn only_page(items: Str) -> Text { `{"items":` + items + `,"undecided":[]}` }

// ## Checklists

const desktop_needs: Str = `{"board":1,"cpu":1,"memory":2,"supply":1}`
const desktop: Text = `{"name":"Desktop","needs":` + desktop_needs + `}`

fn checklist_json(needs: Str) -> Text { `{"name":"List","needs":` + needs + `}` }

fn add_checklist(description: Str) -> Int { admin().post("/checklists", description).int_at("id") }

test "any account reads checklists, and only editors change them" {
  with_server(() => {
    added = add_user("eve", "editor").post("/checklists", desktop)
    expect added.status() == 201
    expect added.body
      == `{"id":1,"name":"Desktop","needs":{"cpu":1,"board":1,"memory":2,"supply":1}}`
    expect anonymous().get("/checklists").status() == 401
    for role in ["customer", "support"] {
      user = add_user(role, role)
      expect user.post("/checklists", desktop).status() == 403
      expect user.put("/checklists/1", desktop).status() == 403
      expect user.delete("/checklists/1").status() == 403
      expect user.get("/checklists/1").body == added.body
      expect user.get("/checklists").json_at("items") == "[{added.body}]"
    }
  })
}

fn needs_of_kinds(count: Size, copies: Int) -> Text {
  json.encode(Map.of(List.filled_by(count, index => index), index => ("kind{index}", copies)))
}

test "a checklist needs 1 to 16 kinds, at least one of each, and at most 64 parts" {
  with_server(() => {
    for needs in [needs_of_kinds(1, 1), needs_of_kinds(1, 64), needs_of_kinds(16, 4)] {
      expect admin().post("/checklists", checklist_json(needs)).status() == 201
    }

    for needs in [
      needs_of_kinds(17, 1),
      needs_of_kinds(2, Int.max_value()),
      `{}`,
      `null`,
      `{"cpu":0}`,
      `{"cpu":-1,"memory":2}`,
      `{"cpu":1,"memory":64}`,
      `{"cpu":1,"cpu":2}`,
      `{"CPU":1}`,
    ] {
      expect admin().post("/checklists", checklist_json(needs)).status() == 400
      expect admin().put("/checklists/1", checklist_json(needs)).status() == 400
    }
  })
}

test "checklists are listed in pages, and can be replaced or deleted" {
  with_server(() => {
    for _ in 0..3 { _ = add_checklist(desktop) }
    expect admin().put("/checklists/3", checklist_json(`{"fan":2}`)).int_at("needs.fan") == 2

    first = admin().get("/checklists?limit=2")
    expect first.int_at("items.size") == 2
    expect admin().get("/checklists?after={first.text_at("next")}").json_at("items")
      == `[{"id":3,"name":"List","needs":{"fan":2}}]`

    expect admin().delete("/checklists/2").status() == 204
    expect admin().get("/checklists/2").status() == 404
    expect admin().put("/checklists/2", desktop).status() == 404
    expect admin().delete("/checklists/2").status() == 404
  })
}

test "a build keeps its checklist until it's saved with another, or with none" {
  with_server(() => {
    (ann, part_id) = (add_user("ann"), add_part(fan))
    (first, second) = (add_checklist(desktop), add_checklist(desktop))
    build = save_build(ann, [], checklist_id: first)
    expect add_to(ann, build, part_id).int_at("checklist_id") == first
    expect ann.delete("{build}/parts/{part_id}").int_at("checklist_id") == first
    expect ann.get("/builds").int_at("items.0.checklist_id") == first
    for without in [`{"name":"A","parts":[]}`, `{"name":"A","parts":[],"checklist_id":null}`] {
      expect ann.put(build, build_json([], checklist_id: second)).int_at("checklist_id") == second
      expect ann.put(build, without).json_at("checklist_id") == "null"
      expect ann.post("/builds", without).json_at("checklist_id") == "null"
    }
  })
}

test "a build's checklist has to exist, and can't be deleted while a build uses it" {
  with_server(() => {
    (ann, checklist_id) = (add_user("ann"), add_checklist(desktop))
    one = save_build(ann, [], checklist_id: checklist_id)
    other = save_build(ann, [], checklist_id: checklist_id)
    saved = ann.get("/builds").body
    unknown = build_json([add_part(fan)], "Lost", checklist_id: 999)
    for refused in [ann.post("/builds", unknown), ann.put(one, unknown)] {
      expect refused.status() == 422 and refused.text_at("code") == "unknown_checklist"
    }

    expect add_user("bo").put(one, unknown).status() == 404
    expect ann.get("/builds").body == saved

    _ = ann.delete(one)
    expect admin().delete("/checklists/{checklist_id}").status() == 409
    _ = ann.put(other, build_json([]))
    expect admin().delete("/checklists/{checklist_id}").status() == 204
  })
}

test "when a checklist is deleted as a build takes it up, just one of the two succeeds" {
  with_server(() => {
    (ann, checklist_id) = (add_user("ann"), add_checklist(desktop))
    build = save_build(ann, [])
    statuses = simulate(only: [], () => tasks.map_index(2, at => if at == 0 {
      ann.put(build, build_json([], checklist_id: checklist_id)).status()
    } else {
      admin().delete("/checklists/{checklist_id}").status()
    }))

    expect statuses
      == if ann.get(build).json_at("checklist_id") == "null" { [422, 204] } else { [200, 409] }
    expect ann.get("{build}/verdict").json_at("fits") == "true"
  })
}

// The migrations that came before "create_checklist". The server runs the rest as it starts.
const steps_before_checklists = 7

test "a build that was saved before there were checklists has none" {
  old_rows: [Sql] = ["insert into build (customer_id, name) values (1, 'Old')"]
  test_db.run(main, database.Migrations.steps[..steps_before_checklists], inserts: old_rows, () => {
    expect admin().get("/builds/1").json_at("checklist_id") == "null"
    expect admin().get("/builds/1/verdict").body
      == `{"fits":true,"shortfalls":[],"connections":[],"disabled":[]}`
  })
}

// ## Shops

// A catalog whose parts go by their names, and the checklist that its builds have, if any.
data Shop { part_ids: Map<Text, Int>, checklist_id: Int? }

// It enters the parts in order. The scene is also given a customer, and one of the support staff.
fn with_shop(descriptions: [Str], needs: Str? = none, scene: fn(Shop, TestClient, TestClient)) {
  with_server(() => {
    var shop = Shop { part_ids: Map(), checklist_id: none }
    for description in descriptions { shop.part_ids[name_of(description)] = add_part(description) }
    if needs is some(counts) { shop.checklist_id = add_checklist(checklist_json(counts)) }
    expect shop.part_ids.size == descriptions.size
    scene(shop, add_user("ann"), add_user("sue", "support"))
  })
}

fn Shop.id(self, name: Str) -> Int { @part_ids.get(name) else panic("it's a part's name") }

fn Shop.ids(self, names: [Str]) -> List<Int> { names.map(name => @id(name)) }

// Returns the build's path.
fn Shop.save(self, owner: TestClient, names: [Str]) -> Text {
  save_build(owner, @ids(names), checklist_id: @checklist_id)
}

// Each name is repeated by its count.
fn copies(counts: [(Str, Int)]) -> List<Str> {
  counts.flat_map(((name, count)) => List.filled(count, name))
}

fn name_of(description: Str) -> Text { json.parse(description).at("name").text() }

fn described(descriptions: [Str], name: Str) -> Str {
  descriptions.first_where(it => name_of(it) == name) else panic("it's a part's name")
}

// ## Shopping from a checklist

const desktop_parts: List<Str> = [
  `{"name":"Spark","kind":"cpu","plugs":[{"name":"pins","connector":"k1"}],"consumes":{"watts":100}}`,
  `{"name":"Ember","kind":"cpu","plugs":[{"name":"pins","connector":"k2"}],"consumes":{"watts":100}}`,
  `
    {"name":"Meadow","kind":"board","slots":[{"name":"socket","accepts":["k1"]},
      {"name":"a","accepts":["d4"]},{"name":"b","accepts":["d4"]}]}
    `,
  `
    {"name":"Prairie","kind":"board","slots":[{"name":"socket","accepts":["k2"]},
      {"name":"a","accepts":["d5"]},{"name":"b","accepts":["d5"]}]}
    `,
  `{"name":"Moss","kind":"memory","plugs":[{"name":"edge","connector":"d4"}]}`,
  `{"name":"Fern","kind":"memory","plugs":[{"name":"edge","connector":"d5"}]}`,
  `{"name":"Brook","kind":"supply","provides":{"watts":80}}`,
  `{"name":"River","kind":"supply","provides":{"watts":300}}`,
  `{"name":"Glow","kind":"lamp","consumes":{"watts":200}}`,
  `{"name":"Blaze","kind":"lamp","consumes":{"watts":201}}`,
  `{"name":"Dot","kind":"sticker"}`,
]

test "a build is complete when it fits and has all that its checklist now needs" {
  with_shop(desktop_parts, desktop_needs, (shop, ann, _) => {
    empty = ann.get("{shop.save(ann, [])}/verdict")
    expect empty.json_at("fits") == "true" and empty.json_at("complete") == "false"
    expect empty.json_at("lacks") == `{"cpu":1,"board":1,"memory":2,"supply":1}`

    build = shop.save(ann, ["Spark", "Meadow", "Moss", "River"])
    expect ann.get("{build}/verdict").contains(`"fits":true,"complete":false,"lacks":{"memory":1}`)
    _ = add_to(ann, build, shop.id("Moss"))
    expect ann.get("{build}/verdict").contains(`"fits":true,"complete":true,"lacks":{}`)
    _ = admin().put("/checklists/1", desktop.replace(`"cpu":1`, `"cpu":1,"lamp":1`))
    expect ann.get("{build}/verdict").contains(`"fits":true,"complete":false,"lacks":{"lamp":1}`)

    // Extra copies and other kinds are allowed, so long as they fit.
    for name in ["Glow", "Brook", "Dot"] { _ = add_to(ann, build, shop.id(name)) }
    expect ann.get("{build}/verdict").contains(`"fits":true,"complete":true,"lacks":{}`)
    _ = add_to(ann, build, shop.id("Moss"))
    expect ann.get("{build}/verdict").contains(`"fits":false,"complete":false,"lacks":{}`)
  })
}

// What each shortfall awaits, as JSON. Plugs come before resources.
fn awaited(verdict: Reply) -> Text {
  count = verdict.int_at("shortfalls.size")
  "[{List.filled_by(count, at => verdict.json_at("shortfalls.{at}.awaits")).join(",")}]"
}

fn weaken_river(shop: Shop) {
  weaker = described(desktop_parts, "River").replace("300", "99")
  _ = admin().put("/parts/{shop.id("River")}", weaker)
}

test "a processor awaits a board and a supply, while the catalog has ones that would do" {
  with_shop(desktop_parts, desktop_needs, (shop, ann, _) => {
    build = shop.save(ann, ["Spark"])
    verdict = ann.get("{build}/verdict")
    expect verdict.json_at("fits") == "false" and awaited(verdict) == `[["board"],["supply"]]`
    expect verdict.json_at("lacks") == `{"board":1,"memory":2,"supply":1}`
    expect verdict.json_at("shortfalls.1")
      == `{"type":"resource","awaits":["supply"],"name":"watts","needed":100,"available":0}`

    weaken_river(shop)
    expect awaited(ann.get("{build}/verdict")) == `[["board"],[]]`

    _ = ann.put(build, build_json([shop.id("Spark")]))
    plain = ann.get("{build}/verdict")
    expect plain.int_at("shortfalls.size") == 2
    for field in ["lacks", "complete", "awaits"] { expect not plain.contains(field) }
  })
}

test "plugs are conflicts when no one board takes them all" {
  with_shop(desktop_parts, desktop_needs, (shop, ann, _) => {
    mismatched = shop.save(ann, ["Spark", "Fern"])
    expect awaited(ann.get("{mismatched}/verdict")) == `[[],[],["supply"]]`

    build = shop.save(ann, ["Moss", "Moss"])
    expect awaited(ann.get("{build}/verdict")) == `[["board"],["board"]]`
    _ = add_to(ann, build, shop.id("Moss"))
    expect awaited(ann.get("{build}/verdict")) == `[[],[],[]]`
  })
}

// Each addition's name, with a star if it's wanted, and how many shortfalls it resolves, if any.
fn offered(page: Reply) -> Text {
  items = List.filled_by(page.int_at("items.size"), at => {
    var item = page.text_at("items.{at}.part.name")
    if page.contains("wanted") and page.json_at("items.{at}.wanted") == "true" { item += "*" }
    resolves = page.int_at("items.{at}.resolves")
    if resolves == 0 { item } else { "{item}{resolves}" }
  })

  items.join(" ")
}

fn offered_with(shop: Shop, client: TestClient, names: [Str], query: Str = "") -> Text {
  offered(client.get("{shop.save(client, names)}/additions{query}"))
}

test "any part can come first, and unwanted ones leave room for the wanted" {
  with_shop(desktop_parts, desktop_needs, (shop, ann, _) => {
    wanted = "Spark* Ember* Meadow* Prairie* Moss* Fern* Brook* River*"
    expect offered_with(shop, ann, []) == "{wanted} Glow Blaze Dot"
    build = shop.save(ann, copies([("Dot", 58)]))
    expect offered(ann.get("{build}/additions")) == "{wanted} Glow Blaze Dot"
    _ = add_to(ann, build, shop.id("Dot"))
    expect offered(ann.get("{build}/additions")) == wanted
  })
}

test "a part is offered if it brings no new or larger conflict, whatever page it's on" {
  with_shop(desktop_parts, desktop_needs, (shop, ann, _) => {
    expect offered_with(shop, ann, ["Spark"]) == "Meadow*1 Moss* River*1 Glow Dot"
    expect offered_with(shop, ann, ["Spark"], "?kind=memory") == "Moss*"
    expect offered_with(shop, ann, ["Spark"], "?after={shop.id("River")}") == "Glow Dot"
    expect offered_with(shop, ann, ["Spark", "Fern"]) == "Meadow*1 Prairie*1 River*1 Glow Dot"
    expect offered_with(shop, ann, ["Moss", "Moss"])
      == "Spark* Meadow*2 Brook* River* Glow Blaze Dot"

    weaken_river(shop)
    expect offered_with(shop, ann, ["Spark"]) == "Meadow*1 Moss* Brook* River* Dot"
  })
}

test "a build that drops its checklist is offered only what brings no new or larger shortfall" {
  with_shop(desktop_parts, desktop_needs, (shop, ann, _) => {
    build = shop.save(ann, ["Spark"])
    _ = ann.put(build, build_json([shop.id("Spark")]))
    page = ann.get("{build}/additions")
    expect offered(page) == "Meadow1 Prairie Brook River1 Dot" and not page.contains("wanted")
  })
}

test "a swap is offered if it leaves no conflict, and only to a build that has one" {
  with_shop(desktop_parts, desktop_needs, (shop, ann, sue) => {
    found = sue.get("{shop.save(ann, ["Spark", "Fern"])}/replacements")
    expect found.int_at("items.size") == 2
    expect found.json_at("items.0")
      == `{"remove":{"id":1,"name":"Spark"},"add":{"id":2,"name":"Ember"}}`
    expect found.json_at("items.1")
      == `{"remove":{"id":6,"name":"Fern"},"add":{"id":5,"name":"Moss"}}`
    expect sue.get("{shop.save(ann, ["Spark"])}/replacements").body == only_page("[]")
    three = shop.save(ann, ["Moss", "Moss", "Moss"])
    expect sue.get("{three}/replacements").body == only_page("[]")
  })
}

test "as a build, its checklist and the catalog change, the routes agree with the model" {
  set_time_limit(120s)
  seed = each(0..3)
  with_server(() => {
    (ann, sue, checklist_id) = (add_user("ann"), add_user("sue", "support"), add_checklist(desktop))
    var rng = random.new(seed), suggested = 0, partial = 0
    for _ in 0..samples.shop_shape.parts { _ = add_part(fan) }
    (build, without) = (save_build(ann, []), save_build(ann, []))
    for _ in 0..20 {
      (drawn, needs) = samples.random_shop(edit rng)
      plain = Model { catalog: Map.of(drawn.entry_list(), it => (it.key + 1, it.value)), needs }
      part_ids = samples.random_build(edit rng, samples.shop_shape).map(index => index + 1)
      _ = ann.put(build, build_json(part_ids, checklist_id: checklist_id))
      _ = ann.put(without, build_json(part_ids.reversed()))
      for id, part in plain.catalog { _ = admin().put("/parts/{id}", json.encode(part)) }
      _ = admin().put("/checklists/{checklist_id}", checklist_json(json.encode(needs)))

      (verdict, bare) = (ann.get("{build}/verdict"), ann.get("{without}/verdict"))
      expect json.encode(json.decode<verdicts.Verdict>(verdict.body)) == bare.body
      lacks = plain.lacks(part_ids)
      expect json.decode<goals.Counts>(verdict.json_at("lacks")) == lacks
      expect verdict.json_at("complete") == "{bare.json_at("fits") == "true" and lacks.is_empty()}"
      expect awaited(verdict) == json.encode(plain.awaits(part_ids))

      swaps = plain.replacements(part_ids.sorted())
      expect ann.get("{build}/additions").body == only_page(json.encode(plain.additions(part_ids)))
      expect sue.get("{build}/replacements").body == only_page(json.encode(swaps))
      suggested += swaps.size

      steps = plain.partial_replacements(part_ids.sorted())
      expect sue.get("{build}/replacements?partial=true").body == only_page(json.encode(steps))
      partial += steps.size - swaps.size
      step = rng.choice(steps) else continue
      _ = ann.delete("{build}/parts/{step.remove.id}")
      _ = add_to(ann, build, step.add.id)
      expect step.remaining == ann.get("{build}/verdict").body.count(`"awaits":[]`)
    }

    expect suggested > 0 and partial > 0
  })
}

// ## Mending a build one swap at a time

const swap_parts: List<Str> = [
  `{"name":"Nook","kind":"case","allows":{"card-length":300}}`,
  `{"name":"Hall","kind":"case","allows":{"card-length":400}}`,
  `{"name":"Brook","kind":"supply","provides":{"watts":200}}`,
  `{"name":"Creek","kind":"supply","provides":{"watts":250}}`,
  `{"name":"River","kind":"supply","provides":{"watts":400}}`,
  `
    {"name":"Meadow","kind":"board","slots":[{"name":"socket","accepts":["k1"]},
      {"name":"a","accepts":["d4"]},{"name":"b","accepts":["d4"]}]}
    `,
  `
    {"name":"Prairie","kind":"board","slots":[{"name":"socket","accepts":["k1"]},
      {"name":"a","accepts":["d5"]},{"name":"b","accepts":["d5"]}]}
    `,
  `{"name":"Spark","kind":"cpu","plugs":[{"name":"pins","connector":"k1"}],"consumes":{"watts":100}}`,
  `{"name":"Comet","kind":"card","measures":{"card-length":340},"consumes":{"watts":200}}`,
  `{"name":"Wren","kind":"card","measures":{"card-length":250},"consumes":{"watts":100}}`,
  `{"name":"Moss","kind":"memory","plugs":[{"name":"edge","connector":"d4"}]}`,
  `{"name":"Fern","kind":"memory","plugs":[{"name":"edge","connector":"d5"}]}`,
]

const faulty: List<Str> = ["Nook", "Brook", "Meadow", "Spark", "Comet", "Fern", "Fern"]

// Each is written as "Added for Removed (remaining)".
fn partial_swaps(staff: TestClient, build: Str, query: Str = "") -> List<Text> {
  page = staff.get("{build}/replacements?partial=true{query}")
  List.filled_by(page.int_at("items.size"), at => {
    added = page.text_at("items.{at}.add.name")
    removed = page.text_at("items.{at}.remove.name")
    "{added} for {removed} ({page.int_at("items.{at}.remaining")})"
  })
}

test "a build with four conflicts is mended one swap at a time" {
  with_shop(swap_parts, (shop, ann, sue) => {
    build = shop.save(ann, faulty)
    expect ann.get("{build}/verdict").int_at("shortfalls.size") == 4
    expect sue.get("{build}/replacements").body == only_page("[]")
    expect partial_swaps(sue, build) == [
      "Hall for Nook (3)",
      "River for Brook (3)",
      "Prairie for Meadow (2)",
      "Wren for Comet (2)",
      "Moss for Fern (3)",
    ]

    make_swap(shop, ann, build, "Meadow", "Prairie")
    expect ann.get("{build}/verdict").int_at("shortfalls.size") == 2
    expect partial_swaps(sue, build)
      == ["Hall for Nook (1)", "River for Brook (1)", "Wren for Comet (0)"]
    for query in ["", "?partial=false"] {
      expect sue.get("{build}/replacements{query}").body
        == only_page(`[{"remove":{"id":9,"name":"Comet"},"add":{"id":10,"name":"Wren"}}]`)
    }

    make_swap(shop, ann, build, "Comet", "Wren")
    expect ann.get("{build}/verdict").json_at("fits") == "true"
    expect sue.get("{build}/replacements?partial=true").body == only_page("[]")
  })
}

fn make_swap(shop: Shop, owner: TestClient, build: Str, removed: Str, added: Str) {
  _ = owner.delete("{build}/parts/{shop.id(removed)}")
  _ = add_to(owner, build, shop.id(added))
}

test "a shortfall that awaits a part isn't counted as remaining" {
  needs = `{"board":1,"card":1,"case":1,"cpu":1,"supply":1}`
  with_shop(swap_parts, needs, (shop, ann, sue) => {
    names: List<Str> = ["Nook", "Brook", "Spark", "Comet"]
    expect partial_swaps(sue, shop.save(ann, names))
      == ["Hall for Nook (1)", "River for Brook (1)", "Wren for Comet (0)"]
    expect partial_swaps(sue, save_build(ann, shop.ids(names)))
      == ["Hall for Nook (2)", "River for Brook (2)", "Wren for Comet (1)"]
  })
}

test "partial swaps come in pages" {
  with_shop(swap_parts, (shop, ann, sue) => {
    for _ in 0..189 { _ = add_part(described(swap_parts, "Hall")) }
    build = shop.save(ann, faulty)
    first = sue.get("{build}/replacements?partial=true")
    expect first.int_at("items.size") == 5 + 188 and first.int_at("next") == 200
    expect partial_swaps(sue, build, "&after=200") == ["Hall for Nook (3)"]
  })
}

test "partial is true or false, and only support staff may ask" {
  with_shop(swap_parts, (shop, ann, sue) => {
    build = shop.save(ann, faulty)
    odd: List<Str> = ["maybe", "", "1", "0", "on", "off", "yes", "TRUE", "true&partial=false"]
    expect odd.filter(it => sue.get("{build}/replacements?partial={it}").status() != 400) == []
    for other in [ann, add_user("eve", "editor")] {
      expect other.get("{build}/replacements?partial=true").status() == 403
    }
  })
}

// ## Chained fans

const fan_parts: List<Str> = [
  `
    {"name":"Breeze","kind":"fan","plugs":[{"name":"pwm","connector":"pwm"}],
     "slots":[{"name":"pwm","accepts":["pwm"]}]}
    `,
  `
    {"name":"Board","kind":"board","slots":[{"name":"a","accepts":["pwm"]},
      {"name":"b","accepts":["pwm"]},{"name":"c","accepts":["pwm"]},
      {"name":"rgb","accepts":["rgb"]},{"name":"x16","accepts":["x16"]}]}
    `,
  `
    {"name":"Half","kind":"fan",
     "plugs":[{"name":"pwm","connector":"pwm"},{"name":"rgb","connector":"rgb"}],
     "slots":[{"name":"rgb","accepts":["rgb"]}]}
    `,
  `
    {"name":"Halo","kind":"fan",
     "plugs":[{"name":"pwm","connector":"pwm"},{"name":"rgb","connector":"rgb"}],
     "slots":[{"name":"pwm","accepts":["pwm"]},{"name":"rgb","accepts":["rgb"]}]}
    `,
  `
    {"name":"Comet","kind":"card",
     "plugs":[{"name":"x16","connector":"x16"},{"name":"8pin","connector":"8pin"}]}
    `,
  `{"name":"River","kind":"supply","slots":[{"name":"8pin","accepts":["8pin"]}]}`,
  `
    {"name":"Strip","kind":"light","plugs":[{"name":"rgb","connector":"rgb"}],
     "slots":[{"name":"rgb","accepts":["rgb"]}]}
    `,
  `{"name":"Spark","kind":"cpu","plugs":[{"name":"k1","connector":"k1"}]}`,
]

// Only these are entered, in this order.
fn fan_catalog(names: [Str]) -> List<Str> { names.map(name => described(fan_parts, name)) }

const the_ten: List<(Str, Int)> = [("Board", 1), ("Breeze", 3), ("Half", 3), ("Halo", 3)]

// Each is written as "PART#COPY.PLUG reason".
fn unplaced(verdict: Reply) -> List<Text> {
  List.filled_by(verdict.int_at("shortfalls.size"), at => {
    part_id = verdict.int_at("shortfalls.{at}.piece.part_id")
    number = verdict.int_at("shortfalls.{at}.piece.number")
    plug = verdict.text_at("shortfalls.{at}.plug")
    "{part_id}#{number}.{plug} {verdict.text_at("shortfalls.{at}.reason")}"
  })
}

test "a card with no power cable leaves the fans alone, in whatever order they were entered" {
  set_time_limit(120s)
  var names: List<Str> = ["Halo"]
  names.insert(each(0..2), "Half")
  names.insert(each(0..3), "Board")
  names.insert(each(0..4), "Breeze")
  needs = `{"board":1,"card":1,"supply":1}`
  with_shop(fan_catalog(names + ["Comet", "River"]), needs, (shop, ann, sue) => {
    build = shop.save(ann, copies(the_ten))
    expect ann.get("{build}/verdict").json_at("fits") == "true"
    expect ann.get("{build}/additions?kind=card").body
      == only_page(`[{"part":{"id":5,"name":"Comet"},"resolves":0,"wanted":true}]`)

    _ = add_to(ann, build, shop.id("Comet"))
    verdict = ann.get("{build}/verdict")
    expect unplaced(verdict) == ["5#1.8pin missing"] and awaited(verdict) == `[["supply"]]`
    expect sue.get("{build}/replacements").body == only_page("[]")

    _ = add_to(ann, build, shop.id("River"))
    expect ann.get("{build}/verdict").json_at("complete") == "true"
  })
}

test "a card too many leaves the fans alone" {
  entered = fan_catalog(["Breeze", "Board", "Half", "Halo", "Comet", "River"])
  with_shop(entered, (shop, ann, _) => {
    build = shop.save(ann, copies(the_ten + [("Comet", 2), ("River", 1)]))
    expect unplaced(ann.get("{build}/verdict")) == ["5#2.x16 taken", "5#2.8pin taken"]
  })
}

test "a processor with no socket leaves the fans and lights alone" {
  entered = fan_catalog(["Half", "Board", "Spark", "Strip", "Breeze", "Halo"])
  with_shop(entered, (shop, ann, _) => {
    counts: List<(Str, Int)> = [("Board", 1), ("Strip", 1), ("Half", 3), ("Breeze", 4), ("Halo", 6)]
    build = shop.save(ann, copies(counts))
    expect ann.get("{build}/verdict").json_at("fits") == "true"
    _ = add_to(ann, build, shop.id("Spark"))
    expect unplaced(ann.get("{build}/verdict")) == ["3#1.k1 missing"]
  })
}

// ## Readiness

test "the server isn't ready while its database is away, and is once it's back" {
  outage = each(PeerResponse.down, PeerResponse.stall)
  with_server(() => {
    build = save_build(admin(), [])
    expect anonymous().get("/healthz").status() == 200
    set_peer("sql", outage)
    wait(10s)
    expect anonymous().get("/healthz").status() == 503
    set_peer("sql", :ok)
    wait(10s)
    expect anonymous().get("/healthz").status() == 200
    expect admin().get("{build}/verdict").status() == 200
  })
}

// Several callers ask at once, and each has to be answered promptly.
fn readiness() -> List<Text> {
  started = Clock.monotonic()
  replies = tasks.map_index(3, _ => anonymous().get("/healthz"))
  expect Clock.monotonic() - started < 5s
  replies.map(reply => "{reply.status()} {reply.body}")
}

test "through any outages, the server says that it's ready just when it can give a verdict" {
  seed = each(0..4)
  with_server(() => {
    var rng = random.new(seed), refusals = Set<Text>()
    build = save_build(admin(), [])
    states: List<PeerResponse> = [:ok, :ok, :down, :stall, :drop]
    for _ in 0..12 {
      set_peer("sql", rng.choice(states) else panic("there are states"))

      // It mustn't matter whether anyone has asked since the change.
      changed = Clock.monotonic()
      if rng.below(2) == 0 { _ = readiness() }
      wait(5s - (Clock.monotonic() - changed))
      answers = readiness()
      if admin().get("{build}/verdict").status() == 200 {
        expect answers.all(it => it == "200 ok")
      } else {
        expect answers.all(it => it.starts_with("503 "))
        refusals.extend(answers)
      }
    }

    // A refusal is the same whatever went wrong, so it tells a stranger nothing of the database.
    expect refusals.size == 1 and not refusals.any(it => it.contains("127.0.0.1"))
  })
}

// ## Every route

// The catalog and the checklists are everyone's, so they're made before any customer is.
fn with_catalog(scene: fn()) {
  with_server(() => {
    _ = add_part(fan)
    _ = add_checklist(desktop)
    for name in access_test.names { add_parts_for(name) }
    scene()
  })
}

// A board that needs a resource named after the customer, and a card that only fits it. So their
// name is in their builds' verdicts and additions, and in nobody else's.
fn add_parts_for(name: Str) {
  card = `{"name":"NAME","kind":"card","plugs":[{"name":"edge","connector":"NAME"}]}`
  board = `
    {"name":"Board","kind":"NAME","slots":[{"name":"a","accepts":["NAME"]}],"consumes":{"NAME":1}}
    `
  _ = add_part(card.replace("NAME", name))
  _ = add_part(board.replace("NAME", name))
}

// The fan comes first, and then a card and a board for each name.
fn board_for(name: Str) -> Int {
  3 + 2 * (access_test.names.find_where(each => each == name) else panic("it's a customer's name"))
}

fn set_up_customer(name: Str) -> Customer {
  (customer, part_id, checklist_id) = (add_user(name), 1, 1)
  for _ in 0..2 {
    // Anyone may use any part or kind, but the test takes one that only they have used as theirs.
    build = save_build(customer, access_test.names.map(each => board_for(each)), name)
    _ = customer.put(build, build_json([part_id, board_for(name)], name, checklist_id))
    _ = add_to(customer, build, part_id)
    _ = customer.delete("{build}/parts/{part_id}")
    _ = customer.get("{build}/additions?kind=fan")
    _ = customer.get("{build}/additions")
  }

  // This shows the test descriptions that are hard to make up.
  twin = `
    {"name":"Twin","kind":"adapter","plugs":[{"name":"edge","connector":"pcie"}],
     "slots":[{"name":"a","accepts":["m2"],"disables":["b"]},{"name":"b","accepts":["sata"]}]}
    `
  _ = admin().put("/parts/{add_part(twin)}", twin)
  _ = admin().put("/checklists/{checklist_id}", desktop)
  _ = admin().delete("/checklists/{add_checklist(desktop)}")  // Kept, it would be taken as theirs.

  _ = customer.get("/builds?after={customer.get("/builds?limit=1").text_at("next")}")
  Customer {
    people: [customer],
    staff: [admin()],
    staff_only: ["/accounts/*", "/builds/:id/replacements"],
    never_changes: [
      ([customer], "select part::text from part"),
      ([customer], "select checklist::text from checklist"),
      ([customer], "select account::text from account"),
    ],
  }
}

// This finds each route by itself, and fails if one customer can see or change another's data, or
// can change the catalog or a checklist.
test "each route keeps customers apart" {
  set_time_limit(5m)
  access_test.run(
    with_catalog,
    set_up_customer,
    [:shared("/parts/*"), :shared("/checklists/*")],
    read_rows: test_db.rows,
  )
}

test "no reply to another customer or an editor depends on what's in a build" {
  set_time_limit(5m)
  two_worlds.run(with_server, worlds => {
    (ann, bo, eve) = (add_user("ann"), add_user("bo"), add_user("eve", "editor"))
    cooler = add_part(fan)
    card = add_part(`{"name":"Blaze","kind":"card","consumes":{"watts":200}}`)
    checklist_id = add_checklist(desktop)

    // An editor is meant to learn that a part or a checklist is in use, as it can't be deleted
    // then.
    _ = save_build(bo, [cooler, card], checklist_id: checklist_id)
    _ = worlds.secretly_either(
      owner: ann,
      outsiders: [bo, eve, anonymous()],
      () => ann.post("/builds", build_json([cooler], "Quiet")),
      () => ann.post("/builds", build_json(List.filled(64, card), "Loud", checklist_id)),
    )
  })
}
