// Saving checklists, and giving a build one.
import json
import sql
import tasks
import server/db { Schema }
import server/scenarios { anonymous }
import /src/database
import /src/main {
  add_checklist, add_part, add_to, add_user, admin, build_json, checklist_json, desktop, fan,
  save_build, with_old_database, with_server,
}

with main

test "any account reads checklists, and only editors change them" {
  with_server(() => {
    added = add_user("eve", "editor").post("/checklists", desktop)
    expect added.status() == 201
    expect added.body
      == `{"id":1,"name":"Desktop","needs":{"cpu":1,"board":1,"memory":2,"supply":1}}`
    expect anonymous().get("/checklists").status() == 401
    for role in ["customer", "support"] {
      user = add_user(role, role)
      expect user.post("/checklists", desktop).status() == 403
      expect user.put("/checklists/1", desktop).status() == 403
      expect user.delete("/checklists/1").status() == 403
      expect user.get("/checklists/1").body == added.body
      expect user.get("/checklists").json_at("items") == "[{added.body}]"
    }
  })
}

fn needs_of_kinds(count: Size, copies: Int) -> Text {
  json.encode(Map.of(List.filled_by(count, index => index), index => ("kind{index}", copies)))
}

test "a checklist needs 1 to 16 kinds, at least one of each, and at most 64 parts" {
  with_server(() => {
    for needs in [needs_of_kinds(1, 1), needs_of_kinds(1, 64), needs_of_kinds(16, 4)] {
      expect admin().post("/checklists", checklist_json(needs)).status() == 201
    }

    for needs in [
      needs_of_kinds(17, 1),
      needs_of_kinds(2, Int.max_value()),
      `{}`,
      `null`,
      `{"cpu":0}`,
      `{"cpu":-1,"memory":2}`,
      `{"cpu":1,"memory":64}`,
      `{"cpu":1,"cpu":2}`,
      `{"CPU":1}`,
    ] {
      expect admin().post("/checklists", checklist_json(needs)).status() == 400
      expect admin().put("/checklists/1", checklist_json(needs)).status() == 400
    }
  })
}

test "checklists are listed in pages, and can be replaced or deleted" {
  with_server(() => {
    for _ in 0..3 { _ = add_checklist(desktop) }
    expect admin().put("/checklists/3", checklist_json(`{"fan":2}`)).int_at("needs.fan") == 2

    first = admin().get("/checklists?limit=2")
    expect first.int_at("items.size") == 2
    expect admin().get("/checklists?after={first.text_at("next")}").json_at("items")
      == `[{"id":3,"name":"List","needs":{"fan":2}}]`

    expect admin().delete("/checklists/2").status() == 204
    expect admin().get("/checklists/2").status() == 404
    expect admin().put("/checklists/2", desktop).status() == 404
    expect admin().delete("/checklists/2").status() == 404
  })
}

test "a build keeps its checklist until it's saved with another, or with none" {
  with_server(() => {
    (ann, part_id) = (add_user("ann"), add_part(fan))
    (first, second) = (add_checklist(desktop), add_checklist(desktop))
    build = save_build(ann, [], checklist_id: first)
    expect add_to(ann, build, part_id).int_at("checklist_id") == first
    expect ann.delete("{build}/parts/{part_id}").int_at("checklist_id") == first
    expect ann.get("/builds").int_at("items.0.checklist_id") == first
    for without in [`{"name":"A","parts":[]}`, `{"name":"A","parts":[],"checklist_id":null}`] {
      expect ann.put(build, build_json([], checklist_id: second)).int_at("checklist_id") == second
      expect ann.put(build, without).json_at("checklist_id") == "null"
      expect ann.post("/builds", without).json_at("checklist_id") == "null"
    }
  })
}

test "a build's checklist has to exist, and can't be deleted while a build uses it" {
  with_server(() => {
    (ann, checklist_id) = (add_user("ann"), add_checklist(desktop))
    one = save_build(ann, [], checklist_id: checklist_id)
    other = save_build(ann, [], checklist_id: checklist_id)
    saved = ann.get("/builds").body
    unknown = build_json([add_part(fan)], "Lost", checklist_id: 999)
    for refused in [ann.post("/builds", unknown), ann.put(one, unknown)] {
      expect refused.status() == 422 and refused.text_at("code") == "unknown_checklist"
    }

    expect add_user("bo").put(one, unknown).status() == 404
    expect ann.get("/builds").body == saved

    _ = ann.delete(one)
    expect admin().delete("/checklists/{checklist_id}").status() == 409
    _ = ann.put(other, build_json([]))
    expect admin().delete("/checklists/{checklist_id}").status() == 204
  })
}

test "when a checklist is deleted as a build takes it up, just one of the two succeeds" {
  with_server(() => {
    (ann, checklist_id) = (add_user("ann"), add_checklist(desktop))
    build = save_build(ann, [])
    statuses = simulate(only: [], () => tasks.map_index(2, at => if at == 0 {
      ann.put(build, build_json([], checklist_id: checklist_id)).status()
    } else {
      admin().delete("/checklists/{checklist_id}").status()
    }))

    expect statuses
      == if ann.get(build).json_at("checklist_id") == "null" { [422, 204] } else { [200, 409] }
    expect ann.get("{build}/verdict").json_at("fits") == "true"
  })
}

// The migrations that came before "create_checklist".
const steps_before_checklists = 7

test "a build that was saved before there were checklists has none" {
  old_rows: [Sql] = ["insert into build (customer_id, name) values (1, 'Old')"]
  with_old_database(database.Migrations.steps[..steps_before_checklists], old_rows, () => {
    expect admin().get("/builds/1").json_at("checklist_id") == "null"
    expect admin().get("/builds/1/verdict").body
      == `{"fits":true,"shortfalls":[],"connections":[],"disabled":[]}`
  })
}
