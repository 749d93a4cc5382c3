// What the tests in scenes/ share. They run the real server beside an empty database, on a
// simulated network and clock.
import json
import sql
import server/db { Schema }
import server/scenarios { Reply, TestClient, as_user }
import server/test_db

// ## The server and its callers

pub fn with_server(scene: fn()) { with_old_database(database.Migrations.steps, [], scene) }

// The database starts with these migrations and rows, and the server runs any others as it starts.
pub fn with_old_database(migrations: [db.Step], rows: [Sql], scene: fn()) {
  test_db.run(main, migrations, inserts: rows, scene)
}

pub fn with_token(name: Str, token: Str) -> TestClient {
  as_user(name).with_header("authorization", "Bearer {token}")
}

pub fn admin() -> TestClient { with_token("admin", admin_token) }

pub fn add_user(name: Str, role: Str = "customer") -> TestClient {
  body = json.object().text("name", name).text("role", role).finish()
  id = admin().post("/accounts", body).int_at("id")
  with_token(name, admin().post("/accounts/{id}/token", "").text_at("token"))
}

// ## Parts and checklists

pub const fan: Str = `{"name":"Breeze","kind":"fan"}`

pub fn add_part(description: Str) -> Int { admin().post("/parts", description).int_at("id") }

pub const desktop_needs: Str = `{"board":1,"cpu":1,"memory":2,"supply":1}`
pub const desktop: Text = `{"name":"Desktop","needs":` + desktop_needs + `}`

pub fn checklist_json(needs: Str) -> Text { `{"name":"List","needs":` + needs + `}` }

pub fn add_checklist(description: Str) -> Int {
  admin().post("/checklists", description).int_at("id")
}

// ## Builds

pub fn build_json(part_ids: [Int], name: Str = "Mine", checklist_id: Int? = none) -> Text {
  fields = json.object().put("name", name).put("parts", part_ids)
  if checklist_id is some(id) { fields.put("checklist_id", id).finish() } else { fields.finish() }
}

// Returns the build's path.
pub fn save_build(
  client: TestClient,
  part_ids: [Int],
  name: Str = "Mine",
  checklist_id: Int? = none,
) -> Text {
  "/builds/{client.post("/builds", build_json(part_ids, name, checklist_id)).int_at("id")}"
}

pub fn add_to(client: TestClient, build: Str, part_id: Int) -> Reply {
  client.post("{build}/parts", json.object().put("part_id", part_id).finish())
}

// ## Reading replies

pub fn only_page(items: Str) -> Text { `{"items":` + items + `,"undecided":[]}` }

// What each shortfall awaits, as JSON. Plugs come before resources.
pub fn awaited(verdict: Reply) -> Text {
  count = verdict.int_at("shortfalls.size")
  "[{List.filled_by(count, at => verdict.json_at("shortfalls.{at}.awaits")).join(",")}]"
}

// Each is written as "PART#COPY.PLUG reason".
pub fn unplaced(verdict: Reply) -> List<Text> {
  List.filled_by(verdict.int_at("shortfalls.size"), at => {
    part_id = verdict.int_at("shortfalls.{at}.piece.part_id")
    number = verdict.int_at("shortfalls.{at}.piece.number")
    plug = verdict.text_at("shortfalls.{at}.plug")
    "{part_id}#{number}.{plug} {verdict.text_at("shortfalls.{at}.reason")}"
  })
}

// Each is written as "Added for Removed (remaining)".
pub fn partial_swaps(staff: TestClient, build: Str, query: Str = "") -> List<Text> {
  page = staff.get("{build}/replacements?partial=true{query}")
  List.filled_by(page.int_at("items.size"), at => {
    added = page.text_at("items.{at}.add.name")
    removed = page.text_at("items.{at}.remove.name")
    "{added} for {removed} ({page.int_at("items.{at}.remaining")})"
  })
}
