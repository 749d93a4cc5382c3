// These tests run the real server beside an empty database, on a simulated network and clock.
import json
import keys { FakeKeys }
import tasks
import server/db { Schema }
import server/scenarios {
  Reply, TestClient, anonymous, as_user, becomes_true, day, kill, start, wait,
}
import server/test_db

with scenarios

const admin_token: Str = "the admin's token for tests"

// The test database accepts any client, so its password is empty.
with Keys, KeyChecks =
  FakeKeys.with_keys([("DATABASE_URL", "".bytes), ("ADMIN_TOKEN", admin_token.bytes)])

fn with_server(scene: fn()) { test_db.run(main, database.Migrations.steps, scene) }

fn with_token(name: Str, token: Str) -> TestClient {
  as_user(name).with_header("authorization", "Bearer {token}")
}

fn admin() -> TestClient { with_token("admin", admin_token) }

fn add_user(name: Str, role: Str = "customer") -> TestClient {
  body = json.object().text("name", name).text("role", role).finish()
  id = admin().post("/accounts", body).int_at("id")
  with_token(name, admin().post("/accounts/{id}/token", "").text_at("token"))
}

const fan: Str = `{"name":"Breeze","kind":"fan"}`

// ## Accounts

test "only an admin adds accounts and hands out tokens" {
  with_server(() => {
    for role in ["customer", "editor", "support"] {
      user = add_user(role, role)
      expect user.post("/accounts", `{"name":"me","role":"admin"}`).status() == 403
      expect user.post("/accounts/1/token", "").status() == 403
    }
  })
}

test "a new token ends the last one" {
  with_server(() => {
    eve = add_user("eve", "editor")
    expect eve.post("/parts", fan).status() == 201
    expect admin().post("/accounts/2/token", "").status() == 201
    expect eve.post("/parts", fan).status() == 401
  })
}

// ## The catalog

test "only editors change the catalog" {
  with_server(() => {
    expect add_user("eve", "editor").post("/parts", fan).text_at("name") == "Breeze"
    expect anonymous().post("/parts", fan).status() == 401
    for role in ["customer", "support"] {
      user = add_user(role, role)
      expect user.post("/parts", fan).status() == 403
      expect user.put("/parts/1", fan).status() == 403
      expect user.delete("/parts/1").status() == 403
      expect user.get("/parts/1").text_at("name") == "Breeze"
    }
  })
}

test "a description that makes no sense is refused" {
  with_server(() => {
    for fields in [
      `"slots":[{"name":"a","accepts":["x"]},{"name":"a","accepts":["y"]}]`,
      `"slots":[{"name":"a","accepts":[]}]`,
      `"slots":[{"name":"a","accepts":["x"],"disables":["a"]}]`,
      `"slots":[{"name":"a","accepts":["x"],"disables":["b"]}]`,
      `"plugs":[{"name":"a","connector":"x"},{"name":"a","connector":"y"}]`,
      `"plugs":[{"name":"a","connector":"SATA"}]`,
      `"consumes":{"watts":-1}`,
      `"consumes":{"watts":1000000001}`,
      `"consumes":{"watts":500,"watts":5}`,
      `"consumes":{"":1}`,
      `"consume":{"watts":1}`,
    ] {
      expect admin().post("/parts", `{"name":"Odd","kind":"fan",` + fields + `}`).status() == 400
    }

    expect admin().post("/parts", `{"name":"a\u0000b","kind":"fan"}`).status() == 400
  })
}

test "a part is saved as it was described" {
  with_server(() => {
    described = """
      \{"name":"Twin","kind":"adapter",
       "slots":[\{"name":"a","accepts":["m2"],"disables":["b"]},\{"name":"b","accepts":["sata"]}],
       "plugs":[\{"name":"edge","connector":"pcie"}],
       "consumes":\{"watts":5},"measures":\{"card-length":120}}
      """
    added = admin().post("/parts", described)
    expect added.status() == 201 and added.int_at("id") == 1
    expect added.text_at("slots.0.disables.0") == "b"
    expect added.text_at("plugs.0.connector") == "pcie"
    expect added.int_at("consumes.watts") == 5 and added.int_at("measures.card-length") == 120
  })
}

test "parts are listed by kind and in pages, and can be replaced or deleted" {
  with_server(() => {
    for _ in 0..3 { _ = admin().post("/parts", fan) }
    expect admin().put("/parts/2", `{"name":"Box","kind":"case"}`).status() == 200
    expect admin().get("/parts?kind=case").text_at("items.0.name") == "Box"

    first = admin().get("/parts?kind=fan&limit=1")
    expect first.int_at("items.size") == 1 and first.int_at("items.0.id") == 1
    expect admin().get("/parts?kind=fan&after={first.text_at("next")}").int_at("items.0.id") == 3

    expect admin().delete("/parts/2").status() == 204
    expect admin().get("/parts/2").status() == 404 and admin().put("/parts/2", fan).status() == 404
  })
}
