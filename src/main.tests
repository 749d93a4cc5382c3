// These tests run the real server beside an empty database, on a simulated network and clock.
import json
import keys { FakeKeys }
import tasks
import server/db { Schema }
import server/scenarios {
  Reply, TestClient, anonymous, as_user, becomes_true, day, kill, start, wait,
}
import server/test_db

with scenarios

const admin_token: Str = "the admin's token for tests"

// The test database accepts any client, so its password is empty.
with Keys, KeyChecks =
  FakeKeys.with_keys([("DATABASE_URL", "".bytes), ("ADMIN_TOKEN", admin_token.bytes)])

fn with_server(scene: fn()) { test_db.run(main, database.Migrations.steps, scene) }

fn with_token(name: Str, token: Str) -> TestClient {
  as_user(name).with_header("authorization", "Bearer {token}")
}

fn admin() -> TestClient { with_token("admin", admin_token) }

fn add_user(name: Str, role: Str = "customer") -> TestClient {
  body = json.object().text("name", name).text("role", role).finish()
  id = admin().post("/accounts", body).int_at("id")
  with_token(name, admin().post("/accounts/{id}/token", "").text_at("token"))
}

const fan: Str = `{"name":"Breeze","kind":"fan"}`

// ## Accounts

test "only an admin adds accounts and hands out tokens" {
  with_server(() => {
    for role in ["customer", "editor", "support"] {
      user = add_user(role, role)
      expect user.post("/accounts", `{"name":"me","role":"admin"}`).status() == 403
      expect user.post("/accounts/1/token", "").status() == 403
    }
  })
}

test "a new token ends the last one" {
  with_server(() => {
    eve = add_user("eve", "editor")
    expect eve.post("/parts", fan).status() == 201
    expect admin().post("/accounts/2/token", "").status() == 201
    expect eve.post("/parts", fan).status() == 401
  })
}

// ## The catalog

test "only editors change the catalog" {
  with_server(() => {
    expect add_user("eve", "editor").post("/parts", fan).text_at("name") == "Breeze"
    expect anonymous().post("/parts", fan).status() == 401
    for role in ["customer", "support"] {
      user = add_user(role, role)
      expect user.post("/parts", fan).status() == 403
    }
  })
}
