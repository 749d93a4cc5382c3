// Accounts, their tokens and ADMIN_TOKEN.
import random
import sql
import server/db { Schema }
import server/scenarios { start }
import /src/database
import /src/main {
  add_user, admin, admin_token, build_json, fan, save_build, with_old_database, with_server,
  with_token,
}

with main

test "only an admin adds accounts and hands out tokens" {
  with_server(() => {
    for role in ["customer", "editor", "support"] {
      user = add_user(role, role)
      expect user.post("/accounts", `{"name":"me","role":"admin"}`).status() == 403
      expect user.post("/accounts/1/token", "").status() == 403
    }
  })
}

test "a new token ends the last one" {
  with_server(() => {
    eve = add_user("eve", "editor")
    expect eve.post("/parts", fan).status() == 201
    expect admin().post("/accounts/2/token", "").status() == 201
    expect eve.post("/parts", fan).status() == 401
  })
}

test "there's no token for an account that doesn't exist" {
  with_server(() => {
    expect admin().post("/accounts/99/token", "").status() == 404
  })
}

fn restart_with(new_admin_token: Str) {
  Keys.put("ADMIN_TOKEN", new_admin_token.bytes)
  start([])
}

const old_token: Str = "a token that an earlier version made"

fn with_old_token_for_account_1(scene: fn()) {
  old_rows: [Sql] = [
    "update account set token_hash = sha256('a token that an earlier version made') where id = 1",
  ]
  with_old_database(database.Migrations.steps, old_rows, scene)
}

test "nobody can make a token for account 1" {
  with_server(() => {
    for caller in [admin(), add_user("al", "admin")] {
      expect caller.post("/accounts/1/token", "").status() == 409
    }
  })
}

test "after ADMIN_TOKEN is changed, only the new one reaches account 1" {
  with_old_token_for_account_1(() => {
    (ann, build) = (add_user("ann"), save_build(admin(), []))
    restart_with("the admin's second token")
    for shut_out in [with_token("thief", old_token), admin()] {
      expect shut_out.post("/accounts", `{"name":"me","role":"admin"}`).status() == 401
    }

    owner = with_token("owner", "the admin's second token")
    expect owner.put(build, build_json([], "Still mine")).int_at("customer_id") == 1
    expect ann.get("/builds").status() == 200
  })
}

// A new build shows whose it is.
fn account_of(token: Str) -> Int? {
  reply = with_token("someone", token).post("/builds", build_json([]))
  if reply.status() == 401 { none } else { reply.int_at("customer_id") }
}

test "whatever admins do, just the present ADMIN_TOKEN acts as account 1, and others keep theirs" {
  seed = each(0..3)
  with_old_token_for_account_1(() => {
    var rng = random.new(seed), account_count = 1
    var seen: List<Text> = [admin_token, old_token]
    var current = Map.of_pairs([(1, copy admin_token)])  // each account's one token
    for round in 0..15 {
      caller = with_token("admin", rng.choice(current.values()) else panic("there's an admin"))
      match rng.below(4) {
        0 => account_count = caller.post("/accounts", `{"name":"al","role":"admin"}`).int_at("id")
        1 => {
          token = "the admin's token number {round}"
          restart_with(token)
          current[1] = token
          seen.push(token)
        }
        else => {
          id = 1 + rng.below(account_count)
          reply = caller.post("/accounts/{id}/token", "")
          if reply.status() == 201 { seen.push(reply.text_at("token")) }
          if id != 1 { current[id] = reply.text_at("token") }
        }
      }

      for token in seen {
        expect account_of(token) == current.entry_list().first_where(it => it.value == token)?.key
      }
    }
  })
}
