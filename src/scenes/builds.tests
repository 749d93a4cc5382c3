// Saving builds, with races and retries.
import tasks
import server/scenarios { kill, start }
import /src/main { add_part, add_to, add_user, admin, build_json, fan, save_build, with_server }

with main

test "a build is saved, changed and deleted, and outlasts a restart" {
  with_server(() => {
    (ann, a, b) = (add_user("ann"), add_part(fan), add_part(fan))
    build = save_build(ann, [b, a])
    expect add_to(ann, build, a).json_at("parts") == "[1,1,2]"
    kill()
    start([])
    expect ann.delete("{build}/parts/{a}").json_at("parts") == "[1,2]"
    expect ann.put(build, build_json([b], "Small")).json_at("parts") == "[2]"
    expect ann.delete("{build}/parts/{a}").status() == 404
    expect ann.get("/builds").text_at("items.0.name") == "Small"
    expect ann.delete(build).status() == 204 and ann.get(build).status() == 404
  })
}

test "a build only has parts that are in the catalog" {
  with_server(() => {
    (ann, part_id) = (add_user("ann"), add_part(fan))
    build = save_build(ann, [part_id])
    expect ann.post("/builds", build_json([part_id, 99])).status() == 422
    expect ann.put(build, build_json([99])).status() == 422
    expect add_to(ann, build, 99).status() == 422
    expect admin().delete("/parts/{part_id}").status() == 409
    expect ann.get("/builds").int_at("items.size") == 1 and ann.get(build).json_at("parts") == "[1]"
  })
}

test "a full build is refused another part before that part is looked up" {
  (size, status) = each((63, 422), (64, 409))
  with_server(() => {
    ann = add_user("ann")
    build = save_build(ann, List.filled(size, add_part(fan)))
    saved = ann.get(build).body
    expect add_to(ann, build, 99).status() == status
    expect ann.get(build).body == saved
  })
}

test "support staff see every build, but only its owner changes it" {
  with_server(() => {
    (ann, sue, eve) = (add_user("ann"), add_user("sue", "support"), add_user("eve", "editor"))
    part_id = add_part(fan)
    build = save_build(ann, [part_id])
    expect sue.get(build).json_at("parts") == "[1]" and eve.get(build).status() == 404
    expect sue.get("/builds?customer_id=2").int_at("items.size") == 1
    expect sue.get("/builds?customer_id=4").int_at("items.size") == 0
    for other in [sue, eve, admin()] {
      expect other.put(build, build_json([])).status() == 404
      expect add_to(other, build, part_id).status() == 404
      expect other.delete("{build}/parts/{part_id}").status() == 404
      expect other.delete(build).status() == 404
    }
  })
}

test "when several requests race for a build's last places, it doesn't overfill" {
  with_server(() => {
    (ann, part_id) = (add_user("ann"), add_part(fan))
    expect ann.post("/builds", build_json(List.filled(65, part_id))).status() == 400
    build = save_build(ann, List.filled(62, part_id))
    statuses = tasks.map_index(4, _ => add_to(ann, build, part_id).status())
    expect statuses.sorted() == [200, 200, 409, 409]
    expect ann.get(build).int_at("parts.size") == 64
  })
}

test "when a part is deleted as it's being added to a build, just one of the two succeeds" {
  with_server(() => {
    (ann, part_id) = (add_user("ann"), add_part(fan))
    build = save_build(ann, [])
    statuses = simulate(only: [], () => tasks.map_index(2, at => if at == 0 {
      add_to(ann, build, part_id).status()
    } else {
      admin().delete("/parts/{part_id}").status()
    }))

    expect statuses
      == if ann.get(build).int_at("parts.size") == 1 { [200, 409] } else { [422, 204] }
    expect ann.get("{build}/verdict").json_at("fits") == "true"
  })
}

test "a retry doesn't add a part twice, even if a reply is lost" {
  with_server(() => {
    (ann, part_id) = (add_user("ann"), add_part(fan))
    build = save_build(ann, [])
    retrying = ann.with_header("idempotency-key", "k")
    _ = simulate(only: [:lost_reply], () => add_to(retrying, build, part_id))
    expect add_to(retrying, build, part_id).status() == 200
    expect ann.get(build).json_at("parts") == "[1]"
  })
}
