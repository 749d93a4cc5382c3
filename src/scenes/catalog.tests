// Describing parts, and who may.
import server/scenarios { anonymous }
import /src/main { add_user, admin, fan, with_server }

with main

test "only editors change the catalog" {
  with_server(() => {
    expect add_user("eve", "editor").post("/parts", fan).text_at("name") == "Breeze"
    expect anonymous().post("/parts", fan).status() == 401
    for role in ["customer", "support"] {
      user = add_user(role, role)
      expect user.post("/parts", fan).status() == 403
      expect user.put("/parts/1", fan).status() == 403
      expect user.delete("/parts/1").status() == 403
      expect user.get("/parts/1").text_at("name") == "Breeze"
    }
  })
}

test "a description that makes no sense is refused" {
  with_server(() => {
    for fields in [
      `"slots":[{"name":"a","accepts":["x"]},{"name":"a","accepts":["y"]}]`,
      `"slots":[{"name":"a","accepts":[]}]`,
      `"slots":[{"name":"a","accepts":["x"],"disables":["a"]}]`,
      `"slots":[{"name":"a","accepts":["x"],"disables":["b"]}]`,
      `"plugs":[{"name":"a","connector":"x"},{"name":"a","connector":"y"}]`,
      `"plugs":[{"name":"a","connector":"SATA"}]`,
      `"consumes":{"watts":-1}`,
      `"consumes":{"watts":1000000001}`,
      `"consumes":{"watts":500,"watts":5}`,
      `"consumes":{"":1}`,
      `"consume":{"watts":1}`,
    ] {
      expect admin().post("/parts", `{"name":"Odd","kind":"fan",` + fields + `}`).status() == 400
    }

    expect admin().post("/parts", `{"name":"a\u0000b","kind":"fan"}`).status() == 400
  })
}

test "a part is saved as it was described" {
  with_server(() => {
    described = `
      {"name":"Twin","kind":"adapter",
       "slots":[{"name":"a","accepts":["m2"],"disables":["b"]},{"name":"b","accepts":["sata"]}],
       "plugs":[{"name":"edge","connector":"pcie"}],
       "consumes":{"watts":5},"measures":{"card-length":120}}
      `
    added = admin().post("/parts", described)
    expect added.status() == 201 and added.int_at("id") == 1
    expect added.text_at("slots.0.disables.0") == "b"
    expect added.text_at("plugs.0.connector") == "pcie"
    expect added.int_at("consumes.watts") == 5 and added.int_at("measures.card-length") == 120
  })
}

test "parts are listed by kind and in pages, and can be replaced or deleted" {
  with_server(() => {
    for _ in 0..3 { _ = admin().post("/parts", fan) }
    expect admin().put("/parts/2", `{"name":"Box","kind":"case"}`).status() == 200
    expect admin().get("/parts?kind=case").text_at("items.0.name") == "Box"

    first = admin().get("/parts?kind=fan&limit=1")
    expect first.int_at("items.size") == 1 and first.int_at("items.0.id") == 1
    expect admin().get("/parts?kind=fan&after={first.text_at("next")}").int_at("items.0.id") == 3

    expect admin().delete("/parts/2").status() == 204
    expect admin().get("/parts/2").status() == 404 and admin().put("/parts/2", fan).status() == 404
  })
}
