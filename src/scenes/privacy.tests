// These call every route, to see that customers are kept apart.
import server/access_test { Customer }
import server/scenarios { anonymous }
import server/test_db
import server/two_worlds
import /src/main {
  add_checklist, add_part, add_to, add_user, admin, build_json, desktop, fan, save_build,
  with_server,
}

with main

// The catalog and the checklists are everyone's, so they're made before any customer is.
fn with_catalog(scene: fn()) {
  with_server(() => {
    _ = add_part(fan)
    _ = add_checklist(desktop)
    for name in access_test.names { add_parts_for(name) }
    scene()
  })
}

// A board that needs a resource named after the customer, and a card that only fits it. So their
// name is in their builds' verdicts and additions, and in nobody else's.
fn add_parts_for(name: Str) {
  card = `{"name":"NAME","kind":"card","plugs":[{"name":"edge","connector":"NAME"}]}`
  board = `
    {"name":"Board","kind":"NAME","slots":[{"name":"a","accepts":["NAME"]}],"consumes":{"NAME":1}}
    `
  _ = add_part(card.replace("NAME", name))
  _ = add_part(board.replace("NAME", name))
}

// The fan comes first, and then a card and a board for each name.
fn board_for(name: Str) -> Int {
  3 + 2 * (access_test.names.find_where(each => each == name) else panic("it's a customer's name"))
}

fn set_up_customer(name: Str) -> Customer {
  (customer, part_id, checklist_id) = (add_user(name), 1, 1)
  for _ in 0..2 {
    // Anyone may use any part or kind, but the test takes one that only they have used as theirs.
    build = save_build(customer, access_test.names.map(each => board_for(each)), name)
    _ = customer.put(build, build_json([part_id, board_for(name)], name, checklist_id))
    _ = add_to(customer, build, part_id)
    _ = customer.delete("{build}/parts/{part_id}")
    _ = customer.get("{build}/additions?kind=fan")
    _ = customer.get("{build}/additions")
  }

  // This shows the test descriptions that are hard to make up.
  twin = `
    {"name":"Twin","kind":"adapter","plugs":[{"name":"edge","connector":"pcie"}],
     "slots":[{"name":"a","accepts":["m2"],"disables":["b"]},{"name":"b","accepts":["sata"]}]}
    `
  _ = admin().put("/parts/{add_part(twin)}", twin)
  _ = admin().put("/checklists/{checklist_id}", desktop)
  _ = admin().delete("/checklists/{add_checklist(desktop)}")  // Kept, it would be taken as theirs.

  _ = customer.get("/builds?after={customer.get("/builds?limit=1").text_at("next")}")
  Customer {
    people: [customer],
    staff: [admin()],
    staff_only: ["/accounts/*", "/builds/:id/replacements"],
    never_changes: [
      ([customer], "select part::text from part"),
      ([customer], "select checklist::text from checklist"),
      ([customer], "select account::text from account"),
    ],
  }
}

// This finds each route by itself, and fails if one customer can see or change another's data, or
// can change the catalog or a checklist.
test "each route keeps customers apart" {
  set_time_limit(5m)
  access_test.run(
    with_catalog,
    set_up_customer,
    [:shared("/parts/*"), :shared("/checklists/*")],
    read_rows: test_db.rows,
  )
}

test "no reply to another customer or an editor depends on what's in a build" {
  set_time_limit(5m)
  two_worlds.run(with_server, worlds => {
    (ann, bo, eve) = (add_user("ann"), add_user("bo"), add_user("eve", "editor"))
    cooler = add_part(fan)
    card = add_part(`{"name":"Blaze","kind":"card","consumes":{"watts":200}}`)
    checklist_id = add_checklist(desktop)

    // An editor is meant to learn that a part or a checklist is in use, as it can't be deleted
    // then.
    _ = save_build(bo, [cooler, card], checklist_id: checklist_id)
    _ = worlds.secretly_either(
      owner: ann,
      outsiders: [bo, eve, anonymous()],
      () => ann.post("/builds", build_json([cooler], "Quiet")),
      () => ann.post("/builds", build_json(List.filled(64, card), "Loud", checklist_id)),
    )
  })
}
