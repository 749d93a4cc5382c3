// The routes by which customers save their builds.
import error
import json { Json }
import sql { Row }
import server/db { Page, Tx }
import server/http { Created, MaybeStaff, SignedIn }
import server/owned
import server/row
import server/verbs { Verbs }
import ./access { Build, Builds }
import ./catalog
import ./checklists
import ./parts { Name }
import ./pieces { PartIds, max_pieces }

pub fn add_routes(edit router: http.Router<Text>) {
  router.read("GET /builds", list_builds)
  router.query("GET /builds/:id", show_build)
  router.change("POST /builds", add_build)
  router.change("PUT /builds/:id", replace_build)
  router.change("DELETE /builds/:id", delete_build)
  router.change("POST /builds/:id/parts", add_piece)
  router.change("DELETE /builds/:id/parts/:part_id", remove_piece)
}

// Fails with 404 if it isn't one of `builds`.
pub fn find(edit tx: Tx, builds: sql.Rows<Builds>, id: Int) -> Build {
  error.found(tx.find<Build>(access.with_parts(builds), id))
}

fn find_own(edit tx: Tx, customer: SignedIn<Text>, id: Int) -> Build {
  find(edit tx, access.own_builds(customer).read_only(), id)
}

data Filter is http.Query { customer_id: Int? = none }

fn list_builds(user: MaybeStaff<Text>, filter: Filter, paging: owned.Wanted<100>) -> Page<Build> {
  var rows = access.with_parts(access.visible_builds(user))
  if filter.customer_id is some(customer_id) { rows = rows.where("customer_id = {customer_id}") }
  db.page<Build>(rows, "id", paging.page())
}

fn show_build(user: MaybeStaff<Text>, edit tx: Tx, id: Int) -> Build {
  find(edit tx, access.visible_builds(user), id)
}

data NewBuild is Json { name: Name, parts: PartIds, checklist_id: Int? = none }

fn add_build(customer: SignedIn<Text>, edit tx: Tx, new: NewBuild) -> Created<Build> {
  check_checklist(edit tx, new.checklist_id)
  id = row.required(tx.execute_one<Int>("""
    insert into {access.own_builds(customer)} (name, checklist_id)
    values ({new.name}, {new.checklist_id}) returning id
    """))
  insert_pieces(edit tx, customer, id, new.parts)
  Created(find_own(edit tx, customer, id))
}

fn replace_build(customer: SignedIn<Text>, edit tx: Tx, id: Int, new: NewBuild) -> Build {
  _ = find_own(edit tx, customer, id)  // A 404 comes before a 422.
  check_checklist(edit tx, new.checklist_id)
  tx.must_change("""
    update {access.own_builds(customer)} set name = {new.name}, checklist_id = {new.checklist_id}
    where id = {id}
    """)
  tx.execute("delete from {access.own_pieces(customer)} where build_id = {id}")
  insert_pieces(edit tx, customer, id, new.parts)
  find_own(edit tx, customer, id)
}

fn delete_build(customer: SignedIn<Text>, edit tx: Tx, id: Int) {
  tx.must_change("delete from {access.own_builds(customer)} where id = {id}")
}

data NewPiece is Json, Row { part_id: Int }

fn add_piece(customer: SignedIn<Text>, edit tx: Tx, id: Int, new: NewPiece) -> Build {
  // The database has this rule too, but only checks it after the reply has been read.
  if find_own(edit tx, customer, id).parts.size == max_pieces {
    fail error.conflict("A build can have up to {max_pieces} parts.")
  }

  insert_pieces(edit tx, customer, id, [new.part_id])
  find_own(edit tx, customer, id)
}

// Takes out one copy of the part.
fn remove_piece(customer: SignedIn<Text>, edit tx: Tx, id: Int, part_id: Int) -> Build {
  own = access.own_pieces(customer)
  piece_id = error.found(
    tx.one<Int>("select id from {own} where build_id = {id} and part_id = {part_id} limit 1")
  )
  tx.must_change("delete from {own} where id = {piece_id}")
  find_own(edit tx, customer, id)
}

fn check_checklist(edit tx: Tx, checklist_id: Int?) {
  if checklist_id is some(id) and checklists.find(edit tx, id) is none {
    fail error.new(422, "There's no such checklist.", code: "unknown_checklist")
  }
}

fn insert_pieces(edit tx: Tx, customer: SignedIn<Text>, build_id: Int, part_ids: [Int]) {
  if not catalog.has_all(edit tx, part_ids) {
    fail error.new(422, "One of those parts isn't in the catalog.", code: "unknown_part")
  }

  _ = tx.insert_all(
    access.own_pieces(customer).under_parent(build_id),
    part_ids.map(part_id => NewPiece { part_id }),
  )
}
