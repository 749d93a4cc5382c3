// The routes for the catalog of parts.
import error
import format { Flat }
import json { AsText, Json }
import sql { Row }
import server/db { Page, Tx }
import server/http { Created, SignedIn }
import server/owned
import server/row
import server/row_ids { Id }
import server/verbs { Verbs }
import ./access { Editor, Parts }
import ./gains { Gains }
import ./parts { Connectors, Label, Part }
import ./pieces { Catalog }

// For a route that reads many parts. A page of the largest takes about a quarter of a second, which
// is the usual limit.
pub const reading_cpu = 2s

pub fn add_routes(edit router: http.Router<Text>) {
  router.with(http.Options { cpu: reading_cpu }, group => group.read("GET /parts", list_parts))
  router.query("GET /parts/:id", show_part)
  router.change("POST /parts", add_part)
  router.change("PUT /parts/:id", replace_part)
  router.change("DELETE /parts/:id", delete_part)
}

data PartRow is Row { id: Id<Parts>, description: AsText<Part> }

// A part as clients see it, with its id among its other fields.
data ListedPart is Json { id: Id<Parts>, part: Flat<Part> }

ListedPart is row_ids.Searchable { skip part }

fn PartRow.listed(self) -> ListedPart { ListedPart { id: @id, part: Flat(@description.value) } }

data Filter is http.Query { kind: Label? = none }

fn list_parts(_: SignedIn<Text>, filter: Filter, paging: owned.Wanted<100>) -> Page<ListedPart> {
  var rows = access.parts()
  if filter.kind is some(kind) { rows = rows.where("kind = {kind}") }
  page = db.page<PartRow>(rows, "id", paging.page())
  Page { items: page.items.map(found => found.listed()), next: page.next }
}

fn show_part(_: SignedIn<Text>, edit tx: Tx, id: Int) -> ListedPart {
  error.found(tx.find<PartRow>(access.parts(), id)).listed()
}

fn add_part(editor: Editor, edit tx: Tx, part: Part) -> Created<ListedPart> {
  added = tx.execute_one<PartRow>("""
    insert into {access.parts_for_editor(editor)} (description) values ({AsText(part)}) returning *
    """)
  Created(row.required(added).listed())
}

fn replace_part(editor: Editor, edit tx: Tx, id: Int, part: Part) -> ListedPart {
  replaced = tx.execute_one<PartRow>("""
    update {access.parts_for_editor(editor)} set description = {AsText(part)}
    where id = {id} returning *
    """)
  error.found(replaced).listed()
}

fn delete_part(editor: Editor, edit tx: Tx, id: Int) {
  tx.must_change("delete from {access.parts_for_editor(editor)} where id = {id}")
}

pub fn has_all(edit tx: Tx, ids: [Int]) -> Bool {
  tx.all<Int>("select id from {access.parts()} where id = any({ids})").size == Set.of(ids).size
}

pub fn load(edit tx: Tx, ids: [Int]) -> Catalog {
  as_catalog(tx.all<PartRow>("select * from {access.parts()} where id = any({ids})"))
}

fn as_catalog(rows: [PartRow]) -> Catalog {
  Map.of(rows, found => (found.id.value, Frozen.of(found.description.value)))
}

// The first `count` parts after the given id, in order. With `kinds`, it's only parts of those.
pub fn load_after(edit tx: Tx, after: Int, count: Int, kinds: List<Label>?) -> Catalog {
  var rows = access.parts()
  if kinds is some(wanted) { rows = rows.where("kind = any({wanted})") }
  as_catalog(tx.all<PartRow>("select * from {rows} where id > {after} order by id limit {count}"))
}

// A part without its slots, and what each of those accepts. Most of a large description is what its
// slots disable, which gains don't depend on.
data Outline is Row { id: Int, part: AsText<Part>, accepts: AsText<List<Connectors>> }

const outline_batch = 200

// The gains of every part of a kind. It reads them in batches, so as never to hold all the parts.
pub fn load_gains(edit tx: Tx, kind: Label) -> List<Gains> {
  var found = List<Gains>(), after = 0
  loop {
    batch = tx.all<Outline>("""
      select id, description - 'slots' as part,
        jsonb_path_query_array(description, '$.slots[*].accepts') as accepts
      from (
        select * from {access.parts()} where kind = {kind} and id > {after}
        order by id limit {outline_batch}
      ) batch order by id
      """)
    for outline in batch {
      part = outline.part.value
      found.push(Gains {
        connectors: gains.in_connectors(outline.accepts.value, part.plugs),
        resources: gains.in_resources(part.provides, part.consumes),
      })

      after = outline.id
    }

    if batch.size < outline_batch { return found }
  }
}
