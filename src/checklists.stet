// The routes for checklists, which say what kinds of part a build needs.
import error
import format { Flat }
import json { AsText, Json }
import sql { Row }
import server/db { Page, Tx }
import server/http { Created, SignedIn }
import server/owned
import server/row
import server/row_ids { Id }
import server/verbs { Verbs }
import ./access { Checklists, Editor }
import ./goals { Checklist }

pub fn add_routes(edit router: http.Router<Text>) {
  router.read("GET /checklists", list_checklists)
  router.query("GET /checklists/:id", show_checklist)
  router.change("POST /checklists", add_checklist)
  router.change("PUT /checklists/:id", replace_checklist)
  router.change("DELETE /checklists/:id", delete_checklist)
}

data ChecklistRow is Row { id: Id<Checklists>, description: AsText<Checklist> }

// A checklist as clients see it, with its id among its other fields.
data ListedChecklist is Json { id: Id<Checklists>, checklist: Flat<Checklist> }

ListedChecklist is row_ids.Searchable { skip checklist }

fn ChecklistRow.listed(self) -> ListedChecklist {
  ListedChecklist { id: @id, checklist: Flat(@description.value) }
}

fn list_checklists(_: SignedIn<Text>, paging: owned.Wanted<100>) -> Page<ListedChecklist> {
  page = db.page<ChecklistRow>(access.checklists(), "id", paging.page())
  Page { items: page.items.map(found => found.listed()), next: page.next }
}

fn show_checklist(_: SignedIn<Text>, edit tx: Tx, id: Int) -> ListedChecklist {
  error.found(tx.find<ChecklistRow>(access.checklists(), id)).listed()
}

fn add_checklist(editor: Editor, edit tx: Tx, checklist: Checklist) -> Created<ListedChecklist> {
  added = tx.execute_one<ChecklistRow>("""
    insert into {access.checklists_for_editor(editor)} (description)
    values ({AsText(checklist)}) returning *
    """)
  Created(row.required(added).listed())
}

fn replace_checklist(
  editor: Editor,
  edit tx: Tx,
  id: Int,
  checklist: Checklist,
) -> ListedChecklist {
  replaced = tx.execute_one<ChecklistRow>("""
    update {access.checklists_for_editor(editor)} set description = {AsText(checklist)}
    where id = {id} returning *
    """)
  error.found(replaced).listed()
}

fn delete_checklist(editor: Editor, edit tx: Tx, id: Int) {
  tx.must_change("delete from {access.checklists_for_editor(editor)} where id = {id}")
}

pub fn find(edit tx: Tx, id: Int) -> Checklist? {
  tx.find<ChecklistRow>(access.checklists(), id).map(found => found.description.value)
}
