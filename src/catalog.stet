// The routes for the catalog of parts.
import format { Flat }
import json { AsText, Json }
import sql { Row }
import server/db { Tx }
import server/http { Created }
import server/row
import server/row_ids { Id }
import server/verbs { Verbs }
import ./access { Editor, Parts }
import ./parts { Part }

pub fn add_routes(edit router: http.Router<Text>) { router.change("POST /parts", add_part) }

data PartRow is Row { id: Id<Parts>, description: AsText<Part> }

// A part as clients see it, with its id among its other fields.
data ListedPart is Json { id: Id<Parts>, part: Flat<Part> }

ListedPart is row_ids.Searchable { skip part }

fn PartRow.listed(self) -> ListedPart { ListedPart { id: @id, part: Flat(@description.value) } }

fn add_part(editor: Editor, edit tx: Tx, part: Part) -> Created<ListedPart> {
  added = tx.execute_one<PartRow>("""
    insert into {access.parts_for_editor(editor)} (description) values ({AsText(part)}) returning *
    """)
  Created(row.required(added).listed())
}
