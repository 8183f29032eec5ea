// Notes. Each stays on the contact that it was added to, and is read with that contact's survivor.
import json { Json }
import sql { Row }
import unicode
import server/db { Page, Tx }
import server/http { Created }
import server/row
import server/row_ids { Id }
import server/verbs { Verbs }
import ./access { Contacts, Member, Notes }
import ./inputs { Paging }
import ./people

pub fn add_routes(edit router: http.Router<access.Bearer>) {
  router.change("POST /contacts/:id/notes", add_note)
  router.query("GET /contacts/:id/notes", list_notes)
}

// Its size is limited by the request's.
type NoteText = Text where not unicode.trim(it).is_empty(), "can't be blank"

data NewNote is Json { text: NoteText }

// Returns none unless a request could add this note.
pub fn text_of(text: Str) -> Text? {
  new = NewNote { text: try NoteText.of(text) }
  if json.encode(new).size <= inputs.max_body { new.text } else { none }
}

data Note is Json, Row {
  id: Id<Notes>,
  contact_id: Int,
  text: Text,
  added_by: Int,
  added_at: Moment,
}

fn add_note(member: Member, edit tx: Tx, id: Id<Contacts>, new: NewNote) -> Created<Note> {
  person = people.find(edit tx, member, id)
  added = tx.execute_one<Note>("""
    insert into {access.notes(member)} (contact_id, text, added_by, added_at)
    values ({person}, {new.text}, {member.account_id}, now()) returning *
    """)
  Created(row.required(added))
}

fn list_notes(member: Member, edit tx: Tx, id: Id<Contacts>, paging: Paging) -> Page<Note> {
  records = people.records_of(member, people.find(edit tx, member, id))
  notes: sql.Rows<Note> =
    "select note.* from {access.notes(member)} join {records} on contact.id = contact_id"
  tx.page<Note>(notes, "id desc", paging.page())
}
