// A manager merges a group of contacts into one of them. src/sure_duplicates saves its merges in
// the same way.
//
// A merge only points the duplicates at the survivor. Whatever was added to a contact stays on its
// row, and a person's page draws on all of their rows. So there's nothing for a merge to lose, even
// if a rep is adding to a duplicate at that moment.
import error
import json { Json }
import sql
import server/db { Tx }
import server/http
import server/row_ids { Id }
import server/verbs { Verbs }
import ./access { Contacts, Manager, Member }
import ./contacts { Changed, ContactPage }
import ./marks
import ./people

pub data Merge { survivor_id: Int, duplicate_ids: List<Int> }

pub fn Merge.ids(self) -> List<Int> { [@survivor_id] + @duplicate_ids }

pub spec fn Merge.has(self, id: Int) -> Bool { @survivor_id == id or @duplicate_ids.has(id) }

pub fn add_routes(edit router: http.Router<access.Bearer>) {
  router.with(people.reads_cards, group => {
    group.change_then("POST /contacts/:id/merge", merge, survivors_page)
  })
}

data Duplicates is Json { duplicate_ids: List<Int> }

fn merge(manager: Manager, edit tx: Tx, id: Id<Contacts>, sent: Duplicates) -> Changed {
  // A merge can't add, move or drop a deal, a note or a value, since it never reaches their tables.
  claim never uses access.deals
  claim never uses access.notes
  claim never uses access.values

  // It's only saved once the whole group, survivor included, has passed both checks.
  claim before access.contacts_to_merge(_, _) {
    any check_current(_, _, ids) returned _ { ids == [id.value] + sent.duplicate_ids }
      and any marks.check_none_among(_, _, ids) returned _ {
        ids == [id.value] + sent.duplicate_ids
      }
  }

  // It only asks to write to the duplicates' rows, so the survivor keeps its own opt-out.
  claim before access.contacts_to_merge(_, duplicates) {
    duplicates == sent.duplicate_ids and not duplicates.has(id.value)
  }

  error.check(not sent.duplicate_ids.is_empty(), "name at least one duplicate")
  error.check(not sent.duplicate_ids.has(id.value), "a contact can't be its own duplicate")
  member = manager.member
  group = [id.value] + sent.duplicate_ids
  check_current(edit tx, member, group)
  marks.check_none_among(edit tx, member, group)

  save(edit tx, manager, [Merge { survivor_id: id.value, duplicate_ids: sent.duplicate_ids }])
  contacts.changed(id)
}

// A change's reply has to take the same kind of caller as the change did.
fn survivors_page(manager: Manager, edit tx: Tx, id: Id<Contacts>) -> ContactPage? {
  contacts.show_page(manager.member, edit tx, id)
}

// The caller has to have checked the merges. Postgres prepares the table's rules again for each
// statement, so this sends only one, however many merges there are.
pub fn save(edit tx: Tx, manager: Manager, merges: [Merge]) {
  duplicates = merges.flat_map(one => copy one.duplicate_ids)

  // So each row has to look up its own new survivor. Postgres finds a key in a jsonb object by
  // binary search, where it would go through an array for every row. The ids are text because a Map
  // with any other keys isn't written as an object.
  var survivors = Map<Text, Int>()
  for one in merges {
    for id in one.duplicate_ids { survivors["{id}"] = one.survivor_id }
  }

  tx.execute("""
    update {access.contacts_to_merge(manager, duplicates)}
    set merged_into = ({json.AsText(survivors)}::jsonb -> survivor_id::text)::bigint,
      merged_at = coalesce(merged_at, now()),
      merged_by = coalesce(merged_by, {manager.member.account_id})
    """)
}

data Standing is sql.Row { id: Int, survivor_id: Int }

// Other routes follow a merged contact to its survivor. Here that could merge someone whom the
// manager never looked at, and a merge can't be undone.
fn check_current(edit tx: Tx, member: Member, ids: [Int]) {
  rows =
    tx.all<Standing>("select id, survivor_id from {access.contacts(member)} where id = any({ids})")
  survivors = Map.of(rows, row => (row.id, row.survivor_id))
  for id in ids {
    survivor = survivors.get(id) else fail error.not_found("there's no contact {id}")
    if survivor != id {
      fail error.conflict("contact {id} has been merged into {survivor}", code: "already_merged")
    }
  }
}
