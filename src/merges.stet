// A manager merges a group of contacts into one of them, or every group of sure duplicates at once.
//
// A merge only points the duplicates at the survivor. Whatever was added to a contact stays on its
// row, and a person's page draws on all of their rows. So there's nothing for a merge to lose, even
// if a rep is adding to a duplicate at that moment.
import error
import json { Json }
import sql
import server/db { Tx }
import server/http
import server/row_ids { Id }
import server/verbs { Verbs }
import ./access { Contacts, Manager, Member }
import ./clashes
import ./contacts { Changed }
import ./differences
import ./people
import ./suggestions
import ./sure_groups { Merge }

pub fn add_routes(edit router: http.Router<access.Bearer>) {
  router.with(people.reads_cards, group => {
    group.change_then("POST /contacts/:id/merge", merge, contacts.page_for_manager)
  })

  // There's no way to merge just some of the sure duplicates, so the call has time for a great
  // many.
  router.with(http.Options { time_limit: 5m, cpu: 10s, memory: 1 << 30 }, group => {
    group.change("POST /duplicates/merge", merge_sure)
  })
}

data Duplicates is Json { duplicate_ids: List<Int> }

fn merge(manager: Manager, edit tx: Tx, id: Id<Contacts>, sent: Duplicates) -> Changed {
  // A merge can't add, move or drop a deal, a note or a value, since it never reaches their tables.
  claim never uses access.deals
  claim never uses access.notes
  claim never uses access.values

  // It's only saved once the whole group, survivor included, has passed both checks.
  claim before access.contacts_to_merge(_, _) {
    any check_current(_, _, ids) returned _ { ids == [id.value] + sent.duplicate_ids }
      and any differences.check_none_among(_, _, ids) returned _ {
        ids == [id.value] + sent.duplicate_ids
      }
  }

  // It only asks to write to the duplicates' rows, so the survivor keeps its own opt-out.
  claim before access.contacts_to_merge(_, duplicates) {
    duplicates == sent.duplicate_ids and not duplicates.has(id.value)
  }

  error.check(not sent.duplicate_ids.is_empty(), "name at least one duplicate")
  error.check(not sent.duplicate_ids.has(id.value), "a contact can't be its own duplicate")
  member = manager.member
  group = [id.value] + sent.duplicate_ids
  check_current(edit tx, member, group)
  differences.check_none_among(edit tx, member, group)

  save(edit tx, manager, [Merge { survivor_id: id.value, duplicate_ids: sent.duplicate_ids }])
  contacts.changed(id)
}

data Mode is Json { preview: Bool }
data Report is Json { merges: List<Merge> }

fn merge_sure(manager: Manager, edit tx: Tx, sent: Mode) -> Report {
  claim never uses access.deals
  claim never uses access.notes
  claim never uses access.values except [suggestions.shared_keys, people.names_of]

  // A preview saves nothing. Otherwise the reply is what was saved, in one go.
  claim if sent.preview { access.contacts_to_merge never called }
  claim save.calls.size <= 1
  claim if succeeds and not sent.preview {
    any save(_, _, saved) returned _ { saved == result.merges }
  }

  // Either way, the reply is the plan for the keys and marks that it read before saving anything,
  // less the groups that clash by the names of all their people.
  claim before suggestions.shared_keys(_, _) { not save called }
  claim before people.names_of(_, _, _) { not save called }
  claim if succeeds {
    any suggestions.shared_keys(_, _) returned found_keys {
      any differences.read_marks(_, _) returned found_marks {
        any people.names_of(_, _, asked) returned found_names {
          planned = sure_groups.plan(sure_groups.people_of(found_keys, found_marks))
          asked == planned.flat_map(merge => merge.ids())
            and result.merges == clashes.keep_clear(planned, found_names)
        }
      }
    }
  }

  // The usual 3 s between statements may not be enough to group a whole book.
  tx.execute("set local idle_in_transaction_session_timeout = '15s'")
  keys = suggestions.shared_keys(edit tx, manager.member)
  marks = differences.read_marks(edit tx, manager.member)
  linked = sure_groups.plan(sure_groups.people_of(keys, marks))
  names = people.names_of(edit tx, manager.member, linked.flat_map(merge => merge.ids()))
  merges = clashes.keep_clear(linked, names)
  if not sent.preview { save(edit tx, manager, merges) }
  Report { merges }
}

// Postgres prepares the table's rules again for each statement, so this sends only one.
fn save(edit tx: Tx, manager: Manager, merges: [Merge]) {
  duplicates = merges.flat_map(one => copy one.duplicate_ids)
  var survivors = Map<Text, Int>()
  for one in merges {
    for id in one.duplicate_ids { survivors["{id}"] = one.survivor_id }
  }

  tx.execute("""
    update {access.contacts_to_merge(manager, duplicates)}
    set merged_into = ({json.AsText(survivors)}::jsonb -> survivor_id::text)::bigint,
      merged_at = coalesce(merged_at, now()),
      merged_by = coalesce(merged_by, {manager.member.account_id})
    """)
}

data Standing is sql.Row { id: Int, survivor_id: Int }

// Other routes follow a merged contact to its survivor. Here that could merge someone whom the
// manager never looked at, and a merge can't be undone.
fn check_current(edit tx: Tx, member: Member, ids: [Int]) {
  rows =
    tx.all<Standing>("select id, survivor_id from {access.contacts(member)} where id = any({ids})")
  survivors = Map.of(rows, row => (row.id, row.survivor_id))
  for id in ids {
    survivor = survivors.get(id) else fail error.not_found("there's no contact {id}")
    if survivor != id {
      fail error.conflict("contact {id} has been merged into {survivor}", code: "already_merged")
    }
  }
}
