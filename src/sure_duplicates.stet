// A manager merges every group of sure duplicates at once. That takes three steps:
// 1. src/sure_groups finds the people whom sure pairs link, apart from groups with a mark inside.
// 2. src/clashes leaves out the groups in which two people's names clash.
// 3. src/merges saves the rest, as it does a merge by hand.
//
// The first two only see plain values, which the statements at the end of this file read for them.
import json { Json }
import sql { Row }
import server/db { Tx }
import server/http
import server/verbs { Verbs }
import ./access { Manager, Member }
import ./clashes { Name }
import ./marks { Mark }
import ./match_keys
import ./merges { Merge }
import ./sure_groups { SharedKey }

pub fn add_routes(edit router: http.Router<access.Bearer>) {
  // There's no way to merge just some of the sure duplicates, so the call has time for a great
  // many.
  router.with(http.Options { time_limit: 5m, cpu: 10s, memory: 1 << 30 }, group => {
    group.change("POST /duplicates/merge", merge_sure)
  })
}

data Mode is Json { preview: Bool }
data Report is Json { merges: List<Merge> }

fn merge_sure(manager: Manager, edit tx: Tx, sent: Mode) -> Report {
  claim never uses access.deals
  claim never uses access.notes
  claim never uses access.values except [read_shared_keys, read_names]

  // A preview saves nothing. Otherwise the reply is what was saved, in one go.
  claim if sent.preview { access.contacts_to_merge never called }
  claim merges.save.calls.size <= 1
  claim if succeeds and not sent.preview {
    any merges.save(_, _, saved) returned _ { saved == result.merges }
  }

  // Either way, the reply is the plan for the keys and marks that it read before saving anything,
  // less the groups that clash by the names of all their people.
  claim before read_shared_keys(_, _) { not merges.save called }
  claim before read_names(_, _, _) { not merges.save called }
  claim if succeeds {
    any read_shared_keys(_, _) returned found_keys {
      any read_marks(_, _) returned found_marks {
        any read_names(_, _, asked) returned found_names {
          planned = sure_groups.plan(sure_groups.people_of(found_keys, found_marks))
          asked == planned.flat_map(merge => merge.ids())
            and result.merges == clashes.keep_clear(planned, found_names)
        }
      }
    }
  }

  // The usual 3 s between statements may not be enough to group a whole book.
  tx.execute("set local idle_in_transaction_session_timeout = '15s'")
  keys = read_shared_keys(edit tx, manager.member)
  marked = read_marks(edit tx, manager.member)
  linked = sure_groups.plan(sure_groups.people_of(keys, marked))
  names = read_names(edit tx, manager.member, linked.flat_map(merge => merge.ids()))
  clear = clashes.keep_clear(linked, names)
  if not sent.preview { merges.save(edit tx, manager, clear) }
  Report { merges: clear }
}

// ## Reading the book

// Returns each name and email that several people have. A sure pair has to be one that's
// suggested, so this goes by the same keys as `suggestions.pairs`.
fn read_shared_keys(edit tx: Tx, member: Member) -> List<SharedKey> {
  tx.all<SharedKey>("""
    select field = 'name' as is_name, array_agg(survivor_id) as owners
    from {access.values(member)} join {access.contacts(member)} on contact.id = contact_id
    where field in ('name', 'email') and match_key is not null
    group by field, match_key having min(survivor_id) < max(survivor_id)
    """)
}

fn read_marks(edit tx: Tx, member: Member) -> List<Mark> {
  tx.all<Mark>(
    "select first_id, second_id, first_survivor, second_survivor from {marks.all_marks(member)} m"
  )
}

data PersonsName is Row { survivor_id: Int, match_key: Text, text: Text }

// Leaves out a name with no key, which matches no other.
fn read_names(edit tx: Tx, member: Member, persons: [Int]) -> List<Name> {
  rows = tx.all<PersonsName>("""
    select distinct survivor_id, match_key, coalesce(text, '') as text
    from {access.values(member)} join {access.contacts(member)} on contact.id = contact_id
    where field = 'name' and match_key is not null and survivor_id = any({persons})
    """)
  rows.map(row => Name {
    survivor_id: row.survivor_id,
    match_key: row.match_key,
    style: match_keys.style_of(row.text),
  })
}
