// Anyone on the team can mark two contacts as different people, and then they can never be merged.
// A mark stays on the two contacts that it was made for, and so it keeps apart whoever they've been
// merged into since.
import error
import json { Json }
import sql { Row }
import server/db { Page, Tx }
import server/http
import server/row_ids { Id }
import server/verbs { Verbs }
import ./access { Contacts, Member }
import ./inputs { Paging }
import ./people

pub fn add_routes(edit router: http.Router<access.Bearer>) {
  router.change("PUT /contacts/:id/different-from/:other_id", mark_different)
  router.query("GET /contacts/:id/different-from", list_different)
}

fn mark_different(member: Member, edit tx: Tx, id: Id<Contacts>, other_id: Id<Contacts>) {
  if people.find(edit tx, member, id) == people.find(edit tx, member, other_id) {
    fail error.conflict("those are already one contact", code: "same_contact")
  }

  tx.execute("""
    insert into {access.marks(member)} (first_id, second_id, marked_by, marked_at)
    values ({min(id.value, other_id.value)}, {max(id.value, other_id.value)},
      {member.account_id}, now())
    on conflict (first_id, second_id) do nothing
    """)
}

// The two contacts, and their survivors as of now.
pub data Mark is Row { first_id: Int, second_id: Int, first_survivor: Int, second_survivor: Int }
pub data StoredMark is Row { mark: Mark, marked_by: Int, marked_at: Moment }

pub fn all_marks(member: Member) -> sql.Rows<StoredMark> {
  """
    select first_id, second_id, a.survivor_id as first_survivor, b.survivor_id as second_survivor,
      marked_by, marked_at
    from {access.marks(member)}
    join {access.contacts(member)} a on a.id = first_id
    join {access.contacts(member)} b on b.id = second_id
    """
}

data Other is Json, Row { contact_id: Int, marked_by: Int, marked_at: Moment }

// Several marks may lead to one person by now. This shows the earliest.
fn list_different(member: Member, edit tx: Tx, id: Id<Contacts>, paging: Paging) -> Page<Other> {
  person = people.find(edit tx, member, id)
  others: sql.Rows<Other> = """
    select distinct on (contact_id) * from (
      select second_survivor as contact_id, marked_by, marked_at
      from {all_marks(member)} m where first_survivor = {person}
      union all
      select first_survivor, marked_by, marked_at
      from {all_marks(member)} m where second_survivor = {person}) either_way
    order by contact_id, marked_at
    """
  tx.page<Other>(others, "contact_id", paging.page())
}

// ## Checking a merge by hand

// The database would refuse such a merge too, but it couldn't say which two people are in the way.
pub fn check_none_among(edit tx: Tx, member: Member, group: [Int]) {
  // It only lets a group through if the proved check found no mark in the way of the whole of it.
  claim if succeeds {
    any obstacle(checked, _) returned mark { mark is none and checked == Set.of(group) }
  }

  found = tx.all<Mark>("""
    select first_id, second_id, first_survivor, second_survivor
    from {all_marks(member)} m where first_survivor = any({group}) order by first_id, second_id
    """)
  if obstacle(Set.of(group), found) is some(mark) {
    fail error.conflict(
      "contacts {mark.first_id} and {mark.second_id} are marked as different people",
      code: "marked_different",
    )
  }
}

// Returns a mark that forbids merging these survivors into one, if there is one.
fn obstacle(group: Set<Int>, marks: [Mark]) -> Mark? {
  // A merge is only refused for a real mark, both of whose people are in the group.
  claim if result is some(mark) {
    marks.has(mark) and group.has(mark.first_survivor) and group.has(mark.second_survivor)
  }

  // If it's let through, everyone who was marked as different is still apart afterward.
  claim every kept: Int {
    if result is none and group.has(kept) {
      every mark in marks {
        if mark.first_survivor != mark.second_survivor {
          after_merge(mark.first_survivor, group, kept)
            != after_merge(mark.second_survivor, group, kept)
        }
      }
    }
  }

  marks.first_where(mark => group.has(mark.first_survivor) and group.has(mark.second_survivor))
}

spec fn after_merge(survivor: Int, group: Set<Int>, kept: Int) -> Int {
  if group.has(survivor) { kept } else { survivor }
}
