// Anyone on the team can mark two contacts as different people, and then they can never be merged.
import error
import json { Json }
import sql { Row }
import server/db { Page, Tx }
import server/http
import server/row_ids { Id }
import server/verbs { Verbs }
import ./access { Contacts, Member }
import ./inputs { Paging }
import ./marks { Mark }
import ./people

pub fn add_routes(edit router: http.Router<access.Bearer>) {
  router.change("PUT /contacts/:id/different-from/:other_id", mark_different)
  router.query("GET /contacts/:id/different-from", list_different)
}

fn mark_different(member: Member, edit tx: Tx, id: Id<Contacts>, other_id: Id<Contacts>) {
  if people.find(edit tx, member, id) == people.find(edit tx, member, other_id) {
    fail error.conflict("those are already one contact", code: "same_contact")
  }

  tx.execute("""
    insert into {access.differences(member)} (first_id, second_id, marked_by, marked_at)
    values ({min(id.value, other_id.value)}, {max(id.value, other_id.value)},
      {member.account_id}, now())
    on conflict (first_id, second_id) do nothing
    """)
}

// A mark, with the survivors of its two contacts.
pub data StoredMark is Row { mark: Mark, marked_by: Int, marked_at: Moment }

pub fn all_marks(member: Member) -> sql.Rows<StoredMark> {
  """
    select first_id, second_id, a.survivor_id as first_survivor, b.survivor_id as second_survivor,
      marked_by, marked_at
    from {access.differences(member)}
    join {access.contacts(member)} a on a.id = first_id
    join {access.contacts(member)} b on b.id = second_id
    """
}

data Other is Json, Row { contact_id: Int, marked_by: Int, marked_at: Moment }

// Several marks may lead to one person by now. This shows the earliest.
fn list_different(member: Member, edit tx: Tx, id: Id<Contacts>, paging: Paging) -> Page<Other> {
  person = people.find(edit tx, member, id)
  others: sql.Rows<Other> = """
    select distinct on (contact_id) * from (
      select second_survivor as contact_id, marked_by, marked_at
      from {all_marks(member)} m where first_survivor = {person}
      union all
      select first_survivor, marked_by, marked_at
      from {all_marks(member)} m where second_survivor = {person}) either_way
    order by contact_id, marked_at
    """
  tx.page<Other>(others, "contact_id", paging.page())
}

// The database would refuse such a merge too, but it couldn't say which two people are in the way.
pub fn check_none_among(edit tx: Tx, member: Member, group: [Int]) {
  // It only lets a group through if the proved check found no mark in the way of the whole of it.
  claim if succeeds {
    any marks.obstacle(checked, _) returned mark { mark is none and checked == Set.of(group) }
  }

  found = tx.all<Mark>("""
    select first_id, second_id, first_survivor, second_survivor
    from {all_marks(member)} m where first_survivor = any({group}) order by first_id, second_id
    """)
  if marks.obstacle(Set.of(group), found) is some(mark) {
    fail error.conflict(
      "contacts {mark.first_id} and {mark.second_id} are marked as different people",
      code: "marked_different",
    )
  }
}
