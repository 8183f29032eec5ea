// Suggests likely duplicates: two people who share a normalized email, phone or name, and who
// haven't been marked as different. Every value counts, even one that no longer shows on the page,
// since an old address still says who someone is.
import error
import json { Json }
import sql { Row }
import server/db { Page, Tx }
import server/http
import server/row_ids { Id }
import server/verbs { Verbs }
import ./access { Contacts, Member }
import ./inputs { Paging }
import ./marks
import ./people
import ./values { Field }

pub fn add_routes(edit router: http.Router<access.Bearer>) {
  router.read("GET /duplicates", list_pairs)
  router.query("GET /contacts/:id/duplicates", list_for_contact)
}

// The fields that have a match key.
pub type Compared = name | email | phone
pub Compared is Row

// An email scores 4, a phone 2 and a name 1. An email is usually one person's, while colleagues
// share phones and strangers share names.
data Pair is Json, Row { contact_id: Int, other_id: Int, matches: List<Field>, score: Int }

// Has each pair both ways around. The lateral join lets a page stop once it's full, without working
// out every pair in the book.
fn pairs(member: Member, compared: [Compared]) -> sql.Rows<Pair> {
  (contacts, values) = (access.contacts(member), access.values(member))
  marked = marks.all_marks(member)
  """
    select person.id as contact_id, other_id, matches, score
    from {contacts} person, lateral (
      select other_id, array_agg(field order by field) as matches,
        sum(case field when 'email' then 4 when 'phone' then 2 else 1 end) as score
      from (
        select distinct other.survivor_id as other_id, own.field
        from (
          select distinct field, match_key
          from {contacts} c join {values} v on v.contact_id = c.id
          where c.survivor_id = person.id and match_key is not null
            and field = any({compared})) own
        join {values} theirs on theirs.field = own.field and theirs.match_key = own.match_key
        join {contacts} other on other.id = theirs.contact_id
        where other.survivor_id <> person.id) shared
      where other_id not in (
        select second_survivor from {marked} m where first_survivor = person.id
        union all
        select first_survivor from {marked} m where second_survivor = person.id)
      group by other_id) matched
    where person.merged_into is null
    """
}

// `?field=email&field=phone` compares only those. A filter on the score would be far slower, since
// it would have to work out every pair who share a switchboard, only to drop them.
pub data Filter is http.Query { field: List<Compared> = [] }

// This list does its own paging. The library's compares both ids at once, so Postgres would work
// out all the earlier pairs again for each page.
type PageSize = Int where 1 <= it <= 100
pub data PairPaging is http.Query { after: Text = "", limit: PageSize = 100 }

// Reads a page's `next`, which is its last pair's two ids.
fn last_pair(cursor: Str) -> (Int, Int)? {
  if cursor.is_empty() { return (0, 0) }
  (first, second) = cursor.cut('.')
  (try first.to_int(), try (try second).to_int())
}

fn list_pairs(member: Member, filter: Filter, paging: PairPaging) -> Page<Pair> {
  compared = if filter.field.is_empty() { Compared.all[..] } else { filter.field[..] }
  (first, second) = error.check_field("after", last_pair(paging.after), "isn't a page's `next`")
  statement: sql.Statement<Pair> = """
    select * from {pairs(member, compared)} pair
    where contact_id < other_id
      and contact_id >= {first} and (contact_id, other_id) > ({first}, {second})
    order by contact_id, other_id limit {paging.limit + 1}
    """

  // This may look through the whole book. `each_batch` makes it a long read, and those only get a
  // quarter of the connections.
  var items = List<Pair>()
  db.each_batch<Pair>(statement, batch => items.append(batch))
  if items.size <= paging.limit { return Page { items, next: none } }

  items.truncate(paging.limit)
  last = items[paging.limit - 1]
  next = "{last.contact_id}.{last.other_id}"
  Page { items, next }
}

fn list_for_contact(member: Member, edit tx: Tx, id: Id<Contacts>, paging: Paging) -> Page<Pair> {
  rows = pairs(member, Compared.all).where("contact_id = {people.find(edit tx, member, id)}")
  tx.page<Pair>(rows, "score desc, other_id desc", paging.page())
}
