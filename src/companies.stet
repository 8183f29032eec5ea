// The companies that contacts work for, and that deals are made with.
import error
import json { Json }
import sql { Row }
import server/db { Page, Tx }
import server/http { Created }
import server/row
import server/row_ids { Id }
import server/verbs { Verbs }
import ./access { Companies, Member }
import ./inputs { Line, Paging }
import ./search

pub fn add_routes(edit router: http.Router<access.Bearer>) {
  router.change("POST /companies", add_company)
  router.read("GET /companies", list_companies)
  router.query("GET /companies/:id", show_company)
}

data NewCompany is Json { name: Line }
data Company is Json, Row { id: Id<Companies>, name: Text }

fn add_company(member: Member, edit tx: Tx, new: NewCompany) -> Created<Company> {
  Created(
    row.required(
      tx.execute_one<Company>(
        "insert into {access.companies(member)} (name) values ({new.name}) returning *"
      )
    )
  )
}

pub data Filter is http.Query { search: Line? = none }

fn list_companies(member: Member, filter: Filter, paging: Paging) -> Page<Company> {
  var rows = access.companies(member)
  if filter.search is some(part) { rows = rows.where("name ~ {search.pattern(part)}") }

  db.page<Company>(rows, "id", paging.page())
}

fn show_company(member: Member, edit tx: Tx, id: Id<Companies>) -> Company {
  error.found(tx.find<Company>(access.companies(member), id))
}

// Refuses a request whose `company_id` names no company.
pub fn check_exists(edit tx: Tx, member: Member, id: Id<Companies>) {
  found = tx.find<Company>(access.companies(member), id)
  _ = error.check_field("company_id", found, "isn't a company's id")
}
