// Refuses a name in the query string that the route doesn't read. The library ignores those, so
// `GET /contacts?optedout=false` would list everyone, including those who asked for no mail.
import error
import format
import url
import server/http
import ./access { Bearer }
import ./companies
import ./contact_list
import ./deals
import ./imports
import ./inputs { Paging }
import ./suggestions

fn names<T: http.Query>() -> List<Text> {
  format.names_of<T, http.InQuery>().map(name => copy name)
}

// A route that isn't here takes no query, so a filter that's forgotten is refused and not ignored.
const names_by_route: Map<Text, List<Text>> = Map.of_pairs([
  ("GET /accounts", names<Paging>()),
  ("GET /companies", names<companies.Filter>() + names<Paging>()),
  ("GET /contacts", names<contact_list.Filter>() + names<Paging>()),
  ("GET /contacts/:id/values", names<Paging>()),
  ("GET /contacts/:id/notes", names<Paging>()),
  ("GET /contacts/:id/duplicates", names<Paging>()),
  ("GET /contacts/:id/different-from", names<Paging>()),
  ("GET /deals", names<deals.Filter>() + names<Paging>()),
  ("GET /duplicates", names<suggestions.Filter>() + names<suggestions.PairPaging>()),
  ("POST /imports", names<imports.Query>()),
])

fn check_query(request: http.Request, pattern: Str) {
  query = request.target().cut('?').1 else return
  method = if request.method == "HEAD" { "GET" } else { request.method }
  known = names_by_route.get("{method} {pattern}") else []
  for param in url.parse_query(query) {
    _ = error.check_field(param.name, known.find(param.name), "isn't a parameter of this route")
  }
}

pub data KnownNamesOnly {}

pub KnownNamesOnly is http.Order<Bearer> {
  fn answer(
    self,
    edit arrived: http.Arrived<Bearer>,
    steps: http.OrderSteps<Bearer>,
  ) -> http.Response {
    arrived.require_path()
    route = arrived.require_route()
    arrived.require_caller()
    check_query(arrived.request(), arrived.pattern(route))
    arrived.run(steps, route)
  }
}
