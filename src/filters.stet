// The library passes over a query name that it doesn't know, and reads an empty value as none.
// Either would quietly answer another question, such as what's owed for every round.
import error
import format
import url
import server/http

const names_in<Filter: http.Query>: List<Str> = format.names_of<Filter, http.InQuery>()

// Refuses a name that isn't one of the Filter's fields, and a field that has no value. Paging is
// left to the library.
pub fn check<Filter: http.Query>(request: http.Request, has_pages: Bool) {
  query = request.target().cut('?').1 else return
  for url.Param { name, value } in url.parse_query(query) {
    if has_pages and name is "after" | "limit" { continue }
    if not names_in<Filter>.has(name) { fail refusal(name, "isn't one of this route's filters") }
    if value.is_empty() { fail refusal(name, "can't be empty") }
  }
}

fn refusal(name: Str, reason: error.Sentence) -> error.Error {
  error.with_field(error.bad_request(reason), name)
}
