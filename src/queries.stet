// Reads a route's query. The library would ignore a name that the route doesn't have, and so answer
// a mistyped question as if it were another.
import format
import url
import server/http { Later, Request }
import ./refusals

const names<T: http.Query>: List<Text> = format.names_of<T, http.InQuery>().map(name => copy name)

// An unknown name is refused first, since it may be why another is missing.
pub fn read<T: http.Query + http.Input + Owned>(request: Request, query: Later<T>) -> T {
  for param in url.parse_query(request.target().cut('?').1 else "") {
    if not names<T>.has(param.name) {
      fail refusals.bad_field(param.name, "isn't a name that this route takes")
    }
  }

  query.read()
}
