// How a route refuses what it was sent.
import error

// A 400 that names the field of a body, a path or a query that's at fault.
pub fn bad_field(field: Str, reason: error.Sentence) -> error.Error {
  error.with_field(error.bad_request(reason), field)
}
