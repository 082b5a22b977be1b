// The library skips a parameter that a route doesn't take. A misspelled one would then get every
// row, in a reply that looks like what was asked for.
import error
import url
import server/http { Request }

// Fails with a 400 that names the first parameter that isn't one of these. Take the query as an
// `http.Later` and read it afterward, or a bad value would be reported in place of that.
pub fn allow_only(request: Request, names: [Str]) {
  query = request.target().cut('?').1 else return
  for parameter in url.parse_query(query) {
    if not names.has(parameter.name) {
      fail error.with_field(error.bad_request("isn't a parameter of this route"), parameter.name)
    }
  }
}
