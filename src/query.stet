// The server library ignores a name in a query that no input reads. For an estimate, that would
// turn a misspelt confidence into too few blanks.
import error
import url
import server/http
import ./refusals

// Call it before reading the query, so that a misspelt name isn't just reported as a missing one.
pub fn refuse_other_names(request: http.Request, taken: [Str]) {
  (_, sent) = request.target().cut('?')
  names = Set.of(url.parse_query(sent else "").map(pair => pair.name))
  others = names.keys().filter(name => not taken.has(name))
  if not others.is_empty() {
    fail refusals.about_names(
      error.new(400, code: "unknown_name"),
      `This request doesn't take these names in its query: {names}.`,
      others,
    )
  }
}
