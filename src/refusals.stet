// Turns a failure into its response. A refusal that names something has the name as a value of its
// sentence, since an error's own message is logged and can't hold what a caller wrote.
import error
import json
import server/http

pub fn respond(request: http.Request, failure: error.Error) -> http.Response {
  (sentence, values) = failure.sentence() else return http.json_errors(request, failure)
  body = json.object().put("error", fill_in(sentence, values)).put("code", failure.client_code())
  http.json(failure.status, body.finish())
}

// It makes one pass, so a name that has braces in it is left as it is.
fn fill_in(sentence: Str, values: [(Text, Text)]) -> Text {
  var filled = ""
  for part in sentence.split('}') {
    (words, key) = part.cut('{')
    filled.add(words)
    for (name, value) in values {
      if key is some(wanted) and wanted == name { filled.add(value) }
    }
  }

  filled
}

expect fill_in(`From {a} to {b}.`, [("a", `{b}`), ("b", "x")]) == `From {b} to x.`

// The sentence has a `{step}`.
pub fn about_step(take failure: error.Error, sentence: Literal, step: Str) -> error.Error {
  error.with_sentence(failure, sentence, [("step", step)])
}

// The sentence has a `{step}`, and the `{place}` that it sends to.
pub fn about_arrow(
  take failure: error.Error,
  sentence: Literal,
  step: Str,
  place: Str,
) -> error.Error {
  error.with_sentence(failure, sentence, [("step", step), ("place", place)])
}

// The sentence has `{names}`, where they're listed.
pub fn about_names(take failure: error.Error, sentence: Literal, names: [Text]) -> error.Error {
  error.with_sentence(failure, sentence, [("names", names.join(", "))])
}

pub fn unknown_step(name: Str) -> error.Error {
  about_step(error.new(422, code: "unknown_step"), `The route has no step called {step}.`, name)
}
