// Names in a query that its request doesn't take.
import keys
import server/scenarios
import ../main { with_server }
import ../samples { start_scissors }
import ../workshop { estimate_of, manager, route_estimate }

with scenarios
with Keys, keys.KeyChecks = workshop.fake_keys()

// The names that a request was refused for having in its query.
fn not_taken(path: Str) -> Text {
  refused = manager().get(path)
  expect refused.status() == 400 and refused.text_at("code") == "unknown_name"
  refused.text_at("error")
    .trim_prefix("This request doesn't take these names in its query: ")
    .trim_suffix(".")
}

test "a misspelt or misplaced name in a query is refused" {
  with_server(() => {
    _ = start_scissors()
    expect not_taken("/routes/1/estimate?quantity=675&confidnce=0.95") == "confidnce"
    expect not_taken("/routes/1/estimate?quantity=675&Confidence=0.95") == "Confidence"
    expect not_taken("/orders/1/estimate?quantity=5") == "quantity"
    expect not_taken("/shortfalls?confidence=0.95") == "confidence"

    expect route_estimate(1, 675, "0.95").int_at("blanks_to_start") == 842
    expect manager().get("/shortfalls?limit=1&after=").status() == 200
  })
}

test "each unknown name is given once, even if it has no value or leaves a needed one out" {
  with_server(() => {
    _ = start_scissors()
    expect not_taken("/routes/1/estimate?quantty=675") == "quantty"
    expect not_taken("/orders/1/estimate?sure&confidence=95&id=1&sure=1") == "sure, id"
    expect not_taken("/orders/1/estimate??confidence=0.95") == "?confidence"
    expect not_taken("/shortfalls?%ff=1") == "\u{fffd}"

    // A name that isn't refused is read, however it's escaped.
    escaped = manager().get("/routes/1/estimate?&quantity=675&confid%65nce=0.95&")
    expect escaped.int_at("blanks_to_start") == 842
    expect manager().get("/routes/1/estimate?quantity=675;confidence=0.95").status() == 400
  })
}

test "an unknown name is refused before the order is looked for" {
  with_server(() => {
    expect estimate_of(1).status() == 404
    expect not_taken("/orders/1/estimate?sure=1") == "sure"
  })
}

test "other requests ignore an unknown name" {
  with_server(() => {
    _ = start_scissors()
    for path in ["/orders", "/routes/1/rates", "/benches"] {
      shown = manager().get("{path}?sure=1")
      expect shown.status() == 200 and shown.body == manager().get(path).body
    }
  })
}

type Asking = for_route | for_order | for_shortfalls
type QueryName = quantity | confidence | limit | after | other(Text)

test "an estimate or the shortfalls are given just when every name in the query is taken" (
  asking: Asking,
  added: QueryName,
  is_first: Bool,
) {
  (path, usual, taken): (Str, Str, List<Str>) = match asking {
    :for_route => ("/routes/1/estimate", "quantity=5", ["quantity", "confidence"])
    :for_order => ("/orders/1/estimate", "", ["confidence"])
    :for_shortfalls => ("/shortfalls", "", ["limit", "after"])
  }

  name: Text = match added {
    :quantity => "quantity"
    :confidence => "confidence"
    :limit => "limit"
    :after => "after"
    :other(text) => text
  }

  value = if name == "confidence" { "0.95" } else if name == "after" { "" } else { "5" }
  pair = "{name.percent_encode()}={value}"
  query = if pair == usual { pair } else if is_first { "{pair}&{usual}" } else { "{usual}&{pair}" }
  with_server(() => {
    _ = start_scissors()
    if taken.has(name) {
      expect manager().get("{path}?{query}").status() == 200
    } else {
      expect not_taken("{path}?{query}") == name
    }
  })
}
