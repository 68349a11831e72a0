// These tests run the real server beside an empty database, on a simulated network and clock.
import json
import sql
import tasks
import server/access_test { Customer }
import server/db { Schema }
import server/request_search
import server/scenarios { Reply, TestClient, anonymous, set_peer, wait }
import server/test_db
import ./ledger { Action, Ledger }
import ./route { Share }
import ./samples {
  break_the_wheels, forge_at, scissors, start_scissors, start_sure_scissors, unrated,
}
import ./workshop {
  add_account, add_order, blanks_for, blanks_for_675, clear_confidence, correct, counts, draw,
  drawing, estimate_of, figures, inspect, manager, order_ids, redraw, route_estimate,
  set_confidence, short_orders, start_blanks, try_to_draw, try_to_order, void,
}

with scenarios
with Keys, KeyChecks = workshop.fake_keys()

pub fn with_server(scene: fn()) { test_db.run(main, database.Migrations.steps, scene) }

// The rows are put in before the server starts. To test an upgrade, give just the migrations that
// the earlier build had.
pub fn with_saved_rows(rows: Sql, migrations: [db.Step] = database.Migrations.steps, scene: fn()) {
  test_db.run(main, migrations, inserts: [rows], scene)
}

// ## Estimates

test "a route gives an estimate for any quantity" {
  with_server(() => {
    route_id = draw("Scissors", scissors)
    made = route_estimate(route_id, 675, by: add_account("Asma"))
    expect made.text_at("status") == "estimated" and made.int_at("blanks_to_start") == 820
    expect made.json_at("benches.0") == `{"bench":"wheels","waiting":0,"visits":1900.00}`
    expect route_estimate(route_id, 0).status() == 400
    expect route_estimate(route_id + 1, 5).status() == 404
  })
}

test "an order that had enough needs more blanks after a bad batch" {
  with_server(() => {
    order = add_order("PO-1", draw("Scissors", scissors), 675, blanks: 820)
    expect estimate_of(order).json_at("is_enough") == "true"

    // Grinding now passes half. So 5 in 12 finish from there, and 5 in 6 from hardening.
    _ = inspect(manager(), order, "grind", `{"harden":410,"scrap":410}`)
    made = estimate_of(order)
    expect made.json_at("is_enough") == "false" and made.json_at("expected_finished") == "341.66"
    expect made.int_at("blanks_to_start") == 800
    expect made.json_at("steps.1")
      == `{"step":"harden","bench":"furnace","inspected":0,"waiting":410,"visits":900.00}`
  })
}

test "an estimate is withheld until every reachable step has history" {
  with_server(() => {
    order = add_order("PO-1", draw("Probe", unrated), 10, blanks: 4)
    expect estimate_of(order).body
      == `{"status":"withheld","reason":"no_rate","steps":["grind","pack"]}`

    _ = inspect(manager(), order, "grind", `{"pack":4}`)
    expect estimate_of(order).json_at("steps") == `["pack"]`

    _ = inspect(manager(), order, "pack", `{"finished":1,"scrap":1}`)
    expect blanks_for(order) == 16
  })
}

// ## Chances

test "the blanks that are enough on average fill an order about half the time" {
  with_server(() => {
    route_id = draw("Scissors", scissors)
    made = route_estimate(route_id, 675)
    expect figures(made) == "820 0.0000 0.5221" and made.json_at("expected_surplus") == "0.00"
    expect not made.contains("confidence")
    expect figures(route_estimate(route_id, 20)) == "25 0.0000 0.7270"
  })
}

test "an order is only certain once it can't fall short, however many blanks it has started" {
  with_server(() => {
    route_id = draw("Forge", forge_at(0.9))
    (thirty, billion) =
      (add_order("A", route_id, 1, 30), add_order("B", route_id, 1, 1_000_000_000))
    expect figures(estimate_of(thirty)) == "0 0.9999 0.9999"
    expect figures(estimate_of(billion)) == "0 0.9999 0.9999"

    _ = inspect(manager(), thirty, "forge", `{"finished":1}`)
    expect figures(estimate_of(thirty)) == "0 1.0000 1.0000"
  })
}

test "an order for over 100,000 has a surplus, and no chances" {
  with_server(() => {
    route_id = draw("Scissors", scissors)
    made = route_estimate(route_id, 100_001)
    expect made.int_at("blanks_to_start") == 121_483 and made.json_at("expected_surplus") == "0.25"
    expect not made.contains("chance")
    expect route_estimate(route_id, 100_000).json_at("chance_now") == "0.0000"
  })
}

// ## Confidence

test "a confidence adds blanks, and their visits" {
  with_server(() => {
    (asma, route_id) = (add_account("Asma"), draw("Scissors", scissors))
    made = route_estimate(route_id, 675, "0.95", by: asma)
    expect figures(made) == "842 0.0000 0.9519" and made.json_at("expected_surplus") == "18.10"
    expect made.json_at("confidence") == "0.9500"
    expect made.json_at("benches.0") == `{"bench":"wheels","waiting":0,"visits":1950.98}`
    expect figures(route_estimate(route_id, 20, "0.95", by: asma)) == "28 0.0000 0.9533"
    expect figures(route_estimate(route_id, 100_000, "0.95", by: asma)) == "121748 0.0000 0.9505"
  })
}

test "a small order has true chances, and an exact tie reaches its confidence" {
  cases: List<(Share, Int, Text, Text)> = [
    (0.9, 1, "0.9", "2 0.0000 0.9900"),  // One blank reaches 0.9, and isn't enough on average.
    (0.9, 1, "0.99", "2 0.0000 0.9900"),
    (0.9, 1, "0.9901", "3 0.0000 0.9990"),
    (0.9, 1, "0.9999", "4 0.0000 0.9999"),
    (0.1, 1, "0.5", "10 0.0000 0.6513"),
    (0.0001, 1, "0.95", "29956 0.0000 0.9500"),
    (1, 10, "0.9999", "10 0.0000 1.0000"),
  ]

  with_server(() => {
    for n, (rate, quantity, confidence, wanted) in cases {
      route_id = draw("Forge {n}", forge_at(rate))
      expect figures(route_estimate(route_id, quantity, confidence)) == wanted
    }
  })
}

fn refused_confidences(quantity: Int) -> List<Text> {
  if quantity > 100_000 { return ["0.95"] }
  ["0.4999", "1", "95", "0.95001", "high", `"high"`, "-0.95", ""]
}

test "an estimate refuses a bad confidence, and any for over 100,000" {
  with_server(() => {
    route_id = draw("Scissors", scissors)
    (usual, large) = (add_order("A", route_id, 675), add_order("B", route_id, 100_001))
    for (order, quantity) in [(usual, 675), (large, 100_001)] {
      for confidence in refused_confidences(quantity) {
        expect route_estimate(route_id, quantity, confidence).status() == 400
        expect estimate_of(order, confidence).status() == 400
      }
    }
  })
}

test "an order isn't enough until it reaches its confidence" {
  with_server(() => {
    order = start_sure_scissors(820)
    made = estimate_of(order)
    expect figures(made) == "22 0.5221 0.9519" and made.json_at("confidence") == "0.9500"
    expect made.json_at("is_enough") == "false" and made.json_at("expected_finished") == "675.00"
    expect manager().get("/benches").json_at("benches.0.visits") == "1900.00"

    _ = start_blanks(order, 21)
    expect figures(estimate_of(order)) == "1 0.9444 0.9519"

    _ = start_blanks(order, 1)
    expect figures(estimate_of(order)) == "0 0.9519 0.9519"
    expect estimate_of(order).json_at("is_enough") == "true"
  })
}

test "an inspector can try another confidence, and can't save one" {
  with_server(() => {
    (order, asma) = (start_sure_scissors(842), add_account("Asma"))
    tried = estimate_of(order, "0.99", by: asma)
    expect figures(tried) == "10 0.9519 0.9910" and tried.json_at("confidence") == "0.9900"
    expect set_confidence(order, "0.99", by: asma).status() == 403
    expect clear_confidence(order, by: asma).status() == 403
    expect asma.get("/orders/{order}").json_at("confidence") == "0.9500"
    expect asma.get("/orders").json_at("items.0.confidence") == "0.9500"

    // A lower one overrides the order's too.
    _ = set_confidence(order, "0.9999")
    expect estimate_of(order, "0.5", by: asma).json_at("is_enough") == "true"
  })
}

test "an estimate is withheld if only more blanks could reach the confidence, and none can finish" {
  with_server(() => {
    order = break_the_wheels()
    before = estimate_of(order)
    expect figures(before) == "0 0.5534 0.5534" and before.json_at("is_enough") == "true"
    expect estimate_of(order, "0.5").json_at("is_enough") == "true"

    set = set_confidence(order, "0.95")
    expect set.status() == 200 and set.body == manager().get("/orders/{order}").body
    expect estimate_of(order).body == `{"status":"withheld","reason":"nothing_finishes","steps":[]}`

    cleared = clear_confidence(order)
    expect cleared.status() == 200 and cleared.body == manager().get("/orders/{order}").body
    expect not cleared.contains("confidence") and estimate_of(order).body == before.body
  })
}

test "a bad confidence, or any for over 100,000, isn't saved" {
  with_server(() => {
    route_id = draw("Scissors", scissors)
    (usual, large) = (add_order("A", route_id, 675), add_order("B", route_id, 100_001))
    rows = test_db.read_rows()
    for (order, quantity) in [(usual, 675), (large, 100_001)] {
      for confidence in refused_confidences(quantity) {
        expect try_to_order("C", route_id, quantity, confidence).status() == 400
        expect set_confidence(order, confidence).status() == 400
      }
    }

    expect set_confidence(usual, "null").status() == 400
    expect set_confidence(9, "0.95").status() == 404 and clear_confidence(9).status() == 404
    expect clear_confidence(large).status() == 200 and test_db.read_rows() == rows
    expect try_to_order("C", route_id, 100_000, "0.5").status() == 201
    expect try_to_order("D", route_id, 100_001, "null").status() == 201
  })
}

test "a late retry doesn't bring back an earlier confidence" {
  with_server(() => {
    order = start_sure_scissors(5)
    keyed = manager().with_header("idempotency-key", "the first change")
    first = set_confidence(order, "0.8", by: keyed)
    _ = set_confidence(order, "0.9")
    expect set_confidence(order, "0.8", by: keyed).body == first.body
    expect manager().get("/orders/{order}").json_at("confidence") == "0.9000"
  })
}

test "a confidence that's set while pieces are moving loses neither" {
  set_time_limit(5m)
  with_server(() => {
    order = start_sure_scissors(9)
    statuses = simulate(only: [], () => tasks.map_index(3, i => match i {
      0 => inspect(manager(), order, "grind", `{"scrap":2}`).status()
      1 => start_blanks(order, 1).status()
      else => set_confidence(order, "0.8").status()
    }))

    expect statuses == [201, 200, 200] and counts(order) == (10, 8, 0, 2)
    expect manager().get("/orders/{order}").json_at("confidence") == "0.8000"
  })
}

test "an order from before the upgrade has no confidence" {
  saved: Sql = """
    insert into route (name, drawing) values ('Probe', '\{"steps":[\{"name":"forge","bench":"dies",
      "sends_to":["finished","scrap"],"rates":\{"finished":0.9,"scrap":0.1}}]}');
    insert into work_order (reference, route_id, quantity) values ('PO-1', 1, 1), ('PO-2', 1, 200000)
    """
  with_saved_rows(saved, database.Migrations.steps[..10], () => {
    listed = manager().get("/orders")
    expect listed.int_at("items.size") == 2 and not listed.contains("confidence")
    expect blanks_for(1) == 2
    expect set_confidence(1, "0.9999").status() == 200 and blanks_for(1) == 4
  })
}

// ## Thin history

const buff: Str = `[{"name":"buff","bench":"wheels","sends_to":["finished","scrap"]}]`
const buff_is_thin: Str = `{"status":"withheld","reason":"thin_history","steps":["buff"]}`

test "a step with no stated rates gives no chance until its hundredth piece" {
  with_server(() => {
    route_id = draw("Buff", buff)
    order = add_order("PO-1", route_id, 675, blanks: 100)
    _ = inspect(manager(), order, "buff", `{"finished":1}`)
    expect blanks_for_675(route_id) == 675 and not route_estimate(route_id, 675).contains("chance")
    expect manager().get("/benches").json_at("benches.0.visits") == "99.00"
    for confidence in ["0.95", "0.9999"] {
      expect route_estimate(route_id, 675, confidence).body == buff_is_thin
    }

    _ = inspect(manager(), order, "buff", `{"finished":89,"scrap":9}`)
    expect route_estimate(route_id, 675, "0.95").body == buff_is_thin

    last = inspect(manager(), order, "buff", `{"scrap":1}`)
    expect figures(route_estimate(route_id, 675, "0.95")) == "765 0.0000 0.9515"

    _ = void(manager(), last)
    expect route_estimate(route_id, 675, "0.95").body == buff_is_thin
  })
}

test "an order with a confidence is a shortfall while a step is thin, until its rates are stated" {
  with_server(() => {
    route_id = draw("Buff", buff)
    order = add_order("PO-1", route_id, 675, blanks: 100, confidence: "0.95")
    _ = inspect(manager(), order, "buff", `{"finished":1}`)
    expect estimate_of(order).body == buff_is_thin and short_orders() == [order]
    expect manager().get("/shortfalls").json_at("items.0.estimate") == buff_is_thin

    stated = buff.replace(`"scrap"]`, `"scrap"],"rates":{"finished":0.9,"scrap":0.1}`)
    expect redraw(route_id, "Buff", stated).status() == 200
    expect figures(route_estimate(route_id, 675, "0.95")) == "764 0.0000 0.9508"
  })
}

test "a step with one arrow is never thin" {
  with_server(() => {
    route_id = draw("Scissors", scissors.replace(`,"rates":{"polish":1}`, ""))
    order = add_order("PO-1", route_id, 675, blanks: 10)
    _ = inspect(manager(), order, "grind", `{"harden":9,"scrap":1}`)
    _ = inspect(manager(), order, "harden", `{"polish":1}`)
    expect route_estimate(route_id, 675, "0.95").int_at("blanks_to_start") == 842
  })
}

// ## Shortfalls

// The orders on each page, following `next` to the end.
fn pages_of_shortfalls(limit: Int = 100) -> List<List<Int>> {
  var pages = List<List<Int>>(), after = ""
  loop {
    page = manager().with_timeout(1m).get("/shortfalls?limit={limit}&after={after}")
    pages.push(order_ids(page))
    after = json.parse(page.body).at("next").opt_text() else return pages
  }
}

test "a bad tray puts an order in the shortfalls, until it's voided" {
  with_server(() => {
    order = start_sure_scissors(842)
    _ = inspect(manager(), order, "grind", `{"harden":540,"scrap":60}`)
    _ = inspect(manager(), order, "harden", `{"polish":400}`)
    expect figures(estimate_of(order)) == "0 0.9808 0.9808" and short_orders() == []

    tray = inspect(manager(), order, "polish", `{"finished":140,"grind":40,"scrap":20}`)
    expect figures(estimate_of(order)) == "58 0.0015 0.9510" and short_orders() == [order]
    expect estimate_of(order).json_at("expected_surplus") == "16.46"

    _ = void(manager(), tray)
    expect figures(estimate_of(order)) == "0 0.9808 0.9808" and short_orders() == []
  })
}

test "an order whose confidence can't be reached is a shortfall, until that's cleared" {
  with_server(() => {
    order = break_the_wheels()
    _ = set_confidence(order, "0.95")
    expect short_orders() == [order]

    _ = clear_confidence(order)
    expect short_orders() == []
  })
}

test "the shortfalls show each unfinished order that isn't enough or can't be estimated" {
  mending = `
    [{"name":"forge","bench":"dies","sends_to":["finished","mend"],"rates":{"finished":0.9,"mend":0.1}},
     {"name":"mend","bench":"table","sends_to":["finished"]}]
    `
  with_server(() => {
    first = draw("Scissors", scissors)
    _ = add_order("A", first, 675, 820)
    b = add_order("B", first, 675, 820, confidence: "0.95")
    second = draw("Probe", mending)
    c = add_order("C", second, 5)
    _ = inspect(manager(), add_order("D", second, 1, 1), "forge", `{"finished":1}`)

    page = add_account("Asma").get("/shortfalls")
    expect order_ids(page) == [b, c] and page.int_at("items.0.estimate.blanks_to_start") == 22
    expect page.json_at("items.1.estimate")
      == `{"status":"withheld","reason":"no_rate","steps":["mend"]}`
    for at, order in [b, c] {
      expect page.json_at("items.{at}.order") == manager().get("/orders/{order}").body
      expect page.json_at("items.{at}.estimate") == estimate_of(order).body
    }

    expect anonymous().get("/shortfalls").status() == 401
  })
}

// 1,000 orders for one piece. Orders 1 to 98, 250, 251 and 900 are short, and the rest have enough.
const crowded_books: Sql = """
  insert into route (name, drawing) values ('Probe',
    '\{"steps":[\{"name":"forge","bench":"dies","sends_to":["finished"],"rates":\{"finished":1}}]}');
  with added as (
    insert into work_order (reference, route_id, quantity, started)
    select n::text, 1, 1, (n > 98 and n not in (250, 251, 900))::int from generate_series(1, 1000) n
    returning id, started)
  insert into pile select id, 'forge', 1 from added where started = 1
  """

fn with_crowded_books(scene: fn(List<Int>)) {
  short = List.filled_by(98, at => at + 1) + [250, 251, 900]
  with_saved_rows(crowded_books, () => scene(short))
}

test "each page of shortfalls is full but the last, however many orders between them are enough" {
  set_time_limit(2m)
  with_crowded_books(short => {
    expect short_orders() == short[..100]
    for limit in [100, 99, 98, 33] {
      expect pages_of_shortfalls(limit) == short.chunks(limit).map(page => copy page)
    }

    _ = start_blanks(900, 1)
    expect pages_of_shortfalls() == [short[..100]]
    for query in ["after=nonsense", "limit=0", "limit=101"] {
      expect manager().get("/shortfalls?{query}").status()
        == manager().get("/orders?{query}").status()
    }
  })
}

test "a search that's too slow for one request ends its page early, and misses nothing" {
  set_time_limit(2m)
  with_crowded_books(short => {
    set_peer("sql", :slow(1500ms))
    pages = pages_of_shortfalls()
    expect pages[0].size < 100 and pages.flat_map(page => page) == short
  })
}

test "no shortfall is missed where an order on a long route ends a batch" {
  names = List.filled_by(100, n => "step {n}")
  long = names.map(name => `{"name":"N","bench":"b","sends_to":["finished"]}`.replace("N", name))
  with_server(() => {
    route_ids = [draw("Scissors", scissors), draw("Long", "[{long.join(",")}]")]
    for n in 0..4 { _ = add_order("PO-{n}", route_ids[n % 2], 5) }
    expect pages_of_shortfalls() == [[1, 2, 3, 4]] and pages_of_shortfalls(2) == [[1, 2], [3, 4]]
  })
}

// ## Names in a query

// The names that a request was refused for having in its query.
fn not_taken(path: Str) -> Text {
  refused = manager().get(path)
  expect refused.status() == 400 and refused.text_at("code") == "unknown_name"
  refused.text_at("error")
    .trim_prefix("This request doesn't take these names in its query: ")
    .trim_suffix(".")
}

test "a misspelt or misplaced name in a query is refused" {
  with_server(() => {
    _ = start_scissors()
    expect not_taken("/routes/1/estimate?quantity=675&confidnce=0.95") == "confidnce"
    expect not_taken("/routes/1/estimate?quantity=675&Confidence=0.95") == "Confidence"
    expect not_taken("/orders/1/estimate?quantity=5") == "quantity"
    expect not_taken("/shortfalls?confidence=0.95") == "confidence"

    expect route_estimate(1, 675, "0.95").int_at("blanks_to_start") == 842
    expect manager().get("/shortfalls?limit=1&after=").status() == 200
  })
}

test "each unknown name is given once, even if it has no value or leaves a needed one out" {
  with_server(() => {
    _ = start_scissors()
    expect not_taken("/routes/1/estimate?quantty=675") == "quantty"
    expect not_taken("/orders/1/estimate?sure&confidence=95&id=1&sure=1") == "sure, id"
    expect not_taken("/orders/1/estimate??confidence=0.95") == "?confidence"
    expect not_taken("/shortfalls?%ff=1") == "\u{fffd}"

    // A name that isn't refused is read, however it's escaped.
    escaped = manager().get("/routes/1/estimate?&quantity=675&confid%65nce=0.95&")
    expect escaped.int_at("blanks_to_start") == 842
    expect manager().get("/routes/1/estimate?quantity=675;confidence=0.95").status() == 400
  })
}

type Asking = for_route | for_order | for_shortfalls
type QueryName = quantity | confidence | limit | after | other(Text)

test "an estimate or the shortfalls are given just when every name in the query is taken" (
  asking: Asking,
  added: QueryName,
  is_first: Bool,
) {
  (path, usual, taken): (Str, Str, List<Str>) = match asking {
    :for_route => ("/routes/1/estimate", "quantity=5", ["quantity", "confidence"])
    :for_order => ("/orders/1/estimate", "", ["confidence"])
    :for_shortfalls => ("/shortfalls", "", ["limit", "after"])
  }

  name: Text = match added {
    :quantity => "quantity"
    :confidence => "confidence"
    :limit => "limit"
    :after => "after"
    :other(text) => text
  }

  value = if name == "confidence" { "0.95" } else if name == "after" { "" } else { "5" }
  pair = "{name.percent_encode()}={value}"
  query = if pair == usual { pair } else if is_first { "{pair}&{usual}" } else { "{usual}&{pair}" }
  with_server(() => {
    _ = start_scissors()
    if taken.has(name) {
      expect manager().get("{path}?{query}").status() == 200
    } else {
      expect not_taken("{path}?{query}") == name
    }
  })
}

// ## The workshop's benches

test "a bench's work adds up over orders and routes" {
  with_server(() => {
    expect manager().get("/benches").body == `{"benches":[],"withheld":[]}`

    (route_id, other) = (draw("Scissors", scissors), draw("Forceps", scissors))
    _ = (
      add_order("A", route_id, 5, 40),
      add_order("B", route_id, 5, 42),
      add_order("C", other, 5, 164),
    )
    shown = add_account("Asma").get("/benches")
    expect shown.json_at("benches.0") == `{"bench":"wheels","waiting":246,"visits":570.00}`
    expect shown.json_at("benches.1") == `{"bench":"furnace","waiting":0,"visits":270.00}`
  })
}

test "a bench's visits are withheld if one of its routes lacks a rate" {
  with_server(() => {
    probe = draw("Probe", unrated)
    _ = add_order("A", draw("Scissors", scissors), 5, 82)
    order = add_order("B", probe, 5, 100)
    _ = add_order("C", draw("Forceps", scissors), 5, 82)

    shown = manager().get("/benches")
    expect shown.json_at("benches.0") == `{"bench":"wheels","waiting":264,"visits":null}`
    expect shown.json_at("benches.1") == `{"bench":"furnace","waiting":0,"visits":180.00}`
    expect shown.json_at("withheld")
      == "[\{\"route_id\":{probe},\"reason\":\"no_rate\",\"steps\":[\"grind\",\"pack\"]}]"

    _ = inspect(manager(), order, "grind", `{"pack":100}`)
    _ = inspect(manager(), order, "pack", `{"finished":10}`)
    expect manager().get("/benches").json_at("benches.2")
      == `{"bench":"table","waiting":90,"visits":90.00}`
  })
}

test "the busiest bench stays first when a route that lacks a rate shares it" {
  with_server(() => {
    order = add_order("A", draw("Scissors", scissors), 5, 100)
    _ = inspect(manager(), order, "grind", `{"harden":100}`)
    expect manager().get("/benches").json_at("benches.0")
      == `{"bench":"wheels","waiting":0,"visits":150.00}`

    _ = add_order("B", draw("Probe", unrated), 5, 1)
    expect manager().get("/benches").json_at("benches.0")
      == `{"bench":"wheels","waiting":1,"visits":null}`
  })
}

test "the benches need rates from where the pieces are, and not from the first step" {
  with_server(() => {
    grind = `{"name":"grind","bench":"wheels","sends_to":["pack"]}`
    pack = `{"name":"pack","bench":"table","sends_to":["finished"],"rates":{"finished":1}}`
    (grind_first, pack_first) = ("[{grind},{pack}]", "[{pack},{grind}]")

    // These pieces are past the step that has no rate.
    probe = draw("Probe", pack_first)
    _ = add_order("A", probe, 5, 7)
    expect redraw(probe, "Probe", grind_first).status() == 200
    shown = manager().get("/benches")
    expect shown.json_at("benches.0") == `{"bench":"table","waiting":7,"visits":7.00}`
    expect shown.json_at("withheld") == "[]"

    // These are at it, though no new blank would get there.
    hook = draw("Hook", grind_first)
    _ = add_order("B", hook, 5, 3)
    expect redraw(hook, "Hook", pack_first).status() == 200
    expect manager().get("/benches").json_at("withheld")
      == "[\{\"route_id\":{hook},\"reason\":\"no_rate\",\"steps\":[\"grind\"]}]"
  })
}

// ## Many estimates at once

// Computing takes no time in a scene, so a slow database stands in for a large catalog.
fn slow_down_estimates() {
  for n in 1..=30 {
    _ = add_order("PO-{n}", draw("Pattern {n}", scissors), 5, 50)
  }

  set_peer("sql", :slow(20ms))
}

fn time_to_inspect() -> Duration {
  began = Clock.monotonic()
  expect inspect(manager(), 1, "grind", `{"scrap":1}`).status() == 201
  Clock.monotonic() - began
}

// The askers send more requests than the server has connections, and each has to be answered.
fn time_to_inspect_behind(askers: [TestClient], path: Str) -> Duration {
  (statuses, took) = tasks.all(
    () => tasks.map_index(20, max_tasks: 20, i => askers[i % askers.size].get(path).status()),
    () => {
      wait(200ms)
      time_to_inspect()
    },
  )

  expect statuses.all(status => status == 200)
  took
}

test "an inspection doesn't wait behind someone who keeps asking for the benches" {
  set_time_limit(2m)
  with_server(() => {
    slow_down_estimates()
    alone = time_to_inspect()
    expect time_to_inspect_behind([add_account("Asma")], "/benches") < alone * 2
  })
}

test "no kind of estimate holds up an inspection, whether one person asks for it or many" {
  set_time_limit(5m)
  with_server(() => {
    everyone = List.filled_by(20, n => add_account("Inspector {n}"))
    slow_down_estimates()
    alone = time_to_inspect()
    for path in ["/routes/1/estimate?quantity=5", "/orders/1/estimate", "/benches", "/shortfalls"] {
      for askers in [20, 1] {
        expect time_to_inspect_behind(everyone[..askers], path) < alone * 2
      }
    }
  })
}

test "someone who asks for the benches too often is told so, and others still get them" {
  set_time_limit(5m)
  with_server(() => {
    asma = add_account("Asma")
    slow_down_estimates()
    (statuses, others) = tasks.all(
      () => tasks.map_index(60, max_tasks: 60, _ => asma.get("/benches").status()),
      () => {
        wait(1s)
        manager().with_timeout(2s).get("/benches")
      },
    )

    expect Set.of(statuses) == Set.of([200, 429]) and others.status() == 200
    expect asma.get("/benches").status() == 200
  })
}

// ## Taking a name

// Every request that takes a name, with the code that it's refused by, and which names it shares.
table Taking | code: Str         | names: Str {
  drawing    | "name_taken"      | "routes"
  renaming   | "name_taken"      | "routes"
  account    | "name_taken"      | "accounts"
  order      | "reference_taken" | "orders"
}

fn Taking.send(self, route_id: Int) -> Reply {
  match self {
    :drawing => try_to_draw("Wanted", scissors)
    :renaming => redraw(route_id, "Wanted", scissors)
    :account => manager().post("/accounts", `{"name":"Wanted","role":"inspector"}`)
    :order => try_to_order("Wanted", route_id, 5)
  }
}

test "of two requests that take one name at once, the loser is told so by its code" {
  set_time_limit(5m)
  first = each(Taking.all)
  both = [first, each(Taking.all.filter(other => other.names == first.names))]
  with_server(() => {
    route_ids = [draw("Scissors", scissors), draw("Forceps", scissors)]
    replies = simulate(only: [], () => tasks.map_index(2, i => both[i].send(route_ids[i])))
    refused = replies.filter(reply => reply.status() >= 300)
    expect refused.map(reply => (reply.status(), reply.text_at("code")))
      == [(409, Text(first.code))]
  })
}

// ## Beside a plain ledger

test "the tallies equal the inspections that still count, after any mix of changes" (
  actions: [Action; 50],
) {
  set_time_limit(5m)
  with_server(() => {
    var model = Ledger.open()
    for done, action in actions {
      model.act(action)
      model.check_tallies()
      if done % 10 == 9 { model.check_estimates() }
    }
  })
}

// ## Every route at once

fn set_up_workshop(name: Str) -> Customer {
  (boss, inspector) = (add_account("{name} manager", "manager"), add_account("{name} inspector"))
  route_id = boss.post("/routes", drawing("{name} scissors", scissors)).int_at("id")
  _ = boss.put("/routes/{route_id}", drawing("{name} scissors", scissors))
  _ = boss.put("/routes/{route_id}", workshop.redrawing("{name} scissors", scissors, [
    "grind", "polish",
  ]))
  order = try_to_order(name, route_id, 3, "0.9", by: boss).int_at("id")
  _ = clear_confidence(order, by: boss)
  _ = set_confidence(order, "0.95", by: boss)
  _ = start_blanks(order, 90, by: boss)
  _ = correct(order, 9, by: boss)
  _ = void(inspector, inspect(inspector, order, "grind", `{"scrap":1}`))
  _ = inspect(inspector, order, "grind", `{"harden":2,"scrap":1}`)
  _ = route_estimate(route_id, 3, by: boss)
  _ = route_estimate(route_id, 3, "0.95", by: boss)
  _ = estimate_of(order, "0.95", by: boss)

  Customer {
    people: [boss, inspector],
    refused: [
      (inspector, "GET POST /accounts/*"),
      (inspector, "POST PUT /routes/*"),
      (inspector, "POST /orders"),
      (inspector, "POST /orders/:id/blanks"),
      (inspector, "PUT /orders/:id/started"),
      (inspector, "PUT DELETE /orders/:id/confidence"),
    ],
    never_changes: [
      ([inspector], "select * from route"),
      (
        [inspector],
        "select id, reference, route_id, quantity, confidence, started from work_order",
      ),
    ],
  }
}

// There's one workshop, so all its people share their data, and this tests their roles.
test "no request lets a stranger in, or lets an inspector do a manager's work" {
  set_time_limit(5m)
  access_test.run(with_server, set_up_workshop, [:shared("/*")], read_rows: test_db.rows)
}

test "no sequence of requests breaks a rule or gets a 500" (seed: request_search.Seed) {
  set_time_limit(5m)
  request_search.run(with_server, seed, set_up_workshop)
}
