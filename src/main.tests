// These tests run the real server beside an empty database, on a simulated network and clock.
import json
import sql
import tasks
import server/access_test { Customer }
import server/db { Schema }
import server/request_search
import server/scenarios { Reply, TestClient, anonymous, set_peer, wait }
import server/test_db
import ./ledger { Action, Ledger }
import ./samples { break_the_wheels, scissors, start_scissors, start_sure_scissors, unrated }
import ./workshop {
  add_account, add_order, clear_confidence, correct, draw, drawing, estimate_of, figures, inspect,
  manager, order_ids, redraw, route_estimate, set_confidence, short_orders, start_blanks,
  try_to_draw, try_to_order, void,
}

with scenarios
with Keys, KeyChecks = workshop.fake_keys()

pub fn with_server(scene: fn()) { test_db.run(main, database.Migrations.steps, scene) }

// The rows are put in before the server starts. To test an upgrade, give just the migrations that
// the earlier build had.
pub fn with_saved_rows(rows: Sql, migrations: [db.Step] = database.Migrations.steps, scene: fn()) {
  test_db.run(main, migrations, inserts: [rows], scene)
}

// ## Shortfalls

// The orders on each page, following `next` to the end.
fn pages_of_shortfalls(limit: Int = 100) -> List<List<Int>> {
  var pages = List<List<Int>>(), after = ""
  loop {
    page = manager().with_timeout(1m).get("/shortfalls?limit={limit}&after={after}")
    pages.push(order_ids(page))
    after = json.parse(page.body).at("next").opt_text() else return pages
  }
}

test "a bad tray puts an order in the shortfalls, until it's voided" {
  with_server(() => {
    order = start_sure_scissors(842)
    _ = inspect(manager(), order, "grind", `{"harden":540,"scrap":60}`)
    _ = inspect(manager(), order, "harden", `{"polish":400}`)
    expect figures(estimate_of(order)) == "0 0.9808 0.9808" and short_orders() == []

    tray = inspect(manager(), order, "polish", `{"finished":140,"grind":40,"scrap":20}`)
    expect figures(estimate_of(order)) == "58 0.0015 0.9510" and short_orders() == [order]
    expect estimate_of(order).json_at("expected_surplus") == "16.46"

    _ = void(manager(), tray)
    expect figures(estimate_of(order)) == "0 0.9808 0.9808" and short_orders() == []
  })
}

test "an order whose confidence can't be reached is a shortfall, until that's cleared" {
  with_server(() => {
    order = break_the_wheels()
    _ = set_confidence(order, "0.95")
    expect short_orders() == [order]

    _ = clear_confidence(order)
    expect short_orders() == []
  })
}

test "the shortfalls show each unfinished order that isn't enough or can't be estimated" {
  mending = `
    [{"name":"forge","bench":"dies","sends_to":["finished","mend"],"rates":{"finished":0.9,"mend":0.1}},
     {"name":"mend","bench":"table","sends_to":["finished"]}]
    `
  with_server(() => {
    first = draw("Scissors", scissors)
    _ = add_order("A", first, 675, 820)
    b = add_order("B", first, 675, 820, confidence: "0.95")
    second = draw("Probe", mending)
    c = add_order("C", second, 5)
    _ = inspect(manager(), add_order("D", second, 1, 1), "forge", `{"finished":1}`)

    page = add_account("Asma").get("/shortfalls")
    expect order_ids(page) == [b, c] and page.int_at("items.0.estimate.blanks_to_start") == 22
    expect page.json_at("items.1.estimate")
      == `{"status":"withheld","reason":"no_rate","steps":["mend"]}`
    for at, order in [b, c] {
      expect page.json_at("items.{at}.order") == manager().get("/orders/{order}").body
      expect page.json_at("items.{at}.estimate") == estimate_of(order).body
    }

    expect anonymous().get("/shortfalls").status() == 401
  })
}

// 1,000 orders for one piece. Orders 1 to 98, 250, 251 and 900 are short, and the rest have enough.
const crowded_books: Sql = """
  insert into route (name, drawing) values ('Probe',
    '\{"steps":[\{"name":"forge","bench":"dies","sends_to":["finished"],"rates":\{"finished":1}}]}');
  with added as (
    insert into work_order (reference, route_id, quantity, started)
    select n::text, 1, 1, (n > 98 and n not in (250, 251, 900))::int from generate_series(1, 1000) n
    returning id, started)
  insert into pile select id, 'forge', 1 from added where started = 1
  """

fn with_crowded_books(scene: fn(List<Int>)) {
  short = List.filled_by(98, at => at + 1) + [250, 251, 900]
  with_saved_rows(crowded_books, () => scene(short))
}

test "each page of shortfalls is full but the last, however many orders between them are enough" {
  set_time_limit(2m)
  with_crowded_books(short => {
    expect short_orders() == short[..100]
    for limit in [100, 99, 98, 33] {
      expect pages_of_shortfalls(limit) == short.chunks(limit).map(page => copy page)
    }

    _ = start_blanks(900, 1)
    expect pages_of_shortfalls() == [short[..100]]
    for query in ["after=nonsense", "limit=0", "limit=101"] {
      expect manager().get("/shortfalls?{query}").status()
        == manager().get("/orders?{query}").status()
    }
  })
}

test "a search that's too slow for one request ends its page early, and misses nothing" {
  set_time_limit(2m)
  with_crowded_books(short => {
    set_peer("sql", :slow(1500ms))
    pages = pages_of_shortfalls()
    expect pages[0].size < 100 and pages.flat_map(page => page) == short
  })
}

test "no shortfall is missed where an order on a long route ends a batch" {
  names = List.filled_by(100, n => "step {n}")
  long = names.map(name => `{"name":"N","bench":"b","sends_to":["finished"]}`.replace("N", name))
  with_server(() => {
    route_ids = [draw("Scissors", scissors), draw("Long", "[{long.join(",")}]")]
    for n in 0..4 { _ = add_order("PO-{n}", route_ids[n % 2], 5) }
    expect pages_of_shortfalls() == [[1, 2, 3, 4]] and pages_of_shortfalls(2) == [[1, 2], [3, 4]]
  })
}

// ## Names in a query

// The names that a request was refused for having in its query.
fn not_taken(path: Str) -> Text {
  refused = manager().get(path)
  expect refused.status() == 400 and refused.text_at("code") == "unknown_name"
  refused.text_at("error")
    .trim_prefix("This request doesn't take these names in its query: ")
    .trim_suffix(".")
}

test "a misspelt or misplaced name in a query is refused" {
  with_server(() => {
    _ = start_scissors()
    expect not_taken("/routes/1/estimate?quantity=675&confidnce=0.95") == "confidnce"
    expect not_taken("/routes/1/estimate?quantity=675&Confidence=0.95") == "Confidence"
    expect not_taken("/orders/1/estimate?quantity=5") == "quantity"
    expect not_taken("/shortfalls?confidence=0.95") == "confidence"

    expect route_estimate(1, 675, "0.95").int_at("blanks_to_start") == 842
    expect manager().get("/shortfalls?limit=1&after=").status() == 200
  })
}

test "each unknown name is given once, even if it has no value or leaves a needed one out" {
  with_server(() => {
    _ = start_scissors()
    expect not_taken("/routes/1/estimate?quantty=675") == "quantty"
    expect not_taken("/orders/1/estimate?sure&confidence=95&id=1&sure=1") == "sure, id"
    expect not_taken("/orders/1/estimate??confidence=0.95") == "?confidence"
    expect not_taken("/shortfalls?%ff=1") == "\u{fffd}"

    // A name that isn't refused is read, however it's escaped.
    escaped = manager().get("/routes/1/estimate?&quantity=675&confid%65nce=0.95&")
    expect escaped.int_at("blanks_to_start") == 842
    expect manager().get("/routes/1/estimate?quantity=675;confidence=0.95").status() == 400
  })
}

type Asking = for_route | for_order | for_shortfalls
type QueryName = quantity | confidence | limit | after | other(Text)

test "an estimate or the shortfalls are given just when every name in the query is taken" (
  asking: Asking,
  added: QueryName,
  is_first: Bool,
) {
  (path, usual, taken): (Str, Str, List<Str>) = match asking {
    :for_route => ("/routes/1/estimate", "quantity=5", ["quantity", "confidence"])
    :for_order => ("/orders/1/estimate", "", ["confidence"])
    :for_shortfalls => ("/shortfalls", "", ["limit", "after"])
  }

  name: Text = match added {
    :quantity => "quantity"
    :confidence => "confidence"
    :limit => "limit"
    :after => "after"
    :other(text) => text
  }

  value = if name == "confidence" { "0.95" } else if name == "after" { "" } else { "5" }
  pair = "{name.percent_encode()}={value}"
  query = if pair == usual { pair } else if is_first { "{pair}&{usual}" } else { "{usual}&{pair}" }
  with_server(() => {
    _ = start_scissors()
    if taken.has(name) {
      expect manager().get("{path}?{query}").status() == 200
    } else {
      expect not_taken("{path}?{query}") == name
    }
  })
}

// ## The workshop's benches

test "a bench's work adds up over orders and routes" {
  with_server(() => {
    expect manager().get("/benches").body == `{"benches":[],"withheld":[]}`

    (route_id, other) = (draw("Scissors", scissors), draw("Forceps", scissors))
    _ = (
      add_order("A", route_id, 5, 40),
      add_order("B", route_id, 5, 42),
      add_order("C", other, 5, 164),
    )
    shown = add_account("Asma").get("/benches")
    expect shown.json_at("benches.0") == `{"bench":"wheels","waiting":246,"visits":570.00}`
    expect shown.json_at("benches.1") == `{"bench":"furnace","waiting":0,"visits":270.00}`
  })
}

test "a bench's visits are withheld if one of its routes lacks a rate" {
  with_server(() => {
    probe = draw("Probe", unrated)
    _ = add_order("A", draw("Scissors", scissors), 5, 82)
    order = add_order("B", probe, 5, 100)
    _ = add_order("C", draw("Forceps", scissors), 5, 82)

    shown = manager().get("/benches")
    expect shown.json_at("benches.0") == `{"bench":"wheels","waiting":264,"visits":null}`
    expect shown.json_at("benches.1") == `{"bench":"furnace","waiting":0,"visits":180.00}`
    expect shown.json_at("withheld")
      == "[\{\"route_id\":{probe},\"reason\":\"no_rate\",\"steps\":[\"grind\",\"pack\"]}]"

    _ = inspect(manager(), order, "grind", `{"pack":100}`)
    _ = inspect(manager(), order, "pack", `{"finished":10}`)
    expect manager().get("/benches").json_at("benches.2")
      == `{"bench":"table","waiting":90,"visits":90.00}`
  })
}

test "the busiest bench stays first when a route that lacks a rate shares it" {
  with_server(() => {
    order = add_order("A", draw("Scissors", scissors), 5, 100)
    _ = inspect(manager(), order, "grind", `{"harden":100}`)
    expect manager().get("/benches").json_at("benches.0")
      == `{"bench":"wheels","waiting":0,"visits":150.00}`

    _ = add_order("B", draw("Probe", unrated), 5, 1)
    expect manager().get("/benches").json_at("benches.0")
      == `{"bench":"wheels","waiting":1,"visits":null}`
  })
}

test "the benches need rates from where the pieces are, and not from the first step" {
  with_server(() => {
    grind = `{"name":"grind","bench":"wheels","sends_to":["pack"]}`
    pack = `{"name":"pack","bench":"table","sends_to":["finished"],"rates":{"finished":1}}`
    (grind_first, pack_first) = ("[{grind},{pack}]", "[{pack},{grind}]")

    // These pieces are past the step that has no rate.
    probe = draw("Probe", pack_first)
    _ = add_order("A", probe, 5, 7)
    expect redraw(probe, "Probe", grind_first).status() == 200
    shown = manager().get("/benches")
    expect shown.json_at("benches.0") == `{"bench":"table","waiting":7,"visits":7.00}`
    expect shown.json_at("withheld") == "[]"

    // These are at it, though no new blank would get there.
    hook = draw("Hook", grind_first)
    _ = add_order("B", hook, 5, 3)
    expect redraw(hook, "Hook", pack_first).status() == 200
    expect manager().get("/benches").json_at("withheld")
      == "[\{\"route_id\":{hook},\"reason\":\"no_rate\",\"steps\":[\"grind\"]}]"
  })
}

// ## Many estimates at once

// Computing takes no time in a scene, so a slow database stands in for a large catalog.
fn slow_down_estimates() {
  for n in 1..=30 {
    _ = add_order("PO-{n}", draw("Pattern {n}", scissors), 5, 50)
  }

  set_peer("sql", :slow(20ms))
}

fn time_to_inspect() -> Duration {
  began = Clock.monotonic()
  expect inspect(manager(), 1, "grind", `{"scrap":1}`).status() == 201
  Clock.monotonic() - began
}

// The askers send more requests than the server has connections, and each has to be answered.
fn time_to_inspect_behind(askers: [TestClient], path: Str) -> Duration {
  (statuses, took) = tasks.all(
    () => tasks.map_index(20, max_tasks: 20, i => askers[i % askers.size].get(path).status()),
    () => {
      wait(200ms)
      time_to_inspect()
    },
  )

  expect statuses.all(status => status == 200)
  took
}

test "an inspection doesn't wait behind someone who keeps asking for the benches" {
  set_time_limit(2m)
  with_server(() => {
    slow_down_estimates()
    alone = time_to_inspect()
    expect time_to_inspect_behind([add_account("Asma")], "/benches") < alone * 2
  })
}

test "no kind of estimate holds up an inspection, whether one person asks for it or many" {
  set_time_limit(5m)
  with_server(() => {
    everyone = List.filled_by(20, n => add_account("Inspector {n}"))
    slow_down_estimates()
    alone = time_to_inspect()
    for path in ["/routes/1/estimate?quantity=5", "/orders/1/estimate", "/benches", "/shortfalls"] {
      for askers in [20, 1] {
        expect time_to_inspect_behind(everyone[..askers], path) < alone * 2
      }
    }
  })
}

test "someone who asks for the benches too often is told so, and others still get them" {
  set_time_limit(5m)
  with_server(() => {
    asma = add_account("Asma")
    slow_down_estimates()
    (statuses, others) = tasks.all(
      () => tasks.map_index(60, max_tasks: 60, _ => asma.get("/benches").status()),
      () => {
        wait(1s)
        manager().with_timeout(2s).get("/benches")
      },
    )

    expect Set.of(statuses) == Set.of([200, 429]) and others.status() == 200
    expect asma.get("/benches").status() == 200
  })
}

// ## Taking a name

// Every request that takes a name, with the code that it's refused by, and which names it shares.
table Taking | code: Str         | names: Str {
  drawing    | "name_taken"      | "routes"
  renaming   | "name_taken"      | "routes"
  account    | "name_taken"      | "accounts"
  order      | "reference_taken" | "orders"
}

fn Taking.send(self, route_id: Int) -> Reply {
  match self {
    :drawing => try_to_draw("Wanted", scissors)
    :renaming => redraw(route_id, "Wanted", scissors)
    :account => manager().post("/accounts", `{"name":"Wanted","role":"inspector"}`)
    :order => try_to_order("Wanted", route_id, 5)
  }
}

test "of two requests that take one name at once, the loser is told so by its code" {
  set_time_limit(5m)
  first = each(Taking.all)
  both = [first, each(Taking.all.filter(other => other.names == first.names))]
  with_server(() => {
    route_ids = [draw("Scissors", scissors), draw("Forceps", scissors)]
    replies = simulate(only: [], () => tasks.map_index(2, i => both[i].send(route_ids[i])))
    refused = replies.filter(reply => reply.status() >= 300)
    expect refused.map(reply => (reply.status(), reply.text_at("code")))
      == [(409, Text(first.code))]
  })
}

// ## Beside a plain ledger

test "the tallies equal the inspections that still count, after any mix of changes" (
  actions: [Action; 50],
) {
  set_time_limit(5m)
  with_server(() => {
    var model = Ledger.open()
    for done, action in actions {
      model.act(action)
      model.check_tallies()
      if done % 10 == 9 { model.check_estimates() }
    }
  })
}

// ## Every route at once

fn set_up_workshop(name: Str) -> Customer {
  (boss, inspector) = (add_account("{name} manager", "manager"), add_account("{name} inspector"))
  route_id = boss.post("/routes", drawing("{name} scissors", scissors)).int_at("id")
  _ = boss.put("/routes/{route_id}", drawing("{name} scissors", scissors))
  _ = boss.put("/routes/{route_id}", workshop.redrawing("{name} scissors", scissors, [
    "grind", "polish",
  ]))
  order = try_to_order(name, route_id, 3, "0.9", by: boss).int_at("id")
  _ = clear_confidence(order, by: boss)
  _ = set_confidence(order, "0.95", by: boss)
  _ = start_blanks(order, 90, by: boss)
  _ = correct(order, 9, by: boss)
  _ = void(inspector, inspect(inspector, order, "grind", `{"scrap":1}`))
  _ = inspect(inspector, order, "grind", `{"harden":2,"scrap":1}`)
  _ = route_estimate(route_id, 3, by: boss)
  _ = route_estimate(route_id, 3, "0.95", by: boss)
  _ = estimate_of(order, "0.95", by: boss)

  Customer {
    people: [boss, inspector],
    refused: [
      (inspector, "GET POST /accounts/*"),
      (inspector, "POST PUT /routes/*"),
      (inspector, "POST /orders"),
      (inspector, "POST /orders/:id/blanks"),
      (inspector, "PUT /orders/:id/started"),
      (inspector, "PUT DELETE /orders/:id/confidence"),
    ],
    never_changes: [
      ([inspector], "select * from route"),
      (
        [inspector],
        "select id, reference, route_id, quantity, confidence, started from work_order",
      ),
    ],
  }
}

// There's one workshop, so all its people share their data, and this tests their roles.
test "no request lets a stranger in, or lets an inspector do a manager's work" {
  set_time_limit(5m)
  access_test.run(with_server, set_up_workshop, [:shared("/*")], read_rows: test_db.rows)
}

test "no sequence of requests breaks a rule or gets a 500" (seed: request_search.Seed) {
  set_time_limit(5m)
  request_search.run(with_server, seed, set_up_workshop)
}
