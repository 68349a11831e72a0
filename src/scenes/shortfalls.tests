// Which orders the shortfalls list, and how they come in pages.
import json
import keys
import sql
import server/scenarios { anonymous, set_peer }
import ../main { with_saved_rows, with_server }
import ../samples { break_the_wheels, scissors, start_sure_scissors }
import ../workshop {
  add_account, add_order, clear_confidence, draw, estimate_of, figures, inspect, manager, order_ids,
  set_confidence, short_orders, start_blanks, void,
}

with scenarios
with Keys, keys.KeyChecks = workshop.fake_keys()

// The orders on each page, following `next` to the end.
fn pages_of_shortfalls(limit: Int = 100) -> List<List<Int>> {
  var pages = List<List<Int>>(), after = ""
  loop {
    page = manager().with_timeout(1m).get("/shortfalls?limit={limit}&after={after}")
    pages.push(order_ids(page))
    after = json.parse(page.body).at("next").opt_text() else return pages
  }
}

test "a bad tray puts an order in the shortfalls, until it's voided" {
  with_server(() => {
    order = start_sure_scissors(842)
    _ = inspect(manager(), order, "grind", `{"harden":540,"scrap":60}`)
    _ = inspect(manager(), order, "harden", `{"polish":400}`)
    expect figures(estimate_of(order)) == "0 0.9808 0.9808" and short_orders() == []

    tray = inspect(manager(), order, "polish", `{"finished":140,"grind":40,"scrap":20}`)
    expect figures(estimate_of(order)) == "58 0.0015 0.9510" and short_orders() == [order]
    expect estimate_of(order).json_at("expected_surplus") == "16.46"

    _ = void(manager(), tray)
    expect figures(estimate_of(order)) == "0 0.9808 0.9808" and short_orders() == []
  })
}

test "an order whose confidence can't be reached is a shortfall, until that's cleared" {
  with_server(() => {
    order = break_the_wheels()
    _ = set_confidence(order, "0.95")
    expect short_orders() == [order]

    _ = clear_confidence(order)
    expect short_orders() == []
  })
}

test "the shortfalls show each unfinished order that isn't enough or can't be estimated" {
  mending = `
    [{"name":"forge","bench":"dies","sends_to":["finished","mend"],"rates":{"finished":0.9,"mend":0.1}},
     {"name":"mend","bench":"table","sends_to":["finished"]}]
    `
  with_server(() => {
    first = draw("Scissors", scissors)
    _ = add_order("A", first, 675, 820)
    b = add_order("B", first, 675, 820, confidence: "0.95")
    second = draw("Probe", mending)
    c = add_order("C", second, 5)
    _ = inspect(manager(), add_order("D", second, 1, 1), "forge", `{"finished":1}`)

    page = add_account("Asma").get("/shortfalls")
    expect order_ids(page) == [b, c] and page.int_at("items.0.estimate.blanks_to_start") == 22
    expect page.json_at("items.1.estimate")
      == `{"status":"withheld","reason":"no_rate","steps":["mend"]}`
    for at, order in [b, c] {
      expect page.json_at("items.{at}.order") == manager().get("/orders/{order}").body
      expect page.json_at("items.{at}.estimate") == estimate_of(order).body
    }

    expect anonymous().get("/shortfalls").status() == 401
  })
}

// 1,000 orders for one piece. Orders 1 to 98, 250, 251 and 900 are short, and the rest have enough.
const crowded_books: Sql = """
  insert into route (name, drawing) values ('Probe',
    '\{"steps":[\{"name":"forge","bench":"dies","sends_to":["finished"],"rates":\{"finished":1}}]}');
  with added as (
    insert into work_order (reference, route_id, quantity, started)
    select n::text, 1, 1, (n > 98 and n not in (250, 251, 900))::int from generate_series(1, 1000) n
    returning id, started)
  insert into pile select id, 'forge', 1 from added where started = 1
  """

fn with_crowded_books(scene: fn(List<Int>)) {
  short = List.filled_by(98, at => at + 1) + [250, 251, 900]
  with_saved_rows(crowded_books, () => scene(short))
}

test "each page of shortfalls is full but the last, however many orders between them are enough" {
  set_time_limit(2m)
  with_crowded_books(short => {
    expect short_orders() == short[..100]
    for limit in [100, 99, 98, 33] {
      expect pages_of_shortfalls(limit) == short.chunks(limit).map(page => copy page)
    }

    _ = start_blanks(900, 1)
    expect pages_of_shortfalls() == [short[..100]]
    for query in ["after=nonsense", "limit=0", "limit=101"] {
      expect manager().get("/shortfalls?{query}").status()
        == manager().get("/orders?{query}").status()
    }
  })
}

test "a search that's too slow for one request ends its page early, and misses nothing" {
  set_time_limit(2m)
  with_crowded_books(short => {
    set_peer("sql", :slow(1500ms))
    pages = pages_of_shortfalls()
    expect pages[0].size < 100 and pages.flat_map(page => page) == short
  })
}

test "no shortfall is missed where an order on a long route ends a batch" {
  names = List.filled_by(100, n => "step {n}")
  long = names.map(name => `{"name":"N","bench":"b","sends_to":["finished"]}`.replace("N", name))
  with_server(() => {
    route_ids = [draw("Scissors", scissors), draw("Long", "[{long.join(",")}]")]
    for n in 0..4 { _ = add_order("PO-{n}", route_ids[n % 2], 5) }
    expect pages_of_shortfalls() == [[1, 2, 3, 4]] and pages_of_shortfalls(2) == [[1, 2], [3, 4]]
  })
}
