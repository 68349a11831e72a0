// The estimate for a route or an order: its averages, its chances and a confidence.
import keys
import sql
import tasks
import server/db { Schema }
import server/scenarios
import server/test_db
import ../database
import ../main { with_saved_rows, with_server }
import ../route { Share }
import ../samples { break_the_wheels, forge_at, scissors, start_sure_scissors, unrated }
import ../workshop {
  add_account, add_order, blanks_for, blanks_for_675, clear_confidence, counts, draw, estimate_of,
  figures, inspect, manager, redraw, route_estimate, set_confidence, short_orders, start_blanks,
  try_to_order, void,
}

with scenarios
with Keys, keys.KeyChecks = workshop.fake_keys()

// ## Estimates

test "a route gives an estimate for any quantity" {
  with_server(() => {
    route_id = draw("Scissors", scissors)
    made = route_estimate(route_id, 675, by: add_account("Asma"))
    expect made.text_at("status") == "estimated" and made.int_at("blanks_to_start") == 820
    expect made.json_at("benches.0") == `{"bench":"wheels","waiting":0,"visits":1900.00}`
    expect route_estimate(route_id, 0).status() == 400
    expect route_estimate(route_id + 1, 5).status() == 404
  })
}

test "an order that had enough needs more blanks after a bad batch" {
  with_server(() => {
    order = add_order("PO-1", draw("Scissors", scissors), 675, blanks: 820)
    expect estimate_of(order).json_at("is_enough") == "true"

    // Grinding now passes half. So 5 in 12 finish from there, and 5 in 6 from hardening.
    _ = inspect(manager(), order, "grind", `{"harden":410,"scrap":410}`)
    made = estimate_of(order)
    expect made.json_at("is_enough") == "false" and made.json_at("expected_finished") == "341.66"
    expect made.int_at("blanks_to_start") == 800
    expect made.json_at("steps.1")
      == `{"step":"harden","bench":"furnace","inspected":0,"waiting":410,"visits":900.00}`
  })
}

test "an estimate is withheld until every reachable step has history" {
  with_server(() => {
    order = add_order("PO-1", draw("Probe", unrated), 10, blanks: 4)
    expect estimate_of(order).body
      == `{"status":"withheld","reason":"no_rate","steps":["grind","pack"]}`

    _ = inspect(manager(), order, "grind", `{"pack":4}`)
    expect estimate_of(order).json_at("steps") == `["pack"]`

    _ = inspect(manager(), order, "pack", `{"finished":1,"scrap":1}`)
    expect blanks_for(order) == 16
  })
}

// ## Chances

test "the blanks that are enough on average fill an order about half the time" {
  with_server(() => {
    route_id = draw("Scissors", scissors)
    made = route_estimate(route_id, 675)
    expect figures(made) == "820 0.0000 0.5221" and made.json_at("expected_surplus") == "0.00"
    expect not made.contains("confidence")
    expect figures(route_estimate(route_id, 20)) == "25 0.0000 0.7270"
  })
}

test "an order is only certain once it can't fall short, however many blanks it has started" {
  with_server(() => {
    route_id = draw("Forge", forge_at(0.9))
    (thirty, billion) =
      (add_order("A", route_id, 1, 30), add_order("B", route_id, 1, 1_000_000_000))
    expect figures(estimate_of(thirty)) == "0 0.9999 0.9999"
    expect figures(estimate_of(billion)) == "0 0.9999 0.9999"

    _ = inspect(manager(), thirty, "forge", `{"finished":1}`)
    expect figures(estimate_of(thirty)) == "0 1.0000 1.0000"
  })
}

test "an order for over 100,000 has a surplus, and no chances" {
  with_server(() => {
    route_id = draw("Scissors", scissors)
    made = route_estimate(route_id, 100_001)
    expect made.int_at("blanks_to_start") == 121_483 and made.json_at("expected_surplus") == "0.25"
    expect not made.contains("chance")
    expect route_estimate(route_id, 100_000).json_at("chance_now") == "0.0000"
  })
}

// ## Confidence

test "a confidence adds blanks, and their visits" {
  with_server(() => {
    (asma, route_id) = (add_account("Asma"), draw("Scissors", scissors))
    made = route_estimate(route_id, 675, "0.95", by: asma)
    expect figures(made) == "842 0.0000 0.9519" and made.json_at("expected_surplus") == "18.10"
    expect made.json_at("confidence") == "0.9500"
    expect made.json_at("benches.0") == `{"bench":"wheels","waiting":0,"visits":1950.98}`
    expect figures(route_estimate(route_id, 20, "0.95", by: asma)) == "28 0.0000 0.9533"
    expect figures(route_estimate(route_id, 100_000, "0.95", by: asma)) == "121748 0.0000 0.9505"
  })
}

test "a small order has true chances, and an exact tie reaches its confidence" {
  cases: List<(Share, Int, Text, Text)> = [
    (0.9, 1, "0.9", "2 0.0000 0.9900"),  // One blank reaches 0.9, and isn't enough on average.
    (0.9, 1, "0.99", "2 0.0000 0.9900"),
    (0.9, 1, "0.9901", "3 0.0000 0.9990"),
    (0.9, 1, "0.9999", "4 0.0000 0.9999"),
    (0.1, 1, "0.5", "10 0.0000 0.6513"),
    (0.0001, 1, "0.95", "29956 0.0000 0.9500"),
    (1, 10, "0.9999", "10 0.0000 1.0000"),
  ]

  with_server(() => {
    for n, (rate, quantity, confidence, wanted) in cases {
      route_id = draw("Forge {n}", forge_at(rate))
      expect figures(route_estimate(route_id, quantity, confidence)) == wanted
    }
  })
}

fn refused_confidences(quantity: Int) -> List<Text> {
  if quantity > 100_000 { return ["0.95"] }
  ["0.4999", "1", "95", "0.95001", "high", `"high"`, "-0.95", ""]
}

test "an estimate refuses a bad confidence, and any for over 100,000" {
  with_server(() => {
    route_id = draw("Scissors", scissors)
    (usual, large) = (add_order("A", route_id, 675), add_order("B", route_id, 100_001))
    for (order, quantity) in [(usual, 675), (large, 100_001)] {
      for confidence in refused_confidences(quantity) {
        expect route_estimate(route_id, quantity, confidence).status() == 400
        expect estimate_of(order, confidence).status() == 400
      }
    }
  })
}

test "an order isn't enough until it reaches its confidence" {
  with_server(() => {
    order = start_sure_scissors(820)
    made = estimate_of(order)
    expect figures(made) == "22 0.5221 0.9519" and made.json_at("confidence") == "0.9500"
    expect made.json_at("is_enough") == "false" and made.json_at("expected_finished") == "675.00"
    expect manager().get("/benches").json_at("benches.0.visits") == "1900.00"

    _ = start_blanks(order, 21)
    expect figures(estimate_of(order)) == "1 0.9444 0.9519"

    _ = start_blanks(order, 1)
    expect figures(estimate_of(order)) == "0 0.9519 0.9519"
    expect estimate_of(order).json_at("is_enough") == "true"
  })
}

test "an inspector can try another confidence, and can't save one" {
  with_server(() => {
    (order, asma) = (start_sure_scissors(842), add_account("Asma"))
    tried = estimate_of(order, "0.99", by: asma)
    expect figures(tried) == "10 0.9519 0.9910" and tried.json_at("confidence") == "0.9900"
    expect set_confidence(order, "0.99", by: asma).status() == 403
    expect clear_confidence(order, by: asma).status() == 403
    expect asma.get("/orders/{order}").json_at("confidence") == "0.9500"
    expect asma.get("/orders").json_at("items.0.confidence") == "0.9500"

    // A lower one overrides the order's too.
    _ = set_confidence(order, "0.9999")
    expect estimate_of(order, "0.5", by: asma).json_at("is_enough") == "true"
  })
}

test "an estimate is withheld if only more blanks could reach the confidence, and none can finish" {
  with_server(() => {
    order = break_the_wheels()
    before = estimate_of(order)
    expect figures(before) == "0 0.5534 0.5534" and before.json_at("is_enough") == "true"
    expect estimate_of(order, "0.5").json_at("is_enough") == "true"

    set = set_confidence(order, "0.95")
    expect set.status() == 200 and set.body == manager().get("/orders/{order}").body
    expect estimate_of(order).body == `{"status":"withheld","reason":"nothing_finishes","steps":[]}`

    cleared = clear_confidence(order)
    expect cleared.status() == 200 and cleared.body == manager().get("/orders/{order}").body
    expect not cleared.contains("confidence") and estimate_of(order).body == before.body
  })
}

test "a bad confidence, or any for over 100,000, isn't saved" {
  with_server(() => {
    route_id = draw("Scissors", scissors)
    (usual, large) = (add_order("A", route_id, 675), add_order("B", route_id, 100_001))
    rows = test_db.read_rows()
    for (order, quantity) in [(usual, 675), (large, 100_001)] {
      for confidence in refused_confidences(quantity) {
        expect try_to_order("C", route_id, quantity, confidence).status() == 400
        expect set_confidence(order, confidence).status() == 400
      }
    }

    expect set_confidence(usual, "null").status() == 400
    expect set_confidence(9, "0.95").status() == 404 and clear_confidence(9).status() == 404
    expect clear_confidence(large).status() == 200 and test_db.read_rows() == rows
    expect try_to_order("C", route_id, 100_000, "0.5").status() == 201
    expect try_to_order("D", route_id, 100_001, "null").status() == 201
  })
}

test "a confidence with a fifth place of 0 is taken in a body, and not in a query" {
  with_server(() => {
    order = add_order("PO-1", draw("Scissors", scissors), 675)
    expect set_confidence(order, "0.95000").status() == 200 and blanks_for(order) == 842
    expect estimate_of(order, "0.95000").status() == 400
  })
}

test "an order that has finished its quantity is certain, and isn't a shortfall" {
  with_server(() => {
    order = add_order("PO-1", draw("Scissors", scissors), 5, blanks: 10, confidence: "0.9999")
    _ = inspect(manager(), order, "grind", `{"harden":10}`)
    _ = inspect(manager(), order, "harden", `{"polish":10}`)
    _ = inspect(manager(), order, "polish", `{"finished":7}`)

    made = estimate_of(order)
    expect figures(made) == "0 1.0000 1.0000" and short_orders() == []
    expect made.json_at("expected_finished") == "9.77"
      and made.json_at("expected_surplus") == "4.77"
  })
}

test "a late retry doesn't bring back an earlier confidence" {
  with_server(() => {
    order = start_sure_scissors(5)
    keyed = manager().with_header("idempotency-key", "the first change")
    first = set_confidence(order, "0.8", by: keyed)
    _ = set_confidence(order, "0.9")
    expect set_confidence(order, "0.8", by: keyed).body == first.body
    expect manager().get("/orders/{order}").json_at("confidence") == "0.9000"
  })
}

test "a confidence that's set while pieces are moving loses neither" {
  set_time_limit(5m)
  with_server(() => {
    order = start_sure_scissors(9)
    statuses = simulate(only: [], () => tasks.map_index(3, i => match i {
      0 => inspect(manager(), order, "grind", `{"scrap":2}`).status()
      1 => start_blanks(order, 1).status()
      else => set_confidence(order, "0.8").status()
    }))

    expect statuses == [201, 200, 200] and counts(order) == (10, 8, 0, 2)
    expect manager().get("/orders/{order}").json_at("confidence") == "0.8000"
  })
}

test "an order from before the upgrade has no confidence" {
  saved: Sql = """
    insert into route (name, drawing) values ('Probe', '\{"steps":[\{"name":"forge","bench":"dies",
      "sends_to":["finished","scrap"],"rates":\{"finished":0.9,"scrap":0.1}}]}');
    insert into work_order (reference, route_id, quantity) values ('PO-1', 1, 1), ('PO-2', 1, 200000)
    """
  with_saved_rows(saved, database.Migrations.steps[..10], () => {
    listed = manager().get("/orders")
    expect listed.int_at("items.size") == 2 and not listed.contains("confidence")
    expect blanks_for(1) == 2
    expect set_confidence(1, "0.9999").status() == 200 and blanks_for(1) == 4
  })
}

// ## Thin history

const buff: Str = `[{"name":"buff","bench":"wheels","sends_to":["finished","scrap"]}]`
const buff_is_thin: Str = `{"status":"withheld","reason":"thin_history","steps":["buff"]}`

test "a step with no stated rates gives no chance until its hundredth piece" {
  with_server(() => {
    route_id = draw("Buff", buff)
    order = add_order("PO-1", route_id, 675, blanks: 100)
    _ = inspect(manager(), order, "buff", `{"finished":1}`)
    expect blanks_for_675(route_id) == 675 and not route_estimate(route_id, 675).contains("chance")
    expect manager().get("/benches").json_at("benches.0.visits") == "99.00"
    for confidence in ["0.95", "0.9999"] {
      expect route_estimate(route_id, 675, confidence).body == buff_is_thin
    }

    _ = inspect(manager(), order, "buff", `{"finished":89,"scrap":9}`)
    expect route_estimate(route_id, 675, "0.95").body == buff_is_thin

    last = inspect(manager(), order, "buff", `{"scrap":1}`)
    expect figures(route_estimate(route_id, 675, "0.95")) == "765 0.0000 0.9515"

    _ = void(manager(), last)
    expect route_estimate(route_id, 675, "0.95").body == buff_is_thin
  })
}

test "an order with a confidence is a shortfall while a step is thin, until its rates are stated" {
  with_server(() => {
    route_id = draw("Buff", buff)
    order = add_order("PO-1", route_id, 675, blanks: 100, confidence: "0.95")
    _ = inspect(manager(), order, "buff", `{"finished":1}`)
    expect estimate_of(order).body == buff_is_thin and short_orders() == [order]
    expect manager().get("/shortfalls").json_at("items.0.estimate") == buff_is_thin

    stated = buff.replace(`"scrap"]`, `"scrap"],"rates":{"finished":0.9,"scrap":0.1}`)
    expect redraw(route_id, "Buff", stated).status() == 200
    expect figures(route_estimate(route_id, 675, "0.95")) == "764 0.0000 0.9508"
  })
}

test "a thin step that has only kept its pieces is an endless loop, until one comes out" {
  with_server(() => {
    route_id = draw("Buff", buff.replace(`"finished","scrap"`, `"buff","finished"`))
    order = add_order("PO-1", route_id, 5, blanks: 5)
    _ = inspect(manager(), order, "buff", `{"buff":5}`)
    expect estimate_of(order).body
      == `{"status":"withheld","reason":"endless_loop","steps":["buff"]}`
    expect estimate_of(order, "0.95").body == buff_is_thin
    shown = manager().get("/benches")
    expect shown.json_at("withheld") == `[{"route_id":1,"reason":"endless_loop","steps":["buff"]}]`
    expect shown.json_at("benches") == `[{"bench":"wheels","waiting":5,"visits":null}]`

    _ = inspect(manager(), order, "buff", `{"finished":1}`)
    made = estimate_of(order)
    expect made.json_at("is_enough") == "true" and not made.contains("chance")
    expect manager().get("/benches").json_at("benches")
      == `[{"bench":"wheels","waiting":4,"visits":24.00}]`
  })
}

test "a step with one arrow is never thin" {
  with_server(() => {
    route_id = draw("Scissors", scissors.replace(`,"rates":{"polish":1}`, ""))
    order = add_order("PO-1", route_id, 675, blanks: 10)
    _ = inspect(manager(), order, "grind", `{"harden":9,"scrap":1}`)
    _ = inspect(manager(), order, "harden", `{"polish":1}`)
    expect route_estimate(route_id, 675, "0.95").int_at("blanks_to_start") == 842
  })
}
