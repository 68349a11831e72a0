// Taking an order, starting its blanks and correcting their count.
import error
import keys
import tasks
import server/db
import server/scenarios { anonymous }
import server/test_db
import ../main { with_server }
import ../samples { scissors, start_scissors, start_sure_scissors }
import ../workshop {
  add_account, add_order, blanks_for, blanks_for_675, correct, counts, draw, estimate_of, figures,
  inspect, manager, rates_of, redraw, short_orders, start_blanks, try_to_order, void,
}

with scenarios
with Keys, keys.KeyChecks = workshop.fake_keys()

// ## Orders

test "an order's blanks start at the first step" {
  with_server(() => {
    order = add_order("PO-1", draw("Scissors", scissors), 100, blanks: 60)
    expect start_blanks(order, 5).json_at("waiting") == `{"grind":65}`
    expect counts(order) == (65, 65, 0, 0)
    expect manager().get("/orders").text_at("items.0.reference") == "PO-1"
  })
}

test "a bad order or a bad start changes nothing" {
  with_server(() => {
    route_id = draw("Scissors", scissors)
    order = add_order("PO-1", route_id, 100, blanks: 1)
    expect try_to_order("PO-1", route_id, 5).text_at("code") == "reference_taken"
    expect try_to_order("PO-2", route_id + 1, 5).status() == 404
    expect try_to_order("PO-2", route_id, 0).status() == 400
    expect start_blanks(order, -1).status() == 400
    expect start_blanks(order, 1_000_000_000).text_at("code") == "too_many"
    expect start_blanks(order, 5, by: add_account("Asma")).status() == 403
    expect counts(order) == (1, 1, 0, 0) and manager().get("/orders").int_at("items.size") == 1
  })
}

test "the database refuses a write that loses or invents a piece" {
  with_server(() => {
    order = add_order("PO-1", draw("Scissors", scissors), 100, blanks: 60)
    with db.Pool = db.new_pool(), db.Db = test_db.of_scene() {
      expect db.transaction(tx => tx.execute("update pile set pieces = 59")) fails error.Error {
        ..,
      }

      expect db.transaction(tx => tx.execute("delete from pile")) fails error.Error { .. }
      expect db.transaction(
        tx => tx.execute("update work_order set finished = 1")
      ) fails error.Error { .. }

      // Together they add up, so it was the rule that refused them.
      db.transaction(tx => {
        tx.execute("update pile set pieces = 59")
        tx.execute("update work_order set finished = 1")
      })
    }

    expect counts(order) == (60, 59, 1, 0)
  })
}

// ## Correcting a count of blanks

fn visits_to_wheels() -> Text {
  shown = manager().get("/benches")
  expect shown.text_at("benches.0.bench") == "wheels"
  shown.json_at("benches.0.visits")
}

test "a mistyped count is corrected, and the estimate and the benches follow" {
  with_server(() => {
    route_id = draw("Scissors", scissors)
    order = add_order("PO-1", route_id, 675, blanks: 8200)
    expect visits_to_wheels() == "19000.00"

    corrected = correct(order, 820)
    expect corrected.status() == 200 and corrected.body == manager().get("/orders/{order}").body
    expect counts(order) == (820, 820, 0, 0) and corrected.json_at("waiting") == `{"grind":820}`
    expect estimate_of(order).json_at("is_enough") == "true"
    expect figures(estimate_of(order)) == "0 0.5221 0.5221" and visits_to_wheels() == "1900.00"
    expect rates_of(route_id)[0].figures() == ("stated", 0, `{"harden":0.9000,"scrap":0.1000}`)
  })
}

test "the shortfalls follow a correction, down and up" {
  with_server(() => {
    order = start_sure_scissors(8420)
    expect short_orders() == []

    _ = correct(order, 820)
    expect short_orders() == [order]
    expect manager().get("/shortfalls").int_at("items.0.estimate.blanks_to_start") == 22

    _ = correct(order, 842)
    expect estimate_of(order).json_at("chance_now") == "0.9519" and short_orders() == []
  })
}

test "a correction after an inspection leaves its pieces and history, and it can still be voided" {
  with_server(() => {
    route_id = draw("Scissors", scissors)
    order = add_order("PO-1", route_id, 675, blanks: 8420)
    tray = inspect(manager(), order, "grind", `{"harden":540,"scrap":60}`)
    listed = manager().get("/orders/{order}/inspections")

    expect correct(order, 842).json_at("waiting") == `{"grind":242,"harden":540}`
    expect counts(order) == (842, 782, 0, 60)
    expect estimate_of(order).json_at("chance_now") == "0.9808"
    expect rates_of(route_id)[0].figures() == ("history", 600, `{"harden":0.9000,"scrap":0.1000}`)
    expect listed.int_at("items.size") == 1
    expect manager().get("/orders/{order}/inspections").body == listed.body

    expect void(manager(), tray).json_at("order.waiting") == `{"grind":842}`
    expect estimate_of(order).json_at("chance_now") == "0.9519"
  })
}

test "a count can be raised from nothing, the same one changes nothing, and blanks still add" {
  with_server(() => {
    order = add_order("PO-1", draw("Scissors", scissors), 675)
    expect correct(order, 82).json_at("waiting") == `{"grind":82}`
    raised = correct(order, 820)
    expect raised.json_at("waiting") == `{"grind":820}`

    rows = test_db.read_rows()
    again = correct(order, 820)
    expect again.status() == 200 and again.body == raised.body and test_db.read_rows() == rows
    expect start_blanks(order, 22).int_at("started") == 842
  })
}

test "a correction to 0 empties its order, and leaves another alone" {
  with_server(() => {
    (route_id, order) = start_scissors()
    other = add_order("PO-2", route_id, 675, blanks: 820)
    before = manager().get("/orders/{other}").body
    expect visits_to_wheels() == "3800.00"

    expect correct(order, 0).json_at("waiting") == `{}`
    expect counts(order) == (0, 0, 0, 0) and blanks_for(order) == 820
    expect manager().get("/orders/{other}").body == before and visits_to_wheels() == "1900.00"
  })
}

test "the limit of a billion blanks goes by the corrected count" {
  with_server(() => {
    order = add_order("PO-1", draw("Scissors", scissors), 675, blanks: 1_000_000_000)
    expect start_blanks(order, 1).text_at("code") == "too_many"

    _ = correct(order, 820)
    expect start_blanks(order, 22).int_at("started") == 842

    raised = correct(order, 1_000_000_000)
    expect raised.status() == 200 and raised.json_at("waiting") == `{"grind":1000000000}`
    expect start_blanks(order, 1).text_at("code") == "too_many"
  })
}

test "only a manager corrects a count, and a bad correction changes nothing" {
  with_server(() => {
    (asma, (_, order)) = (add_account("Asma"), start_scissors())
    rows = test_db.read_rows()
    expect correct(order, 82, by: asma).status() == 403
    expect correct(order, 82, by: anonymous()).status() == 401
    expect correct(order + 1, 82).status() == 404

    path = "/orders/{order}/started"
    for bad in ["-1", "1.5", "1000000001", "null"] {
      expect manager().put(path, "\{\"started\":{bad}}").status() == 400
    }

    expect manager().put(path, `{}`).status() == 400 and manager().put(path, "").status() == 400
    expect test_db.read_rows() == rows
    expect manager().get("/orders/{order}").json_at("waiting") == `{"grind":820}`
  })
}

test "blanks that were written off as scrap can't be corrected away until that's voided" {
  with_server(() => {
    route_id = draw("Scissors", scissors)
    order = add_order("PO-1", route_id, 675, blanks: 8200)
    write_off = inspect(manager(), order, "grind", `{"scrap":7380}`)
    rows = test_db.read_rows()

    refused = correct(order, 820)
    expect refused.status() == 409 and refused.text_at("code") == "too_few"
    expect refused.text_at("error")
      == "The order has too few pieces waiting at grind to lower its count that far."
    expect test_db.read_rows() == rows

    _ = void(manager(), write_off)
    expect correct(order, 820).status() == 200 and counts(order) == (820, 820, 0, 0)
    expect blanks_for_675(route_id) == 820
  })
}

test "a correction can take away pieces that came back for rework, which a void then lacks" {
  with_server(() => {
    order = add_order("PO-1", draw("Scissors", scissors), 675, blanks: 10)
    _ = inspect(manager(), order, "grind", `{"harden":10}`)
    _ = inspect(manager(), order, "harden", `{"polish":10}`)
    rework = inspect(manager(), order, "polish", `{"finished":6,"grind":4}`)

    expect correct(order, 5).text_at("code") == "too_few"
    expect correct(order, 6).status() == 200 and counts(order) == (6, 0, 6, 0)
    expect void(manager(), rework).text_at("code") == "too_few"

    _ = correct(order, 10)
    expect void(manager(), rework).json_at("order.waiting") == `{"polish":10}`
  })
}

// The scissors, with a new first step.
fn trimmed() -> Text {
  `[{"name":"trim","bench":"press","sends_to":["grind"]},` + scissors.trim()[1..]
}

test "a correction goes by the first step as the route is drawn now" {
  with_server(() => {
    (route_id, order) = start_scissors()
    _ = redraw(route_id, "Scissors", trimmed())
    expect correct(order, 819).text_at("code") == "too_few"
    expect correct(order, 820).json_at("waiting") == `{"grind":820}`
    expect correct(order, 842).json_at("waiting") == `{"grind":820,"trim":22}`
    expect correct(order, 830).json_at("waiting") == `{"grind":820,"trim":10}`
  })
}

test "a late retry of a correction doesn't take away the blanks that were started since" {
  with_server(() => {
    order = add_order("PO-1", draw("Scissors", scissors), 675, blanks: 8200)
    keyed = manager().with_header("idempotency-key", "the typo")
    first = correct(order, 820, by: keyed)
    _ = start_blanks(order, 22)
    expect correct(order, 820, by: keyed).body == first.body and counts(order) == (842, 842, 0, 0)
  })
}

test "a piece isn't both corrected away and inspected, when those happen at once" {
  set_time_limit(5m)
  with_server(() => {
    route_id = draw("Scissors", scissors)
    order = add_order("PO-1", route_id, 5, blanks: 10)
    statuses = simulate(only: [], () => tasks.map_index(3, i => match i {
      0 => correct(order, 4).status()
      1 => inspect(manager(), order, "grind", `{"harden":7}`).status()
      else => start_blanks(order, 1).status()
    }))

    // The one blank is added if it came after the correction, and overwritten if it came before.
    outcome = (statuses, counts(order).0, rates_of(route_id)[0].inspected)
    expect outcome == ([200, 409, 200], 4, 0)
      or outcome == ([200, 409, 200], 5, 0)
      or outcome == ([409, 201, 200], 11, 7)
  })
}

test "a first step isn't dropped while a correction adds pieces to it" {
  set_time_limit(5m)
  with_server(() => {
    route_id = draw("Scissors", trimmed())
    order = add_order("PO-1", route_id, 5)
    statuses = simulate(only: [], () => tasks.map_index(2, i => match i {
      0 => correct(order, 5).status()
      else => redraw(route_id, "Scissors", scissors).status()
    }))

    outcome = (statuses, manager().get("/orders/{order}").json_at("waiting"))
    expect outcome == ([200, 409], `{"trim":5}`) or outcome == ([200, 200], `{"grind":5}`)
  })
}
