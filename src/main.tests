// A scene runs the real server beside an empty database, on a simulated network and clock. Those
// here are about the whole service, and each subject has a file in scenes/.
import sql
import tasks
import server/access_test { Customer }
import server/db { Schema }
import server/request_search
import server/scenarios { Reply }
import server/test_db
import ./ledger { Action, Ledger }
import ./samples { scissors }
import ./workshop {
  add_account, clear_confidence, correct, draw, drawing, estimate_of, inspect, manager, redraw,
  route_estimate, set_confidence, start_blanks, try_to_draw, try_to_order, void,
}

with scenarios
with Keys, KeyChecks = workshop.fake_keys()

pub fn with_server(scene: fn()) { test_db.run(main, database.Migrations.steps, scene) }

// The rows are put in before the server starts. To test an upgrade, give just the migrations that
// the earlier build had.
pub fn with_saved_rows(rows: Sql, migrations: [db.Step] = database.Migrations.steps, scene: fn()) {
  test_db.run(main, migrations, inserts: [rows], scene)
}

// ## Taking a name

// Every request that takes a name, with the code that it's refused by, and which names it shares.
table Taking | code: Str         | names: Str {
  drawing    | "name_taken"      | "routes"
  renaming   | "name_taken"      | "routes"
  account    | "name_taken"      | "accounts"
  order      | "reference_taken" | "orders"
}

fn Taking.send(self, route_id: Int) -> Reply {
  match self {
    :drawing => try_to_draw("Wanted", scissors)
    :renaming => redraw(route_id, "Wanted", scissors)
    :account => manager().post("/accounts", `{"name":"Wanted","role":"inspector"}`)
    :order => try_to_order("Wanted", route_id, 5)
  }
}

test "of two requests that take one name at once, the loser is told so by its code" {
  set_time_limit(5m)
  first = each(Taking.all)
  both = [first, each(Taking.all.filter(other => other.names == first.names))]
  with_server(() => {
    route_ids = [draw("Scissors", scissors), draw("Forceps", scissors)]
    replies = simulate(only: [], () => tasks.map_index(2, i => both[i].send(route_ids[i])))
    refused = replies.filter(reply => reply.status() >= 300)
    expect refused.map(reply => (reply.status(), reply.text_at("code")))
      == [(409, Text(first.code))]
  })
}

// ## Beside a plain ledger

test "the tallies equal the inspections that still count, after any mix of changes" (
  actions: [Action; 50],
) {
  set_time_limit(5m)
  with_server(() => {
    var model = Ledger.open()
    for done, action in actions {
      model.act(action)
      model.check_tallies()
      if done % 10 == 9 { model.check_estimates() }
    }
  })
}

// ## Every route at once

fn set_up_workshop(name: Str) -> Customer {
  (boss, inspector) = (add_account("{name} manager", "manager"), add_account("{name} inspector"))
  route_id = boss.post("/routes", drawing("{name} scissors", scissors)).int_at("id")
  _ = boss.put("/routes/{route_id}", drawing("{name} scissors", scissors))
  _ = boss.put("/routes/{route_id}", workshop.redrawing("{name} scissors", scissors, [
    "grind", "polish",
  ]))
  order = try_to_order(name, route_id, 3, "0.9", by: boss).int_at("id")
  _ = clear_confidence(order, by: boss)
  _ = set_confidence(order, "0.95", by: boss)
  _ = start_blanks(order, 90, by: boss)
  _ = correct(order, 9, by: boss)
  _ = void(inspector, inspect(inspector, order, "grind", `{"scrap":1}`))
  _ = inspect(inspector, order, "grind", `{"harden":2,"scrap":1}`)
  _ = route_estimate(route_id, 3, by: boss)
  _ = route_estimate(route_id, 3, "0.95", by: boss)
  _ = estimate_of(order, "0.95", by: boss)

  Customer {
    people: [boss, inspector],
    refused: [
      (inspector, "GET POST /accounts/*"),
      (inspector, "POST PUT /routes/*"),
      (inspector, "POST /orders"),
      (inspector, "POST /orders/:id/blanks"),
      (inspector, "PUT /orders/:id/started"),
      (inspector, "PUT DELETE /orders/:id/confidence"),
    ],
    never_changes: [
      ([inspector], "select * from route"),
      (
        [inspector],
        "select id, reference, route_id, quantity, confidence, started from work_order",
      ),
    ],
  }
}

// There's one workshop, so all its people share their data, and this tests their roles.
test "no request lets a stranger in, or lets an inspector do a manager's work" {
  set_time_limit(5m)
  access_test.run(with_server, set_up_workshop, [:shared("/*")], read_rows: test_db.rows)
}

test "no sequence of requests breaks a rule or gets a 500" (seed: request_search.Seed) {
  set_time_limit(5m)
  request_search.run(with_server, seed, set_up_workshop)
}
