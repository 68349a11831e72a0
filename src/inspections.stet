// Inspectors record where the pieces that they looked at went.
import error
import json { Json }
import sql { Row }
import server/db { Page, Tx }
import server/http { Created, SignedIn }
import server/owned
import server/row
import server/row_ids { Id }
import server/verbs { Verbs }
import ./access { Inspections }
import ./history
import ./names { Name }
import ./orders
import ./pieces { Count, Move }
import ./refusals
import ./route { Route }
import ./routes

pub fn add_routes(edit router: http.Router<Text>) {
  router.change("POST /orders/:id/inspections", record)
  router.query("GET /orders/:id/inspections", list)
}

// How many of the pieces at a step were sent to each place.
data Report is Json { step: Name, sent: Map<Name, Count> }

data Sent { counts: Map<Name, Count> }
Sent is Json { is_saved = true }

fn Sent.moves(self) -> List<Move> { @counts.map((place, count) => Move { place, pieces: count }) }

data Stored is Row {
  id: Id<Inspections>,
  order_id: Int,
  inspector_id: Int,
  recorded_at: Moment,
  step: Text,
  sent: json.AsText<Sent>,
}

data Shown is Json {
  id: Id<Inspections>,
  inspector_id: Int,
  recorded_at: Moment,
  step: Text,
  sent: Map<Name, Count>,
}

Shown is row_ids.Searchable { skip sent }

fn Stored.shown(self) -> Shown {
  Shown {
    id: @id,
    inspector_id: @inspector_id,
    recorded_at: @recorded_at,
    step: @step,
    sent: @sent.value.counts,
  }
}

data Outcome is Json { inspection: Shown, order: orders.Shown }

fn record(caller: SignedIn<Text>, edit tx: Tx, id: Int, report: Report) -> Created<Outcome> {
  var order = orders.load(edit tx, id)
  sent = Sent { counts: report.sent }
  check_report(routes.load(edit tx, order.route_id), report)
  order.pieces.send(report.step, sent.moves()) catch short { fail too_few(short) }

  orders.save_pieces(edit tx, order)
  history.add(edit tx, order.route_id, report.step, sent.moves())
  stored = row.required(tx.execute_one<Stored>("""
    insert into {access.own_inspections(caller)} (order_id, inspector_id, step, sent)
    values ({id}, {access.account_id(caller)}, {report.step}, {json.AsText(sent)}) returning *
    """))

  Created(Outcome { inspection: stored.shown(), order: order.shown() })
}

// Pieces only leave one of the route's steps, and only along an arrow that's drawn from it.
fn check_report(drawn: Route, report: Report) {
  claim if succeeds {
    any step in drawn.steps {
      step.name == report.step and every place, _ in report.sent { step.sends_to.has(place) }
    }
  }

  step = drawn.step_named(report.step) else fail refusals.about_step(
    error.new(422, code: "unknown_step"),
    `The route has no step called {step}.`,
    report.step,
  )

  for place, _ in report.sent {
    if not step.sends_to.has(place) {
      fail refusals.about_step(
        error.new(422, code: "no_arrow"),
        `The route has no arrow from {step} to {place}.`,
        step.name,
        place,
      )
    }
  }

  if report.sent.all((_, count) => count == 0) {
    fail error.new(422, "An inspection has at least one piece.", code: "no_pieces")
  }
}

fn too_few(short: pieces.TooFew) -> error.Error {
  refusals.about_step(
    error.conflict(code: "too_few"),
    `The order doesn't have that many pieces at {step}.`,
    short.place,
  )
}

fn list(_: SignedIn<Text>, edit tx: Tx, id: Int, paging: owned.Wanted<100>) -> Page<Shown> {
  _ = orders.load(edit tx, id)
  page = tx.page<Stored>(access.inspections().where("order_id = {id}"), "id", paging.page())
  Page { items: page.items.map(stored => stored.shown()), next: page.next }
}
