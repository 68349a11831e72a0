// Inspectors record where the pieces that they looked at went.
import error
import json { Json }
import sql { Row }
import server/db { Page, Tx }
import server/http { Created, MaybeStaff, SignedIn }
import server/owned
import server/row
import server/row_ids { Id }
import server/verbs { Verbs }
import ./access { Bearer, Inspections }
import ./history
import ./names { Name }
import ./orders
import ./pieces { Count, Move }
import ./refusals
import ./route { Route }
import ./routes

pub fn add_routes(edit router: http.Router<Bearer>) {
  router.change("POST /orders/:id/inspections", record)
  router.query("GET /orders/:id/inspections", list)
  router.change("POST /inspections/:id/void", void)
}

// How many of the pieces at a step were sent to each place.
data Report is Json { step: Name, sent: Map<Name, Count> }

data Sent { counts: Map<Name, Count> }
Sent is Json { is_saved = true }

fn Sent.moves(self) -> List<Move> { @counts.map((place, count) => Move { place, pieces: count }) }

data Stored is Row {
  id: Id<Inspections>,
  order_id: Int,
  inspector_id: Int,
  recorded_at: Moment,
  step: Text,
  sent: json.AsText<Sent>,
  voided_by: Int?,
}

data Shown is Json {
  id: Id<Inspections>,
  inspector_id: Int,
  recorded_at: Moment,
  step: Text,
  sent: Map<Name, Count>,
  voided_by: Int?,
}

Shown is row_ids.Searchable { skip sent }

fn Stored.shown(self) -> Shown {
  Shown {
    id: @id,
    inspector_id: @inspector_id,
    recorded_at: @recorded_at,
    step: @step,
    sent: @sent.value.counts,
    voided_by: @voided_by,
  }
}

data Outcome is Json { inspection: Shown, order: orders.Shown }

fn record(caller: SignedIn<Bearer>, edit tx: Tx, id: Int, report: Report) -> Created<Outcome> {
  access.hold_token(edit tx, caller)
  var order = orders.load(edit tx, id)
  sent = Sent { counts: report.sent }
  check_report(routes.load(edit tx, order.route_id), report)
  order.pieces.send(report.step, sent.moves()) catch short { fail too_few(short) }

  orders.save_pieces(edit tx, order)
  stored = row.required(tx.execute_one<Stored>("""
    insert into {access.own_inspections(caller)} (order_id, inspector_id, step, sent)
    values ({id}, {access.account_id(caller)}, {report.step}, {json.AsText(sent)}) returning *
    """))

  history.add(edit tx, order.route_id, stored.id.value, report.step, sent.moves())
  Created(Outcome { inspection: stored.shown(), order: order.shown() })
}

// Pieces only leave one of the route's steps, and only along an arrow that's drawn from it.
fn check_report(drawn: Route, report: Report) {
  claim if succeeds {
    any step in drawn.steps {
      step.name == report.step and every place, _ in report.sent { step.sends_to.has(place) }
    }
  }

  claim succeeds
    == (drawn.step_named(report.step) is some(named)
      and (every place, _ in report.sent { named.sends_to.has(place) })
      and any _, count in report.sent { count > 0 })

  step = drawn.step_named(report.step) else fail refusals.unknown_step(report.step)
  for place, _ in report.sent {
    if not step.sends_to.has(place) {
      fail refusals.about_arrow(
        error.new(422, code: "no_arrow"),
        `The route has no arrow from {step} to {place}.`,
        step.name,
        place,
      )
    }
  }

  if report.sent.all((_, count) => count == 0) {
    fail error.new(422, "An inspection has at least one piece.", code: "no_pieces")
  }
}

// Takes back an inspection that was recorded by mistake. It stays in the list, marked as void.
fn void(user: MaybeStaff<Bearer>, edit tx: Tx, id: Int) -> Outcome {
  access.hold_token(edit tx, user.caller)
  stored = error.found(tx.find<Stored>(access.inspections(), id))
  voidable = access.voidable_inspections(user)
  if tx.find<Stored>(voidable, id) is none {
    fail error.forbidden("Only its inspector or a manager may void an inspection.")
  }

  if stored.voided_by is not none {
    fail error.conflict("It's void already.", code: "already_void")
  }

  var order = orders.load(edit tx, stored.order_id)
  if routes.load(edit tx, order.route_id).step_named(stored.step) is none {
    fail refusals.about_step(
      error.conflict(code: "step_gone"),
      `The route no longer has a step called {step}.`,
      stored.step,
    )
  }

  moves = stored.sent.value.moves()
  order.pieces.recall(stored.step, moves) catch short { fail too_few(short) }

  orders.save_pieces(edit tx, order)
  history.take_back(edit tx, order.route_id, id, stored.step, moves)
  voided = row.required(tx.execute_one<Stored>("""
    update {voidable} set voided_by = {access.account_id(user.caller)} where id = {id} returning *
    """))

  Outcome { inspection: voided.shown(), order: order.shown() }
}

fn too_few(short: pieces.TooFew) -> error.Error {
  refusals.about_step(
    error.conflict(code: "too_few"),
    `The order doesn't have that many pieces at {step}.`,
    short.place,
  )
}

fn list(_: SignedIn<Bearer>, edit tx: Tx, id: Int, paging: owned.Wanted<100>) -> Page<Shown> {
  _ = orders.load(edit tx, id)
  page = tx.page<Stored>(access.inspections().where("order_id = {id}"), "id", paging.page())
  Page { items: page.items.map(stored => stored.shown()), next: page.next }
}
