// The manager draws routes, and everyone can look them up.
import error
import json { Json }
import sql { Row }
import server/db { Page, Tx }
import server/http { Created, SignedIn, Staff }
import server/owned
import server/row_ids { Id }
import server/verbs { Verbs }
import ./access { Bearer, Routes }
import ./history
import ./names { Name }
import ./orders
import ./rates { RatedRoute }
import ./redrawing
import ./refusals
import ./route { Flaw, Route, Step }

pub fn add_routes(edit router: http.Router<Bearer>) {
  // This fits the most steps, with every arrow drawn between them and names of a usual length.
  router.with(http.Options { max_body: 1 << 20, cpu: 2s }, group => {
    group.change("POST /routes", draw)
    group.change("PUT /routes/:id", redraw)
  })

  router.read("GET /routes", list)
  router.query("GET /routes/:id", show)
}

data Drawing is Json { name: Name, steps: List<Step> }

// `forget` names the steps that are to begin their history again.
data Redrawing is Json { name: Name, steps: List<Step>, forget: List<Text>? }

data Drawn is Json { id: Id<Routes>, name: Text, steps: List<Step> }
Drawn is row_ids.Searchable { skip steps }

// A route is only ever read and written whole, so its steps are kept in one column.
data SavedSteps { steps: List<Step> }
SavedSteps is Json { is_saved = true }

data Stored is Row { id: Id<Routes>, name: Text, drawing: json.AsText<SavedSteps> }

pub fn load(edit tx: Tx, id: Int) -> Route {
  stored = tx.find<Stored>(access.routes(), id) else fail error.not_found("There's no such route.")
  Route(stored.drawing.value.steps) catch _ { panic("only a route that was accepted is saved") }
}

pub fn load_rated(edit tx: Tx, id: Int) -> RatedRoute {
  RatedRoute { drawn: load(edit tx, id), history: history.load(edit tx, id) }
}

fn draw(manager: Staff<Bearer>, edit tx: Tx, new: Drawing) -> Created<Drawn> {
  access.hold_token(edit tx, http.caller_of_staff(manager))
  accepted = accept(new.steps)
  id = tx.execute_one<Id<Routes>>("""
    insert into {access.routes_for_manager(manager)} (name, drawing)
    values ({new.name}, {to_save(accepted)})
    on conflict (name) do nothing returning id
    """)
    else fail name_taken()

  Created(Drawn { id, name: new.name, steps: accepted.steps })
}

// The new drawing applies at once to all of the route's orders. Steps are matched by name.
fn redraw(manager: Staff<Bearer>, edit tx: Tx, id: Id<Routes>, new: Redrawing) -> Drawn {
  access.hold_token(edit tx, http.caller_of_staff(manager))
  (earlier, named) = (load(edit tx, id.value), new.forget else [])

  // Each of these may refuse the redrawing, and their order is a rule in NOTES.md. Lost history is
  // last, so that a manager is never asked to give up history for a drawing that can't be saved.
  accepted = accept(new.steps)
  check_steps_are_on(earlier, named)
  check_name_is_free(edit tx, id, new.name)
  check_no_piece_is_stranded(edit tx, id.value, accepted)
  recorded = history.load(edit tx, id.value)
  forgotten = redrawing.steps_to_forget(earlier, accepted, recorded, named) catch lost {
    fail history_lost(lost.steps)
  }

  history.forget(edit tx, id.value, forgotten)

  // The name was free, but a route may be being drawn with it at this same moment.
  _ = tx.try_execute("""
    update {access.routes_for_manager(manager)} set name = {new.name}, drawing = {to_save(accepted)}
    where id = {id}
    """) catch error.Error { cause: :duplicate(_), .. } {
    fail name_taken()
  }

  Drawn { id, name: new.name, steps: accepted.steps }
}

fn check_steps_are_on(drawn: Route, names: [Text]) {
  if names.first_where(name => drawn.step_named(name) is none) is some(unknown) {
    fail refusals.unknown_step(unknown)
  }
}

// Saving the route would find a taken name too, but only after the refusals that have to follow it.
fn check_name_is_free(edit tx: Tx, id: Id<Routes>, name: Name) {
  other = tx.one<Int>("select id from {access.routes()} where name = {name} and id <> {id}")
  if other is not none { fail name_taken() }
}

fn check_no_piece_is_stranded(edit tx: Tx, id: Int, later: Route) {
  for step in orders.steps_in_use(edit tx, id) {
    if later.step_named(step) is none {
      fail refusals.about_step(
        error.conflict(code: "step_in_use"),
        `Pieces are waiting at {step}, so it has to stay.`,
        step,
      )
    }
  }
}

fn history_lost(steps: [Text]) -> error.Error {
  refusals.about_names(
    error.conflict(code: "history_lost"),
    `These steps would lose their history, and aren't named in forget: {names}.`,
    steps,
  )
}

fn to_save(accepted: Route) -> json.AsText<SavedSteps> {
  json.AsText(SavedSteps { steps: accepted.steps })
}

fn name_taken() -> error.Error {
  error.conflict("A route has that name already.", code: "name_taken")
}

data Listed is Json, Row { id: Int, name: Text }

fn list(_: SignedIn<Bearer>, paging: owned.Wanted<100>) -> Page<Listed> {
  db.page<Listed>(access.routes(), "id", paging.page())
}

fn show(_: SignedIn<Bearer>, edit tx: Tx, id: Int) -> Drawn {
  stored = error.found(tx.find<Stored>(access.routes(), id))
  Drawn { id: stored.id, name: stored.name, steps: stored.drawing.value.steps }
}

fn accept(steps: [Step]) -> Route {
  Route(steps) catch flaw { fail refusal_for(flaw) }
}

fn refusal_for(flaw: Flaw) -> error.Error {
  bad = error.new(422, code: "bad_route")
  match flaw {
    :step_count => error.new(422, "A route has 1 to {route.max_steps} steps.", code: "bad_route")
    :reserved_name(step) => refusals.about_step(bad, `No step may be called {step}.`, step)
    :repeated_name(step) => refusals.about_step(bad, `Two steps are called {step}.`, step)
    :unknown_place(step, place) => refusals.about_arrow(
      bad,
      `The step {step} sends to {place}, which isn't a step.`,
      step,
      place,
    )
    :repeated_arrow(step, place) =>
      refusals.about_arrow(bad, `The step {step} lists {place} twice.`, step, place)
    :rate_without_arrow(step, place) => refusals.about_arrow(
      bad,
      `The step {step} has a rate for {place}, but doesn't send there.`,
      step,
      place,
    )
    :rates_not_whole(step) =>
      refusals.about_step(bad, `The rates of {step} don't add up to 1.`, step)
    :no_way_out(steps) => refusals.about_names(
      error.new(422, code: "no_way_out"),
      `These steps can't lead to completion or scrap: {names}.`,
      steps,
    )
  }
}
