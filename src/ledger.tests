// A plain model of the workshop, to run beside the server. It keeps no totals: it lists what was
// started, corrected and inspected, and works out the pieces and the history from those lists each
// time.
import json
import server/scenarios { Reply }
import server/test_db
import ./forecast
import ./names { Name }
import ./pieces { Pieces }
import ./rates { History, RatedRoute }
import ./route { Route, Step }
import ./workload { Underway }
import ./workshop { manager }

// ## Actions

// The ways that a route is drawn. Each differs from the plain one as its name says. Reordering
// also changes the first step, and the step that loses an arrow loses its stated rates too.
pub type Sketch = plain | reordered | arrow_added | rated_arrow_added | arrow_dropped | step_dropped

fn Sketch.steps(self) -> List<Step> {
  grind = step("grind", ["polish", "scrap", "grind"])
  polish = step("polish", ["finished", "grind", "scrap"])
  match self {
    :plain => [grind, polish]
    :reordered => [polish, grind].map(same => Step { ..same, sends_to: same.sends_to.reversed() })
    :arrow_added => [step("grind", ["polish", "scrap", "grind", "finished"]), polish]
    :rated_arrow_added => [step("grind", ["finished", "polish", "scrap", "grind"]), polish]
    :arrow_dropped => [grind, Step { ..step("polish", ["finished", "scrap"]), rates: none }]
    :step_dropped => [step("grind", ["finished", "scrap"])]
  }
}

// Every piece is stated to take the first arrow.
fn step(name: Name, sends_to: List<Name>) -> Step {
  Step { name, bench: "{name} bench", sends_to, rates: Map.of_pairs([(copy sends_to[0], 1)]) }
}

pub type RouteId = Int where 1 <= it <= 2
pub type OrderId = Int where 1 <= it <= 3
pub type Few = Int where 0 <= it <= 2
pub type Difference = Int where -3 <= it <= 3
pub type Station = grind | polish

// The steps that a redrawing names in `forget`.
pub type Forget = nothing | one(Station) | both

fn Forget.names(self) -> List<Str> {
  match self {
    :nothing => []
    :one(station) => [station.name]
    :both => ["grind", "polish"]
  }
}

// `inspect` has a count for each of its step's arrows. `void` counts back from the last inspection.
// `correct` has how far the new count is from the old.
pub type Action =
  | start(OrderId)
  | correct(OrderId, Difference)
  | inspect(OrderId, Station, [Few; 4])
  | void(u8)
  | redraw(RouteId, Sketch, Forget)

// ## The model

const quantity = 20
const batch = 3

// The first two orders share a route.
fn route_of(order: Int) -> Int {
  if order <= 2 { 1 } else { 2 }
}

// Blanks that were added at a step. A correction may add fewer than none.
data Start { order: Int, step: Text, blanks: Int }

data Entry {
  id: Int,
  order: Int,
  step: Text,
  sent: Map<Text, Int>,
  is_void: Bool = false,
  is_forgotten: Bool = false,
}

pub type Ledger {
  drawings: Map<Int, List<Step>> = Map(),
  starts: List<Start> = [],
  entries: List<Entry> = [],
}

// This sets up the scene's server to match.
pub fn Ledger.open() -> Ledger {
  var ledger = Ledger {}
  for id in 1..=2 {
    expect workshop.draw("Route {id}", json.encode(Sketch.plain.steps())) == id
    ledger.drawings[id] = Sketch.plain.steps()
  }

  for id in 1..=3 {
    expect workshop.add_order("PO-{id}", route_of(id), quantity, blanks: batch) == id
    ledger.starts.push(Start { order: id, step: "grind", blanks: batch })
  }

  ledger
}

fn Ledger.first_step(self, order: Int) -> Text { Text(@drawings[route_of(order)][0].name) }

fn Ledger.started(self, order: Int) -> Int {
  @starts.sum(start => if start.order == order { start.blanks } else { 0 })
}

fn Ledger.held(self, order: Int, place: Str) -> Int {
  var count = @starts.sum(start => if start.order == order and start.step == place {
    start.blanks
  } else {
    0
  })

  for entry in @entries {
    if entry.order != order or entry.is_void { continue }
    count += entry.sent.get(place) else 0
    if entry.step == place { count -= entry.sent.values().sum() }
  }

  count
}

fn Ledger.held_on_route(self, route_id: Int, place: Str) -> Int {
  [1, 2, 3].sum(order => if route_of(order) == route_id { @held(order, place) } else { 0 })
}

fn Ledger.history(self, route_id: Int) -> History {
  var history = History()
  for entry in @entries {
    if route_of(entry.order) != route_id or entry.is_void or entry.is_forgotten { continue }
    for place, count in entry.sent {
      if count > 0 {
        history.get_or_insert((copy entry.step, copy place), 0) += count
      }
    }
  }

  history
}

// A step's arrows in alphabetical order, or none if it isn't drawn.
fn arrows(steps: [Step], name: Str) -> List<Text>? {
  found = try steps.first_where(drawn => drawn.name == name)
  found.sends_to.map(place => Text(place)).sorted()
}

fn begins_again(earlier: [Step], later: [Step], name: Str) -> Bool {
  had = arrows(earlier, name) else return true
  now = later.first_where(drawn => drawn.name == name) else return true
  had.any(place => not now.sends_to.any(kept => kept == place))
    or (now.rates is some(stated) and stated.any((place, rate) => rate > 0 and not had.has(place)))
}

// ## Acting on both

pub fn Ledger.act(edit self, action: Action) {
  match action {
    :start(order) => {
      expect workshop.start_blanks(order, batch).status() == 200
      @starts.push(Start { order, step: @first_step(order), blanks: batch })
    }
    :correct(order, difference) => @correct(order, difference)
    :inspect(order, station, counts) => @inspect(order, station.name, counts)
    :void(back) => if not @entries.is_empty() {
      @void(@entries.size - 1 - Int(back) % @entries.size)
    }
    :redraw(route_id, sketch, forget) => @redraw(route_id, sketch.steps(), forget.names())
  }
}

fn outcome(reply: Reply) -> Text {
  if reply.status() < 300 { "ok" } else { reply.text_at("code") }
}

fn Ledger.correct(edit self, order: Int, difference: Int) {
  (first, started) = (@first_step(order), @started(order) + difference)
  reply = workshop.correct(order, started)
  if started < 0 {
    expect reply.status() == 400
  } else if @held(order, first) + difference < 0 {
    expect outcome(reply) == "too_few"
  } else {
    expect outcome(reply) == "ok"
    @starts.push(Start { order, step: first, blanks: difference })
  }
}

fn Ledger.inspect(edit self, order: Int, name: Str, counts: [Few]) {
  places = arrows(@drawings[route_of(order)], name)
  var sent = Map<Text, Int>()
  for at, place in places else [] { sent[place] = counts[at] }

  total = sent.values().sum()
  wanted = if places is none {
    "unknown_step"
  } else if total == 0 {
    "no_pieces"
  } else if total > @held(order, name) {
    "too_few"
  } else {
    "ok"
  }

  reply = workshop.inspect(manager(), order, name, json.encode(sent))
  expect outcome(reply) == wanted
  if wanted == "ok" {
    @entries.push(Entry { id: reply.int_at("inspection.id"), order, step: name, sent })
  }
}

fn Ledger.void(edit self, at: Int) {
  entry = copy @entries[at]
  wanted = if entry.is_void {
    "already_void"
  } else if arrows(@drawings[route_of(entry.order)], entry.step) is none {
    "step_gone"
  } else if entry.sent.any(
    (place, count) => place != entry.step and count > @held(entry.order, place)
  ) {
    "too_few"
  } else {
    "ok"
  }

  expect outcome(manager().post("/inspections/{entry.id}/void", "")) == wanted
  if wanted == "ok" { @entries[at].is_void = true }
}

fn Ledger.redraw(edit self, route_id: Int, take later: List<Step>, forget: [Str]) {
  earlier = copy @drawings[route_id]
  strands = earlier.any(
    drawn => arrows(later, drawn.name) is none and @held_on_route(route_id, drawn.name) > 0
  )
  loses = @history(route_id)
    .any((arrow, _) => begins_again(earlier, later, arrow.0) and not forget.has(arrow.0))
  wanted = if forget.any(name => arrows(earlier, name) is none) {
    "unknown_step"
  } else if strands {
    "step_in_use"
  } else if loses {
    "history_lost"
  } else {
    "ok"
  }

  reply = workshop.redraw(route_id, "Route {route_id}", json.encode(later), forget)
  expect outcome(reply) == wanted
  if wanted != "ok" { return }

  // Nothing else forgets an entry, so the tallies differ if the server loses any other.
  for edit entry in @entries {
    if route_of(entry.order) == route_id and forget.has(entry.step) { entry.is_forgotten = true }
  }

  @drawings[route_id] = later
}

// ## Comparing them

pub fn Ledger.check_tallies(self) {
  wanted =
    [1, 2].flat_map(id => @history(id).map((arrow, count) => "{id} {arrow.0} {arrow.1} {count}"))
  stored =
    test_db.rows("select concat_ws(' ', route_id, step, place, pieces) from tally where pieces > 0")
  expect stored.filter_map(row => copy row[0]).sorted() == wanted.sorted()
}

// The arithmetic is proved and tested elsewhere. This is about what the server gives it to work on.
pub fn Ledger.check_estimates(self) {
  for order in 1..=3 {
    counted = @pieces(order)
    expect workshop.counts(order)
      == (counted.started, counted.in_progress(), counted.finished, counted.scrapped)
    expect workshop.estimate_of(order).body == @estimate(route_of(order), counted)
  }

  var work = List<Underway>()
  for route_id, steps in @drawings {
    expect workshop.route_estimate(route_id, quantity).body == @estimate(route_id, Pieces())
    piles = Map.of(Station.all, at => (Text(at.name), @held_on_route(route_id, at.name)))
    if piles.values().sum() > 0 {
      rated = RatedRoute { drawn: Route(steps), history: @history(route_id) }
      work.push(Underway { route_id, rated, piles })
    }
  }

  expect manager().get("/benches").body == json.encode(workload.of(work))
}

fn Ledger.pieces(self, order: Int) -> Pieces {
  waiting = Map.of(Station.all, at => (Text(at.name), @held(order, at.name)))
  Pieces.restore(@started(order), waiting, @held(order, "finished"), @held(order, "scrap"))
    else panic("the model's pieces add up")
}

fn Ledger.estimate(self, route_id: Int, counted: Pieces) -> Text {
  drawn = Route(@drawings[route_id])
  made = forecast.for_order(drawn, @history(route_id), quantity, counted) catch why {
    return `{"status":"withheld",` + json.encode(why)[1..]
  }

  `{"status":"estimated",` + json.encode(made)[1..]
}
