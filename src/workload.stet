// Where the pieces that are in progress will pile up, over all of the workshop's routes.
import json { Json }
import ./forecast { Amount, Reason }
import ./rates { History }
import ./route { Route }

// One route's pieces in progress, over all its orders. `waiting` has those at each step.
pub data Underway { route_id: Int, drawn: Route, history: History, waiting: Map<Text, Int> }

// `visits` is none if the bench is on a route whose estimate is withheld, since a total that left
// that route out would look too light.
pub data Bench { bench: Text, waiting: Int = 0, visits: Amount? }
pub Bench is Json { writes_null = true }

pub data WithheldRoute is Json { route_id: Int, reason: Reason, steps: List<Text> }
pub data Workload is Json { benches: List<Bench>, withheld: List<WithheldRoute> }

pub fn of(work: [Underway]) -> Workload {
  var benches = Map<Text, Bench>(), withheld = List<WithheldRoute>()
  for part in work {
    loads = some(forecast.for_underway(part.drawn, part.history, part.waiting)) catch why {
      withheld.push(WithheldRoute { route_id: part.route_id, reason: why.reason, steps: why.steps })
      none
    }

    for step in part.drawn.steps {
      edit total = benches.get_or_insert(step.bench, Bench { bench: step.bench, visits: some(0) })
      total.waiting += part.waiting.get(step.name) else 0
      if loads is none { total.visits = none }
    }

    for load in loads else [] {
      edit total = benches.get(load.bench) else panic("each of the route's benches was added")
      total.visits = total.visits.map(so_far => so_far + load.visits)
    }
  }

  Workload {
    benches: benches.values().sorted_by(bench => (-bench.least_visits().units, bench.bench[..])),
    withheld,
  }
}

// Each piece that's waiting will make one visit, whatever else is unknown.
fn Bench.least_visits(self) -> Amount { @visits else Amount.units(@waiting * 100) }
