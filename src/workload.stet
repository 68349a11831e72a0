// Where the pieces that are in progress will pile up, over all of the workshop's routes.
import json { Json }
import ./doubts
import ./forecast { Amount, BenchLoad, Reason }
import ./rates { RatedRoute }

// One route's pieces in progress, over all its orders. `piles` has those at each step.
pub data Underway { route_id: Int, rated: RatedRoute, piles: Map<Text, Int> }

// `visits` is none if the bench is on a route whose estimate is withheld, since a total that left
// that route out would look too light. So benches are ranked by `least_visits`, in which each piece
// that's waiting on such a route counts for the one visit that it's sure to make.
pub data Bench { bench: Text, waiting: Int = 0, visits: Amount?, least_visits: Amount = 0 }

pub Bench is Json {
  writes_null = true
  skip least_visits
}

pub data WithheldRoute is Json { route_id: Int, reason: Reason, steps: List<Text> }
pub data Workload is Json { benches: List<Bench>, withheld: List<WithheldRoute> }

spec fn Underway.starts(self) -> [Bool] { forecast.has_pieces(@rated.drawn.steps, @piles) }

// Whether a piece in progress can reach a step that has no history or stated rate.
spec fn Underway.reaches_no_rate(self) -> Bool {
  doubts.is_reached(:no_rate, @rated.drawn.steps, @rated.history, @starts())
}

spec fn Underway.is_listed_as(self, listed: WithheldRoute) -> Bool {
  listed.route_id == @route_id
    and listed.reason == :no_rate
    and doubts.are_named(listed.steps, :no_rate, @rated.drawn.steps, @rated.history, @starts())
}

spec fn Underway.uses_bench(self, bench: Str) -> Bool {
  any step in @rated.drawn.steps { step.bench == bench }
}

pub fn of(work: [Underway]) -> Workload {
  claim every part in work {
    if part.reaches_no_rate() {
      any listed in result.withheld { part.is_listed_as(listed) }
    }
  }

  claim every listed in result.withheld {
    if listed.reason == :no_rate {
      any part in work { part.reaches_no_rate() and part.is_listed_as(listed) }
    }
  }

  // No bench is shown a figure that leaves out work which couldn't be estimated for lack of a rate.
  claim every part in work {
    every shown in result.benches {
      if part.reaches_no_rate() and part.uses_bench(shown.bench) { shown.visits is none }
    }
  }

  var benches = Map<Text, Bench>(), withheld = List<WithheldRoute>()
  for done, part in work {
    // Once a bench's figure is withheld, no later route brings it back.
    invariant every at in 0..done {
      every bench: Text {
        if work[at].reaches_no_rate() and work[at].uses_bench(bench) { is_unknown(benches, bench) }
      }
    }

    rated = part.rated
    loads = some(forecast.for_underway(rated.drawn, rated.history, part.piles)) catch why {
      withheld.push(WithheldRoute { route_id: part.route_id, reason: why.reason, steps: why.steps })
      none
    }

    add_route(edit benches, part, loads)
  }

  Workload {
    benches: benches.values().sorted_by(bench => (-bench.least_visits.units, bench.bench[..])),
    withheld,
  }
}

spec fn is_by_name(benches: Map<Text, Bench>) -> Bool {
  every name, total in benches { total.bench == name }
}

spec fn is_unknown(benches: Map<Text, Bench>, bench: Str) -> Bool {
  benches.get(bench) is some(total) and total.visits is none
}

// `loads` is none if the route's estimate is withheld.
fn add_route(edit benches: Map<Text, Bench>, part: Underway, loads: List<BenchLoad>?) {
  proved require is_by_name(benches)
  claim is_by_name(benches)
  claim every bench: Text {
    is_unknown(benches, bench)
      == (is_unknown(old benches, bench) or (loads is none and part.uses_bench(bench)))
  }

  for done, step in part.rated.drawn.steps {
    invariant is_by_name(benches)
    invariant every bench: Text {
      is_unknown(benches, bench)
        == (is_unknown(old benches, bench)
          or (loads is none and any at in 0..done { part.rated.drawn.steps[at].bench == bench }))
    }

    edit total = benches.get_or_insert(step.bench, Bench { bench: step.bench, visits: some(0) })
    waiting = part.piles.get(step.name) else 0
    total.waiting += waiting
    if loads is none {
      total.visits = none
      total.least_visits += Amount.units(waiting * 100)
    }
  }

  spec before = benches
  for load in loads else [] {
    invariant is_by_name(benches)
    invariant every bench: Text { is_unknown(benches, bench) == is_unknown(before, bench) }

    edit total = benches.get(load.bench) else panic("each of the route's benches was added")
    total.visits = total.visits.map(so_far => so_far + load.visits)
    total.least_visits += load.visits
  }
}
