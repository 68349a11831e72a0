// Routes of four steps for tests to generate, and a plain model of what happens to their pieces.
import ./forecast { Amount }
import ./names { Name }
import ./rates { History }
import ./route { Rate, Route, Step }

pub type Weight = Int where 0 <= it <= 3
pub data Drawn { to_steps: [Weight; 4], finished: Weight, scrapped: Weight, waiting: Weight }

const places: List<Name> = ["0", "1", "2", "3", "finished", "scrap"]
const stated_rates: List<Rate> = [0.1001, 0.2, 0.1, 0.1, 0.3999, 0.1]

// How many of a route's steps have those rates stated, and how many pieces each unit of a weight
// puts in the history. With trays of ten, a step can have more or fewer than 100.
pub table Setup | stated_steps: Int | tray: Int {
  unstated      | 0                 | 1
  early         | 4                 | 1
  mixed         | 2                 | 10
}

// The pieces that have gone to each of the places.
fn Drawn.sent(self, setup: Setup) -> List<Int> {
  (@to_steps.map(weight => Int(weight)) + [Int(@finished), Int(@scrapped)]).map(
    weight => weight * setup.tray
  )
}

// A step's rate for each of the places. One with nothing to go by keeps its pieces.
fn rates_in_force(step: Drawn, at: Int, setup: Setup) -> List<F64> {
  sent = step.sent(setup)
  n = sent.sum()
  List.filled_by(places.size, to => {
    if at < setup.stated_steps and n < 100 {
      return (F64(sent[to]) + F64(100 - n) * F64(stated_rates[to].units) / 1e4) / 100.0
    }

    if n > 0 { F64(sent[to]) / F64(n) } else if to == at { 1.0 } else { 0.0 }
  })
}

pub data Rounds { visits: List<F64>, finished: F64, left: F64 }

// The plain way: move all the pieces on by one step, again and again, until next to none is left.
pub fn by_rounds(steps: [Drawn], setup: Setup = :unstated) -> Rounds {
  in_force = List.filled_by(4, at => rates_in_force(steps[at], at, setup))
  var here = steps.map(step => F64(step.waiting)), visits = List.filled(4, 0.0), finished = 0.0
  for _ in 0..200_000 {
    if here.sum() < 1e-9 { break }
    var next = List.filled(4, 0.0)
    for at, shares in in_force {
      visits[at] += here[at]
      for to in 0..4 { next[to] += here[at] * shares[to] }
      finished += here[at] * shares[4]
    }

    here = next
  }

  Rounds { visits, finished, left: here.sum() }
}

// Every arrow is drawn.
pub fn route_of(steps: [Drawn], setup: Setup, benches: [Str]) -> Route {
  Route(List.filled_by(4, at => Step {
    name: places[at],
    bench: benches[at],
    sends_to: places,
    rates: stated_at(steps[at], at, setup),
  }))
}

// A step with nothing to go by is stated to keep its pieces, as it does in `rates_in_force`.
fn stated_at(step: Drawn, at: Int, setup: Setup) -> Map<Name, Rate>? {
  if at < setup.stated_steps {
    return Map.of_pairs(List.filled_by(places.size, to => (copy places[to], stated_rates[to])))
  }

  if step.sent(setup).sum() == 0 { Map.of_pairs([(copy places[at], 1)]) } else { none }
}

pub fn history_of(steps: [Drawn], setup: Setup) -> History {
  var history = History()
  for at, step in steps {
    for to, pieces in step.sent(setup) { history[("{at}", Text(places[to]))] = pieces }
  }

  history
}

pub fn distance(figure: Amount, wanted: F64) -> F64 { (F64(figure.units) / 100.0 - wanted).abs() }
