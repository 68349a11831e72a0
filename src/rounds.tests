// Routes of four steps for tests to generate, and a plain model of what happens to their pieces.
import ./forecast { Amount }
import ./names { Name }
import ./rates { History }
import ./route { Route, Step }

pub type Weight = Int where 0 <= it <= 3
pub data Drawn { to_steps: [Weight; 4], finished: Weight, scrapped: Weight, waiting: Weight }

fn Drawn.inspected(self) -> Int { @to_steps.sum() + @finished + @scrapped }

pub data Rounds { visits: List<F64>, finished: F64, left: F64 }

// The plain way: move all the pieces on by one step, again and again, until next to none is left.
pub fn by_rounds(steps: [Drawn]) -> Rounds {
  var here = steps.map(step => F64(step.waiting)), visits = List.filled(4, 0.0), finished = 0.0
  for _ in 0..200_000 {
    if here.sum() < 1e-9 { break }
    var next = List.filled(4, 0.0)
    for at, step in steps {
      visits[at] += here[at]
      total = F64(step.inspected())
      if total == 0.0 {
        next[at] += here[at]
        continue
      }

      for to, weight in step.to_steps { next[to] += here[at] * F64(weight) / total }
      finished += here[at] * F64(step.finished) / total
    }

    here = next
  }

  Rounds { visits, finished, left: here.sum() }
}

// Every arrow is drawn. A step with no history keeps its pieces, as it does in `by_rounds`.
pub fn route_of(steps: [Drawn], benches: [Str]) -> Route {
  Route(List.filled_by(4, at => Step {
    name: "{at}",
    bench: benches[at],
    sends_to: ["0", "1", "2", "3", "finished", "scrap"],
    rates: if steps[at].inspected() == 0 { Map.of_pairs([(Name("{at}"), 1)]) } else { none },
  }))
}

pub fn history_of(steps: [Drawn]) -> History {
  var history = History()
  for at, step in steps {
    for to, weight in step.to_steps { history[("{at}", "{to}")] = weight }
    history[("{at}", "finished")] = step.finished
    history[("{at}", "scrap")] = step.scrapped
  }

  history
}

pub fn distance(figure: Amount, wanted: F64) -> F64 { (F64(figure.units) / 100.0 - wanted).abs() }
