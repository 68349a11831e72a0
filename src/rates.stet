// Which rates apply at each step. The manager's give way to the inspectors' history as it grows.
part proofs/rates

import json { Json }
import ./flow { Split }
import ./names { Name }
import ./route { Route, Step, stated_rate }

// How many pieces have gone from a step to a place, over all of a route's orders.
pub type History = Map<(Text, Text), Size>

// A route with its history, which is all that its rates come from.
pub data RatedRoute { drawn: Route, history: History }

// Until a step's history has this many pieces, its stated rates stand in for those that it lacks.
// With no stated rates and a choice of arrows, it's thin until then.
pub const full_history = 100

pub type Source = history | blended | stated | no_rate
pub Source is Json { no_rate as "missing" }

// The pieces that history has on one arrow.
fn seen(step: Step, place: Str, history: History) -> Size {
  history.get((copy step.name, copy place)) else 0
}

// The pieces that history has on the arrows that are drawn from this step.
pub fn inspected(step: Step, history: History) -> Int {
  claim result == history_size(step, history)

  step.sends_to.sum(place => seen(step, place, history))
}

pub spec fn has_no_rate(step: Step, history: History) -> Bool {
  step.rates is none and every place in step.sends_to { seen(step, place, history) == 0 }
}

pub fn source(step: Step, history: History) -> Source {
  claim (result == :no_rate) == has_no_rate(step, history)

  pieces = inspected(step, history)
  if step.rates is none {
    return if pieces == 0 { :no_rate } else { :history }
  }

  if pieces == 0 { :stated } else if pieces < full_history { :blended } else { :history }
}

pub spec fn history_size(step: Step, history: History) -> Int {
  step.sends_to.sum(place => seen(step, place, history))
}

// What an arrow weighs: the pieces that have gone along it, its stated rate in ten-thousandths, or
// a blend of the two in millionths.
spec fn weight(step: Step, place: Str, history: History) -> Size {
  opaque

  arrow = step.sends_to.first_where(drawn => drawn == place) else return 0
  pieces = history_size(step, history)
  if step.rates is none or pieces >= 100 { return seen(step, place, history) }
  if pieces == 0 { return stated_rate(step, arrow) }
  seen(step, place, history) * 10_000 + (100 - pieces) * stated_rate(step, arrow)
}

// How each step divides its pieces, by those weights.
pub spec fn splits_in_force(steps: [Step], history: History) -> [Split] {
  opaque

  require steps.size <= route.max_steps

  steps.map(step => Split {
    to_steps: steps.map(to => weight(step, to.name, history)),
    finished: weight(step, "finished", history),
    scrapped: weight(step, "scrap", history),
  })
}

// What those weights come to at a step with stated rates. An arrow's rate is `share` / `whole`.
pub proof fn stated_rates_give_way(
  drawn: Route,
  history: History,
  at: Int,
  step: Step,
  arrow: Name,
) {
  require 0 <= at < drawn.steps.size, identical(step, drawn.steps[at])
  require step.rates is not none, step.sends_to.has(arrow)

  spec n = history_size(step, history)
  spec went = seen(step, arrow, history)
  spec stated = stated_rate(step, arrow)
  spec share = weight(step, arrow, history)
  spec whole = splits_in_force(drawn.steps, history)[at].whole()

  claim whole > 0
  claim if n < 100 {
    share * 1_000_000 == (went * 10_000 + (100 - n) * stated) * whole
  }

  claim if n >= 100 { share * n == went * whole }

  // A few pieces can't overturn what was stated: n of them move a rate by at most n hundredths.
  claim (stated - n * 100) * whole <= share * 10_000 <= (stated + n * 100) * whole

  route.stated_rates_add_up(drawn, at, step)
  weights_add_up(step, history)
  route.arrows_cover_places(drawn, at, place => weight(step, place, history))
  split_has_every_weight(drawn.steps, history, at, step)
  prove whole == if n == 0 { 10_000 } else if n < 100 { 1_000_000 } else { n }
  prove 0 <= went <= n and 0 <= stated <= 10_000
  prove share
    == if n == 0 { stated } else if n < 100 { went * 10_000 + (100 - n) * stated } else { went }
  moves_little(n, went, stated, share, whole)
}

// A whole number for each place that the step sends to. Its rate is its share of their total, which
// is 0 only if the step has no rate.
pub fn weights(step: Step, history: History) -> Map<Text, Size> {
  claim every place: Text { (result.get(place) else 0) == weight(step, place, history) }

  basis = source(step, history)
  lacking = full_history - inspected(step, history)
  Map.of(
    step.sends_to,
    place => (
      Text(place),
      match basis {
        :history => seen(step, place, history)
        :blended => Size(seen(step, place, history) * 10_000 + lacking * step.stated(place).units)
        :stated => Size(step.stated(place).units)
        :no_rate => 0
      },
    ),
  )
}

// How each step divides its pieces. One with no rate sends none anywhere.
pub fn splits(steps: [Step], history: History) -> List<Split> {
  require steps.size <= route.max_steps
  claim result == splits_in_force(steps, history)

  steps.map(step => split_of(weights(step, history), steps))
}

fn split_of(by_place: Map<Text, Size>, steps: [Step]) -> Split {
  Split {
    to_steps: steps.map(step => by_place.get(step.name) else 0),
    finished: by_place.get(route.finished) else 0,
    scrapped: by_place.get(route.scrap) else 0,
  }
}
