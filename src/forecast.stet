// Estimates the blanks that an order needs, and the visits that its pieces will make.
part forecast/arithmetic, forecast/reply, proofs/forecast

import json { Json }
import ./doubts
import ./flow { Chances, Flow, Split }
import ./fraction { Fraction }
import ./outlook { Chance, Confidence, Outlook }
import ./pieces { Pieces, Quantity }
import ./rates { History }
import ./route { Route, Step }
import ./spread { Batch }

pub type Reason = no_rate | thin_history | endless_loop | nothing_finishes | too_large

// Why there's no estimate, and the steps that it's down to, if there are any.
pub data Withheld is Json { reason: Reason, steps: List<Text> = [] }

pub fn for_order(
  drawn: Route,
  history: History,
  quantity: Quantity,
  counted: Pieces,
  confidence: Confidence? = none,
) -> Forecast {
  require confidence is none or quantity <= outlook.max_quantity

  // There's no estimate while a step with no rate is reachable.
  spec is_start = starts(drawn.steps, counted)
  claim (fails Withheld { reason: :no_rate, .. })
    == doubts.is_reached(:no_rate, drawn.steps, history, is_start)
  claim if fails Withheld { reason: :no_rate, steps: named } {
    doubts.are_named(named, :no_rate, drawn.steps, history, is_start)
  }

  // No chance is shown, and no confidence is called reached, while a thin step is reachable.
  spec is_thin = doubts.is_reached(:thin, drawn.steps, history, is_start)
  claim if succeeds and is_thin {
    result.chance_now is none and result.chance_with_blanks is none and confidence is none
  }

  claim (fails Withheld { reason: :thin_history, .. })
    == (is_thin
      and confidence is not none
      and not doubts.is_reached(:no_rate, drawn.steps, history, is_start))
  claim if fails Withheld { reason: :thin_history, steps: named } {
    doubts.are_named(named, :thin, drawn.steps, history, is_start)
  }

  // The blanks are enough on average, and the averages count every branch and loop.
  spec in_force = rates.splits_in_force(drawn.steps, history)
  spec waiting = drawn.steps.map(step => counted.at(step.name))
  claim every chances: Chances {
    if succeeds and chances.fit(in_force) {
      result.agrees_with(chances, drawn.steps, quantity, counted)
    }
  }

  // If one blank fewer would be enough on average, it would miss the confidence.
  claim every chances: Chances {
    if succeeds
        and chances.fit(in_force)
        and result.has_one_to_spare(chances, drawn.steps, quantity, counted) {
      known = outlook_of(quantity, in_force, waiting, counted.finished)
      misses(known, result.blanks_to_start - 1, confidence)
    }
  }

  claim if succeeds and not is_thin {
    known = outlook_of(quantity, in_force, waiting, counted.finished)
    result.chance_now == known?.chance_with(0)
      and result.chance_with_blanks == known?.chance_with(result.blanks_to_start)
  }

  claim if succeeds {
    result.confidence == confidence
      and reaches(result.chance_with_blanks, confidence)
      and result.is_enough == (result.blanks_to_start == 0)
  }

  // An order is never called enough beside a figure that falls short, or short when neither does.
  claim if succeeds {
    result.is_enough
      == (result.expected_finished.units >= quantity * 100
        and reaches(result.chance_now, confidence))
  }

  // Find the rates in force, and whether they can be relied on.
  steps = drawn.steps
  is_start = starts(steps, counted)
  splits = splits_from(steps, history, is_start)
  has_chances = allows_chances(steps, history, is_start, confidence)

  // Find the blanks that are enough on average, and add any that the confidence needs.
  waiting = steps.map(step => counted.at(step.name))
  averages = averages_of(steps, splits, waiting, counted.finished)
  on_average = blanks_needed(quantity, averages.expected, averages.per_blank)
  odds = if has_chances { outlook_of(quantity, splits, waiting, counted.finished) } else { none }
  blanks = blanks_to_be_sure(confidence, odds, on_average, averages.per_blank)
  surplus = surplus_with(quantity, averages.expected, averages.per_blank, blanks)

  plan = Plan { averages, blanks, surplus, confidence, odds }
  made = plan.shown(steps, history, waiting)
  proof reply_agrees(made, plan, on_average, splits, steps, quantity, counted)
  made
}

// An order's pieces set out from the first step, and from wherever some are waiting.
fn starts(steps: [Step], counted: Pieces) -> List<Bool> {
  claim result.size == steps.size
  claim every at in 0..steps.size { result[at] == (at == 0 or counted.at(steps[at].name) > 0) }

  List.filled_by(steps.size, at => at == 0 or counted.at(steps[at].name) > 0)
}

// The visits that pieces in progress have still to make. `piles` has those at each step.
pub fn for_underway(drawn: Route, history: History, piles: Map<Text, Int>) -> List<BenchLoad> {
  spec is_start = has_pieces(drawn.steps, piles)
  claim (fails Withheld { reason: :no_rate, .. })
    == doubts.is_reached(:no_rate, drawn.steps, history, is_start)
  claim if fails Withheld { reason: :no_rate, steps: named } {
    doubts.are_named(named, :no_rate, drawn.steps, history, is_start)
  }

  steps = drawn.steps
  waiting = steps.map(step => piles.get(step.name) else 0)
  splits = splits_from(steps, history, waiting.map(count => count > 0))
  by_bench(steps, waiting, follow(steps, splits, waiting).visits)
}

fn splits_from(steps: [Step], history: History, is_start: [Bool]) -> List<Split> {
  require is_start.size == steps.size, steps.size <= route.max_steps
  claim fails == doubts.is_reached(:no_rate, steps, history, is_start)
  claim if succeeds { result == rates.splits_in_force(steps, history) }
  claim if fails Withheld { reason, steps: named } {
    reason == :no_rate and doubts.are_named(named, :no_rate, steps, history, is_start)
  }

  unrated = doubts.reachable(:no_rate, steps, history, is_start)
  if unrated.size > 0 { fail Withheld { reason: :no_rate, steps: unrated } }
  rates.splits(steps, history)
}

// A thin step hides the chances, and a confidence can't be reached without them.
fn allows_chances(
  steps: [Step],
  history: History,
  is_start: [Bool],
  confidence: Confidence?,
) -> Bool {
  thin = doubts.reachable(:thin, steps, history, is_start)
  if thin.size == 0 { return true }
  if confidence is not none { fail Withheld { reason: :thin_history, steps: thin } }
  false
}

// ## What the claims mean

// How many of an order's pieces will be finished in the end, on average, if so many more blanks are
// started. It's over `chances.bottom`.
spec fn finished_in_the_end(steps: [Step], counted: Pieces, chances: Chances, blanks: Int) -> Int {
  require chances.tops.size == steps.size, steps.size > 0

  counted.finished * chances.bottom
    + chances.of(steps.map(step => counted.at(step.name)))
    + blanks * chances.tops[0]
}

spec fn reaches(chance: Chance?, confidence: Confidence?) -> Bool {
  wanted = confidence else return true
  chance is some(known) and known.units >= wanted.units
}

// Whether there's a confidence, and so many blanks don't reach it.
spec fn misses(odds: Outlook?, blanks: Int, confidence: Confidence?) -> Bool {
  opaque

  0 <= blanks <= max_figure
    and confidence is some(wanted)
    and odds is some(known)
    and known.chance_with(blanks).units < wanted.units
}

// Whether an estimate says what these chances do about meeting the order.
spec fn Forecast.agrees_with(
  self,
  chances: Chances,
  steps: [Step],
  quantity: Int,
  counted: Pieces,
) -> Bool {
  require chances.tops.size == steps.size, steps.size > 0

  (blanks, wanted) = (@blanks_to_start, quantity * chances.bottom)
  expected = finished_in_the_end(steps, counted, chances, 0)
  blanks >= 0
    and finished_in_the_end(steps, counted, chances, blanks) >= wanted
    and @is_enough == (expected >= wanted and reaches(@chance_now, @confidence))
    and fraction.is_floor(
      @expected_surplus.units,
      (finished_in_the_end(steps, counted, chances, blanks) - wanted) * 100,
      chances.bottom,
    )
    and fraction.is_floor(@expected_finished.units, expected * 100, chances.bottom)
    and fraction.is_nearest(@yield_per_blank.units, chances.tops[0] * 1_000_000, chances.bottom)
}

// Whether one blank fewer would still be enough on average.
spec fn Forecast.has_one_to_spare(
  self,
  chances: Chances,
  steps: [Step],
  quantity: Int,
  counted: Pieces,
) -> Bool {
  require chances.tops.size == steps.size, steps.size > 0

  @blanks_to_start > 0
    and finished_in_the_end(steps, counted, chances, @blanks_to_start - 1)
      >= quantity * chances.bottom
}

pub spec fn has_pieces(steps: [Step], piles: Map<Text, Int>) -> [Bool] {
  claim result.size == steps.size

  steps.map(step => piles.get(step.name) is some(count) and count > 0)
}
