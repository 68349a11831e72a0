// Estimates the blanks that an order needs, and the visits that its pieces will make.
part forecast/arithmetic, forecast/reply, proofs/forecast

import json { Json }
import ./doubts
import ./flow { Chances, Flow, Split }
import ./fraction { Fraction }
import ./outlook { Chance, Confidence, Outlook }
import ./pieces { Pieces, Quantity }
import ./rates { History }
import ./route { Route, Step }
import ./spread { Batch }

pub type Reason = no_rate | thin_history | endless_loop | nothing_finishes | too_large

// Why there's no estimate, and the steps that it's down to, if there are any.
pub data Withheld is Json { reason: Reason, steps: List<Text> = [] }

pub fn for_order(
  drawn: Route,
  history: History,
  quantity: Quantity,
  counted: Pieces,
  confidence: Confidence? = none,
) -> Forecast {
  require confidence is none or quantity <= outlook.max_quantity
  spec is_start = starts(drawn.steps, counted)
  claim (fails Withheld { reason: :no_rate, .. })
    == doubts.is_reached(:no_rate, drawn.steps, history, is_start)
  claim if fails Withheld { reason: :no_rate, steps: named } {
    doubts.are_named(named, :no_rate, drawn.steps, history, is_start)
  }

  // No chance is shown, and no confidence is called reached, while a thin step is reachable.
  spec is_thin = doubts.is_reached(:thin, drawn.steps, history, is_start)
  claim if succeeds and is_thin {
    result.chance_now is none and result.chance_with_blanks is none and confidence is none
  }

  claim (fails Withheld { reason: :thin_history, .. })
    == (is_thin
      and confidence is not none
      and not doubts.is_reached(:no_rate, drawn.steps, history, is_start))
  claim if fails Withheld { reason: :thin_history, steps: named } {
    doubts.are_named(named, :thin, drawn.steps, history, is_start)
  }

  spec in_force = rates.splits_in_force(drawn.steps, history)
  spec piles = drawn.steps.map(step => counted.at(step.name))
  claim every chances: Chances {
    if succeeds and chances.fit(in_force) {
      result.agrees_with(chances, drawn.steps, quantity, counted)
    }
  }

  // If one blank fewer would be enough on average, it would miss the confidence.
  claim every chances: Chances {
    if succeeds
        and chances.fit(in_force)
        and result.has_one_to_spare(chances, drawn.steps, quantity, counted) {
      known = outlook_of(quantity, in_force, piles, counted.finished)
      misses(known, result.blanks_to_start - 1, confidence)
    }
  }

  claim if succeeds and not is_thin {
    known = outlook_of(quantity, in_force, piles, counted.finished)
    result.chance_now == known?.chance_with(0)
      and result.chance_with_blanks == known?.chance_with(result.blanks_to_start)
  }

  claim if succeeds {
    result.confidence == confidence
      and reaches(result.chance_with_blanks, confidence)
      and result.is_enough == (result.blanks_to_start == 0)
  }

  // An order is never called enough beside a figure that falls short, or short when neither does.
  claim if succeeds {
    result.is_enough
      == (result.expected_finished.units >= quantity * 100
        and reaches(result.chance_now, confidence))
  }

  steps = drawn.steps
  splits = splits_from(steps, history, starts(steps, counted))
  thin = doubts.reachable(:thin, steps, history, starts(steps, counted))
  if thin.size > 0 and confidence is not none {
    fail Withheld { reason: :thin_history, steps: thin }
  }

  waiting = steps.map(step => counted.at(step.name))
  at_first_step = List.filled_by(steps.size, at => if at == 0 { 1 } else { 0 })
  one_blank = follow(steps, splits, at_first_step)
  underway = follow(steps, splits, waiting)
  expected = underway.finished.plus(fraction.whole(counted.finished))
  on_average = blanks_needed(quantity, expected, one_blank.finished)
  odds = if thin.size > 0 { none } else { outlook_of(quantity, splits, waiting, counted.finished) }
  blanks = blanks_to_be_sure(confidence, odds, on_average, one_blank.finished)
  surplus = surplus_with(quantity, expected, one_blank.finished, blanks)
  visits =
    List.filled_by(steps.size, at => underway.visits[at].plus(one_blank.visits[at].times(blanks)))

  made = Forecast {
    blanks_to_start: blanks,
    is_enough: blanks == 0,
    confidence,
    chance_now: odds?.chance_with(0),
    chance_with_blanks: odds?.chance_with(blanks),

    // Rounded down, so that an order which falls just short doesn't look as if it were met.
    expected_finished: amount(expected, :floor),
    expected_surplus: amount(surplus, :floor),
    yield_per_blank: Yield.units(
      one_blank.finished.in_parts(1_000_000, :half_even) else panic("a yield is at most 1")
    ),
    benches: by_bench(steps, waiting, visits),
    steps: List.filled_by(steps.size, at => StepLoad {
      step: steps[at].name,
      bench: steps[at].bench,
      inspected: rates.inspected(steps[at], history),
      waiting: waiting[at],
      visits: amount(visits[at], :half_even),
    }),
  }

  proof more_blanks_still_meet(quantity, expected, one_blank.finished, on_average, blanks)
  proof more_blanks_still_meet(quantity, expected, one_blank.finished, 0, on_average - 1)

  // The figures are right for the code's own fractions, and those equal what the chances say.
  prove made.has_figures_for(quantity, expected, one_blank.finished, surplus)
  proof enough_shows_in_hundredths(made, quantity, expected, one_blank.finished, surplus)
  prove splits == in_force
  prove is_thin or identical(odds, outlook_of(quantity, in_force, piles, counted.finished))
  prove every chances: Chances {
    if chances.fit(in_force) {
      made.agrees_with(chances, steps, quantity, counted)
        and (blanks > on_average or not made.has_one_to_spare(chances, steps, quantity, counted))
    }
  } by {
    prove chances.fit(splits)
    one_blank_has_the_first_chance(chances, at_first_step)
    adding_a_whole(
      expected,
      underway.finished,
      counted.finished,
      chances.of(waiting),
      chances.bottom,
    )
    figures_agree(made, expected, one_blank.finished, surplus, chances, steps, quantity, counted)
  }

  made
}

// An order's pieces set out from the first step, and from wherever some are waiting.
fn starts(steps: [Step], counted: Pieces) -> List<Bool> {
  claim result.size == steps.size
  claim every at in 0..steps.size { result[at] == (at == 0 or counted.at(steps[at].name) > 0) }

  List.filled_by(steps.size, at => at == 0 or counted.at(steps[at].name) > 0)
}

// The visits that pieces in progress have still to make. `piles` has those at each step.
pub fn for_underway(drawn: Route, history: History, piles: Map<Text, Int>) -> List<BenchLoad> {
  spec is_start = has_pieces(drawn.steps, piles)
  claim (fails Withheld { reason: :no_rate, .. })
    == doubts.is_reached(:no_rate, drawn.steps, history, is_start)
  claim if fails Withheld { reason: :no_rate, steps: named } {
    doubts.are_named(named, :no_rate, drawn.steps, history, is_start)
  }

  steps = drawn.steps
  waiting = steps.map(step => piles.get(step.name) else 0)
  splits = splits_from(steps, history, waiting.map(count => count > 0))
  by_bench(steps, waiting, follow(steps, splits, waiting).visits)
}

fn splits_from(steps: [Step], history: History, is_start: [Bool]) -> List<Split> {
  unrated = doubts.reachable(:no_rate, steps, history, is_start)
  if unrated.size > 0 { fail Withheld { reason: :no_rate, steps: unrated } }
  rates.splits(steps, history)
}

// ## What the claims mean

// How many of an order's pieces will be finished in the end, on average, if so many more blanks are
// started. It's over `chances.bottom`.
spec fn finished_in_the_end(steps: [Step], counted: Pieces, chances: Chances, blanks: Int) -> Int {
  require chances.tops.size == steps.size, steps.size > 0

  counted.finished * chances.bottom
    + chances.of(steps.map(step => counted.at(step.name)))
    + blanks * chances.tops[0]
}

spec fn reaches(chance: Chance?, confidence: Confidence?) -> Bool {
  wanted = confidence else return true
  chance is some(known) and known.units >= wanted.units
}

// Whether there's a confidence, and so many blanks don't reach it.
spec fn misses(odds: Outlook?, blanks: Int, confidence: Confidence?) -> Bool {
  opaque

  0 <= blanks <= max_figure
    and confidence is some(wanted)
    and odds is some(known)
    and known.chance_with(blanks).units < wanted.units
}

// Whether an estimate says what these chances do about meeting the order.
spec fn Forecast.agrees_with(
  self,
  chances: Chances,
  steps: [Step],
  quantity: Int,
  counted: Pieces,
) -> Bool {
  require chances.tops.size == steps.size, steps.size > 0

  (blanks, wanted) = (@blanks_to_start, quantity * chances.bottom)
  expected = finished_in_the_end(steps, counted, chances, 0)
  blanks >= 0
    and finished_in_the_end(steps, counted, chances, blanks) >= wanted
    and @is_enough == (expected >= wanted and reaches(@chance_now, @confidence))
    and fraction.is_floor(
      @expected_surplus.units,
      (finished_in_the_end(steps, counted, chances, blanks) - wanted) * 100,
      chances.bottom,
    )
    and fraction.is_floor(@expected_finished.units, expected * 100, chances.bottom)
    and fraction.is_nearest(@yield_per_blank.units, chances.tops[0] * 1_000_000, chances.bottom)
}

// Whether one blank fewer would still be enough on average.
spec fn Forecast.has_one_to_spare(
  self,
  chances: Chances,
  steps: [Step],
  quantity: Int,
  counted: Pieces,
) -> Bool {
  require chances.tops.size == steps.size, steps.size > 0

  @blanks_to_start > 0
    and finished_in_the_end(steps, counted, chances, @blanks_to_start - 1)
      >= quantity * chances.bottom
}

pub spec fn has_pieces(steps: [Step], piles: Map<Text, Int>) -> [Bool] {
  claim result.size == steps.size

  steps.map(step => piles.get(step.name) is some(count) and count > 0)
}
