// Works out an order's figures. They aren't rounded until they go into the reply.
part of forecast

// What becomes of an order's pieces on average, and of one more blank. `expected` is how many of
// those started will be finished in the end, and `per_blank` is that blank's chance of it.
data Averages {
  expected: Fraction,
  per_blank: Fraction,
  visits: List<Fraction>,
  visits_per_blank: List<Fraction>,
}

fn averages_of(steps: [Step], splits: [Split], waiting: [Int], finished: Int) -> Averages {
  require splits.size > 0, waiting.size == splits.size
  claim if fails { fails Withheld { reason: :endless_loop, .. } }
  claim if succeeds { result.agree_with(splits, waiting, finished) }

  at_first_step = List.filled_by(splits.size, at => if at == 0 { 1 } else { 0 })
  one_blank = follow(steps, splits, at_first_step)
  underway = follow(steps, splits, waiting)
  expected = underway.finished.plus(fraction.whole(finished))
  prove every chances: Chances {
    if chances.fit(splits) {
      expected.equals(finished * chances.bottom + chances.of(waiting), chances.bottom)
        and one_blank.finished.equals(chances.tops[0], chances.bottom)
    }
  } by {
    one_blank_has_the_first_chance(chances, at_first_step)
  }

  Averages {
    expected,
    per_blank: one_blank.finished,
    visits: underway.visits,
    visits_per_blank: one_blank.visits,
  }
}

// Whether they're what any chances that fit the splits would give.
spec fn Averages.agree_with(self, splits: [Split], waiting: [Int], finished: Int) -> Bool {
  opaque

  require splits.size > 0, waiting.size == splits.size

  every chances: Chances {
    if chances.fit(splits) {
      @expected.equals(finished * chances.bottom + chances.of(waiting), chances.bottom)
        and @per_blank.equals(chances.tops[0], chances.bottom)
    }
  }
}

fn follow(steps: [Step], splits: [Split], waiting: [Int]) -> Flow {
  flow.follow(splits, waiting) catch trapped {
    fail Withheld { reason: :endless_loop, steps: route.names_of(steps, trapped.is_trap) }
  }
}

// Whether expected + blanks * per_blank >= quantity, with the fractions multiplied out.
spec fn is_met(quantity: Int, expected: Fraction, per_blank: Fraction, blanks: Int) -> Bool {
  expected.top.value() * per_blank.bottom.value()
      + blanks * per_blank.top.value() * expected.bottom.value()
    >= quantity * expected.bottom.value() * per_blank.bottom.value()
}

// The fewest blanks that bring the expected finished pieces up to the quantity.
fn blanks_needed(quantity: Quantity, expected: Fraction, per_blank: Fraction) -> Int {
  claim if fails Withheld { reason, .. } { reason == :too_large or reason == :nothing_finishes }
  claim if succeeds {
    result >= 0 and is_met(quantity, expected, per_blank, result)
  }

  claim if succeeds and result > 0 { not is_met(quantity, expected, per_blank, result - 1) }
  claim if is_met(quantity, expected, per_blank, 0) { succeeds and result == 0 }
  claim if per_blank.top.value() > 0 and is_met(quantity, expected, per_blank, max_figure) {
    succeeds
  }

  shortfall = expected.bottom.mul_int(quantity).sub(expected.top)
  if shortfall.sign() <= 0 { return 0 }
  if not per_blank.is_positive() { fail Withheld { reason: :nothing_finishes } }

  exact = shortfall.mul(per_blank.bottom).div_rounded(expected.bottom.mul(per_blank.top), :ceiling)
    else panic("both factors of the divisor are positive")
  if exact.to_int() is some(blanks) and blanks <= max_figure { return blanks }
  fail Withheld { reason: :too_large }
}

// It's none if the order is too large to have chances.
fn outlook_of(quantity: Int, splits: [Split], waiting: [Int], finished: Int) -> Outlook? {
  require splits.size > 0, waiting.size == splits.size
  require every split in splits { split.to_steps.size == splits.size }
  claim (result is none) == (quantity > 100_000)
  claim if result is some(known) {
    exact = flow.chances_of_finishing(splits)
    known.quantity == quantity
      and known.per_blank == exact[0]
      and known.sure_pieces
        == finished + range_list(0, splits.size).sum(at => outlook.at_worst(waiting[at], exact[at]))
  }

  if quantity > outlook.max_quantity { return none }

  chances = flow.chances_of_finishing(splits)
  underway = List.filled_by(splits.size, at => Batch { pieces: waiting[at], chance: chances[at] })
  Outlook(quantity, underway + [Batch { pieces: finished, chance: fraction.whole(1) }], chances[0])
}

// The fewest blanks that reach any confidence, and are at least those needed on average.
fn blanks_to_be_sure(
  confidence: Confidence?,
  odds: Outlook?,
  on_average: Int,
  per_blank: Fraction,
) -> Int {
  claim if fails Withheld { reason, .. } { reason == :too_large or reason == :nothing_finishes }
  claim if succeeds {
    result == on_average or (result > on_average and per_blank.top.value() > 0)
  }

  claim if succeeds and confidence is not none { reaches(odds?.chance_with(result), confidence) }
  claim if succeeds and result > on_average {
    misses(odds, result - 1, confidence) and not reaches(odds?.chance_with(on_average), confidence)
  }

  wanted = confidence else return on_average
  known = odds else panic("an order with a confidence has chances")
  if not per_blank.is_positive() and known.chance_with(on_average) < wanted {
    fail Withheld { reason: :nothing_finishes }
  }

  known.fewest_blanks(wanted, on_average, max_figure) else fail Withheld { reason: :too_large }
}

// Whether it's expected + blanks * per_blank - quantity, with the fractions multiplied out.
spec fn is_surplus(
  surplus: Fraction,
  quantity: Int,
  expected: Fraction,
  per_blank: Fraction,
  blanks: Int,
) -> Bool {
  opaque

  bottom = expected.bottom.value() * per_blank.bottom.value()
  surplus.bottom.value() == bottom
    and surplus.top.value()
      == expected.top.value() * per_blank.bottom.value()
        + blanks * per_blank.top.value() * expected.bottom.value()
        - quantity * bottom
}

fn surplus_with(
  quantity: Quantity,
  expected: Fraction,
  per_blank: Fraction,
  blanks: Int,
) -> Fraction {
  claim is_surplus(result, quantity, expected, per_blank, blanks)

  bottom = expected.bottom.mul(per_blank.bottom)
  finished =
    expected.top.mul(per_blank.bottom).add(per_blank.top.mul_int(blanks).mul(expected.bottom))
  Fraction(finished.sub(bottom.mul_int(quantity)), bottom)
}
