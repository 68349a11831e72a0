part of forecast

// The figures are right for the code's own fractions, and those equal what the chances say.
// `on_average` is the fewest blanks that are enough on average.
proof fn reply_agrees(
  made: Forecast,
  plan: Plan,
  on_average: Int,
  splits: [Split],
  steps: [Step],
  quantity: Int,
  counted: Pieces,
) {
  spec expected = plan.averages.expected
  spec per_blank = plan.averages.per_blank
  spec surplus = plan.surplus
  spec blanks = made.blanks_to_start

  require splits.size == steps.size, steps.size > 0
  require plan.averages.agree_with(
    splits,
    steps.map(step => counted.at(step.name)),
    counted.finished,
  )
  require on_average >= 0, is_met(quantity, expected, per_blank, on_average)
  require if on_average > 0 {
    not is_met(quantity, expected, per_blank, on_average - 1)
      and not is_met(quantity, expected, per_blank, 0)
  }

  require blanks == on_average or (blanks > on_average and per_blank.top.value() > 0)
  require made.is_enough == (on_average == 0 and reaches(made.chance_now, made.confidence))
  require is_surplus(surplus, quantity, expected, per_blank, blanks)
  require made.is_rounded_from(expected, per_blank, surplus)

  claim made.is_enough
    == (made.expected_finished.units >= quantity * 100
      and reaches(made.chance_now, made.confidence))
  claim every chances: Chances {
    if chances.fit(splits) {
      made.agrees_with(chances, steps, quantity, counted)
        and (blanks > on_average or not made.has_one_to_spare(chances, steps, quantity, counted))
    }
  } by {
    figures_agree(made, expected, per_blank, surplus, chances, steps, quantity, counted)
  }

  more_blanks_still_meet(quantity, expected, per_blank, on_average, blanks)
}

// What `agrees_with` says, but in terms of the fractions that the code worked out.
spec fn Forecast.has_figures_for(
  self,
  quantity: Int,
  expected: Fraction,
  per_blank: Fraction,
  surplus: Fraction,
) -> Bool {
  opaque

  blanks = @blanks_to_start
  blanks >= 0
    and is_met(quantity, expected, per_blank, blanks)
    and @is_enough
      == (is_met(quantity, expected, per_blank, 0) and reaches(@chance_now, @confidence))
    and is_surplus(surplus, quantity, expected, per_blank, blanks)
    and @is_rounded_from(expected, per_blank, surplus)
}

// The code's fractions equal the chances', though their bottoms differ.
proof fn figures_agree(
  made: Forecast,
  expected: Fraction,
  per_blank: Fraction,
  surplus: Fraction,
  chances: Chances,
  steps: [Step],
  quantity: Int,
  counted: Pieces,
) {
  require made.has_figures_for(quantity, expected, per_blank, surplus)
  require chances.bottom > 0, chances.tops.size == steps.size, steps.size > 0

  spec so_far = finished_in_the_end(steps, counted, chances, 0)
  spec first = chances.tops[0]
  spec bottom = chances.bottom

  require expected.equals(so_far, bottom), per_blank.equals(first, bottom)

  claim made.agrees_with(chances, steps, quantity, counted)
  claim if made.has_one_to_spare(chances, steps, quantity, counted) {
    is_met(quantity, expected, per_blank, made.blanks_to_start - 1)
  }

  // The order is judged with the blanks, with one fewer, and with none.
  met_alike(quantity, expected, per_blank, so_far, first, bottom, made.blanks_to_start)
  met_alike(quantity, expected, per_blank, so_far, first, bottom, made.blanks_to_start - 1)
  met_alike(quantity, expected, per_blank, so_far, first, bottom, 0)
  rounds_alike(expected, so_far, bottom, 100, made.expected_finished.units)
  rounds_alike(per_blank, first, bottom, 1_000_000, made.yield_per_blank.units)
  surplus_alike(surplus, quantity, expected, per_blank, so_far, first, bottom, made.blanks_to_start)
  rounds_alike(
    surplus,
    so_far + made.blanks_to_start * first - quantity * bottom,
    bottom,
    100,
    made.expected_surplus.units,
  )
}

proof fn more_blanks_still_meet(
  quantity: Int,
  expected: Fraction,
  per_blank: Fraction,
  fewer: Int,
  more: Int,
) {
  claim if is_met(quantity, expected, per_blank, fewer)
      and more >= fewer
      and per_blank.top.value() > 0 {
    is_met(quantity, expected, per_blank, more)
  }
}

proof fn surplus_alike(
  surplus: Fraction,
  quantity: Int,
  expected: Fraction,
  per_blank: Fraction,
  so_far: Int,
  first: Int,
  bottom: Int,
  blanks: Int,
) {
  require bottom > 0, expected.equals(so_far, bottom), per_blank.equals(first, bottom)
  require is_surplus(surplus, quantity, expected, per_blank, blanks)
  claim surplus.equals(so_far + blanks * first - quantity * bottom, bottom)

  spec a = expected.bottom.value()
  spec b = per_blank.bottom.value()
  prove expected.top.value() * b * bottom == so_far * a * b
  prove blanks * per_blank.top.value() * a * bottom == blanks * first * a * b
}

proof fn met_alike(
  quantity: Int,
  expected: Fraction,
  per_blank: Fraction,
  so_far: Int,
  first: Int,
  bottom: Int,
  blanks: Int,
) {
  require bottom > 0, expected.equals(so_far, bottom), per_blank.equals(first, bottom)
  claim is_met(quantity, expected, per_blank, blanks)
    == (so_far + blanks * first >= quantity * bottom)
}

proof fn rounds_alike(figure: Fraction, top: Int, bottom: Int, parts: Int, count: Int) {
  require bottom > 0, figure.equals(top, bottom)

  spec own_top = figure.top.value() * parts
  spec own_bottom = figure.bottom.value()
  claim fraction.is_floor(count, own_top, own_bottom)
    == fraction.is_floor(count, top * parts, bottom)
  claim fraction.is_nearest(count, own_top, own_bottom)
    == fraction.is_nearest(count, top * parts, bottom)
}

proof fn one_blank_has_the_first_chance(chances: Chances, counts: [Int]) {
  require counts.size == chances.tops.size, counts.size > 0
  require every at, count in counts {
    count == if at == 0 { 1 } else { 0 }
  }

  claim chances.of(counts) == chances.tops[0]

  prove range_list(1, counts.size).sum(at => counts[at] * chances.tops[at]) == 0
}
