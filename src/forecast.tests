import ./pieces { Move }
import ./rounds { Drawn, Setup, by_rounds, distance }
import ./route { Rate }
import ./sketches { rated_step, step }

// Of 100 visits to grinding, 82 are new blanks and 67.5 finish.
fn scissors() -> Route {
  Route([
    rated_step("grind", [("harden", 0.9), ("scrap", 0.1)]),
    rated_step("harden", [("polish", 1)], bench: "furnace"),
    rated_step("polish", [("finished", 0.75), ("grind", 0.2), ("scrap", 0.05)]),
  ])
}

fn one_step(stated: [(Str, Rate)]) -> Route { Route([rated_step("grind", stated)]) }

fn placed(started: Quantity, place: Str) -> Pieces {
  var counted = Pieces()
  counted.start("grind", started)
  counted.send("grind", [Move { place, pieces: started }])
  counted
}

test "an estimate counts rework, and adds up the steps that share a bench" {
  made = for_order(scissors(), Map(), 675, Pieces())
  expect made.blanks_to_start == 820 and made.yield_per_blank == 0.823171 and not made.is_enough
  expect made.steps.map(load => load.visits) == [1000, 900, 900]
  expect made.benches.map(load => (load.bench, load.visits)) == [("wheels", 1900), ("furnace", 900)]
  expect for_order(scissors(), Map(), 676, Pieces()).blanks_to_start == 822
}

test "a yield that divides the order exactly needs no extra blank" {
  drawn = one_step([("finished", 0.7), ("scrap", 0.3)])
  expect for_order(drawn, Map(), 21, Pieces()).blanks_to_start == 30
  expect for_order(drawn, Map(), 21, placed(30, "grind")).is_enough
}

test "a piece that's further along is likelier to finish" {
  // From polishing, 75 of 82 finish.
  made = for_order(scissors(), Map(), 75, placed(82, "polish"))
  expect made.is_enough and made.blanks_to_start == 0 and made.expected_finished == 75
  expect made.steps.map(load => (load.waiting, load.visits)) == [(0, 20), (0, 18), (82, 100)]

  early = for_order(scissors(), Map(), 75, placed(82, "grind"))
  expect not early.is_enough and early.blanks_to_start == 10 and early.expected_finished == 67.5
}

test "finished pieces count toward the order, and scrapped ones don't" {
  expect for_order(scissors(), Map(), 700, placed(25, "finished")).blanks_to_start == 820
  expect for_order(scissors(), Map(), 675, placed(25, "scrap")).blanks_to_start == 820
}

test "an order that falls just short isn't shown as met" {
  made =
    for_order(one_step([("finished", 0.9999), ("scrap", 0.0001)]), Map(), 1, placed(1, "grind"))
  expect made.expected_finished == 0.99 and made.blanks_to_start == 1
}

test "rates that leave no way out, or finish nothing, withhold the estimate" {
  expect for_order(one_step([("grind", 1), ("finished", 0)]), Map(), 5, Pieces()) fails Withheld {
    reason: :endless_loop,
    steps: ["grind"],
  }

  hopeless = one_step([("scrap", 1), ("finished", 0)])
  expect for_order(hopeless, Map(), 5, Pieces()) fails Withheld { reason: :nothing_finishes, .. }
  expect for_order(hopeless, Map(), 5, placed(5, "finished")).is_enough
}

test "a figure over a trillion is withheld" {
  low_yield = one_step([("finished", 0.001), ("scrap", 0.999)])
  expect for_order(low_yield, Map(), 1_000_000_000, Pieces()).blanks_to_start == 1_000_000_000_000

  lower_yield = one_step([("finished", 0.0001), (each("scrap", "grind"), 0.9999)])
  expect for_order(lower_yield, Map(), 1_000_000_000, Pieces()) fails Withheld {
    reason: :too_large,
    ..,
  }
}

test "a figure is too large if the confidence takes it over a trillion" {
  // One blank in ten million finishes, so a trillion are enough on average for 100,000.
  low_yield = one_step([("finished", 0.5), ("scrap", 0.5)])
  history: History = Map.of_pairs([(("grind", "finished"), 1), (("grind", "scrap"), 9_999_999)])
  made = for_order(low_yield, history, 100_000, Pieces(), 0.5)
  expect made.blanks_to_start == 1_000_000_000_000 and made.chance_with_blanks == 0.5004
  expect for_order(low_yield, history, 100_000, Pieces(), 0.5005) fails Withheld {
    reason: :too_large,
    ..,
  }

  // Each blank makes five million visits, and half of them finish.
  looping = one_step([("finished", 0.5), ("scrap", 0.5), ("grind", 0)])
  reworked: History = Map.of_pairs([
    (("grind", "finished"), 1),
    (("grind", "scrap"), 1),
    (("grind", "grind"), 9_999_998),
  ])
  expect for_order(looping, reworked, 100_000, Pieces(), 0.5).blanks_to_start == 200_000
  expect for_order(looping, reworked, 100_000, Pieces(), 0.6) fails Withheld {
    reason: :too_large,
    ..,
  }
}

test "thin steps count from the first step and the order's pieces, even by an unused arrow" {
  ends: [Str] = ["finished", "scrap"]
  drawn = Route([
    rated_step("grind", [("finished", 1), ("mend", 0)]),
    step("mend", ends),
    step("aside", ends),
  ])

  var history: History = Map.of_pairs([(("mend", "finished"), 99), (("aside", "scrap"), 1)])
  expect for_order(drawn, history, 5, Pieces(), 0.5) fails Withheld {
    reason: :thin_history,
    steps: ["mend"],
  }

  expect for_order(drawn, history, 5, placed(1, "aside"), 0.5) fails Withheld {
    reason: :thin_history,
    steps: ["mend", "aside"],
  }

  // That's so even once the order has been filled.
  filled = for_order(drawn, history, 5, placed(5, "finished"))
  expect filled.is_enough and filled.chance_now is none and filled.chance_with_blanks is none

  history[("mend", "scrap")] = 1
  expect for_order(drawn, history, 5, Pieces(), 0.5).chance_with_blanks == 1
}

test "only a step with no rate comes before thin history" {
  drawn = Route([step("grind", ["grind", "scrap", "pack"]), step("pack", ["finished"])])
  var history: History = Map.of_pairs([(("grind", each("grind", "scrap")), 1)])
  expect for_order(drawn, history, 5, Pieces(), 0.5) fails Withheld { reason: :no_rate, .. }

  // With no confidence, that one piece makes an endless loop or finishes nothing.
  history[("pack", "finished")] = 1
  expect for_order(drawn, history, 5, Pieces()) fails Withheld { .. }
  expect for_order(drawn, history, 5, Pieces(), 0.5) fails Withheld { reason: :thin_history, .. }
}

type Few = Int where 1 <= it <= 500

test "starting the estimated blanks is enough, and one fewer isn't" (
  quantity: Few,
  passed: Few,
  returned: Few,
  lost: Few,
) {
  history: History = Map.of_pairs([
    (("polish", "finished"), passed),
    (("polish", "grind"), returned),
    (("polish", "scrap"), lost),
  ])

  blanks = for_order(scissors(), history, quantity, Pieces()).blanks_to_start
  expect blanks >= quantity
  expect for_order(scissors(), history, quantity, placed(blanks, "grind")).is_enough
  expect for_order(scissors(), history, quantity, placed(blanks - 1, "grind")).blanks_to_start == 1
}

test "starting the blanks for a confidence is enough, and one fewer isn't" (
  quantity: Few,
  confidence: Confidence,
) {
  plan = for_order(scissors(), Map(), quantity, Pieces(), confidence)
  blanks = plan.blanks_to_start
  all = for_order(scissors(), Map(), quantity, placed(blanks, "grind"), confidence)
  expect all.is_enough and all.chance_now == plan.chance_with_blanks
  expect all.expected_surplus == plan.expected_surplus and all.expected_surplus >= 0
  expect all.chance_now is some(reached) and reached >= confidence

  fewer = for_order(scissors(), Map(), quantity, placed(blanks - 1, "grind"), confidence)
  expect fewer.blanks_to_start == 1 and not fewer.is_enough
  expect fewer.expected_finished.units < quantity * 100
    or (fewer.chance_now is some(chance) and chance < confidence)
}

fn waiting_at(steps: [Drawn]) -> Pieces {
  var counted = Pieces()
  for at, drawn in steps { counted.start("{at}", drawn.waiting) }
  counted
}

test "an order's visits, or its reason for having none, agree with moving its pieces" (
  steps: [Drawn; 4],
  quantity: Few,
) {
  setup = each(Setup.all)
  underway = by_rounds(steps, setup)
  one_blank = by_rounds(
    List.filled_by(4, at => Drawn { ..steps[at], waiting: if at == 0 { 1 } else { 0 } }),
    setup,
  )
  is_endless = underway.left + one_blank.left > 1e-4

  drawn = rounds.route_of(steps, setup, ["wheels", "furnace", "wheels", "table"])
  counted = waiting_at(steps)
  made = for_order(drawn, rounds.history_of(steps, setup), quantity, counted) catch why {
    expect why.reason == if is_endless { :endless_loop } else { :nothing_finishes }
    expect is_endless or (one_blank.finished == 0.0 and underway.finished < F64(quantity) - 1e-6)
    return
  }

  expect not is_endless

  // A figure is rounded to a hundredth, and the model's own error grows with the blanks.
  blanks = F64(made.blanks_to_start)
  tolerance = 0.005 + 1e-5 * (blanks + 1.0)
  visits = List.filled_by(4, at => underway.visits[at] + blanks * one_blank.visits[at])
  expect made.steps.map(load => load.waiting) == steps.map(each_step => Int(each_step.waiting))
  surplus = underway.finished + blanks * one_blank.finished - F64(quantity)
  expect distance(made.expected_surplus, surplus - 0.005) < tolerance
  for at, load in made.steps { expect distance(load.visits, visits[at]) < tolerance }

  expect made.benches.map(load => load.bench).sorted() == ["furnace", "table", "wheels"]
  expect made.benches.map(load => -load.visits.units).is_sorted()
  for load in made.benches {
    here = [0, 1, 2, 3].filter(at => drawn.steps[at].bench == load.bench)
    expect load.waiting == here.sum(at => Int(steps[at].waiting))
    expect distance(load.visits, here.sum(at => visits[at])) < tolerance
  }
}
