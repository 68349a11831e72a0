import ./flow { Split }
import ./sketches { step }

test "a step with no rates is named if an arrow leads to it, even one that's never been used" {
  steps = [step("grind", ["finished", "mend"]), step("mend", ["scrap"]), step("aside", ["grind"])]
  from_first = [true, false, false]
  expect reachable(:no_rate, steps, Map(), from_first) == ["grind", "mend"]

  var history: History = Map.of_pairs([(("grind", "finished"), 7)])
  expect reachable(:no_rate, steps, history, from_first) == ["mend"]

  history[("mend", "scrap")] = 1
  expect reachable(:no_rate, steps, history, from_first) == []
  expect rates.splits(steps, history)[0] == Split { to_steps: [0, 0, 0], finished: 7, scrapped: 0 }
  expect reachable(:no_rate, steps, history, [true, false, true]) == ["aside"]
}
