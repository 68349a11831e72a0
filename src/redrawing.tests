import ./route { Rate }
import ./sketches { step }

test "a step is changed by a lost arrow, and not by their order or its rates" {
  earlier = Route([step("a", ["b", "scrap"]), step("b", ["finished"])])
  last = earlier.steps[1]
  expect changed_steps(earlier, Route([last, step("a", ["scrap", "b"], [("b", 1)])])) == []
  expect changed_steps(earlier, Route([step("a", ["b"]), last])) == ["a"]
  expect changed_steps(earlier, Route([step("a", ["b", "a", "finished"]), last])) == ["a"]
  expect changed_steps(earlier, Route([last])) == ["a"]
}

fn is_changed_by_two_more_arrows(rates: [(Str, Rate)]?) -> Bool {
  later = Route([step("a", ["scrap", "finished", "a"], rates)])
  changed_steps(Route([step("a", ["finished"])]), later) == ["a"]
}

test "a new arrow only changes its step if it's given a rate above 0" {
  expect not is_changed_by_two_more_arrows(none)
  expect not is_changed_by_two_more_arrows([("finished", 1)])
  expect not is_changed_by_two_more_arrows([("finished", 1), ("scrap", 0), ("a", 0)])
  expect is_changed_by_two_more_arrows([("finished", 0.9999), (each("scrap", "a"), 0.0001)])
}
