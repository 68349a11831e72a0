import ./sketches { step }

test "a route with a branch and a rework loop is accepted" {
  drawn = Route([
    step("grind", ["harden", "polish"]),
    step("harden", ["polish", "scrap"]),
    step("polish", ["finished", "grind"], [("finished", 0.8), ("grind", 0.2)]),
  ])

  expect drawn.steps.size == 3
}

test "scrap alone is a way out" { expect Route([step("melt", ["scrap"])]).steps.size == 1 }

test "every step that can't get out is named, even one that no piece can reach" {
  expect Route([step("a", [])]) fails Flaw.no_way_out(["a"])
  expect Route([step("a", ["a"])]) fails Flaw.no_way_out(["a"])

  trap = [step("b", ["c"]), step("c", ["b"])]
  first = step("a", each(["finished", "b"][..], ["finished"][..]))
  expect Route([first] + trap) fails Flaw.no_way_out(["b", "c"])
}

test "a drawing has to make sense" {
  end = step("a", ["finished"])
  expect Route([]) fails Flaw.step_count
  expect Route([end, end]) fails Flaw.repeated_name("a")
  expect Route([step("scrap", ["finished"])]) fails Flaw.reserved_name("scrap")
  expect Route([step("a", ["finished", "b"])]) fails Flaw.unknown_place("a", "b")
  expect Route([step("a", ["scrap", "scrap"])]) fails Flaw.repeated_arrow("a", "scrap")
}

test "stated rates are for the step's own arrows, and add up to 1" {
  ends: [Str] = ["finished", "scrap"]
  expect Route([step("a", ends, [("a", 1)])]) fails Flaw.rate_without_arrow("a", "a")
  expect Route([step("a", ends, [])]) fails Flaw.rates_not_whole("a")

  lost: Rate = each(0.0999, 0.1001)
  expect Route([step("a", ends, [("finished", 0.9), ("scrap", lost)])]) fails Flaw.rates_not_whole(
    "a"
  )
}

fn line_of(count: Int) -> List<Step> {
  List.filled_by(count, at => step("{at}", [if at + 1 == count { "finished" } else { "{at + 1}" }]))
}

test "a route has up to 100 steps" {
  expect Route(line_of(100)).steps.size == 100
  expect Route(line_of(101)) fails Flaw.step_count
}
