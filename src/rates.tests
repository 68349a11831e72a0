import ./sketches { step }

fn nine_in_ten() -> Step {
  step("a", ["finished", "scrap", "a"], [("finished", 0.9), ("scrap", 0.1)])
}

fn after_sending(from: Step, place: Str, pieces: Size) -> (Source, List<Size>) {
  history: History = Map.of_pairs([((copy from.name, copy place), pieces)])
  (source(from, history), weights(from, history).values())
}

test "stated rates give way to history over 100 pieces" {
  stated = nine_in_ten()
  expect after_sending(stated, "scrap", 0) == (:stated, [9000, 1000, 0])
  expect after_sending(stated, "scrap", 1) == (:blended, [891_000, 109_000, 0])
  expect after_sending(stated, "a", 1) == (:blended, [891_000, 99_000, 10_000])
  expect after_sending(stated, "scrap", 99) == (:blended, [9000, 991_000, 0])
  expect after_sending(stated, "scrap", 100) == (:history, [0, 100, 0])
  expect after_sending(stated, "scrap", 101) == (:history, [0, 101, 0])
}

test "a step with no stated rates goes by its history from the first piece" {
  expect after_sending(Step { ..nine_in_ten(), rates: none }, "scrap", 1) == (:history, [0, 1, 0])
}

test "history only counts on a step's own arrows" {
  stated = nine_in_ten()
  elsewhere: History =
    Map.of_pairs([(("a", "erased"), 5), (("z", "scrap"), 5), (("a", "scrap"), 0)])
  expect source(stated, elsewhere) == :stated
  expect source(Step { ..stated, rates: none }, elsewhere) == :no_rate
}
