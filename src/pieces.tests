fn ten_at_grinding() -> Pieces {
  var pieces = Pieces()
  pieces.start("grind", 10)
  pieces
}

fn moves(pairs: [(Str, Count)]) -> List<Move> {
  pairs.map(((place, pieces)) => Move { place, pieces })
}

test "pieces pass, return, finish and become scrap" {
  var pieces = ten_at_grinding()
  pieces.send("grind", moves([("polish", 8), ("scrap", 1)]))
  pieces.send("polish", moves([("finished", 5), ("grind", 2)]))
  expect (pieces.at("grind"), pieces.at("polish")) == (3, 1)
  expect (pieces.started, pieces.in_progress(), pieces.finished, pieces.scrapped) == (10, 4, 5, 1)
}

test "a piece that's sent back to its own step isn't inspected twice at once" {
  var pieces = ten_at_grinding()
  expect pieces.send("grind", moves([("grind", 6), ("polish", 5)])) fails TooFew { place: "grind" }
  pieces.send("grind", moves([("grind", 6), ("polish", 4)]))
  expect pieces.at("grind") == 6
}

test "a recall undoes a send, unless the pieces have moved on" {
  var pieces = ten_at_grinding()
  sent = moves([("scrap", 1), ("grind", 2), ("polish", 7)])
  pieces.send("grind", sent)
  pieces.send("polish", moves([("finished", 1)]))
  expect pieces.recall("grind", sent) fails TooFew { place: "polish" }
  expect pieces.scrapped == 1

  pieces.recall("polish", moves([("finished", 1)]))
  pieces.recall("grind", sent)
  expect (pieces.at("grind"), pieces.at("polish"), pieces.finished, pieces.scrapped)
    == (10, 0, 0, 0)
}

test "a recall doesn't need the pieces that were sent back to their own step" {
  var pieces = ten_at_grinding()
  sent = moves([("grind", 6), ("scrap", 1)])
  pieces.send("grind", sent)
  pieces.send("grind", moves([("polish", 9)]))
  pieces.recall("grind", sent)
  expect (pieces.at("grind"), pieces.at("polish"), pieces.scrapped) == (1, 9, 0)
}

test "an order starts at most a billion blanks" {
  var pieces = ten_at_grinding()
  pieces.start("grind", 999_999_990)
  expect pieces.start("grind", 1) fails TooMany {}
}

test "a correction only adds or takes away pieces at the first step" {
  var pieces = ten_at_grinding()
  pieces.send("grind", moves([("polish", 3), ("finished", 2), ("scrap", 1)]))
  started: Count = each(6, 7, 10, 11, 1_000_000_000)
  pieces.correct("grind", started)
  expect (pieces.started, pieces.at("grind")) == (started, started - 6)
  expect (pieces.at("polish"), pieces.finished, pieces.scrapped) == (3, 2, 1)
}

test "a correction can't take away pieces that have left the first step" {
  var pieces = ten_at_grinding()
  pieces.send("grind", moves([("polish", 6)]))
  expect pieces.correct("grind", 5) fails TooFew { place: "grind" }
  expect pieces.correct("forge", 9) fails TooFew { place: "forge" }
  expect (pieces.started, pieces.at("grind"), pieces.at("polish")) == (10, 4, 6)
}

test "stored numbers that don't add up aren't restored" {
  expect Pieces.restore(5, Map.of_pairs([("grind", 2)]), 2, 1) is not none
  expect Pieces.restore(5, Map.of_pairs([("grind", 2)]), 2, 2) is none
  expect Pieces.restore(5, Map.of_pairs([("grind", -1)]), 6, 0) is none
}
