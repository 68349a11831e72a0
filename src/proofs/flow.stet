part of flow

// Whether what leaves each step is what's sent to it, plus what began there.
spec fn balances(splits: [Split], waiting: [Int], per_weight: [Int], bottom: Int) -> Bool {
  opaque

  require waiting.size == splits.size, per_weight.size == splits.size

  every at in 0..splits.size {
    per_weight[at] * splits[at].whole() == sent_to(at, splits, per_weight) + bottom * waiting[at]
  }
}

proof fn finishes_as_chances_say(
  finished: Fraction,
  splits: [Split],
  waiting: [Int],
  per_weight: [Int],
) {
  require waiting.size == splits.size, per_weight.size == splits.size
  require balances(splits, waiting, per_weight, finished.bottom.value())
  require finished.top.value()
    == range_list(0, splits.size).sum(at => per_weight[at] * splits[at].finished)
  claim every chances: Chances {
    if chances.fit(splits) { finished.equals(chances.of(waiting), chances.bottom) }
  } by {
    balance_gives_chances(splits, waiting, per_weight, finished.bottom.value(), chances)
  }
}

// Multiply each step's balance by its chance, and add them up. The pieces that go from step to step
// are then on both sides, so what's left says that the flow finishes as many as the chances do.
proof fn balance_gives_chances(
  splits: [Split],
  waiting: [Int],
  per_weight: [Int],
  bottom: Int,
  chances: Chances,
) {
  require waiting.size == splits.size, per_weight.size == splits.size
  require balances(splits, waiting, per_weight, bottom), chances.fit(splits)
  claim range_list(0, splits.size).sum(at => per_weight[at] * splits[at].finished) * chances.bottom
    == chances.of(waiting) * bottom

  spec all = range_list(0, splits.size)
  spec tops = chances.tops
  moves_add_up_either_way(splits, per_weight, chances)
  prove every at in all {
    per_weight[at] * chances.onward(splits[at])
        + chances.bottom * (per_weight[at] * splits[at].finished)
      == tops[at] * sent_to(at, splits, per_weight) + bottom * (waiting[at] * tops[at])
  } by {
    prove tops[at] * splits[at].whole()
      == chances.onward(splits[at]) + splits[at].finished * chances.bottom
  }

  equations_add_up(
    all.map(at => per_weight[at] * chances.onward(splits[at])),
    chances.bottom,
    all.map(at => per_weight[at] * splits[at].finished),
    all.map(at => tops[at] * sent_to(at, splits, per_weight)),
    bottom,
    all.map(at => waiting[at] * tops[at]),
  )
}

// A lemma's closure has to work for any index, and `get` only takes numbers that code can hold.
spec fn item(numbers: [Int], at: Int) -> Int {
  if 0 <= at < numbers.size { numbers[at] } else { 0 }
}

// The pieces that go along one arrow, times their chance once they've arrived.
spec fn moved(splits: [Split], per_weight: [Int], tops: [Int], from: Int, to: Int) -> Int {
  split = splits.get(from) else return 0
  item(per_weight, from) * (split.to_steps.get(to) else 0) * item(tops, to)
}

// The moves between steps come to the same, by where they're from or by where they go.
proof fn moves_add_up_either_way(splits: [Split], per_weight: [Int], chances: Chances) {
  require per_weight.size == splits.size, chances.tops.size == splits.size
  require every split in splits { split.to_steps.size == splits.size }

  spec all = range_list(0, splits.size)
  spec tops = chances.tops
  claim all.sum(from => per_weight[from] * chances.onward(splits[from]))
    == all.sum(to => tops[to] * sent_to(to, splits, per_weight))

  prove every from in all {
    per_weight[from] * chances.onward(splits[from])
      == all.sum(to => moved(splits, per_weight, tops, from, to))
  } by {
    spec weights = splits[from].to_steps
    sum_scaled(
      all,
      per_weight[from],
      to => (weights.get(to) else 0) * item(tops, to),
      to => moved(splits, per_weight, tops, from, to),
    )
  }

  prove every to in all {
    tops[to] * sent_to(to, splits, per_weight)
      == all.sum(from => moved(splits, per_weight, tops, from, to))
  } by {
    sum_scaled(
      all,
      tops[to],
      from => item(per_weight, from) * (splits.get(from)?.to_steps.get(to) else 0),
      from => moved(splits, per_weight, tops, from, to),
    )
  }

  sum_by_rows_or_columns(
    all,
    all,
    (from, to) => moved(splits, per_weight, tops, from, to),
    from => all.sum(to => moved(splits, per_weight, tops, from, to)),
    to => all.sum(from => moved(splits, per_weight, tops, from, to)),
  )
}

// If a + m * b == c + n * d at each position, then that's true of the sums too.
proof fn equations_add_up(a: [Int], m: Int, b: [Int], c: [Int], n: Int, d: [Int]) {
  require b.size == a.size, c.size == a.size, d.size == a.size
  require every at in 0..a.size { a[at] + m * b[at] == c[at] + n * d[at] }
  claim a.sum() + m * b.sum() == c.sum() + n * d.sum()

  if a.size > 0 { equations_add_up(a[1..], m, b[1..], c[1..], n, d[1..]) }
}

// Claims about the chances that fit would say nothing if none did. Here a step returns half of its
// pieces to itself and passes a quarter on, and the next finishes half of those.
pub proof fn chances_fit_a_loop() {
  spec splits = [
    Split { to_steps: [2, 1], finished: 0, scrapped: 1 },
    Split { to_steps: [0, 0], finished: 1, scrapped: 1 },
  ]

  claim Chances { tops: [1, 2], bottom: 4 }.fit(splits)
}
