// Follows pieces through every branch and loop, and finds what happens to them on average.
//
// A step's visits are the pieces that begin there, plus its share of the visits to each step that
// sends to it. That's one linear equation for each step, and solving them together accounts for any
// number of trips round a loop. It's all done in whole numbers, so nothing is rounded.
part proofs/flow

import big { Integer }
import ./fraction { Fraction }
import ./reach

// How one step divides its pieces: a weight for each step of the route, and for each end.
pub data Split { to_steps: List<Size>, finished: Size, scrapped: Size }

fn Split.total(self) -> Int { @to_steps.sum() + @finished + @scrapped }

// The same total for claims, in which it can't overflow.
pub spec fn Split.whole(self) -> Int { @to_steps.sum() + @finished + @scrapped }

// `visits` has a figure for each step.
pub data Flow { visits: List<Fraction>, finished: Fraction, scrapped: Fraction }

// Pieces get to the steps that are flagged, and by these weights never come to an end from there.
pub data Trapped { is_trap: List<Bool> }

// The chance that a piece at each step will finish in the end, as fractions that share a bottom.
// `follow` never works these out, so they describe its answer without repeating its method.
pub spec data Chances { tops: List<Int>, bottom: Int }

// Whether each step's chance is the average of those of the places that it sends to, by weight. A
// finished piece's is 1, and a scrapped one's is 0.
pub spec fn Chances.fit(self, splits: [Split]) -> Bool {
  opaque

  @bottom > 0 and @tops.size == splits.size and every at, split in splits {
    split.to_steps.size == splits.size
      and @tops[at] * split.whole() == @onward(split) + split.finished * @bottom
  }
}

spec fn Chances.onward(self, split: Split) -> Int {
  require split.to_steps.size == @tops.size

  range_list(0, @tops.size).sum(to => split.to_steps[to] * @tops[to])
}

// How many will finish on average, out of so many pieces at each step. It's over the same bottom.
pub spec fn Chances.of(self, counts: [Int]) -> Int {
  require counts.size == @tops.size

  range_list(0, @tops.size).sum(at => counts[at] * @tops[at])
}

// `waiting` has the pieces that begin at each step.
pub fn follow(splits: [Split], waiting: [Int]) -> Flow {
  require splits.size == waiting.size
  claim every chances: Chances {
    if succeeds and chances.fit(splits) {
      result.finished.equals(chances.of(waiting), chances.bottom)
    }
  }

  visited = visited_steps(splits, waiting)
  solved = solve(visited.map(at => equation(splits, waiting, visited, at)))

  // Each unknown is a step's visits divided by its total weight, which keeps the equations whole.
  var per_weight = List.filled(splits.size, Integer.from_int(0))
  for position, at in visited { per_weight[at] = solved.tops[position] }

  flow = Flow {
    visits: List.filled_by(
      splits.size,
      at => Fraction(per_weight[at].mul_int(splits[at].total()), solved.bottom),
    ),
    finished: Fraction(weighted(per_weight, splits, split => split.finished), solved.bottom),
    scrapped: Fraction(weighted(per_weight, splits, split => split.scrapped), solved.bottom),
  }

  if not is_balanced(flow, per_weight, splits, waiting) { panic("the solver's answer is wrong") }
  spec unknowns = per_weight.map(number => number.value())
  prove flow.finished.top.value()
    == range_list(0, splits.size).sum(at => unknowns[at] * splits[at].finished)
  prove every at in 0..splits.size {
    flow.visits[at].top.value() == unknowns[at] * splits[at].whole()
  }

  prove balances(splits, waiting, unknowns, flow.finished.bottom.value())
  proof finishes_as_chances_say(flow.finished, splits, waiting, unknowns)
  flow
}

// The steps that some piece gets to. If each has a way out, their equations have just one solution.
fn visited_steps(splits: [Split], waiting: [Int]) -> List<Int> {
  size = splits.size
  onward = splits.map(split => split.to_steps.map(weight => weight > 0))
  backward = List.filled_by(size, to => onward.map(row => row[to]))
  is_visited = reach.reached(onward, waiting.map(count => count > 0))
  can_end = reach.reached(backward, splits.map(split => split.finished > 0 or split.scrapped > 0))

  is_trap = List.filled_by(size, at => is_visited[at] and not can_end[at])
  if is_trap.has(true) { fail Trapped { is_trap } }
  List.filled_by(size, at => Int(at)).filter(at => is_visited[at])
}

// What leaves a step, less what's sent to it, is what began there. That's the row's last number.
fn equation(splits: [Split], waiting: [Int], visited: [Int], at: Int) -> List<Integer> {
  factors = visited.map(from => {
    leaving = if from == at { splits[at].total() } else { 0 }
    leaving - splits[from].to_steps[at]
  })

  (factors + [waiting[at]]).map(number => Integer.from_int(number))
}

fn weighted(per_weight: [Integer], splits: [Split], weight: fn(Split) -> Int) -> Integer {
  require per_weight.size == splits.size
  claim result.value()
    == range_list(0, splits.size).sum(at => per_weight[at].value() * weight(splits[at]))

  var sum = Integer.from_int(0)
  for at, split in splits {
    invariant sum.value()
      == range_list(0, at).sum(from => per_weight[from].value() * weight(splits[from]))

    sum = sum.add(per_weight[at].mul_int(weight(split)))
  }

  sum
}

spec fn sent_to(at: Int, splits: [Split], per_weight: [Int]) -> Int {
  require per_weight.size == splits.size

  range_list(0, splits.size).sum(from => per_weight[from] * (splits[from].to_steps.get(at) else 0))
}

// Whether each step's visits equal its arrivals, and every piece ends up finished or scrapped.
fn is_balanced(flow: Flow, per_weight: [Integer], splits: [Split], waiting: [Int]) -> Bool {
  require per_weight.size == splits.size,
    waiting.size == splits.size,
    flow.visits.size == splits.size
  spec unknowns = per_weight.map(number => number.value())
  claim every at in 0..splits.size {
    if result {
      flow.visits[at].top.value()
        == sent_to(at, splits, unknowns) + flow.finished.bottom.value() * waiting[at]
    }
  }

  bottom = flow.finished.bottom
  for at, visits in flow.visits {
    invariant every earlier in 0..at {
      flow.visits[earlier].top.value()
        == sent_to(earlier, splits, unknowns) + bottom.value() * waiting[earlier]
    }

    sent_here = weighted(per_weight, splits, split => split.to_steps[at])
    if visits.top != sent_here.add(bottom.mul_int(waiting[at])) { return false }
  }

  flow.finished.top.add(flow.scrapped.top) == bottom.mul_int(waiting.sum())
}

// Whether these fractions share a bottom, and are chances that fit.
pub spec fn are_chances(fractions: [Fraction], splits: [Split]) -> Bool {
  opaque

  first = fractions.first() else return splits.size == 0
  bottom = first.bottom.value()
  Chances { tops: fractions.map(chance => chance.top.value()), bottom }.fit(splits)
    and every chance in fractions { chance.bottom.value() == bottom }
}

// The chance that a piece at each step will finish in the end.
pub fn chances_of_finishing(splits: [Split]) -> List<Fraction> {
  require every split in splits { split.to_steps.size == splits.size }
  claim result.size == splits.size and are_chances(result, splits)

  size = splits.size
  backward = List.filled_by(size, to => splits.map(split => split.to_steps[to] > 0))
  can_finish = reach.reached(backward, splits.map(split => split.finished > 0))

  // Any other step's chance is 0, and without those the equations have just one solution.
  hopeful = List.filled_by(size, at => Int(at)).filter(at => can_finish[at])
  solved = solve(hopeful.map(at => chance_equation(splits[at], hopeful, at)))
  var tops = List.filled(size, Integer.from_int(0))
  for position, at in hopeful { tops[at] = solved.tops[position] }

  if not are_averages(tops, solved.bottom, splits) { panic("the solver's chances are wrong") }
  tops.map(top => Fraction(top, solved.bottom))
}

// A step's chance is the average of those of the places that it sends to, by weight.
fn chance_equation(split: Split, hopeful: [Int], at: Int) -> List<Integer> {
  factors = hopeful.map(to => (if to == at { split.total() } else { 0 }) - split.to_steps[to])
  (factors + [Int(split.finished)]).map(number => Integer.from_int(number))
}

// Whether that's true of these chances, at every step.
fn are_averages(tops: [Integer], bottom: Integer, splits: [Split]) -> Bool {
  require bottom.sign() > 0, tops.size == splits.size
  require every split in splits { split.to_steps.size == splits.size }
  spec chances = Chances { tops: tops.map(top => top.value()), bottom: bottom.value() }
  claim if result { chances.fit(splits) }

  for at, split in splits {
    invariant every earlier in 0..at {
      chances.tops[earlier] * splits[earlier].whole()
        == chances.onward(splits[earlier]) + splits[earlier].finished * chances.bottom
    }

    var onward = bottom.mul_int(split.finished)
    for to, weight in split.to_steps {
      invariant onward.value()
        == split.finished * chances.bottom
          + range_list(0, to).sum(next => split.to_steps[next] * chances.tops[next])

      onward = onward.add(tops[to].mul_int(weight))
    }

    if tops[at].mul_int(split.total()) != onward { return false }
  }

  true
}

// The unknowns, as fractions that share a bottom.
data Solution { tops: List<Integer>, bottom: Integer }

// Bareiss's elimination, in which every division is exact. No rows need swapping, since each pivot
// is positive when every step has a way out.
fn solve(take rows: List<List<Integer>>) -> Solution {
  size = rows.size
  var last_pivot = Integer.from_int(1)
  for top in 0..size {
    pivot_row = copy rows[top]
    for edit row in rows[top + 1..] {
      for column in top + 1..=size {
        crossed = row[column].mul(pivot_row[top]).sub(row[top].mul(pivot_row[column]))
        row[column] = divide_exactly(crossed, last_pivot)
      }
    }

    last_pivot = pivot_row[top]
  }

  var tops = List.filled(size, Integer.from_int(0))
  for at in reverse 0..size {
    var rest = rows[at][size].mul(last_pivot)
    for column in at + 1..size { rest = rest.sub(rows[at][column].mul(tops[column])) }
    tops[at] = divide_exactly(rest, rows[at][at])
  }

  Solution { tops, bottom: last_pivot }
}

fn divide_exactly(number: Integer, pivot: Integer) -> Integer {
  division = number.div_rem_truncated(pivot) else panic("a pivot is positive")
  division.quotient
}
