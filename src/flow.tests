import ./rounds { Drawn, by_rounds }

fn split(to_steps: [Size], finished: Size = 0, scrapped: Size = 0) -> Split {
  Split { to_steps, finished, scrapped }
}

fn is_exactly(figure: Fraction, top: Int, bottom: Int = 1) -> Bool {
  figure.top.mul_int(bottom) == figure.bottom.mul_int(top)
}

test "a step that returns half of its pieces to itself is visited twice" {
  flow = follow([split([2], finished: 1, scrapped: 1)], [10])
  expect is_exactly(flow.visits[0], 20)
  expect is_exactly(flow.finished, 5) and is_exactly(flow.scrapped, 5)
}

test "a loop through three steps loses pieces on every trip" {
  splits = [split([0, 9, 0], scrapped: 1), split([0, 0, 1]), split([4, 0, 0], 15, 1)]

  // Of 100 visits to the first step, 18 come back to it, so 82 were new.
  flow = follow(splits, [82, 0, 0])
  expect is_exactly(flow.visits[0], 100) and is_exactly(flow.visits[2], 90)
  expect is_exactly(flow.finished, 135, 2)
}

test "a loop with no way out only matters if a piece gets to it" {
  splits = [split([0, 0, 0], finished: 1), split([0, 0, 1]), split([0, 1, 0])]
  expect is_exactly(follow(splits, [3, 0, 0]).finished, 3)
  expect follow(splits, [3, 1, 0]) fails Trapped { is_trap: [false, true, true] }
  expect is_exactly(follow(splits, [0, 0, 0]).finished, 0)
}

test "the check refuses visits that aren't the arrivals, and a piece that goes missing" {
  // Ten pieces make twenty visits, which is five for each unit of the step's weight.
  (per_weight, finished, is_right) = each((5, 5, true), (4, 5, false), (5, 4, false))
  flow = Flow {
    visits: [fraction.whole(4 * per_weight)],
    finished: fraction.whole(finished),
    scrapped: fraction.whole(5),
  }

  expect is_balanced(flow, [Integer.from_int(per_weight)], [split([2], 1, 1)], [10]) == is_right
}

fn is_near(figure: Fraction, wanted: F64) -> Bool {
  figure.top.divide_to_float(figure.bottom) is some(value) and (value - wanted).abs() < 1e-4
}

test "the equations agree with moving the pieces a round at a time" (steps: [Drawn; 4]) {
  splits = steps.map(
    step => split(step.to_steps.map(weight => Size(weight)), step.finished, step.scrapped)
  )
  plain = by_rounds(steps)
  flow = follow(splits, steps.map(step => Int(step.waiting))) catch _ {
    expect plain.left > 1e-4
    return
  }

  expect plain.left < 1e-9 and is_near(flow.finished, plain.finished)
  for at, visits in flow.visits { expect is_near(visits, plain.visits[at]) }
}

test "each step's chance of finishing counts every trip round a loop" {
  splits = [split([0, 9, 0], scrapped: 1), split([0, 0, 1]), split([4, 0, 0], 15, 1)]
  chances = chances_of_finishing(splits)
  expect is_exactly(chances[0], 135, 164)
  expect is_exactly(chances[1], 75, 82) and is_exactly(chances[2], 75, 82)
}

test "nothing finishes from a step that has no rates, only scraps or has no way out" {
  hopeless = each(split([0, 0]), split([0, 0], scrapped: 1), split([0, 1]))
  chances = chances_of_finishing([split([0, 3], finished: 1), hopeless])
  expect is_exactly(chances[0], 1, 4) and is_exactly(chances[1], 0)
  expect is_exactly(chances_of_finishing([split([0], scrapped: 1)])[0], 0)
}

test "the check refuses a chance that's too high or too low" {
  top = each(0..=4)
  expect are_averages([Integer.from_int(top)], Integer.from_int(4), [split([2], 1, 1)])
    == (top == 2)
}

test "a step's chance is what finishes of one piece that's followed from there" (
  steps: [Drawn; 4],
) {
  splits = steps.map(
    step => split(step.to_steps.map(weight => Size(weight)), step.finished, step.scrapped)
  )
  for from, chance in chances_of_finishing(splits) {
    one_piece = List.filled_by(4, at => if at == from { 1 } else { 0 })
    flow = follow(splits, one_piece) catch Trapped(_) { continue }
    expect chance.top.mul(flow.finished.bottom) == flow.finished.top.mul(chance.bottom)
  }
}
