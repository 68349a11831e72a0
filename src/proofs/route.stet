part of route

// A step's stated rates add up to 1 over its arrows, including any that they leave out.
pub proof fn stated_rates_add_up(drawn: Route, at: Int, step: Step) {
  require 0 <= at < drawn.steps.size, identical(step, drawn.steps[at])
  require step.rates is not none

  claim step.sends_to.sum(place => stated_rate(step, place)) == 10_000

  arrows_differ(step, drawn.steps)
  if step.rates is some(stated) {
    sum_of_subset(stated.keys(), step.sends_to, place => stated_rate(step, place))
  }
}

// If something is 0 for each place that a step has no arrow to, then adding it up over the step's
// arrows is the same as adding it up over all of the route's places.
pub proof fn arrows_cover_places(drawn: Route, at: Int, amount: fn(Name) -> Int) {
  require 0 <= at < drawn.steps.size

  spec arrows = drawn.steps[at].sends_to

  require every place: Name { arrows.has(place) or amount(place) == 0 }

  claim arrows.sum(amount)
    == drawn.steps.sum(to => amount(to.name)) + amount("finished") + amount("scrap")

  spec ends: [Name] = ["finished", "scrap"]
  names_differ(drawn.steps)
  arrows_differ(drawn.steps[at], drawn.steps)
  sum_of_subset(arrows, drawn.steps.map(to => to.name) + ends, amount)
}

spec fn are_different(places: [Name]) -> Bool {
  every later in 0..places.size {
    every earlier in 0..later { places[earlier] != places[later] }
  }
}

proof fn arrows_differ(step: Step, steps: [Step]) {
  require makes_sense(step, steps)
  claim are_different(step.sends_to)
}

proof fn sum_of_subset(few: [Name], all: [Name], amount: fn(Name) -> Int) {
  require are_different(few), are_different(all), every place in few { all.has(place) }
  require every place in all { few.has(place) or amount(place) == 0 }
  claim few.sum(amount) == all.sum(amount)

  if few.size > 0 and all.find(few[0]) is some(at) {
    sum_without(all, at, amount)
    sum_of_subset(few[1..], all.without(at), amount)
  }
}
