part of rates

proof fn weights_add_up(step: Step, history: History) {
  require step.rates is not none
  require step.sends_to.sum(place => stated_rate(step, place)) == 10_000

  spec n = history_size(step, history)
  claim step.sends_to.sum(place => weight(step, place, history))
    == if n == 0 { 10_000 } else if n < 100 { 1_000_000 } else { n }

  blends_add_up(step, history, step.sends_to, 100 - n)
}

proof fn blends_add_up(step: Step, history: History, arrows: [Name], lacking: Int) {
  claim arrows.sum(
    place => seen(step, place, history) * 10_000 + lacking * stated_rate(step, place)
  )
    == arrows.sum(place => seen(step, place, history)) * 10_000
      + lacking * arrows.sum(place => stated_rate(step, place))
}

proof fn split_has_every_weight(steps: [Step], history: History, at: Int, step: Step) {
  require 0 <= at < steps.size <= route.max_steps, identical(step, steps[at])
  claim splits_in_force(steps, history)[at].whole()
    == steps.sum(to => weight(step, to.name, history))
      + weight(step, "finished", history)
      + weight(step, "scrap", history)
}

proof fn moves_little(n: Int, went: Int, stated: Int, share: Int, whole: Int) {
  require 0 <= went <= n, 0 <= stated <= 10_000
  require whole == if n == 0 { 10_000 } else if n < 100 { 1_000_000 } else { n }
  require share
    == if n == 0 { stated } else if n < 100 { went * 10_000 + (100 - n) * stated } else { went }
  claim (stated - n * 100) * whole <= share * 10_000 <= (stated + n * 100) * whole
}
