// Finds the steps that pieces can reach, and whose rates can't be relied on.
import ./rates { History }
import ./route { Step }

// A step with `no_rate` has neither history nor stated rates. One that's `thin` shares out its
// pieces by too few of them to give a chance.
pub type Doubt = no_rate | thin

// The steps with this doubt that pieces can reach, if they begin at the flagged ones.
pub fn reachable(doubt: Doubt, steps: [Step], history: History, is_start: [Bool]) -> List<Text> {
  require is_start.size == steps.size
  claim (result.size > 0) == is_reached(doubt, steps, history, is_start)
  claim are_named(result, doubt, steps, history, is_start)

  is_doubtful = steps.map(step => doubt.applies_to(step, history))
  if not is_doubtful.has(true) { return [] }

  is_reachable = route.reachable(steps, is_start)
  route.names_of(steps, List.filled_by(steps.size, at => is_doubtful[at] and is_reachable[at]))
}

fn Doubt.applies_to(self, step: Step, history: History) -> Bool {
  claim result == has_doubt(self, step, history)

  match self {
    :no_rate => rates.source(step, history) == :no_rate
    :thin => step.rates is none
      and step.sends_to.size > 1
      and 0 < rates.inspected(step, history) < rates.full_history
  }
}

// ## What the claims mean

spec fn has_doubt(doubt: Doubt, step: Step, history: History) -> Bool {
  match doubt {
    :no_rate => rates.has_no_rate(step, history)
    :thin => step.sends_to.size >= 2
      and step.rates is none
      and 1 <= rates.history_size(step, history) <= 99
  }
}

spec fn is_reached_at(
  doubt: Doubt,
  steps: [Step],
  history: History,
  is_start: [Bool],
  at: Int,
) -> Bool {
  require is_start.size == steps.size, 0 <= at < steps.size

  route.can_reach(steps, is_start, at) and has_doubt(doubt, steps[at], history)
}

// Whether any reachable step has this doubt.
pub spec fn is_reached(doubt: Doubt, steps: [Step], history: History, is_start: [Bool]) -> Bool {
  opaque

  require is_start.size == steps.size

  any at in 0..steps.size { is_reached_at(doubt, steps, history, is_start, at) }
}

// Whether the names are those of all the reachable steps that have this doubt, and of no others.
pub spec fn are_named(
  named: [Text],
  doubt: Doubt,
  steps: [Step],
  history: History,
  is_start: [Bool],
) -> Bool {
  opaque

  require is_start.size == steps.size

  (every at in 0..steps.size {
    if is_reached_at(doubt, steps, history, is_start, at) { named.has(steps[at].name) }
  })
    and every name in named {
      any at in 0..steps.size {
        steps[at].name == name and is_reached_at(doubt, steps, history, is_start, at)
      }
    }
}
