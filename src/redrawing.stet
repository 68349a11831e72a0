// The rule for which steps begin their history again when a route is redrawn.
import ./names { Name }
import ./rates { History }
import ./route { Route, Step, stated_rate }

// These steps have pieces in their history and would lose it, though the manager didn't name them.
pub data HistoryLost { steps: List<Text> }

// The steps that the manager named, and those whose work changes. Old history would mislead: if a
// step is put in after grinding, all that's left of grinding's history is its scrap.
pub fn steps_to_forget(
  earlier: Route,
  later: Route,
  history: History,
  named: [Text],
) -> List<Text> {
  claim fails == any step in earlier.steps { is_at_risk(step, later, history, named) }
  claim if fails HistoryLost { steps: lost } {
    (every step in earlier.steps {
      if is_at_risk(step, later, history, named) { lost.has(step.name) }
    })
      and every name in lost {
        any step in earlier.steps {
          step.name == name and is_at_risk(step, later, history, named)
        }
      }
  }

  claim if succeeds {
    every step in earlier.steps {
      result.has(step.name) == (named.has(step.name) or not has_same_work(later.steps, step))
    }
  }

  // Unless it's named, a step that has history isn't forgotten, and keeps every arrow that it's on.
  claim if succeeds {
    every step in earlier.steps {
      if rates.inspected(step, history) > 0 and not named.has(step.name) {
        not result.has(step.name) and any same in later.steps {
          same.name == step.name and every place in step.sends_to { same.sends_to.has(place) }
        }
      }
    }
  }

  changed = changed_steps(earlier, later)
  is_lost = earlier.steps.map(
    step => changed.has(step.name)
      and rates.inspected(step, history) > 0
      and not named.has(step.name)
  )
  prove every at, step in earlier.steps {
    is_lost[at] == is_at_risk(step, later, history, named)
  } by {
    route.names_differ(earlier.steps)
  }

  if is_lost.has(true) {
    fail HistoryLost { steps: route.names_of(earlier.steps, is_lost) }
  }

  changed + named
}

// The names of the steps whose work a later drawing changes. It drops them, takes one of their
// arrows away, or states a rate above 0 for a new one.
fn changed_steps(earlier: Route, later: Route) -> List<Text> {
  claim every name: Text {
    result.has(name)
      == any step in earlier.steps { step.name == name and not has_same_work(later.steps, step) }
  }

  route.names_of(earlier.steps, earlier.steps.map(step => not keeps(later, step)))
}

fn keeps(drawn: Route, step: Step) -> Bool {
  claim result == has_same_work(drawn.steps, step)

  proof route.names_differ(drawn.steps)
  same = drawn.step_named(step.name) else return false
  (earlier, later) = (Set.of(step.sends_to), Set.of(same.sends_to))
  later.has_all(earlier)
    and same.sends_to.all(place => earlier.has(place) or same.stated(place) == 0)
}

// ## What the claims mean

// Whether a drawing has a step of this name with all of these arrows, in any order, and with no
// stated rate above 0 for any other.
spec fn has_same_work(steps: [Step], step: Step) -> Bool {
  opaque

  any same in steps {
    same.name == step.name
      and (every place in step.sends_to { same.sends_to.has(place) })
      and every place in same.sends_to { step.sends_to.has(place) or stated_rate(same, place) == 0 }
  }
}

spec fn is_at_risk(step: Step, later: Route, history: History, named: [Text]) -> Bool {
  not has_same_work(later.steps, step)
    and rates.inspected(step, history) > 0
    and not named.has(step.name)
}

// Drawing more arrows from a step, with no rate above 0 for them, never costs it its history.
pub proof fn more_arrows_cost_nothing(
  earlier: Route,
  later: Route,
  was: Int,
  now: Int,
  added: [Name],
) {
  require 0 <= was < earlier.steps.size, 0 <= now < later.steps.size

  spec before = earlier.steps[was]
  spec after = later.steps[now]

  require after.name == before.name
  require every place: Name {
    after.sends_to.has(place) == (before.sends_to.has(place) or added.has(place))
  }

  require if after.rates is some(stated) {
    every place, rate in stated {
      if added.has(place) { rate.units == 0 }
    }
  }

  claim not changed_steps(earlier, later).has(before.name)

  route.names_differ(earlier.steps)
}
