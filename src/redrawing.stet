// Which steps begin their history again when a route is redrawn.
import ./rates { History }
import ./route { Route, Step, has_same_work }

// These steps have pieces in their history and would lose it, though the manager didn't name them.
pub data HistoryLost { steps: List<Text> }

spec fn is_at_risk(step: Step, later: Route, history: History, named: [Text]) -> Bool {
  not has_same_work(later.steps, step)
    and rates.inspected(step, history) > 0
    and not named.has(step.name)
}

// The steps that the manager named, and those whose work changes. Old history would mislead: if a
// step is put in after grinding, all that's left of grinding's history is its scrap.
pub fn steps_to_forget(
  earlier: Route,
  later: Route,
  history: History,
  named: [Text],
) -> List<Text> {
  claim fails == any step in earlier.steps { is_at_risk(step, later, history, named) }
  claim if fails HistoryLost { steps: lost } {
    (every step in earlier.steps {
      if is_at_risk(step, later, history, named) { lost.has(step.name) }
    })
      and every name in lost {
        any step in earlier.steps {
          step.name == name and is_at_risk(step, later, history, named)
        }
      }
  }

  claim if succeeds {
    every step in earlier.steps {
      result.has(step.name) == (named.has(step.name) or not has_same_work(later.steps, step))
    }
  }

  // Unless it's named, a step that has history isn't forgotten, and keeps every arrow that it's on.
  claim if succeeds {
    every step in earlier.steps {
      if rates.inspected(step, history) > 0 and not named.has(step.name) {
        not result.has(step.name) and any same in later.steps {
          same.name == step.name and every place in step.sends_to { same.sends_to.has(place) }
        }
      }
    }
  }

  changed = earlier.steps_changed_in(later)
  is_lost = earlier.steps.map(
    step => changed.has(step.name)
      and rates.inspected(step, history) > 0
      and not named.has(step.name)
  )
  prove every at, step in earlier.steps {
    is_lost[at] == is_at_risk(step, later, history, named)
  } by {
    route.names_differ(earlier.steps)
  }

  if is_lost.has(true) {
    fail HistoryLost { steps: route.names_of(earlier.steps, is_lost) }
  }

  changed + named
}
