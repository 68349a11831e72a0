// Which rates apply at each step: the inspectors' history if there is any, or else the manager's.
import json { Json }
import ./route { Step }

// How many pieces have gone from a step to a place, over all of a route's orders.
pub type History = Map<(Text, Text), Size>

pub type Source = history | stated | missing
pub Source is Json

// The pieces that history has on one arrow.
fn seen(step: Step, place: Str, history: History) -> Size {
  history.get((copy step.name, copy place)) else 0
}

// The pieces that history has on the arrows that are drawn from this step.
pub fn inspected(step: Step, history: History) -> Int {
  step.sends_to.sum(place => seen(step, place, history))
}

pub spec fn has_no_rate(step: Step, history: History) -> Bool {
  step.rates is none and every place in step.sends_to { seen(step, place, history) == 0 }
}

pub fn source(step: Step, history: History) -> Source {
  claim (result == :missing) == has_no_rate(step, history)

  if step.sends_to.any(place => seen(step, place, history) > 0) { return :history }
  if step.rates is none { :missing } else { :stated }
}

// A whole number for each place that the step sends to. Its rate is its share of their total, which
// is 0 only if the step has no rates.
pub fn weights(step: Step, history: History) -> Map<Text, Size> {
  basis = source(step, history)
  Map.of(
    step.sends_to,
    place => (
      Text(place),
      match basis {
        :history => seen(step, place, history)
        :stated => Size(step.rates?.get(place)?.units else 0)
        :missing => 0
      },
    ),
  )
}

test "history replaces the stated rates from the first piece, if its arrow is drawn" {
  stated = Step {
    name: "a",
    bench: "b",
    sends_to: ["finished", "scrap"],
    rates: Map.of_pairs([("finished", 1)]),
  }

  expect weights(stated, Map()).values() == [10_000, 0]
  expect weights(stated, Map.of_pairs([(("a", "scrap"), 1)])).values() == [0, 1]

  elsewhere: History =
    Map.of_pairs([(("a", "erased"), 5), (("z", "scrap"), 5), (("a", "scrap"), 0)])
  expect source(stated, elsewhere) == :stated
  expect source(Step { ..stated, rates: none }, elsewhere) == :missing
}
