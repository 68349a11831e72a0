// A route, as the production manager draws it, and the rules for accepting one.
part proofs/route

import json { Json }
import ./names { Name }
import ./reach

// A piece is always at a step, or at one of these two ends. No step may have their names.
pub const finished: Str = "finished"
pub const scrap: Str = "scrap"

// An estimate's time grows with about the fourth power of this.
pub const max_steps = 100

pub type Share = Decimal(4)
pub type Rate = Share where 0 <= it <= 1

// `sends_to` has the step's arrows: onward for a pass, back for a reject, or to an end. `rates` is
// the share of pieces that the manager expects on each, and one that's left out gets none.
pub data Step is Json {
  name: Name,
  bench: Name,
  sends_to: List<Name>,
  rates: Map<Name, Rate>? = none,
}

pub fn Step.stated(self, place: Name) -> Rate { @rates?.get(place) else 0 }

// The same rate for claims, in ten-thousandths.
pub spec fn stated_rate(step: Step, arrow: Name) -> Int {
  if step.rates is some(stated) and stated.get(arrow) is some(rate) { rate.units } else { 0 }
}

pub fn is_end(place: Str) -> Bool { place == finished or place == scrap }

// Blanks start at the first step.
pub type Route { pub readonly steps: List<Step> }
  claim 1 <= @steps.size <= max_steps
  claim every step in @steps { makes_sense(step, @steps) }
  claim every at in 0..@steps.size { can_end(@steps, at) }

spec fn makes_sense(step: Step, steps: [Step]) -> Bool {
  opaque

  has_own_name(step, steps)
    and (every at in 0..step.sends_to.size { is_sound_arrow(step.sends_to, at, steps) })
    and has_sound_rates(step)
}

spec fn has_own_name(step: Step, steps: [Step]) -> Bool {
  step.name != "finished"
    and step.name != "scrap"
    and steps.count(other => other.name == step.name) <= 1
}

// Whether an arrow leads to a real place, which no earlier arrow does.
spec fn is_sound_arrow(arrows: [Name], at: Int, steps: [Step]) -> Bool {
  require 0 <= at < arrows.size

  place = arrows[at]
  (place == "finished" or place == "scrap" or any step in steps { step.name == place })
    and not arrows[..at].has(place)
}

// Whether the stated rates, if there are any, share all of a step's pieces among its own arrows.
spec fn has_sound_rates(step: Step) -> Bool {
  rates = step.rates else return true
  rates.values().sum(rate => rate.units) == 10_000
    and every place, _ in rates { step.sends_to.has(place) }
}

// Whether the arrows lead from this step to completion or scrap, by way of `hops` other steps.
spec fn ends_after(steps: [Step], at: Int, hops: Int) -> Bool {
  require 0 <= at < steps.size
  decreases max(hops, 0)

  if hops <= 0 {
    return any place in steps[at].sends_to { place == "finished" or place == "scrap" }
  }

  any next in 0..steps.size {
    steps[at].sends_to.has(steps[next].name) and ends_after(steps, next, hops - 1)
  }
}

spec fn can_end(steps: [Step], at: Int) -> Bool {
  require 0 <= at < steps.size

  any hops: reach.Hops { ends_after(steps, at, hops.count) }
}

// Why a drawing isn't accepted. Each case that has a name has the step's first.
pub type Flaw =
  | step_count
  | reserved_name(Text)
  | repeated_name(Text)
  | unknown_place(Text, Text)
  | repeated_arrow(Text, Text)
  | rate_without_arrow(Text, Text)
  | rates_not_whole(Text)
  | no_way_out(List<Text>)

pub fn Route.new(take steps: List<Step>) -> Route {
  claim succeeds
    == (1 <= (old steps).size <= 100
      and every at, step in old steps { makes_sense(step, old steps) and can_end(old steps, at) })
  claim if succeeds { identical(result.steps, old steps) }
  claim if fails Flaw.no_way_out(_) {
    any at in 0..(old steps).size { not can_end(old steps, at) }
  }

  if not 1 <= steps.size <= max_steps { fail Flaw.step_count }
  for step in steps { check_step(step, steps) }

  has_way_out = ways_out(steps)
  if has_way_out.has(false) {
    fail Flaw.no_way_out(names_of(steps, has_way_out.map(has => not has)))
  }

  Route { steps }
}

pub fn Route.step_named(self, name: Str) -> read Step? {
  @steps.first_where(step => step.name == name)
}

pub proof fn names_differ(steps: [Step]) {
  require every step in steps { makes_sense(step, steps) }
  claim every later in 0..steps.size {
    every earlier in 0..later { steps[earlier].name != steps[later].name }
  }
}

fn check_step(step: Step, steps: [Step]) {
  claim succeeds == makes_sense(step, steps)

  if is_end(step.name) { fail Flaw.reserved_name(step.name) }
  if steps.count(other => other.name == step.name) > 1 { fail Flaw.repeated_name(step.name) }

  var seen = Set<Text>()
  for at, place in step.sends_to {
    invariant every name: Text {
      seen.has(name) == any earlier in 0..at { step.sends_to[earlier] == name }
    }

    invariant every earlier in 0..at { is_sound_arrow(step.sends_to, earlier, steps) }

    if not (is_end(place) or steps.any(other => other.name == place)) {
      fail Flaw.unknown_place(step.name, place)
    }

    if not seen.add(place) { fail Flaw.repeated_arrow(step.name, place) }
  }

  rates = step.rates else return
  for place, _ in rates {
    if not seen.has(place) { fail Flaw.rate_without_arrow(step.name, place) }
  }

  if rates.values().sum(rate => Share(rate)) != 1 { fail Flaw.rates_not_whole(step.name) }
}

// A flag for each step, which is set if it can lead to an end. It searches backward from the ends.
fn ways_out(steps: [Step]) -> List<Bool> {
  claim result.size == steps.size
  claim every at in 0..steps.size { result[at] == can_end(steps, at) }

  senders = steps.map(to => steps.map(from => from.sends_to.has(to.name)))
  is_last = steps.map(step => step.sends_to.any(place => is_end(place)))
  prove every hops: reach.Hops {
    every at in 0..steps.size {
      reach.has_path(senders, is_last, at, hops.count) == ends_after(steps, at, hops.count)
    }
  } by {
    paths_are_ways_out(steps, senders, is_last, hops.count)
  }

  reach.reached(senders, is_last)
}

proof fn paths_are_ways_out(steps: [Step], senders: [List<Bool>], is_last: [Bool], hops: Int) {
  require reach.is_square(senders, steps.size), is_last.size == steps.size
  require every at in 0..steps.size { is_last[at] == ends_after(steps, at, 0) }
  require every to in 0..steps.size {
    every from in 0..steps.size {
      senders[to][from] == steps[from].sends_to.has(steps[to].name)
    }
  }

  claim every at in 0..steps.size {
    reach.has_path(senders, is_last, at, hops) == ends_after(steps, at, hops)
  }

  decreases max(hops, 0)

  if hops > 0 { paths_are_ways_out(steps, senders, is_last, hops - 1) }
}

// Whether the arrows lead to this step from one that's flagged as a start, in `hops` moves.
spec fn arrives_after(steps: [Step], is_start: [Bool], at: Int, hops: Int) -> Bool {
  require is_start.size == steps.size, 0 <= at < steps.size
  decreases max(hops, 0)

  if hops <= 0 { return is_start[at] }
  any from in 0..steps.size {
    steps[from].sends_to.has(steps[at].name) and arrives_after(steps, is_start, from, hops - 1)
  }
}

pub spec fn can_reach(steps: [Step], is_start: [Bool], at: Int) -> Bool {
  require is_start.size == steps.size, 0 <= at < steps.size

  any hops: reach.Hops { arrives_after(steps, is_start, at, hops.count) }
}

// A flag for each step, which is set if it's a start or the arrows lead to it from one.
pub fn reachable(steps: [Step], is_start: [Bool]) -> List<Bool> {
  require is_start.size == steps.size
  claim result.size == steps.size
  claim every at in 0..steps.size { result[at] == can_reach(steps, is_start, at) }

  arrows = steps.map(from => steps.map(to => from.sends_to.has(to.name)))
  prove every hops: reach.Hops {
    every at in 0..steps.size {
      reach.has_path(arrows, is_start, at, hops.count)
        == arrives_after(steps, is_start, at, hops.count)
    }
  } by {
    paths_are_arrivals(steps, arrows, is_start, hops.count)
  }

  reach.reached(arrows, is_start)
}

proof fn paths_are_arrivals(steps: [Step], arrows: [List<Bool>], is_start: [Bool], hops: Int) {
  require reach.is_square(arrows, steps.size), is_start.size == steps.size
  require every from in 0..steps.size {
    every to in 0..steps.size { arrows[from][to] == steps[from].sends_to.has(steps[to].name) }
  }

  claim every at in 0..steps.size {
    reach.has_path(arrows, is_start, at, hops) == arrives_after(steps, is_start, at, hops)
  }

  decreases max(hops, 0)

  if hops > 0 { paths_are_arrivals(steps, arrows, is_start, hops - 1) }
}

// The names of the steps that are flagged, in the route's order.
pub fn names_of(steps: [Step], is_flagged: [Bool]) -> List<Text> {
  require is_flagged.size == steps.size
  claim every at in 0..steps.size {
    if is_flagged[at] { result.has(steps[at].name) }
  }

  claim every name in result {
    any at in 0..steps.size { is_flagged[at] and steps[at].name == name }
  }

  var found = List<Text>()
  for at, step in steps {
    if is_flagged[at] { found.push(step.name) }
  }

  found
}
