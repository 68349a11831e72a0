import ./rounds { Drawn, Setup, by_rounds, distance }

// Two routes share the wheels, and each has a bench of its own.
const benches_of: [[Str; 4]; 2] = [
  ["wheels", "furnace", "wheels", "furnace"],
  ["table", "table", "table", "wheels"],
]

fn underway(route_id: Int, steps: [Drawn], setup: Setup) -> Underway {
  Underway {
    route_id,
    rated: RatedRoute {
      drawn: rounds.route_of(steps, setup, benches_of[route_id]),
      history: rounds.history_of(steps, setup),
    },
    piles: Map.of([0, 1, 2, 3], at => ("{at}", Int(steps[at].waiting))),
  }
}

test "the benches agree with moving each route's pieces a round at a time" (
  generated: [[Drawn; 4]; 2],
) {
  // Few generated routes are withheld, so also try the second with no way out.
  var routes = copy generated
  if each(false, true) {
    for edit step in routes[1] { step = Drawn { ..step, finished: 0, scrapped: 0 } }
  }

  setup = each(Setup.all)
  made = of([0, 1].map(id => underway(id, routes[id], setup)))
  plain = routes.map(steps => by_rounds(steps, setup))
  endless = [0, 1].filter(id => plain[id].left > 1e-4)
  expect made.withheld.map(listed => (listed.route_id, listed.reason))
    == endless.map(id => (id, Reason.endless_loop))

  expect made.benches.map(shown => shown.bench).sorted() == ["furnace", "table", "wheels"]
  expect made.benches.filter_map(shown => shown.visits).reversed().is_sorted()
  var lightest_so_far = F64.infinity()
  for shown in made.benches {
    var waiting = 0, visits = 0.0, known_visits = 0.0
    for id, steps in routes {
      for at, step in steps {
        if benches_of[id][at] != shown.bench { continue }
        waiting += step.waiting
        visits += plain[id].visits[at]
        known_visits += if endless.has(id) { F64(step.waiting) } else { plain[id].visits[at] }
      }
    }

    expect shown.waiting == waiting
    expect (shown.visits is none) == endless.any(id => benches_of[id].has(shown.bench))

    // Each route's figure is rounded to a hundredth before they're added up.
    if shown.visits is some(figure) { expect distance(figure, visits) < 0.0101 }

    // No bench is listed below one that's known to have less to do. Both were rounded.
    expect known_visits < lightest_so_far + 0.0202
    lightest_so_far = min(lightest_so_far, known_visits)
  }
}
