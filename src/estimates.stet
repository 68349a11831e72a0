// The routes that give estimates. Each reads one snapshot, and lets go of the database before it
// computes, since a large route's equations can take a while.
import json { Json }
import server/db
import server/http { Later, SignedIn }
import server/verbs { Verbs }
import ./access { Bearer }
import ./forecast { Forecast, Withheld }
import ./orders
import ./outlook { Confidence }
import ./pieces { Pieces, Quantity }
import ./query
import ./rates { RatedRoute }
import ./routes
import ./turns
import ./workload { Underway, Workload }

pub fn add_routes(edit router: http.Router<Bearer>) {
  // The largest route takes a second, and the benches take a few milliseconds for each route that's
  // in use. That's done on a helper thread, so other requests don't wait for it.
  router.with(http.Options { cpu: 30s }, group => {
    group.read("GET /routes/:id/estimate", for_route)
    group.read("GET /orders/:id/estimate", for_order)
    group.read("GET /benches", for_workshop)
  })
}

// An estimate that's withheld is an answer about the workshop, and not a fault in the request.
pub type Estimate = estimated(Forecast) | withheld(Withheld)
pub Estimate is Json { tag = :member("status") }

pub fn estimate(
  rated: RatedRoute,
  quantity: Quantity,
  counted: Pieces,
  confidence: Confidence?,
) -> Estimate {
  made = forecast.for_order(rated.drawn, rated.history, quantity, counted, confidence) catch why {
    return :withheld(why)
  }

  :estimated(made)
}

data Wanted is http.Query { quantity: Quantity }

// A confidence to try out. An empty one is refused, or it would quietly get blanks with no margin.
data Trial { confidence: Confidence? }
Trial is http.Query { null_is_none = false }

// For an order that hasn't been taken yet.
fn for_route(
  _: SignedIn<Bearer>,
  request: http.Request,
  id: Int,
  wanted: Later<Wanted>,
  trial: Later<Trial>,
) -> Estimate {
  query.refuse_other_names(request, ["quantity", "confidence"])
  (quantity, confidence) = (wanted.read().quantity, trial.read().confidence)
  orders.check_confidence(confidence, quantity)
  rated = db.snapshot(tx => routes.load_rated(edit tx, id))
  request.compute(() => estimate(rated, quantity, Pieces(), confidence))
}

fn for_order(_: SignedIn<Bearer>, request: http.Request, id: Int, trial: Later<Trial>) -> Estimate {
  query.refuse_other_names(request, ["confidence"])
  tried = trial.read().confidence
  (order, rated) = db.snapshot(tx => {
    found = orders.load(edit tx, id)
    (found, routes.load_rated(edit tx, found.route_id))
  })

  orders.check_confidence(tried, order.quantity)
  confidence = tried else order.confidence
  request.compute(() => estimate(rated, order.quantity, order.pieces, confidence))
}

fn for_workshop(_: SignedIn<Bearer>, request: http.Request) -> Workload {
  turns.run("benches", () => estimate_benches(request))
}

fn estimate_benches(request: http.Request) -> Workload {
  work = db.snapshot(tx => {
    var found = List<Underway>()
    for route_id, piles in orders.piles_by_route(edit tx) {
      found.push(Underway { route_id, rated: routes.load_rated(edit tx, route_id), piles })
    }

    found
  })

  request.compute(() => workload.of(work))
}
