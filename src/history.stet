// A running total of the pieces that have gone along each arrow, so that an estimate doesn't slow
// down as inspections pile up.
import json { Json }
import sql { Row }
import server/db { Tx }
import server/http { SignedIn }
import server/verbs { Verbs }
import ./access { Bearer }
import ./pieces { Move }
import ./rates { History, Source }
import ./route { Share, Step }
import ./routes

pub fn add_routes(edit router: http.Router<Bearer>) {
  router.query("GET /routes/:id/rates", show_rates)
}

pub fn add(edit tx: Tx, route_id: Int, inspection_id: Int, step: Str, moves: [Move]) {
  for move in moves {
    tx.execute("""
      insert into {access.tallies()} (route_id, step, place, pieces, first_inspection_id)
      values ({route_id}, {step}, {move.place}, {move.pieces}, {inspection_id})
      on conflict (route_id, step, place) do update set pieces = tally.pieces + excluded.pieces
      """)
  }
}

// An inspection from before its step's history was forgotten isn't in the totals, so it's left out.
pub fn take_back(edit tx: Tx, route_id: Int, inspection_id: Int, step: Str, moves: [Move]) {
  for move in moves {
    tx.execute("""
      update {access.tallies()} set pieces = pieces - {move.pieces}
      where route_id = {route_id} and step = {step} and place = {move.place}
        and first_inspection_id <= {inspection_id}
      """)
  }
}

// These steps begin their history again.
pub fn forget(edit tx: Tx, route_id: Int, steps: [Text]) {
  tx.execute("delete from {access.tallies()} where route_id = {route_id} and step = any({steps})")
}

data Tally is Row { step: Text, place: Text, pieces: Size }

pub fn load(edit tx: Tx, route_id: Int) -> History {
  tallies = tx.all<Tally>("select * from {access.tallies()} where route_id = {route_id}")
  Map.of(tallies, tally => ((tally.step, tally.place), tally.pieces))
}

data StepRates is Json { step: Text, source: Source, inspected: Int, rates: Map<Text, Share> }
data RouteRates is Json { steps: List<StepRates> }

fn show_rates(_: SignedIn<Bearer>, edit tx: Tx, id: Int) -> RouteRates {
  rated = routes.load_rated(edit tx, id)
  RouteRates { steps: rated.drawn.steps.map(step => rates_at(step, rated.history)) }
}

// These are rounded to be read. An estimate uses the exact ones.
fn rates_at(step: Step, recorded: History) -> StepRates {
  (source, weights) = (rates.source(step, recorded), rates.weights(step, recorded))
  (whole, total) = (Share.units(10_000), weights.values().sum())
  var shares = Map<Text, Share>()
  if source != :no_rate {
    for place, weight in weights {
      shares[place] = whole.mul_div(weight, total, :half_even) else panic("a share is at most 1")
    }
  }

  StepRates { step: step.name, source, inspected: rates.inspected(step, recorded), rates: shares }
}
