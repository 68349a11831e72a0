// The routes and orders that the scenes of several subjects begin with.
import json
import ./route { Share }
import ./workshop { add_order, draw, inspect, manager, redraw, start_blanks }

// ## Routes

// Polishing sends a fifth of its pieces back to grinding, and shares a bench with it.
pub const scissors: Str = `
  [
    {"name":"grind","bench":"wheels","sends_to":["harden","scrap"],"rates":{"harden":0.9,"scrap":0.1}},
    {"name":"harden","bench":"furnace","sends_to":["polish"],"rates":{"polish":1}},
    {"name":"polish","bench":"wheels","sends_to":["finished","grind","scrap"],
     "rates":{"finished":0.75,"grind":0.2,"scrap":0.05}}
  ]
  `

// The scissors' route, with hardening called something else.
pub fn tempered() -> Text { scissors.replace("harden", "temper") }

// One step, which finishes this share of its pieces and scraps the rest.
pub fn forge_at(finished: Share) -> Text {
  rates = json.object().put("finished", finished).put("scrap", Share.units(10_000) - finished)
  `[{"name":"forge","bench":"dies","sends_to":["finished","scrap"],"rates":` + rates.finish() + `}]`
}

// No step has stated rates.
pub const unrated: Str = `
  [{"name":"grind","bench":"wheels","sends_to":["pack"]},
   {"name":"pack","bench":"table","sends_to":["finished","scrap"]}]
  `

// ## Orders

// A route and its order, which has just enough blanks at the stated rates.
pub fn start_scissors() -> (Int, Int) {
  route_id = draw("Scissors", scissors)
  (route_id, add_order("PO-1", route_id, 675, blanks: 820))
}

// 675 scissors at 0.95.
pub fn start_sure_scissors(blanks: Int) -> Int {
  order = add_order("PO-1", draw("Scissors", scissors), 675, confidence: "0.95")
  expect start_blanks(order, blanks).json_at("confidence") == "0.9500"
  order
}

// An order for 75 has 100 pieces past grinding, which now scraps every piece.
pub fn break_the_wheels() -> Int {
  route_id = draw("Scissors", scissors)
  order = add_order("PO-1", route_id, 75, 100)
  _ = inspect(manager(), order, "grind", `{"harden":100}`)
  broken = scissors.replace(
    `["harden","scrap"],"rates":{"harden":0.9,"scrap":0.1}`,
    `["scrap"],"rates":{"scrap":1}`,
  )
  expect redraw(route_id, "Scissors", broken, forget: ["grind"]).status() == 200
  order
}
