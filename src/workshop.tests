// Helpers for the tests that run the real server, on an empty database and a simulated network.
import json
import keys { FakeKeys }
import server/scenarios { Reply, TestClient, as_user }
import ./route { Share }

const admin_token: Str = "the admin's token for tests"

// The test database accepts any client, so its password is empty.
pub fn fake_keys() -> FakeKeys {
  FakeKeys.with_keys([("DATABASE_URL", "".bytes), ("ADMIN_TOKEN", admin_token.bytes)])
}

pub fn with_token(name: Str, token: Str) -> TestClient {
  as_user(name).with_header("authorization", "Bearer {token}")
}

pub fn manager() -> TestClient { with_token("admin", admin_token) }

pub fn add_account(name: Str, role: Str = "inspector") -> TestClient {
  body = json.object().put("name", name).put("role", role).finish()
  with_token(name, manager().post("/accounts", body).text_at("token"))
}

// Polishing sends a fifth of its pieces back to grinding, and shares a bench with it.
pub const scissors: Str = `
  [
    {"name":"grind","bench":"wheels","sends_to":["harden","scrap"],"rates":{"harden":0.9,"scrap":0.1}},
    {"name":"harden","bench":"furnace","sends_to":["polish"],"rates":{"polish":1}},
    {"name":"polish","bench":"wheels","sends_to":["finished","grind","scrap"],
     "rates":{"finished":0.75,"grind":0.2,"scrap":0.05}}
  ]
  `

// One step, which finishes this share of its pieces and scraps the rest.
pub fn forge_at(finished: Share) -> Text {
  rates = json.object().put("finished", finished).put("scrap", Share.units(10_000) - finished)
  `[{"name":"forge","bench":"dies","sends_to":["finished","scrap"],"rates":` + rates.finish() + `}]`
}

pub fn drawing(name: Str, steps: Str) -> Text { "\{\"name\":{json.quote(name)},\"steps\":{steps}}" }

pub fn try_to_draw(name: Str, steps: Str) -> Reply {
  manager().post("/routes", drawing(name, steps))
}

pub fn draw(name: Str, steps: Str) -> Int { try_to_draw(name, steps).int_at("id") }

pub fn try_to_order(reference: Str, route_id: Int, quantity: Int) -> Reply {
  body =
    json.object().put("reference", reference).put("route_id", route_id).put("quantity", quantity)
  manager().post("/orders", body.finish())
}

pub fn start_blanks(order: Int, count: Int, by: TestClient = manager()) -> Reply {
  by.post("/orders/{order}/blanks", json.object().put("count", count).finish())
}

pub fn correct(order: Int, started: Int, by: TestClient = manager()) -> Reply {
  by.put("/orders/{order}/started", json.object().put("started", started).finish())
}

pub fn add_order(reference: Str, route_id: Int, quantity: Int, blanks: Int = 0) -> Int {
  id = try_to_order(reference, route_id, quantity).int_at("id")
  if blanks > 0 { expect start_blanks(id, blanks).status() == 200 }
  id
}

pub fn set_confidence(order: Int, confidence: Str, by: TestClient = manager()) -> Reply {
  by.put("/orders/{order}/confidence", "\{\"confidence\":{confidence}}")
}

pub fn clear_confidence(order: Int, by: TestClient = manager()) -> Reply {
  by.delete("/orders/{order}/confidence")
}

// An order's pieces that are started, in progress, finished and scrapped.
pub fn counts(order: Int) -> (Int, Int, Int, Int) {
  shown = manager().get("/orders/{order}")
  (
    shown.int_at("started"),
    shown.int_at("in_progress"),
    shown.int_at("finished"),
    shown.int_at("scrapped"),
  )
}

pub fn inspect(by: TestClient, order: Int, step: Str, sent: Str) -> Reply {
  by.post("/orders/{order}/inspections", "\{\"step\":{json.quote(step)},\"sent\":{sent}}")
}

pub fn redrawing(name: Str, steps: Str, forget: [Str]) -> Text {
  if forget.is_empty() { return drawing(name, steps) }
  "\{\"forget\":[{forget.map(step => json.quote(step)).join(",")}],{drawing(name, steps)[1..]}"
}

pub fn redraw(route_id: Int, name: Str, steps: Str, forget: [Str] = []) -> Reply {
  manager().put("/routes/{route_id}", redrawing(name, steps, forget))
}

// `recorded` is the reply to the inspection.
pub fn void(by: TestClient, recorded: Reply) -> Reply {
  by.post("/inspections/{recorded.int_at("inspection.id")}/void", "")
}
