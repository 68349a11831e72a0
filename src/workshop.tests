// The requests that the scenes make of the server, and readers for its replies.
import json
import keys { FakeKeys }
import server/scenarios { Reply, TestClient, as_user }

// Each value is JSON as it's written, so that a test can send one that's malformed. A field that's
// none is left out.
pub fn body_with(fields: [(Str, Text?)]) -> Text {
  members = fields.filter_map(((name, value)) => "{json.quote(name)}:{try value}")
  "\{{members.join(",")}}"
}

pub fn refusal(reply: Reply) -> (Int, Text) { (reply.status(), reply.text_at("code")) }

// ## People

const admin_token: Str = "the admin's token for tests"

// The test database accepts any client, so its password is empty.
pub fn fake_keys() -> FakeKeys {
  FakeKeys.with_keys([("DATABASE_URL", "".bytes), ("ADMIN_TOKEN", admin_token.bytes)])
}

pub fn with_token(name: Str, token: Str) -> TestClient {
  as_user(name).with_header("authorization", "Bearer {token}")
}

pub fn manager() -> TestClient { with_token("admin", admin_token) }

pub fn add_account(name: Str, role: Str = "inspector") -> TestClient {
  body = json.object().put("name", name).put("role", role).finish()
  with_token(name, manager().post("/accounts", body).text_at("token"))
}

// ## Routes

pub fn drawing(name: Str, steps: Str, forget: Str? = none) -> Text {
  body_with([("name", json.quote(name)), ("steps", steps), ("forget", forget)])
}

pub fn try_to_draw(name: Str, steps: Str) -> Reply {
  manager().post("/routes", drawing(name, steps))
}

pub fn draw(name: Str, steps: Str) -> Int { try_to_draw(name, steps).int_at("id") }

pub fn redrawing(name: Str, steps: Str, forget: [Str]) -> Text {
  if forget.is_empty() { return drawing(name, steps) }
  drawing(name, steps, "[{forget.map(step => json.quote(step)).join(",")}]")
}

pub fn redraw(route_id: Int, name: Str, steps: Str, forget: [Str] = []) -> Reply {
  manager().put("/routes/{route_id}", redrawing(name, steps, forget))
}

// ## Orders

pub fn try_to_order(
  reference: Str,
  route_id: Int,
  quantity: Int,
  confidence: Str? = none,
  by: TestClient = manager(),
) -> Reply {
  body = body_with([
    ("reference", json.quote(reference)),
    ("route_id", "{route_id}"),
    ("quantity", "{quantity}"),
    ("confidence", confidence),
  ])

  by.post("/orders", body)
}

pub fn start_blanks(order: Int, count: Int, by: TestClient = manager()) -> Reply {
  by.post("/orders/{order}/blanks", json.object().put("count", count).finish())
}

pub fn correct(order: Int, started: Int, by: TestClient = manager()) -> Reply {
  by.put("/orders/{order}/started", json.object().put("started", started).finish())
}

pub fn add_order(
  reference: Str,
  route_id: Int,
  quantity: Int,
  blanks: Int = 0,
  confidence: Str? = none,
) -> Int {
  id = try_to_order(reference, route_id, quantity, confidence).int_at("id")
  if blanks > 0 { expect start_blanks(id, blanks).status() == 200 }
  id
}

pub fn set_confidence(order: Int, confidence: Str, by: TestClient = manager()) -> Reply {
  by.put("/orders/{order}/confidence", body_with([("confidence", confidence)]))
}

pub fn clear_confidence(order: Int, by: TestClient = manager()) -> Reply {
  by.delete("/orders/{order}/confidence")
}

// An order's pieces that are started, in progress, finished and scrapped.
pub fn counts(order: Int) -> (Int, Int, Int, Int) {
  shown = manager().get("/orders/{order}")
  (
    shown.int_at("started"),
    shown.int_at("in_progress"),
    shown.int_at("finished"),
    shown.int_at("scrapped"),
  )
}

// ## Inspections

pub fn inspect(by: TestClient, order: Int, step: Str, sent: Str) -> Reply {
  by.post("/orders/{order}/inspections", body_with([("step", json.quote(step)), ("sent", sent)]))
}

// `recorded` is the reply to the inspection.
pub fn void(by: TestClient, recorded: Reply) -> Reply {
  by.post("/inspections/{recorded.int_at("inspection.id")}/void", "")
}

// ## Rates and estimates

// What `GET /routes/:id/rates` shows of a step. Its `rates` are in JSON.
pub data StepRates { step: Text, source: Text, inspected: Int, rates: Text }

pub fn StepRates.figures(self) -> (Text, Int, Text) { (@source, @inspected, @rates) }

pub fn rates_of(route_id: Int) -> List<StepRates> {
  shown = manager().get("/routes/{route_id}/rates")
  List.filled_by(shown.int_at("steps.size"), at => StepRates {
    step: shown.text_at("steps.{at}.step"),
    source: shown.text_at("steps.{at}.source"),
    inspected: shown.int_at("steps.{at}.inspected"),
    rates: shown.json_at("steps.{at}.rates"),
  })
}

pub fn estimate_of(order: Int, confidence: Str? = none, by: TestClient = manager()) -> Reply {
  query = if confidence is some(tried) { "?confidence={tried.percent_encode()}" } else { "" }
  by.get("/orders/{order}/estimate{query}")
}

pub fn route_estimate(
  route_id: Int,
  quantity: Int,
  confidence: Str? = none,
  by: TestClient = manager(),
) -> Reply {
  more = if confidence is some(tried) { "&confidence={tried.percent_encode()}" } else { "" }
  by.get("/routes/{route_id}/estimate?quantity={quantity}{more}")
}

pub fn blanks_for(order: Int) -> Int { estimate_of(order).int_at("blanks_to_start") }

pub fn blanks_for_675(route_id: Int) -> Int {
  route_estimate(route_id, 675).int_at("blanks_to_start")
}

// An estimate's blanks, its chance now, and its chance with those blanks.
pub fn figures(made: Reply) -> Text {
  ["blanks_to_start", "chance_now", "chance_with_blanks"].map(name => made.json_at(name)).join(" ")
}

pub fn order_ids(page: Reply) -> List<Int> {
  List.filled_by(page.int_at("items.size"), at => page.int_at("items.{at}.order.id"))
}

pub fn short_orders() -> List<Int> { order_ids(manager().get("/shortfalls")) }
