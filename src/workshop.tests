// Helpers for the tests that run the real server, on an empty database and a simulated network.
import json
import keys { FakeKeys }
import server/scenarios { Reply, TestClient, as_user }

const admin_token: Str = "the admin's token for tests"

// The test database accepts any client, so its password is empty.
pub fn fake_keys() -> FakeKeys {
  FakeKeys.with_keys([("DATABASE_URL", "".bytes), ("ADMIN_TOKEN", admin_token.bytes)])
}

pub fn with_token(name: Str, token: Str) -> TestClient {
  as_user(name).with_header("authorization", "Bearer {token}")
}

pub fn manager() -> TestClient { with_token("admin", admin_token) }

pub fn add_account(name: Str, role: Str = "inspector") -> TestClient {
  body = json.object().put("name", name).put("role", role).finish()
  with_token(name, manager().post("/accounts", body).text_at("token"))
}

// Polishing sends a fifth of its pieces back to grinding, and shares a bench with it.
pub const scissors: Str = `
  [
    {"name":"grind","bench":"wheels","sends_to":["harden","scrap"],"rates":{"harden":0.9,"scrap":0.1}},
    {"name":"harden","bench":"furnace","sends_to":["polish"],"rates":{"polish":1}},
    {"name":"polish","bench":"wheels","sends_to":["finished","grind","scrap"],
     "rates":{"finished":0.75,"grind":0.2,"scrap":0.05}}
  ]
  `

pub fn drawing(name: Str, steps: Str) -> Text { "\{\"name\":{json.quote(name)},\"steps\":{steps}}" }

pub fn try_to_draw(name: Str, steps: Str) -> Reply {
  manager().post("/routes", drawing(name, steps))
}

pub fn draw(name: Str, steps: Str) -> Int { try_to_draw(name, steps).int_at("id") }
