// Helpers for the tests that run the real server, on an empty database and a simulated network.
import json
import keys { FakeKeys }
import server/scenarios { TestClient, as_user }

const admin_token: Str = "the admin's token for tests"

// The test database accepts any client, so its password is empty.
pub fn fake_keys() -> FakeKeys {
  FakeKeys.with_keys([("DATABASE_URL", "".bytes), ("ADMIN_TOKEN", admin_token.bytes)])
}

pub fn with_token(name: Str, token: Str) -> TestClient {
  as_user(name).with_header("authorization", "Bearer {token}")
}

pub fn manager() -> TestClient { with_token("admin", admin_token) }

pub fn add_account(name: Str, role: Str = "inspector") -> TestClient {
  body = json.object().put("name", name).put("role", role).finish()
  with_token(name, manager().post("/accounts", body).text_at("token"))
}
