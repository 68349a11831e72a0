// These tests run the real server beside an empty database, on a simulated network and clock.
import server/db { Schema }
import server/scenarios { anonymous }
import server/test_db
import ./workshop { add_account, manager }

with scenarios
with Keys, KeyChecks = workshop.fake_keys()

fn with_server(scene: fn()) { test_db.run(main, database.Migrations.steps, scene) }

// ## Accounts

test "only a manager adds accounts, and each name is used once" {
  with_server(() => {
    bilal = `{"name":"Bilal","role":"inspector"}`
    expect anonymous().post("/accounts", bilal).status() == 401
    expect add_account("Asma").post("/accounts", bilal).status() == 403
    expect add_account("Farah", "manager").post("/accounts", bilal).status() == 201
    expect manager().post("/accounts", bilal).text_at("code") == "name_taken"
  })
}
