// Adding accounts, and replacing their tokens.
import keys
import sql
import tasks
import server/db { Schema }
import server/scenarios { TestClient, anonymous, set_peer, wait }
import server/test_db
import ../database
import ../main { with_saved_rows, with_server }
import ../samples { scissors }
import ../workshop { add_account, add_order, counts, draw, drawing, inspect, manager, start_blanks }

with scenarios
with Keys, keys.KeyChecks = workshop.fake_keys()

test "only a manager adds accounts, and each name is used once" {
  with_server(() => {
    bilal = `{"name":"Bilal","role":"inspector"}`
    expect anonymous().post("/accounts", bilal).status() == 401
    expect add_account("Asma").post("/accounts", bilal).status() == 403
    expect add_account("Farah", "manager").post("/accounts", bilal).status() == 201
    expect manager().post("/accounts", bilal).text_at("code") == "name_taken"
  })
}

test "a new token ends the account's last one" {
  with_server(() => {
    asma = add_account("Asma")
    expect manager().get("/accounts").json_at("items.1")
      == `{"id":2,"name":"Asma","role":"inspector"}`
    expect asma.post("/accounts/2/token", "").status() == 403

    again = workshop.with_token("Asma", manager().post("/accounts/2/token", "").text_at("token"))
    expect again.get("/routes").status() == 200 and asma.get("/routes").status() == 401
    expect manager().post("/accounts/3/token", "").status() == 404
  })
}

test "the admin isn't given a new token, since that couldn't end ADMIN_TOKEN" {
  with_server(() => {
    for boss in [manager(), add_account("Farah", "manager")] {
      refused = boss.post("/accounts/1/token", "")
      expect refused.status() == 409 and refused.text_at("code") == "token_is_a_setting"
    }
  })
}

test "an upgrade ends a token that was stored for the admin, and no other" {
  earlier = database.Migrations.steps[..9]
  tokens: Sql = """
    update account set token_hash = sha256('the second way in');
    insert into account (name, role, token_hash) values ('Asma', 'inspector', sha256('her only way in'))
    """
  with_saved_rows(tokens, earlier, () => {
    expect workshop.with_token("admin", "the second way in").get("/routes").status() == 401
    expect workshop.with_token("Asma", "her only way in").get("/routes").status() == 200
    expect manager().get("/routes").status() == 200
  })
}

type Person = Int where 0 <= it <= 2

test "an account is only ever signed in by the last token that it was given" (
  replacements: [(Person, Person); 4],
) {
  set_time_limit(2m)
  with_server(() => {
    var given: List<List<TestClient>> = [
      [manager()],
      [add_account("Farah", "manager")],
      [add_account("Asma")],
    ]
    for (by, whose) in replacements {
      reply = given[by][0].post("/accounts/{whose + 1}/token", "")
      if reply.status() == 201 {
        given[whose].insert(0, workshop.with_token("person {whose}", reply.text_at("token")))
      }
    }

    for tokens in given {
      for age, token in tokens {
        expect token.get("/routes").status() == if age == 0 { 200 } else { 401 }
      }
    }
  })
}

test "a manager who's shut out while sending a request can't add an account by it" {
  with_server(() => {
    farah = add_account("Farah", "manager").with_slow_body(1s)
    (late, _) = tasks.all(
      () => farah.post("/accounts", `{"name":"Farah again","role":"manager"}`),
      () => {
        wait(500ms)
        expect manager().post("/accounts/2/token", "").status() == 201
      },
    )

    expect late.status() == 401 and manager().get("/accounts").int_at("items.size") == 2
  })
}

test "no write is saved once its token has been replaced, though it began before" {
  with_server(() => {
    _ = add_account("Farah", "manager")
    new_token = "/accounts/2/token"
    _ = inspect(
      manager(),
      add_order("PO-1", draw("Scissors", scissors), 5, 5),
      "grind",
      `{"scrap":1}`,
    )
    writes: List<(Text, Text, Text)> = [
      ("POST", "/accounts", `{"name":"Asma","role":"inspector"}`),
      ("POST", new_token, `{}`),
      ("POST", "/routes", drawing("Forceps", scissors)),
      ("PUT", "/routes/1", drawing("Shears", scissors)),
      ("POST", "/orders", `{"reference":"PO-2","route_id":1,"quantity":5}`),
      ("POST", "/orders/1/blanks", `{"count":5}`),
      ("PUT", "/orders/1/started", `{"started":8}`),
      ("PUT", "/orders/1/confidence", `{"confidence":0.95}`),
      ("DELETE", "/orders/1/confidence", `{}`),
      ("POST", "/orders/1/inspections", `{"step":"grind","sent":{"scrap":1}}`),
      ("POST", "/inspections/1/void", `{}`),
    ]

    for (method, path, body) in writes {
      ended = workshop.with_token("Farah", manager().post(new_token, "").text_at("token"))
      (late, (current, rows)) = tasks.all(
        () => ended.with_slow_body(1s).call(method, path, body),
        () => {
          wait(200ms)
          (manager().post(new_token, "").text_at("token"), test_db.read_rows())
        },
      )

      expect late.status() == 401 and test_db.read_rows() == rows
      expect workshop.with_token("Farah", current).call(method, path, body).status() < 300
    }
  })
}

test "a replacement isn't answered until a write that's being saved by the old token has ended" {
  head_start = each(20ms, 40ms, 80ms, 160ms)
  with_server(() => {
    farah = add_account("Farah", "manager")
    order = add_order("PO-1", draw("Scissors", scissors), 5)
    set_peer("sql", :slow(20ms))
    (_, when_answered) = tasks.all(
      () => start_blanks(order, 5, by: farah),
      () => {
        wait(head_start)
        expect manager().post("/accounts/2/token", "").status() == 201
        counts(order)
      },
    )

    expect counts(order) == when_answered
  })
}

test "when two managers shut each other out at once, just one of them does" {
  set_time_limit(2m)
  with_server(() => {
    bosses = ["Farah", "Imran"].map(name => add_account(name, "manager"))
    statuses = simulate(
      only: [],
      () => tasks.map_index(2, i => bosses[i].post("/accounts/{3 - i}/token", "").status()),
    )
    expect statuses.sorted() == [201, 401]
  })
}
