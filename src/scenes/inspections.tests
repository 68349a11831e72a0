// Recording where pieces went, and taking a record back.
import keys
import tasks
import server/scenarios { anonymous, set_peer, wait }
import ../main { with_server }
import ../samples { scissors, tempered }
import ../workshop {
  add_account, add_order, counts, draw, estimate_of, inspect, manager, rates_of, redraw, void,
}

with scenarios
with Keys, keys.KeyChecks = workshop.fake_keys()

// ## Inspections

test "inspections move pieces onward, back and out" {
  with_server(() => {
    (asma, order) = (add_account("Asma"), add_order("PO-1", draw("Scissors", scissors), 100, 60))
    expect inspect(asma, order, "grind", `{"harden":50,"scrap":4}`).status() == 201
    expect inspect(asma, order, "harden", `{"polish":40}`).status() == 201
    last = inspect(asma, order, "polish", `{"finished":30,"grind":10,"scrap":0}`)
    expect last.json_at("order.waiting") == `{"grind":16,"harden":10}`
    expect counts(order) == (60, 26, 30, 4)

    listed = manager().get("/orders/{order}/inspections")
    expect listed.int_at("items.size") == 3 and listed.int_at("items.0.sent.harden") == 50
    expect listed.int_at("items.0.inspector_id") == 2
  })
}

test "an inspection that couldn't have happened is refused" {
  with_server(() => {
    (asma, order) = (add_account("Asma"), add_order("PO-1", draw("Scissors", scissors), 100, 60))
    expect inspect(asma, order, "grind", `{"harden":60,"scrap":1}`).text_at("error")
      == "The order doesn't have that many pieces at grind."
    expect inspect(asma, order, "grind", `{"finished":1}`).text_at("error")
      == "The route has no arrow from grind to finished."
    expect inspect(asma, order, "harden", `{"polish":1}`).text_at("code") == "too_few"
    expect inspect(asma, order, "scrap", `{"grind":1}`).text_at("code") == "unknown_step"
    expect inspect(asma, order, "grind", `{"scrap":0}`).text_at("code") == "no_pieces"
    expect inspect(asma, order, "grind", `{"harden":5,"scrap":-1}`).status() == 400
    expect inspect(asma, order, "grind", `{"harden":5,"harden":1}`).status() == 400
    expect inspect(asma, order + 1, "grind", `{"harden":1}`).status() == 404
    expect counts(order) == (60, 60, 0, 0)
    expect asma.get("/orders/{order}/inspections").int_at("items.size") == 0
  })
}

test "when three inspectors report on the same pieces at once, none is moved twice" {
  with_server(() => {
    inspectors = ["Asma", "Bilal", "Danish"].map(name => add_account(name))
    order = add_order("PO-1", draw("Scissors", scissors), 100, 60)
    statuses =
      tasks.map_index(3, i => inspect(inspectors[i], order, "grind", `{"scrap":25}`).status())
    expect statuses.sorted() == [201, 201, 409] and counts(order) == (60, 10, 0, 50)
  })
}

test "a retried inspection counts once, even if its reply was lost" {
  with_server(() => {
    asma = add_account("Asma").with_header("idempotency-key", "tray 7")
    order = add_order("PO-1", draw("Scissors", scissors), 100, 60)
    _ = simulate(only: [:lost_reply], () => inspect(asma, order, "grind", `{"scrap":5}`))
    expect inspect(asma, order, "grind", `{"scrap":5}`).status() == 201
    expect counts(order) == (60, 55, 0, 5)
  })
}

test "while the database is down, nobody is told that their token or their order is unknown" {
  with_server(() => {
    (asma, order) = (add_account("Asma"), add_order("PO-1", draw("Scissors", scissors), 100, 60))
    set_peer("sql", :down)
    for person in [asma, manager()] {
      expect inspect(person, order, "grind", `{"scrap":5}`).status() == 503
      expect estimate_of(order, by: person).status() == 503
    }

    expect anonymous().get("/healthz").status() == 200

    set_peer("sql", :ok)
    wait(10s)
    expect inspect(asma, order, "grind", `{"scrap":5}`).status() == 201
    expect counts(order) == (60, 55, 0, 5)
  })
}

// ## Voiding an inspection

test "voiding an inspection brings back its pieces and the earlier estimate" {
  with_server(() => {
    (asma, order) = (add_account("Asma"), add_order("PO-1", draw("Scissors", scissors), 100, 60))
    before = estimate_of(order, by: asma).body
    typo = inspect(asma, order, "grind", `{"harden":5,"scrap":55}`)
    expect estimate_of(order, by: asma).body != before

    expect void(add_account("Bilal"), typo).status() == 403
    expect void(asma, typo).json_at("order.waiting") == `{"grind":60}`
    expect estimate_of(order, by: asma).body == before
    expect asma.get("/orders/{order}/inspections").int_at("items.0.voided_by") == 2
  })
}

test "an inspection is voided once, even by two people at once" {
  with_server(() => {
    (asma, order) = (add_account("Asma"), add_order("PO-1", draw("Scissors", scissors), 100, 60))
    (first, _) =
      (inspect(asma, order, "grind", `{"scrap":5}`), inspect(asma, order, "grind", `{"scrap":9}`))
    people = [asma, manager()]
    expect tasks.map_index(2, i => void(people[i], first).status()).sorted() == [200, 409]
    expect counts(order) == (60, 51, 0, 9)
  })
}

test "an inspection can't be voided once its pieces have moved on, or its step is gone" {
  with_server(() => {
    route_id = draw("Scissors", scissors)
    (asma, order) = (add_account("Asma"), add_order("PO-1", route_id, 5, 5))
    ground = inspect(asma, order, "grind", `{"harden":5}`)
    hardened = inspect(asma, order, "harden", `{"polish":5}`)
    expect void(manager(), ground).text_at("code") == "too_few"

    _ = redraw(route_id, "Scissors", tempered(), forget: ["grind", "harden"])
    expect void(manager(), hardened).text_at("code") == "step_gone"
    expect asma.get("/orders/{order}").json_at("waiting") == `{"polish":5}`
  })
}

test "an inspection that sent pieces back to its own step can be voided after they've moved on" {
  with_server(() => {
    route_id = draw("Probe", `[{"name":"grind","bench":"wheels","sends_to":["grind","finished"]}]`)
    order = add_order("PO-1", route_id, 5, 5)
    again = inspect(manager(), order, "grind", `{"grind":5}`)
    _ = inspect(manager(), order, "grind", `{"finished":5}`)

    expect void(manager(), again).status() == 200 and counts(order) == (5, 0, 5, 0)
    expect rates_of(route_id)[0].rates == `{"grind":0.0000,"finished":1.0000}`
  })
}
