// The work to come at each bench, over the whole workshop.
import keys
import server/scenarios
import ../main { with_server }
import ../samples { scissors, unrated }
import ../workshop { add_account, add_order, draw, inspect, manager, redraw }

with scenarios
with Keys, keys.KeyChecks = workshop.fake_keys()

test "a bench's work adds up over orders and routes" {
  with_server(() => {
    expect manager().get("/benches").body == `{"benches":[],"withheld":[]}`

    (route_id, other) = (draw("Scissors", scissors), draw("Forceps", scissors))
    _ = (
      add_order("A", route_id, 5, 40),
      add_order("B", route_id, 5, 42),
      add_order("C", other, 5, 164),
    )
    shown = add_account("Asma").get("/benches")
    expect shown.json_at("benches.0") == `{"bench":"wheels","waiting":246,"visits":570.00}`
    expect shown.json_at("benches.1") == `{"bench":"furnace","waiting":0,"visits":270.00}`
  })
}

test "a capital makes another bench, and each route's visits are rounded before they're added" {
  looping = `
    [{"name":"buff","bench":"wheels","sends_to":["buff","finished"],"rates":{"buff":0.25,"finished":0.75}}]
    `
  with_server(() => {
    for name in ["A", "B", "C"] { _ = add_order(name, draw(name, looping), 1, blanks: 1) }
    _ = add_order("D", draw("D", looping.replace("wheels", "Wheels")), 3, blanks: 3)

    shown = manager().get("/benches")
    expect shown.json_at("benches.0") == `{"bench":"Wheels","waiting":3,"visits":4.00}`
    expect shown.json_at("benches.1") == `{"bench":"wheels","waiting":3,"visits":3.99}`
  })
}

test "a bench's visits are withheld if one of its routes lacks a rate" {
  with_server(() => {
    probe = draw("Probe", unrated)
    _ = add_order("A", draw("Scissors", scissors), 5, 82)
    order = add_order("B", probe, 5, 100)
    _ = add_order("C", draw("Forceps", scissors), 5, 82)

    shown = manager().get("/benches")
    expect shown.json_at("benches.0") == `{"bench":"wheels","waiting":264,"visits":null}`
    expect shown.json_at("benches.1") == `{"bench":"furnace","waiting":0,"visits":180.00}`
    expect shown.json_at("withheld")
      == "[\{\"route_id\":{probe},\"reason\":\"no_rate\",\"steps\":[\"grind\",\"pack\"]}]"

    _ = inspect(manager(), order, "grind", `{"pack":100}`)
    _ = inspect(manager(), order, "pack", `{"finished":10}`)
    expect manager().get("/benches").json_at("benches.2")
      == `{"bench":"table","waiting":90,"visits":90.00}`
  })
}

test "the busiest bench stays first when a route that lacks a rate shares it" {
  with_server(() => {
    order = add_order("A", draw("Scissors", scissors), 5, 100)
    _ = inspect(manager(), order, "grind", `{"harden":100}`)
    expect manager().get("/benches").json_at("benches.0")
      == `{"bench":"wheels","waiting":0,"visits":150.00}`

    _ = add_order("B", draw("Probe", unrated), 5, 1)
    expect manager().get("/benches").json_at("benches.0")
      == `{"bench":"wheels","waiting":1,"visits":null}`
  })
}

test "the benches need rates from where the pieces are, and not from the first step" {
  with_server(() => {
    grind = `{"name":"grind","bench":"wheels","sends_to":["pack"]}`
    pack = `{"name":"pack","bench":"table","sends_to":["finished"],"rates":{"finished":1}}`
    (grind_first, pack_first) = ("[{grind},{pack}]", "[{pack},{grind}]")

    // These pieces are past the step that has no rate.
    probe = draw("Probe", pack_first)
    _ = add_order("A", probe, 5, 7)
    expect redraw(probe, "Probe", grind_first).status() == 200
    shown = manager().get("/benches")
    expect shown.json_at("benches.0") == `{"bench":"table","waiting":7,"visits":7.00}`
    expect shown.json_at("withheld") == "[]"

    // These are at it, though no new blank would get there.
    hook = draw("Hook", grind_first)
    _ = add_order("B", hook, 5, 3)
    expect redraw(hook, "Hook", pack_first).status() == 200
    expect manager().get("/benches").json_at("withheld")
      == "[\{\"route_id\":{hook},\"reason\":\"no_rate\",\"steps\":[\"grind\"]}]"
  })
}
