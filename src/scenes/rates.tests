// The rates that are in force at a step, as its history grows.
import keys
import tasks
import server/scenarios
import ../main { with_server }
import ../samples { scissors, start_scissors }
import ../workshop {
  add_order, blanks_for, blanks_for_675, draw, estimate_of, inspect, manager, rates_of, redraw,
  void,
}

with scenarios
with Keys, keys.KeyChecks = workshop.fake_keys()

// ## Rates

test "a step's rates come from all of its route's orders, and from no other route's" {
  with_server(() => {
    (route_id, other) = (draw("Scissors", scissors), draw("Forceps", scissors))
    _ = inspect(manager(), add_order("PO-1", route_id, 9, 9), "grind", `{"harden":3,"scrap":2}`)
    _ = inspect(manager(), add_order("PO-2", route_id, 9, 9), "grind", `{"harden":1}`)
    _ = inspect(manager(), add_order("PO-3", other, 9, 9), "grind", `{"scrap":9}`)

    shown = manager().get("/routes/{route_id}/rates")
    expect shown.json_at("steps.0")
      == `{"step":"grind","source":"blended","inspected":6,"rates":{"harden":0.8860,"scrap":0.1140}}`
    expect shown.json_at("steps.1")
      == `{"step":"harden","source":"stated","inspected":0,"rates":{"polish":1.0000}}`

    unstated = scissors.replace(`,"rates":{"harden":0.9,"scrap":0.1}`, "")
    expect redraw(route_id, "Scissors", unstated).status() == 200
    expect manager().get("/routes/{route_id}/rates").json_at("steps.0")
      == `{"step":"grind","source":"history","inspected":6,"rates":{"harden":0.6667,"scrap":0.3333}}`
  })
}

test "inspections of different orders at once are all counted in the history" {
  with_server(() => {
    route_id = draw("Scissors", scissors)
    ids = ["A", "B", "C"].map(reference => add_order(reference, route_id, 9, 9))
    statuses = tasks.map_index(3, i => inspect(manager(), ids[i], "grind", `{"scrap":2}`).status())
    expect statuses == [201, 201, 201]
    expect rates_of(route_id)[0].inspected == 6
  })
}

// ## Stated rates giving way to history

test "scrapping the first piece only nudges the estimate, until it's voided" {
  with_server(() => {
    (route_id, order) = start_scissors()
    cracked = inspect(manager(), order, "grind", `{"scrap":1}`)
    expect rates_of(route_id)[0].figures() == ("blended", 1, `{"harden":0.8910,"scrap":0.1090}`)
    made = estimate_of(order)
    expect made.int_at("blanks_to_start") == 12 and made.json_at("expected_finished") == "665.97"
    expect made.json_at("yield_per_blank") == "0.813154" and made.int_at("steps.0.inspected") == 1
    expect blanks_for_675(route_id) == 831

    expect void(manager(), cracked).status() == 200
    expect rates_of(route_id)[0].figures() == ("stated", 0, `{"harden":0.9000,"scrap":0.1000}`)
    expect blanks_for(order) == 0 and estimate_of(order).json_at("expected_finished") == "675.00"
  })
}

test "a first tray is blended with the rates that are stated now" {
  with_server(() => {
    (route_id, order) = start_scissors()
    _ = inspect(manager(), order, "grind", `{"harden":2,"scrap":3}`)
    expect rates_of(route_id)[0].figures() == ("blended", 5, `{"harden":0.8750,"scrap":0.1250}`)
    expect blanks_for(order) == 32 and estimate_of(order).json_at("expected_finished") == "650.11"

    restated = scissors.replace(`"harden":0.9,"scrap":0.1`, `"harden":0.8,"scrap":0.2`)
    expect redraw(route_id, "Scissors", restated).status() == 200
    expect rates_of(route_id)[0].figures() == ("blended", 5, `{"harden":0.7800,"scrap":0.2200}`)
    expect blanks_for(order) == 157
  })
}

test "history alone counts from the hundredth piece, and voiding that one brings back the blend" {
  with_server(() => {
    (route_id, order) = start_scissors()
    _ = inspect(manager(), order, "grind", `{"harden":79,"scrap":20}`)
    blended = rates_of(route_id)[0].figures()
    expect blended == ("blended", 99, `{"harden":0.7990,"scrap":0.2010}`)
    expect blanks_for(order) == 127

    hundredth = inspect(manager(), order, "grind", `{"harden":1}`)
    expect rates_of(route_id)[0].figures() == ("history", 100, `{"harden":0.8000,"scrap":0.2000}`)
    expect blanks_for(order) == 125

    expect void(manager(), hundredth).status() == 200
    expect rates_of(route_id)[0].figures() == blended and blanks_for(order) == 127
  })
}

test "one piece that's sent back for rework doesn't make an endless loop" {
  with_server(() => {
    (route_id, order) = start_scissors()
    _ = inspect(manager(), order, "grind", `{"harden":1}`)
    _ = inspect(manager(), order, "harden", `{"polish":1}`)
    _ = inspect(manager(), order, "polish", `{"grind":1}`)
    expect rates_of(route_id)[2].figures()
      == ("blended", 1, `{"finished":0.7425,"grind":0.2080,"scrap":0.0495}`)

    made = estimate_of(order)
    expect made.json_at("is_enough") == "true" and made.json_at("expected_finished") == "675.09"
    shown = manager().get("/benches")
    expect shown.json_at("benches.0") == `{"bench":"wheels","waiting":820,"visits":1918.33}`
    expect shown.json_at("benches.1") == `{"bench":"furnace","waiting":0,"visits":909.21}`
  })
}

test "an estimate uses a blended rate exactly, even one that's too small to show" {
  with_server(() => {
    route_id = draw(
      "Needle",
      `
        [{"name":"draw","bench":"dies","sends_to":["finished","scrap"],
          "rates":{"finished":0.0001,"scrap":0.9999}}]
        `,
    )
    order = add_order("PO-1", route_id, 1, blanks: 99)
    _ = inspect(manager(), order, "draw", `{"scrap":99}`)
    expect estimate_of(order).json_at("yield_per_blank") == "0.000001"
    expect blanks_for(order) == 1_000_000
    expect rates_of(route_id)[0].figures() == ("blended", 99, `{"finished":0.0000,"scrap":1.0000}`)
  })
}
