// Redrawing a route: when it's refused, and which steps keep their history.
import json
import keys
import tasks
import server/scenarios { Reply }
import server/test_db
import ../main { with_server }
import ../samples { scissors, start_scissors, tempered, unrated }
import ../workshop {
  add_account, add_order, blanks_for, blanks_for_675, counts, draw, drawing, estimate_of, figures,
  inspect, manager, rates_of, redraw, refusal, route_estimate, void,
}

with scenarios
with Keys, keys.KeyChecks = workshop.fake_keys()

// ## Redrawing a route

test "stating the missing rates brings the estimate, and keeps the history" {
  with_server(() => {
    route_id = draw("Probe", unrated)
    order = add_order("PO-1", route_id, 10, blanks: 4)
    _ = inspect(manager(), order, "grind", `{"pack":4}`)

    rated = unrated.replace(`["finished","scrap"]`, `["scrap","finished"],"rates":{"finished":1}`)
    expect add_account("Asma").put("/routes/{route_id}", drawing("Probe", rated)).status() == 403
    expect redraw(route_id, "Probe", rated).status() == 200
    expect blanks_for(order) == 6
  })
}

test "a step that loses an arrow, or is dropped, begins its history again" {
  with_server(() => {
    route_id = draw("Scissors", scissors)
    order = add_order("PO-1", route_id, 675, blanks: 10)
    _ = inspect(manager(), order, "grind", `{"harden":5,"scrap":5}`)
    _ = inspect(manager(), order, "harden", `{"polish":5}`)
    _ = inspect(manager(), order, "polish", `{"finished":5}`)

    expect redraw(route_id, "Scissors", tempered(), forget: ["grind", "harden"]).status() == 200
    expect redraw(route_id, "Scissors", scissors).status() == 200
    expect rates_of(route_id).map(shown => shown.inspected) == [0, 0, 5]
  })
}

test "a step whose arrows are only reordered keeps its history" {
  with_server(() => {
    route_id = draw("Scissors", scissors)
    _ = inspect(manager(), add_order("PO-1", route_id, 5, 9), "grind", `{"harden":5,"scrap":4}`)

    reordered = scissors.replace(`["harden","scrap"]`, `["scrap","harden"]`)
    expect redraw(route_id, "Scissors", reordered).text_at("steps.0.sends_to.0") == "scrap"
    expect rates_of(route_id)[0].inspected == 9
  })
}

test "a redrawing is refused if it would strand pieces, has no way out or takes a name" {
  with_server(() => {
    (route_id, _) = (draw("Scissors", scissors), draw("Forceps", scissors))
    _ = inspect(manager(), add_order("PO-1", route_id, 5, 5), "grind", `{"harden":5}`)
    before = manager().get("/routes/{route_id}").body

    expect redraw(route_id, "Scissors", tempered()).text_at("error")
      == "Pieces are waiting at harden, so it has to stay."
    trap = `[{"name":"harden","bench":"furnace","sends_to":["harden"]}]`
    expect redraw(route_id, "Scissors", trap).text_at("code") == "no_way_out"
    expect redraw(route_id, "Forceps", scissors).text_at("code") == "name_taken"
    expect redraw(route_id + 9, "Probe", scissors).status() == 404
    expect manager().get("/routes/{route_id}").body == before
  })
}

test "a redrawing with several mistakes is refused for each in turn, as they're mended" {
  with_server(() => {
    (route_id, _) = (draw("Scissors", scissors), draw("Forceps", scissors))
    _ = inspect(manager(), add_order("PO-1", route_id, 10, 10), "grind", `{"harden":10}`)

    short_rates = tempered().replace("0.75", "0.7")
    expect refusal(redraw(route_id, "Forceps", short_rates, ["buff"])) == (422, "bad_route")
    expect refusal(redraw(route_id, "Forceps", tempered(), ["buff"])) == (422, "unknown_step")
    expect refusal(redraw(route_id, "Forceps", tempered())) == (409, "name_taken")
    expect refusal(redraw(route_id, "Scissors", tempered())) == (409, "step_in_use")
  })
}

test "a step isn't dropped while pieces are being sent to it" {
  with_server(() => {
    route_id = draw("Scissors", scissors)
    order = add_order("PO-1", route_id, 5, 5)
    statuses = tasks.map_index(2, i => {
      if i == 0 {
        return inspect(manager(), order, "grind", `{"harden":5}`).status()
      }

      redraw(route_id, "Scissors", tempered()).status()
    })

    expect statuses == [201, 409] or statuses == [422, 200]
  })
}

// ## Forgetting a step's history

// The steps that a refused redrawing would have cost their history.
fn would_lose(refused: Reply) -> Text {
  expect refused.status() == 409 and refused.text_at("code") == "history_lost"
  refused.text_at("error")
    .trim_prefix("These steps would lose their history, and aren't named in forget: ")
    .trim_suffix(".")
}

test "leaving out an arrow only costs a step its history if it's named in forget" {
  with_server(() => {
    route_id = draw("Scissors", scissors)
    order = add_order("PO-1", route_id, 675, blanks: 1000)
    _ = inspect(manager(), order, "grind", `{"harden":500,"scrap":500}`)
    (rows, listed) = (test_db.read_rows(), manager().get("/orders/{order}/inspections").body)

    slip = scissors.replace(
      `["harden","scrap"],"rates":{"harden":0.9,"scrap":0.1}`,
      `["harden"],"rates":{"harden":1}`,
    )
    expect would_lose(redraw(route_id, "Shears", slip)) == "grind"
    expect test_db.read_rows() == rows and blanks_for_675(route_id) == 1620

    expect redraw(route_id, "Shears", slip, forget: ["grind"]).status() == 200
    expect rates_of(route_id)[0].inspected == 0 and blanks_for_675(route_id) == 720
    expect manager().get("/orders/{order}/inspections").body == listed
  })
}

// A route, and the replies to its inspections at grinding and at the misspelt step.
fn start_misspelt_scissors() -> (Int, Reply, Reply) {
  route_id = draw("Scissors", scissors.replace("harden", "hardn"))
  order = add_order("PO-1", route_id, 675, blanks: 1000)
  ground = inspect(manager(), order, "grind", `{"hardn":500,"scrap":500}`)
  (route_id, ground, inspect(manager(), order, "hardn", `{"polish":500}`))
}

test "mending a step's spelling names each step that would lose its history" {
  with_server(() => {
    (route_id, _, _) = start_misspelt_scissors()
    rows = test_db.read_rows()
    expect would_lose(redraw(route_id, "Scissors", scissors)) == "grind, hardn"
    expect would_lose(redraw(route_id, "Scissors", scissors, forget: ["grind"])) == "hardn"
    expect test_db.read_rows() == rows

    expect redraw(route_id, "Scissors", scissors, forget: ["grind", "hardn"]).status() == 200
    expect blanks_for_675(route_id) == 820
  })
}

test "a step whose inspections are all void has no history to lose" {
  with_server(() => {
    (route_id, ground, hardened) = start_misspelt_scissors()
    _ = (void(manager(), hardened), void(manager(), ground))
    expect redraw(route_id, "Scissors", scissors).status() == 200
      and blanks_for_675(route_id) == 820
  })
}

test "a step that's named in forget begins its history again, though its arrows stay" {
  with_server(() => {
    route_id = draw("Scissors", scissors)
    order = add_order("PO-1", route_id, 675, blanks: 100_000)
    _ = inspect(manager(), order, "grind", `{"harden":90000,"scrap":10000}`)

    worn = scissors.replace(`"harden":0.9,"scrap":0.1`, `"harden":0.5,"scrap":0.5`)
    expect redraw(route_id, "Scissors", worn).status() == 200
    expect route_estimate(route_id, 675, "0.95").int_at("blanks_to_start") == 842

    unknown = redraw(route_id, "Scissors", worn, forget: ["buff"])
    expect unknown.status() == 422 and unknown.text_at("code") == "unknown_step"

    expect redraw(route_id, "Scissors", worn, forget: ["grind"]).status() == 200
    expect rates_of(route_id)[0].figures() == ("stated", 0, `{"harden":0.5000,"scrap":0.5000}`)
    expect figures(route_estimate(route_id, 675, "0.95")) == "1699 0.0000 0.9502"
  })
}

test "a forget that's null or empty names no step" {
  with_server(() => {
    route_id = draw("Scissors", scissors)
    order = add_order("PO-1", route_id, 10, blanks: 10)
    _ = inspect(manager(), order, "grind", `{"harden":10}`)
    _ = inspect(manager(), order, "harden", `{"polish":10}`)

    path = "/routes/{route_id}"
    for forget in ["null", "[]"] {
      expect would_lose(manager().put(path, drawing("Scissors", tempered(), forget)))
        == "grind, harden"
      expect manager().put(path, drawing("Scissors", scissors, forget)).status() == 200
      expect rates_of(route_id)[0].inspected == 10
    }
  })
}

test "every other refusal comes before history_lost, and forgets nothing" {
  with_server(() => {
    (route_id, _, _) = start_misspelt_scissors()
    _ = (draw("Forceps", scissors), inspect(manager(), 1, "polish", `{"finished":1}`))
    rows = test_db.read_rows()
    unpolished = `[{"name":"grind","bench":"wheels","sends_to":["finished"]}]`
    refusals: List<(Str, Text, List<Str>, Str)> = [
      ("Scissors", scissors.replace("0.75", "0.7"), ["grind"], "bad_route"),
      ("Scissors", unpolished.replace("finished", "grind"), ["grind"], "no_way_out"),
      ("Forceps", scissors, ["grind"], "name_taken"),
      ("Scissors", unpolished, ["grind"], "step_in_use"),
      ("Scissors", scissors, ["grind", "harden"], "unknown_step"),  // It's only on the new drawing.
      ("Scissors", scissors, ["scrap"], "unknown_step"),
      ("Scissors", scissors, [""], "unknown_step"),
    ]

    for (name, steps, forget, code) in refusals {
      expect redraw(route_id, name, steps, forget).text_at("code") == code
    }

    body = workshop.redrawing("Probe", scissors, ["grind"])
    expect manager().post("/routes", body).status() == 400 and test_db.read_rows() == rows
  })
}

test "history that's recorded after a step is forgotten outlasts a retry and an older void" {
  with_server(() => {
    (route_id, order) = start_scissors()
    older = inspect(manager(), order, "grind", `{"scrap":5}`)
    keyed = manager().with_header("idempotency-key", "a new wheel")
    body = workshop.redrawing("Scissors", scissors, ["grind", "grind"])
    expect keyed.put("/routes/{route_id}", body).status() == 200

    _ = inspect(manager(), order, "grind", `{"scrap":2}`)
    expect keyed.put("/routes/{route_id}", body).status() == 200
    expect void(manager(), older).status() == 200 and rates_of(route_id)[0].inspected == 2
  })
}

test "a step's first inspection isn't lost to a redrawing that's saved at the same time" {
  set_time_limit(5m)
  with_server(() => {
    (route_id, order) = start_scissors()
    statuses = simulate(only: [], () => tasks.map_index(2, i => match i {
      0 => inspect(manager(), order, "grind", `{"scrap":2}`).status()
      else => redraw(route_id, "Scissors", tempered()).status()
    }))

    expect statuses is [201, 200] | [201, 409]
    expect rates_of(route_id)[0].inspected == 2
  })
}

// How a redrawing differs from a line of three steps, at one of them.
type Slip = same | renamed | arrow_lost | arrow_gained | rated_arrow_gained | restated

fn line_with(slips: [Slip]) -> Text {
  names = List.filled_by(3, at => if slips[at] == :renamed { "stp {at}" } else { "step {at}" })
  steps = List.filled_by(3, at => {
    next = if at == 2 { "finished" } else { names[at + 1] }
    step = json.object().put("name", names[at]).put("bench", "table")
    all_to = match slips[at] {
      :rated_arrow_gained => names[at]
      :restated => "scrap"
      else => next
    }

    sends_to: List<Text> = match slips[at] {
      :arrow_lost => [next]
      :arrow_gained | :rated_arrow_gained => [next, "scrap", names[at]]
      else => [next, "scrap"]
    }

    step.put("sends_to", sends_to).object("rates", json.object().put(all_to, 1)).finish()
  })

  "[{steps.join(",")}]"
}

test "however a route is redrawn, just the steps that are named in forget lose their history" (
  slips: [Slip; 3],
  is_named: [Bool; 3],
) {
  set_time_limit(2m)
  with_server(() => {
    route_id = draw("Line", line_with([:same, :same, :same]))
    order = add_order("PO-1", route_id, 5, blanks: 4)
    _ = inspect(manager(), order, "step 0", `{"step 1":3,"scrap":1}`)
    _ = inspect(manager(), order, "step 1", `{"step 2":2,"scrap":1}`)
    _ = inspect(manager(), order, "step 2", `{"finished":1,"scrap":1}`)

    before = rates_of(route_id)
    named = [0, 1, 2].filter(at => is_named[at]).map(at => "step {at}")
    is_saved =
      redraw(route_id, "Line", line_with(slips), named.map(name => name[..])).status() == 200
    after = Map.of(rates_of(route_id), shown => (shown.step, shown.inspected))
    for was in before {
      kept = if is_saved and named.has(was.step) { 0 } else { was.inspected }
      expect (after.get(was.step) else 0) == kept
    }

    expect redraw(route_id, "Line", line_with(slips), after.keys().map(name => name[..])).status()
      == 200
  })
}

// ## Adding an arrow

const harden: Str = `{"name":"harden","bench":"furnace","sends_to":["finished"]}`

// A route of that one step, its order, and the reply to an inspection that passed 10,000 pieces.
fn start_furnace() -> (Int, Int, Reply) {
  route_id = draw("Furnace", "[{harden}]")
  order = add_order("PO-1", route_id, 12_000, blanks: 11_000)
  (route_id, order, inspect(manager(), order, "harden", `{"finished":10000}`))
}

fn add_scrap_arrow(route_id: Int, rates: Str = "null", forget: [Str] = []) -> Reply {
  step = harden.replace(`"finished"]`, `"finished","scrap"],"rates":` + rates)
  redraw(route_id, "Furnace", "[{step}]", forget)
}

test "a step keeps its history when it gains an arrow, and can still have it voided" {
  with_server(() => {
    (route_id, order, passed) = start_furnace()
    expect add_scrap_arrow(route_id).status() == 200
    expect rates_of(route_id)[0].figures()
      == ("history", 10_000, `{"finished":1.0000,"scrap":0.0000}`)
    expect blanks_for(order) == 1000

    _ = inspect(manager(), order, "harden", `{"scrap":1}`)
    made = estimate_of(order)
    expect made.int_at("steps.0.inspected") == 10_001 and made.int_at("blanks_to_start") == 1002
    expect made.json_at("expected_finished") == "10998.90"

    expect void(manager(), passed).status() == 200
    expect rates_of(route_id)[0].figures() == ("history", 1, `{"finished":0.0000,"scrap":1.0000}`)
    expect estimate_of(order).text_at("reason") == "nothing_finishes"
  })
}

test "stating a rate above 0 for a new arrow begins its step's history again, for good" {
  with_server(() => {
    (route_id, order, passed) = start_furnace()
    stated = `{"finished":0.8,"scrap":0.2}`
    expect would_lose(add_scrap_arrow(route_id, stated)) == "harden"
    expect add_scrap_arrow(route_id, stated, forget: ["harden"]).status() == 200
    expect rates_of(route_id)[0].figures() == ("stated", 0, `{"finished":0.8000,"scrap":0.2000}`)
    expect blanks_for(order) == 1500

    expect add_scrap_arrow(route_id).status() == 200
    expect rates_of(route_id)[0].figures() == ("missing", 0, `{}`)
    _ = inspect(manager(), order, "harden", `{"finished":3}`)
    expect void(manager(), passed).status() == 200
    expect rates_of(route_id)[0].figures() == ("history", 3, `{"finished":1.0000,"scrap":0.0000}`)
  })
}

test "a new arrow that's stated as 0 keeps the history, even if it's given a rate later" {
  with_server(() => {
    (route_id, order, _) = start_furnace()
    for stated in [`{"finished":1,"scrap":0}`, `{"finished":0.8,"scrap":0.2}`] {
      expect add_scrap_arrow(route_id, stated).status() == 200
      expect rates_of(route_id)[0].figures()
        == ("history", 10_000, `{"finished":1.0000,"scrap":0.0000}`)
      expect blanks_for(order) == 1000
    }
  })
}

test "an arrow to a new step keeps the history, and taking it away again doesn't" {
  with_server(() => {
    (route_id, order, _) = start_furnace()
    branching = harden.replace(`"finished"`, `"finished","mend"`)
    mend = `{"name":"mend","bench":"table","sends_to":["finished"]}`
    expect redraw(route_id, "Furnace", "[{branching},{mend}]").status() == 200
    expect rates_of(route_id)[0].figures()
      == ("history", 10_000, `{"finished":1.0000,"mend":0.0000}`)
    expect estimate_of(order).body == `{"status":"withheld","reason":"no_rate","steps":["mend"]}`

    expect would_lose(redraw(route_id, "Furnace", "[{harden}]")) == "harden"
    expect redraw(route_id, "Furnace", "[{harden}]", forget: ["harden"]).status() == 200
    expect rates_of(route_id)[0].figures() == ("missing", 0, `{}`)
    expect estimate_of(order).body == `{"status":"withheld","reason":"no_rate","steps":["harden"]}`
  })
}

test "no history is lost when an arrow is added while others record and void" {
  set_time_limit(5m)
  with_server(() => {
    (route_id, order, _) = start_furnace()
    mistake = inspect(manager(), order, "harden", `{"finished":4}`)
    other = add_order("PO-2", route_id, 9, blanks: 9)
    statuses = simulate(only: [], () => tasks.map_index(4, i => match i {
      0 => inspect(manager(), other, "harden", `{"finished":2}`).status()
      1 => void(manager(), mistake).status()
      2 => add_scrap_arrow(route_id).status()
      else => inspect(manager(), other, "harden", `{"scrap":1}`).status()
    }))

    // The cracked piece can only be recorded after its arrow is drawn.
    inspected = rates_of(route_id)[0].inspected
    expect statuses[..3] == [201, 200, 200]
    expect (statuses[3], inspected) is (201, 10_003) | (422, 10_002)
  })
}

// ## Redrawing and voiding

test "voiding an inspection from before a redrawing leaves the new history alone" {
  with_server(() => {
    route_id = draw("Scissors", scissors)
    order = add_order("PO-1", route_id, 5, 20)
    earlier = inspect(manager(), order, "grind", `{"scrap":5}`)
    _ = redraw(route_id, "Scissors", tempered(), forget: ["grind"])
    _ = inspect(manager(), order, "grind", `{"scrap":2}`)

    expect void(manager(), earlier).status() == 200 and counts(order) == (20, 18, 0, 2)
    expect rates_of(route_id)[0].inspected == 2
  })
}

test "the tallies stay right when recording, voiding and redrawing overlap" {
  set_time_limit(5m)
  with_server(() => {
    route_id = draw("Scissors", scissors)
    ids = ["A", "B", "C"].map(reference => add_order(reference, route_id, 9, 9))
    mistake = inspect(manager(), ids[2], "grind", `{"scrap":4}`)
    replies = simulate(only: [], () => tasks.map_index(4, i => match i {
      0 => inspect(manager(), ids[0], "grind", `{"scrap":1}`)
      1 => inspect(manager(), ids[1], "grind", `{"scrap":2}`)
      2 => void(manager(), mistake)
      else => redraw(route_id, "Scissors", tempered(), forget: ["grind"])
    }))

    expect replies.map(reply => reply.status()) == [201, 201, 200, 200]

    // Each of the two counts if it came after the redrawing. Voiding it takes out just what it put
    // in.
    counted = rates_of(route_id)[0].inspected
    expect counted <= 3
    expect void(manager(), replies[1]).status() == 200
      and rates_of(route_id)[0].inspected == counted % 2
    expect void(manager(), replies[0]).status() == 200 and rates_of(route_id)[0].inspected == 0
  })
}
