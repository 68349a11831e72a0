// Drawing a route, and the drawings that are refused.
import keys
import server/scenarios
import ../main { with_server }
import ../samples { scissors }
import ../workshop { add_account, draw, drawing, manager, refusal, try_to_draw }

with scenarios
with Keys, keys.KeyChecks = workshop.fake_keys()

test "a manager draws a route, and an inspector can only read it" {
  with_server(() => {
    (asma, id) = (add_account("Asma"), draw("Scissors", scissors))
    expect asma.get("/routes").text_at("items.0.name") == "Scissors"
    expect asma.get("/routes/{id}").json_at("steps.2.sends_to") == `["finished","grind","scrap"]`
    expect asma.get("/routes/{id}").json_at("steps.2.rates.grind") == "0.2000"
    expect asma.get("/routes/{id + 1}").status() == 404
    expect asma.post("/routes", drawing("Forceps", scissors)).status() == 403
    expect try_to_draw("Scissors", scissors).text_at("code") == "name_taken"
  })
}

test "a route with no way out is refused, and its steps are named" {
  with_server(() => {
    refused = try_to_draw(
      "Trap",
      `
        [{"name":"forge","bench":"anvil","sends_to":["grind","finished"]},
         {"name":"grind","bench":"wheels","sends_to":["polish"]},
         {"name":"polish","bench":"wheels","sends_to":["grind"]}]
        `,
    )
    expect refused.status() == 422 and refused.text_at("code") == "no_way_out"
    expect refused.text_at("error")
      == "These steps can't lead to completion or scrap: grind, polish."
    expect manager().get("/routes").int_at("items.size") == 0
  })
}

test "a mistake in a drawing is explained" {
  with_server(() => {
    expect try_to_draw("Typo", scissors.replace(`["polish"]`, `["polsh"]`)).text_at("error")
      == "The step harden sends to polsh, which isn't a step."
    expect try_to_draw("Short", scissors.replace("0.75", "0.7")).text_at("error")
      == "The rates of polish don't add up to 1."
    for rate in ["-0.75", "1.75", "0.75001"] {
      expect try_to_draw("Range", scissors.replace("0.75", rate)).status() == 400
    }
  })
}

test "each flaw has its own sentence, and a name with braces is given as it is" {
  step = `{"name":"{place}","bench":"dies","sends_to":["finished"]}`
  cases: List<(List<Text>, Str)> = [
    ([], "A route has 1 to 100 steps."),
    ([step.replace(`{place}`, "scrap")], "No step may be called scrap."),
    ([step, step], `Two steps are called {place}.`),
    ([step.replace(`"finished"`, `"scrap","scrap"`)], `The step {place} lists scrap twice.`),
    (
      [step.replace(`"finished"]`, `"finished"],"rates":{"scrap":1}`)],
      `The step {place} has a rate for scrap, but doesn't send there.`,
    ),
  ]

  with_server(() => {
    for (steps, sentence) in cases {
      refused = try_to_draw("Flawed", "[{steps.join(",")}]")
      expect refusal(refused) == (422, "bad_route") and refused.text_at("error") == sentence
    }
  })
}
