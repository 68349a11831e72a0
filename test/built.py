#!/usr/bin/env python3
"""Runs two copies of the built server on one database, under a busy shift and at the largest sizes."""
import json
import math
import random
from collections import Counter
from concurrent.futures import ThreadPoolExecutor
from fractions import Fraction
from threading import Barrier

from workshop.client import ENDS, add_order, call, fill_every_step, send, timed
from workshop.second_methods import chances_of_finishing, check_chances
from workshop.servers import run


def busy_shift():
    """Eight inspectors share two orders. What they were told was saved has to be all that was."""
    arrows = {
        "forge": ["grind", "scrap"],
        "grind": ["harden", "polish", "grind", "scrap"],
        "harden": ["polish", "grind"],
        "polish": ["finished", "grind", "harden", "scrap"],
    }
    steps = [{"name": name, "bench": name, "sends_to": places} for name, places in arrows.items()]
    route = call("POST", "/routes", {"name": "Scissors", "steps": steps})["id"]
    held = {add_order(f"PO-{n}", route, 5000, 900): Counter(forge=900) for n in range(2)}

    def inspect(seed):
        rng = random.Random(seed)
        order, step = rng.choice(list(held)), rng.choice(list(arrows))
        sent = {place: rng.randint(1, 5) for place in arrows[step]}
        status, reply = send("POST", f"/orders/{order}/inspections", {"step": step, "sent": sent}, seed % 2)
        assert status == 201 or b"too_few" in reply, (status, reply)
        return (order, step, sent) if status == 201 else None

    history = {name: Counter() for name in arrows}
    with ThreadPoolExecutor(8) as inspectors:
        for order, step, sent in filter(None, inspectors.map(inspect, range(500))):
            held[order].update(sent)
            held[order][step] -= sum(sent.values())
            history[step].update(sent)

    chances = chances_of_finishing(history)
    for order, places in held.items():
        shown = call("GET", f"/orders/{order}")
        assert shown["waiting"] == {name: places[name] for name in arrows if places[name]}
        assert (shown["finished"], shown["scrapped"]) == (places["finished"], places["scrap"])

        expected = places["finished"] + sum(places[name] * chances[name] for name in arrows)
        estimate = call("GET", f"/orders/{order}/estimate")
        assert estimate["expected_finished"] == Fraction(math.floor(expected * 100), 100)
        assert estimate["blanks_to_start"] == math.ceil((5000 - expected) / chances["forge"])


def redrawn_shift():
    """Inspectors record and void while the manager redraws. The history has to be just what still counts."""
    def drawing(places):
        step = {"name": "grind", "bench": "grind", "sends_to": places, "rates": {"scrap": 1}}
        return {"name": "Probe", "steps": [step]}

    def inspected():
        return call("GET", f"/routes/{route}/rates")["steps"][0]["inspected"]

    route = call("POST", "/routes", drawing(ENDS))["id"]
    orders = [add_order(f"Probe {n}", route, 10, 10_000) for n in range(4)]

    def act(turn):
        if turn % 40 == 20:
            redrawing = drawing(ENDS) if turn // 40 % 2 else {**drawing(["scrap"]), "forget": ["grind"]}
            status, reply = send("PUT", f"/routes/{route}", redrawing)
            assert status == 200, (status, reply)
            return None

        report = {"step": "grind", "sent": {"scrap": turn + 1}}
        status, reply = send("POST", f"/orders/{orders[turn % 4]}/inspections", report, turn % 2)
        assert status == 201, (status, reply)
        if turn % 3:
            return reply["inspection"]["id"], turn + 1

        status, reply = send("POST", f"/inspections/{reply['inspection']['id']}/void", copy=1 - turn % 2)
        assert status == 200, (status, reply)
        return None

    with ThreadPoolExecutor(8) as people:
        kept = sorted(filter(None, people.map(act, range(200))))

    # Those that count are the latest few, so voiding from the end takes out each whole, and then nothing.
    left = inspected()
    assert left < sum(count for _, count in kept)
    for inspection, count in reversed(kept):
        call("POST", f"/inspections/{inspection}/void")
        left -= count if left else 0
        assert inspected() == left
    assert left == 0


def race_for_a_name():
    """Four requests draw a route with one name, while four rename other routes to it."""
    steps = [{"name": "buff", "bench": "wheels", "sends_to": ENDS}]
    routes = [call("POST", "/routes", {"name": f"Buff {n}", "steps": steps})["id"] for n in range(4)]
    requests = [("POST", "/routes")] * 4 + [("PUT", f"/routes/{route}") for route in routes]
    together = Barrier(8)

    def take(name, turn):
        together.wait()
        return send(*requests[turn], {"name": name, "steps": steps}, turn % 2)

    with ThreadPoolExecutor(8) as managers:
        for n in range(60):
            replies = list(managers.map(take, [f"Wanted {n}"] * 8, range(8)))
            refusals = [(status, json.loads(reply).get("code")) for status, reply in replies if status >= 300]
            assert refusals == [(409, "name_taken")] * 7, replies


def many_routes():
    """A large catalog, with 300 routes of 40 steps that all have pieces in progress."""
    names = [f"step {n}" for n in range(40)] + ["finished"]
    steps = []
    for n in range(40):
        rates = {names[n + 1]: 0.9371, names[max(n - 3, 0)]: 0.0507, "scrap": 0.0122}
        steps.append({"name": names[n], "bench": f"bench {n % 12}", "sends_to": list(rates), "rates": rates})
    for n in range(300):
        route = call("POST", "/routes", {"name": f"Pattern {n}", "steps": steps})["id"]
        add_order(f"Stock {n}", route, 1000, 1000)

    benches = timed("benches for 300 routes", "GET", "/benches")["benches"]
    assert next(bench for bench in benches if bench["bench"] == "bench 0")["waiting"] == 300_000


def largest_route():
    """100 steps, with every arrow drawn and used, and an order of a billion."""
    rng = random.Random(1)
    names = [f"{'a step with a very long name, ' * 3}{n:03}" for n in range(100)]
    steps = [{"name": name, "bench": "the one bench", "sends_to": names + ENDS} for name in names]
    drawing = {"name": "Tangle", "steps": steps}
    route = timed("draw the largest route", "POST", "/routes", drawing)["id"]
    order = add_order("Tangle", route, 10**9, 10**9)

    # Every step finishes three pieces for each that it scraps, so the yield is 3/4 however they wander.
    path = f"/orders/{order}/inspections"
    for name in names:
        most = 9_000_000 if name == names[0] else 70_000
        lost = rng.randint(1, most // 4)
        sent = {to: rng.randint(most * 9 // 10, most) for to in names}
        call("POST", path, {"step": name, "sent": {**sent, "finished": 3 * lost, "scrap": lost}})

    timed("redraw it", "PUT", f"/routes/{route}", drawing)
    timed("its rates", "GET", f"/routes/{route}/rates")
    estimate = timed("its order's estimate", "GET", f"/orders/{order}/estimate")
    assert estimate["yield_per_blank"] == Fraction(3, 4)
    assert estimate["expected_finished"] == 750_000_000
    assert estimate["blanks_to_start"] == 333_333_334
    assert timed("benches with it too", "GET", "/benches")["withheld"] == []

    # The count goes as low as the first step allows, and then back to a billion.
    before, rates = call("GET", f"/orders/{order}"), call("GET", f"/routes/{route}/rates")
    path, lowest = f"/orders/{order}/started", 10**9 - before["waiting"][names[0]]
    assert send("PUT", path, {"started": lowest - 1})[0] == 409
    lowered = timed("correct its order's count", "PUT", path, {"started": lowest})
    assert lowered["waiting"] == {name: before["waiting"][name] for name in names[1:]}
    assert call("GET", f"/orders/{order}/estimate")["expected_finished"] == Fraction(3, 4) * lowest
    assert call("GET", f"/routes/{route}/rates") == rates
    assert call("PUT", path, {"started": 10**9}) == before

    # The largest order that has chances, with pieces at every step.
    order = add_order("Sure tangle", route, 100_000, 133_400, confidence=0.9999)
    fill_every_step(order, names, 1334)
    estimate = timed("its chances for 100,000", "GET", f"/orders/{order}/estimate")
    check_chances(call("GET", f"/orders/{order}"), estimate, dict.fromkeys(names, Fraction(3, 4)))

    order = add_order("Crowded tangle", route, 100_000, 10**9, confidence=0.9999)
    fill_every_step(order, names, 10**7)
    estimate = timed("the same with a billion started", "GET", f"/orders/{order}/estimate")
    assert estimate["is_enough"] and estimate["chance_now"] == Fraction("0.9999")

    # Every step loses an arrow.
    slip = {**drawing, "steps": [{**step, "sends_to": names + ["finished"]} for step in steps]}
    status, reply = send("PUT", f"/routes/{route}", slip)
    assert status == 409 and ", ".join(names).encode() in reply, (status, reply)
    timed("forget all of its history", "PUT", f"/routes/{route}", {**slip, "forget": names})
    assert all(step["inspected"] == 0 for step in call("GET", f"/routes/{route}/rates")["steps"])


def lowest_yield_route():
    """One blank in 10,000 finishes, so a billion pieces over 100 steps vary as much as any can."""
    names = [f"step {n}" for n in range(100)]
    steps = [{"name": name, "bench": "dies", "sends_to": ENDS, "rates": {"finished": 0.0001, "scrap": 0.9999}} for name in names]
    steps[0] = {"name": names[0], "bench": "dies", "sends_to": names[1:]}
    route = call("POST", "/routes", {"name": "Needle", "steps": steps})["id"]
    order = add_order("Needle", route, 100_000, 10**9, confidence=0.9999)
    fill_every_step(order, names, 10**7)
    estimate = timed("chances on the route with the lowest yield", "GET", f"/orders/{order}/estimate")
    check_chances(call("GET", f"/orders/{order}"), estimate, dict.fromkeys(names, Fraction(1, 10_000)))


run(busy_shift, redrawn_shift, race_for_a_name, many_routes, largest_route, lowest_yield_route)
