#!/usr/bin/env python3
"""Runs two copies of the built server on one database, under a busy shift and at the largest sizes."""
import json
import math
import os
import random
import subprocess
import time
import urllib.error
import urllib.request
from collections import Counter
from concurrent.futures import ThreadPoolExecutor
from fractions import Fraction

TOKEN = "a token for this script alone"
PORTS = [int(os.environ["PORT"]) + offset for offset in (0, 1)]
ENDS = ["finished", "scrap"]


def send(method, path, body=None, copy=0):
    request = urllib.request.Request(
        f"http://127.0.0.1:{PORTS[copy]}{path}",
        method=method,
        data=None if body is None else json.dumps(body).encode(),
        headers={"authorization": f"Bearer {TOKEN}", "content-type": "application/json"},
    )
    try:
        with urllib.request.urlopen(request, timeout=60) as reply:
            return reply.status, json.load(reply, parse_float=Fraction)
    except urllib.error.HTTPError as refusal:
        return refusal.code, refusal.read()


def call(method, path, body=None):
    status, reply = send(method, path, body)
    assert status < 300, (method, path, status, reply)
    return reply


def timed(label, method, path, body=None):
    began = time.monotonic()
    reply = call(method, path, body)
    print(f"{label}: {time.monotonic() - began:.2f} s")
    return reply


def wait_until_up(copy):
    for _ in range(300):
        try:
            return send("GET", "/routes", copy=copy)
        except OSError:
            time.sleep(0.1)
    raise AssertionError("the server didn't start")


def add_order(reference, route, quantity, blanks, **more):
    order = call("POST", "/orders", {"reference": reference, "route_id": route, "quantity": quantity, **more})
    call("POST", f"/orders/{order['id']}/blanks", {"count": blanks})
    return order["id"]


def chances_of_finishing(history):
    """Each step's chance of leading to a finished piece. The server solves for visits instead."""
    names = list(history)
    rows = []
    for name in names:
        total = sum(history[name].values())
        rows.append([(name == to) - Fraction(history[name][to], total) for to in names])
        rows[-1].append(Fraction(history[name]["finished"], total))

    for at in range(len(names)):
        rows[at] = [cell / rows[at][at] for cell in rows[at]]
        for other, row in enumerate(rows):
            if other != at:
                rows[other] = [cell - row[at] * pivot for cell, pivot in zip(row, rows[at])]
    return {name: row[-1] for name, row in zip(names, rows)}


def chance_of_filling(lacking, batches):
    """By Fourier inversion, where the server adds up counts. The average has to be within 10,000 of `lacking`."""
    points, total = 8192, 0
    batches = [(pieces, float(chance)) for pieces, chance in batches if pieces]
    for point in range(points):
        angle = math.pi * (point + 0.5) / points
        half = math.sin(angle / 2)
        size = math.exp(sum(n / 2 * math.log1p(-4 * p * (1 - p) * half**2) for n, p in batches))
        if size < 1e-20:
            break
        turn = sum(n * math.atan2(p * math.sin(angle), 1 - 2 * p * half**2) for n, p in batches)
        total += size * math.sin(turn - (lacking - 0.5) * angle) / half
    return 0.5 + total / points / 2


def check_chances(order, estimate, chances):
    """`chances` has each step's chance of finishing, in the route's order."""
    lacking, per_blank = order["quantity"] - order["finished"], next(iter(chances.values()))
    underway = [(pieces, chances[name]) for name, pieces in order["waiting"].items()]

    def chance_with(blanks):
        return chance_of_filling(lacking, underway + [(blanks, per_blank)])

    def will_do(blanks):
        average = sum(pieces * chance for pieces, chance in underway) + blanks * per_blank
        return average >= lacking and chance_with(blanks) >= estimate["confidence"]

    blanks = estimate["blanks_to_start"]
    assert will_do(blanks) and (blanks == 0 or not will_do(blanks - 1))
    for name, added in [("chance_now", 0), ("chance_with_blanks", blanks)]:
        assert -1e-9 < chance_with(added) - estimate[name] < 1e-4 + 1e-9, (name, added)


def fill_every_step(order, names, each):
    """Sends so many pieces from the first step to each of the others."""
    call("POST", f"/orders/{order}/inspections", {"step": names[0], "sent": {to: each for to in names[1:]}})


def many_orders():
    """1,000 orders for 500, on 100 routes of 20 steps with every arrow in use. Only the last few are short."""
    rng = random.Random(3)
    names = [f"step {n}" for n in range(20)]
    routes = []
    for n in range(100):
        weights = {name: Counter(rng.choices(names + ENDS + ["finished"] * 3, k=10_000)) for name in names}
        steps = []
        for name in names:
            rates = {to: units / 10_000 for to, units in weights[name].items()}
            steps.append({"name": name, "bench": name, "sends_to": names + ENDS, "rates": rates})

        # The first step goes by its history, once the orders have been spread out from it.
        weights[names[0]] = Counter(names[1:])
        routes.append((call("POST", "/routes", {"name": f"Forceps {n}", "steps": steps})["id"], weights))

    short = {}
    for n in range(1000):
        (route, weights), blanks = routes[n % 100], 700 if n < 995 else 620
        order = add_order(f"Forceps {n}", route, 500, blanks, confidence=0.99)
        fill_every_step(order, names, 30)
        if blanks < 700:
            short[order] = chances_of_finishing(weights)

    page = timed("shortfalls among 1,000 orders", "GET", "/shortfalls")
    assert [item["order"]["id"] for item in page["items"]] == list(short) and not page.get("next")
    for item in page["items"]:
        check_chances(item["order"], item["estimate"], short[item["order"]["id"]])

    # Inspections are answered all the while that others wait for the shortfalls.
    with ThreadPoolExecutor(3) as people:
        asked = [people.submit(call, "GET", "/shortfalls") for _ in range(3)]
        time.sleep(0.1)
        timed("an inspection meanwhile", "POST", f"/orders/{order}/inspections", {"step": names[1], "sent": {"scrap": 1}})
        assert not any(request.done() for request in asked)
        for request in asked:
            request.result()


def busy_shift():
    """Eight inspectors share two orders. What they were told was saved has to be all that was."""
    arrows = {
        "forge": ["grind", "scrap"],
        "grind": ["harden", "polish", "grind", "scrap"],
        "harden": ["polish", "grind"],
        "polish": ["finished", "grind", "harden", "scrap"],
    }
    steps = [{"name": name, "bench": name, "sends_to": places} for name, places in arrows.items()]
    route = call("POST", "/routes", {"name": "Scissors", "steps": steps})["id"]
    held = {add_order(f"PO-{n}", route, 5000, 900): Counter(forge=900) for n in range(2)}

    def inspect(seed):
        rng = random.Random(seed)
        order, step = rng.choice(list(held)), rng.choice(list(arrows))
        sent = {place: rng.randint(1, 5) for place in arrows[step]}
        status, reply = send("POST", f"/orders/{order}/inspections", {"step": step, "sent": sent}, seed % 2)
        assert status == 201 or b"too_few" in reply, (status, reply)
        return (order, step, sent) if status == 201 else None

    history = {name: Counter() for name in arrows}
    with ThreadPoolExecutor(8) as inspectors:
        for order, step, sent in filter(None, inspectors.map(inspect, range(500))):
            held[order].update(sent)
            held[order][step] -= sum(sent.values())
            history[step].update(sent)

    chances = chances_of_finishing(history)
    for order, places in held.items():
        shown = call("GET", f"/orders/{order}")
        assert shown["waiting"] == {name: places[name] for name in arrows if places[name]}
        assert (shown["finished"], shown["scrapped"]) == (places["finished"], places["scrap"])

        expected = places["finished"] + sum(places[name] * chances[name] for name in arrows)
        estimate = call("GET", f"/orders/{order}/estimate")
        assert estimate["expected_finished"] == Fraction(math.floor(expected * 100), 100)
        assert estimate["blanks_to_start"] == math.ceil((5000 - expected) / chances["forge"])


def redrawn_shift():
    """Inspectors record and void while the manager redraws. The history has to be just what still counts."""
    def drawing(places):
        step = {"name": "grind", "bench": "grind", "sends_to": places, "rates": {"scrap": 1}}
        return {"name": "Probe", "steps": [step]}

    def inspected():
        return call("GET", f"/routes/{route}/rates")["steps"][0]["inspected"]

    route = call("POST", "/routes", drawing(ENDS))["id"]
    orders = [add_order(f"Probe {n}", route, 10, 10_000) for n in range(4)]

    def act(turn):
        if turn % 40 == 20:
            status, reply = send("PUT", f"/routes/{route}", drawing(ENDS if turn // 40 % 2 else ["scrap"]))
            assert status == 200, (status, reply)
            return None

        report = {"step": "grind", "sent": {"scrap": turn + 1}}
        status, reply = send("POST", f"/orders/{orders[turn % 4]}/inspections", report, turn % 2)
        assert status == 201, (status, reply)
        if turn % 3:
            return reply["inspection"]["id"], turn + 1

        status, reply = send("POST", f"/inspections/{reply['inspection']['id']}/void", copy=1 - turn % 2)
        assert status == 200, (status, reply)
        return None

    with ThreadPoolExecutor(8) as people:
        kept = sorted(filter(None, people.map(act, range(200))))

    # Those that count are the latest few, so voiding from the end takes out each whole, and then nothing.
    left = inspected()
    assert left < sum(count for _, count in kept)
    for inspection, count in reversed(kept):
        call("POST", f"/inspections/{inspection}/void")
        left -= count if left else 0
        assert inspected() == left
    assert left == 0


def many_routes():
    """A large catalog, with 300 routes of 40 steps that all have pieces in progress."""
    names = [f"step {n}" for n in range(40)] + ["finished"]
    steps = []
    for n in range(40):
        rates = {names[n + 1]: 0.9371, names[max(n - 3, 0)]: 0.0507, "scrap": 0.0122}
        steps.append({"name": names[n], "bench": f"bench {n % 12}", "sends_to": list(rates), "rates": rates})
    for n in range(300):
        route = call("POST", "/routes", {"name": f"Pattern {n}", "steps": steps})["id"]
        add_order(f"Stock {n}", route, 1000, 1000)

    benches = timed("benches for 300 routes", "GET", "/benches")["benches"]
    assert next(bench for bench in benches if bench["bench"] == "bench 0")["waiting"] == 300_000


def largest_route():
    """100 steps, with every arrow drawn and used, and an order of a billion."""
    rng = random.Random(1)
    names = [f"{'a step with a very long name, ' * 3}{n:03}" for n in range(100)]
    steps = [{"name": name, "bench": "the one bench", "sends_to": names + ENDS} for name in names]
    drawing = {"name": "Tangle", "steps": steps}
    route = timed("draw the largest route", "POST", "/routes", drawing)["id"]
    order = add_order("Tangle", route, 10**9, 10**9)

    # Every step finishes three pieces for each that it scraps, so the yield is 3/4 however they wander.
    path = f"/orders/{order}/inspections"
    for name in names:
        most = 9_000_000 if name == names[0] else 70_000
        lost = rng.randint(1, most // 4)
        sent = {to: rng.randint(most * 9 // 10, most) for to in names}
        call("POST", path, {"step": name, "sent": {**sent, "finished": 3 * lost, "scrap": lost}})

    timed("redraw it", "PUT", f"/routes/{route}", drawing)
    timed("its rates", "GET", f"/routes/{route}/rates")
    estimate = timed("its order's estimate", "GET", f"/orders/{order}/estimate")
    assert estimate["yield_per_blank"] == Fraction(3, 4)
    assert estimate["expected_finished"] == 750_000_000
    assert estimate["blanks_to_start"] == 333_333_334
    assert timed("benches with it too", "GET", "/benches")["withheld"] == []

    # The count goes as low as the first step allows, and then back to a billion.
    before, rates = call("GET", f"/orders/{order}"), call("GET", f"/routes/{route}/rates")
    path, lowest = f"/orders/{order}/started", 10**9 - before["waiting"][names[0]]
    assert send("PUT", path, {"started": lowest - 1})[0] == 409
    lowered = timed("correct its order's count", "PUT", path, {"started": lowest})
    assert lowered["waiting"] == {name: before["waiting"][name] for name in names[1:]}
    assert call("GET", f"/orders/{order}/estimate")["expected_finished"] == Fraction(3, 4) * lowest
    assert call("GET", f"/routes/{route}/rates") == rates
    assert call("PUT", path, {"started": 10**9}) == before

    # The largest order that has chances, with pieces at every step.
    order = add_order("Sure tangle", route, 100_000, 133_400, confidence=0.9999)
    fill_every_step(order, names, 1334)
    estimate = timed("its chances for 100,000", "GET", f"/orders/{order}/estimate")
    check_chances(call("GET", f"/orders/{order}"), estimate, dict.fromkeys(names, Fraction(3, 4)))

    order = add_order("Crowded tangle", route, 100_000, 10**9, confidence=0.9999)
    fill_every_step(order, names, 10**7)
    estimate = timed("the same with a billion started", "GET", f"/orders/{order}/estimate")
    assert estimate["is_enough"] and estimate["chance_now"] == Fraction("0.9999")


def thinnest_route():
    """One blank in 10,000 finishes, so a billion pieces over 100 steps vary as much as any can."""
    names = [f"step {n}" for n in range(100)]
    steps = [{"name": name, "bench": "dies", "sends_to": ENDS, "rates": {"finished": 0.0001, "scrap": 0.9999}} for name in names]
    steps[0] = {"name": names[0], "bench": "dies", "sends_to": names[1:]}
    route = call("POST", "/routes", {"name": "Needle", "steps": steps})["id"]
    order = add_order("Needle", route, 100_000, 10**9, confidence=0.9999)
    fill_every_step(order, names, 10**7)
    estimate = timed("chances on the thinnest route", "GET", f"/orders/{order}/estimate")
    check_chances(call("GET", f"/orders/{order}"), estimate, dict.fromkeys(names, Fraction(1, 10_000)))


def largest_blended_route():
    """100 steps, with every arrow stated, and 1 to 99 pieces in each step's history."""
    rng = random.Random(2)
    names = [f"a step with a name of a usual length, {n:03}" for n in range(100)]
    stated = {name: Counter(rng.choices(names + ENDS, k=10_000)) for name in names}
    steps = []
    for name in names:
        rates = {to: units / 10_000 for to, units in stated[name].items()}
        steps.append({"name": name, "bench": "the one bench", "sends_to": names + ENDS, "rates": rates})
    drawing = {"name": "New tangle", "steps": steps}
    route = timed("draw the largest route with rates", "POST", "/routes", drawing)["id"]
    order = add_order("New tangle", route, 10**9, 10**9)

    # Each step passes on at least what the next one inspects.
    held, in_force = Counter({names[0]: 10**9}), {}
    for at, name in enumerate(names):
        pieces = max(99 - at, 1)
        onward = max(pieces - 1, 1)
        sent = Counter([(names + ENDS)[at + 1]] * onward + rng.choices(names + ENDS, k=pieces - onward))
        call("POST", f"/orders/{order}/inspections", {"step": name, "sent": sent})
        held.update(sent)
        held[name] -= pieces
        in_force[name] = {
            to: (sent[to] + (100 - pieces) * Fraction(stated[name][to], 10_000)) / 100 for to in names + ENDS
        }

    timed("redraw it", "PUT", f"/routes/{route}", drawing)
    for shown in timed("its blended rates", "GET", f"/routes/{route}/rates")["steps"]:
        assert shown["source"] == "blended"
        assert shown["rates"] == {to: round(rate, 4) for to, rate in in_force[shown["step"]].items()}

    chances = chances_of_finishing(in_force)
    expected = held["finished"] + sum(held[name] * chances[name] for name in names)
    estimate = timed("its order's estimate", "GET", f"/orders/{order}/estimate")
    assert estimate["expected_finished"] == Fraction(math.floor(expected * 100), 100)
    assert estimate["blanks_to_start"] == math.ceil((10**9 - expected) / chances[names[0]])


servers = [
    subprocess.Popen([os.environ["PROGRAM"]], env={**os.environ, "PORT": str(port), "ADMIN_TOKEN": TOKEN})
    for port in PORTS
]
try:
    wait_until_up(0)
    wait_until_up(1)
    many_orders()
    busy_shift()
    redrawn_shift()
    many_routes()
    largest_route()
    thinnest_route()
    largest_blended_route()
finally:
    for server in servers:
        server.terminate()
        server.wait()
