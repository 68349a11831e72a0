#!/usr/bin/env python3
"""Checks the built server on the largest route whose rates are blended."""
import math
import random
from collections import Counter
from fractions import Fraction

from workshop.client import ENDS, add_order, call, timed
from workshop.second_methods import chances_of_finishing
from workshop.servers import run


def largest_blended_route():
    """100 steps, with every arrow stated, and 1 to 99 pieces in each step's history."""
    rng = random.Random(2)
    names = [f"a step with a name of a usual length, {n:03}" for n in range(100)]
    stated = {name: Counter(rng.choices(names + ENDS, k=10_000)) for name in names}
    steps = []
    for name in names:
        rates = {to: units / 10_000 for to, units in stated[name].items()}
        steps.append({"name": name, "bench": "the one bench", "sends_to": names + ENDS, "rates": rates})
    drawing = {"name": "New tangle", "steps": steps}
    route = timed("draw the largest route with rates", "POST", "/routes", drawing)["id"]
    order = add_order("New tangle", route, 10**9, 10**9)

    # Each step passes on at least what the next one inspects.
    held, in_force = Counter({names[0]: 10**9}), {}
    for at, name in enumerate(names):
        pieces = max(99 - at, 1)
        onward = max(pieces - 1, 1)
        sent = Counter([(names + ENDS)[at + 1]] * onward + rng.choices(names + ENDS, k=pieces - onward))
        call("POST", f"/orders/{order}/inspections", {"step": name, "sent": sent})
        held.update(sent)
        held[name] -= pieces
        in_force[name] = {
            to: (sent[to] + (100 - pieces) * Fraction(stated[name][to], 10_000)) / 100 for to in names + ENDS
        }

    timed("redraw it", "PUT", f"/routes/{route}", drawing)
    for shown in timed("its blended rates", "GET", f"/routes/{route}/rates")["steps"]:
        assert shown["source"] == "blended"
        assert shown["rates"] == {to: round(rate, 4) for to, rate in in_force[shown["step"]].items()}

    chances = chances_of_finishing(in_force)
    expected = held["finished"] + sum(held[name] * chances[name] for name in names)
    estimate = timed("its order's estimate", "GET", f"/orders/{order}/estimate")
    assert estimate["expected_finished"] == Fraction(math.floor(expected * 100), 100)
    assert estimate["blanks_to_start"] == math.ceil((10**9 - expected) / chances[names[0]])


run(largest_blended_route)
