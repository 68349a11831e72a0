#!/usr/bin/env python3
"""Has the built server find the shortfalls among many orders."""
import random
import time
from collections import Counter
from concurrent.futures import ThreadPoolExecutor

from workshop.client import ENDS, add_order, call, fill_every_step, timed
from workshop.second_methods import chances_of_finishing, check_chances
from workshop.servers import run


def many_orders():
    """1,000 orders for 500, on 100 routes of 20 steps with every arrow in use. Only the last few are short."""
    rng = random.Random(3)
    names = [f"step {n}" for n in range(20)]
    routes = []
    for n in range(100):
        weights = {name: Counter(rng.choices(names + ENDS + ["finished"] * 3, k=10_000)) for name in names}
        steps = []
        for name in names:
            rates = {to: units / 10_000 for to, units in weights[name].items()}
            steps.append({"name": name, "bench": name, "sends_to": names + ENDS, "rates": rates})

        # The first step goes by its history, once the orders have been spread out from it.
        weights[names[0]] = Counter(names[1:])
        routes.append((call("POST", "/routes", {"name": f"Forceps {n}", "steps": steps})["id"], weights))

    short = {}
    for n in range(1000):
        (route, weights), blanks = routes[n % 100], 700 if n < 995 else 620
        order = add_order(f"Forceps {n}", route, 500, blanks, confidence=0.99)
        fill_every_step(order, names, 30)
        if blanks < 700:
            short[order] = chances_of_finishing(weights)

    page = timed("shortfalls among 1,000 orders", "GET", "/shortfalls")
    assert [item["order"]["id"] for item in page["items"]] == list(short) and not page.get("next")
    for item in page["items"]:
        check_chances(item["order"], item["estimate"], short[item["order"]["id"]])

    # Inspections are answered all the while that others wait for the shortfalls.
    with ThreadPoolExecutor(3) as people:
        asked = [people.submit(call, "GET", "/shortfalls") for _ in range(3)]
        time.sleep(0.1)
        timed("an inspection meanwhile", "POST", f"/orders/{order}/inspections", {"step": names[1], "sent": {"scrap": 1}})
        assert not any(request.done() for request in asked)
        for request in asked:
            request.result()


run(many_orders)
