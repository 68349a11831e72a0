#!/usr/bin/env python3
"""Follows the built server's shortfalls over routes that wouldn't all fit in one request's memory."""
from workshop.client import ENDS, add_order, call, follow_shortfalls, long_names
from workshop.database import copy_order
from workshop.servers import run


def routes_with_long_names():
    """260 routes of 25 steps, with every arrow stated and used. Each has an order that's short."""
    names = long_names(25)
    rates = {**dict.fromkeys(names, 0.02), "finished": 0.4, "scrap": 0.1}
    steps = [{"name": name, "bench": name, "sends_to": names + ENDS, "rates": rates} for name in names]
    route = call("POST", "/routes", {"name": "Hammers", "steps": steps})["id"]
    order = add_order("Hammers", route, 100_000, 2700)
    for name in names:
        sent = dict.fromkeys(rates, 100 if name == names[0] else 1)
        call("POST", f"/orders/{order}/inspections", {"step": name, "sent": sent})

    orders = copy_order(order, 259, with_route=True)
    first = call("GET", "/shortfalls?limit=1")
    assert [item["order"]["id"] for item in first["items"]] == [order] and first["next"]
    listed, seconds = follow_shortfalls()
    print(f"routes with long names: {len(seconds)} pages, and the slowest took {max(seconds):.2f} s")
    assert listed == orders


run(routes_with_long_names)
