#!/usr/bin/env python3
"""Follows the built server's shortfalls to their end, on books that are extreme in each way.

It takes minutes, so the gate doesn't run it. After `stet build`:

    DATA=$(mktemp -d) PROGRAM=tmp/main PORT=8090 kit/bin/with-database slow/shortfalls.py
"""
import itertools
import sys
from pathlib import Path

sys.path.insert(0, str(Path(__file__).parent.parent / "test"))
from workshop.client import ENDS, add_order, call, fill_every_step, follow_shortfalls, long_names
from workshop.database import copy_order, sql
from workshop.servers import run

# A page ends after 15 seconds, and a request is stopped after 30. A page that ran on for long would
# be stopped on a slower machine, or after it had waited 20 seconds for its turn.
MOST_SECONDS = 20


def fill_books(size, has_long_names, is_enough):
    """Returns the orders that are short. Each has a billion pieces, spread over a route of its own."""
    names = long_names(size) if has_long_names else [str(n) for n in range(size)]

    # A step has as many arrows as fit in a request, and the first sends to all the others.
    fit = 950_000 // size // (2 * len(names[-1].encode()) + 12) - 2
    steps = [{"name": name, "bench": name, "sends_to": names[-fit:] + ENDS} for name in names]
    steps[0]["sends_to"] = names + ENDS
    for step in steps[1:]:
        step["rates"] = {**dict.fromkeys(step["sends_to"], 0), "scrap": 1}
    route = call("POST", "/routes", {"name": "Pattern", "steps": steps})["id"]
    order = add_order("Pattern", route, 100_000, 10**9, confidence=0.9999)
    fill_every_step(order, names, 10**9 // size)

    # About one piece in 10,000 finishes, so the chances take as long as they can.
    for step in steps:
        sent = {**dict.fromkeys(step["sends_to"], 1), "finished": 105 if is_enough else 95, "scrap": 10**6}
        call("POST", f"/orders/{order}/inspections", {"step": step["name"], "sent": sent})

    orders = copy_order(order, 519 if size <= 25 else 109, with_route=True)
    last = add_order("Last", route, 100_000, 1)
    return [last] if is_enough else orders + [last]


def extreme_books():
    for shape in itertools.product([2, 25, 50, 100], [False, True], [False, True]):
        sql("; ".join(f"delete from {table}" for table in ["tally", "inspection", "pile", "work_order", "route"]))
        short = fill_books(*shape)
        listed, seconds = follow_shortfalls()
        print(f"{shape}: {len(seconds)} pages, and the slowest took {max(seconds):.1f} s")
        assert listed == short and max(seconds) < MOST_SECONDS, shape


run(extreme_books)
