"""Requests to the built server, and what they're made of."""
import json
import os
import time
import urllib.error
import urllib.request
from fractions import Fraction

TOKEN = "a token for this script alone"
PORTS = [int(os.environ["PORT"]) + offset for offset in (0, 1)]
ENDS = ["finished", "scrap"]


def send(method, path, body=None, copy=0):
    request = urllib.request.Request(
        f"http://127.0.0.1:{PORTS[copy]}{path}",
        method=method,
        data=None if body is None else json.dumps(body, ensure_ascii=False).encode(),
        headers={"authorization": f"Bearer {TOKEN}", "content-type": "application/json"},
    )
    try:
        with urllib.request.urlopen(request, timeout=60) as reply:
            return reply.status, json.load(reply, parse_float=Fraction)
    except urllib.error.HTTPError as refusal:
        return refusal.code, refusal.read()


def call(method, path, body=None):
    status, reply = send(method, path, body)
    assert status < 300, (method, path, status, reply)
    return reply


def timed(label, method, path, body=None):
    began = time.monotonic()
    reply = call(method, path, body)
    print(f"{label}: {time.monotonic() - began:.2f} s")
    return reply


def add_order(reference, route, quantity, blanks, **more):
    order = call("POST", "/orders", {"reference": reference, "route_id": route, "quantity": quantity, **more})
    call("POST", f"/orders/{order['id']}/blanks", {"count": blanks})
    return order["id"]


def fill_every_step(order, names, each):
    """Sends so many pieces from the first step to each of the others."""
    call("POST", f"/orders/{order}/inspections", {"step": names[0], "sent": {to: each for to in names[1:]}})


def follow_shortfalls():
    """The ids of the orders on all the pages, and the seconds that each page took."""
    ids, seconds, after = [], [], ""
    while after is not None:
        began = time.monotonic()
        page = call("GET", f"/shortfalls?after={after}")
        seconds.append(time.monotonic() - began)
        ids += [item["order"]["id"] for item in page["items"]]
        after = page.get("next")
    return ids, seconds


def long_names(count):
    """Names of 100 characters, which take nearly 400 bytes."""
    return [f"{n:02}" + "\N{HAMMER}" * 98 for n in range(count)]
