"""What the scripts share: calls to the built server, and second methods to check its figures by."""
import json
import math
import os
import subprocess
import time
import urllib.error
import urllib.request
from fractions import Fraction

TOKEN = "a token for this script alone"
PORTS = [int(os.environ["PORT"]) + offset for offset in (0, 1)]
ENDS = ["finished", "scrap"]


def send(method, path, body=None, copy=0):
    request = urllib.request.Request(
        f"http://127.0.0.1:{PORTS[copy]}{path}",
        method=method,
        data=None if body is None else json.dumps(body, ensure_ascii=False).encode(),
        headers={"authorization": f"Bearer {TOKEN}", "content-type": "application/json"},
    )
    try:
        with urllib.request.urlopen(request, timeout=60) as reply:
            return reply.status, json.load(reply, parse_float=Fraction)
    except urllib.error.HTTPError as refusal:
        return refusal.code, refusal.read()


def call(method, path, body=None):
    status, reply = send(method, path, body)
    assert status < 300, (method, path, status, reply)
    return reply


def timed(label, method, path, body=None):
    began = time.monotonic()
    reply = call(method, path, body)
    print(f"{label}: {time.monotonic() - began:.2f} s")
    return reply


def wait_until_up(copy):
    for _ in range(300):
        try:
            return send("GET", "/routes", copy=copy)
        except OSError:
            time.sleep(0.1)
    raise AssertionError("the server didn't start")


def add_order(reference, route, quantity, blanks, **more):
    order = call("POST", "/orders", {"reference": reference, "route_id": route, "quantity": quantity, **more})
    call("POST", f"/orders/{order['id']}/blanks", {"count": blanks})
    return order["id"]


def chances_of_finishing(history):
    """Each step's chance of leading to a finished piece. The server solves for visits instead."""
    names = list(history)
    rows = []
    for name in names:
        total = sum(history[name].values())
        rows.append([(name == to) - Fraction(history[name][to], total) for to in names])
        rows[-1].append(Fraction(history[name]["finished"], total))

    for at in range(len(names)):
        rows[at] = [cell / rows[at][at] for cell in rows[at]]
        for other, row in enumerate(rows):
            if other != at:
                rows[other] = [cell - row[at] * pivot for cell, pivot in zip(row, rows[at])]
    return {name: row[-1] for name, row in zip(names, rows)}


def chance_of_filling(lacking, batches):
    """By Fourier inversion, where the server adds up counts. The average has to be within 10,000 of `lacking`."""
    points, total = 8192, 0
    batches = [(pieces, float(chance)) for pieces, chance in batches if pieces]
    for point in range(points):
        angle = math.pi * (point + 0.5) / points
        half = math.sin(angle / 2)
        size = math.exp(sum(n / 2 * math.log1p(-4 * p * (1 - p) * half**2) for n, p in batches))
        if size < 1e-20:
            break
        turn = sum(n * math.atan2(p * math.sin(angle), 1 - 2 * p * half**2) for n, p in batches)
        total += size * math.sin(turn - (lacking - 0.5) * angle) / half
    return 0.5 + total / points / 2


def check_chances(order, estimate, chances):
    """`chances` has each step's chance of finishing, in the route's order."""
    lacking, per_blank = order["quantity"] - order["finished"], next(iter(chances.values()))
    underway = [(pieces, chances[name]) for name, pieces in order["waiting"].items()]

    def chance_with(blanks):
        return chance_of_filling(lacking, underway + [(blanks, per_blank)])

    def will_do(blanks):
        average = sum(pieces * chance for pieces, chance in underway) + blanks * per_blank
        return average >= lacking and chance_with(blanks) >= estimate["confidence"]

    blanks = estimate["blanks_to_start"]
    assert will_do(blanks) and (blanks == 0 or not will_do(blanks - 1))
    for name, added in [("chance_now", 0), ("chance_with_blanks", blanks)]:
        assert -1e-9 < chance_with(added) - estimate[name] < 1e-4 + 1e-9, (name, added)


def fill_every_step(order, names, each):
    """Sends so many pieces from the first step to each of the others."""
    call("POST", f"/orders/{order}/inspections", {"step": names[0], "sent": {to: each for to in names[1:]}})


def sql(statements):
    command = ["psql", os.environ["DATABASE_URL"], "-qAt", "-v", "ON_ERROR_STOP=1", "-c", statements]
    return subprocess.run(command, check=True, stdout=subprocess.PIPE, text=True).stdout.split()


def copy_order(order, copies, with_route):
    """Returns the ids of the order and its copies. Making each by requests would take minutes."""
    own_routes = f"""
        with added as (
          insert into route (name, drawing) select 'Copy ' || copy.id, drawing
          from copy join route on route.id = copy.route_id returning id, name)
        update copy set route_id = added.id from added where added.name = 'Copy ' || copy.id;
        insert into tally select copy.route_id, step, place, pieces from copy, tally
        where tally.route_id = (select route_id from work_order where id = {order});"""
    ids = sql(f"""
        create temporary table copy as select work_order.* from work_order, generate_series(1, {copies})
        where id = {order};
        update copy set id = nextval('work_order_id_seq');
        update copy set reference = 'Copy ' || id;
        {own_routes if with_route else ""}
        insert into work_order select * from copy;
        insert into pile select copy.id, step, pieces from copy, pile where order_id = {order};
        select id from copy order by id""")
    return [order] + [int(id) for id in ids]


def follow_shortfalls(label):
    """The ids of the orders on all the pages."""
    ids, after = [], ""
    while after is not None:
        page = timed(label, "GET", f"/shortfalls?after={after}")
        ids += [item["order"]["id"] for item in page["items"]]
        after = page.get("next")
    return ids


def long_names(count):
    """Names of 100 characters, which take nearly 400 bytes."""
    return [f"{n:02}" + "\N{HAMMER}" * 98 for n in range(count)]


def run(*scenes):
    """Runs each in turn, against two copies of the built server on one database."""
    servers = [
        subprocess.Popen([os.environ["PROGRAM"]], env={**os.environ, "PORT": str(port), "ADMIN_TOKEN": TOKEN})
        for port in PORTS
    ]
    try:
        wait_until_up(0)
        wait_until_up(1)
        for scene in scenes:
            scene()
    finally:
        for server in servers:
            server.terminate()
            server.wait()
