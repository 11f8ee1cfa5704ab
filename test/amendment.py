#!/usr/bin/env python3
"""Amends the first day of a season of 2,000 movements and 500 graded piles, on the built server."""
import http.client
import json
import os
import random
import subprocess
import time
from collections import Counter
from concurrent.futures import ThreadPoolExecutor
from datetime import date, timedelta
from decimal import Decimal

TOKEN = "a-token-for-this-script-alone"
FIRES, PUMPS, MOVEMENTS, PILES = 12, 20, 2000, 500
FINDINGS = {kind: {"quantity": 1, "cost": 1000.01} for kind in ["cleaning", "repair", "loss"]}


def call(method, path, body=None):
    connection = http.client.HTTPConnection("127.0.0.1", int(os.environ["PORT"]), timeout=150)
    headers = {"authorization": "Bearer " + TOKEN, "content-type": "application/json"}
    connection.request(method, path, None if body is None else json.dumps(body), headers)
    reply = connection.getresponse()
    text = reply.read()
    connection.close()
    assert reply.status < 300, f"{method} {path}: {reply.status} {text}"
    return json.loads(text or "null", parse_float=Decimal)


def post(path, **body):
    return call("POST", path, body)


def wait_until_up():
    for _ in range(300):
        try:
            return call("GET", "/totals")
        except OSError:
            time.sleep(0.1)
    raise AssertionError("the server didn't start")


def hose(quantity):
    return [{"item_id": 1, "quantity": quantity}]


def timed(what, work):
    began = time.monotonic()
    result = work()
    print(f"{what} took {time.monotonic() - began:.1f} s")
    return result


def enter_season(fires):
    """Much of it rests on movement 1, and its handovers take pumps along."""
    rng, held, piles = random.Random(1), Counter(), 0
    pump_at = dict.fromkeys(range(1, PUMPS + 1), 1)
    pumps = [{"pump_id": id, "meter_hours": 0} for id in pump_at]
    post("/issues", to_fire_id=1, on="2020-06-02", hose=hose(2000), pumps=pumps)
    held[1] = 2000
    for at in range(1, MOVEMENTS):
        on = str(date(2020, 6, 2) + timedelta(at // 16))
        source = rng.choice([fire for fire in fires if held[fire] > 0])
        target = rng.choice([fire for fire in fires if fire != source])
        quantity = min(rng.randint(20, 120), held[source])
        if at % 4 == 3:
            back = post("/returns", on=on, loads=[{"from_fire_id": source, "hose": hose(quantity)}])
            post(f"/piles/{back['lines'][0]['pile_id']}/grade", **FINDINGS)
            held[source] -= quantity
            piles += 1
        elif at % 4 == 0:
            post("/issues", to_fire_id=target, on=on, hose=hose(70))
            held[target] += 70
        else:
            moved = [id for id, fire in pump_at.items() if fire == source][:2]
            pumps = [{"pump_id": id, "meter_hours": at} for id in moved]
            gear = {"hose": hose(quantity), "pumps": pumps}
            post("/handovers", from_fire_id=source, to_fire_id=target, on=on, **gear)
            pump_at.update(dict.fromkeys(moved, target))
            held.update({source: -quantity, target: quantity})
    assert piles == PILES


def listed(path):
    page = call("GET", path)
    yield from page["items"]
    while page.get("next"):
        page = call("GET", f"{path}?after={page['next']}")
        yield from page["items"]


def charges(fires):
    return {
        (fire, each["cost_id"]): each["amount"]
        for fire in fires
        for each in listed(f"/fires/{fire}/charges")
    }


def amend_first_day(on, quantity):
    pumps = [{"pump_id": id, "meter_hours": 0} for id in range(1, PUMPS + 1)]
    issue = dict(kind="issue", id=1, to_fire_id=1, on=on, hose=hose(quantity), pumps=pumps)
    timed("The amendment", lambda: post("/amendments", record=[issue]))


def check_adjustments(fires, first, now):
    followed = dict(first)
    for fire in fires:
        for each in listed(f"/fires/{fire}/adjustments"):
            assert followed.get((fire, each["cost_id"]), 0) == each["before"]
            followed[fire, each["cost_id"]] = each["after"]
    assert +Counter(followed) == +Counter(now)
    assert sum(now.values()) == 3 * PILES * Decimal("1000.01")


server = subprocess.Popen([os.environ["PROGRAM"]], env={**os.environ, "ADMIN_TOKEN": TOKEN})
try:
    wait_until_up()
    fires = [post("/fires", code=f"F-{n}", name="Fire")["id"] for n in range(FIRES)]
    post("/items", name="Hose", kind="hose")
    post("/items", name="Mark 3", kind="pump")
    for number in range(PUMPS):
        new = {"serial": f"P-{number}", "service_interval": 100, "meter_hours": 0}
        post("/pumps", item_id=2, on="2020-01-01", **new)
    timed("Entering the season", lambda: enter_season(fires))

    first = charges(fires)
    amend_first_day("2020-06-01", 2033)
    amended = charges(fires)
    assert len({cost for (_, cost), _ in amended.items() - first.items()}) > PILES
    check_adjustments(fires, first, amended)

    # It's put back while another officer keeps entering papers.
    with ThreadPoolExecutor(1) as pool:
        amending = pool.submit(amend_first_day, "2020-06-02", 2000)
        while not amending.done():
            post("/issues", to_fire_id=2, on="2021-01-01", hose=hose(1))
            post("/handovers", from_fire_id=2, to_fire_id=3, on="2021-01-01", hose=hose(1))
        amending.result()
    assert charges(fires) == first
    check_adjustments(fires, first, first)
finally:
    server.terminate()
    server.wait()
