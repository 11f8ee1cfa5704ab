#!/usr/bin/env python3
"""Runs a large season through the built server: the biggest requests, long chains, many callers."""
import json
import os
import subprocess
import time
import urllib.error
import urllib.request
from concurrent.futures import ThreadPoolExecutor
from decimal import Decimal

TOKEN = "a-token-for-this-script-alone"
TODAY = time.strftime("%Y-%m-%d", time.gmtime())
FIRES, HANDOVERS = 300, 15
HOSE_LINES, PUMPS = 2400, 1900  # About as many of each as fit in one request.


def call(method, path, body=None):
    request = urllib.request.Request(
        os.environ["URL"] + path,
        method=method,
        data=None if body is None else json.dumps(body, separators=(",", ":")).encode(),
        headers={"authorization": "Bearer " + TOKEN, "content-type": "application/json"},
    )
    began = time.monotonic()
    try:
        with urllib.request.urlopen(request, timeout=60) as reply:
            return json.loads(reply.read() or "null", parse_float=Decimal)
    except urllib.error.HTTPError as refusal:
        raise AssertionError(f"{method} {path}: {refusal.code} {refusal.read()}") from None
    finally:
        if time.monotonic() - began > 0.5:
            print(f"{method} {path} took {time.monotonic() - began:.1f} s")


def post(path, **body):
    return call("POST", path, body)


def at_once(work, inputs, callers=8):
    with ThreadPoolExecutor(callers) as pool:
        return list(pool.map(work, inputs))


def wait_until_up():
    for _ in range(300):
        try:
            return call("GET", "/totals")
        except OSError:
            time.sleep(0.1)
    raise AssertionError("the server didn't start")


def busy_day(fires, hose):
    def trip(at):
        first, second = fires[at], fires[at + 1]
        gear = [{"item_id": hose, "quantity": 7}]
        post("/issues", to_fire_id=first, on="2020-07-01", hose=gear)
        post("/handovers", from_fire_id=first, to_fire_id=second, on="2020-07-01", hose=gear)
        back = post("/returns", on="2020-07-03", loads=[{"from_fire_id": second, "hose": gear}])
        post(f"/piles/{back['lines'][0]['pile_id']}/grade", repair={"quantity": 1, "cost": 10})

    at_once(trip, range(FIRES - 1), callers=48)
    return 10 * (FIRES - 1)


def largest_pile(fires, hose):
    gear = [{"item_id": hose, "quantity": 9}] * HOSE_LINES
    post("/issues", to_fire_id=fires[0], on="2000-01-01", hose=gear)
    for at in range(HANDOVERS):
        whole = [{"item_id": hose, "quantity": 9 * HOSE_LINES}]
        on = f"2020-08-{at + 1:02}"
        post("/handovers", from_fire_id=fires[at], to_fire_id=fires[at + 1], on=on, hose=whole)
    back = post("/returns", on=TODAY, loads=[{"from_fire_id": fires[HANDOVERS], "hose": gear}])
    pile = f"/piles/{back['lines'][0]['pile_id']}"
    assert len(call("GET", pile)["chains"]) == HOSE_LINES
    finding = {"quantity": 9 * HOSE_LINES - 1, "cost": 1_000_000_000}
    grade = post(pile + "/grade", cleaning=finding, repair=finding, loss=finding)
    for cost in grade["costs"]:
        assert {charge["fire_id"] for charge in cost["charges"]} == set(fires[: HANDOVERS + 1])

    # It's graded anew with its first fire named, and then a late issue rearranges it.
    call("DELETE", pile + "/grade")
    named = {**finding, "at_fire_id": fires[0]}
    grade = post(pile + "/grade", cleaning=named, repair=named, loss=named)
    for cost in grade["costs"]:
        assert cost["charges"] == [{"fire_id": fires[0], "amount": 1_000_000_000}]
    one = [{"item_id": hose, "quantity": 1}]
    post("/issues", to_fire_id=fires[HANDOVERS], on="2020-07-31", hose=one)
    assert len(call("GET", pile)["chains"]) > HOSE_LINES
    assert call("GET", pile + "/grade") == grade
    return 3_000_000_000


def largest_fleet(fires):
    model = post("/items", name="Mark 3", kind="pump")["id"]

    def register(number):
        pump = post("/pumps", item_id=model, serial=f"P-{number}", service_interval=60, meter_hours=0)
        return pump["id"]

    # Today's reading may be 13 to 39 hours old. So one pump in ten is due, and one may be by now.
    meters = [0, 1, 2, 3, 4, 5, 6, 7, 55, 60]
    gear = [{"pump_id": id, "meter_hours": meters[id % 10]} for id in at_once(register, range(PUMPS))]
    today = time.strftime("%Y-%m-%d", time.gmtime(time.time() + 3600))  # It outlasts midnight.
    post("/issues", to_fire_id=fires[0], on=today, pumps=gear)
    call("PUT", f"/fires/{fires[0]}/status", {"status": "winding_down"})
    need = {"quantity": 10, "pump_hours": 1}
    at_once(lambda fire: call("PUT", f"/fires/{fire}/needs/{model}", need), fires[1:])
    proposed = sorted(each["pump_id"] for each in call("GET", "/proposals")["pumps"])
    assert proposed == sorted(each["pump_id"] for each in gear if each["meter_hours"] < 55)
    back = post("/returns", on=today, loads=[{"from_fire_id": fires[0], "pumps": gear}])
    call("DELETE", f"/movements/{back['id']}")


server = subprocess.Popen([os.environ["PROGRAM"]], env={**os.environ, "ADMIN_TOKEN": TOKEN})
try:
    wait_until_up()
    fires = at_once(lambda n: post("/fires", code=f"F-{n}", name="Fire")["id"], range(FIRES))
    hose = post("/items", name="Hose", kind="hose")["id"]
    wide = post("/items", name="Wide hose", kind="hose")["id"]
    spent = busy_day(fires, hose) + largest_pile(fires, wide)
    largest_fleet(fires)
    assert sum(call("GET", f"/fires/{fire}/statement")["total"] for fire in fires) == spent
    assert call("GET", "/totals")["recorded"]["total"] == spent
finally:
    server.terminate()
    server.wait()
