#!/usr/bin/env python3
"""Runs a large season through the built server: the biggest requests, long chains, many callers."""
import time
from concurrent.futures import ThreadPoolExecutor

from harness import Client, hose, running_server

TODAY = time.strftime("%Y-%m-%d", time.gmtime())
FIRES, HANDOVERS = 300, 15
HOSE_LINES, PUMPS = 2400, 1900  # About as many of each as fit in one request.
admin = Client(timeout=60, slow=0.5)


def at_once(work, inputs, callers=8):
    with ThreadPoolExecutor(callers) as pool:
        return list(pool.map(work, inputs))


def busy_day(fires, item):
    def trip(at):
        first, second = fires[at], fires[at + 1]
        gear = hose(7, item)
        admin.post("/issues", to_fire_id=first, on="2020-07-01", hose=gear)
        admin.post("/handovers", from_fire_id=first, to_fire_id=second, on="2020-07-01", hose=gear)
        load = {"from_fire_id": second, "hose": gear}
        pile = admin.post("/returns", on="2020-07-03", loads=[load])["lines"][0]["pile_id"]
        admin.post(f"/piles/{pile}/grade", repair={"quantity": 1, "cost": 10})

    at_once(trip, range(FIRES - 1), callers=48)
    return 10 * (FIRES - 1)


def largest_pile(fires, item):
    gear = hose(9, item) * HOSE_LINES
    admin.post("/issues", to_fire_id=fires[0], on="2000-01-01", hose=gear)
    for at in range(HANDOVERS):
        whole = hose(9 * HOSE_LINES, item)
        on = f"2020-08-{at + 1:02}"
        source, target = fires[at], fires[at + 1]
        admin.post("/handovers", from_fire_id=source, to_fire_id=target, on=on, hose=whole)
    load = {"from_fire_id": fires[HANDOVERS], "hose": gear}
    back = admin.post("/returns", on=TODAY, loads=[load])
    pile = f"/piles/{back['lines'][0]['pile_id']}"
    assert len(admin.get(pile)["chains"]) == HOSE_LINES
    finding = {"quantity": 9 * HOSE_LINES - 1, "cost": 1_000_000_000}
    grade = admin.post(pile + "/grade", cleaning=finding, repair=finding, loss=finding)
    for cost in grade["costs"]:
        assert {charge["fire_id"] for charge in cost["charges"]} == set(fires[: HANDOVERS + 1])

    # It's graded anew with its first fire named, and then a late issue rearranges it.
    admin.call("DELETE", pile + "/grade")
    named = {**finding, "at_fire_id": fires[0]}
    grade = admin.post(pile + "/grade", cleaning=named, repair=named, loss=named)
    for cost in grade["costs"]:
        assert cost["charges"] == [{"fire_id": fires[0], "amount": 1_000_000_000}]
    one = hose(1, item)
    admin.post("/issues", to_fire_id=fires[HANDOVERS], on="2020-07-31", hose=one)
    assert len(admin.get(pile)["chains"]) > HOSE_LINES
    assert admin.get(pile + "/grade") == grade
    return 3_000_000_000


def largest_fleet(fires):
    model = admin.post("/items", name="Mark 3", kind="pump")["id"]

    def register(number):
        new = {"serial": f"P-{number}", "service_interval": 60, "meter_hours": 0}
        return admin.post("/pumps", item_id=model, **new)["id"]

    # Today's reading may be 13 to 39 hours old. So one pump in ten is due, and one may be by now.
    meters = [0, 1, 2, 3, 4, 5, 6, 7, 55, 60]
    ids = at_once(register, range(PUMPS))
    gear = [{"pump_id": id, "meter_hours": meters[id % 10]} for id in ids]
    today = time.strftime("%Y-%m-%d", time.gmtime(time.time() + 3600))  # It outlasts midnight.
    admin.post("/issues", to_fire_id=fires[0], on=today, pumps=gear)
    admin.call("PUT", f"/fires/{fires[0]}/status", {"status": "winding_down"})
    need = {"quantity": 10, "pump_hours": 1}
    at_once(lambda fire: admin.call("PUT", f"/fires/{fire}/needs/{model}", need), fires[1:])
    proposed = sorted(each["pump_id"] for each in admin.get("/proposals")["pumps"])
    assert proposed == sorted(each["pump_id"] for each in gear if each["meter_hours"] < 55)
    back = admin.post("/returns", on=today, loads=[{"from_fire_id": fires[0], "pumps": gear}])
    admin.call("DELETE", f"/movements/{back['id']}")


with running_server():
    fires = at_once(lambda n: admin.post("/fires", code=f"F-{n}", name="Fire")["id"], range(FIRES))
    thin = admin.post("/items", name="Hose", kind="hose")["id"]
    wide = admin.post("/items", name="Wide hose", kind="hose")["id"]
    spent = busy_day(fires, thin) + largest_pile(fires, wide)
    largest_fleet(fires)
    assert sum(admin.get(f"/fires/{fire}/statement")["total"] for fire in fires) == spent
    assert admin.get("/totals")["recorded"]["total"] == spent
