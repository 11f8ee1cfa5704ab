#!/usr/bin/env python3
"""Amends the first day of a season of 2,000 movements and 500 graded piles, on the built server."""
import random
import time
from collections import Counter
from concurrent.futures import ThreadPoolExecutor
from datetime import date, timedelta
from decimal import Decimal

from harness import Client, hose, running_server

FIRES, PUMPS, MOVEMENTS, PILES = 12, 20, 2000, 500
FINDINGS = {kind: {"quantity": 1, "cost": 1000.01} for kind in ["cleaning", "repair", "loss"]}
admin = Client()


def timed(what, work):
    began = time.monotonic()
    result = work()
    print(f"{what} took {time.monotonic() - began:.1f} s")
    return result


def enter_season(fires):
    """Much of it rests on movement 1, and its handovers take pumps along."""
    rng, held, piles = random.Random(1), Counter(), 0
    pump_at = dict.fromkeys(range(1, PUMPS + 1), 1)
    pumps = [{"pump_id": id, "meter_hours": 0} for id in pump_at]
    admin.post("/issues", to_fire_id=1, on="2020-06-02", hose=hose(2000), pumps=pumps)
    held[1] = 2000
    for at in range(1, MOVEMENTS):
        on = str(date(2020, 6, 2) + timedelta(at // 16))
        source = rng.choice([fire for fire in fires if held[fire] > 0])
        target = rng.choice([fire for fire in fires if fire != source])
        quantity = min(rng.randint(20, 120), held[source])
        if at % 4 == 3:
            load = {"from_fire_id": source, "hose": hose(quantity)}
            back = admin.post("/returns", on=on, loads=[load])
            admin.post(f"/piles/{back['lines'][0]['pile_id']}/grade", **FINDINGS)
            held[source] -= quantity
            piles += 1
        elif at % 4 == 0:
            admin.post("/issues", to_fire_id=target, on=on, hose=hose(70))
            held[target] += 70
        else:
            moved = [id for id, fire in pump_at.items() if fire == source][:2]
            pumps = [{"pump_id": id, "meter_hours": at} for id in moved]
            gear = {"hose": hose(quantity), "pumps": pumps}
            admin.post("/handovers", from_fire_id=source, to_fire_id=target, on=on, **gear)
            pump_at.update(dict.fromkeys(moved, target))
            held.update({source: -quantity, target: quantity})
    assert piles == PILES


def amend_first_day(on, quantity):
    pumps = [{"pump_id": id, "meter_hours": 0} for id in range(1, PUMPS + 1)]
    issue = dict(kind="issue", id=1, to_fire_id=1, on=on, hose=hose(quantity), pumps=pumps)
    timed("The amendment", lambda: admin.post("/amendments", record=[issue]))


def check_adjustments(fires, first, now):
    followed = dict(first)
    for fire in fires:
        for each in admin.listed(f"/fires/{fire}/adjustments"):
            assert followed.get((fire, each["cost_id"]), 0) == each["before"]
            followed[fire, each["cost_id"]] = each["after"]
    assert +Counter(followed) == +Counter(now)
    assert sum(now.values()) == 3 * PILES * Decimal("1000.01")


with running_server():
    fires = [admin.post("/fires", code=f"F-{n}", name="Fire")["id"] for n in range(FIRES)]
    admin.post("/items", name="Hose", kind="hose")
    admin.post("/items", name="Mark 3", kind="pump")
    for number in range(PUMPS):
        new = {"serial": f"P-{number}", "service_interval": 100, "meter_hours": 0}
        admin.post("/pumps", item_id=2, on="2020-01-01", **new)
    timed("Entering the season", lambda: enter_season(fires))

    first = admin.charges(fires)
    amend_first_day("2020-06-01", 2033)
    amended = admin.charges(fires)
    assert len({cost for (_, cost), _ in amended.items() - first.items()}) > PILES
    check_adjustments(fires, first, amended)

    # It's put back while another officer keeps entering papers.
    with ThreadPoolExecutor(1) as pool:
        amending = pool.submit(amend_first_day, "2020-06-02", 2000)
        while not amending.done():
            admin.post("/issues", to_fire_id=2, on="2021-01-01", hose=hose(1))
            admin.post("/handovers", from_fire_id=2, to_fire_id=3, on="2021-01-01", hose=hose(1))
        amending.result()
    assert admin.charges(fires) == first
    check_adjustments(fires, first, first)
