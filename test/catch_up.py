#!/usr/bin/env python3
"""Six officers enter late papers at once, on a season of 2,000 movements and 500 graded piles.

The argument is how many days late they may be. slow/catch_up.sh passes more than a week.
"""
import random
import sys
import time
from collections import Counter
from concurrent.futures import ThreadPoolExecutor
from datetime import date, timedelta
from decimal import Decimal

from harness import Client, hose, running_server

DAYS_LATE = int(sys.argv[1]) if sys.argv[1:] else 7
DAYS, FIRES, MOVEMENTS, OFFICERS, PAPERS = 125, 40, 2000, 6, 5
FINDINGS = {kind: {"quantity": 1, "cost": 1000.01} for kind in ["cleaning", "repair", "loss"]}
admin, rng = Client(), random.Random(1)


def date_of(day):
    return str(date(2026, 3, 29) + timedelta(day))


def burning(day):
    first = 1 + day * (FIRES - 7) // DAYS
    return range(first, first + 8)


def enter_season():
    held = Counter()
    for at in range(MOVEMENTS):
        day = at * DAYS // MOVEMENTS
        on, fires = date_of(day), burning(day)
        if at % 4 == 0:
            target = rng.choice(fires)
            admin.post("/issues", to_fire_id=target, on=on, hose=hose(70))
            held[target] += 70
            continue
        source = rng.choice([fire for fire in fires if held[fire] > 0])
        quantity = min(rng.randint(20, 120), held[source])
        held[source] -= quantity
        if at % 4 == 3:
            load = {"from_fire_id": source, "hose": hose(quantity)}
            back = admin.post("/returns", on=on, loads=[load])
            admin.post(f"/piles/{back['lines'][0]['pile_id']}/grade", **FINDINGS)
        else:
            target = rng.choice([fire for fire in fires if fire != source])
            gear = hose(quantity)
            admin.post("/handovers", from_fire_id=source, to_fire_id=target, on=on, hose=gear)
            held[target] += quantity


def checked_charges():
    found = admin.charges(range(1, FIRES + 1))
    assert sum(found.values()) == 3 * (MOVEMENTS // 4) * Decimal("1000.01")
    return found


def late_issue():
    day = DAYS - 1 - rng.randrange(DAYS_LATE)
    return {"to_fire_id": rng.choice(burning(day)), "on": date_of(day), "hose": hose(10)}


def add_officer(port):
    account = admin.post("/accounts", name="Officer", role="supply_officer")
    token = admin.post(f"/accounts/{account['id']}/token")["token"]
    return Client(token, port)


def send_issues(officer, papers):
    return {officer.call("POST", "/issues", paper)["id"]: ("/issues", paper) for paper in papers}


def send_every_kind(officer, issue, quantities):
    """Each step has its gear, whatever the other officers have done by then."""
    fire, on, (passed, returned, added) = issue["to_fire_id"], issue["on"], quantities
    other = fire % FIRES + 1
    handover = {"from_fire_id": fire, "to_fire_id": other, "on": on, "hose": hose(passed)}
    back = {"on": on, "loads": [{"from_fire_id": fire, "hose": hose(returned)}]}
    papers = [("/issues", issue), ("/handovers", handover), ("/returns", back)]
    ids = [officer.call("POST", path, paper)["id"] for path, paper in papers]
    papers[0] = "/issues", {**issue, "hose": hose(10 + added)}
    officer.post("/amendments", record=[{"kind": "issue", "id": ids[0], **papers[0][1]}])
    saved, mistaken = dict(zip(ids, papers)), ids[1 if passed > returned else 2]
    officer.call("DELETE", f"/movements/{mistaken}")
    del saved[mistaken]
    return saved


def withdraw(saved):
    assert sorted(each["id"] for each in admin.listed("/movements"))[MOVEMENTS:] == sorted(saved)
    admin.post("/amendments", withdraw=list(saved))


def check(work, jobs):
    """`work` does one officer's job, and returns the routes and papers that it left saved, by id."""

    def timed(at_once):
        began = time.monotonic()
        with ThreadPoolExecutor(at_once) as pool:
            saved = [each for done in pool.map(work, *zip(*jobs)) for each in done.items()]
        seconds, charged = time.monotonic() - began, checked_charges()
        withdraw(dict(saved))
        return seconds, saved, charged

    first = checked_charges()
    before, _, _ = timed(1)
    together, saved, charged = timed(OFFICERS)
    assert checked_charges() == first != charged

    began = time.monotonic()
    again = [admin.call("POST", path, paper)["id"] for _, (path, paper) in sorted(saved)]
    after = time.monotonic() - began
    assert checked_charges() == charged
    withdraw(again)

    # Other scripts share the machine for some of the time, so this goes by the slower run.
    print(f"{work.__name__} took {together:.1f} s together, and {before:.1f} s one at a time")
    assert together < 2.5 * max(before, after)


with running_server(copies=2) as ports:
    for number in range(FIRES):
        admin.post("/fires", code=f"F-{number}", name="Fire")
    admin.post("/items", name="Hose", kind="hose")
    enter_season()
    officers = [add_officer(ports[0]) for _ in range(OFFICERS)]
    check(send_issues, [(officer, [late_issue() for _ in range(PAPERS)]) for officer in officers])

    # Half of these call the other copy of the server.
    officers = [add_officer(ports[number % 2]) for number in range(OFFICERS)]
    jobs = [(officer, late_issue(), rng.sample(range(1, 6), 3)) for officer in officers]
    check(send_every_kind, jobs)
