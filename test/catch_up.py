#!/usr/bin/env python3
"""Six officers enter late papers at once, on a season of 2,000 movements and 500 graded piles.

The argument is how many days late they may be. slow/catch_up.sh passes more than a week.
"""
import http.client
import json
import os
import random
import subprocess
import sys
import time
from collections import Counter
from concurrent.futures import ThreadPoolExecutor
from datetime import date, timedelta
from decimal import Decimal

DAYS_LATE = int(sys.argv[1]) if sys.argv[1:] else 7
PORTS = [int(os.environ["PORT"]) + copy for copy in range(2)]
TOKEN = "a-token-for-this-script-alone"
DAYS, FIRES, MOVEMENTS, OFFICERS, PAPERS = 125, 40, 2000, 6, 5
FINDINGS = {kind: {"quantity": 1, "cost": 1000.01} for kind in ["cleaning", "repair", "loss"]}
rng = random.Random(1)


def call(method, path, body=None, token=TOKEN, port=PORTS[0]):
    connection = http.client.HTTPConnection("127.0.0.1", port, timeout=150)
    headers = {"authorization": "Bearer " + token, "content-type": "application/json"}
    connection.request(method, path, None if body is None else json.dumps(body), headers)
    reply = connection.getresponse()
    text = reply.read()
    connection.close()
    assert reply.status < 300, f"{method} {path}: {reply.status} {text}"
    return json.loads(text or "null", parse_float=Decimal)


def post(path, **body):
    return call("POST", path, body)


def wait_until_up(port):
    for _ in range(300):
        try:
            return call("GET", "/totals", port=port)
        except OSError:
            time.sleep(0.1)
    raise AssertionError("the server didn't start")


def listed(path):
    page = call("GET", path)
    yield from page["items"]
    while page.get("next"):
        page = call("GET", f"{path}?after={page['next']}")
        yield from page["items"]


def hose(quantity):
    return [{"item_id": 1, "quantity": quantity}]


def date_of(day):
    return str(date(2026, 3, 29) + timedelta(day))


def burning(day):
    first = 1 + day * (FIRES - 7) // DAYS
    return range(first, first + 8)


def enter_season():
    held = Counter()
    for at in range(MOVEMENTS):
        day = at * DAYS // MOVEMENTS
        on, fires = date_of(day), burning(day)
        if at % 4 == 0:
            target = rng.choice(fires)
            post("/issues", to_fire_id=target, on=on, hose=hose(70))
            held[target] += 70
            continue
        source = rng.choice([fire for fire in fires if held[fire] > 0])
        quantity = min(rng.randint(20, 120), held[source])
        held[source] -= quantity
        if at % 4 == 3:
            back = post("/returns", on=on, loads=[{"from_fire_id": source, "hose": hose(quantity)}])
            post(f"/piles/{back['lines'][0]['pile_id']}/grade", **FINDINGS)
        else:
            target = rng.choice([fire for fire in fires if fire != source])
            post("/handovers", from_fire_id=source, to_fire_id=target, on=on, hose=hose(quantity))
            held[target] += quantity


def charges():
    found = {
        (fire, each["cost_id"]): each["amount"]
        for fire in range(1, FIRES + 1)
        for each in listed(f"/fires/{fire}/charges")
    }
    assert sum(found.values()) == 3 * (MOVEMENTS // 4) * Decimal("1000.01")
    return found


def late_issue():
    day = DAYS - 1 - rng.randrange(DAYS_LATE)
    return {"to_fire_id": rng.choice(burning(day)), "on": date_of(day), "hose": hose(10)}


def add_officer(port):
    account = post("/accounts", name="Officer", role="supply_officer")
    token = post(f"/accounts/{account['id']}/token")["token"]
    return lambda method, path, body=None: call(method, path, body, token, port)


def send_issues(send, papers):
    return {send("POST", "/issues", paper)["id"]: ("/issues", paper) for paper in papers}


def send_every_kind(send, issue, quantities):
    """Each step has its gear, whatever the other officers have done by then."""
    fire, on, (passed, returned, added) = issue["to_fire_id"], issue["on"], quantities
    other = fire % FIRES + 1
    handover = {"from_fire_id": fire, "to_fire_id": other, "on": on, "hose": hose(passed)}
    back = {"on": on, "loads": [{"from_fire_id": fire, "hose": hose(returned)}]}
    papers = [("/issues", issue), ("/handovers", handover), ("/returns", back)]
    ids = [send("POST", path, paper)["id"] for path, paper in papers]
    papers[0] = "/issues", {**issue, "hose": hose(10 + added)}
    send("POST", "/amendments", {"record": [{"kind": "issue", "id": ids[0], **papers[0][1]}]})
    saved, mistaken = dict(zip(ids, papers)), ids[1 if passed > returned else 2]
    send("DELETE", f"/movements/{mistaken}")
    del saved[mistaken]
    return saved


def withdraw(saved):
    assert sorted(each["id"] for each in listed("/movements"))[MOVEMENTS:] == sorted(saved)
    post("/amendments", withdraw=list(saved))


def check(work, jobs):
    """`work` does one officer's job, and returns the routes and papers that it left saved, by id."""

    def timed(at_once):
        began = time.monotonic()
        with ThreadPoolExecutor(at_once) as pool:
            saved = [each for done in pool.map(work, *zip(*jobs)) for each in done.items()]
        seconds, charged = time.monotonic() - began, charges()
        withdraw(dict(saved))
        return seconds, saved, charged

    first = charges()
    before, _, _ = timed(1)
    together, saved, charged = timed(OFFICERS)
    assert charges() == first != charged

    began = time.monotonic()
    again = [call("POST", path, paper)["id"] for _, (path, paper) in sorted(saved)]
    after = time.monotonic() - began
    assert charges() == charged
    withdraw(again)

    # Other scripts share the machine for some of the time, so this goes by the slower run.
    print(f"{work.__name__} took {together:.1f} s together, and {before:.1f} s one at a time")
    assert together < 2.5 * max(before, after)


env = {**os.environ, "ADMIN_TOKEN": TOKEN}
servers = [subprocess.Popen([env["PROGRAM"]], env={**env, "PORT": str(port)}) for port in PORTS]
try:
    for port in PORTS:
        wait_until_up(port)
    for number in range(FIRES):
        post("/fires", code=f"F-{number}", name="Fire")
    post("/items", name="Hose", kind="hose")
    enter_season()
    officers = [add_officer(PORTS[0]) for _ in range(OFFICERS)]
    check(send_issues, [(send, [late_issue() for _ in range(PAPERS)]) for send in officers])

    # Half of these call the other copy of the server.
    officers = [add_officer(PORTS[number % 2]) for number in range(OFFICERS)]
    check(send_every_kind, [(send, late_issue(), rng.sample(range(1, 6), 3)) for send in officers])
finally:
    for server in servers:
        server.terminate()
        server.wait()
