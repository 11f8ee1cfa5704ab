# Hose From Fire to Fire

An HTTP service on Postgres that follows pumps and hose passed directly between wildfires, and shares
cleaning, repair and loss costs among the fires that used them.

## Running it
Build it with `stet build`. It needs Postgres 14 or later, and creates its own tables. Set
`DATABASE_URL`, or leave that out to get a development database. `HOST` and `PORT` default to
127.0.0.1 and 8080.

    export ADMIN_TOKEN=$(openssl rand -hex 16)
    kit/bin/with-database tmp/main &

Once it prints `ready`, send 40 lengths to one fire for two days, and on to another for eight:

    api() { curl -s -w '\n' "127.0.0.1:8080$1" -H "Authorization: Bearer $ADMIN_TOKEN" "${@:2}"; }
    api /items --json '{"name": "Hose, 1.5 inch", "kind": "hose"}'
    api /fires --json '{"code": "OR-26-001", "name": "Alder"}'
    api /fires --json '{"code": "OR-26-002", "name": "Birch"}'
    api /issues --json '{"to_fire_id": 1, "on": "2026-07-01", "hose": [{"item_id": 1, "quantity": 40}]}'
    api /fires/1/status -X PUT --json '{"status": "winding_down"}'
    api /fires/2/needs/1 -X PUT --json '{"quantity": 40}'
    api /proposals
    api /handovers --json '{"from_fire_id": 1, "to_fire_id": 2, "on": "2026-07-03", "hose": [{"item_id": 1, "quantity": 40}]}'
    api /returns --json '{"on": "2026-07-11", "loads": [{"from_fire_id": 2, "hose": [{"item_id": 1, "quantity": 40}]}]}'
    api /piles/1/grade --json '{"cleaning": {"quantity": 37, "cost": 185.00}, "loss": {"quantity": 3, "cost": 450.00}}'
    api /fires/1/statement    # {"cleaning":37.00,"repair":0.00,"loss":90.00,"total":127.00}

When you upgrade, stop the older copies first. They'd save a correction without noting its day or
forgetting the pump's `at`, and could withdraw a return from under a later issue.

Run `alter role app set enable_seqscan = off` with your role's name, and the same for `jit`. Otherwise,
after the tables have grown quickly, Postgres may read every lot for a small grade until it next
analyzes them, and other writes then conflict with that.

## How costs are shared
A return may mix gear from several fires. It's sorted into *piles*, one for each kind of hose and one
for each pump, and each is graded by itself. A pile is made of *chains*: gear that traveled together
through the same fires. Costs are divided by quantity times days at each fire. For a loss, no chain
bears more than its own gear was worth, and the pile's other chains share the rest.

## Routes
Anyone with a token can read all but the accounts, and an admin can do everything. A movement lists
its gear in `hose`, as `{item_id, quantity}`, and in `pumps`, as `{pump_id, meter_hours}`.

| Role | Route | Body |
|-|-|-|
| `admin` | `POST /accounts` | `name`, `role` |
| | `GET /accounts` | None. It lists each account's `id`, `name` and `role` |
| | `POST /accounts/:id/token` | None. The account's last token stops working. For account 1, change `ADMIN_TOKEN` instead |
| `supply_officer` | `POST /fires` | `code`, `name` |
| | `PUT /fires/:id/status` | `status`: `active` or `winding_down` |
| | `PUT` or `DELETE /fires/:id/needs/:item_id` | The `quantity` to hold in all, and for pumps the `pump_hours` that each will run |
| | `POST /issues` | `to_fire_id`, `on`, gear |
| | `POST /handovers` | `from_fire_id`, `to_fire_id`, `on`, gear |
| | `POST /returns` | `on`, and `loads`, each with `from_fire_id` and gear |
| | `DELETE /movements/:id` | None. It works until the gear moves again or is graded |
| | `POST /pumps/:id/readings` | `meter_hours`, `on`, and optionally `at`, such as `2026-07-03T18:30:00-07:00` |
| `warehouse` | `POST /items` | `name`, `kind`: `hose` or `pump` |
| | `POST /pumps` | `item_id`, `serial`, `service_interval` in hours, `meter_hours`, and optionally `on` and `serviced_at`, the meter at its last service |
| | `POST /pumps/:id/services` | `meter_hours`, `on` |
| | `PUT /pumps/:id/meter` | `meter_hours`, `on`, `serviced_at`, to correct a mistake or record a new meter |
| | `POST` or `DELETE /piles/:id/grade` | Any of `cleaning`, `repair` and `loss`, each with a `quantity` and its total `cost` in dollars |

To put a grade right, withdraw it and grade the pile anew. That works after a pump has gone out
again, but a loss then gets 409, `moved_again`.

Proposals suppose that a pump has run nonstop since it was read. A reading with no `at` is taken to
be as old as its day is, which can cost the pump about two days of life. An `at` gets 400 if it has
no offset, is in the future, or is a moment when `on` was the date nowhere on Earth.

For a new meter, `serviced_at` is what it shows less the hours run since the last service, and so may
be negative.

A service that's dated on or before the day of any of that pump's corrections gets 409,
`before_correction`, since its number could be another meter's. Send it as a correction's
`serviced_at` instead. Registering a pump with a negative `serviced_at` counts as a correction.
Corrections that were saved before this rule was added aren't known.

| To see | `GET` |
|-|-|
| Lists | `/fires`, `/items`, `/pumps`, `/movements`, `/piles`, `/piles?is_graded=false` |
| Where gear is | `/fires/:id/gear`, `/pumps/:id`, `/pumps/:id/whereabouts`, `/movements/:id` |
| A pile's chains, and its charges | `/piles/:id`, `/piles/:id/grade` |
| What's owed | `/fires/:id/statement`, `/fires/:id/charges`, `/totals` |
| Proposed handovers, and the pumps left out | `/proposals`, `/fires/:id/needs` |

Lists and charges come 100 at a time, so pass a page's `next` as `?after=`. A body may have 64 KiB.
Send an `Idempotency-Key` header to make a retry safe. List each kind of hose once in a movement:
each line of an issue is followed by itself, and moving tens of thousands of those can run out of
time, with 503.

## What's proved, and what's tested
The rules are in NOTES.md.

**Proved**, of the functions that decide, for every call that returns:
- A cost's charges add up to it exactly, and none is negative. Each fire in the pile's chains gets
  one charge, and no other fire gets any (src/grading.stet and src/sharing.stet).
- For cleaning or a repair, each fire pays less than a cent from its exact share of the chains'
  days.
- For a loss, each fire pays at most the worth of that pile's gear that it held, rounded up to a
  cent. It also pays its share by days, where a chain that reaches its limit leaves the rest to the
  others by their days. That's to within a cent, plus two trillionths of a lost piece's price for
  each chain.
- A stay's days are those from arriving to leaving, or one if it left the same day.
- A movement's picks add up to what it asks for, empty the lots in the order given, and come only
  from gear that had arrived by its day. It's short only if there's too little of that
  (src/picking.stet).
- A pump is due one interval after its last service. A reading never moves that point, a service
  counts it from the service's own reading if that's later, and a correction sets it, the meter and
  the reading's day to just what was sent (src/meter.stet and src/pumps.stet).
- No service is taken if it's dated on or before the pump's latest day of correction. A correction
  moves that day up to its own and never back, and a reading or a service leaves it alone.
- A pump keeps the latest `at` of the readings that weren't lower than its meter, until a correction
  forgets it.
- No route moves gear, or dates a new meter, a reading, a service or a correction, on a day that
  hasn't begun anywhere. Nor is a reading taken whose `at` is in the future, or is a moment when its
  day was the date nowhere (src/main.stet).
- A pump that's due by its meter is never proposed. One that is proposed is of the model asked for,
  and can finish the job even if it has run nonstop since the day of its last reading began at the
  date line, or since its `at` if that's later. No spare pump is proposed twice, and no fire is
  asked for more hose than it has (src/matching.stet).

The proofs stop at the SQL. They take the lots, chains, meters and needs as they're read, and say
nothing of what's then saved or sent.

**Checked by the database** at each commit (src/database.stet):
- Account 1 has no token but `ADMIN_TOKEN`.
- No new serial of a model, fire's code or item's name matches a saved one, ignoring the case of A
  to Z and the blanks at either end.
- Each cost equals its charges, and a pile has at most one cost of each kind.
- Gear that reached a place is still there or has moved on, a pile equals its lots, and no pump is
  at two fires or has more life than its interval.
- A new lot comes from a fire or the warehouse, has its source's item and pump, and is no earlier
  than its source. After that, only how much of it is still there can change.
- A new cost is charged only to fires in its pile's chains, and a loss to none for more than it
  held, give or take a cent for each chain. The database traces those chains itself. After that, the
  cost can only be withdrawn whole.
- A new loss isn't of a pump that has been issued since that return.

The last three aren't checked of rows that were saved before those rules were added.

**Only tested:** the SQL that feeds those functions and saves their answers, and with it that the
earliest lots leave first; that a new pump is saved with the numbers that were sent; that proposals
place as much as they can, in the right order, and no more than a fire lacks; that a pump is only
issued from stock; blank labels, roles, withdrawals, races, retries and crashes. src/season.tests
compares the server with a plain model over random seasons. src/life.tests enters a pump's true
readings and services late and out of order, and expects that it's never sure of more life than it
really has. test/season.py runs the built server on the largest requests.
