# Hose From Fire to Fire

An HTTP service on Postgres that follows pumps and hose passed directly between wildfires, and shares
cleaning, repair and loss costs among the fires that used them.

## Running it
Build it with `stet build`. It needs Postgres 14 or later, and creates its own tables. Set
`DATABASE_URL`, or leave that out to get a development database. `HOST` and `PORT` default to
127.0.0.1 and 8080.

    export ADMIN_TOKEN=$(openssl rand -hex 16)
    kit/bin/with-database tmp/main &

Once it prints `ready`, send 40 lengths to one fire for two days, and on to another for eight:

    api() { curl -s -w '\n' "127.0.0.1:8080$1" -H "Authorization: Bearer $ADMIN_TOKEN" "${@:2}"; }
    api /items --json '{"name": "Hose, 1.5 inch", "kind": "hose"}'
    api /fires --json '{"code": "OR-26-001", "name": "Alder"}'
    api /fires --json '{"code": "OR-26-002", "name": "Birch"}'
    api /issues --json '{"to_fire_id": 1, "on": "2026-07-01", "hose": [{"item_id": 1, "quantity": 40}]}'
    api /fires/1/status -X PUT --json '{"status": "winding_down"}'
    api /fires/2/needs/1 -X PUT --json '{"quantity": 40}'
    api /proposals
    api /handovers --json '{"from_fire_id": 1, "to_fire_id": 2, "on": "2026-07-03", "hose": [{"item_id": 1, "quantity": 40}]}'
    api /returns --json '{"on": "2026-07-11", "loads": [{"from_fire_id": 2, "hose": [{"item_id": 1, "quantity": 40}]}]}'
    api /piles/1/grade --json '{"cleaning": {"quantity": 37, "cost": 185.00}, "loss": {"quantity": 3, "cost": 450.00}}'
    api /fires/1/statement    # {"cleaning":37.00,"repair":0.00,"loss":90.00,"total":127.00}

If the tags show that those three were burned over at Birch, grade the pile anew and say so:

    api /piles/1/grade -X DELETE
    api /piles/1/grade --json '{"cleaning": {"quantity": 37, "cost": 185.00}, "loss": {"quantity": 3, "cost": 450.00, "at_fire_id": 2}}'
    api /fires/1/statement    # {"cleaning":37.00,"repair":0.00,"loss":0.00,"total":37.00}

### Upgrading
Stop the older copies first. They would take meter readings that this build loses at the next
withdrawal, and still older ones can't rearrange piles as it does. Once it has run, they won't start
again.

Older builds kept only a pump's latest reading. What they took stays, even if its movement is later
withdrawn or replaced. If one of those readings was mistyped, send a correction.

Upgrading changes no charge, so late papers that a build from before amendments took stay out of
order until the next movement is recorded, replaced or withdrawn. That change puts all of them in
order, and lists each charge that it alters as an adjustment. It took 8 s on 7,600 older movements.
Make it before any grade names a fire, since a name that only fits the older order has every change
of movements refused until that grade is withdrawn. To choose the moment, replace any hose-only
movement with itself, before anything else is entered. Take its fields from `GET /movements/:id`.
For the sample books above, that's:

    api /amendments --json '{"record": [{"kind": "issue", "id": 1, "to_fire_id": 1, "on": "2026-07-01", "hose": [{"item_id": 1, "quantity": 40}]}]}'

### Postgres
Run `alter role app set enable_seqscan = off` with your role's name, and the same for `jit`. Otherwise,
after the tables have grown quickly, Postgres may read every lot for a small grade until it next
analyzes them, and other writes then conflict with that.

## How costs are shared
A return may mix gear from several fires. It's sorted into *piles*, one for each kind of hose and one
for each pump, and each is graded by itself. A pile is made of *chains*: gear that traveled together
through the same fires. Costs are divided by quantity times days at each fire. For a loss, no chain
bears more than its own gear was worth, and the pile's other chains share the rest.

A finding with an `at_fire_id` isn't divided. That fire gets its one charge, and the grade's cost
and the entry in `/fires/:id/charges` show the id. An id that's no fire's gets 404, `no_such_fire`.
The fire has to have held some of the pile, and for a loss as many pieces as were lost. Otherwise
the grade gets 409, `not_at_fire`. `/piles/:id` shows who held what, so if a paper is missing, enter
that first.

## Late papers and amendments
Movements count by date, and within a day by id, whenever they're typed. A late, replaced or
withdrawn one rearranges those after it, and the costs of their piles are divided again in the same
change. If some movement would then lack its gear, nothing changes, and the 409 gives the kind and
date of the first: `not_held`, `not_in_warehouse` for a pump's issue, or `moved_again` for a `DELETE`.

An amendment makes several changes at once, and only its end result is checked. Each movement in
`record` has a `kind` (`issue`, `handover` or `return`) beside that route's fields, and with an `id`
it replaces that movement. The answer has the recorded `movements`. Removing a graded pile or
altering its quantity gets 409, `already_graded`.

A withdrawn or replaced movement's meter readings go with it, as if they had never been sent. A
replacement's are judged against the rest, and 409, `meter_backward`, gives the pump's hours and
day. If the rest disagree, the pump shows their highest hours and latest day, so no withdrawal is
refused for a meter. Services stay, and a correction sets aside every reading that was entered
before it.

A grade keeps the fires that it names. Any change of movements that would leave one of them having
held too little of the pile gets 409, `not_at_fire`, which says which pile. Withdraw its grade, make
the change, and grade it anew.

`/fires/:id/adjustments` lists each change to what a fire owes for a cost, oldest first, with
`cost_id`, `pile_id`, `kind`, `before`, `after`, `changed_by` and `changed_at`. A withdrawn grade is
listed, and a new one isn't.

Amending the first day of 2,000 movements and 500 graded piles usually takes 2 to 5 s. It took 24 s
when every pile had been through 1,500 handovers. Other writes may wait for it, for up to 15 s, and
one that needs longer may only get through when nobody else is writing.

Changes that rearrange later movements take turns, on all copies of the server, so officers who
catch up together take about as long as they would one after another. Entries in date order need no
turn. A change of movements has two minutes, with that wait, and other requests have 30 s. One that
gets 503 may have been saved, so send it again with the same `Idempotency-Key`. If it had no key,
look for it in `/movements` first.

## Routes
Anyone with a token can read all but the accounts, and an admin can do everything. A movement lists
its gear in `hose`, as `{item_id, quantity}`, and in `pumps`, as `{pump_id, meter_hours}`.

| Role | Route | Body |
|-|-|-|
| `admin` | `POST /accounts` | `name`, `role` |
| | `GET /accounts` | None. It lists each account's `id`, `name` and `role` |
| | `POST /accounts/:id/token` | None. The account's last token stops working. For account 1, change `ADMIN_TOKEN` instead |
| `supply_officer` | `POST /fires` | `code`, `name` |
| | `PUT /fires/:id/status` | `status`: `active` or `winding_down` |
| | `PUT` or `DELETE /fires/:id/needs/:item_id` | The `quantity` to hold in all, and for pumps the `pump_hours` that each will run |
| | `POST /issues` | `to_fire_id`, `on`, gear |
| | `POST /handovers` | `from_fire_id`, `to_fire_id`, `on`, gear |
| | `POST /returns` | `on`, and `loads`, each with `from_fire_id` and gear |
| | `DELETE /movements/:id` | None. It works if later movements can do without it, and it has no graded pile |
| | `POST /amendments` | `withdraw`, a list of ids, and `record`, a list of movements. Either may be left out |
| | `POST /pumps/:id/readings` | `meter_hours`, `on`, and optionally `at`, such as `2026-07-03T18:30:00-07:00` |
| `warehouse` | `POST /items` | `name`, `kind`: `hose` or `pump` |
| | `POST /pumps` | `item_id`, `serial`, `service_interval` in hours, `meter_hours`, and optionally `on` and `serviced_at`, the meter at its last service |
| | `POST /pumps/:id/services` | `meter_hours`, `on` |
| | `PUT /pumps/:id/meter` | `meter_hours`, `on`, `serviced_at`, and optionally `service_interval`, to correct a mistake or record a new meter |
| | `POST` or `DELETE /piles/:id/grade` | Any of `cleaning`, `repair` and `loss`, each with a `quantity` and its total `cost` in dollars, and optionally `at_fire_id` |

To put a grade right, withdraw it and grade the pile anew. That works after a pump has gone out
again, but a loss then gets 409, `moved_again`.

Proposals suppose that a pump has run nonstop since it was read. A reading with no `at` is taken to
be as old as its day is, which can cost the pump about two days of life. An `at` gets 400 if it has
no offset, is in the future, or is a moment when `on` was the date nowhere on Earth.

For a new meter, `serviced_at` is what it shows less the hours run since the last service, and so may
be negative. A correction's `service_interval` counts from its `serviced_at`, and from each later
service. If it's left out or null, the interval stays.

A service that's dated on or before the day of the pump's latest correction gets 409,
`before_correction`, since its number could be another meter's. So does a correction that's dated
before that day. Send a correction with what the present meter shows, and with that less the hours
run since the service as `serviced_at`. An old meter's numbers can't be recognized otherwise, so a
correction that gives them with that day or a later one is taken, and can hide a due pump.
Registering a pump with a negative `serviced_at` counts as a correction. Corrections that were saved
by a build that didn't yet refuse such services aren't known.

A movement's reading is ignored if it's dated on or before the day of the pump's latest correction.
So if a new meter ran on the day that it was fitted, send that reading by itself.

| To see | `GET` |
|-|-|
| Lists | `/fires`, `/items`, `/pumps`, `/movements`, `/piles`, `/piles?is_graded=false` |
| Where gear is | `/fires/:id/gear`, `/pumps/:id`, `/pumps/:id/whereabouts`, `/movements/:id` |
| A pile's chains, and its charges | `/piles/:id`, `/piles/:id/grade` |
| What's owed | `/fires/:id/statement`, `/fires/:id/charges`, `/fires/:id/adjustments`, `/totals` |
| Proposed handovers, and the pumps left out | `/proposals`, `/fires/:id/needs` |

Lists and charges come 100 at a time, so pass a page's `next` as `?after=`. A body may have 64 KiB.
Send an `Idempotency-Key` header to make a retry safe. List each kind of hose once in a movement:
each line of an issue is followed by itself, and moving tens of thousands of those can run out of
time, with 503.

## What's proved, and what's tested
The rules are in NOTES.md.

**Proved**, of the functions that decide, for every call that returns. The proofs take the chains,
meters and needs as they're handed over. Working those out, calling the functions and saving their
answers is only tested, apart from what the database checks.

Costs (src/grading.stet, src/sharing.stet and src/adjustments.stet):
- A cost's charges add up to it exactly, none is negative, and none goes to a fire outside the
  pile's chains.
- For a loss, no fire pays more than its pieces of that pile were worth, at the loss's price for a
  piece and rounded up to a cent.
- A cost that names a fire has one charge, to that fire. That fire is refused just when it held none
  of the pile, or for a loss, fewer pieces than were lost.
- If a cost names no fire, each fire in the chains gets one charge. For cleaning or a repair, that's
  less than a cent from its exact share by quantity times days.
- A loss that names no fire goes by days too, but no chain loses more pieces than it had, and the
  other chains share the rest by their days. That's to within a cent, plus two trillionths of a lost
  piece's price for each chain.
- A stay's days are those from arriving to leaving, or one if it left the same day.
- When a cost's old and new charges are compared, each fire whose amount differs gets one
  adjustment, with both amounts, and no other fire gets any.

Movements (src/picking.stet, src/piles.stet and src/replay.stet):
- A handover or a return takes just the quantity that it lists, and only from gear that reached the
  fire by an earlier movement. It's found short only if there's too little of that. It empties one
  *lot*, or gear that arrived together, before it begins the next.
- A change to a return is refused as `already_graded` just when it would remove a graded pile or
  alter its quantity.
- A pump that's known to be at a fire, or lost, can't be issued.

Meters and dates (src/meter.stet, src/pumps.stet and src/main.stet). These say what a change may
save. That a good reading or service does get saved is only tested.
- A pump is due one interval after its last service. A reading never moves that point, and a service
  moves it only if its hours are higher than the last service's.
- A correction sets the meter, its day and the last service to just what was sent, and the interval
  too if one was sent. Otherwise that stays.
- No service or movement's reading is taken if it's dated on or before the pump's latest correction,
  and no correction if it's dated before that.
- A pump keeps the latest `at` of the readings that weren't lower than its meter, until a correction
  forgets it.
- When readings are withdrawn, a pump shows the highest hours and the latest day of the rest, and has
  no `at` but one of theirs. Its last service and its interval stay. Keeping and finding the rest,
  and which `at` counts, is only tested.
- No movement, new pump, reading, service or correction is dated on a day that hasn't begun
  anywhere. No reading's `at` is in the future, or is a moment when its day was the date nowhere.

Proposals (src/matching.stet):
- A pump that's due by its saved meter is never proposed, and no pump is proposed twice.
- A proposed pump is of the model asked for, and can finish the job even if it has run nonstop since
  it was read. That counts from when the reading's day began at the date line, or from its `at` if
  that's later.
- No fire is asked for more hose than it has.

All of this goes by the books. They suppose that the hose that reached a fire first left first,
whatever its tags say. And a pump that's really due can be proposed if its saved meter is wrong, as
when a mistyped reading hasn't been withdrawn, or a correction gives an old meter's numbers. Correct
it with what its present meter shows.

**Checked by the database** at each commit (src/database.stet):
- No meter reading outlasts its movement, unless it's from before readings were kept.
- Account 1 has no token but `ADMIN_TOKEN`.
- No new serial of a model, fire's code or item's name matches a saved one, ignoring the case of A
  to Z and the blanks at either end.
- Each cost equals its charges, and a pile has at most one cost of each kind.
- A cost keeps its kind, quantity, amount and any fire that it names, and no other fire is charged
  for one that names a fire. A graded pile stays, with its quantity.
- A saved charge's amount only changes or goes with an adjustment that shows it, and no adjustment
  is altered or removed.
- Gear that reached a place is still there or has moved on, a pile equals its lots, and no pump is
  at two fires or has more life than its interval.
- A new lot comes from a fire or the warehouse, has its source's item and pump, and is no earlier
  than its source. After that, only how much of it is still there can change.
- A cost that's new or divided again is charged only to fires in its pile's chains, and a loss to
  none for more than it held, give or take a cent for each chain. The database traces those chains
  itself, and does so again whenever they or the amounts charged change.
- A new loss isn't of a pump that has been issued since that return, and no issue comes next after a
  loss.

The last three aren't checked of rows that were saved before those rules were added.

**Only tested:**
- That movements are played in their order, and a change plays again all that it affects. So too
  that the earliest hose leaves first, that a pile's chains and a pump's whereabouts are right, and
  that the order of typing doesn't matter.
- That a grade and a new pump are saved as they were sent, and that statements show what was saved.
- That proposals take only from fires that are winding down, and place as much as they can, in the
  right order, and no more than a fire lacks.
- Blank labels, roles, upgrading, races, taking turns, retries and crashes.

src/season.tests compares the server with a plain model over random seasons, with late papers,
amendments, meters and named fires. src/typing.tests types a season in two orders, and expects the
same charges to the cent. src/life.tests enters a pump's true readings, services and corrections
late and out of order, withdraws its movements, and expects that it's never sure of more life than
it really has. test/season.py runs the built server on the largest requests, and test/amendment.py
amends the first day of a whole season. test/catch_up.py has six officers enter late papers at once,
and expects the charges and about the time that they take one by one. slow/catch_up.sh does that
with papers up to four months late.
