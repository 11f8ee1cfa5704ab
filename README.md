# Hose From Fire to Fire

Wildfire crews often pass hose and pumps straight to the next fire, so the warehouse's records blame
the first fire for everything. This HTTP service follows that gear from fire to fire, and shares its
cleaning, repair and loss costs among the fires that really used it. It also proposes direct
handovers from fires that are winding down, and leaves out any pump that's due for service. It keeps
its data in Postgres.

Supply officers record each *movement* of gear. An *issue* goes from the warehouse to a fire, a
*handover* goes from one fire to another, and a *return* brings gear back from one or more fires. A
movement's *paper* is what the crew wrote down about it: the day, the fires and the gear. Papers may
be typed in late, and in any order.

A return is sorted into *piles*, one for each kind of hose and one for each pump. Warehouse staff
*grade* each pile by saying what its cleaning, repair and loss cost. The service divides each cost
into *charges*, one for each fire that used the gear.

## Running it
You need Postgres 14 or later, and the server creates its own tables there. Set `DATABASE_URL`, or
leave it out to get a development database. `HOST` and `PORT` default to 127.0.0.1 and 8080.
`ADMIN_TOKEN` is the token of the first account, which is an admin.

    stet build
    export ADMIN_TOKEN=$(openssl rand -hex 16)
    kit/bin/with-database tmp/main &
    until curl -s -o /dev/null 127.0.0.1:8080/healthz; do sleep 1; done

The example below starts on an empty database. First the admin makes an account for a supply officer
and one for the warehouse, and gets a token for each.

    api() { curl -s -w '\n' -H "Authorization: Bearer $1" "127.0.0.1:8080$2" "${@:3}"; }
    api $ADMIN_TOKEN /accounts --json '{"name": "Olga", "role": "supply_officer"}'
    api $ADMIN_TOKEN /accounts --json '{"name": "Walt", "role": "warehouse"}'
    olga=$(api $ADMIN_TOKEN /accounts/2/token -X POST | cut -d '"' -f 4)
    walt=$(api $ADMIN_TOKEN /accounts/3/token -X POST | cut -d '"' -f 4)

Walt adds two *items*, a kind of hose and a model of pump. He registers one pump, whose hour meter
shows 0, and which needs a service after every 100 hours of running. Olga adds two fires.

    api $walt /items --json '{"name": "Hose, 1.5 inch", "kind": "hose"}'
    api $walt /items --json '{"name": "Mark 3", "kind": "pump"}'
    api $walt /pumps --json '{"item_id": 2, "serial": "P-1", "service_interval": 100, "meter_hours": 0, "on": "2026-06-01"}'
    api $olga /fires --json '{"code": "OR-26-001", "name": "Alder"}'
    api $olga /fires --json '{"code": "OR-26-002", "name": "Birch"}'

Alder has 40 lengths of hose for two days, and hands them to Birch, which returns them eight days
later. So Alder pays a fifth of what the pile cost.

    api $olga /issues --json '{"to_fire_id": 1, "on": "2026-07-01", "hose": [{"item_id": 1, "quantity": 40}], "pumps": [{"pump_id": 1, "meter_hours": 0}]}'
    api $olga /handovers --json '{"from_fire_id": 1, "to_fire_id": 2, "on": "2026-07-03", "hose": [{"item_id": 1, "quantity": 40}]}'
    api $olga /returns --json '{"on": "2026-07-11", "loads": [{"from_fire_id": 2, "hose": [{"item_id": 1, "quantity": 40}]}]}'
    api $walt /piles/1/grade --json '{"cleaning": {"quantity": 37, "cost": 185.00}, "loss": {"quantity": 3, "cost": 450.00}}'
    api $olga /fires/1/statement    # {"cleaning":37.00,"repair":0.00,"loss":90.00,"total":127.00}

If tags on the hose show that the three lost lengths burned at Birch, Walt grades the pile anew and
names that fire.

    api $walt /piles/1/grade -X DELETE
    api $walt /piles/1/grade --json '{"cleaning": {"quantity": 37, "cost": 185.00}, "loss": {"quantity": 3, "cost": 450.00, "at_fire_id": 2}}'
    api $olga /fires/1/statement    # {"cleaning":37.00,"repair":0.00,"loss":0.00,"total":37.00}

Alder still has the pump. Once Alder is winding down, Birch needs a pump for 8 hours, and the meter
has been read today, the service proposes a handover.

    api $olga /fires/1/status -X PUT --json '{"status": "winding_down"}'
    api $olga /fires/2/needs/2 -X PUT --json '{"quantity": 1, "pump_hours": 8}'
    api $olga /pumps/1/readings --json '{"meter_hours": 30, "on": "'$(date +%F)'"}'
    api $olga /proposals    # "pumps":[{"from_fire_id":1,"to_fire_id":2,"pump_id":1, and its hours left

The server keeps running until you stop it with `kill $!`.

## How costs are shared
Lengths of hose can't be told apart, so the service supposes that the hose that reached a fire first
leaves it first. A pile is then made of *chains*, each of which is gear that traveled together
through the same fires. `/piles/:id` shows them.

A grade has up to three *findings*, which are its cleaning, repair and loss, each with a quantity
and a cost. A cost is divided by quantity times days at each fire. Those days run from when the gear
arrived to when it left, and are at least one. For a loss, no chain bears more than its own gear was
worth, and the pile's other chains share the rest.

A finding may name the fire where the damage was done, in `at_fire_id`. That fire then gets the
cost's one charge, and the cost and the charge show the id. A null names no fire, and an id that's
no fire's gets 404, `no_such_fire`. The fire has to have held at least one piece of the pile, and
for a loss as many as were lost. Otherwise the grade gets 409, `not_at_fire`, so if a paper is
missing, enter that first.

If gear is lost in the field, enter it in a return of its own, dated the day of the loss, and grade
that as a loss.

## Pumps and proposals
A *reading* is what a pump's meter showed on some day, and each movement of a pump has one. A pump
is *due* once it has run for its service interval since its last service. Its *life* is the running
hours that are left until then.

A fire's *need* is how much of an item it wants to hold in all, and for pumps how many hours each
will run. `/proposals` meets the needs of active fires with gear from those that are winding down,
and lists the pumps that it left out. It only proposes a pump that's sure to finish the job, even if
it has run nonstop since it was read. Those unread hours are rounded up.

A reading that's sent by itself may give its time, in `at`. One with no time is taken to be as old
as its day is, which can cost the pump about two days of life. An `at` gets 400 if it has no offset,
is in the future, or is a moment when `on` was the date nowhere on Earth.

A *correction* sets a meter anew, after a slip or when a new meter is fitted, and sets aside every
reading that was entered before it. Its `serviced_at` is what the meter showed at the last service.
For a new meter, that's what it shows less the hours run since then, and so may be negative. A
correction's `service_interval` counts from its `serviced_at`, and from each later service. If it's
left out or null, the interval stays.

Registering a pump with a negative `serviced_at` counts as a correction. No other registration does,
so if a pump was given a used meter before it was registered, send a correction too.

A number from the day of a pump's latest correction, or from before it, could be another meter's:
- A movement's reading with such a date is ignored. So if a new meter ran on the day that it was
  fitted, send that reading by itself, and it's taken as the new meter's.
- A service with such a date gets 409, `before_correction`, and so does a correction that's dated
  before that day. Send a correction with what the present meter shows, and with that less the hours
  run since the service as `serviced_at`.

## Late papers and mistakes
Movements count by date, and within a day by id, whenever they're typed. A late, replaced or
withdrawn one rearranges those after it. In the same change, the costs of their piles are divided
again, and each pile keeps its id and its grade. If some movement would then lack its gear, nothing
changes, and the 409 gives the kind and date of the first. Its code is `not_held`, or
`not_in_warehouse` for a pump's issue, or `moved_again` for a `DELETE`.

An *amendment* withdraws, replaces and records several movements at once, and only its end result is
checked. Each movement in its `record` has a `kind` (`issue`, `handover` or `return`) beside that
route's fields, and with an `id` it replaces that movement. The answer has the recorded `movements`.
This one says that the example's handover was really on July 6:

    api $olga /amendments --json '{"record": [{"kind": "handover", "id": 2, "from_fire_id": 1, "to_fire_id": 2, "on": "2026-07-06", "hose": [{"item_id": 1, "quantity": 40}]}]}'
    api $olga /fires/1/statement    # {"cleaning":92.50,"repair":0.00,"loss":0.00,"total":92.50}

A change of movements that would remove a graded pile, or alter its quantity, gets 409,
`already_graded`. One that would leave a named fire having held too little of a pile gets 409,
`not_at_fire`, which says which pile. In either case, withdraw the grade, make the change, and grade
the pile anew. A pump's pile can be graded anew even after the pump has gone out again, but a loss
then gets 409, `moved_again`.

A withdrawn or replaced movement's readings go with it, as if they had never been sent, but services
stay. A replacement's readings are judged against the rest, and if the meter would run backward, the
409, `meter_backward`, gives the pump's hours and day. If the rest disagree, the pump shows their
highest hours and latest day, so no withdrawal is refused for a meter.

An *adjustment* records a change to what a fire owes for a cost. `/fires/:id/adjustments` lists
them, oldest first, with `cost_id`, `pile_id`, `kind`, `before`, `after`, `changed_by` and
`changed_at`. A withdrawn grade is listed, and a new one isn't.

## Routes
Anyone with a token can read all but the accounts, and an admin can do everything. `on` is a date. A
movement lists its gear in `hose`, as `{item_id, quantity}`, and in `pumps`, as
`{pump_id, meter_hours}`.

| Role | Route | Body |
|-|-|-|
| `admin` | `POST /accounts` | `name`, `role` |
| | `GET /accounts` | None. It lists each account's `id`, `name` and `role` |
| | `POST /accounts/:id/token` | None. The account's last token stops working. For account 1, change `ADMIN_TOKEN` instead |
| `supply_officer` | `POST /fires` | `code`, `name` |
| | `PUT /fires/:id/status` | `status`: `active` or `winding_down` |
| | `PUT` or `DELETE /fires/:id/needs/:item_id` | The `quantity` to hold in all, and for pumps the `pump_hours` that each will run |
| | `POST /issues` | `to_fire_id`, `on`, gear |
| | `POST /handovers` | `from_fire_id`, `to_fire_id`, `on`, gear |
| | `POST /returns` | `on`, and `loads`, each with `from_fire_id` and gear |
| | `DELETE /movements/:id` | None. It works if later movements can do without it, and it has no graded pile |
| | `POST /amendments` | `withdraw`, a list of ids, and `record`, a list of movements. Either may be left out |
| | `POST /pumps/:id/readings` | `meter_hours`, `on`, and optionally `at`, such as `2026-07-03T18:30:00-07:00` |
| `warehouse` | `POST /items` | `name`, `kind`: `hose` or `pump` |
| | `POST /pumps` | `item_id`, `serial`, `service_interval` in hours, `meter_hours`, and optionally `on` and `serviced_at`, the meter at its last service |
| | `POST /pumps/:id/services` | `meter_hours`, `on` |
| | `PUT /pumps/:id/meter` | `meter_hours`, `on`, `serviced_at`, and optionally `service_interval`, to correct a mistake or record a new meter |
| | `POST` or `DELETE /piles/:id/grade` | Any of `cleaning`, `repair` and `loss`, each with a `quantity` and its total `cost` in dollars, and optionally `at_fire_id` |

| To see | `GET` |
|-|-|
| Lists | `/fires`, `/items`, `/pumps`, `/movements`, `/piles`, `/piles?is_graded=false` |
| Where gear is | `/fires/:id/gear`, `/pumps/:id`, `/pumps/:id/whereabouts`, `/movements/:id` |
| A pile's chains, and its charges | `/piles/:id`, `/piles/:id/grade` |
| What's owed | `/fires/:id/statement`, `/fires/:id/charges`, `/fires/:id/adjustments`, `/totals` |
| Proposed handovers, and the pumps left out | `/proposals`, `/fires/:id/needs` |

Fires, items, pumps, movements, piles, accounts, charges and adjustments are listed in pages of 100
`items`. For a shorter page, pass a `limit` from 1 to 100, as in `/movements?limit=20`. For the page
after it, pass its `next` as `after`. The last page has no `next`. Movements are listed with the
highest id first.

A date has to be in 2000 or later, and to have begun somewhere on Earth. A body may have 64 KiB.

Send an `Idempotency-Key` header to make a retry safe. A change of movements has two minutes, and
other requests have 30 s. One that gets 503 may have been saved, so send it again with the same key.
If a movement had no key, look for it in `/movements` first.

## Limits
- A handover that's typed after a return of the same day can't be put before it, except by entering
  the return anew.
- A mistyped year since 2000 is billed without warning.
- A wrong id in an amendment overwrites that movement, and its old lines aren't kept.
- An old meter's numbers can only be recognized by their date. A correction that gives them with the
  latest correction's day, or a later one, is taken, and can hide a due pump.
- Changes that rearrange later movements take turns, on all copies of the server, and the wait
  counts toward their two minutes. So a small late paper can wait behind a large amendment of other
  gear. Officers who catch up together take about as long as they would one after another, and
  papers that are typed in date order need no turn.
- Amending the first day of 2,000 movements and 500 graded piles usually takes 2 to 5 s. It took 24
  s when every pile had been through 1,500 handovers. Other writes may wait for it, for up to 15 s,
  and one that needs longer may only get through when nobody else is writing.
- Each line of an issue is followed by itself, and moving tens of thousands of those can run out of
  time, with 503. So list each kind of hose once in a movement.

## What's proved, and what's tested
NOTES.md lists the rules that must always hold. `stet prove --thorough` checks the proofs, and
`stet test --thorough --scripts` runs the tests.

### Proved
These are proved of the functions that decide, for every call that returns. The proofs take the
chains, meters and needs as those functions are given them. Working those out, calling the functions
and saving their answers is only tested, apart from what the database checks.

Costs (src/grading.stet, src/sharing.stet and src/adjustments.stet):
- A cost's charges add up to it exactly, none is negative, and none goes to a fire outside the
  pile's chains.
- For a loss, no fire pays more than its pieces of that pile were worth, at the loss's price for a
  piece and rounded up to a cent.
- A cost that names a fire has one charge, to that fire. That fire is refused just when it held none
  of the pile, or for a loss, fewer pieces than were lost.
- If a cost names no fire, each fire in the chains gets one charge. For cleaning or a repair, that's
  less than a cent from its exact share by quantity times days.
- A loss that names no fire goes by days too, but no chain loses more pieces than it had, and the
  other chains share the rest by their days. That's to within a cent, plus two trillionths of a lost
  piece's price for each chain.
- Gear's days at a fire are those from arriving to leaving, or one if it left the same day.
- When a cost's old and new charges are compared, each fire whose amount differs gets one
  adjustment, with both amounts, and no other fire gets any.

Movements (src/picking.stet, src/piles.stet and src/replay.stet):
- A handover or a return takes just the quantity that it lists, and only from gear that reached the
  fire by an earlier movement. It's found short only if there's too little of that. It empties one
  *lot*, or gear that arrived together, before it begins the next.
- A change to a return is refused as `already_graded` just when it would remove a graded pile or
  alter its quantity.
- A pump that's known to be at a fire, or lost, can't be issued.

Meters and dates (src/meter.stet, src/pumps.stet and src/main.stet). These say what a change may
save. That a good reading or service does get saved is only tested.
- A pump is due one interval after its last service. A reading never moves that point, and a service
  moves it only if its hours are higher than the last service's.
- A correction sets the meter, its day and the last service to just what was sent, and the interval
  too if one was sent. Otherwise that stays.
- No service or movement's reading is taken if it's dated on or before the pump's latest correction,
  and no correction if it's dated before that.
- A pump keeps the latest `at` of the readings that weren't lower than its meter, until a correction
  forgets it.
- When readings are withdrawn, a pump shows the highest hours and the latest day of the rest, and
  has no `at` but one of theirs. Its last service and its interval stay. Keeping and finding the
  rest, and which `at` counts, is only tested.
- No movement, new pump, reading, service or correction is dated on a day that hasn't begun
  anywhere. No reading's `at` is in the future, or is a moment when its day was the date nowhere.

Proposals (src/matching.stet):
- A pump that's due by its saved meter is never proposed, and no pump is proposed twice.
- A proposed pump is of the model asked for, and can finish the job even if it has run nonstop since
  it was read. That counts from when the reading's day began at the date line, or from its `at` if
  that's later.
- No fire is asked for more hose than it has.

All of this goes by what was entered. It supposes that the earliest hose left a fire first,
whatever its tags say. And a pump that's really due can be proposed if its saved meter is wrong, as
when a mistyped reading hasn't been withdrawn, or a correction gives an old meter's numbers. Correct
it with what its present meter shows.

### Checked by the database
Postgres refuses to save a change that breaks one of these rules. DATABASE.md has their names.
- No meter reading outlasts its movement, unless it's from before readings were kept.
- Account 1 has no token but `ADMIN_TOKEN`.
- No new serial of a model, fire's code or item's name matches a saved one, ignoring the case of A
  to Z and the blanks at either end.
- Each cost equals its charges, and a pile has at most one cost of each kind.
- A cost keeps its kind, quantity, amount and any fire that it names, and no other fire is charged
  for one that names a fire. A graded pile stays, with its quantity.
- A saved charge's amount only changes or goes with an adjustment that shows it, and no adjustment
  is altered or removed.
- Gear that reached a place is still there or has moved on, a pile equals its lots, and no pump is
  at two fires or has more life than its interval.
- A new lot comes from the warehouse, or from a lot at a fire that has the same item and pump and is
  no later. After that, only how much of it is still there can change.
- A cost that's new or divided again is charged only to fires in its pile's chains, and a loss to
  none for more than it held, give or take a cent for each chain. The database traces those chains
  itself, and does so again whenever they or the amounts charged change.
- A new loss isn't of a pump that has been issued since that return, and no issue comes next after a
  loss.

The last three aren't checked of rows that were saved before those rules were added.

### Only tested
- Movements are played in their order, and a change plays again all that it affects. The earliest
  hose leaves first, a pile's chains and a pump's whereabouts are right, and the order of typing
  doesn't matter.
- A grade and a new pump are saved as they were sent, and statements show what was saved.
- Proposals take only from fires that are winding down. They place as much as they can, in the right
  order, and no more than a fire lacks.
- Blank labels, roles, paging, upgrading, races, taking turns, retries and crashes are only tested
  too.

Most tests are in src/, beside the code that they're about, and share the helpers in
src/scene.tests. These go further:
- src/season.tests plays random seasons, with late papers, amendments, meters and named fires, and
  compares the server with the plain model in src/season/model.tests.
- src/typing.tests types a season in two orders, and expects the same charges to the cent.
- src/life.tests enters a pump's true readings, services and corrections late and out of order,
  withdraws its movements, and expects that it's never sure of more life than it really has.
- test/season.py runs the built server on the largest requests, and test/amendment.py amends the
  first day of a whole season.
- test/catch_up.py has six officers enter late papers at once, and expects the charges and about the
  time that they take one by one. slow/catch_up.sh does that with papers up to four months late, and
  has to be run by hand.

## Running it in production
Any number of copies of the server can share one database. DATABASE.md describes its tables.

Run `alter role app set enable_seqscan = off` with your role's name, and the same for `jit`.
Otherwise, after the tables have grown quickly, Postgres may read every lot for a small grade until
it next analyzes them, and other writes then conflict with that.

### Upgrading from an older build
Stop the older copies first. They would take meter readings that this build loses at the next
withdrawal, and still older ones can't rearrange piles as it does. Once it has run, they won't start
again.

Older builds kept only a pump's latest reading. What they took stays, even if its movement is later
withdrawn or replaced. If one of those readings was mistyped, send a correction. A correction's day
isn't known if it was saved by a build that didn't yet refuse services with `before_correction`.

Upgrading changes no charge, so late papers that a build from before amendments took stay out of
order until the next movement of any gear is recorded, replaced or withdrawn. That change puts all
of them in order, and lists each charge that it alters as an adjustment by its own account. It took
8 s on 7,600 older movements. Make it before any grade names a fire, since a name that only fits the
older order has every change of movements refused until that grade is withdrawn. To choose the
moment, use an amendment to replace any hose-only movement with itself, before anything else is
entered. Take its fields from `GET /movements/:id`.
