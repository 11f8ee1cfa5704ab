# The database today
This is what the steps in src/database.stet add up to. README.md explains the terms. When you add a
step, bring this page up to date: a test compares its tables, columns and rules with a real
database.

A `movement` and its `line`s are what a paper says. The `lot`s are worked out from those, and a
return's lots are in `pile`s. Grading a pile gives it `cost`s, which are divided into `charge`s.

## Tables
| Table | Columns | A row is |
|-|-|-|
| `account` | id, name, role, token_hash | Someone who may call. Account 1 has no stored token |
| `fire` | id, code, name, status, is_twin | An incident, with a code of its own |
| `item` | id, name, kind, is_twin | A kind of hose or a model of pump, with a name of its own |
| `need` | fire_id, item_id, quantity, pump_hours | How much of an item a fire wants to hold |
| `pump` | id, item_id, serial, service_interval, meter_hours, read_on, service_due_at, corrected_on, is_twin, read_at | A pump and what its meter shows. Its serial is its own within its model, and it has no more life than its interval |
| `reading` | pump_id, id, movement_id, meter_hours, read_on, read_at | A reading that a meter has taken, from its registration or latest correction on |
| `movement` | id, kind, moved_on, recorded_by | An issue, a handover or a return |
| `line` | movement_id, number, moved_on, item_id, pump_id, quantity, from_fire_id, to_fire_id, pile_id | Gear that a movement lists. It goes either to a fire or to a pile |
| `lot` | id, movement_id, source_id, fire_id, item_id, pump_id, arrived_on, quantity, held, pile_id | Gear that reached either a fire or a pile together. Its source is the lot that it was taken from, and `held` is how much is still there. No pump is held at two fires |
| `pile` | id, movement_id, item_id, pump_id, quantity, graded_by | One kind of hose, or one pump, in a return |
| `cost` | id, pile_id, kind, quantity, amount, last_lot_id, last_adjustment_id, at_fire_id | A grade's finding, with at most one of each kind for a pile. The two `last_` columns are set when it's divided again |
| `charge` | cost_id, fire_id, amount | A fire's share of a cost |
| `adjustment` | id, fire_id, cost_id, pile_id, kind, before, after, changed_by, changed_at | A change to a charge. It outlasts its cost and its pile |
| `disorder` | fire_id, item_id, since | Hose that an older build left out of order. The first change of movements empties this table |

`is_twin` marks a label that matched an earlier one before case and blanks were ignored, so that the
unique index leaves it out. The server's library keeps `acted_once`, for `Idempotency-Key`, and the
tables whose names begin with `st_`.

## Rules
These are triggers, and each has a step of the same name. The steps also add four that they later
drop, which aren't listed.

| Rule | Checked for | What has to hold |
|-|-|-|
| `gear_is_conserved` | Every lot | Its quantity is what it holds, plus what was taken from it |
| `lot_follows_source` | A new lot | Any source is an earlier lot of the same gear, at a fire |
| `lost_pump_stays_in` | A new lot | No issue of a pump comes next after its loss |
| `only_held_changes` | A changed lot | Only `held` differs |
| `new_chains_are_charged` | A removed lot | Its pile's costs have been divided again |
| `pile_equals_its_lots` | Every pile | Its lots have its movement, its gear and its quantity |
| `graded_pile_keeps_its_quantity` | A changed pile | If it was graded, its quantity is the same |
| `graded_pile_stays` | A removed pile | It had no grade |
| `charges_equal_cost` | Every cost | Its charges add up to it |
| `charged_fires_held_gear` | A new cost | Only fires in its pile's chains pay, and none for more of a loss than it held |
| `lost_pump_was_not_reissued` | A new cost | It's no loss of a pump that has gone out again |
| `recharged_fires_held_gear` | A changed cost | The same as `charged_fires_held_gear` |
| `cost_keeps_its_finding` | A changed cost | Its pile, kind, quantity and amount are the same |
| `cost_keeps_its_fire` | A changed cost | It names the same fire, or still none |
| `named_fire_pays_alone` | A new charge | If its cost names a fire, it's to that fire |
| `added_charge_is_shown` | A new charge | If its cost has been adjusted, an adjustment shows any amount |
| `changed_charge_is_shown` | A changed charge | It keeps its cost and fire, and an adjustment shows any new amount |
| `removed_charge_is_shown` | A removed charge | It was for nothing, or an adjustment shows that it went |
| `adjusted_cost_is_traced` | A new adjustment | Its cost has gone, or has been changed and so checked again |
| `adjustment_is_final` | A changed adjustment | This never happens |
| `adjustment_stays` | A removed adjustment | This never happens |
