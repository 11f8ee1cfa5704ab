// No route should be able to break these rules, so the tests send statements of their own.
import keys
import sql
import server/scenarios
import server/test_db
import ./scene {
  add_account, add_fire, add_item, add_pump, admin, enter, enter_grade, gear_return, handover, hose,
  issue, mixed_return, pump, test_keys, with_server,
}

with scenarios
with Keys, keys.KeyChecks = test_keys()

const overview: Str = embed "../DATABASE.md"

// The first `width` cells of each row in one of the overview's sections, sorted by name.
fn listed_under(heading: Str, width: Size) -> List<List<Text?>> {
  section = overview.split_text("\n## ").first_where(part => part.starts_with(heading))
    else panic("it has that section")
  rows = section.lines().filter(line => line.starts_with("| `")).map(line => line.replace("`", ""))
  rows.sorted().map(row => row.split('|').list()[1..1 + width].map(cell => some(copy cell.trim())))
}

test "DATABASE.md lists just the tables, columns and rules that there are today" {
  with_server(() => {
    tables = test_db.rows("""
      select table_name::text, string_agg(column_name::text, ', ' order by ordinal_position)
      from information_schema.columns
      where table_schema = current_schema() and table_name !~ '^(st_|acted_once$)'
      group by table_name order by table_name
      """)
    expect tables == listed_under("Tables", width: 2)

    rules = test_db.rows(
      "select substr(proname, 9) from pg_proc where proname ~ '^st_rule_' order by proname"
    )
    expect rules == listed_under("Rules", width: 1)
  })
}

// Returns "saved", the rule that was broken, or for a constraint the library's own words.
fn outcome(statements: [sql.Statement]) -> Text {
  with db.Pool = db.new_pool(), db.Db = test_db.of_scene() {
    db.transaction(tx => {
      for statement in statements { tx.execute(statement) }
    }) catch e {
      return "{e.reason}".trim_prefix("it broke the rule ")
    }
  }

  "saved"
}

// Lot 1 is ten lengths at fire 1 from February 5, and lot 2 is pump 1. Four of the lengths come
// back as lot 3, in pile 1.
fn stock_a_fire() {
  (alder, _) = (add_fire("Alder"), add_fire("Birch"))
  (item, model) = (add_item("Hose", "hose"), add_item("Mark 3", "pump"))
  (sent, _) = (add_pump(model, "P-1"), add_pump(model, "P-2"))
  enter([
    issue(alder, "2027-02-05", "{hose(item, 10)},{pump(sent, 0)}"),
    gear_return(alder, "2027-02-06", hose(item, 4)),
  ])
}

// Moves one piece to fire 2, and keeps the quantities right.
fn move_one(source_id: Int, item_id: Int, pump_id: Int?, day: Int) -> Text {
  outcome([
    "update lot set held = held - 1 where id = {source_id}",
    """
      insert into lot (movement_id, source_id, fire_id, item_id, pump_id, arrived_on, quantity, held)
      values (1, {source_id}, 2, {item_id}, {pump_id}, make_date(2027, 2, {day}::int), 1, 1)
      """,
  ])
}

test "a lot has its source's item and pump, is no earlier than it, and comes from a fire" {
  with_server(() => {
    stock_a_fire()
    expect move_one(1, 2, none, 5) == "lot_follows_source"
    expect move_one(1, 1, 2, 5) == "lot_follows_source"
    expect move_one(2, 2, 2, 5) == "lot_follows_source"
    expect move_one(2, 2, none, 5) == "lot_follows_source"
    expect move_one(1, 1, none, 4) == "lot_follows_source"
    expect move_one(3, 1, none, 9) == "lot_follows_source"
    expect move_one(1, 1, none, 5) == "saved" and move_one(2, 2, 1, 5) == "saved"
  })
}

test "a lot's place, day and source can't be rewritten" {
  with_server(() => {
    stock_a_fire()
    expect outcome(["update lot set fire_id = 2 where id = 1"]) == "only_held_changes"
    expect outcome(["update lot set arrived_on = '2027-02-09' where id = 1"]) == "only_held_changes"
    expect outcome(["update lot set item_id = 2 where id = 1"]) == "only_held_changes"
    expect outcome(["update lot set pump_id = 2 where id = 2"]) == "only_held_changes"
    expect outcome([
      "update lot set source_id = null where id = 3",
      "update lot set held = 10 where id = 1",
    ]) == "only_held_changes"
  })
}

test "a pile is just what its lots are" {
  with_server(() => {
    stock_a_fire()
    expect outcome(["update pile set quantity = 5"]) == "pile_equals_its_lots"
    expect outcome(["update pile set item_id = 2"]) == "pile_equals_its_lots"
    expect outcome(["update pile set pump_id = 2"]) == "pile_equals_its_lots"
    expect outcome(["update pile set movement_id = 1"]) == "pile_equals_its_lots"
    expect outcome(["delete from lot where id = 3", "update lot set held = 10 where id = 1"])
      == "pile_equals_its_lots"
  })
}

test "a reading can't be of a movement that has gone" {
  with_server(() => {
    stock_a_fire()
    expect outcome(["update reading set movement_id = 2 where movement_id = 1"]) == "saved"
    expect outcome(["update reading set movement_id = 3 where movement_id = 2"]) != "saved"
  })
}

test "no pump is at two fires, or has more life than its interval" {
  with_server(() => {
    stock_a_fire()
    expect outcome([
      """
        insert into lot (movement_id, fire_id, item_id, pump_id, arrived_on, quantity, held)
        values (1, 2, 2, 1, '2027-02-05', 1, 1)
        """,
    ]) == "it already exists"
    expect outcome(["update pump set service_due_at = 501"]) == "a value is invalid"
  })
}

// Pile 1 has two lengths that were at fire 1 twice and at fire 2, and one that was at fire 3. Fire
// 4 had hose from the same issue, but none of that is in the pile.
fn return_mixed_pile() {
  for name in ["Alder", "Birch", "Cedar", "Dogwood"] { _ = add_fire(name) }
  item = add_item("Hose", "hose")
  enter([
    issue(1, "2027-02-01", hose(item, 9)),
    handover(1, 4, "2027-02-02", hose(item, 7)),
    issue(3, "2027-02-01", hose(item, 1)),
    handover(1, 2, "2027-02-02", hose(item, 2)),
    handover(2, 1, "2027-02-03", hose(item, 2)),
    mixed_return("2027-02-04", [(1, hose(item, 2)), (3, hose(item, 1))]),
  ])
}

// Saves a cost of $1.00 for pile 1, with each fire's charge in cents.
fn save_cost(kind: Str, quantity: Int, charges: [(Int, Int)], at_fire_id: Int? = none) -> Text {
  (fire_ids, cents) = (charges.map(charge => charge.0), charges.map(charge => charge.1))
  outcome([
    "update pile set graded_by = 1",
    """
      insert into cost (id, pile_id, kind, quantity, amount, at_fire_id)
      values (1, 1, {kind}, {quantity}, 1, {at_fire_id})
      """,
    """
      insert into charge (cost_id, fire_id, amount)
      select 1, unnest({fire_ids}::bigint[]), unnest({cents}::bigint[]) / 100.0
      """,
  ])
}

test "only a fire in a pile's chains is charged for it, and the charges equal the cost" {
  with_server(() => {
    return_mixed_pile()
    kind = each("cleaning", "repair", "loss")
    expect save_cost(kind, 1, [(1, 99), (4, 1)]) == "charged_fires_held_gear"
    expect save_cost(kind, 1, [(1, 99)]) == "charges_equal_cost"
    expect save_cost(kind, 1, [(1, 1), (2, 1), (3, 98)]) == "saved"
  })
}

test "no fire is charged for more of a loss than it held" {
  with_server(() => {
    return_mixed_pile()
    expect save_cost("loss", 3, [(1, 65), (3, 35)]) == "charged_fires_held_gear"
    expect save_cost("loss", 3, [(1, 68), (3, 32)]) == "charged_fires_held_gear"
    expect save_cost("loss", 3, [(1, 66), (3, 34)]) == "saved"
    expect admin().delete("/piles/1/grade").status() == 204
    expect save_cost("repair", 3, [(3, 100)]) == "saved"
  })
}

// An adjustment of cost 1, in cents.
fn shown(fire_id: Int, before: Int, after: Int) -> sql.Statement {
  """
    insert into adjustment (fire_id, cost_id, pile_id, kind, before, after, changed_by, changed_at)
    values ({fire_id}, 1, 1, 'loss', {before} / 100.0, {after} / 100.0, 1, now())
    """
}

fn mark_divided() -> sql.Statement {
  "update cost set last_adjustment_id = (select max(id) from adjustment)"
}

// Has fire 3 pay `cents` of cost 1, and another fire the rest.
fn share_with(fire_id: Int, cents: Int) -> List<sql.Statement> {
  [
    "update charge set amount = {cents} / 100.0 where fire_id = 3",
    "insert into charge values (1, {fire_id}, 1 - {cents} / 100.0)",
  ]
}

test "a cost is only divided again among those who held the gear, and with each change shown" {
  with_server(() => {
    return_mixed_pile()
    expect save_cost("loss", 1, [(3, 100)]) == "saved"
    (lowered, raised) = (shown(3, 100, 20), shown(1, 0, 80))
    expect outcome(share_with(1, 20) + [lowered, raised]) == "adjusted_cost_is_traced"
    expect outcome(share_with(1, 20) + [raised, mark_divided()]) == "changed_charge_is_shown"
    expect outcome(share_with(1, 20) + [lowered, mark_divided()]) == "added_charge_is_shown"
    expect outcome(share_with(4, 20) + [lowered, shown(4, 0, 80), mark_divided()])
      == "recharged_fires_held_gear"
    expect outcome(share_with(1, 20) + [lowered, raised, mark_divided()]) == "saved"
  })
}

test "a named fire pays alone, for gear that it held, and its name stays" {
  with_server(() => {
    return_mixed_pile()
    expect save_cost("repair", 1, [(1, 100)], at_fire_id: 3) == "named_fire_pays_alone"
    expect save_cost("repair", 1, [(1, 0), (3, 100)], at_fire_id: 3) == "named_fire_pays_alone"
    expect save_cost("repair", 1, [(4, 100)], at_fire_id: 4) == "charged_fires_held_gear"
    expect save_cost("loss", 2, [(3, 100)], at_fire_id: 3) == "charged_fires_held_gear"
    expect save_cost("loss", 1, [(3, 100)], at_fire_id: 3) == "saved"
    expect outcome(share_with(1, 20) + [shown(3, 100, 20), shown(1, 0, 80), mark_divided()])
      == "named_fire_pays_alone"
    expect outcome(["update cost set at_fire_id = null"]) == "cost_keeps_its_fire"
    expect outcome(["update cost set at_fire_id = 1"]) == "cost_keeps_its_fire"
  })
}

test "a graded pile stays, with its quantity, even if it has no costs" {
  with_server(() => {
    stock_a_fire()
    enter_grade(1, `{}`)
    expect outcome([
      "update lot set held = 5 where id = 1",
      """
        insert into lot (movement_id, source_id, pile_id, item_id, arrived_on, quantity, held)
        values (2, 1, 1, 1, '2027-02-06', 1, 1)
        """,
      "update pile set quantity = 5",
    ]) == "graded_pile_keeps_its_quantity"
    expect outcome([
      "delete from lot where id = 3",
      "update lot set held = 10 where id = 1",
      "delete from line where pile_id = 1",
      "delete from pile",
    ]) == "graded_pile_stays"
  })
}

test "a pump that was graded as lost can't go out later" {
  with_server(() => {
    (alder, gear) = (add_fire("Alder"), pump(add_pump(add_item("Mark 3", "pump"), "P-1"), 0))
    enter([issue(alder, "2027-02-01", gear), gear_return(alder, "2027-02-02", gear)])
    expect save_cost("loss", 1, [(alder, 100)]) == "saved"
    expect outcome([
      """
        insert into lot (movement_id, fire_id, item_id, pump_id, arrived_on, quantity, held)
        values (1, 1, 1, 1, '2027-02-05', 1, 1)
        """,
    ]) == "lost_pump_stays_in"
  })
}

test "until its cost is divided again, a charge isn't moved, and its chains aren't changed" {
  with_server(() => {
    return_mixed_pile()
    expect save_cost("repair", 2, [(3, 100)]) == "saved"
    expect outcome(["update charge set fire_id = 4"]) == "changed_charge_is_shown"
    expect outcome(["update cost set kind = 'loss'"]) == "recharged_fires_held_gear"
    expect outcome(["update cost set kind = 'cleaning'"]) == "cost_keeps_its_finding"
    expect outcome([shown(3, 100, 0), "delete from charge", "insert into charge values (1, 4, 1)"])
      == "adjusted_cost_is_traced"
    expect outcome([
      "delete from lot where source_id = 3",
      "update lot set held = 1 where id = 3",
      "update pile set quantity = 2",
    ]) == "new_chains_are_charged"
  })
}

test "a charge doesn't go without an adjustment, which then stays as it is" {
  with_server(() => {
    return_mixed_pile()
    expect save_cost("repair", 2, [(3, 100)]) == "saved"
    expect outcome(["delete from cost"]) == "removed_charge_is_shown"
    expect admin().delete("/piles/1/grade").status() == 204
    expect outcome(["update adjustment set before = 2"]) == "adjustment_is_final"
    expect outcome(["delete from adjustment"]) == "adjustment_stays"
  })
}

test "a pump that has been reissued can't be charged as lost earlier" {
  with_server(() => {
    (alder, gear) = (add_fire("Alder"), pump(add_pump(add_item("Mark 3", "pump"), "P-1"), 0))
    enter([issue(alder, "2027-02-01", gear), gear_return(alder, "2027-02-02", gear)])
    enter_grade(1, `{}`)
    enter([issue(alder, "2027-02-03", gear)])
    expect save_cost("loss", 1, [(alder, 100)]) == "lost_pump_was_not_reissued"
    expect save_cost("repair", 1, [(alder, 100)]) == "saved"
  })
}

test "no token can be stored for the first admin" {
  with_server(() => {
    _ = add_account("ada", "admin")
    expect outcome(["update account set token_hash = 'x' where id = 1"]) == "a value is invalid"
    expect outcome(["update account set token_hash = 'x' where id = 2"]) == "saved"
  })
}
