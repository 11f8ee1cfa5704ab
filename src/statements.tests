import keys
import random
import server/scenarios
import server/test_db
import ./scene {
  add_fire, add_item, admin, enter, enter_grade, gear_return, handover, hose, issue, mixed_return,
  test_keys, with_server,
}

with scenarios
with Keys, keys.KeyChecks = test_keys()

fn charge_two_fires() {
  (alder, birch, item) = (add_fire("Alder"), add_fire("Birch"), add_item("Hose", "hose"))
  enter([
    issue(alder, "2027-02-01", hose(item, 20)),
    handover(alder, birch, "2027-02-02", hose(item, 10)),
  ])
  enter([gear_return(birch, "2027-02-05", hose(item, 10))])
  enter_grade(1, `{"loss":{"quantity":1,"cost":100}}`)
  enter([gear_return(alder, "2027-02-05", hose(item, 10))])
  enter_grade(2, `{"cleaning":{"quantity":9,"cost":7.5}}`)
}

test "a fire's statement adds up its charges" {
  with_server(() => {
    charge_two_fires()
    expect admin().get("/fires/1/statement").body
      == `{"cleaning":7.50,"repair":0.00,"loss":25.00,"total":32.50}`
    expect admin().get("/fires/2/charges").json_at("items")
      == `[{"cost_id":1,"pile_id":1,"item_id":1,"kind":"loss","amount":75.00}]`
    expect admin().get("/fires/3/statement").status() == 404

    totals = admin().get("/totals")
    expect totals.json_at("recorded.total") == "107.50"
    expect totals.json_at("charged") == totals.json_at("recorded")
  })
}

test "the database itself refuses to lose a cent or a length" {
  with_server(() => {
    charge_two_fires()
    with db.Pool = db.new_pool(), db.Db = test_db.of_scene() {
      db.transaction(tx => tx.execute("update charge set amount = amount + 0"))
      expect db.transaction(tx => tx.execute("update charge set amount = amount + 0.01")) fails _
      expect db.transaction(tx => tx.execute("delete from charge where fire_id = 2")) fails _
      expect db.transaction(tx => tx.execute("update lot set held = 1 where id = 1")) fails _
    }
  })
}

// A plain model, which follows every length by itself.
data Length { fire_id: Int, arrived_on: Int, days_by_fire: Map<Int, Int> = Map() }

// `field` is in order of arrival.
fn remove_oldest(edit field: List<Length>, fire_id: Int, count: Int, day: Int) -> List<Length> {
  var removed = List<Length>()
  for _ in 0..count {
    at = field.find_where(each => each.fire_id == fire_id) else panic("the fire has enough")
    var length = field.remove(at)
    length.days_by_fire.get_or_insert(fire_id, 0) += max(day - length.arrived_on, 1)
    removed.push(length)
  }

  removed
}

test "over a random season, each fire pays for the days that the model gives it" {
  var rng = random.new(each(1, 2, 3, 4))
  with_server(() => {
    fire_ids = ["Alder", "Birch", "Cedar"].map(name => add_fire(name))
    item = add_item("Hose", "hose")
    var field = List<Length>(), owed = Map<Int, Int>()
    for turn in 0..54 {
      (day, count, fire_id) = (1 + turn / 2, 1 + rng.below(9), 1 + rng.below(3))
      on = "2027-02-{day.zero_pad(2)}"
      other = 1 + (fire_id + rng.below(2)) % 3
      held = field.count(each => each.fire_id == fire_id)
      if held < count {
        expect handover(fire_id, other, on, hose(item, count)).send().status() == 409
        enter([issue(fire_id, on, hose(item, 12))])
        field.grow_by(12, Length { fire_id, arrived_on: day })
      } else if rng.below(2) == 0 and field.any(each => each.fire_id == other) {
        pile =
          remove_oldest(edit field, fire_id, count, day) + remove_oldest(edit field, other, 1, day)
        for length in pile {
          for user, days in length.days_by_fire { owed.get_or_insert(user, 0) += days }
        }

        // Cleaning costs a dollar for each day of use, so nothing is rounded.
        dollars = pile.sum(length => length.days_by_fire.values().sum())
        returned = mixed_return(on, [(fire_id, hose(item, count)), (other, hose(item, 1))]).send()
        enter_grade(
          returned.int_at("lines.0.pile_id"),
          `{"cleaning":{"quantity":1,"cost":` + "{dollars}}}",
        )
      } else {
        enter([handover(fire_id, other, on, hose(item, count))])
        for length in remove_oldest(edit field, fire_id, count, day) {
          field.push(Length { ..length, fire_id: other, arrived_on: day })
        }
      }
    }

    for id in fire_ids {
      expect admin().get("/fires/{id}/statement").json_at("total") == "{owed[id]}.00"
    }
  })
}
