import keys
import tasks
import server/scenarios { Reply }
import ./scene {
  add_fire, add_item, add_pump, admin, enter, enter_grade, gear_at, gear_return, grade, handover,
  hose, issue, pump, refusal, test_keys, with_server,
}

with scenarios
with Keys, keys.KeyChecks = test_keys()

test "entries are taken back from the last to the first" {
  with_server(() => {
    (alder, birch, model) = (add_fire("Alder"), add_fire("Birch"), add_item("Mark 3", "pump"))
    gear = "{hose(add_item("Hose", "hose"), 10)},{pump(add_pump(model, "P-1"), 0)}"
    enter([issue(alder, "2027-02-01", gear)])
    issued = gear_at(alder)
    enter([handover(alder, birch, "2027-02-02", gear)])
    enter([gear_return(birch, "2027-02-03", gear)])
    enter_grade(1, `{"loss":{"quantity":1,"cost":100}}`)
    expect refusal(admin().delete("/movements/2")) == "409 moved_again"
    expect refusal(admin().delete("/movements/3")) == "409 already_graded"

    expect admin().delete("/piles/1/grade").status() == 204
    expect admin().get("/fires/{alder}/statement").json_at("total") == "0.00"
    expect admin().delete("/movements/3").status() == 204 and gear_at(birch) == issued
    expect admin().delete("/movements/2").status() == 204 and gear_at(alder) == issued
    expect admin().delete("/movements/1").status() == 204 and gear_at(alder) == "[]"
    expect admin().delete("/movements/1").status() == 404
    expect admin().get("/pumps/1/whereabouts").text_at("place") == "warehouse"
  })
}

test "a pump that was graded as lost by mistake can go out again" {
  with_server(() => {
    (alder, gear) = (add_fire("Alder"), pump(add_pump(add_item("Mark 3", "pump"), "P-1"), 0))
    enter([issue(alder, "2027-02-01", gear)])
    enter([gear_return(alder, "2027-02-02", gear)])
    _ = (grade(1, `{"loss":{"quantity":1,"cost":4200}}`), admin().delete("/piles/1/grade"))
    enter_grade(1, `{"repair":{"quantity":1,"cost":42}}`)
    enter([issue(alder, "2027-02-03", gear)])
    expect total() == "42.00"
  })
}

// What the fires are charged in all, which has to be what was recorded.
fn total() -> Text {
  totals = admin().get("/totals")
  expect totals.json_at("charged") == totals.json_at("recorded")
  totals.json_at("charged.total")
}

fn whereabouts() -> Text { admin().get("/pumps/1/whereabouts").body }

const repair: Str = `{"repair":{"quantity":1,"cost":450.00}}`
const loss: Str = `{"cleaning":{"quantity":1,"cost":20}, "loss":{"quantity":1,"cost":4200}}`

// Pump 1 spends two days at Alder and eight at Birch. Movement 3 returns it as pile 1, whose repair
// is mistyped.
fn return_with_mistyped_repair() {
  (alder, birch, _) = (add_fire("Alder"), add_fire("Birch"), add_fire("Cedar"))
  gear = pump(add_pump(add_item("Mark 3", "pump"), "P-1"), 0)
  enter([issue(alder, "2027-02-01", gear), handover(alder, birch, "2027-02-03", gear)])
  enter([gear_return(birch, "2027-02-11", gear)])
  enter_grade(1, `{"repair":{"quantity":1,"cost":4500.00}}`)
  expect total() == "4500.00"
}

// Movement 4 sends the pump to Cedar, before anyone notices.
fn reissue_and_withdraw_grade() {
  return_with_mistyped_repair()
  enter([issue(3, "2027-02-16", pump(1, 0))])
  expect admin().delete("/piles/1/grade").status() == 204 and total() == "0.00"
}

test "a pump's grade can be put right after it has gone out again, but not to a loss" {
  with_server(() => {
    reissue_and_withdraw_grade()
    at_cedar = `{"place":"fire","fire_id":3,"since":"2027-02-16"}`
    expect admin().get("/piles?is_graded=false").int_at("items.0.id") == 1
    expect whereabouts() == at_cedar
    expect refusal(grade(1, loss)) == "409 moved_again" and total() == "0.00"

    expect grade(1, repair).status() == 201 and total() == "450.00"
    owed = [1, 2, 3].map(id => admin().get("/fires/{id}/statement").json_at("total"))
    expect owed == ["90.00", "360.00", "0.00"] and whereabouts() == at_cedar
    expect refusal(issue(1, "2027-02-17", pump(1, 0)).send()) == "409 not_in_warehouse"
  })
}

test "an earlier pile that has no grade doesn't keep a pump in" {
  with_server(() => {
    reissue_and_withdraw_grade()
    enter([gear_return(3, "2027-02-20", pump(1, 0))])
    enter_grade(2, `{}`)
    expect admin().get("/pumps/1/whereabouts").text_at("place") == "warehouse"
    expect refusal(grade(1, loss)) == "409 moved_again"
    enter([issue(1, "2027-02-21", pump(1, 0))])
    expect refusal(grade(1, loss)) == "409 moved_again" and total() == "0.00"
  })
}

test "a return can't be withdrawn from under a later issue, wherever the pump is by now" {
  with_server(() => {
    reissue_and_withdraw_grade()
    if each(false, true) { enter([gear_return(3, "2027-02-20", pump(1, 0))]) }
    before = whereabouts()
    expect refusal(admin().delete("/movements/3")) == "409 moved_again"
    expect whereabouts() == before and gear_at(2) == "[]"
  })
}

test "once the later issue is withdrawn, the pump waits for its grade, which may be a loss" {
  with_server(() => {
    reissue_and_withdraw_grade()
    expect admin().delete("/movements/4").status() == 204
    expect refusal(issue(3, "2027-02-16", pump(1, 0)).send()) == "409 not_in_warehouse"
    expect grade(1, loss).status() == 201 and total() == "4220.00"
    expect admin().get("/pumps/1/whereabouts").text_at("place") == "lost"
  })
}

test "a pump that's issued while it's regraded as lost ends up as one or the other" {
  with_server(() => {
    return_with_mistyped_repair()
    delay = 1ms * each(0..4)
    statuses = tasks.map_index(2, at => {
      if at == 1 {
        scenarios.wait(delay)
        return issue(3, "2027-02-16", pump(1, 0)).send().status()
      }

      expect admin().delete("/piles/1/grade").status() == 204
      grade(1, loss).status()
    })

    ended = (admin().get("/pumps/1/whereabouts").text_at("place"), total())
    expect (statuses == [201, 409] and ended == ("lost", "4220.00"))
      or (statuses == [409, 201] and ended == ("fire", "0.00"))
  })
}

test "a return that's graded and withdrawn at once ends up as one or the other" {
  with_server(() => {
    (alder, gear) = (add_fire("Alder"), hose(add_item("Hose", "hose"), 10))
    enter([issue(alder, "2027-02-01", gear)])
    enter([gear_return(alder, "2027-02-02", gear)])
    statuses = tasks.map_index(2, at => {
      if at == 1 { return admin().delete("/movements/2").status() }
      grade(1, `{"loss":{"quantity":1,"cost":5}}`).status()
    })

    total = admin().get("/totals").json_at("charged.total")
    expect (statuses == [201, 409] and total == "5.00")
      or (statuses == [404, 204] and total == "0.00")
  })
}
