import keys
import tasks
import server/scenarios
import ./scene {
  add_fire, add_item, add_pump, admin, gear_at, grade, hand_over, hose, issue, pump, refusal,
  send_back, test_keys, with_server,
}

with scenarios
with Keys, keys.KeyChecks = test_keys()

test "entries are taken back from the last to the first" {
  with_server(() => {
    (alder, birch, model) = (add_fire("Alder"), add_fire("Birch"), add_item("Mark 3", "pump"))
    gear = "{hose(add_item("Hose", "hose"), 10)},{pump(add_pump(model, "P-1"), 0)}"
    _ = issue(alder, 1, gear)
    issued = gear_at(alder)
    _ = hand_over(alder, birch, 2, gear)
    _ = grade(send_back(3, [(birch, gear)]), `{"loss":{"quantity":1,"cost":100}}`)
    expect refusal(admin().delete("/movements/2")) == "409 moved_again"
    expect refusal(admin().delete("/movements/3")) == "409 already_graded"

    expect admin().delete("/piles/1/grade").status() == 204
    expect admin().get("/fires/{alder}/statement").json_at("total") == "0.00"
    expect admin().delete("/movements/3").status() == 204 and gear_at(birch) == issued
    expect admin().delete("/movements/2").status() == 204 and gear_at(alder) == issued
    expect admin().delete("/movements/1").status() == 204 and gear_at(alder) == "[]"
    expect admin().delete("/movements/1").status() == 404
    expect admin().get("/pumps/1/whereabouts").text_at("place") == "warehouse"
  })
}

test "a pump's grade can be redone until the pump goes out again" {
  with_server(() => {
    (alder, gear) = (add_fire("Alder"), pump(add_pump(add_item("Mark 3", "pump"), "P-1"), 0))
    _ = issue(alder, 1, gear)
    returned = send_back(2, [(alder, copy gear)])
    _ = (grade(returned, `{"loss":{"quantity":1,"cost":4200}}`), admin().delete("/piles/1/grade"))
    expect grade(returned, `{"repair":{"quantity":1,"cost":42}}`).status() == 201
    expect issue(alder, 3, gear).status() == 201
    expect refusal(admin().delete("/piles/1/grade")) == "409 moved_again"
    expect admin().get("/totals").json_at("charged.total") == "42.00"
  })
}

test "a return that's graded and withdrawn at once ends up as one or the other" {
  with_server(() => {
    (alder, gear) = (add_fire("Alder"), hose(add_item("Hose", "hose"), 10))
    _ = issue(alder, 1, gear)
    returned = send_back(2, [(alder, gear)])
    statuses = tasks.map_index(2, at => {
      if at == 1 { return admin().delete("/movements/2").status() }
      grade(returned, `{"loss":{"quantity":1,"cost":5}}`).status()
    })

    total = admin().get("/totals").json_at("charged.total")
    expect (statuses == [201, 409] and total == "5.00")
      or (statuses == [404, 204] and total == "0.00")
  })
}
