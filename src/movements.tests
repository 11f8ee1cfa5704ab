import keys
import tasks
import server/scenarios
import ./scene {
  add_fire, add_item, add_pump, admin, enter, gear_at, handover, hose, hose_at, issue, lengths,
  pump, refusal, test_keys, with_empty_books, with_server,
}

with scenarios
with Keys, keys.KeyChecks = test_keys()

test "issues add up at the fire, and can be looked up" {
  with_server(() => {
    (alder, item) = (add_fire("Alder"), add_item("Hose", "hose"))
    first = issue(alder, "2027-02-01", hose(item, 30)).send()
    expect first.json_at("lines") == `[{"item_id":1,"quantity":30,"to_fire_id":1}]`
    enter([issue(alder, "2027-02-02", hose(item, 12))])
    expect gear_at(alder) == `[{"item_id":1,"quantity":42}]`
    expect admin().get("/movements/{first.int_at("id")}").body == first.body
    expect admin().get("/movements").text_at("items.0.on") == "2027-02-02"
  })
}

test "an issue that makes no sense is refused, and leaves nothing behind" {
  with_server(() => {
    (alder, item, model) = (add_fire("Alder"), add_item("Hose", "hose"), add_item("Mark 3", "pump"))
    _ = add_pump(model, "P-1")
    expect refusal(issue(9, "2027-02-01", hose(item, 1)).send()) == "404 no_such_fire"
    expect refusal(issue(alder, "2027-02-01", hose(model, 1)).send()) == "400 wrong_kind"
    expect refusal(issue(alder, "2027-02-01", `"hose":[]`).send()) == "400 no_gear"
    expect refusal(issue(alder, "2027-02-01", "{hose(item, 5)},{pump(9, 0)}").send())
      == "404 no_such_pump"
    expect issue(alder, "2027-02-01", hose(item, 0)).send().status() == 400

    twice = `"pumps":[{"pump_id":1,"meter_hours":0},{"pump_id":1,"meter_hours":0}]`
    expect refusal(issue(alder, "2027-02-01", twice).send()) == "400 listed_twice"
    expect refusal(issue(alder, "9999-12-31", hose(item, 1)).send()) == "400 future_date"
    expect gear_at(alder) == "[]" and admin().get("/movements").int_at("items.size") == 0
  })
}

test "when a pump is issued to two fires at once, only one gets it" {
  with_server(() => {
    fire_ids = [add_fire("Alder"), add_fire("Birch")]
    id = add_pump(add_item("Mark 3", "pump"), "P-1")
    statuses =
      tasks.map_index(2, at => issue(fire_ids[at], "2027-02-01", pump(id, 0)).send().status())
    expect statuses.sorted() == [201, 409]
  })
}

test "a fire can hand over only what it had on that day" {
  with_server(() => {
    (alder, birch, item) = (add_fire("Alder"), add_fire("Birch"), add_item("Hose", "hose"))
    enter([issue(alder, "2027-02-01", hose(item, 10)), issue(alder, "2027-02-09", hose(item, 10))])
    expect refusal(handover(alder, birch, "2027-02-08", hose(item, 11)).send()) == "409 not_held"
    expect refusal(handover(birch, alder, "2027-02-09", hose(item, 1)).send()) == "409 not_held"
    expect refusal(handover(alder, alder, "2027-02-09", hose(item, 1)).send()) == "400 same_fire"
    expect refusal(handover(alder, birch, "2027-02-09", hose(add_item("Wide", "hose"), 1)).send())
      == "409 not_held"

    expect handover(alder, birch, "2027-02-09", hose(item, 11)).send().json_at("lines")
      == `[{"item_id":1,"quantity":11,"from_fire_id":1,"to_fire_id":2}]`
    expect gear_at(alder) == `[{"item_id":1,"quantity":9}]`
    expect gear_at(birch) == `[{"item_id":1,"quantity":11}]`
  })
}

test "a handover moves the pump that it names, and reads its meter" {
  with_server(() => {
    (alder, birch, model) = (add_fire("Alder"), add_fire("Birch"), add_item("Mark 3", "pump"))
    (kept, sent) = (add_pump(model, "P-1"), add_pump(model, "P-2"))
    enter([
      issue(alder, "2027-02-01", pump(kept, 0)),
      issue(alder, "2027-02-01", pump(sent, 0)),
      handover(alder, birch, "2027-03-01", pump(sent, 60)),
    ])
    expect refusal(handover(alder, birch, "2027-03-01", pump(sent, 70)).send()) == "409 not_held"
    expect gear_at(birch) == `[{"item_id":1,"pump_id":2,"quantity":1}]`
    expect admin().get("/pumps/{sent}").int_at("hours_left") == 440
  })
}

test "officers who hand over the same hose at once can't send more than there is" {
  with_server(() => {
    (alder, birch, item) = (add_fire("Alder"), add_fire("Birch"), add_item("Hose", "hose"))
    enter([issue(alder, "2027-02-01", hose(item, 10))])
    statuses =
      tasks.map_index(3, _ => handover(alder, birch, "2027-02-02", hose(item, 4)).send().status())
    expect statuses.sorted() == [201, 201, 409]
    expect gear_at(alder) == `[{"item_id":1,"quantity":2}]`
    expect gear_at(birch) == `[{"item_id":1,"quantity":8}]`
  })
}

test "a handover that's sent again after a lost reply happens once" {
  with_server(() => {
    (alder, birch, item) = (add_fire("Alder"), add_fire("Birch"), add_item("Hose", "hose"))
    enter([issue(alder, "2027-02-01", hose(item, 10))])
    officer = admin().with_header("idempotency-key", "waybill-17")
    body = handover(alder, birch, "2027-02-02", hose(item, 4)).body()
    _ = simulate(only: [:lost_reply], () => officer.post("/handovers", body))
    expect officer.post("/handovers", body).status() == 201
    expect gear_at(birch) == `[{"item_id":1,"quantity":4}]`
  })
}

test "a repeated key gets the first reply, and can't be used for another paper" {
  with_empty_books(() => {
    officer = admin().with_header("idempotency-key", "waybill-17")
    [first, again, other] = [10, 10, 11].map(quantity => {
      officer.post("/issues", issue(scene.alder, "2026-07-01", lengths(quantity)).body())
    }) else panic("three were sent")

    expect first.status() == 201 and again.status() == 201 and again.body == first.body
    expect refusal(other) == "409 key_reused" and hose_at(scene.alder) == 10
  })
}

test "movements are listed with the last typed first, and a page's end may be withdrawn" {
  with_empty_books(() => {
    enter(["2026-07-09", "2026-07-01", "2026-07-05"].map(on => issue(scene.alder, on, lengths(10))))
    first = admin().get("/movements?limit=2")
    expect first.int_at("items.size") == 2
    expect [0, 1].map(at => first.text_at("items.{at}.on")) == ["2026-07-05", "2026-07-01"]

    expect admin().delete("/movements/2").status() == 204
    expect admin().get("/movements?limit=2&after={first.text_at("next")}").body
      == `{"items":[{"id":1,"kind":"issue","on":"2026-07-09","recorded_by":1}]}`
  })
}
