import keys
import tasks
import server/scenarios
import ./scene {
  add_fire, add_item, add_pump, admin, gear_at, hand_over, hose, issue, pump, refusal, test_keys,
  with_server,
}

with scenarios
with Keys, keys.KeyChecks = test_keys()

test "issues add up at the fire, and can be looked up" {
  with_server(() => {
    (alder, item) = (add_fire("Alder"), add_item("Hose", "hose"))
    first = issue(alder, 1, hose(item, 30))
    expect first.json_at("lines") == `[{"item_id":1,"quantity":30,"to_fire_id":1}]`
    expect issue(alder, 2, hose(item, 12)).status() == 201
    expect gear_at(alder) == `[{"item_id":1,"quantity":42}]`
    expect admin().get("/movements/{first.int_at("id")}").body == first.body
    expect admin().get("/movements").text_at("items.0.on") == "2027-02-02"
  })
}

test "an issue that makes no sense is refused, and leaves nothing behind" {
  with_server(() => {
    (alder, item, model) = (add_fire("Alder"), add_item("Hose", "hose"), add_item("Mark 3", "pump"))
    _ = add_pump(model, "P-1")
    expect refusal(issue(9, 1, hose(item, 1))) == "404 no_such_fire"
    expect refusal(issue(alder, 1, hose(model, 1))) == "400 wrong_kind"
    expect refusal(issue(alder, 1, `"hose":[]`)) == "400 no_gear"
    expect refusal(issue(alder, 1, "{hose(item, 5)},{pump(9, 0)}")) == "404 no_such_pump"
    expect issue(alder, 1, hose(item, 0)).status() == 400

    twice = `"pumps":[{"pump_id":1,"meter_hours":0},{"pump_id":1,"meter_hours":0}]`
    expect refusal(issue(alder, 1, twice)) == "400 listed_twice"
    early = `{"to_fire_id":1,"on":"9999-12-31","hose":[{"item_id":1,"quantity":1}]}`
    expect refusal(admin().post("/issues", early)) == "400 future_date"
    expect gear_at(alder) == "[]" and admin().get("/movements").int_at("items.size") == 0
  })
}

test "when a pump is issued to two fires at once, only one gets it" {
  with_server(() => {
    fire_ids = [add_fire("Alder"), add_fire("Birch")]
    id = add_pump(add_item("Mark 3", "pump"), "P-1")
    statuses = tasks.map_index(2, at => issue(fire_ids[at], 1, pump(id, 0)).status())
    expect statuses.sorted() == [201, 409]
  })
}

test "a fire can hand over only what it had on that day" {
  with_server(() => {
    (alder, birch, item) = (add_fire("Alder"), add_fire("Birch"), add_item("Hose", "hose"))
    _ = (issue(alder, 1, hose(item, 10)), issue(alder, 9, hose(item, 10)))
    expect refusal(hand_over(alder, birch, 8, hose(item, 11))) == "409 not_held"
    expect refusal(hand_over(birch, alder, 9, hose(item, 1))) == "409 not_held"
    expect refusal(hand_over(alder, alder, 9, hose(item, 1))) == "400 same_fire"
    expect refusal(hand_over(alder, birch, 9, hose(add_item("Wide", "hose"), 1))) == "409 not_held"

    expect hand_over(alder, birch, 9, hose(item, 11)).json_at("lines")
      == `[{"item_id":1,"quantity":11,"from_fire_id":1,"to_fire_id":2}]`
    expect gear_at(alder) == `[{"item_id":1,"quantity":9}]`
    expect gear_at(birch) == `[{"item_id":1,"quantity":11}]`
  })
}

test "a handover moves the pump that it names, and reads its meter" {
  with_server(() => {
    (alder, birch, model) = (add_fire("Alder"), add_fire("Birch"), add_item("Mark 3", "pump"))
    (kept, sent) = (add_pump(model, "P-1"), add_pump(model, "P-2"))
    _ = (issue(alder, 1, pump(kept, 0)), issue(alder, 1, pump(sent, 0)))
    expect hand_over(alder, birch, 29, pump(sent, 60)).status() == 201
    expect refusal(hand_over(alder, birch, 29, pump(sent, 70))) == "409 not_held"
    expect gear_at(birch) == `[{"item_id":1,"pump_id":2,"quantity":1}]`
    expect admin().get("/pumps/{sent}").int_at("hours_left") == 440
  })
}

test "officers who hand over the same hose at once can't send more than there is" {
  with_server(() => {
    (alder, birch, item) = (add_fire("Alder"), add_fire("Birch"), add_item("Hose", "hose"))
    _ = issue(alder, 1, hose(item, 10))
    statuses = tasks.map_index(3, _ => hand_over(alder, birch, 2, hose(item, 4)).status())
    expect statuses.sorted() == [201, 201, 409]
    expect gear_at(alder) == `[{"item_id":1,"quantity":2}]`
    expect gear_at(birch) == `[{"item_id":1,"quantity":8}]`
  })
}

test "a handover that's sent again after a lost reply happens once" {
  with_server(() => {
    (alder, birch, item) = (add_fire("Alder"), add_fire("Birch"), add_item("Hose", "hose"))
    _ = issue(alder, 1, hose(item, 10))
    officer = admin().with_header("idempotency-key", "waybill-17")
    body = `{"from_fire_id":1,"to_fire_id":2,"on":"2027-02-02","hose":[{"item_id":1,"quantity":4}]}`
    _ = simulate(only: [:lost_reply], () => officer.post("/handovers", body))
    expect officer.post("/handovers", body).status() == 201
    expect gear_at(birch) == `[{"item_id":1,"quantity":4}]`
  })
}
