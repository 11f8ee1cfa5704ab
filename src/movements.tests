import keys
import tasks
import server/scenarios
import ./scene {
  add_fire, add_item, add_pump, admin, gear_at, hose, issue, pump, refusal, test_keys, with_server,
}

with scenarios
with Keys, keys.KeyChecks = test_keys()

test "issues add up at the fire, and can be looked up" {
  with_server(() => {
    (alder, item) = (add_fire("Alder"), add_item("Hose", "hose"))
    first = issue(alder, 1, hose(item, 30))
    expect first.json_at("lines") == `[{"item_id":1,"quantity":30,"to_fire_id":1}]`
    expect issue(alder, 2, hose(item, 12)).status() == 201
    expect gear_at(alder) == `[{"item_id":1,"quantity":42}]`
    expect admin().get("/movements/{first.int_at("id")}").body == first.body
    expect admin().get("/movements").text_at("items.0.on") == "2027-02-02"
  })
}

test "an issue that makes no sense is refused, and leaves nothing behind" {
  with_server(() => {
    (alder, item, model) = (add_fire("Alder"), add_item("Hose", "hose"), add_item("Mark 3", "pump"))
    _ = add_pump(model, "P-1")
    expect refusal(issue(9, 1, hose(item, 1))) == "404 no_such_fire"
    expect refusal(issue(alder, 1, hose(model, 1))) == "400 wrong_kind"
    expect refusal(issue(alder, 1, `"hose":[]`)) == "400 no_gear"
    expect refusal(issue(alder, 1, "{hose(item, 5)},{pump(9, 0)}")) == "404 no_such_pump"
    expect issue(alder, 1, hose(item, 0)).status() == 400

    twice = `"pumps":[{"pump_id":1,"meter_hours":0},{"pump_id":1,"meter_hours":0}]`
    expect refusal(issue(alder, 1, twice)) == "400 listed_twice"
    early = `{"to_fire_id":1,"on":"9999-12-31","hose":[{"item_id":1,"quantity":1}]}`
    expect refusal(admin().post("/issues", early)) == "400 future_date"
    expect gear_at(alder) == "[]" and admin().get("/movements").int_at("items.size") == 0
  })
}

test "when a pump is issued to two fires at once, only one gets it" {
  with_server(() => {
    fire_ids = [add_fire("Alder"), add_fire("Birch")]
    id = add_pump(add_item("Mark 3", "pump"), "P-1")
    statuses = tasks.map_index(2, at => issue(fire_ids[at], 1, pump(id, 0)).status())
    expect statuses.sorted() == [201, 409]
  })
}
