// Registering a pump. The scenes of its meter from then on are in meter.tests.
import json
import keys
import time
import server/scenarios
import ./scene {
  add_fire, add_item, admin, enter, issue, pump, read_meter, refusal, test_keys, with_server,
}

with scenarios
with Keys, keys.KeyChecks = test_keys()

test "a used pump is registered once, with the life that it has left" {
  with_server(() => {
    _ = (add_item("Mark 3", "pump"), add_item("Hose", "hose"))
    used = `{"item_id":1,"serial":"P-1","service_interval":100,"meter_hours":270,"serviced_at":200}`
    expect refusal(admin().post("/pumps", used.replace(":1,", ":2,"))) == "400 wrong_kind"
    expect refusal(admin().post("/pumps", used.replace(":1,", ":3,"))) == "404 no_such_item"
    expect refusal(admin().post("/pumps", used.replace("200", "271"))) == "400 future_service"
    expect admin().post("/pumps", used).int_at("hours_left") == 30
    expect refusal(admin().post("/pumps", used)) == "409 serial_taken"
  })
}

test "a pump that's registered on an evening in Hawaii can be issued that evening" {
  with_server(() => {
    // It's 09:00 on March 1 in UTC, and 23:00 on February 28 there.
    (alder, model) = (add_fire("Alder"), add_item("Mark 3", "pump"))
    used = `{"item_id":1,"serial":"P-1","service_interval":500,"meter_hours":499}`
    expect admin().post("/pumps", used).int_at("item_id") == model
    enter([issue(alder, "2027-02-28", pump(1, 500))])
    expect admin().get("/pumps/1").json_at("is_due") == "true"
  })
}

test "at any hour and in any zone, a new pump takes a higher reading with the local date" {
  with_server(() => {
    model = add_item("Mark 3", "pump")
    for hour in 0..24 {
      for zone in -12..=14 {
        new = json.object().put("item_id", model).put("serial", "{hour} at {zone}")
        body = new.put("service_interval", 500).put("meter_hours", 7).finish()
        id = admin().post("/pumps", body).int_at("id")
        expect read_meter(id, 8, "{time.date(Clock.now() + 1h * zone)}").status() == 200
      }

      scenarios.wait(1h)
    }
  })
}

test "a new pump's reading may have a date of its own, which has to have begun" {
  with_server(() => {
    _ = add_item("Mark 3", "pump")
    new = `{"item_id":1,"serial":"P-1","service_interval":500,"meter_hours":7,"on":"2027-03-02"}`
    expect refusal(admin().post("/pumps", new)) == "400 future_date"
    expect admin().post("/pumps", new.replace("03-02", "02-10")).text_at("read_on") == "2027-02-10"
  })
}
