import json
import keys
import time
import server/scenarios
import ./scene {
  add_fire, add_item, add_pump, admin, enter, issue, pump, read_meter, refusal, test_keys,
  with_server,
}

with scenarios
with Keys, keys.KeyChecks = test_keys()

test "a pump is due from the hour that its interval ends, until it's serviced" {
  with_server(() => {
    id = add_pump(add_item("Mark 3", "pump"), "P-1")
    expect read_meter(id, 499, "2027-03-01").json_at("is_due") == "false"
    expect read_meter(id, 500, "2027-03-01").json_at("is_due") == "true"

    serviced = admin().post("/pumps/{id}/services", `{"meter_hours":480,"on":"2027-02-27"}`)
    expect serviced.json_at("is_due") == "false"
    _ = admin().post("/pumps/{id}/services", `{"meter_hours":100,"on":"2027-02-01"}`)
    expect admin().get("/pumps").int_at("items.0.hours_left") == 480
  })
}

test "a late reading doesn't wind the meter back, and an impossible one is refused" {
  with_server(() => {
    id = add_pump(add_item("Mark 3", "pump"), "P-1")
    expect read_meter(id, 40, "2027-03-01").int_at("meter_hours") == 40
    expect read_meter(id, 30, "2027-03-01").int_at("meter_hours") == 40
    expect read_meter(id, 20, "2027-02-20").text_at("read_on") == "2027-03-01"
    expect refusal(read_meter(id, 41, "2027-02-20")) == "409 meter_backward"
    expect refusal(read_meter(id, 50, "2027-03-02")) == "400 future_date"
    expect read_meter(id, 0, "0027-03-01").status() == 400

    scenarios.wait(2h)  // It's now March 2 at the date line.
    expect refusal(read_meter(id, 39, "2027-03-02")) == "409 meter_backward"
    expect admin().get("/pumps/{id}").int_at("meter_hours") == 40
  })
}

test "a used pump is registered once, with the life that it has left" {
  with_server(() => {
    _ = (add_item("Mark 3", "pump"), add_item("Hose", "hose"))
    used = `{"item_id":1,"serial":"P-1","service_interval":100,"meter_hours":270,"serviced_at":200}`
    expect refusal(admin().post("/pumps", used.replace(":1,", ":2,"))) == "400 wrong_kind"
    expect refusal(admin().post("/pumps", used.replace(":1,", ":3,"))) == "404 no_such_item"
    expect refusal(admin().post("/pumps", used.replace("200", "271"))) == "400 future_service"
    expect admin().post("/pumps", used).int_at("hours_left") == 30
    expect refusal(admin().post("/pumps", used)) == "409 serial_taken"
  })
}

test "a mistyped reading can be corrected" {
  with_server(() => {
    id = add_pump(add_item("Mark 3", "pump"), "P-1")
    _ = read_meter(id, 9000, "2027-03-01")
    _ = admin().put("/pumps/{id}/meter", `{"meter_hours":90,"on":"2027-03-01","serviced_at":0}`)
    expect admin().get("/pumps/{id}").int_at("hours_left") == 410
  })
}

test "a correction replaces the last service and the reading's day, even with earlier ones" {
  with_server(() => {
    id = add_pump(add_item("Mark 3", "pump"), "P-1")
    _ = admin().post("/pumps/{id}/services", `{"meter_hours":510,"on":"2027-03-01"}`)
    mended = `{"meter_hours":510,"on":"2027-02-10","serviced_at":10}`
    expect refusal(admin().put("/pumps/{id}/meter", mended.replace(":10", ":511")))
      == "400 future_service"
    expect admin().put("/pumps/{id}/meter", mended).status() == 200

    saved = admin().get("/pumps/{id}")
    expect saved.json_at("is_due") == "true" and saved.int_at("hours_left") == 0
    expect saved.text_at("read_on") == "2027-02-10"
  })
}

test "a service that contradicts the meter is refused" {
  with_server(() => {
    id = add_pump(add_item("Mark 3", "pump"), "P-1")
    serviced = admin().post("/pumps/{id}/services", `{"meter_hours":1,"on":"2027-02-28"}`)
    expect refusal(serviced) == "409 meter_backward"
    expect admin().get("/pumps/{id}").int_at("hours_left") == 500
  })
}

test "a service or a correction can't be dated before its day has begun somewhere" {
  with_server(() => {
    id = add_pump(add_item("Mark 3", "pump"), "P-1")
    service = `{"meter_hours":500,"on":"2027-03-02"}`
    correction = `{"meter_hours":7,"on":"2027-03-02","serviced_at":0}`
    scenarios.wait(58m)
    expect refusal(admin().post("/pumps/{id}/services", service)) == "400 future_date"
    expect refusal(admin().put("/pumps/{id}/meter", correction)) == "400 future_date"
    expect admin().get("/pumps/{id}").text_at("read_on") == "2027-03-01"

    scenarios.wait(2m)  // It's now March 2 at the date line.
    expect admin().post("/pumps/{id}/services", service).int_at("hours_left") == 500
    expect admin().put("/pumps/{id}/meter", correction).int_at("hours_left") == 493
  })
}

test "a pump that's registered on an evening in Hawaii can be issued that evening" {
  with_server(() => {
    // It's 09:00 on March 1 in UTC, and 23:00 on February 28 there.
    (alder, model) = (add_fire("Alder"), add_item("Mark 3", "pump"))
    used = `{"item_id":1,"serial":"P-1","service_interval":500,"meter_hours":499}`
    expect admin().post("/pumps", used).int_at("item_id") == model
    enter([issue(alder, "2027-02-28", pump(1, 500))])
    expect admin().get("/pumps/1").json_at("is_due") == "true"
  })
}

test "at any hour and in any zone, a new pump takes a higher reading with the local date" {
  with_server(() => {
    model = add_item("Mark 3", "pump")
    for hour in 0..24 {
      for zone in -12..=14 {
        new = json.object().put("item_id", model).put("serial", "{hour} at {zone}")
        body = new.put("service_interval", 500).put("meter_hours", 7).finish()
        id = admin().post("/pumps", body).int_at("id")
        expect read_meter(id, 8, "{time.date(Clock.now() + 1h * zone)}").status() == 200
      }

      scenarios.wait(1h)
    }
  })
}

test "a new pump's reading may have a date of its own, which has to have begun" {
  with_server(() => {
    _ = add_item("Mark 3", "pump")
    new = `{"item_id":1,"serial":"P-1","service_interval":500,"meter_hours":7,"on":"2027-03-02"}`
    expect refusal(admin().post("/pumps", new)) == "400 future_date"
    expect admin().post("/pumps", new.replace("03-02", "02-10")).text_at("read_on") == "2027-02-10"
  })
}

test "whatever a new meter shows, a pump can keep the life that it had" (run: Hours, shown: Hours) {
  set_time_limit(120s)
  with_server(() => {
    model = add_item("Mark 3", "pump")
    meter = json.object()
      .put("meter_hours", shown)
      .put("serviced_at", shown - run)
      .put("on", "2027-03-01")
    corrected = admin().put("/pumps/{add_pump(model, "P-1")}/meter", (copy meter).finish())
    used = meter.put("item_id", model).put("serial", "P-2").put("service_interval", 500)
    for reply in [corrected, admin().post("/pumps", used.finish())] {
      expect reply.status() < 300
      saved = admin().get("/pumps/{reply.int_at("id")}")
      expect saved.int_at("hours_left") == 500 - run and saved.json_at("is_due") == "{run >= 500}"
    }
  })
}
