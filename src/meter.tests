// A pump's meter: what each kind of entry does to it, and how a slip is put right.
import json
import keys
import server/scenarios { Reply }
import ./scene {
  add_account, add_item, add_job, add_pump, admin, alder, all_rows, amend, ask_for, birch, cedar,
  correct_meter, enter, enter_grade, gear_return, handover, issue, lengths, outlook, proposed, pump,
  pump_at, read_meter, refusal, service, set_clock, set_status, test_keys, with_empty_books,
  with_server,
}
import ./values { Hours, PositiveHours }

with scenarios
with Keys, keys.KeyChecks = test_keys()

// The calls are made just before 20:00 UTC. Birch is winding down, and Cedar needs a pump for 8
// hours.
fn on_july_31(play: fn()) {
  with_empty_books(() => {
    set_clock("2026-07-31T19:59:00Z")
    _ = set_status(birch, "winding_down")
    _ = ask_for(cedar, 2, `{"quantity":1,"pump_hours":8}`)
    play()
  })
}

fn shown(id: Int = 1) -> Text {
  found = admin().get("/pumps/{id}")
  (hours, left) = (found.int_at("meter_hours"), found.int_at("hours_left"))
  expect found.json_at("is_due") == "{left <= 0}"
  "{hours} on {found.text_at("read_on")}, {left} left"
}

fn hours_left(id: Int) -> Int { admin().get("/pumps/{id}").int_at("hours_left") }

fn withdraw(id: Int) { expect admin().delete("/movements/{id}").status() == 204 }

// ## Readings

test "a late reading doesn't wind the meter back, and an impossible one is refused" {
  with_server(() => {
    id = add_pump(add_item("Mark 3", "pump"), "P-1")
    expect read_meter(id, 40, "2027-03-01").int_at("meter_hours") == 40
    expect read_meter(id, 30, "2027-03-01").int_at("meter_hours") == 40
    expect read_meter(id, 20, "2027-02-20").text_at("read_on") == "2027-03-01"
    expect refusal(read_meter(id, 41, "2027-02-20")) == "409 meter_backward"
    expect refusal(read_meter(id, 50, "2027-03-02")) == "400 future_date"
    expect read_meter(id, 0, "0027-03-01").status() == 400

    scenarios.wait(2h)  // It's now March 2 at the date line.
    expect refusal(read_meter(id, 39, "2027-03-02")) == "409 meter_backward"
    expect admin().get("/pumps/{id}").int_at("meter_hours") == 40
  })
}

// ## Readings that have a time

// Pump 1 is spare, and wanted for 24 hours. The scene's calls are all made just before 20:00 UTC.
fn offer_pump_on_july_10() {
  set_clock("2026-07-10T19:59:00Z")
  add_job(24)
  id = add_pump(1, "P-1", interval: 100, on: "2026-07-01")
  enter([issue(alder, "2026-07-01", pump(id, 0))])
}

fn read_at(hours: Int, on: Str, at: Str) -> Reply {
  body = json.object().put("meter_hours", hours).put("on", on).put("at", at).finish()
  admin().post("/pumps/1/readings", body)
}

test "unread hours count from a reading's time, unless it's a lower one or has been corrected" {
  with_server(() => {
    offer_pump_on_july_10()
    _ = read_meter(1, 60, "2026-07-10")
    expect outlook() == "unplaced with 6"
    _ = read_at(60, "2026-07-10", "2026-07-10T11:30:00-07:00")
    expect outlook() == "proposed with 38"
    expect read_at(55, "2026-07-10", "2026-07-10T12:50:00-07:00").status() == 200
    expect outlook() == "proposed with 38"
    _ = correct_meter(1, 60, "2026-07-10", 0)
    expect outlook() == "unplaced with 6"
  })
}

test "the latest time stands until a reading's day begins after it" {
  with_server(() => {
    offer_pump_on_july_10()
    _ = read_at(50, "2026-07-10", "2026-07-10T08:30:00Z")
    expect outlook() == "proposed with 38"
    _ = read_at(50, "2026-07-10", "2026-07-10T01:30:00Z")
    expect outlook() == "proposed with 38"
    _ = read_meter(1, 51, "2026-07-10")
    expect outlook() == "proposed with 37"
    _ = read_at(52, "2026-07-10", "2026-07-10T01:30:00Z")
    expect outlook() == "proposed with 36"
    _ = service(1, 52, "2026-07-10")
    expect outlook() == "proposed with 88"
    _ = read_meter(1, 52, "2026-07-11")  // That day began at 10:00.
    expect outlook() == "proposed with 90"
  })
}

test "a time needs an offset, has to have come, and has to be on its day somewhere" {
  with_server(() => {
    offer_pump_on_july_10()
    before = (admin().get("/pumps/1").body, outlook())
    expect refusal(read_at(60, "2026-07-10", "2026-07-10T14:00:00-07:00")) == "400 future_date"
    expect read_at(60, "2026-07-10", "2026-07-10T11:30:00").status() == 400
    expect read_at(60, "2026-07-10", "2026-07-10").status() == 400
    for at in [
      "2026-07-10T11:30:00-07:00", "2026-07-07T23:59:59+14:00", "2026-07-09T00:00:00-12:00",
    ] {
      expect refusal(read_at(60, "2026-07-08", at)) == "400 wrong_day"
    }

    timed = `{"meter_hours":60,"on":"2026-07-10","at":"2026-07-10T11:30:00-07:00"}`
    expect admin().post("/pumps/1/services", timed).status() == 400
    expect (admin().get("/pumps/1").body, outlook()) == before

    expect read_at(60, "2026-07-08", "2026-07-08T00:00:00+14:00").status() == 200
    expect read_at(60, "2026-07-08", "2026-07-08T23:59:59.999999999-12:00").status() == 200
    expect outlook() == "unplaced with 8"
  })
}

// ## Services

test "a pump is due from the hour that its interval ends, until it's serviced" {
  with_server(() => {
    id = add_pump(add_item("Mark 3", "pump"), "P-1")
    expect read_meter(id, 499, "2027-03-01").json_at("is_due") == "false"
    expect read_meter(id, 500, "2027-03-01").json_at("is_due") == "true"

    serviced = admin().post("/pumps/{id}/services", `{"meter_hours":480,"on":"2027-02-27"}`)
    expect serviced.json_at("is_due") == "false"
    _ = admin().post("/pumps/{id}/services", `{"meter_hours":100,"on":"2027-02-01"}`)
    expect admin().get("/pumps").int_at("items.0.hours_left") == 480
  })
}

test "a service that contradicts the meter is refused" {
  with_server(() => {
    id = add_pump(add_item("Mark 3", "pump"), "P-1")
    serviced = admin().post("/pumps/{id}/services", `{"meter_hours":1,"on":"2027-02-28"}`)
    expect refusal(serviced) == "409 meter_backward"
    expect admin().get("/pumps/{id}").int_at("hours_left") == 500
  })
}

test "a service or a correction can't be dated before its day has begun somewhere" {
  with_server(() => {
    id = add_pump(add_item("Mark 3", "pump"), "P-1")
    service = `{"meter_hours":500,"on":"2027-03-02"}`
    correction = `{"meter_hours":7,"on":"2027-03-02","serviced_at":0}`
    scenarios.wait(58m)
    expect refusal(admin().post("/pumps/{id}/services", service)) == "400 future_date"
    expect refusal(admin().put("/pumps/{id}/meter", correction)) == "400 future_date"
    expect admin().get("/pumps/{id}").text_at("read_on") == "2027-03-01"

    scenarios.wait(2m)  // It's now March 2 at the date line.
    expect admin().post("/pumps/{id}/services", service).int_at("hours_left") == 500
    expect admin().put("/pumps/{id}/meter", correction).int_at("hours_left") == 493
  })
}

// ## Corrections

test "a mistyped reading can be corrected" {
  with_server(() => {
    id = add_pump(add_item("Mark 3", "pump"), "P-1")
    _ = read_meter(id, 9000, "2027-03-01")
    _ = admin().put("/pumps/{id}/meter", `{"meter_hours":90,"on":"2027-03-01","serviced_at":0}`)
    expect admin().get("/pumps/{id}").int_at("hours_left") == 410
  })
}

test "a correction replaces the last service and the reading's day, even with earlier ones" {
  with_server(() => {
    id = add_pump(add_item("Mark 3", "pump"), "P-1")
    _ = admin().post("/pumps/{id}/services", `{"meter_hours":510,"on":"2027-03-01"}`)
    mended = `{"meter_hours":510,"on":"2027-02-10","serviced_at":10}`
    expect refusal(admin().put("/pumps/{id}/meter", mended.replace(":10", ":511")))
      == "400 future_service"
    expect admin().put("/pumps/{id}/meter", mended).status() == 200

    saved = admin().get("/pumps/{id}")
    expect saved.json_at("is_due") == "true" and saved.int_at("hours_left") == 0
    expect saved.text_at("read_on") == "2027-02-10"
  })
}

test "whatever a new meter shows, a pump can keep the life that it had" (run: Hours, shown: Hours) {
  set_time_limit(120s)
  with_server(() => {
    model = add_item("Mark 3", "pump")
    meter = json.object()
      .put("meter_hours", shown)
      .put("serviced_at", shown - run)
      .put("on", "2027-03-01")
    corrected = admin().put("/pumps/{add_pump(model, "P-1")}/meter", (copy meter).finish())
    used = meter.put("item_id", model).put("serial", "P-2").put("service_interval", 500)
    for reply in [corrected, admin().post("/pumps", used.finish())] {
      expect reply.status() < 300
      saved = admin().get("/pumps/{reply.int_at("id")}")
      expect saved.int_at("hours_left") == 500 - run and saved.json_at("is_due") == "{run >= 500}"
    }
  })
}

test "a correction can't be dated before the latest one, and the refusal says what to send" {
  on_july_31(() => {
    enter([issue(birch, "2026-07-01", pump_at(90))])
    _ = correct_meter(1, 0, "2026-07-06", -90)
    before = all_rows()
    for refused in [correct_meter(1, 85, "2026-06-30", 85), service(1, 85, "2026-06-30")] {
      expect refused.status() == 409 and refusal(refused) == "409 before_correction"
      expect refused.contains("2026-07-06") and refused.contains("what the present meter shows")
      expect refused.contains("less the hours run since the service as serviced_at")
    }

    expect shown() == "0 on 2026-07-06, 10 left" and all_rows() == before
    expect correct_meter(1, 0, "2026-07-06", -5).int_at("hours_left") == 95
    _ = read_meter(1, 105, "2026-07-31")
    expect shown() == "105 on 2026-07-31, -10 left" and outlook() == "unplaced with -44"
  })
}

test "a correction can put a mistyped interval right" {
  on_july_31(() => {
    id = add_pump(2, "P-2", interval: 1000, on: "2026-06-01")
    enter([issue(birch, "2026-07-01", pump(id, 0))])
    _ = (service(id, 95, "2026-07-10"), read_meter(id, 215, "2026-07-20"))
    expect outlook() == "proposed with 582"

    (olga, walt) = (add_account("olga", "supply_officer"), add_account("walt", "warehouse"))
    (path, plain) = ("/pumps/{id}/meter", `{"meter_hours":215,"on":"2026-07-20","serviced_at":95}`)
    mended = plain.replace("}", `,"service_interval":100}`)
    for wrong in ["0", "-1", "1000001"] {
      expect walt.put(path, mended.replace("100", wrong)).status() == 400
    }

    expect olga.put(path, mended).status() == 403
    for body in [mended, plain, mended.replace("100", "null")] {
      expect walt.put(path, body).status() == 200
      expect admin().get("/pumps/{id}").int_at("service_interval") == 100
      expect shown(id) == "215 on 2026-07-20, -20 left" and outlook() == "unplaced with -318"
    }

    expect service(id, 215, "2026-07-21").int_at("hours_left") == 100
  })
}

// The numbers that a pump is registered with.
data Numbers { interval: PositiveHours, hours: Hours, worn: Hours }

fn Numbers.listed(self) -> Text {
  new = json.object().put("service_interval", @interval).put("meter_hours", @hours)
  new.put("serviced_at", @hours - @worn).put("on", "2026-07-01").finish()
}

test "whatever a pump was registered with, a correction gives it its true life" (
  typed: Numbers,
  real: Numbers,
) {
  set_time_limit(120s)
  on_july_31(() => {
    new = typed.listed().replace("}", `,"item_id":2,"serial":"P-2"}`)
    id = admin().post("/pumps", new).int_at("id")
    expect admin().put("/pumps/{id}/meter", real.listed()).status() == 200
    expect shown(id) == "{real.hours} on 2026-07-01, {real.interval - real.worn} left"
    expect service(id, real.hours, "2026-07-02").int_at("hours_left") == real.interval
  })
}

// ## Services from before a correction

test "a late service with the old meter's number doesn't get a due pump proposed" {
  with_server(() => {
    set_clock("2026-07-21T20:00:00Z")
    add_job(8)
    id = add_pump(1, "P-1", interval: 100, hours: 90, on: "2026-07-01")
    _ = correct_meter(id, 0, "2026-07-06", -90)
    enter([issue(alder, "2026-07-07", pump(id, 0))])
    _ = read_meter(id, 105, "2026-07-21")

    late = [service(id, 85, "2026-06-30"), service(id, 90, "2026-07-06")]
    expect proposed("pumps") == "[]" and proposed("unplaced_pumps.0.is_due") == "true"
    expect late.all(reply => refusal(reply) == "409 before_correction") and hours_left(id) == -95
    expect correct_meter(id, 105, "2026-07-21", -5).int_at("hours_left") == -10
  })
}

test "nor does one for a pump that had its new meter when it was registered" {
  with_server(() => {
    set_clock("2026-07-21T20:00:00Z")
    add_job(8)
    id = add_pump(1, "P-1", interval: 100, hours: 0, on: "2026-07-06", serviced_at: -90)
    enter([issue(alder, "2026-07-07", pump(id, 0))])
    _ = read_meter(id, 105, "2026-07-21")

    late = service(id, 85, "2026-06-30")
    expect proposed("pumps") == "[]" and refusal(late) == "409 before_correction"
    expect refusal(correct_meter(id, 85, "2026-07-05", 85)) == "409 before_correction"
    expect service(id, 105, "2026-07-21").int_at("hours_left") == 100
  })
}

test "a service has to be later than every correction, and one with an earlier date doesn't change that" {
  with_server(() => {
    add_job(8)
    id = add_pump(1, "P-1", interval: 100, hours: 90, on: "2026-07-01")
    _ = correct_meter(id, 0, "2026-07-06", -90)
    expect service(id, 3, "2026-07-07").int_at("hours_left") == 100

    expect refusal(correct_meter(id, 0, "2026-07-02", -90)) == "409 before_correction"
    before = admin().get("/pumps/{id}").body
    refused = service(id, 90, "2026-07-04")
    expect refusal(refused) == "409 before_correction" and admin().get("/pumps/{id}").body == before
    expect refused.contains("on 2026-07-06,") and refused.contains("serviced_at")

    uncorrected = add_pump(1, "P-2", interval: 100, hours: 90, on: "2026-07-01")
    expect service(uncorrected, 85, "2026-06-30").int_at("hours_left") == 95
  })
}

// ## Movements from before a correction

test "a movement's reading from before a correction is ignored, and never refused" {
  with_server(() => {
    add_job(8)
    id = add_pump(1, "P-1", interval: 100, hours: 0, on: "2026-06-01")
    enter([issue(alder, "2026-07-01", pump(id, 90))])
    _ = correct_meter(id, 0, "2026-07-06", -95)
    expect handover(alder, birch, each("2026-07-03", "2026-07-05"), pump(id, 92)).send().status()
      == 201
    expect admin().get("/pumps/{id}/whereabouts").int_at("fire_id") == 2
    expect admin().get("/pumps/{id}").int_at("meter_hours") == 0 and hours_left(id) == 5
  })
}

test "so is one from the correction's own day, but a late reading by itself is still refused" {
  with_server(() => {
    add_job(8)
    id = add_pump(1, "P-1", interval: 100, hours: 0, on: "2026-06-01")
    enter([issue(alder, "2026-07-01", pump(id, 90))])
    _ = correct_meter(id, 0, "2026-07-06", -95)
    expect refusal(read_meter(id, 92, "2026-07-03")) == "409 meter_backward"
    expect handover(alder, birch, "2026-07-06", pump(id, 3)).send().status() == 201
      and hours_left(id) == 5
  })
}

test "amending a return doesn't undo a new meter that was fitted that day" {
  on_july_31(() => {
    enter([issue(alder, "2026-07-01", "{lengths(40)},{pump_at(0)}")])
    enter([gear_return(alder, "2026-07-11", "{lengths(39)},{pump_at(90)}")])
    enter_grade(2, `{}`)
    _ = (service(1, 90, "2026-07-11"), correct_meter(1, 0, "2026-07-11", 0))
    recounted = gear_return(alder, "2026-07-11", "{lengths(40)},{pump_at(90)}").replacing(2)
    expect amend([], [recounted]).status() == 201 and shown() == "0 on 2026-07-11, 100 left"
    enter([issue(birch, "2026-07-12", pump_at(0))])
    expect amend([], [recounted]).status() == 201
  })
}

test "nor does a late handover of that day, but a reading by itself is taken" {
  on_july_31(() => {
    enter([issue(alder, "2026-07-01", pump_at(80))])
    _ = correct_meter(1, 0, "2026-07-11", -90)
    enter([handover(alder, birch, "2026-07-11", pump_at(90))])
    expect shown() == "0 on 2026-07-11, 10 left"
    expect read_meter(1, 2, "2026-07-11").int_at("meter_hours") == 2
    enter([gear_return(birch, "2026-07-13", pump_at(8))])
    expect shown() == "8 on 2026-07-13, 2 left"
    for id in [3, 2, 1] { withdraw(id) }
    expect shown() == "2 on 2026-07-11, 8 left"
  })
}

// ## Movements that are withdrawn or replaced

test "a reading's mistyped day goes when its movement is amended" {
  on_july_31(() => {
    enter([
      issue(alder, "2026-07-01", pump_at(0)),
      handover(alder, birch, "2026-07-31", pump_at(10)),
    ])
    expect outlook() == "proposed with 56"
    refused = read_meter(1, 105, "2026-07-27")
    expect refusal(refused) == "409 meter_backward"

    expect amend([], [handover(alder, birch, "2026-07-03", pump_at(10)).replacing(2)]).status()
      == 201
    expect shown() == "10 on 2026-07-03, 90 left" and outlook() == "unplaced with -616"
    expect read_meter(1, 105, "2026-07-27").status() == 200
    expect shown() == "105 on 2026-07-27, -5 left"
    expect refused.contains("10 hours") and refused.contains("2026-07-31")
  })
}

test "so do its mistyped hours, and the service and the reading that they hid stay" {
  on_july_31(() => {
    enter([issue(alder, "2026-07-01", pump_at(0))])
    _ = service(1, 20, "2026-07-02")
    enter([handover(alder, birch, "2026-07-03", pump_at(400))])
    expect read_meter(1, 45, "2026-07-03").int_at("meter_hours") == 400
    expect amend([], [handover(alder, birch, "2026-07-03", pump_at(40)).replacing(2)]).status()
      == 201
    expect shown() == "45 on 2026-07-03, 75 left"
    withdraw(2)
    expect shown() == "45 on 2026-07-03, 75 left"
  })
}

test "a service's reading shows once the higher one of its day has gone" {
  with_empty_books(() => {
    enter([
      issue(alder, "2026-07-01", pump_at(0)),
      handover(alder, birch, "2026-07-03", pump_at(400)),
    ])
    expect service(1, 50, "2026-07-03").status() == 200
    expect shown() == "400 on 2026-07-03, -250 left"
    withdraw(2)
    expect shown() == "50 on 2026-07-03, 100 left"
  })
}

test "a replacement's reading is judged against the rest" {
  on_july_31(() => {
    enter([
      issue(alder, "2026-07-01", pump_at(0)),
      handover(alder, birch, "2026-07-03", pump_at(10)),
    ])
    enter([gear_return(birch, "2026-07-11", pump_at(50))])
    passed = handover(alder, birch, "2026-07-03", pump_at(60)).replacing(2)
    expect refusal(amend([], [passed])) == "409 meter_backward"
    expect shown() == "50 on 2026-07-11, 50 left"
    expect amend([], [passed, gear_return(birch, "2026-07-11", pump_at(70)).replacing(3)]).status()
      == 201
    expect shown() == "70 on 2026-07-11, 30 left"
    withdraw(3)
    expect shown() == "60 on 2026-07-03, 40 left"
    withdraw(2)
    expect shown() == "0 on 2026-07-01, 100 left"
  })
}

test "if the rest disagree, the pump shows their highest hours and latest day" {
  on_july_31(() => {
    enter([issue(alder, "2026-07-20", pump_at(400))])
    _ = (read_meter(1, 70, "2026-07-05"), read_meter(1, 30, "2026-07-09"))
    withdraw(1)
    expect shown() == "70 on 2026-07-09, 30 left"
  })
}

test "a reading's time counts once the higher reading that hid it has gone" {
  on_july_31(() => {
    enter([issue(birch, "2026-07-31", pump_at(400))])
    timed = `{"meter_hours":40,"on":"2026-07-31","at":"2026-07-31T18:30:00Z"}`
    expect admin().post("/pumps/1/readings", timed).int_at("meter_hours") == 400
    expect amend([], [issue(birch, "2026-07-31", pump_at(4)).replacing(1)]).status() == 201
    expect outlook() == "proposed with 58"
  })
}

test "a withdrawal brings back no reading that a correction set aside" {
  on_july_31(() => {
    enter([
      issue(alder, "2026-07-01", pump_at(0)),
      handover(alder, birch, "2026-07-20", pump_at(400)),
    ])
    _ = (read_meter(1, 900, "2026-07-21"), correct_meter(1, 30, "2026-07-10", 0))
    enter([gear_return(birch, "2026-07-25", pump_at(60))])
    withdraw(3)
    expect shown() == "30 on 2026-07-10, 70 left"
  })
}

test "a replacement's reading counts as entered then, even if a correction had set it aside" {
  with_empty_books(() => {
    passed = handover(alder, birch, "2026-07-09", pump_at(400))
    enter([issue(alder, "2026-07-01", pump_at(0)), passed])
    _ = correct_meter(1, 30, "2026-07-05", 0)
    expect shown() == "30 on 2026-07-05, 70 left"
    expect amend([], [passed.replacing(2)]).status() == 201
    expect shown() == "400 on 2026-07-09, -300 left"
    withdraw(2)
    expect shown() == "30 on 2026-07-05, 70 left"
  })
}
