// Slips in a pump's papers, and how they're put right.
import json
import keys
import server/scenarios { Reply }
import ./scene {
  add_account, admin, alder, all_rows, amend, ask_for, birch, cedar, correct_meter, enter,
  enter_grade, gear_return, handover, issue, lengths, outlook, pump, pump_at, read_meter, refusal,
  service, set_clock, set_status, test_keys, with_empty_books,
}
import ./values { Hours, PositiveHours }

with scenarios
with Keys, keys.KeyChecks = test_keys()

// The calls are made just before 20:00 UTC. Birch is winding down, and Cedar needs a pump for 8
// hours.
fn on_july_31(play: fn()) {
  with_empty_books(() => {
    set_clock("2026-07-31T19:59:00Z")
    _ = set_status(birch, "winding_down")
    _ = ask_for(cedar, 2, `{"quantity":1,"pump_hours":8}`)
    play()
  })
}

fn shown(id: Int = 1) -> Text {
  found = admin().get("/pumps/{id}")
  (hours, left) = (found.int_at("meter_hours"), found.int_at("hours_left"))
  expect found.json_at("is_due") == "{left <= 0}"
  "{hours} on {found.text_at("read_on")}, {left} left"
}

fn withdraw(id: Int) { expect admin().delete("/movements/{id}").status() == 204 }

test "a correction can't be dated before the latest one, and the refusal says what to send" {
  on_july_31(() => {
    enter([issue(birch, "2026-07-01", pump_at(90))])
    _ = correct_meter(1, 0, "2026-07-06", -90)
    before = all_rows()
    for refused in [correct_meter(1, 85, "2026-06-30", 85), service(1, 85, "2026-06-30")] {
      expect refused.status() == 409 and refusal(refused) == "409 before_correction"
      expect refused.contains("2026-07-06") and refused.contains("what the present meter shows")
      expect refused.contains("less the hours run since the service as serviced_at")
    }

    expect shown() == "0 on 2026-07-06, 10 left" and all_rows() == before
    expect correct_meter(1, 0, "2026-07-06", -5).int_at("hours_left") == 95
    _ = read_meter(1, 105, "2026-07-31")
    expect shown() == "105 on 2026-07-31, -10 left" and outlook() == "unplaced with -44"
  })
}

test "a correction can put a mistyped interval right" {
  on_july_31(() => {
    new = `{"item_id":2,"serial":"P-2","service_interval":1000,"meter_hours":0,"on":"2026-06-01"}`
    id = admin().post("/pumps", new).int_at("id")
    enter([issue(birch, "2026-07-01", pump(id, 0))])
    _ = (service(id, 95, "2026-07-10"), read_meter(id, 215, "2026-07-20"))
    expect outlook() == "proposed with 582"

    (olga, walt) = (add_account("olga", "supply_officer"), add_account("walt", "warehouse"))
    (path, plain) = ("/pumps/{id}/meter", `{"meter_hours":215,"on":"2026-07-20","serviced_at":95}`)
    mended = plain.replace("}", `,"service_interval":100}`)
    for wrong in ["0", "-1", "1000001"] {
      expect walt.put(path, mended.replace("100", wrong)).status() == 400
    }

    expect olga.put(path, mended).status() == 403
    for body in [mended, plain, mended.replace("100", "null")] {
      expect walt.put(path, body).status() == 200
      expect admin().get("/pumps/{id}").int_at("service_interval") == 100
      expect shown(id) == "215 on 2026-07-20, -20 left" and outlook() == "unplaced with -318"
    }

    expect service(id, 215, "2026-07-21").int_at("hours_left") == 100
  })
}

// The numbers that a pump is registered with.
data Numbers { interval: PositiveHours, hours: Hours, worn: Hours }

fn Numbers.listed(self) -> Text {
  new = json.object().put("service_interval", @interval).put("meter_hours", @hours)
  new.put("serviced_at", @hours - @worn).put("on", "2026-07-01").finish()
}

test "whatever a pump was registered with, a correction gives it its true life" (
  typed: Numbers,
  real: Numbers,
) {
  set_time_limit(120s)
  on_july_31(() => {
    new = typed.listed().replace("}", `,"item_id":2,"serial":"P-2"}`)
    id = admin().post("/pumps", new).int_at("id")
    expect admin().put("/pumps/{id}/meter", real.listed()).status() == 200
    expect shown(id) == "{real.hours} on 2026-07-01, {real.interval - real.worn} left"
    expect service(id, real.hours, "2026-07-02").int_at("hours_left") == real.interval
  })
}

test "amending a return doesn't undo a new meter that was fitted that day" {
  on_july_31(() => {
    enter([issue(alder, "2026-07-01", "{lengths(40)},{pump_at(0)}")])
    enter([gear_return(alder, "2026-07-11", "{lengths(39)},{pump_at(90)}")])
    enter_grade(2, `{}`)
    _ = (service(1, 90, "2026-07-11"), correct_meter(1, 0, "2026-07-11", 0))
    recounted = gear_return(alder, "2026-07-11", "{lengths(40)},{pump_at(90)}").replacing(2)
    expect amend([], [recounted]).status() == 201 and shown() == "0 on 2026-07-11, 100 left"
    enter([issue(birch, "2026-07-12", pump_at(0))])
    expect amend([], [recounted]).status() == 201
  })
}

test "nor does a late handover of that day, but a reading by itself is taken" {
  on_july_31(() => {
    enter([issue(alder, "2026-07-01", pump_at(80))])
    _ = correct_meter(1, 0, "2026-07-11", -90)
    enter([handover(alder, birch, "2026-07-11", pump_at(90))])
    expect shown() == "0 on 2026-07-11, 10 left"
    expect read_meter(1, 2, "2026-07-11").int_at("meter_hours") == 2
    enter([gear_return(birch, "2026-07-13", pump_at(8))])
    expect shown() == "8 on 2026-07-13, 2 left"
    for id in [3, 2, 1] { withdraw(id) }
    expect shown() == "2 on 2026-07-11, 8 left"
  })
}

test "a reading's mistyped day goes when its movement is amended" {
  on_july_31(() => {
    enter([
      issue(alder, "2026-07-01", pump_at(0)),
      handover(alder, birch, "2026-07-31", pump_at(10)),
    ])
    expect outlook() == "proposed with 56"
    refused = read_meter(1, 105, "2026-07-27")
    expect refusal(refused) == "409 meter_backward"

    expect amend([], [handover(alder, birch, "2026-07-03", pump_at(10)).replacing(2)]).status()
      == 201
    expect shown() == "10 on 2026-07-03, 90 left" and outlook() == "unplaced with -616"
    expect read_meter(1, 105, "2026-07-27").status() == 200
    expect shown() == "105 on 2026-07-27, -5 left"
    expect refused.contains("10 hours") and refused.contains("2026-07-31")
  })
}

test "so do its mistyped hours, and the service and the reading that they hid stay" {
  on_july_31(() => {
    enter([issue(alder, "2026-07-01", pump_at(0))])
    _ = service(1, 20, "2026-07-02")
    enter([handover(alder, birch, "2026-07-03", pump_at(400))])
    expect read_meter(1, 45, "2026-07-03").int_at("meter_hours") == 400
    expect amend([], [handover(alder, birch, "2026-07-03", pump_at(40)).replacing(2)]).status()
      == 201
    expect shown() == "45 on 2026-07-03, 75 left"
    withdraw(2)
    expect shown() == "45 on 2026-07-03, 75 left"
  })
}

test "a replacement's reading is judged against the rest" {
  on_july_31(() => {
    enter([
      issue(alder, "2026-07-01", pump_at(0)),
      handover(alder, birch, "2026-07-03", pump_at(10)),
    ])
    enter([gear_return(birch, "2026-07-11", pump_at(50))])
    passed = handover(alder, birch, "2026-07-03", pump_at(60)).replacing(2)
    expect refusal(amend([], [passed])) == "409 meter_backward"
    expect shown() == "50 on 2026-07-11, 50 left"
    expect amend([], [passed, gear_return(birch, "2026-07-11", pump_at(70)).replacing(3)]).status()
      == 201
    expect shown() == "70 on 2026-07-11, 30 left"
    withdraw(3)
    expect shown() == "60 on 2026-07-03, 40 left"
    withdraw(2)
    expect shown() == "0 on 2026-07-01, 100 left"
  })
}

test "if the rest disagree, the pump shows their highest hours and latest day" {
  on_july_31(() => {
    enter([issue(alder, "2026-07-20", pump_at(400))])
    _ = (read_meter(1, 70, "2026-07-05"), read_meter(1, 30, "2026-07-09"))
    withdraw(1)
    expect shown() == "70 on 2026-07-09, 30 left"
  })
}

test "a reading's time counts once the higher reading that hid it has gone" {
  on_july_31(() => {
    enter([issue(birch, "2026-07-31", pump_at(400))])
    timed = `{"meter_hours":40,"on":"2026-07-31","at":"2026-07-31T18:30:00Z"}`
    expect admin().post("/pumps/1/readings", timed).int_at("meter_hours") == 400
    expect amend([], [issue(birch, "2026-07-31", pump_at(4)).replacing(1)]).status() == 201
    expect outlook() == "proposed with 58"
  })
}

test "a withdrawal brings back no reading that a correction set aside" {
  on_july_31(() => {
    enter([
      issue(alder, "2026-07-01", pump_at(0)),
      handover(alder, birch, "2026-07-20", pump_at(400)),
    ])
    _ = (read_meter(1, 900, "2026-07-21"), correct_meter(1, 30, "2026-07-10", 0))
    enter([gear_return(birch, "2026-07-25", pump_at(60))])
    withdraw(3)
    expect shown() == "30 on 2026-07-10, 70 left"
  })
}

test "a replacement's reading counts as entered then, even if a correction had set it aside" {
  with_empty_books(() => {
    passed = handover(alder, birch, "2026-07-09", pump_at(400))
    enter([issue(alder, "2026-07-01", pump_at(0)), passed])
    _ = correct_meter(1, 30, "2026-07-05", 0)
    expect shown() == "30 on 2026-07-05, 70 left"
    expect amend([], [passed.replacing(2)]).status() == 201
    expect shown() == "400 on 2026-07-09, -300 left"
    withdraw(2)
    expect shown() == "30 on 2026-07-05, 70 left"
  })
}

test "a service's reading shows once the higher one of its day has gone" {
  with_empty_books(() => {
    enter([
      issue(alder, "2026-07-01", pump_at(0)),
      handover(alder, birch, "2026-07-03", pump_at(400)),
    ])
    expect service(1, 50, "2026-07-03").status() == 200
    expect shown() == "400 on 2026-07-03, -250 left"
    withdraw(2)
    expect shown() == "50 on 2026-07-03, 100 left"
  })
}
