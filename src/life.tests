// How much life a pump is given, which is never more than it has, however late its paperwork is.
import json
import keys
import random
import time
import server/scenarios { Reply }
import ./scene {
  add_fire, add_item, admin, alder, amend, ask_for, birch, correct_meter, enter, handover, issue,
  outlook, proposed, pump, read_meter, refusal, service, set_clock, set_status, test_keys,
  with_server,
}

with scenarios
with Keys, keys.KeyChecks = test_keys()

// Fire 1 is winding down, and fire 2 needs a pump of model 1.
fn add_job(hours: Int) {
  (_, _, model) = (add_fire("Alder"), add_fire("Birch"), add_item("Mark 3", "pump"))
  _ = set_status(alder, "winding_down")
  _ = ask_for(birch, model, json.object().put("quantity", 1).put("pump_hours", hours).finish())
}

// It needs a service after every 100 hours.
fn register(serial: Str, hours: Int, on: Str, serviced_at: Int = 0) -> Int {
  new = json.object().put("item_id", 1).put("serial", serial).put("service_interval", 100)
  body = new.put("meter_hours", hours).put("on", on).put("serviced_at", serviced_at).finish()
  admin().post("/pumps", body).int_at("id")
}

fn hours_left(id: Int) -> Int { admin().get("/pumps/{id}").int_at("hours_left") }

// ## Late services

test "a late service with the old meter's number doesn't get a due pump proposed" {
  with_server(() => {
    set_clock("2026-07-21T20:00:00Z")
    add_job(8)
    id = register("P-1", 90, "2026-07-01")
    _ = correct_meter(id, 0, "2026-07-06", -90)
    enter([issue(alder, "2026-07-07", pump(id, 0))])
    _ = read_meter(id, 105, "2026-07-21")

    late = [service(id, 85, "2026-06-30"), service(id, 90, "2026-07-06")]
    expect proposed("pumps") == "[]" and proposed("unplaced_pumps.0.is_due") == "true"
    expect late.all(reply => refusal(reply) == "409 before_correction") and hours_left(id) == -95
    expect correct_meter(id, 105, "2026-07-21", -5).int_at("hours_left") == -10
  })
}

test "nor does one for a pump that had its new meter when it was registered" {
  with_server(() => {
    set_clock("2026-07-21T20:00:00Z")
    add_job(8)
    id = register("P-1", 0, "2026-07-06", serviced_at: -90)
    enter([issue(alder, "2026-07-07", pump(id, 0))])
    _ = read_meter(id, 105, "2026-07-21")

    late = service(id, 85, "2026-06-30")
    expect proposed("pumps") == "[]" and refusal(late) == "409 before_correction"
    expect refusal(correct_meter(id, 85, "2026-07-05", 85)) == "409 before_correction"
    expect service(id, 105, "2026-07-21").int_at("hours_left") == 100
  })
}

test "a service has to be later than every correction, and one with an earlier date doesn't change that" {
  with_server(() => {
    add_job(8)
    id = register("P-1", 90, "2026-07-01")
    _ = correct_meter(id, 0, "2026-07-06", -90)
    expect service(id, 3, "2026-07-07").int_at("hours_left") == 100

    expect refusal(correct_meter(id, 0, "2026-07-02", -90)) == "409 before_correction"
    before = admin().get("/pumps/{id}").body
    refused = service(id, 90, "2026-07-04")
    expect refusal(refused) == "409 before_correction" and admin().get("/pumps/{id}").body == before
    expect refused.contains("on 2026-07-06,") and refused.contains("serviced_at")

    uncorrected = register("P-2", 90, "2026-07-01")
    expect service(uncorrected, 85, "2026-06-30").int_at("hours_left") == 95
  })
}

// ## Late movements

test "a movement's reading from before a correction is ignored, and never refused" {
  with_server(() => {
    add_job(8)
    id = register("P-1", 0, "2026-06-01")
    enter([issue(alder, "2026-07-01", pump(id, 90))])
    _ = correct_meter(id, 0, "2026-07-06", -95)
    expect handover(alder, birch, each("2026-07-03", "2026-07-05"), pump(id, 92)).send().status()
      == 201
    expect admin().get("/pumps/{id}/whereabouts").int_at("fire_id") == 2
    expect admin().get("/pumps/{id}").int_at("meter_hours") == 0 and hours_left(id) == 5
  })
}

test "so is one from the correction's own day, but a late reading by itself is still refused" {
  with_server(() => {
    add_job(8)
    id = register("P-1", 0, "2026-06-01")
    enter([issue(alder, "2026-07-01", pump(id, 90))])
    _ = correct_meter(id, 0, "2026-07-06", -95)
    expect refusal(read_meter(id, 92, "2026-07-03")) == "409 meter_backward"
    expect handover(alder, birch, "2026-07-06", pump(id, 3)).send().status() == 201
      and hours_left(id) == 5
  })
}

// ## Readings that have a time

// Pump 1 is spare, and wanted for 24 hours. The scene's calls are all made just before 20:00 UTC.
fn offer_pump_on_july_10() {
  set_clock("2026-07-10T19:59:00Z")
  add_job(24)
  enter([issue(alder, "2026-07-01", pump(register("P-1", 0, "2026-07-01"), 0))])
}

fn read_at(hours: Int, on: Str, at: Str) -> Reply {
  body = json.object().put("meter_hours", hours).put("on", on).put("at", at).finish()
  admin().post("/pumps/1/readings", body)
}

test "unread hours count from a reading's time, unless it's a lower one or has been corrected" {
  with_server(() => {
    offer_pump_on_july_10()
    _ = read_meter(1, 60, "2026-07-10")
    expect outlook() == "unplaced with 6"
    _ = read_at(60, "2026-07-10", "2026-07-10T11:30:00-07:00")
    expect outlook() == "proposed with 38"
    expect read_at(55, "2026-07-10", "2026-07-10T12:50:00-07:00").status() == 200
    expect outlook() == "proposed with 38"
    _ = correct_meter(1, 60, "2026-07-10", 0)
    expect outlook() == "unplaced with 6"
  })
}

test "the latest time stands until a reading's day begins after it" {
  with_server(() => {
    offer_pump_on_july_10()
    _ = read_at(50, "2026-07-10", "2026-07-10T08:30:00Z")
    expect outlook() == "proposed with 38"
    _ = read_at(50, "2026-07-10", "2026-07-10T01:30:00Z")
    expect outlook() == "proposed with 38"
    _ = read_meter(1, 51, "2026-07-10")
    expect outlook() == "proposed with 37"
    _ = read_at(52, "2026-07-10", "2026-07-10T01:30:00Z")
    expect outlook() == "proposed with 36"
    _ = service(1, 52, "2026-07-10")
    expect outlook() == "proposed with 88"
    _ = read_meter(1, 52, "2026-07-11")  // That day began at 10:00.
    expect outlook() == "proposed with 90"
  })
}

test "a time needs an offset, has to have come, and has to be on its day somewhere" {
  with_server(() => {
    offer_pump_on_july_10()
    before = (admin().get("/pumps/1").body, outlook())
    expect refusal(read_at(60, "2026-07-10", "2026-07-10T14:00:00-07:00")) == "400 future_date"
    expect read_at(60, "2026-07-10", "2026-07-10T11:30:00").status() == 400
    expect read_at(60, "2026-07-10", "2026-07-10").status() == 400
    for at in [
      "2026-07-10T11:30:00-07:00", "2026-07-07T23:59:59+14:00", "2026-07-09T00:00:00-12:00",
    ] {
      expect refusal(read_at(60, "2026-07-08", at)) == "400 wrong_day"
    }

    timed = `{"meter_hours":60,"on":"2026-07-10","at":"2026-07-10T11:30:00-07:00"}`
    expect admin().post("/pumps/1/services", timed).status() == 400
    expect (admin().get("/pumps/1").body, outlook()) == before

    expect read_at(60, "2026-07-08", "2026-07-08T00:00:00+14:00").status() == 200
    expect read_at(60, "2026-07-08", "2026-07-08T23:59:59.999999999-12:00").status() == 200
    expect outlook() == "unplaced with 8"
  })
}

// ## A real pump

// A true reading, service or correction, which hasn't been entered yet.
data Paper { route: Text, on: Text, body: Text }

// What happens to pump 1 in the field, whatever the server has been told. `zone` is its offset from
// UTC, and `worn` is how long it has run since its last service.
type RealPump { rng: random.Rng, zone: Duration, shown: Int, worn: Int, late: List<Paper> = [] }

fn RealPump.today(self) -> Text { "{time.date(Clock.now() + @zone)}" }

// Half of the time it runs without a stop.
fn RealPump.run(edit self) {
  hours = 1 + @rng.below(30)
  running = if @rng.below(2) == 0 { hours } else { @rng.below(hours) }
  scenarios.move_clock(1h * hours)
  @shown += running
  @worn += running
}

fn RealPump.write_down(edit self, route: Str) {
  var body = json.object().put("meter_hours", @shown).put("on", @today())
  if route == "readings" and @rng.below(3) > 0 { body = body.put("at", Clock.now()) }
  if route == "meter" { body = body.put("serviced_at", @shown - @worn) }
  @late.push(Paper { route, on: @today(), body: body.finish() })
}

fn RealPump.replace_meter(edit self) {
  // Nothing could tell that a correction from earlier today is of the old meter.
  today = @today()
  @late.retain(paper => paper.route != "meter" or paper.on != today)
  @shown = if @rng.below(2) == 0 { 0 } else { @rng.below(200) }
  expect correct_meter(1, @shown, @today(), @shown - @worn).status() == 200
}

fn RealPump.enter_any_paper(edit self) {
  if @late.is_empty() { return }
  paper = @late.swap_remove(@rng.below(@late.size))
  method = if paper.route == "meter" { "PUT" } else { "POST" }
  expect admin().call(method, "/pumps/1/{paper.route}", paper.body).status() is 200 | 409
}

test "however late its papers are, a pump is never sure of more life than it has" (seed: u32) {
  set_time_limit(120s)
  var rng = random.new(seed)
  (zone, shown) = (1h * (rng.below(27) - 12), rng.below(100))
  var real = RealPump { rng, zone, shown, worn: shown }
  with_server(() => {
    add_job(1000)  // No pump lasts that long, so it's always listed as unplaced.
    enter([issue(alder, real.today(), pump(register("P-1", shown, real.today()), shown))])
    for _ in 0..80 {
      match real.rng.below(13) {
        0..=3 => real.run()
        4..=6 => real.write_down("readings")
        7..=8 => {
          real.worn = 0
          real.write_down("services")
        }
        9 => real.replace_meter()
        10 => real.write_down("meter")
        else => for _ in 0..2 { real.enter_any_paper() }
      }

      expect admin().get("/proposals").int_at("unplaced_pumps.0.sure_hours_left") <= 100 - real.worn
    }
  })
}

// The pump goes to Birch and straight back, so these papers fit in whenever they're entered. `id`
// is the first movement's once they have been, and entering them again replaces both.
data Trip { hours: Int, on: Text, id: Int? = none }

fn Trip.enter(edit self) -> Reply {
  gear = pump(1, @hours)
  (out, back) = (handover(alder, birch, @on, gear), handover(birch, alder, @on, gear))
  reply = if @id is some(id) {
    amend([], [out.replacing(id), back.replacing(id + 1)])
  } else {
    amend([], [out, back])
  }

  if reply.status() == 201 { @id = reply.int_at("movements.0.id") }
  reply
}

test "a true movement is always taken, and never shows more than the present meter" (seed: u32) {
  set_time_limit(120s)
  var real = RealPump { rng: random.new(seed), zone: 0s, shown: 50, worn: 50 }, trips = List<Trip>()
  with_server(() => {
    add_job(1000)
    enter([issue(alder, real.today(), pump(register("P-1", 50, real.today()), 50))])
    for _ in 0..40 {
      match real.rng.below(8) {
        0..=1 => real.run()
        2..=3 => trips.push(Trip { hours: real.shown, on: real.today() })
        4 => real.replace_meter()
        else => if not trips.is_empty() {
          at = real.rng.below(trips.size)
          expect trips[at].enter().status() == 201
        }
      }

      expect admin().get("/pumps/1").int_at("meter_hours") <= real.shown
    }
  })
}

fn Trip.withdraw(self) {
  id = @id else return
  expect amend([id, id + 1], []).status() == 201
}

test "once its slips are withdrawn, a pump is never sure of more life than it has" (seed: u32) {
  set_time_limit(120s)
  var rng = random.new(seed)
  zone = 1h * (rng.below(27) - 12)
  var real = RealPump { rng, zone, shown: 0, worn: 0 }, trips = List<Trip>()
  with_server(() => {
    add_job(1000)
    enter([issue(alder, real.today(), pump(register("P-1", 0, real.today()), 0))])
    for _ in 0..40 {
      match real.rng.below(13) {
        0..=3 => real.run()
        4 => real.write_down("readings")
        5 => {
          real.worn = 0
          real.write_down("services")
        }
        6 => real.replace_meter()
        7..=8 => {
          trips.push(Trip { hours: real.shown, on: real.today() })
          _ = trips[real.rng.below(trips.size)].enter()
        }
        9 => if not trips.is_empty() { trips.swap_remove(real.rng.below(trips.size)).withdraw() }
        10 => real.enter_any_paper()
        else => {
          // It has today's date with older or higher hours, and true papers come in while it
          // stands.
          typed = admin().get("/pumps/1").int_at("meter_hours") + 400 * real.rng.below(2)
          var slip = Trip { hours: typed, on: real.today() }
          _ = slip.enter()
          real.enter_any_paper()
          slip.withdraw()
        }
      }

      expect admin().get("/proposals").int_at("unplaced_pumps.0.sure_hours_left") <= 100 - real.worn
    }
  })
}
