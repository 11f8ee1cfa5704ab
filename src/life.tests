// A real pump runs in the field, and its papers are entered late and out of order. The server never
// gives it more life than it has.
import json
import keys
import random
import time
import server/scenarios { Reply }
import ./scene {
  add_job, add_pump, admin, alder, amend, birch, correct_meter, enter, handover, issue, pump,
  test_keys, with_server,
}

with scenarios
with Keys, keys.KeyChecks = test_keys()

// A true reading, service or correction, which hasn't been entered yet.
data Entry { route: Text, on: Text, body: Text }

// What happens to pump 1 in the field, whatever the server has been told. `zone` is its offset from
// UTC, and `worn` is how long it has run since its last service.
type RealPump { rng: random.Rng, zone: Duration, shown: Int, worn: Int, late: List<Entry> = [] }

fn RealPump.today(self) -> Text { "{time.date(Clock.now() + @zone)}" }

// Half of the time it runs without a stop.
fn RealPump.run(edit self) {
  hours = 1 + @rng.below(30)
  running = if @rng.below(2) == 0 { hours } else { @rng.below(hours) }
  scenarios.move_clock(1h * hours)
  @shown += running
  @worn += running
}

fn RealPump.write_down(edit self, route: Str) {
  var body = json.object().put("meter_hours", @shown).put("on", @today())
  if route == "readings" and @rng.below(3) > 0 { body = body.put("at", Clock.now()) }
  if route == "meter" { body = body.put("serviced_at", @shown - @worn) }
  @late.push(Entry { route, on: @today(), body: body.finish() })
}

fn RealPump.replace_meter(edit self) {
  // Nothing could tell that a correction from earlier today is of the old meter.
  today = @today()
  @late.retain(entry => entry.route != "meter" or entry.on != today)
  @shown = if @rng.below(2) == 0 { 0 } else { @rng.below(200) }
  expect correct_meter(1, @shown, @today(), @shown - @worn).status() == 200
}

fn RealPump.type_any_entry(edit self) {
  if @late.is_empty() { return }
  entry = @late.swap_remove(@rng.below(@late.size))
  method = if entry.route == "meter" { "PUT" } else { "POST" }
  expect admin().call(method, "/pumps/1/{entry.route}", entry.body).status() is 200 | 409
}

test "however late its papers are, a pump is never sure of more life than it has" (seed: u32) {
  set_time_limit(120s)
  var rng = random.new(seed)
  (zone, shown) = (1h * (rng.below(27) - 12), rng.below(100))
  var real = RealPump { rng, zone, shown, worn: shown }
  with_server(() => {
    add_job(1000)  // No pump lasts that long, so it's always listed as unplaced.
    id = add_pump(1, "P-1", interval: 100, hours: shown, on: real.today())
    enter([issue(alder, real.today(), pump(id, shown))])
    for _ in 0..80 {
      match real.rng.below(13) {
        0..=3 => real.run()
        4..=6 => real.write_down("readings")
        7..=8 => {
          real.worn = 0
          real.write_down("services")
        }
        9 => real.replace_meter()
        10 => real.write_down("meter")
        else => for _ in 0..2 { real.type_any_entry() }
      }

      expect admin().get("/proposals").int_at("unplaced_pumps.0.sure_hours_left") <= 100 - real.worn
    }
  })
}

// The pump goes to Birch and straight back, so these papers fit in whenever they're entered. `id`
// is the first movement's once they have been, and entering them again replaces both.
data Trip { hours: Int, on: Text, id: Int? = none }

fn Trip.enter(edit self) -> Reply {
  gear = pump(1, @hours)
  (out, back) = (handover(alder, birch, @on, gear), handover(birch, alder, @on, gear))
  reply = if @id is some(id) {
    amend([], [out.replacing(id), back.replacing(id + 1)])
  } else {
    amend([], [out, back])
  }

  if reply.status() == 201 { @id = reply.int_at("movements.0.id") }
  reply
}

test "a true movement is always taken, and never shows more than the present meter" (seed: u32) {
  set_time_limit(120s)
  var real = RealPump { rng: random.new(seed), zone: 0s, shown: 50, worn: 50 }, trips = List<Trip>()
  with_server(() => {
    add_job(1000)
    id = add_pump(1, "P-1", interval: 100, hours: 50, on: real.today())
    enter([issue(alder, real.today(), pump(id, 50))])
    for _ in 0..40 {
      match real.rng.below(8) {
        0..=1 => real.run()
        2..=3 => trips.push(Trip { hours: real.shown, on: real.today() })
        4 => real.replace_meter()
        else => if not trips.is_empty() {
          at = real.rng.below(trips.size)
          expect trips[at].enter().status() == 201
        }
      }

      expect admin().get("/pumps/1").int_at("meter_hours") <= real.shown
    }
  })
}

fn Trip.withdraw(self) {
  id = @id else return
  expect amend([id, id + 1], []).status() == 201
}

test "once its slips are withdrawn, a pump is never sure of more life than it has" (seed: u32) {
  set_time_limit(120s)
  var rng = random.new(seed)
  zone = 1h * (rng.below(27) - 12)
  var real = RealPump { rng, zone, shown: 0, worn: 0 }, trips = List<Trip>()
  with_server(() => {
    add_job(1000)
    id = add_pump(1, "P-1", interval: 100, hours: 0, on: real.today())
    enter([issue(alder, real.today(), pump(id, 0))])
    for _ in 0..40 {
      match real.rng.below(13) {
        0..=3 => real.run()
        4 => real.write_down("readings")
        5 => {
          real.worn = 0
          real.write_down("services")
        }
        6 => real.replace_meter()
        7..=8 => {
          trips.push(Trip { hours: real.shown, on: real.today() })
          _ = trips[real.rng.below(trips.size)].enter()
        }
        9 => if not trips.is_empty() { trips.swap_remove(real.rng.below(trips.size)).withdraw() }
        10 => real.type_any_entry()
        else => {
          // It has today's date with older or higher hours, and true papers come in while it
          // stands.
          typed = admin().get("/pumps/1").int_at("meter_hours") + 400 * real.rng.below(2)
          var slip = Trip { hours: typed, on: real.today() }
          _ = slip.enter()
          real.type_any_entry()
          slip.withdraw()
        }
      }

      expect admin().get("/proposals").int_at("unplaced_pumps.0.sure_hours_left") <= 100 - real.worn
    }
  })
}
