// A pump is never given life that it doesn't have, however late its paperwork is.
import json
import keys
import random
import time
import server/scenarios
import ./scene {
  add_fire, add_item, admin, ask_for, correct_meter, pump, read_meter, refusal, service, set_status,
  test_keys, with_server,
}

with scenarios
with Keys, keys.KeyChecks = test_keys()

fn set_clock(to: Str) {
  moment = time.parse(to) else panic("that isn't a moment")
  scenarios.move_clock(moment - Clock.now())
}

// Fire 1 is winding down, and fire 2 needs a pump of model 1.
fn add_job(hours: Int) {
  (alder, birch, model) = (add_fire("Alder"), add_fire("Birch"), add_item("Mark 3", "pump"))
  _ = set_status(alder, "winding_down")
  _ = ask_for(birch, model, json.object().put("quantity", 1).put("pump_hours", hours).finish())
}

// It needs a service after every 100 hours.
fn register(serial: Str, hours: Int, on: Str, serviced_at: Int = 0) -> Int {
  new = json.object().put("item_id", 1).put("serial", serial).put("service_interval", 100)
  body = new.put("meter_hours", hours).put("on", on).put("serviced_at", serviced_at).finish()
  admin().post("/pumps", body).int_at("id")
}

fn send_to_fire(id: Int, hours: Int, on: Str) {
  body = `{"to_fire_id":1,"on":` + "{json.quote(on)},{pump(id, hours)}}"
  expect admin().post("/issues", body).status() == 201
}

fn hours_left(id: Int) -> Int { admin().get("/pumps/{id}").int_at("hours_left") }

fn proposed(part: Str) -> Text { admin().get("/proposals").json_at(part) }

test "a late service with the old meter's number doesn't get a due pump proposed" {
  with_server(() => {
    set_clock("2026-07-21T20:00:00Z")
    add_job(8)
    id = register("P-1", 90, "2026-07-01")
    _ = correct_meter(id, 0, "2026-07-06", -90)
    send_to_fire(id, 0, "2026-07-07")
    _ = read_meter(id, 105, "2026-07-21")

    late = [service(id, 85, "2026-06-30"), service(id, 90, "2026-07-06")]
    expect proposed("pumps") == "[]" and proposed("unplaced_pumps.0.is_due") == "true"
    expect late.all(reply => refusal(reply) == "409 before_correction") and hours_left(id) == -95
    expect correct_meter(id, 105, "2026-07-21", -5).int_at("hours_left") == -10
  })
}

test "nor does one for a pump that had its new meter when it was registered" {
  with_server(() => {
    set_clock("2026-07-21T20:00:00Z")
    add_job(8)
    id = register("P-1", 0, "2026-07-06", serviced_at: -90)
    send_to_fire(id, 0, "2026-07-07")
    _ = read_meter(id, 105, "2026-07-21")

    late = service(id, 85, "2026-06-30")
    expect proposed("pumps") == "[]" and refusal(late) == "409 before_correction"
    expect service(id, 105, "2026-07-21").int_at("hours_left") == 100
  })
}

test "a service has to be later than every correction, even after one with an earlier date" {
  with_server(() => {
    add_job(8)
    id = register("P-1", 90, "2026-07-01")
    _ = correct_meter(id, 0, "2026-07-06", -90)
    expect service(id, 3, "2026-07-07").int_at("hours_left") == 100

    _ = correct_meter(id, 0, "2026-07-02", -90)
    before = admin().get("/pumps/{id}").body
    refused = service(id, 90, "2026-07-04")
    expect refusal(refused) == "409 before_correction" and admin().get("/pumps/{id}").body == before
    expect refused.contains("on 2026-07-06,") and refused.contains("serviced_at")

    uncorrected = register("P-2", 90, "2026-07-01")
    expect service(uncorrected, 85, "2026-06-30").int_at("hours_left") == 95
  })
}

// ## A real pump

// A true reading or service, which hasn't been entered yet.
data Paper { route: Text, body: Text }

// What happens to pump 1 in the field, whatever the server has been told. `zone` is its offset from
// UTC, and `worn` is how long it has run since its last service.
type RealPump { rng: random.Rng, zone: Duration, shown: Int, worn: Int, late: List<Paper> = [] }

fn RealPump.today(self) -> Text { "{time.date(Clock.now() + @zone)}" }

// Half of the time it runs without a stop.
fn RealPump.run(edit self) {
  hours = 1 + @rng.below(30)
  running = if @rng.below(2) == 0 { hours } else { @rng.below(hours) }
  scenarios.move_clock(1h * hours)
  @shown += running
  @worn += running
}

fn RealPump.write_down(edit self, route: Str) {
  body = json.object().put("meter_hours", @shown).put("on", @today())
  @late.push(Paper { route, body: body.finish() })
}

fn RealPump.replace_meter(edit self) {
  @shown = if @rng.below(2) == 0 { 0 } else { @rng.below(200) }
  expect correct_meter(1, @shown, @today(), @shown - @worn).status() == 200
}

fn RealPump.enter_any_paper(edit self) {
  if @late.is_empty() { return }
  paper = @late.swap_remove(@rng.below(@late.size))
  expect admin().post("/pumps/1/{paper.route}", paper.body).status() is 200 | 409
}

test "however late its papers are, a pump is never sure of more life than it has" (seed: u32) {
  set_time_limit(120s)
  var rng = random.new(seed)
  (zone, shown) = (1h * (rng.below(27) - 12), rng.below(100))
  var real = RealPump { rng, zone, shown, worn: shown }
  with_server(() => {
    add_job(1000)  // No pump lasts that long, so it's always listed as unplaced.
    send_to_fire(register("P-1", shown, real.today()), shown, real.today())
    for _ in 0..80 {
      match real.rng.below(12) {
        0..=3 => real.run()
        4..=6 => real.write_down("readings")
        7..=8 => {
          real.worn = 0
          real.write_down("services")
        }
        9 => real.replace_meter()
        else => for _ in 0..2 { real.enter_any_paper() }
      }

      expect admin().get("/proposals").int_at("unplaced_pumps.0.sure_hours_left") <= 100 - real.worn
    }
  })
}
