import keys
import server/scenarios
import ./scene {
  add_fire, add_item, add_pump, admin, ask_for, enter, handover, hose, issue, proposed, pump,
  read_meter, set_status, test_keys, with_server,
}

with scenarios
with Keys, keys.KeyChecks = test_keys()

test "hose is proposed from a fire that's winding down, until the other has enough" {
  with_server(() => {
    (alder, birch, item) = (add_fire("Alder"), add_fire("Birch"), add_item("Hose", "hose"))
    enter([issue(alder, "2027-02-01", hose(item, 50)), issue(birch, "2027-02-01", hose(item, 10))])
    _ = (ask_for(alder, item, `{"quantity":99}`), ask_for(birch, item, `{"quantity":40}`))
    expect proposed("hose") == "[]"

    _ = set_status(alder, "winding_down")
    expect proposed("hose") == `[{"from_fire_id":1,"to_fire_id":2,"item_id":1,"quantity":30}]`
    enter([handover(alder, birch, "2027-03-01", hose(item, 35))])
    expect proposed("hose") == "[]"
  })
}

fn hose_proposed() -> List<Text> {
  json.decode<List<HoseProposal>>(proposed("hose")).map(each => {
    "{each.quantity} of item {each.item_id} from {each.from_fire_id} to {each.to_fire_id}"
  })
}

test "each kind of hose counts by itself, and scarce hose goes to the fire that was added first" {
  with_server(() => {
    (alder, birch) = (add_fire("Alder"), add_fire("Birch"))
    (cedar, dogwood) = (add_fire("Cedar"), add_fire("Dogwood"))
    (thin, wide) = (add_item("Thin", "hose"), add_item("Wide", "hose"))
    enter([
      issue(alder, "2027-02-01", hose(thin, 20)),
      issue(alder, "2027-02-01", hose(wide, 7)),
      issue(birch, "2027-02-01", hose(thin, 15)),
      issue(cedar, "2027-02-01", hose(wide, 90)),
      issue(dogwood, "2027-02-01", hose(wide, 1)),
    ])
    _ = (ask_for(dogwood, thin, `{"quantity":40}`), ask_for(dogwood, wide, `{"quantity":4}`))
    _ = (ask_for(cedar, thin, `{"quantity":30}`), ask_for(birch, wide, `{"quantity":5}`))
    _ = (set_status(birch, "winding_down"), set_status(alder, "winding_down"))
    expect hose_proposed() == [
      "20 of item 1 from 1 to 3",
      "3 of item 2 from 1 to 4",
      "10 of item 1 from 2 to 3",
      "5 of item 1 from 2 to 4",
    ]
  })
}

fn pumps_proposed() -> List<Text> {
  json.decode<List<PumpProposal>>(proposed("pumps")).map(each => {
    "pump {each.pump_id} from {each.from_fire_id} to {each.to_fire_id}"
  })
}

test "in a mixed fleet, each pump is judged by its own meter and offered for its own model" {
  with_server(() => {
    (alder, birch) = (add_fire("Alder"), add_fire("Birch"))
    (cedar, dogwood) = (add_fire("Cedar"), add_fire("Dogwood"))
    (large, small) = (add_item("Mark 3", "pump"), add_item("Mini", "pump"))
    fleet = [
      (large, alder, 500),
      (large, alder, 300),
      (large, birch, 10),
      (small, birch, 0),
      (small, birch, 20),
      (small, cedar, 0),
      (small, dogwood, 500),  // It's due, but it still counts toward its fire's need.
    ]
    for at, (model, fire_id, hours) in fleet {
      enter([issue(fire_id, "2027-03-01", pump(add_pump(model, "P-{at + 1}"), hours))])
    }

    _ = ask_for(cedar, large, `{"quantity":2,"pump_hours":1}`)
    _ = ask_for(dogwood, large, `{"quantity":1,"pump_hours":400}`)
    _ = ask_for(dogwood, small, `{"quantity":2,"pump_hours":50}`)
    _ = (set_status(alder, "winding_down"), set_status(birch, "winding_down"))
    expect pumps_proposed() == ["pump 4 from 2 to 4", "pump 3 from 2 to 4", "pump 2 from 1 to 3"]
    expect proposed("unplaced_pumps.0.pump_id") == "1"
      and proposed("unplaced_pumps.1.pump_id") == "5"
    expect proposed("hose") == "[]"
  })
}

// Fire 1 is winding down with a new pump, and fire 2 wants one for 100 hours. March 1 is in its
// 24th hour at the date line, so a reading from today may be that old.
fn offer_pump() -> Int {
  (alder, birch, model) = (add_fire("Alder"), add_fire("Birch"), add_item("Mark 3", "pump"))
  id = add_pump(model, "P-1")
  enter([issue(alder, "2027-02-01", pump(id, 0))])
  _ = ask_for(birch, model, `{"quantity":1,"pump_hours":100}`)
  expect proposed("pumps") == "[]"
  _ = set_status(alder, "winding_down")
  id
}

test "a pump is proposed only while it can finish the job, and never when it's due" {
  with_server(() => {
    id = offer_pump()
    _ = read_meter(id, 376, "2027-03-01")
    expect proposed("pumps")
      == `[{"from_fire_id":1,"to_fire_id":2,"pump_id":1,"sure_hours_left":100}]`
    _ = read_meter(id, 377, "2027-03-01")
    expect proposed("pumps") == "[]" and proposed("unplaced_pumps.0.is_due") == "false"

    _ = (read_meter(id, 500, "2027-03-01"), ask_for(2, 1, `{"quantity":2,"pump_hours":1}`))
    expect proposed("pumps") == "[]" and proposed("unplaced_pumps.0.is_due") == "true"

    _ = admin().post("/pumps/{id}/services", `{"meter_hours":500,"on":"2027-03-01"}`)
    expect proposed("pumps.0.sure_hours_left") == "476" and proposed("unplaced_pumps") == "[]"
    enter([handover(1, 2, "2027-03-01", pump(id, 500))])
    expect proposed("pumps") == "[]"
  })
}

test "a pump that was read this morning with 5 hours left isn't proposed this afternoon" {
  with_server(() => {
    id = offer_pump()
    _ = (read_meter(id, 495, "2027-03-01"), ask_for(2, 1, `{"quantity":1,"pump_hours":1}`))
    scenarios.wait(6h)
    expect proposed("pumps") == "[]" and proposed("unplaced_pumps.0.sure_hours_left") == "-25"
  })
}

test "a pump is withdrawn when a correction shows that it's due, or that its reading is old" {
  with_server(() => {
    id = offer_pump()
    _ = admin().post("/pumps/{id}/services", `{"meter_hours":500,"on":"2027-03-01"}`)
    expect pumps_proposed() == ["pump 1 from 1 to 2"]

    unserviced = `{"meter_hours":500,"on":"2027-03-01","serviced_at":0}`
    old_reading = `{"meter_hours":500,"on":"2027-02-01","serviced_at":500}`
    expect admin().put("/pumps/{id}/meter", each(unserviced, old_reading)).status() == 200
    expect proposed("pumps") == "[]"
  })
}

test "a pump that may have fallen due waits for a new reading" {
  with_server(() => {
    id = offer_pump()
    scenarios.kill()
    scenarios.wait(24h * 21)
    scenarios.start([])
    expect proposed("pumps") == "[]" and proposed("unplaced_pumps.0.sure_hours_left") == "-28"
    _ = read_meter(id, 120, "2027-03-22")
    expect proposed("pumps.0.sure_hours_left") == "356"
  })
}

test "a pump that's due stays out when its meter is replaced" {
  with_server(() => {
    id = offer_pump()
    _ = read_meter(id, 520, "2027-03-01")
    new_meter = `{"meter_hours":0,"on":"2027-03-01","serviced_at":-520}`
    expect admin().put("/pumps/{id}/meter", new_meter).status() == 200
    expect proposed("pumps") == "[]" and proposed("unplaced_pumps.0.hours_left") == "-20"
  })
}
