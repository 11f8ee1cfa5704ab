import time { Date }

fn july(day: Int) -> Date { Date.of(2026, 7, day) else panic("July has that day") }

// When that day of July begins at the date line.
fn start_of(day: Int) -> Moment { july(day).start_of_day() - 14h }

// Its meter was read on July 10.
fn spare_pump(pump_id: Int, hours_left: Int) -> SparePump {
  gauge = Meter.of(100, meter.Reading { hours: 100 - hours_left, on: july(10) }, 0)
    else panic("it has never been serviced")
  SparePump { pump_id, fire_id: 99, item_id: 1, meter: gauge }
}

fn job_of(fire_id: Int, pump_hours: PositiveHours, quantity: Size = 1) -> PumpShortage {
  PumpShortage { fire_id, item_id: 1, quantity, pump_hours }
}

fn pairs(proposals: [PumpProposal]) -> List<(Int, Int)> {
  proposals.map(proposal => (proposal.pump_id, proposal.to_fire_id))
}

test "a pump that's due or overdue stays out, even if its reading is dated tomorrow" {
  spare = [spare_pump(1, 0), spare_pump(2, -5), spare_pump(3, 1)]
  expect pairs(match_pumps(spare, [job_of(7, 1, 3)], start_of(each(9, 10)))) == [(3, 7)]
}

test "each day without a reading takes 24 hours off a pump's life" {
  expect pairs(match_pumps([spare_pump(1, 58)], [job_of(7, 10)], start_of(12))) == [(1, 7)]
  expect match_pumps([spare_pump(1, 57)], [job_of(7, 10)], start_of(12)).is_empty()
}

test "so does each hour that has begun on the day of the reading" {
  (spare, jobs) = ([spare_pump(1, 15)], [job_of(7, 10)])
  expect pairs(match_pumps(spare, jobs, start_of(10) + 5h)) == [(1, 7)]
  expect match_pumps(spare, jobs, start_of(10) + 5h + 1ms).is_empty()
}

test "the freshest pump takes the longest job" {
  spare = [spare_pump(1, 20), spare_pump(2, 90), spare_pump(3, 30)]
  expect pairs(match_pumps(spare, [job_of(7, 10), job_of(8, 80)], start_of(10))) == [(2, 8), (3, 7)]
}

type Few = Int where 1 <= it <= 6

// Tries every way of giving out the pumps.
fn most_matches(lives: [Few], jobs: [Few]) -> Int {
  life = lives.first() else return 0
  var most = most_matches(lives[1..], jobs)
  for at, hours in jobs {
    if hours <= life {
      most = max(most, 1 + most_matches(lives[1..], jobs[..at] + jobs[at + 1..]))
    }
  }

  most
}

test "no other matching would place more pumps" (lives: [Few; 5], jobs: [Few; 4]) {
  spare = List.filled_by(5, at => spare_pump(at, lives[at]))
  proposals = match_pumps(spare, List.filled_by(4, at => job_of(at, jobs[at])), start_of(10))
  expect proposals.size == most_matches(lives, jobs)
  expect Set.of(proposals.map(proposal => proposal.to_fire_id)).size == proposals.size
}

fn counts(lines: [(Few, u8)]) -> List<Count> {
  List.filled_by(lines.size, at => Count {
    fire_id: at,
    item_id: lines[at].0,
    quantity: lines[at].1,
  })
}

test "each fire in turn is offered what it lacks, while that kind of hose lasts" (
  spare: [(Few, u8)],
  lacking: [(Few, u8)],
) {
  proposals = match_hose(counts(spare), counts(lacking))
  var left = Map<Int, Int>()
  for offer in counts(spare) { left.get_or_insert(offer.item_id, 0) += offer.quantity }
  for shortage in counts(lacking) {
    offered =
      proposals.filter(each => each.to_fire_id == shortage.fire_id).sum(each => each.quantity)
    edit available = left.get_or_insert(shortage.item_id, 0)
    expect offered == min(shortage.quantity, available)
    available -= offered
  }
}
