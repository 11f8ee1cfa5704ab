// Matches the gear at fires that are winding down with what the active fires lack.
import json { Json }
import sql { Row }
import ./meter { Meter }
import ./values { PositiveHours }

// An amount of one item that a fire can spare, or that it lacks.
pub data Count { fire_id: Int, item_id: Int, quantity: Size }
pub Count is Row

spec fn total_for(counts: [Count], fire_id: Int, item_id: Int) -> Int {
  counts.sum(count => if count.fire_id == fire_id and count.item_id == item_id {
    count.quantity
  } else {
    0
  })
}

pub data HoseProposal { from_fire_id: Int, to_fire_id: Int, item_id: Int, quantity: Int }
pub HoseProposal is Json

spec fn sent_by(proposals: [HoseProposal], fire_id: Int, item_id: Int) -> Int {
  proposals.sum(each => if each.from_fire_id == fire_id and each.item_id == item_id {
    each.quantity
  } else {
    0
  })
}

// Shortages are met in the order given.
pub fn match_hose(spare: [Count], shortages: [Count]) -> List<HoseProposal> {
  // No fire is asked for more than it has.
  claim every fire_id: Int {
    every item_id: Int {
      sent_by(result, fire_id, item_id) <= total_for(spare, fire_id, item_id)
    }
  }

  var proposals = List<HoseProposal>(), unmet = copy shortages
  for at, offer in spare {
    invariant every fire_id: Int {
      every item_id: Int {
        sent_by(proposals, fire_id, item_id) <= total_for(spare[..at], fire_id, item_id)
      }
    }

    proposals.append(share_out(offer, edit unmet))
  }

  proposals
}

fn share_out(offer: Count, edit unmet: List<Count>) -> List<HoseProposal> {
  claim every fire_id: Int {
    every item_id: Int {
      sent_by(result, fire_id, item_id) <= total_for([offer], fire_id, item_id)
    }
  }

  var proposals = List<HoseProposal>(), left = offer.quantity
  for edit shortage in unmet {
    invariant every fire_id: Int {
      every item_id: Int {
        sent_by(proposals, fire_id, item_id)
          == if offer.fire_id == fire_id and offer.item_id == item_id {
            offer.quantity - left
          } else {
            0
          }
      }
    }

    quantity = min(left, shortage.quantity)
    if shortage.item_id != offer.item_id or quantity == 0 { continue }
    left -= quantity
    shortage.quantity -= quantity
    proposals.push(HoseProposal {
      from_fire_id: offer.fire_id,
      to_fire_id: shortage.fire_id,
      item_id: offer.item_id,
      quantity,
    })
  }

  proposals
}

pub data SparePump { pump_id: Int, fire_id: Int, item_id: Int, meter: Meter }
pub SparePump is Row

pub data PumpShortage { fire_id: Int, item_id: Int, quantity: Size, pump_hours: PositiveHours }

pub data PumpProposal { from_fire_id: Int, to_fire_id: Int, pump_id: Int, sure_hours_left: Int }
pub PumpProposal is Json

spec fn times_proposed(proposals: [PumpProposal], id: Int) -> Int {
  proposals.count(proposal => proposal.pump_id == id)
}

spec fn times_listed_not_due(spare: [SparePump], id: Int) -> Int {
  spare.count(pump => pump.pump_id == id and pump.meter.meter_hours < pump.meter.service_due_at)
}

// The pumps with the most life go first, so the worn ones are left to go back for service. Each
// takes the longest job that it can finish, which leaves the short jobs for those that follow.
pub fn match_pumps(
  spare: [SparePump],
  shortages: [PumpShortage],
  now: Moment,
) -> List<PumpProposal> {
  // A pump that's due for service is never proposed, and no other is proposed twice.
  claim every id: Int {
    times_proposed(result, id) <= times_listed_not_due(spare, id)
  }

  // It's of the model that was asked for, and won't fall due before the job is done.
  claim every proposal in result { is_sound(proposal, spare, shortages, now) }

  jobs = shortages.sorted_by(job => -job.pump_hours)
  freshest_first = spare.sorted_by(pump => -pump.meter.sure_hours_left(now))
  var proposals = List<PumpProposal>(), unmet = jobs.map(job => job.quantity)
  for done, pump in freshest_first {
    invariant every id: Int {
      times_proposed(proposals, id) <= times_listed_not_due(freshest_first[..done], id)
    }

    sure_hours_left = pump.meter.sure_hours_left(now)
    at = first_job_for(pump.item_id, sure_hours_left, jobs, unmet) else continue
    unmet[at] -= 1
    proposals.push(PumpProposal {
      from_fire_id: pump.fire_id,
      to_fire_id: jobs[at].fire_id,
      pump_id: pump.pump_id,
      sure_hours_left,
    })
  }

  proposals
}

spec fn is_sound(
  proposal: PumpProposal,
  spare: [SparePump],
  jobs: [PumpShortage],
  now: Moment,
) -> Bool {
  any pump in spare {
    pump.pump_id == proposal.pump_id
      and pump.fire_id == proposal.from_fire_id
      and any job in jobs { job.fire_id == proposal.to_fire_id and suits(pump, job, now) }
  }
}

// The pump may have run without a stop since the day of its reading began at the date line, or
// since the time of a reading if that's later.
spec fn suits(pump: SparePump, job: PumpShortage, now: Moment) -> Bool {
  hour = 1h.micros()
  day_began = pump.meter.read_on.start_of_day().micros() - 14 * hour
  since = if pump.meter.read_at is some(at) { max(at.micros(), day_began) } else { day_began }
  unread = max(now.micros() - since, 0)
  pump.item_id == job.item_id
    and (pump.meter.meter_hours + job.pump_hours) * hour + unread
      <= pump.meter.service_due_at * hour
}

fn first_job_for(item_id: Int, hours: Int, jobs: [PumpShortage], unmet: [Size]) -> Int? {
  claim if result is some(at) {
    0 <= at < jobs.size and jobs[at].item_id == item_id and jobs[at].pump_hours <= hours
  }

  for at, job in jobs {
    if job.item_id == item_id and job.pump_hours <= hours and unmet[at] > 0 { return at }
  }

  none
}
