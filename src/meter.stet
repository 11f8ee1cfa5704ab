// A pump's hour meter, and the life that it has left before its next service.
import sql { Row }
import time { Date }
import ./values { Hours }

// `service_due_at` is what the meter will show when the pump is due.
pub data Meter { meter_hours: Hours, read_on: Date, service_due_at: Int }
pub Meter is Row

pub fn Meter.is_due(self) -> Bool { @meter_hours >= @service_due_at }

// This is negative if the service is overdue.
pub fn Meter.hours_left(self) -> Int { @service_due_at - @meter_hours }

// The life that's left if the pump has run day and night since its meter was read. A reading has no
// time or zone, so it may be as old as its day is.
pub fn Meter.sure_hours_left(self, now: Moment) -> Int {
  unread = now - values.earliest_moment(@read_on)
  @hours_left() - max(unread.micros(), 0).ceil_div(1h.micros())
}

// Returns none if the meter would have had to run backward. Paperwork can arrive late, so an older
// reading is accepted, and changes nothing.
pub fn Meter.with_reading(self, hours: Hours, on: Date) -> Meter? {
  // A reading never gives a pump more life.
  claim if result is some(next) {
    next.meter_hours >= max(@meter_hours, hours) and next.service_due_at == @service_due_at
  }

  if on > @read_on and hours < @meter_hours { return none }
  if on < @read_on and hours > @meter_hours { return none }
  Meter {
    ..self,
    meter_hours: max(hours, @meter_hours),
    read_on: if on > @read_on { on } else { @read_on },
  }
}
