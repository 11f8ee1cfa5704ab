// A pump's hour meter, and the life that it has left before its next service.
import json { Json }
import sql { Row }
import time { Date }
import ./values { Day, Hours, PositiveHours, ServicedAt }

// What a meter showed on some day. Only one that's sent by itself can give its time, in `at`.
pub data Reading { hours: Hours, on: Day, at: Moment? = none }

pub Reading is Json { hours as "meter_hours" }

pub Reading is Row {
  hours as "meter_hours"
  on as "read_on"
  at as "read_at"
}

// `service_due_at` is what the meter will show when the pump is due. A number from `corrected_on`
// or earlier may be another meter's. `read_at` is the latest time that a reading gave, if any did.
pub type Meter {
  pub readonly service_interval: PositiveHours,
  pub readonly meter_hours: Hours,
  pub readonly read_on: Date,
  pub readonly read_at: Moment?,
  pub readonly service_due_at: Int,
  pub readonly corrected_on: Date?,
}
  // No pump has more life than a service would give it now.
  claim @service_due_at <= @meter_hours + @service_interval

pub Meter is Row

// Returns none if the last service is yet to come. One from before the meter's zero shows that the
// meter has been replaced, so that counts as a correction.
pub fn Meter.of(interval: PositiveHours, reading: Reading, serviced_at: ServicedAt) -> Meter? {
  claim (result is none) == (serviced_at > reading.hours)
  claim if result is some(made) {
    made.meter_hours == reading.hours
      and made.read_on == reading.on
      and made.read_at == reading.at
      and made.service_interval == interval
      and made.serviced_at() == serviced_at
      and made.corrected_on == (if serviced_at < 0 { some(reading.on) } else { none })
  }

  if serviced_at > reading.hours { return none }
  Meter {
    service_interval: interval,
    meter_hours: reading.hours,
    read_on: reading.on,
    read_at: reading.at,
    service_due_at: serviced_at + interval,
    corrected_on: if serviced_at < 0 { some(reading.on) } else { none },
  }
}

// Only the interval is kept from the meter that was wrong, unless a new one is given. A correction
// from before the latest one could bring back a meter that has been replaced.
pub fn Meter.corrected(
  self,
  interval: PositiveHours?,
  reading: Reading,
  serviced_at: ServicedAt,
) -> Meter? {
  proved require not (@corrected_on is some(latest) and reading.on < latest)
  claim (result is none) == (serviced_at > reading.hours)

  next = try Meter.of(interval else @service_interval, reading, serviced_at)
  Meter { ..next, corrected_on: reading.on }
}

// The day of the latest correction, if that's `day` or later.
pub fn Meter.correction_since(self, day: Date) -> Date? {
  claim result == (if @is_in_doubt_on(day) { @corrected_on } else { none })

  latest = try @corrected_on
  if day > latest { none } else { latest }
}

pub spec fn Meter.is_in_doubt_on(self, day: Date) -> Bool {
  @corrected_on is some(latest) and day <= latest
}

pub spec fn Meter.serviced_at(self) -> Int { @service_due_at - @service_interval }

pub fn Meter.is_due(self) -> Bool {
  claim result == (@meter_hours - @serviced_at() >= @service_interval)

  @meter_hours >= @service_due_at
}

// This is negative if the service is overdue.
pub fn Meter.hours_left(self) -> Int { @service_due_at - @meter_hours }

// The life that's left if the pump has run day and night since its meter was read. A reading with
// no time may be as old as its day is.
pub fn Meter.sure_hours_left(self, now: Moment) -> Int {
  unread = now - later_of(@read_at, values.earliest_moment(@read_on))
  @hours_left() - max(unread.micros(), 0).ceil_div(1h.micros())
}

fn later_of(known: Moment?, other: Moment) -> Moment {
  if known is some(moment) and moment > other { moment } else { other }
}

spec fn Meter.contradicts(self, reading: Reading) -> Bool {
  Reading { hours, on, .. } = reading
  (on > @read_on and hours < @meter_hours) or (on < @read_on and hours > @meter_hours)
}

// It shows the higher of the two readings, and looks no fresher than the later of them. The time of
// a lower reading is ignored.
pub spec fn Meter.takes_in(self, before: Meter, reading: Reading) -> Bool {
  Reading { hours, on, at } = reading
  is_fresher = at is some(new)
    and hours >= before.meter_hours
    and not (before.read_at is some(known) and known > new)
  @meter_hours == max(before.meter_hours, hours)
    and @read_on == (if on > before.read_on { on } else { before.read_on })
    and @read_at == (if is_fresher { at } else { before.read_at })
    and @service_interval == before.service_interval
    and @corrected_on == before.corrected_on
}

// Returns none if the meter would have had to run backward. Paperwork can arrive late, so an older
// reading is accepted, and changes nothing.
pub fn Meter.with_reading(self, reading: Reading) -> Meter? {
  claim (result is none) == @contradicts(reading)

  // A reading never puts off the next service.
  claim if result is some(next) {
    next.takes_in(self, reading) and next.service_due_at == @service_due_at
  }

  if reading.on > @read_on and reading.hours < @meter_hours { return none }
  if reading.on < @read_on and reading.hours > @meter_hours { return none }
  shown = Reading { hours: @meter_hours, on: @read_on, at: @read_at }
  @showing(shown.followed_by(reading))
}

fn Meter.showing(self, shown: Reading) -> Meter {
  require @service_due_at <= shown.hours + @service_interval

  Meter { ..self, meter_hours: shown.hours, read_on: shown.on, read_at: shown.at }
}

// What a meter shows once it has taken in both, even if they disagree.
fn Reading.followed_by(self, next: Reading) -> Reading {
  Reading {
    hours: max(@hours, next.hours),
    on: if next.on > @on { next.on } else { @on },
    at: if next.at is some(new) and next.hours >= @hours { later_of(@at, new) } else { @at },
  }
}

// The meter as it would be if it had only taken these, in this order. They have to include the
// reading of its last service or correction.
pub fn Meter.with_only(self, readings: [Reading]) -> Meter {
  // It shows their highest hours and their latest day, and has no time but one of theirs.
  claim every each in readings {
    each.hours <= result.meter_hours and each.on <= result.read_on
  }

  claim any each in readings { each.hours == result.meter_hours }
  claim any each in readings { each.on == result.read_on }
  claim any each in readings { each.at == result.read_at }

  // Its services and its corrections stay.
  claim result.serviced_at() == @serviced_at()
    and result.service_interval == @service_interval
    and result.corrected_on == @corrected_on

  var shown = readings[0]
  for reading in readings { shown = shown.followed_by(reading) }
  @showing(shown)
}

// A service may be recorded after the pump has run on, so its life is counted from the service's
// own reading, and not from the latest. One from before the last service changes nothing.
pub fn Meter.with_service(self, reading: Reading) -> Meter? {
  proved require not @is_in_doubt_on(reading.on)
  claim (result is none) == @contradicts(reading)
  claim if result is some(next) {
    next.takes_in(self, reading) and next.serviced_at() == max(@serviced_at(), reading.hours)
  }

  next = try @with_reading(reading)
  Meter { ..next, service_due_at: max(reading.hours + @service_interval, @service_due_at) }
}
