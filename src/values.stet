// The kinds of value that requests carry. A request with one that's out of range gets 400.
import error
import time { Date }
import server/owned

// A list's `after` and `limit`, from the query string.
pub type Paging = owned.Wanted<100>

pub type Name = Text where 1 <= it.char_count() <= 100

const blanks = ascii_set(" \t\r\n")

// A name that tells a thing from the others: a pump's serial, a fire's code or an item's name.
pub type Label = Name where not it.trim_chars(blanks).is_empty(), "can't be blank"

// Lengths of hose, or pumps.
pub type Quantity = Int where 1 <= it <= 1_000_000

pub type Usd = Decimal(2)
pub type Amount = Usd where 0 <= it <= 1_000_000_000

// Hours of running.
pub type Hours = Int where 0 <= it <= 1_000_000
pub type PositiveHours = Hours where it > 0

// What a meter showed at the pump's last service. For a meter that was fitted since, it's what that
// would have shown, which may be below zero.
pub type ServicedAt = Int where -1_000_000 <= it <= 1_000_000

// The day when something happened. A mistyped year would otherwise charge a fire for centuries.
pub type Day = Date where it.year >= 2000, "must be in 2000 or later"

// A message can hold numbers, but no date or padded text.
pub fn in_words(date: Date) -> error.Sentence {
  Date { year, month, day } = date
  "{year}-{month / 10}{month % 10}-{day / 10}{day % 10}"
}

// Callers give their local date, and a day begins at the date line 14 hours before it does in UTC.
pub fn earliest_moment(day: Date) -> Moment { day.start_of_day() - 14h }

// It's this day or a later one for every caller, since the last zone is 12 hours behind UTC.
pub fn earliest_today() -> Date { time.date(Clock.now() - 12h) }

pub fn check_has_come(day: Date) {
  claim last Clock.now returned now
    and succeeds == (day.start_of_day().micros() <= now.micros() + 14h.micros())

  if Clock.now() < earliest_moment(day) {
    fail error.bad_request("That date is in the future.", code: "future_date")
  }
}

// `at` has to have come, and `day` to have been the date somewhere then.
pub fn check_time(at: Moment, day: Date) {
  claim last Clock.now returned now
    and succeeds
      == (at <= now and (-14h).micros() <= at.micros() - day.start_of_day().micros() < 36h.micros())

  if Clock.now() < at {
    fail error.bad_request("That time is in the future.", code: "future_date")
  }

  // The day ends last in the zone that's 12 hours behind UTC.
  if at < earliest_moment(day) or at >= day.start_of_day() + 24h + 12h {
    fail error.bad_request("At that time, it wasn't that date anywhere.", code: "wrong_day")
  }
}
