// How fast the shop works and on which days, as the production manager sets them.
import time { Date }
import tzdata
import ./calendar { Calendar, Weekday }
import ./meaning
import ./school { PlainDate }

pub type PagesPerDay = Int where 1 <= it <= 100_000, "Enter from 1 to 100,000 pages a day."
pub type ShippingDays = Int where 0 <= it <= 90, "Enter from 0 to 90 days."
pub type Weekdays = List<Weekday> where 1 <= it.size <= 7, "Choose at least one working day."

pub data Settings {
  pages_per_day: PagesPerDay = 100,
  shipping_days: ShippingDays = 0,
  weekdays: Weekdays = [:monday, :tuesday, :wednesday, :thursday, :friday],
  time_zone: Text = "UTC",
}

pub type Reason = Text
  where not it.is_blank() and it.char_count() <= 80, "Give a reason of up to 80 characters."

// Days on which no work is done, including both the first and the last.
pub data Closure { first: PlainDate, last: PlainDate, reason: Reason }
  where 0 <= time.days_between(first, last) <= 365,
    "The last day has to be on or after the first, and within a year of it."

pub fn Settings.calendar(self, closures: [Closure]) -> Calendar {
  claim every date: Date {
    result.is_open(date.day_number()) == meaning.is_working_day(@weekdays, closures, date)
  }

  Calendar(
    @weekdays,
    closures.flat_map(it => it.first.through(it.last)).map(day => day.day_number()),
  )
}

// The date in the shop. Everyone goes by this, so that they all agree on which days are missed.
pub fn Settings.date_at(self, moment: Moment) -> Date {
  tzdata.load(@time_zone)?.to_local(moment).date else panic("a zone is checked before it's saved")
}

// A setting as it's saved, with the production manager who chose it.
pub data Chosen<T> { value: T, manager_id: Text }
