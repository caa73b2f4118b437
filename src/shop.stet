// How fast the shop works and on which days, as the production manager sets them.
import ./calendar { Weekday }
import ./school { PlainDate }

pub type PagesPerDay = Int where 1 <= it <= 100_000, "Enter from 1 to 100,000 pages a day."
pub type ShippingDays = Int where 0 <= it <= 90, "Enter from 0 to 90 days."
pub type Weekdays = List<Weekday> where 1 <= it.size <= 7, "Choose at least one working day."

pub data Settings {
  pages_per_day: PagesPerDay = 100,
  shipping_days: ShippingDays = 0,
  weekdays: Weekdays = [:monday, :tuesday, :wednesday, :thursday, :friday],
  time_zone: Text = "UTC",
}

pub type Reason = Text
  where not it.is_blank() and it.char_count() <= 80, "Give a reason of up to 80 characters."

// Days on which no work is done, including both the first and the last.
pub data Closure { first: PlainDate, last: PlainDate, reason: Reason }
  where first <= last, "The last day can't be before the first."
