// How fast the shop works and on which days, as the production manager sets them.
import ./calendar { Weekday }

pub type PagesPerDay = Int where 1 <= it <= 100_000, "Enter from 1 to 100,000 pages a day."
pub type ShippingDays = Int where 0 <= it <= 90, "Enter from 0 to 90 days."
pub type Weekdays = List<Weekday> where 1 <= it.size <= 7, "Choose at least one working day."

pub data Settings {
  pages_per_day: PagesPerDay = 100,
  shipping_days: ShippingDays = 0,
  weekdays: Weekdays = [:monday, :tuesday, :wednesday, :thursday, :friday],
  time_zone: Text = "UTC",
}
