pub const monday_to_friday: List<Weekday> = [:monday, :tuesday, :wednesday, :thursday, :friday]

pub fn date(text: Str) -> time.Date { time.Date.parse(text) else panic("that isn't a date") }

fn day(text: Str) -> DayNumber { date(text).day_number() }

test "the working day before a Monday is Friday, or Thursday if Friday is closed" {
  (monday, friday) = (day("2027-03-08"), day("2027-03-05"))
  usual = Calendar(monday_to_friday, [])
  expect usual.day_numbered(usual.number_of(monday) - 1) == friday

  // A day that's closed twice, or that's at the weekend anyway, isn't lost twice.
  with_holiday = Calendar(monday_to_friday, [friday, friday, day("2027-03-06")])
  expect with_holiday.day_numbered(with_holiday.number_of(monday) - 1) == day("2027-03-04")
  expect with_holiday.number_of(monday) - with_holiday.number_of(day("2027-03-01")) == 4
}

test "a day is open just when its weekday is worked" (weekdays: List<Weekday>, number: DayNumber) {
  weekday = Weekday.all[time.Date.from_day_number(number).weekday() - 1]
  expect Calendar(weekdays, []).is_open(number) == weekdays.has(weekday)
  expect not Calendar(weekdays, [number]).is_open(number)
}

test "a number from before the year 0 gives the calendar's first day" {
  expect Calendar([:monday], []).day_numbered(-1_000_000) == earliest_day
}
