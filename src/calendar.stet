// Which days the shop works. Working days are numbered in order, so that a schedule can be worked
// out by arithmetic, however many weekends and closures it crosses.
import time { Date, DayNumber }
import ./meaning

pub type Weekday = monday | tuesday | wednesday | thursday | friday | saturday | sunday

// The first and the last day that a `time.Date` can name.
pub const earliest_day = -719_528
pub const latest_day = 2_932_896

// Whether each day of the week is worked, starting with Monday.
type Week = [Bool; 7]

// `closed` has each day that would otherwise have been worked, once.
pub type Calendar { week: Week, closed: List<Int> }
  claim every day in @closed { is_worked(@week, day) }
  claim every day: Int { @closed.count(it => it == day) <= 1 }

pub fn Calendar.new(weekdays: [Weekday], days_off: [DayNumber]) -> Calendar {
  claim every date: Date {
    result.is_open(date.day_number())
      == (weekdays.has(meaning.weekday_of(date)) and not days_off.has(date.day_number()))
  }

  var week: Week = [false; 7], closed = List<Int>()
  for weekday in weekdays { week[Int(weekday)] = true }
  for day in days_off {
    if is_worked(week, day) and not closed.has(day) { closed.push(day) }
  }

  Calendar { week, closed }
}

// Day 0 was a Thursday, which is three days into its week.
fn is_worked(week: Week, day: Int) -> Bool { week[(day + 3).floor_mod(7)] }

pub fn Calendar.is_open(self, day: DayNumber) -> Bool {
  is_worked(@week, day) and not @closed.has(day)
}

// The number of a working day. A day off has the number of the next working day.
pub fn Calendar.number_of(self, day: DayNumber) -> Int {
  worked_before(@week, day) - @closed.count(it => it < day)
}

// Counts the Mondays before `day`, then the Tuesdays and so on, from a Monday in 1969.
fn worked_before(week: Week, day: DayNumber) -> Int {
  [0, 1, 2, 3, 4, 5, 6].sum(weekday => if week[weekday] {
    (day + 9 - weekday).floor_div(7)
  } else {
    0
  })
}

// Whether a `time.Date` can name the working day that has this number.
pub spec fn Calendar.reaches(self, number: Int) -> Bool {
  @number_of(earliest_day) <= number < @number_of(latest_day)
}

// The working day that has this number, or the nearer end of the calendar if it doesn't reach that.
pub fn Calendar.day_numbered(self, number: Int) -> DayNumber {
  claim if @reaches(number) { @is_open(result) and @number_of(result) == number }
  claim result < latest_day
  claim result == earliest_day or @number_of(result) <= number
  claim result == latest_day - 1 or number < @number_of(result + 1)

  var low: DayNumber = earliest_day, high: DayNumber = latest_day
  while high - low > 1 {
    invariant low == earliest_day or @number_of(low) <= number
    invariant high == latest_day or number < @number_of(high)

    middle = low + (high - low) / 2
    if @number_of(middle) <= number { low = middle } else { high = middle }
  }

  proof numbers_count_open_days(self, low)
  low
}

pub proof fn numbers_count_open_days(calendar: Calendar, day: DayNumber) {
  require day < latest_day
  claim calendar.number_of(day + 1)
    == calendar.number_of(day) + (if calendar.is_open(day) { 1 } else { 0 })

  one_weekday_more(calendar.week, day)
  one_day_more(calendar.closed, day)
}

proof fn one_weekday_more(week: Week, day: DayNumber) {
  require day < latest_day
  claim worked_before(week, day + 1) == worked_before(week, day) + Int(is_worked(week, day))

  prove every weekday in 0..7 {
    (day + 10 - weekday).floor_div(7)
      == (day + 9 - weekday).floor_div(7) + Int((day + 3).floor_mod(7) == weekday)
  }
}

proof fn one_day_more(days: [Int], day: Int) {
  claim days.count(it => it < day + 1) == days.count(it => it < day) + days.count(it => it == day)

  if days.size > 0 { one_day_more(days[1..], day) }
}

pub proof fn later_days_have_higher_numbers(calendar: Calendar, day: DayNumber, later: DayNumber) {
  require day <= later
  claim calendar.number_of(day) <= calendar.number_of(later)
  claim if day < later and calendar.is_open(day) {
    calendar.number_of(day) < calendar.number_of(later)
  }

  if day < later {
    numbers_count_open_days(calendar, day)
    later_days_have_higher_numbers(calendar, day + 1, later)
  }
}
