import ./calendar { Weekday, date, monday_to_friday }
import ./school { Answer, Details, Order }

pub fn school_of(first_day: time.Date, pages: Int, answer: Answer = :waiting) -> School {
  School { details: Details { name: "A school", first_day, likely_pages: pages }, answer }
}

pub fn plan_of(
  schools: [School],
  settings: Settings = Settings {},
  days_off: [DayNumber] = [],
) -> Plan {
  var rows = List<(Text, School)>()
  for i, school in schools { rows.push((i.zero_pad(4), school)) }
  Plan(settings, Calendar(settings.weekdays, days_off), rows)
}

// Gives the days in the order that the schools were added.
fn safe_days(plan: Plan) -> List<Text> {
  plan.bookings
    .sorted_by(it => it.id)
    .map(it => "{time.Date.from_day_number(plan.last_safe_day(it))}")
}

const monday = date("2027-03-29")

test "a week's pages need an answer by the Friday before, and one page more by the Thursday" {
  expect safe_days(plan_of([school_of(monday, 500)])) == ["2027-03-19"]
  expect safe_days(plan_of([school_of(monday, 501)])) == ["2027-03-18"]
}

test "shipping days and days off bring the day forward" {
  schools = [school_of(monday, 500)]
  expect safe_days(plan_of(schools, Settings { shipping_days: 2 })) == ["2027-03-19"]
  expect safe_days(plan_of(schools, Settings { shipping_days: 3 })) == ["2027-03-18"]
  expect safe_days(plan_of(schools, days_off: [date("2027-03-26").day_number()])) == ["2027-03-18"]
}

test "a later school's work pushes an earlier one's back, unless it's declined or finished" {
  (early, next_monday) = (school_of(monday, 200), date("2027-04-05"))
  expect safe_days(plan_of([early, school_of(next_monday, 1000)]))[0] == "2027-03-17"
  answer: Answer = each(:declined, :confirmed(Order { pages: 900, finished: 900 }))
  expect safe_days(plan_of([early, school_of(next_monday, 1000, answer)]))[0] == "2027-03-24"
}

test "of two schools that start together, the first keeps its day, whichever confirms" {
  (waiting, confirmed) =
    (school_of(monday, 300), school_of(monday, 9, :confirmed(Order { pages: 300 })))
  schools = [each(waiting, confirmed), each(waiting, confirmed)]
  expect safe_days(plan_of(schools)) == ["2027-03-23", "2027-03-18"]
}

test "a plan can be empty, or run back past the start of the calendar" {
  expect plan_of([]).load_on(monday.day_number()) == 0
  slowest = Settings { pages_per_day: 1, weekdays: [:monday] }
  expect safe_days(plan_of(List.filled(2, school_of(monday, 100_000)), slowest))[1] == "0000-01-01"
}

// ## A slow model

pub type Small = Int where 1 <= it <= 30
pub type Finished = Int where 0 <= it <= 30
pub type Kind = waiting | confirmed(left: Small, finished: Finished) | declined
pub data Drawn { days_away: Small, likely: Small, kind: Kind }

pub fn Drawn.school(self) -> School {
  answer: Answer = match @kind {
    :waiting => :waiting
    :confirmed(left, finished) => :confirmed(Order { pages: left + finished, finished })
    :declined => :declined
  }

  school_of(time.Date.from_day_number(monday.day_number() + @days_away), @likely, answer)
}

// Puts one page at a time on the latest day that has room, and returns each page's school and day.
pub fn place_pages(
  schools: [Drawn],
  settings: Settings,
  is_open: fn(Int) -> Bool,
) -> List<(Int, Int)> {
  var placed = List<(Int, Int)>(), loads = Map<Int, Int>()
  for days_away in reverse 1..=30 {
    for i, drawn in schools {
      if drawn.days_away != days_away or drawn.kind is :declined { continue }
      var day = monday.day_number() + days_away - 1 - settings.shipping_days
      pages = if drawn.kind is :confirmed(left, _) { left } else { drawn.likely }
      for _ in 0..pages {
        while not is_open(day) or loads.get(day) == settings.pages_per_day { day -= 1 }
        loads.get_or_insert(day, 0) += 1
        placed.push((i, day))
      }
    }
  }

  placed
}

test "the plan matches one that's made a page at a time" (
  schools: List<Drawn>,
  pages_per_day: Small,
  shipping_days: Small,
  weekdays: shop.Weekdays,
  closed: List<Small>,
) {
  settings = Settings { pages_per_day, shipping_days: shipping_days - 1, weekdays }
  days_off: List<DayNumber> = closed.map(days => monday.day_number() + days - 15)
  plan = plan_of(schools.map(it => it.school()), settings, days_off)
  placed = place_pages(schools, settings, day => works_on(day, weekdays, days_off))
  for booking in plan.bookings {
    days = placed.filter(((i, _)) => booking.id.to_int() == i).map(((_, day)) => day)
    expect booking.end - booking.start == days.size
    first = days.min() else continue
    expect plan.start_day(booking) == first and days.max() == plan.finish_day(booking)
    for day in days {
      expect plan.pages_on(booking, day) == days.count(it => it == day)
    }

    var safe_day = first - 1
    while not works_on(safe_day, weekdays, days_off) { safe_day -= 1 }
    expect plan.last_safe_day(booking) == safe_day
  }
}

pub fn works_on(day: DayNumber, weekdays: [Weekday], days_off: [DayNumber]) -> Bool {
  weekdays.has(Weekday.all[time.Date.from_day_number(day).weekday() - 1]) and not days_off.has(day)
}
