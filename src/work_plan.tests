import ./calendar { Weekday, date }
import ./plan { Drawn, Small, plan_of, school_of, works_on }
import ./school { Order }

const friday = date("2027-01-08")

pub fn order_of(first_day: Str, pages: Int, turn: Size = 0) -> School {
  School { ..school_of(date(first_day), 1, :confirmed(Order { pages })), turn }
}

// Gives the days in the order that the schools were added.
fn ready_days(schools: [School], settings: Settings = Settings {}) -> List<ReadyDay?> {
  backward = plan_of(schools, settings)
  work = WorkPlan(backward, friday)
  backward.bookings.sorted_by(it => it.id).map(it => work.delivery(it)?.ready)
}

test "an order is on time on its due day, and late by calendar days after that" {
  expect ready_days([order_of("2027-01-09", 100)]) == [:on_time(friday)]
  expect ready_days([order_of("2027-01-09", 101)]) == [:late(date("2027-01-11"), 3)]
  expect ready_days([order_of("2026-12-31", 1)]) == [:late(friday, 9)]
  expect ready_days([]).is_empty()
}

test "orders from before turns were saved go as their schools were added, and ahead of newer ones" {
  schools = [1, 0, 0].map(turn => order_of("2027-02-01", 100, turn))
  expect ready_days(schools)
    == [:on_time(date("2027-01-12")), :on_time(friday), :on_time(date("2027-01-11"))]
}

// There are 3,808 Thursdays from then to the end of 2099, which is one.
test "a day past 2099 has no date, even if it's past the end of the calendar" {
  slowest = Settings { pages_per_day: 1, weekdays: [:thursday] }
  expect ready_days([order_of("2099-12-31", 3808)], slowest) == [:late(date("2099-12-31"), 1)]
  expect ready_days([order_of("2099-12-31", 3809)], slowest) == [:after_2099]
  expect ready_days(List.filled(6, order_of("2099-12-31", 100_000)), slowest)[5] == :after_2099
}

// ## A slow model

// `confirmed` has the positions of the schools that have confirmed, in the order that they did.
pub data SlowPlan {
  schools: List<Drawn>,
  confirmed: List<Int>,
  settings: Settings,
  days_off: List<DayNumber>,
  today: DayNumber,
}

// Puts one page at a time on the first day that has room, and returns each page's school and day.
pub fn SlowPlan.pages(self) -> List<(Int, DayNumber)> {
  var placed = List<(Int, DayNumber)>(), day = @today, load = 0
  for days_away in 1..=30 {
    for i in @confirmed {
      :confirmed(left, _) = @schools[i].kind else panic("it hasn't confirmed")
      if @schools[i].days_away != days_away { continue }
      for _ in 0..left {
        while load == @settings.pages_per_day or not works_on(day, @settings.weekdays, @days_off) {
          (day, load) = (day + 1, 0)
        }

        load += 1
        placed.push((i, day))
      }
    }
  }

  placed
}

pub fn SlowPlan.ready_day(self, i: Int) -> ReadyDay? {
  (_, day) = try @pages().last_where(it => it.0 == i)
  due = @schools[i].school().details.first_day.day_number() - 1 - @settings.shipping_days
  ready = Date.from_day_number(day)
  if day <= due { :on_time(ready) } else { :late(ready, day - due) }
}

pub fn SlowPlan.confirm_likely(edit self, i: Int) {
  if @schools[i].kind is not :waiting { return }
  @schools[i].kind = :confirmed(@schools[i].likely, 0)
  @confirmed.push(i)
}

// Has this school confirm if it's waiting, and then all the others.
pub fn SlowPlan.delivery(self, i: Int) -> Delivery? {
  var supposed = copy self
  supposed.confirm_likely(i)
  ready = try supposed.ready_day(i)
  for other in 0..@schools.size { supposed.confirm_likely(other) }
  Delivery { ready, cautious: try supposed.ready_day(i) }
}

// With few first days and turns, they often tie.
type Few = Int where 0 <= it <= 3
type Entrants = List<(Drawn, Few, Few)> where it.size <= 12

test "the work plan matches one that's made a page at a time" (
  entrants: Entrants,
  pages_per_day: Small,
  shipping_days: Few,
  weekdays: shop.Weekdays,
  closed: List<Small>,
  days_on: Small,
) {
  today = date("2027-03-20").day_number() + days_on
  drawn = entrants.map(((it, weeks, _)) => Drawn { ..it, days_away: 1 + weeks * 7 })
  positions = List.filled_by(drawn.size, i => i)
  model = SlowPlan {
    schools: drawn,
    confirmed: positions
      .filter(i => drawn[i].kind is :confirmed(_, _))
      .sorted_by(i => entrants[i].2),
    settings: Settings { pages_per_day, shipping_days, weekdays },
    days_off: closed.map(days => today + days - 3),
    today,
  }

  schools = positions.map(i => School { ..drawn[i].school(), turn: entrants[i].2 })
  backward = plan_of(schools, model.settings, model.days_off)
  (work, placed) = (WorkPlan(backward, Date.from_day_number(today)), model.pages())
  expect backward.bookings.sorted_by(it => it.id).map(it => work.delivery(it))
    == positions.map(i => model.delivery(i))
  expect work.late_count() == positions.count(i => model.ready_day(i) is some(:late(_, _)))
  for order in work.orders.bookings {
    for day in today - 3..today + 40 {
      expect work.pages_on(order, day)
        == placed.count(it => order.id.to_int() == it.0 and it.1 == day)
    }
  }
}
