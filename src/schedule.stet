// The schedule day by day, a month at a time, and the first days of the work plan.
import time { Date, YearMonth }
import server/backend { Now, User }
import ./access
import ./meaning
import ./outlook { Outlook }
import ./plan { Booking, Plan, no_day_is_overbooked }
import ./shop { Closure }
import ./state { State }
import ./work_plan { WorkPlan }

// The pages that one school has on one day.
pub data Share { key school_id: Text, name: Text, pages: Int, is_confirmed: Bool }

pub data WorkDay { date: Date, is_open: Bool, closed_for: Text?, load: Int, shares: List<Share> }

pub data WorkMonth { month: YearMonth, pages_per_day: Int, days: List<WorkDay> }

// The shares are in the order that they're worked on.
spec fn WorkDay.shows(self, plan: Plan) -> Bool {
  @load == plan.load_on(@date.day_number())
    and @shares == plan.bookings.reversed().flat_map(it => share_if_any(plan, it, @date))
}

spec fn share_if_any(plan: Plan, booking: Booking, date: Date) -> List<Share> {
  (school, pages) = (booking.school, plan.pages_on(booking, date.day_number()))
  if pages == 0 { return [] }
  [
    Share {
      school_id: booking.id,
      name: school.details.name,
      pages,
      is_confirmed: school.answer is :confirmed(_),
    },
  ]
}

// The brief's first rule, in terms of just what's saved and what's sent.
spec fn WorkDay.suits_the_shop(self, settings: shop.Settings, closures: [Closure]) -> Bool {
  @is_open == meaning.is_working_day(settings.weekdays, closures, @date)
    and (@closed_for is not none) == closures.any(it => it.first <= @date <= it.last)
    and @load == @shares.sum(it => it.pages)
    and @load <= if @is_open { settings.pages_per_day } else { 0 }
}

// With no month chosen, this gives the current one.
export query month(user: User, db: State, now: Now, chosen: YearMonth?) -> WorkMonth {
  claim succeeds and any sent: Outlook {
    sent.is_current(db, now)
      and result.month == (chosen else sent.today.year_month())
      and every day in result.days { day.shows(sent.plan) }
  }

  claim succeeds and result.pages_per_day == outlook.saved_settings(db).pages_per_day
  claim succeeds
    and result.days.map(it => it.date) == result.month.first_day().through(result.month.last_day())
  claim succeeds and every day in result.days {
    day.suits_the_shop(outlook.saved_settings(db), outlook.saved_closures(db))
  }

  current = outlook.current(db, user, now)
  shown = chosen else current.today.year_month()
  closures = access.closures(db, user).map(((_, saved)) => saved.value)
  days =
    shown.first_day().through(shown.last_day()).map(date => work_day(current.plan, closures, date))
  WorkMonth { month: shown, pages_per_day: current.plan.settings.pages_per_day, days }
}

fn work_day(plan: Plan, closures: [Closure], date: Date) -> WorkDay {
  claim result.date == date and result.shows(plan)
  claim if plan.calendar.is_open(date.day_number())
      == meaning.is_working_day(plan.settings.weekdays, closures, date) {
    result.suits_the_shop(plan.settings, closures)
  }

  day = date.day_number()
  var shares = List<Share>()
  for at, booking in reverse plan.bookings {
    invariant shares == plan.bookings[at..].reversed().flat_map(it => share_if_any(plan, it, date))
    invariant shares.sum(it => it.pages) == plan.bookings[at..].sum(it => plan.pages_on(it, day))

    (school, pages) = (booking.school, plan.pages_on(booking, day))
    if pages == 0 { continue }
    is_confirmed = school.answer is :confirmed(_)
    shares.push(Share { school_id: booking.id, name: school.details.name, pages, is_confirmed })
  }

  proof no_day_is_overbooked(plan, day)
  WorkDay {
    date,
    is_open: plan.calendar.is_open(day),
    closed_for: closures.first_where(it => it.first <= date <= it.last)?.reason,
    load: plan.load_on(day),
    shares,
  }
}

pub data PlannedDay { date: Date, shares: List<Share> }

// `order_ids` has the unfinished orders, in the order to work on them.
pub data WorkAhead { order_ids: List<Text>, days: List<PlannedDay> }

spec fn WorkAhead.shows(self, work: WorkPlan) -> Bool {
  @order_ids == work.orders.bookings.map(it => it.id)
    and @days.size == 10
    and every i, day in @days { day.shows(work, i) }
}

// `position` is 0 for the first working day.
spec fn PlannedDay.shows(self, work: WorkPlan, position: Int) -> Bool {
  first = work.calendar.number_of(work.today.day_number())
  @date.day_number() == work.calendar.day_numbered(first + position)
    and @shares == work.orders.bookings.flat_map(it => planned_share_if_any(work, it, @date))
}

spec fn planned_share_if_any(work: WorkPlan, order: Booking, date: Date) -> List<Share> {
  pages = work.pages_on(order, date.day_number())
  if pages == 0 { return [] }
  [Share { school_id: order.id, name: order.school.details.name, pages, is_confirmed: true }]
}

export query work_ahead(user: User, db: State, now: Now) -> WorkAhead {
  claim succeeds and any sent: Outlook { sent.is_current(db, now) and result.shows(sent.work) }

  current = outlook.current(db, user, now)
  WorkAhead {
    order_ids: current.work.orders.bookings.map(it => it.id),
    days: List.filled_by(10, position => planned_day(current.work, position)),
  }
}

fn planned_day(work: WorkPlan, position: Int) -> PlannedDay {
  claim result.shows(work, position)

  day = work.calendar.day_numbered(work.calendar.number_of(work.today.day_number()) + position)
  date = Date.from_day_number(day)
  var shares = List<Share>()
  for done, order in work.orders.bookings {
    invariant shares
      == work.orders.bookings[..done].flat_map(it => planned_share_if_any(work, it, date))

    (name, pages) = (order.school.details.name, work.pages_on(order, day))
    if pages > 0 {
      shares.push(Share { school_id: order.id, name, pages, is_confirmed: true })
    }
  }

  PlannedDay { date, shares }
}
