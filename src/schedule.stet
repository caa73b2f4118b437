// The schedule day by day, a month at a time.
import time { Date, YearMonth }
import server/backend { Now, User }
import ./access
import ./outlook
import ./plan { Plan }
import ./shop { Closure }
import ./state { State }

// The pages that one school has on one day.
pub data Share { key school_id: Text, name: Text, pages: Int, is_confirmed: Bool }

pub data WorkDay { date: Date, is_open: Bool, closed_for: Text?, load: Int, shares: List<Share> }

pub data WorkMonth { month: YearMonth, pages_per_day: Int, days: List<WorkDay> }

// With no month chosen, this gives the current one.
export query month(user: User, db: State, now: Now, chosen: YearMonth?) -> WorkMonth {
  current = outlook.current(db, user, now)
  shown = chosen else current.today.year_month()
  closures = access.closures(db, user).map(((_, saved)) => saved.value)
  days =
    shown.first_day().through(shown.last_day()).map(date => work_day(current.plan, closures, date))
  WorkMonth { month: shown, pages_per_day: current.plan.settings.pages_per_day, days }
}

fn work_day(plan: Plan, closures: [Closure], date: Date) -> WorkDay {
  day = date.day_number()
  var shares = List<Share>()
  for _, booking in reverse plan.bookings {
    (school, pages) = (booking.school, plan.pages_on(booking, day))
    if pages == 0 { continue }
    is_confirmed = school.answer is :confirmed(_)
    shares.push(Share { school_id: booking.id, name: school.details.name, pages, is_confirmed })
  }

  WorkDay {
    date,
    is_open: plan.calendar.is_open(day),
    closed_for: closures.first_where(it => it.first <= date <= it.last)?.reason,
    load: plan.load_on(day),
    shares,
  }
}
