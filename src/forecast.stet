// Whether the work fits, and what pace it would take.
part forecast_promises

import time { Date }
import ./meaning
import ./plan {
  Booking, Plan, confirming_keeps_the_order, confirming_the_likely_count_moves_nobody, due_day,
  there_is_only_one_plan, work_that_could_fit_does,
}
import ./school { Order, Pages }
import ./timing

// `pace_needed` is the fewest pages a day that would catch up. It's none if a faster pace wouldn't
// help, since everything fits already or is past its due day.
pub data Forecast { missed_count: Int, pages_behind: Int, pace_needed: Int? }

pub fn of(plan: Plan, today: Date) -> Forecast {
  claim result.missed_count == plan.bookings.count(it => is_missed(plan, it, today))
  claim result.pages_behind == plan.bookings.sum(it => plan.pages_before(it, today.day_number()))

  Forecast {
    missed_count: plan.bookings.count(it => is_missed(plan, it, today)),
    pages_behind: pages_behind(plan, today),
    pace_needed: pace_needed(plan, today),
  }
}

fn pages_behind(plan: Plan, today: Date) -> Int {
  // Pages are only said not to fit when no schedule could fit them all.
  claim (result == 0) == plan.could_fit_from(today.day_number())

  proof work_that_could_fit_does(plan, today.day_number())
  plan.bookings.sum(booking => plan.pages_before(booking, today.day_number()))
}

// The pages that are due by each day have to fit in the working days until then.
fn pace_needed(plan: Plan, today: Date) -> Int? {
  var pages_due = 0, needed = 0
  for _, booking in reverse plan.bookings {
    days_left = plan.calendar.number_of(due_day(plan.settings, booking.school) + 1)
      - plan.calendar.number_of(today.day_number())
    if days_left <= 0 { continue }
    pages_due += booking.school.pages_left()
    needed = max(needed, pages_due.ceil_div(days_left))
  }

  if needed > plan.settings.pages_per_day { needed } else { none }
}

// The names of the schools that would miss their day, or fall further behind, if this one confirmed
// so many pages. It may be one of them itself.
pub fn made_late_by(plan: Plan, today: Date, id: Str, pages: Pages) -> List<Text> {
  claim is_the_warning(result, plan, today, id, pages)

  schools = plan.bookings.map(it => {
    (it.id, if it.id == id { it.school.answering(:confirmed(Order { pages })) } else { it.school })
  })

  supposed = Plan(plan.settings, plan.calendar, schools)
  prove schools == plan.rows().map(row => meaning.once_confirmed(row, id, pages))

  // Each school has the same place in both plans.
  proof confirming_keeps_the_order(plan, supposed, id, pages)

  var names = List<Text>()
  for i, was in plan.bookings {
    invariant names == hurt_among(i, plan, supposed, today)

    now = supposed.bookings[i]
    misses_its_day = is_missed(supposed, now, today) and not is_missed(plan, was, today)
    falls_behind =
      supposed.pages_before(now, today.day_number()) > plan.pages_before(was, today.day_number())
    prove (misses_its_day or falls_behind) == is_hurt(plan, supposed, i, today)
    if misses_its_day or falls_behind { names.push(was.school.details.name) }
  }

  names
}

fn is_missed(plan: Plan, booking: Booking, today: Date) -> Bool {
  claim result == timing.has_missed(plan, booking, today)

  timing.of(plan, booking, today).standing is :missed
}
