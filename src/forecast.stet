// Whether the work fits, and what pace it would take.
part forecast_pace

import time { Date }
import ./calendar
import ./meaning
import ./outlook { Outlook }
import ./plan {
  Booking, Plan, due_day, numbers_count_working_days, pages_due_by, work_that_could_fit_does,
  working_days,
}
import ./school { School }
import ./timing
import ./work_plan

// `beyond_help_count` is how many schools have pages but no working day left. `pace_needed` is the
// fewest pages a day that would have all the others on time, or none if the shop's pace does.
// `late_count` is how many orders have a late ready day.
pub data Forecast {
  missed_count: Int,
  pages_behind: Int,
  beyond_help_count: Int,
  pace_needed: Int?,
  late_count: Int,
}

pub fn of(shown: Outlook) -> Forecast {
  claim result.missed_count
    == shown.plan.bookings.count(it => timing.is_missed(shown.plan, it, shown.today))
  claim result.pages_behind
    == shown.plan.bookings.sum(it => shown.plan.pages_before(it, shown.today.day_number()))
  claim result.late_count == shown.work.late_count()
  claim is_right_advice(result.pace_needed, shown.plan, shown.today)
  claim result.beyond_help_count
    == shown.plan.bookings.count(it => is_beyond_help(shown.plan, shown.today, it))

  // The screens give the notice just when some pages don't fit, so it hides no advice.
  claim (result.pages_behind != 0)
    == (result.beyond_help_count > 0 or result.pace_needed is not none)

  (plan, today) = (shown.plan, shown.today)
  beyond_help_count =
    plan.bookings.count(it => it.school.pages_left() > 0 and days_left(plan, today, it) == 0)
  prove beyond_help_count == plan.bookings.count(it => is_beyond_help(plan, today, it))
  prove (beyond_help_count == 0)
    == every it in plan.bookings { not is_beyond_help(plan, today, it) }
  proof the_work_fits_just_if_no_advice_is_needed(plan, today)
  Forecast {
    missed_count: plan.bookings.count(it => timing.is_missed(plan, it, today)),
    pages_behind: pages_behind(plan, today),
    beyond_help_count,
    pace_needed: pace_needed(plan, today),
    late_count: shown.work.late_count(),
  }
}

fn pages_behind(plan: Plan, today: Date) -> Int {
  // Pages are only said not to fit when no schedule could fit them all.
  claim (result == 0) == plan.could_fit_from(today.day_number())

  proof work_that_could_fit_does(plan, today.day_number())
  plan.bookings.sum(booking => plan.pages_before(booking, today.day_number()))
}

// The work plan does the pages in the order that they're due, even those that can't be on time. So
// a school's pages and all that go before them have to fit in its working days.
fn pace_needed(plan: Plan, today: Date) -> Int? {
  claim is_right_advice(result, plan, today)
  claim (result is none) == is_enough(plan, today, plan.settings.pages_per_day)

  var pages_due = 0, needed = 0
  for at, booking in reverse plan.bookings {
    invariant pages_due == pages_from(plan, at)
    invariant needed >= 0 and every pace: Int {
      if pace >= 0 { (pace >= needed) == keeps_up(plan, today, at, pace) }
    }

    (pages, days) = (booking.school.pages_left(), days_left(plan, today, booking))
    pages_due += pages
    if pages > 0 and days > 0 { needed = max(needed, pages_due.ceil_div(days)) }
  }

  proof keeping_up_is_enough(plan, today, plan.settings.pages_per_day)
  proof keeping_up_is_enough(plan, today, needed)
  proof keeping_up_is_enough(plan, today, needed - 1)
  if needed > plan.settings.pages_per_day { needed } else { none }
}

fn days_left(plan: Plan, today: Date, booking: Booking) -> Int {
  claim result == working_days_left(plan, today, booking)

  due = due_day(plan.settings, booking.school)
  proof numbers_count_working_days(plan.calendar, today.day_number(), due)
  max(0, plan.calendar.number_of(due + 1) - plan.calendar.number_of(today.day_number()))
}
