// Whether the work fits, what pace it would take, and whom a change makes late.
part forecast_promises

import time { Date }
import ./outlook { Outlook }
import ./plan {
  Booking, Plan, confirming_keeps_the_order, confirming_the_likely_count_moves_nobody, due_day,
  work_that_could_fit_does,
}
import ./school { Pages }
import ./timing

// `pace_needed` is the fewest pages a day that would catch up. It's none if a faster pace wouldn't
// help, since everything fits already or is past its due day. `late_count` is how many orders have
// a late ready day.
pub data Forecast { missed_count: Int, pages_behind: Int, pace_needed: Int?, late_count: Int }

pub fn of(shown: Outlook) -> Forecast {
  claim result.missed_count
    == shown.plan.bookings.count(it => is_missed(shown.plan, it, shown.today))
  claim result.pages_behind
    == shown.plan.bookings.sum(it => shown.plan.pages_before(it, shown.today.day_number()))
  claim result.late_count == shown.work.late_count()

  (plan, today) = (shown.plan, shown.today)
  Forecast {
    missed_count: plan.bookings.count(it => is_missed(plan, it, today)),
    pages_behind: pages_behind(plan, today),
    pace_needed: pace_needed(plan, today),
    late_count: shown.work.late_count(),
  }
}

fn pages_behind(plan: Plan, today: Date) -> Int {
  // Pages are only said not to fit when no schedule could fit them all.
  claim (result == 0) == plan.could_fit_from(today.day_number())

  proof work_that_could_fit_does(plan, today.day_number())
  plan.bookings.sum(booking => plan.pages_before(booking, today.day_number()))
}

// The pages that are due by each day have to fit in the working days until then.
fn pace_needed(plan: Plan, today: Date) -> Int? {
  var pages_due = 0, needed = 0
  for _, booking in reverse plan.bookings {
    days_left = plan.calendar.number_of(due_day(plan.settings, booking.school) + 1)
      - plan.calendar.number_of(today.day_number())
    if days_left <= 0 { continue }
    pages_due += booking.school.pages_left()
    needed = max(needed, pages_due.ceil_div(days_left))
  }

  if needed > plan.settings.pages_per_day { needed } else { none }
}

// A school in one term, as a warning names it. One that's being added has no id yet.
pub data Listing { name: Text, first_day: Date }

// The schools that newly miss their day in the later plan, or fall further behind. A change can
// move a school in the queue, so they're matched by id.
pub fn made_late(earlier: Plan, later: Plan, today: Date) -> List<Listing> {
  claim result == those_hurt(earlier, later, today)

  earlier_by_id = Map.of(earlier.bookings, it => (it.id, it))
  var hurt = List<Listing>()
  for i, now in later.bookings {
    invariant hurt == hurt_among(i, earlier, later, today)

    var was_missed = false, was_behind = 0
    if earlier_by_id.get(now.id) is some(was) {
      was_missed = is_missed(earlier, was, today)
      was_behind = earlier.pages_before(was, today.day_number())
    }

    misses_its_day = is_missed(later, now, today) and not was_missed
    falls_behind = later.pages_before(now, today.day_number()) > was_behind
    prove (misses_its_day or falls_behind) == is_hurt(earlier, later, now, today)
    if misses_its_day or falls_behind {
      hurt.push(Listing { name: now.school.details.name, first_day: now.school.details.first_day })
    }
  }

  hurt
}

fn is_missed(plan: Plan, booking: Booking, today: Date) -> Bool {
  claim result == timing.has_missed(plan, booking, today)

  timing.of(plan, booking, today).standing is :missed
}
