// Whether the work fits, what pace it would take, and whom a change makes late.
part forecast_pace
part forecast_promises

import time { Date }
import ./meaning
import ./outlook { Outlook }
import ./plan {
  Booking, Plan, confirming_keeps_the_order, confirming_the_likely_count_moves_nobody, due_day,
  pages_due_by, work_that_could_fit_does, working_days,
}
import ./school { Pages, School }
import ./timing
import ./work_plan { Delivery }

// `pace_needed` is the fewest pages a day that would catch up. It's none if a faster pace wouldn't
// help, since everything fits already or is past its due day. `late_count` is how many orders have
// a late ready day.
pub data Forecast { missed_count: Int, pages_behind: Int, pace_needed: Int?, late_count: Int }

pub fn of(shown: Outlook) -> Forecast {
  claim result.missed_count
    == shown.plan.bookings.count(it => is_missed(shown.plan, it, shown.today))
  claim result.pages_behind
    == shown.plan.bookings.sum(it => shown.plan.pages_before(it, shown.today.day_number()))
  claim result.late_count == shown.work.late_count()
  claim is_right_advice(result.pace_needed, shown.plan, shown.today)

  (plan, today) = (shown.plan, shown.today)
  Forecast {
    missed_count: plan.bookings.count(it => is_missed(plan, it, today)),
    pages_behind: pages_behind(plan, today),
    pace_needed: pace_needed(plan, today),
    late_count: shown.work.late_count(),
  }
}

fn pages_behind(plan: Plan, today: Date) -> Int {
  // Pages are only said not to fit when no schedule could fit them all.
  claim (result == 0) == plan.could_fit_from(today.day_number())

  proof work_that_could_fit_does(plan, today.day_number())
  plan.bookings.sum(booking => plan.pages_before(booking, today.day_number()))
}

// The pages that are due by each day have to fit in the working days until then.
fn pace_needed(plan: Plan, today: Date) -> Int? {
  claim is_right_advice(result, plan, today)

  var pages_due = 0, needed = 0
  for _, booking in reverse plan.bookings {
    days_left = plan.calendar.number_of(due_day(plan.settings, booking.school) + 1)
      - plan.calendar.number_of(today.day_number())
    if days_left <= 0 { continue }
    pages_due += booking.school.pages_left()
    needed = max(needed, pages_due.ceil_div(days_left))
  }

  if needed > plan.settings.pages_per_day { needed } else { none }
}

// A school in one term, as a warning names it. One that's being added has no id yet.
pub data Listing { name: Text, first_day: Date }

// `delivery` has an order's new days, if the change makes it late or later.
pub data Harm { listing: Listing, delivery: Delivery? }

// The schools that newly miss their day after a change, fall further behind, or would be ready late
// or later. A change can move a school in the queue, so they're matched by id.
pub fn made_late(before: Outlook, after: Outlook) -> List<Harm> {
  claim result == those_hurt(before, after)

  (earlier, later, today) = (before.plan, after.plan, after.today)
  earlier_by_id = Map.of(earlier.bookings, it => (it.id, it))
  var hurt = List<Harm>()
  for i, now in later.bookings {
    invariant hurt == hurt_among(i, before, after)

    var was_missed = false, was_behind = 0, is_put_back = false
    if earlier_by_id.get(now.id) is some(was) {
      was_missed = is_missed(earlier, was, today)
      was_behind = earlier.pages_before(was, today.day_number())
      is_put_back = after.work.has_delayed(now, before.work, was)
    } else {
      is_put_back = after.work.days_late(now) > 0
    }

    misses_its_day = is_missed(later, now, today) and not was_missed
    falls_behind = later.pages_before(now, today.day_number()) > was_behind
    prove (misses_its_day or falls_behind) == is_hurt(earlier, later, now, today)
    prove is_put_back == is_delayed(before, after, now)
    prove (misses_its_day or falls_behind or is_put_back) == is_named(before, after, now)
    if misses_its_day or falls_behind or is_put_back {
      harm = Harm {
        listing: Listing { name: now.school.details.name, first_day: now.school.details.first_day },
        delivery: if is_put_back { after.work.delivery(now) } else { none },
      }

      prove harm == harm_to(before, after, now)
      hurt.push(harm)
    }
  }

  hurt
}

fn is_missed(plan: Plan, booking: Booking, today: Date) -> Bool {
  claim result == timing.has_missed(plan, booking, today)

  timing.of(plan, booking, today).standing is :missed
}
