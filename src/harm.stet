// Whom a change hurts, which is what the warning in warning.stet says. A school is hurt if it newly
// misses its day, if it falls behind by more pages that don't fit, or if it's delayed, which means
// that its order would be ready late, or later.
part harm_promises

import time { Date }
import ./outlook { Outlook }
import ./plan {
  Booking, Plan, confirming_keeps_the_order, confirming_the_likely_count_moves_nobody,
  work_that_could_fit_does,
}
import ./school { Pages }
import ./timing
import ./work_plan { Delivery }

// A school in one term, as a warning names it. One that's being added has no id yet.
pub data Listing { name: Text, first_day: Date }

// `delivery` has an order's new days, if it's delayed.
pub data Harm { listing: Listing, delivery: Delivery? }

// A change can move a school in the queue, so they're matched by id.
pub fn between(before: Outlook, after: Outlook) -> List<Harm> {
  claim result == those_hurt(before, after)

  (earlier, later, today) = (before.plan, after.plan, after.today)
  earlier_by_id = Map.of(earlier.bookings, it => (it.id, it))
  var hurt = List<Harm>()
  for i, now in later.bookings {
    invariant hurt == hurt_among(i, before, after)

    var was_missed = false, was_behind = 0, delayed = false
    if earlier_by_id.get(now.id) is some(was) {
      was_missed = timing.is_missed(earlier, was, today)
      was_behind = earlier.pages_before(was, today.day_number())
      delayed = after.work.is_delayed(now, before.work, was)
    } else {
      delayed = after.work.days_late(now) > 0
    }

    misses_its_day = timing.is_missed(later, now, today) and not was_missed
    falls_behind = later.pages_before(now, today.day_number()) > was_behind
    prove (misses_its_day or falls_behind) == misses_or_falls_behind(earlier, later, now, today)
    prove delayed == is_delayed(before, after, now)
    prove (misses_its_day or falls_behind or delayed) == is_hurt(before, after, now)
    if misses_its_day or falls_behind or delayed {
      harm = Harm {
        listing: Listing { name: now.school.details.name, first_day: now.school.details.first_day },
        delivery: if delayed { after.work.delivery(now) } else { none },
      }

      prove harm == harm_to(before, after, now)
      hurt.push(harm)
    }
  }

  hurt
}
