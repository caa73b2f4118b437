// What people rely on the warning for. None of this runs.
part of harm

// The schools that are hurt by a change, with the latest work first.
pub spec fn those_hurt(before: Outlook, after: Outlook) -> List<Harm> {
  hurt_among(after.plan.bookings.size, before, after)
}

// Those that are hurt, among the later plan's first `count` bookings.
spec fn hurt_among(count: Int, before: Outlook, after: Outlook) -> List<Harm> {
  require 0 <= count <= after.plan.bookings.size
  claim result.is_empty()
    == every i in 0..count { not is_hurt(before, after, after.plan.bookings[i]) }
  decreases count

  if count == 0 { return [] }
  (last, others) = (after.plan.bookings[count - 1], hurt_among(count - 1, before, after))
  if is_hurt(before, after, last) { others + [harm_to(before, after, last)] } else { others }
}

spec fn harm_to(before: Outlook, after: Outlook, now: Booking) -> Harm {
  opaque

  Harm {
    listing: Listing { name: now.school.details.name, first_day: now.school.details.first_day },
    delivery: if is_delayed(before, after, now) { after.work.delivery(now) } else { none },
  }
}

spec fn is_hurt(before: Outlook, after: Outlook, now: Booking) -> Bool {
  misses_or_falls_behind(before.plan, after.plan, now, after.today)
    or is_delayed(before, after, now)
}

// Whether an order is late after a change, and by more than it was.
spec fn is_delayed(before: Outlook, after: Outlook, now: Booking) -> Bool {
  opaque

  after.work.days_late(now) > 0 and every was in before.plan.bookings {
    if was.id == now.id { after.work.is_delayed(now, before.work, was) }
  }
}

// Whether a school in the later plan newly misses its day, or has more pages that don't fit.
spec fn misses_or_falls_behind(earlier: Plan, later: Plan, now: Booking, today: Date) -> Bool {
  (day, is_missed_now) = (today.day_number(), timing.has_missed(later, now, today))
  if every was in earlier.bookings { was.id != now.id } {
    return is_missed_now or later.has_work_before(now, day)
  }

  any was in earlier.bookings {
    was.id == now.id
      and (later.work_before(now, day) > earlier.work_before(was, day)
        or (is_missed_now and not timing.has_missed(earlier, was, today)))
  }
}

// No school gains a page that doesn't fit without a warning, however far behind the shop is.
pub proof fn no_warning_means_nobody_falls_further_behind(before: Outlook, after: Outlook, i: Int) {
  require those_hurt(before, after).is_empty() and 0 <= i < after.plan.bookings.size

  spec now = after.plan.bookings[i]
  spec day = after.today.day_number()
  claim not after.plan.has_work_before(now, day) or any was in before.plan.bookings {
    was.id == now.id and after.plan.work_before(now, day) <= before.plan.work_before(was, day)
  }
}

// No order becomes late, or late by more days, without a warning.
pub proof fn no_warning_means_no_order_is_later(before: Outlook, after: Outlook, i: Int) {
  require those_hurt(before, after).is_empty() and 0 <= i < after.plan.bookings.size

  spec now = after.plan.bookings[i]
  claim after.work.days_late(now) == 0 or any was in before.plan.bookings {
    was.id == now.id and after.work.days_late(now) <= before.work.days_late(was)
  }
}

// Work that all fits never stops fitting without a warning.
pub proof fn no_warning_means_it_still_fits(before: Outlook, after: Outlook) {
  spec today = after.today.day_number()

  require those_hurt(before, after).is_empty() and before.plan.could_fit_from(today)

  claim after.plan.could_fit_from(today)

  work_that_could_fit_does(before.plan, today)
  prove every i, booking in after.plan.bookings {
    not after.plan.has_work_before(booking, today)
  } by {
    no_warning_means_nobody_falls_further_behind(before, after, i)
  }

  // No school has work before today, so it all fits.
  work_that_could_fit_does(after.plan, today)
}

// Confirming the likely count gets a warning only when some pages already don't fit.
pub proof fn the_likely_count_gets_no_warning(
  before: Outlook,
  after: Outlook,
  id: Str,
  pages: Pages,
  turn: Size,
) {
  require before.plan.expects(id, pages)
    and after.plan.follows_confirming(before.plan, id, pages, turn)
  require before.plan.could_fit_from(after.today.day_number())
  claim those_hurt(before, after).is_empty()

  confirming_keeps_the_order(before.plan, after.plan, id, pages, turn)
  today = after.today.day_number()
  work_that_could_fit_does(before.plan, today)
  prove every i, booking in after.plan.bookings {
    not after.plan.has_work_before(booking, today)
  } by {
    confirming_the_likely_count_moves_nobody(before.plan, after.plan, id, pages, turn, i)
  }

  work_that_could_fit_does(after.plan, today)
  the_likely_count_hurts_none_among(after.plan.bookings.size, before, after, id, pages, turn)
}

proof fn the_likely_count_hurts_none_among(
  count: Int,
  before: Outlook,
  after: Outlook,
  id: Str,
  pages: Pages,
  turn: Size,
) {
  require before.plan.expects(id, pages)
    and after.plan.follows_confirming(before.plan, id, pages, turn)
  require after.plan.could_fit_from(after.today.day_number())
  require 0 <= count <= after.plan.bookings.size
  claim hurt_among(count, before, after).is_empty()

  if count == 0 { return }
  the_likely_count_hurts_none_among(count - 1, before, after, id, pages, turn)
  confirming_keeps_the_order(before.plan, after.plan, id, pages, turn)
  confirming_the_likely_count_moves_nobody(before.plan, after.plan, id, pages, turn, count - 1)
  only_key(before.plan.bookings, it => it.id, count - 1)
  prove not misses_or_falls_behind(
    before.plan,
    after.plan,
    after.plan.bookings[count - 1],
    after.today,
  )
  work_plan.no_order_is_late_while_all_pages_fit(after, count - 1)
  prove not is_hurt(before, after, after.plan.bookings[count - 1])
}

// Whether or not the work fits, it makes nobody miss their day or fall further behind.
pub proof fn the_likely_count_puts_nobody_behind(
  earlier: Plan,
  later: Plan,
  today: Date,
  id: Str,
  pages: Pages,
  turn: Size,
  i: Int,
) {
  require earlier.expects(id, pages) and later.follows_confirming(earlier, id, pages, turn)
  require 0 <= i < later.bookings.size
  claim not misses_or_falls_behind(earlier, later, later.bookings[i], today)

  confirming_keeps_the_order(earlier, later, id, pages, turn)
  confirming_the_likely_count_moves_nobody(earlier, later, id, pages, turn, i)
  only_key(earlier.bookings, it => it.id, i)
}
