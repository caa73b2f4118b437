// What people rely on the warning for. None of this runs.
part of forecast

// The schools that are hurt if one plan gives way to another, with the latest work first.
pub spec fn those_hurt(earlier: Plan, later: Plan, today: Date) -> List<Listing> {
  hurt_among(later.bookings.size, earlier, later, today)
}

// Those that are hurt, among the later plan's first `count` bookings.
spec fn hurt_among(count: Int, earlier: Plan, later: Plan, today: Date) -> List<Listing> {
  require 0 <= count <= later.bookings.size
  claim result.is_empty()
    == every i in 0..count { not is_hurt(earlier, later, later.bookings[i], today) }
  decreases count

  if count == 0 { return [] }
  (last, others) = (later.bookings[count - 1], hurt_among(count - 1, earlier, later, today))
  listing = Listing { name: last.school.details.name, first_day: last.school.details.first_day }
  if is_hurt(earlier, later, last, today) { others + [listing] } else { others }
}

// Whether a school in the later plan newly misses its day, or has more pages that don't fit.
spec fn is_hurt(earlier: Plan, later: Plan, now: Booking, today: Date) -> Bool {
  (day, is_missed_now) = (today.day_number(), timing.has_missed(later, now, today))
  if every was in earlier.bookings { was.id != now.id } {
    return is_missed_now or later.has_work_before(now, day)
  }

  any was in earlier.bookings {
    was.id == now.id
      and (later.work_before(now, day) > earlier.work_before(was, day)
        or (is_missed_now and not timing.has_missed(earlier, was, today)))
  }
}

// No school gains a page that doesn't fit without a warning, however far behind the shop is.
pub proof fn no_warning_means_nobody_falls_further_behind(
  earlier: Plan,
  later: Plan,
  today: Date,
  i: Int,
) {
  require those_hurt(earlier, later, today).is_empty() and 0 <= i < later.bookings.size

  spec now = later.bookings[i]
  spec day = today.day_number()
  claim not later.has_work_before(now, day) or any was in earlier.bookings {
    was.id == now.id and later.work_before(now, day) <= earlier.work_before(was, day)
  }
}

// Work that all fits never stops fitting without a warning.
pub proof fn no_warning_means_it_still_fits(earlier: Plan, later: Plan, today: Date) {
  require those_hurt(earlier, later, today).is_empty()
  require earlier.could_fit_from(today.day_number())
  claim later.could_fit_from(today.day_number())

  work_that_could_fit_does(earlier, today.day_number())
  prove every i, booking in later.bookings {
    not later.has_work_before(booking, today.day_number())
  } by {
    no_warning_means_nobody_falls_further_behind(earlier, later, today, i)
  }

  // No school has work before today, so it all fits.
  work_that_could_fit_does(later, today.day_number())
}

pub proof fn the_likely_count_gets_no_warning(
  earlier: Plan,
  later: Plan,
  today: Date,
  id: Str,
  pages: Pages,
  turn: Size,
) {
  require earlier.expects(id, pages) and later.follows_confirming(earlier, id, pages, turn)
  claim those_hurt(earlier, later, today).is_empty()

  confirming_keeps_the_order(earlier, later, id, pages, turn)
  the_likely_count_hurts_none_among(later.bookings.size, earlier, later, today, id, pages, turn)
}

proof fn the_likely_count_hurts_none_among(
  count: Int,
  earlier: Plan,
  later: Plan,
  today: Date,
  id: Str,
  pages: Pages,
  turn: Size,
) {
  require earlier.expects(id, pages) and later.follows_confirming(earlier, id, pages, turn)
  require 0 <= count <= later.bookings.size == earlier.bookings.size
  claim hurt_among(count, earlier, later, today).is_empty()

  if count == 0 { return }
  the_likely_count_hurts_none_among(count - 1, earlier, later, today, id, pages, turn)
  confirming_keeps_the_order(earlier, later, id, pages, turn)
  confirming_the_likely_count_moves_nobody(earlier, later, id, pages, turn, count - 1)
  only_key(earlier.bookings, it => it.id, count - 1)
  prove not is_hurt(earlier, later, later.bookings[count - 1], today)
}
