// What a coordinator relies on the warning about a larger order for. None of this runs.
part of forecast

// Whether these are just the schools that would be hurt if one confirmed so many pages.
pub spec fn is_the_warning(names: [Text], plan: Plan, today: Date, id: Str, pages: Pages) -> Bool {
  any later: Plan {
    later.follows_confirming(plan, id, pages)
      and names == hurt_among(plan.bookings.size, plan, later, today)
  }
}

// The names of those that are hurt, among the first `count` bookings.
spec fn hurt_among(count: Int, earlier: Plan, later: Plan, today: Date) -> List<Text> {
  claim result.is_empty() == every i in 0..count { not is_hurt(earlier, later, i, today) }
  decreases max(0, count)

  if count <= 0 { return [] }
  (last, others) = (count - 1, hurt_among(count - 1, earlier, later, today))
  if is_hurt(earlier, later, last, today) { others + [name_at(earlier, last)] } else { others }
}

spec fn name_at(plan: Plan, i: Int) -> Text {
  booking = plan.bookings.get(i) else return ""
  booking.school.details.name
}

// Whether the school at this place in the queue newly misses its day, or has more pages that don't
// fit.
spec fn is_hurt(earlier: Plan, later: Plan, i: Int, today: Date) -> Bool {
  (some(was), some(now)) = (earlier.bookings.get(i), later.bookings.get(i)) else return false
  day = today.day_number()
  later.work_before(now, day) > earlier.work_before(was, day)
    or (timing.has_missed(later, now, today) and not timing.has_missed(earlier, was, today))
}

// No school gains a page that doesn't fit without a warning, however far behind the shop is.
pub proof fn no_warning_means_nobody_falls_further_behind(
  earlier: Plan,
  later: Plan,
  today: Date,
  id: Str,
  pages: Pages,
  i: Int,
) {
  require later.follows_confirming(earlier, id, pages)
  require is_the_warning([], earlier, today, id, pages)
  require 0 <= i < earlier.bookings.size and i < later.bookings.size
  claim later.work_before(later.bookings[i], today.day_number())
    <= earlier.work_before(earlier.bookings[i], today.day_number())

  prove every supposed: Plan {
    if supposed.follows_confirming(earlier, id, pages) { identical(supposed, later) }
  } by {
    there_is_only_one_plan(supposed, later)
  }
}

// Work that all fits never stops fitting without a warning.
pub proof fn no_warning_means_it_still_fits(
  earlier: Plan,
  later: Plan,
  today: Date,
  id: Str,
  pages: Pages,
) {
  require later.follows_confirming(earlier, id, pages)
  require is_the_warning([], earlier, today, id, pages)
  require earlier.could_fit_from(today.day_number())
  claim later.could_fit_from(today.day_number())

  work_that_could_fit_does(earlier, today.day_number())
  prove every i, booking in later.bookings {
    not later.has_work_before(booking, today.day_number())
  } by {
    no_warning_means_nobody_falls_further_behind(earlier, later, today, id, pages, i)
  }

  // No school has work before today, so it all fits.
  work_that_could_fit_does(later, today.day_number())
}

pub proof fn the_likely_count_gets_no_warning(
  names: [Text],
  earlier: Plan,
  today: Date,
  id: Str,
  pages: Pages,
) {
  require earlier.expects(id, pages) and is_the_warning(names, earlier, today, id, pages)
  claim names.is_empty()

  prove every later: Plan {
    if later.follows_confirming(earlier, id, pages) {
      hurt_among(earlier.bookings.size, earlier, later, today).is_empty()
    }
  } by {
    confirming_keeps_the_order(earlier, later, id, pages)
    prove every i in 0..earlier.bookings.size { not is_hurt(earlier, later, i, today) } by {
      confirming_the_likely_count_moves_nobody(earlier, later, id, pages, i)
    }
  }
}
