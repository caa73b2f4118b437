// What people rely on the advised pace for. None of this runs.
part of forecast

spec fn working_days_left(plan: Plan, today: Date, booking: Booking) -> Int {
  working_days(plan.calendar, today.day_number(), due_day(plan.settings, booking.school))
}

spec fn is_beyond_help(plan: Plan, today: Date, booking: Booking) -> Bool {
  meaning.expected_pages(booking.school) > 0 and working_days_left(plan, today, booking) == 0
}

// Whether a school has pages, and a working day left to do them on.
spec fn is_promised(plan: Plan, today: Date, booking: Booking) -> Bool {
  meaning.expected_pages(booking.school) > 0 and working_days_left(plan, today, booking) > 0
}

// Whether a pace gets through all the pages that are due by a school's due day.
spec fn has_room(plan: Plan, today: Date, booking: Booking, pace: Int) -> Bool {
  pages_due_by(plan.settings, plan.bookings, due_day(plan.settings, booking.school))
    <= working_days_left(plan, today, booking) * pace
}

spec fn is_enough(plan: Plan, today: Date, pace: Int) -> Bool {
  every booking in plan.bookings {
    if is_promised(plan, today, booking) { has_room(plan, today, booking, pace) }
  }
}

// Whether this is the lowest pace that's enough, or is none because the shop's own is.
spec fn is_right_advice(advised: Int?, plan: Plan, today: Date) -> Bool {
  pace = advised else return is_enough(plan, today, plan.settings.pages_per_day)
  pace > plan.settings.pages_per_day
    and is_enough(plan, today, pace)
    and not is_enough(plan, today, pace - 1)
}

spec fn the_promised_are_on_time(shown: Outlook) -> Bool {
  every order in shown.work.orders.bookings {
    if is_promised(shown.plan, shown.today, order) { shown.work.days_late(order) == 0 }
  }
}

// Say that every waiting school confirms its likely pages, and the shop changes its pace. Then the
// work plan has every promised school on time just if that pace is enough.
pub proof fn the_promised_are_on_time_just_if_the_pace_is_enough(
  before: Outlook,
  after: Outlook,
  turn: Size,
) {
  spec changed = before.plan.rows().map(row => meaning.confirmed_as_likely(row, turn))

  require after.today == before.today and identical(after.plan.calendar, before.plan.calendar)
  require after.plan.settings.shipping_days == before.plan.settings.shipping_days
  require is_permutation(after.plan.rows(), changed)

  claim is_enough(before.plan, before.today, after.plan.settings.pages_per_day)
    == the_promised_are_on_time(after)

  (plan, today, work) = (before.plan, before.today, after.work)
  permutation_has_same_items(after.plan.rows(), changed)
  work_plan.the_plan_holds_the_unfinished_orders(after)
  permutation_has_same_items(
    work.orders.rows(),
    after.plan.rows().filter(it => meaning.is_unfinished_order(it.1)),
  )
  if is_enough(plan, today, work.settings.pages_per_day) {
    prove every i, order in work.orders.bookings {
      if is_promised(after.plan, today, order) { work.days_late(order) == 0 }
    } by {
      prove changed.has(order.row())
      prove any booking in plan.bookings {
        meaning.confirmed_as_likely(booking.row(), turn) == order.row()
      }

      the_same_pages_are_due(plan, after, turn, due_day(work.settings, order.school))
      if is_promised(after.plan, today, order) {
        work_plan.an_order_that_has_room_is_on_time(work, i)
      }
    }
  }

  if the_promised_are_on_time(after) {
    prove every booking in plan.bookings {
      if is_promised(plan, today, booking) {
        has_room(plan, today, booking, work.settings.pages_per_day)
      }
    } by {
      if is_promised(plan, today, booking) {
        due = due_day(plan.settings, booking.school)
        prove work.orders.rows().has(meaning.confirmed_as_likely(booking.row(), turn))
        the_same_pages_are_due(plan, after, turn, due)
        a_promised_day_has_room(after, due)
      }
    }
  }
}

proof fn a_promised_day_has_room(shown: Outlook, due: time.DayNumber) {
  require the_promised_are_on_time(shown)
  require working_days(shown.plan.calendar, shown.today.day_number(), due) > 0
  require any order in shown.work.orders.bookings {
    due_day(shown.work.settings, order.school) == due
  }

  claim shown.work.has_room_for(shown.work.orders.bookings, due)

  work_plan.the_plan_holds_the_unfinished_orders(shown)
  work_plan.orders_that_are_on_time_have_room(shown.work, due, shown.work.orders.bookings.size)
}

proof fn the_same_pages_are_due(plan: Plan, after: Outlook, turn: Size, due: time.DayNumber) {
  spec changed = plan.rows().map(row => meaning.confirmed_as_likely(row, turn))

  require after.plan.settings.shipping_days == plan.settings.shipping_days
  require is_permutation(after.plan.rows(), changed)

  claim pages_due_by(plan.settings, plan.bookings, due)
    == pages_due_by(after.work.settings, after.work.orders.bookings, due)

  day = due + plan.settings.shipping_days + 2
  prove pages_due_by(plan.settings, plan.bookings, due) == meaning.pages_needed_before(changed, day)
  unfinished = after.plan.rows().filter(it => meaning.is_unfinished_order(it.1))
  the_same_pages_are_needed(after.plan.rows(), changed, day)
  the_same_pages_are_needed(after.work.orders.rows(), unfinished, day)
  permutation_all(after.plan.rows(), changed, row => row.1.answer is not :waiting)
  prove meaning.pages_needed_before(after.plan.rows(), day)
    == meaning.pages_needed_before(unfinished, day)
}

proof fn the_same_pages_are_needed(rows: [(Text, School)], others: [(Text, School)], day: Int) {
  require is_permutation(rows, others)
  claim meaning.pages_needed_before(rows, day) == meaning.pages_needed_before(others, day)
}

spec fn needs_no_advice(plan: Plan, today: Date) -> Bool {
  is_enough(plan, today, plan.settings.pages_per_day)
    and every booking in plan.bookings { not is_beyond_help(plan, today, booking) }
}

proof fn the_work_fits_just_if_no_advice_is_needed(plan: Plan, today: Date) {
  claim plan.could_fit_from(today.day_number()) == needs_no_advice(plan, today)

  prove every booking in plan.bookings {
    meaning.expected_pages(booking.school)
      <= pages_due_by(plan.settings, plan.bookings, due_day(plan.settings, booking.school))
  }

  if needs_no_advice(plan, today) {
    prove every booking in plan.bookings {
      has_room(plan, today, booking, plan.settings.pages_per_day)
    } by {
      every_due_day_has_room(plan, today, due_day(plan.settings, booking.school), 0)
    }
  }
}

// This covers the due day of a school that has no pages.
proof fn every_due_day_has_room(plan: Plan, today: Date, due: time.DayNumber, first: Int) {
  require needs_no_advice(plan, today) and 0 <= first <= plan.bookings.size
  require due < calendar.latest_day
  claim pages_due_by(plan.settings, plan.bookings[first..], due)
    <= working_days(plan.calendar, today.day_number(), due) * plan.settings.pages_per_day

  numbers_count_working_days(plan.calendar, today.day_number(), due)
  booking = plan.bookings.get(first) else return
  own_due = due_day(plan.settings, booking.school)
  if own_due > due or meaning.expected_pages(booking.school) == 0 {
    every_due_day_has_room(plan, today, due, first + 1)
    return
  }

  numbers_count_working_days(plan.calendar, today.day_number(), own_due)
  calendar.later_days_have_higher_numbers(plan.calendar, own_due + 1, due + 1)
  prove every it in plan.bookings[first..] { due_day(plan.settings, it.school) <= own_due }
  prove pages_due_by(plan.settings, plan.bookings[first..], due)
    == pages_due_by(plan.settings, plan.bookings[first..], own_due)
  prove pages_due_by(plan.settings, plan.bookings[first..], own_due)
    <= pages_due_by(plan.settings, plan.bookings, own_due)
}

// ## How the code's running total gives the right advice

// The pages of one booking, and of all those whose work is earlier.
spec fn pages_from(plan: Plan, i: Int) -> Int {
  plan.bookings[i..].sum(it => meaning.expected_pages(it.school))
}

spec fn keeps_up(plan: Plan, today: Date, first: Int, pace: Int) -> Bool {
  every i in first..plan.bookings.size {
    if is_promised(plan, today, plan.bookings[i]) {
      pages_from(plan, i) <= working_days_left(plan, today, plan.bookings[i]) * pace
    }
  }
}

proof fn keeping_up_is_enough(plan: Plan, today: Date, pace: Int) {
  claim keeps_up(plan, today, 0, pace) == is_enough(plan, today, pace)

  if is_enough(plan, today, pace) {
    prove every i, booking in plan.bookings {
      pages_from(plan, i)
        <= pages_due_by(plan.settings, plan.bookings, due_day(plan.settings, booking.school))
    } by {
      due = due_day(plan.settings, booking.school)
      prove every it in plan.bookings[i..] { due_day(plan.settings, it.school) <= due }
      prove pages_from(plan, i) == pages_due_by(plan.settings, plan.bookings[i..], due)
    }
  }

  if keeps_up(plan, today, 0, pace) {
    prove every i, booking in plan.bookings {
      if is_promised(plan, today, booking) { has_room(plan, today, booking, pace) }
    } by {
      if is_promised(plan, today, booking) { keeping_up_leaves_room(plan, today, pace, i, 0) }
    }
  }
}

// Of the schools that are due with a promised one, the last that has pages is promised too.
proof fn keeping_up_leaves_room(plan: Plan, today: Date, pace: Int, i: Int, first: Int) {
  require 0 <= first <= i < plan.bookings.size
  require keeps_up(plan, today, 0, pace) and is_promised(plan, today, plan.bookings[i])

  spec due = due_day(plan.settings, plan.bookings[i].school)
  claim pages_due_by(plan.settings, plan.bookings[first..], due)
    <= working_days_left(plan, today, plan.bookings[i]) * pace

  school = plan.bookings[first].school
  if due_day(plan.settings, school) > due or meaning.expected_pages(school) == 0 {
    keeping_up_leaves_room(plan, today, pace, i, first + 1)
  } else {
    prove due_day(plan.settings, school) == due
    prove pages_due_by(plan.settings, plan.bookings[first..], due) <= pages_from(plan, first)
  }
}
