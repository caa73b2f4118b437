// The order of the schools never makes anyone late needlessly. None of this runs.
part of plan

// Whether the shop could do all of its work on time, in some order, if it began on `first`. It
// could if the pages that are due by each school's due day fit in the working days until then. This
// doesn't look at the plan's slots, or at its order.
pub spec fn Plan.could_fit_from(self, first: DayNumber) -> Bool {
  every booking in @bookings { has_room(self, first, due_day(@settings, booking.school)) }
}

spec fn has_room(plan: Plan, first: DayNumber, due: DayNumber) -> Bool {
  pages_due_by(plan.settings, plan.bookings, due)
    <= working_days(plan.calendar, first, due) * plan.settings.pages_per_day
}

pub spec fn pages_due_by(settings: Settings, bookings: [Booking], day: DayNumber) -> Int {
  bookings.sum(it => if due_day(settings, it.school) <= day {
    meaning.expected_pages(it.school)
  } else {
    0
  })
}

// This includes both the first day and the last.
pub spec fn working_days(days: Calendar, first: DayNumber, last: DayNumber) -> Int {
  decreases max(0, last - first)

  if last < first { return 0 }
  Int(days.is_open(last)) + if last == first { 0 } else { working_days(days, first, last - 1) }
}

// How many of a booking's slots come before a day.
pub spec fn Plan.work_before(self, booking: Booking, day: DayNumber) -> Int {
  min(booking.end, @slots_before(day)) - min(booking.start, @slots_before(day))
}

pub spec fn Plan.has_work_before(self, booking: Booking, day: DayNumber) -> Bool {
  @work_before(booking, day) > 0
}

spec fn Plan.slots_before(self, day: DayNumber) -> Int {
  @calendar.number_of(day) * @settings.pages_per_day
}

// The plan needs a day before `first` just when any other schedule would too.
pub proof fn work_that_could_fit_does(plan: Plan, first: DayNumber) {
  claim plan.could_fit_from(first)
    == every booking in plan.bookings { not plan.has_work_before(booking, first) }

  if plan.could_fit_from(first) {
    prove every i, booking in plan.bookings { not plan.has_work_before(booking, first) } by {
      earlier_work_has_room(plan, first, i)
    }
  }

  if every booking in plan.bookings { not plan.has_work_before(booking, first) } {
    work_that_fits_could(plan, first)
  }
}

proof fn work_that_fits_could(plan: Plan, first: DayNumber) {
  require every booking in plan.bookings { not plan.has_work_before(booking, first) }
  claim plan.could_fit_from(first)

  prove every booking in plan.bookings {
    has_room(plan, first, due_day(plan.settings, booking.school))
  } by {
    due = due_day(plan.settings, booking.school)
    slots_count_working_days(plan, first, due)
    due_work_lies_between(plan, first, due, 0)
  }
}

// A booking and all those before it fit between `first` and the booking's end.
proof fn earlier_work_has_room(plan: Plan, first: DayNumber, i: Int) {
  require plan.could_fit_from(first) and 0 <= i < plan.bookings.size

  spec pages = plan.bookings[i..].sum(it => meaning.expected_pages(it.school))
  claim pages == 0 or plan.slots_before(first) + pages <= plan.bookings[i].end

  due = due_day(plan.settings, plan.bookings[i].school)
  slots_count_working_days(plan, first, due)
  prove every it in plan.bookings[i..] { due_day(plan.settings, it.school) <= due }
  prove pages == pages_due_by(plan.settings, plan.bookings[i..], due)
  prove pages <= pages_due_by(plan.settings, plan.bookings, due)
  if i > 0 { earlier_work_has_room(plan, first, i - 1) }
}

proof fn due_work_lies_between(plan: Plan, first: DayNumber, due: DayNumber, i: Int) {
  require every booking in plan.bookings { not plan.has_work_before(booking, first) }
  require 0 <= i < plan.bookings.size and due < calendar.latest_day
  claim pages_due_by(plan.settings, plan.bookings[i..], due)
    <= max(0, min(plan.bookings[i].end, plan.slots_before(due + 1)) - plan.slots_before(first))

  own_due = due_day(plan.settings, plan.bookings[i].school)
  if own_due <= due {
    calendar.later_days_have_higher_numbers(plan.calendar, own_due + 1, due + 1)
  }

  if i + 1 < plan.bookings.size { due_work_lies_between(plan, first, due, i + 1) }
}

proof fn slots_count_working_days(plan: Plan, first: DayNumber, last: DayNumber) {
  require last < calendar.latest_day
  claim working_days(plan.calendar, first, last) * plan.settings.pages_per_day
    == max(0, plan.slots_before(last + 1) - plan.slots_before(first))

  numbers_count_working_days(plan.calendar, first, last)
}

pub proof fn numbers_count_working_days(days: Calendar, first: DayNumber, last: DayNumber) {
  require last < calendar.latest_day
  claim working_days(days, first, last) == max(0, days.number_of(last + 1) - days.number_of(first))
  decreases max(0, last - first)

  calendar.numbers_count_open_days(days, last)
  if last < first {
    calendar.later_days_have_higher_numbers(days, last + 1, first)
  } else if last > first {
    calendar.later_days_have_higher_numbers(days, first, last)
    numbers_count_working_days(days, first, last - 1)
  }
}

// If a booking needs nothing up to the end of a working day, then that day is safe.
pub proof fn free_days_are_safe(plan: Plan, i: Int, day: DayNumber) {
  require 0 <= i < plan.bookings.size and plan.bookings[i].start < plan.bookings[i].end
  require day < calendar.latest_day and plan.calendar.is_open(day)
  require not plan.has_work_before(plan.bookings[i], day + 1)
  claim plan.last_safe_day(plan.bookings[i]) >= day

  (booking, days) = (plan.bookings[i], plan.calendar)
  too_late = due_day(plan.settings, booking.school) + 1
  calendar.numbers_count_open_days(days, day)
  prove days.number_of(day) < plan.working_day_of(booking.start) < days.number_of(too_late)
  calendar.later_days_have_higher_numbers(days, calendar.earliest_day, day)
  calendar.later_days_have_higher_numbers(days, too_late, calendar.latest_day)
  safe_day = plan.last_safe_day(booking)
  if safe_day < day { calendar.later_days_have_higher_numbers(days, safe_day, day) }
}
