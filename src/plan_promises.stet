// What people rely on the schedule for, proved for every Plan. None of this runs.
part of plan

pub proof fn no_day_is_overbooked(plan: Plan, day: DayNumber) {
  claim plan.load_on(day) <= plan.settings.pages_per_day
  claim if not plan.calendar.is_open(day) { plan.load_on(day) == 0 }

  if plan.bookings.size > 0 { load_fits_after_start(plan, day, plan.bookings.size) }
}

// The first `count` bookings use only those of a day's slots that come after the earliest's start.
proof fn load_fits_after_start(plan: Plan, day: DayNumber, count: Int) {
  require 1 <= count <= plan.bookings.size

  spec capacity = plan.settings.pages_per_day
  spec slots_after = plan.first_slot(day) + capacity - plan.bookings[count - 1].start
  claim plan.bookings[..count].sum(booking => plan.pages_on(booking, day))
    <= min(capacity, max(0, slots_after))

  if count > 1 { load_fits_after_start(plan, day, count - 1) }
}

pub proof fn declined_orders_use_nothing(plan: Plan, day: DayNumber) {
  claim every booking in plan.bookings {
    if booking.school.answer is :declined {
      booking.start == booking.end and plan.pages_on(booking, day) == 0
    }
  }
}

// `pages_before` is a running total of the days' pages, which is complete after the due day.
pub proof fn every_page_is_on_time(plan: Plan, i: Int, day: DayNumber) {
  require 0 <= i < plan.bookings.size and day < calendar.latest_day

  spec booking = plan.bookings[i]
  claim plan.pages_before(booking, day + 1)
    == plan.pages_before(booking, day) + plan.pages_on(booking, day)
  claim if day > due_day(plan.settings, booking.school) {
    plan.pages_before(booking, day) == booking.school.pages_left()
  }

  calendar.numbers_count_open_days(plan.calendar, day)
  due = due_day(plan.settings, booking.school)
  if day > due {
    calendar.later_days_have_higher_numbers(plan.calendar, due + 1, day)
  }
}

// None of a school's work is needed by the end of its last safe day, and some is by the end of any
// later working day.
pub proof fn last_safe_day_is_safe_and_last(plan: Plan, booking: Booking, day: DayNumber) {
  require booking.start < booking.end
  require plan.calendar.reaches(plan.working_day_of(booking.start) - 1)

  spec needed = plan.pages_before(booking, day) + plan.pages_on(booking, day)
  claim if day <= plan.last_safe_day(booking) { needed == 0 }
  claim if day > plan.last_safe_day(booking) and plan.calendar.is_open(day) { needed > 0 }

  safe_day = plan.last_safe_day(booking)
  calendar.later_days_have_higher_numbers(plan.calendar, min(day, safe_day), max(day, safe_day))
}

// A school has pages on the days that its work is said to start and finish, and none outside them.
pub proof fn work_runs_from_start_to_finish(plan: Plan, booking: Booking, day: DayNumber) {
  require booking.start < booking.end
  require plan.calendar.reaches(plan.working_day_of(booking.start))
  require plan.calendar.reaches(plan.working_day_of(booking.end - 1))

  spec first = plan.start_day(booking)
  spec last = plan.finish_day(booking)
  claim if day == first or day == last { plan.pages_on(booking, day) > 0 }
  claim if day < first or day > last { plan.pages_on(booking, day) == 0 }

  if day < first {
    calendar.later_days_have_higher_numbers(plan.calendar, day, first)
  }

  if day > last {
    calendar.later_days_have_higher_numbers(plan.calendar, last, day)
  }
}

// This is why the call list, which is in the order of the work, has the most pressing school on
// top.
pub proof fn earlier_work_needs_an_answer_no_later(plan: Plan, i: Int, j: Int) {
  require 0 <= i <= j < plan.bookings.size

  spec later_day = plan.last_safe_day(plan.bookings[i])
  spec earlier_day = plan.last_safe_day(plan.bookings[j])
  claim earlier_day <= later_day

  if later_day < earlier_day {
    calendar.later_days_have_higher_numbers(plan.calendar, later_day + 1, earlier_day)
  }
}

// A Plan's claims leave nothing open, so every screen that's sent a plan is sent the same one.
pub proof fn there_is_only_one_plan(one: Plan, other: Plan) {
  require one.settings == other.settings and identical(one.calendar, other.calendar)
  require is_permutation(one.rows(), other.rows())
  claim identical(one, other)

  permutation_sorted(one.rows(), other.rows(), meaning.goes_later)
  prove every i in 0..one.bookings.size { one.bookings[i] == other.bookings[i] } by {
    same_queue_gives_same_slots(one, other, i)
  }
}

proof fn same_queue_gives_same_slots(one: Plan, other: Plan, i: Int) {
  require one.settings == other.settings and identical(one.calendar, other.calendar)
  require one.rows() == other.rows() and 0 <= i < one.bookings.size
  claim one.bookings[i] == other.bookings[i]

  if i > 0 { same_queue_gives_same_slots(one, other, i - 1) }
}
