// What the schedule means for one school, as of today.
import time { Date }
import ./calendar
import ./meaning
import ./plan { Booking, Plan, free_days_are_safe, work_that_could_fit_does }

// The most pressing comes first. `missed`, `due_soon` and `waiting` are for a school that hasn't
// answered.
pub type Standing = missed | behind | due_soon | waiting | confirmed | finished | declined

// When a school's pages are scheduled. `pages_behind` fall on days that have already gone.
pub data Work { start: Date, finish: Date, pages: Int, pages_behind: Int }

pub data Timing { standing: Standing, last_safe_day: Date? = none, work: Work? = none }

const days_of_warning = 7

pub spec fn has_missed(plan: Plan, booking: Booking, today: Date) -> Bool {
  booking.school.answer is :waiting and plan.last_safe_day(booking) < today.day_number()
}

spec fn standing_of(plan: Plan, booking: Booking, today: Date) -> Standing {
  match booking.school.answer {
    :waiting if has_missed(plan, booking, today) => :missed
    :waiting if plan.last_safe_day(booking) <= today.day_number() + 7 => :due_soon
    :waiting => :waiting
    :confirmed(_) if meaning.expected_pages(booking.school) == 0 => :finished
    :confirmed(_) if plan.has_work_before(booking, today.day_number()) => :behind
    :confirmed(_) => :confirmed
    :declined => :declined
  }
}

pub fn of(plan: Plan, booking: Booking, today: Date) -> Timing {
  claim (result.last_safe_day is not none) == (booking.school.answer is :waiting)
  claim if result.last_safe_day is some(day) {
    day == Date.from_day_number(plan.last_safe_day(booking))
  }

  claim (result.standing is :missed) == (result.last_safe_day is some(day) and day < today)
  claim result.standing == standing_of(plan, booking, today)
  claim (result.work is none) == (meaning.expected_pages(booking.school) == 0)
  claim if result.work is some(work) {
    work.start.day_number() == plan.start_day(booking)
      and work.finish.day_number() == plan.finish_day(booking)
      and work.pages == meaning.expected_pages(booking.school)
      and work.pages_behind == plan.pages_before(booking, today.day_number())
  }

  match booking.school.answer {
    :declined => Timing { standing: :declined }
    :confirmed(order) if order.finished == order.pages => Timing { standing: :finished }
    :confirmed(_) => {
      work = work_of(plan, booking, today)
      Timing { standing: if work.pages_behind > 0 { :behind } else { :confirmed }, work }
    }
    :waiting => {
      last_safe_day = Date.from_day_number(plan.last_safe_day(booking))
      Timing {
        standing: urgency(last_safe_day, today),
        last_safe_day,
        work: work_of(plan, booking, today),
      }
    }
  }
}

pub fn is_missed(plan: Plan, booking: Booking, today: Date) -> Bool {
  claim result == has_missed(plan, booking, today)

  of(plan, booking, today).standing is :missed
}

fn urgency(last_safe_day: Date, today: Date) -> Standing {
  if last_safe_day < today { return :missed }
  if time.days_between(today, last_safe_day) <= days_of_warning { :due_soon } else { :waiting }
}

fn work_of(plan: Plan, booking: Booking, today: Date) -> Work {
  Work {
    start: Date.from_day_number(plan.start_day(booking)),
    finish: Date.from_day_number(plan.finish_day(booking)),
    pages: booking.school.pages_left(),
    pages_behind: plan.pages_before(booking, today.day_number()),
  }
}

// No school is marked as missed if they could all answer on a working day that hasn't passed, and
// the work would still fit in the days after it.
pub proof fn nobody_is_missed_if_the_work_fits(plan: Plan, today: Date, answered: Date, i: Int) {
  require 0 <= i < plan.bookings.size
  require today <= answered and answered.day_number() < calendar.latest_day
  require plan.calendar.is_open(answered.day_number())
  require plan.could_fit_from(answered.day_number() + 1)
  claim of(plan, plan.bookings[i], today).standing is not :missed

  work_that_could_fit_does(plan, answered.day_number() + 1)
  if plan.bookings[i].school.answer is :waiting {
    free_days_are_safe(plan, i, answered.day_number())
  }
}
