// What the schedule means for one school, as of today.
import time { Date }
import ./plan { Booking, Plan }

// The most pressing comes first. `missed`, `due_soon` and `waiting` are for a school that hasn't
// answered.
pub type Standing = missed | behind | due_soon | waiting | confirmed | finished | declined

// When a school's pages are scheduled. `pages_behind` fall on days that have already gone.
pub data Work { start: Date, finish: Date, pages: Int, pages_behind: Int }

pub data Timing { standing: Standing, last_safe_day: Date? = none, work: Work? = none }

const days_of_warning = 7

pub fn of(plan: Plan, booking: Booking, today: Date) -> Timing {
  claim (result.last_safe_day is not none) == (booking.school.answer is :waiting)
  claim if result.last_safe_day is some(day) {
    day == Date.from_day_number(plan.last_safe_day(booking))
  }

  claim (result.standing is :missed) == (result.last_safe_day is some(day) and day < today)

  match booking.school.answer {
    :declined => Timing { standing: :declined }
    :confirmed(order) if order.finished == order.pages => Timing { standing: :finished }
    :confirmed(_) => {
      work = work_of(plan, booking, today)
      Timing { standing: if work.pages_behind > 0 { :behind } else { :confirmed }, work }
    }
    :waiting => {
      last_safe_day = Date.from_day_number(plan.last_safe_day(booking))
      Timing {
        standing: urgency(last_safe_day, today),
        last_safe_day,
        work: work_of(plan, booking, today),
      }
    }
  }
}

fn urgency(last_safe_day: Date, today: Date) -> Standing {
  if last_safe_day < today { return :missed }
  if time.days_between(today, last_safe_day) <= days_of_warning { :due_soon } else { :waiting }
}

fn work_of(plan: Plan, booking: Booking, today: Date) -> Work {
  Work {
    start: Date.from_day_number(plan.start_day(booking)),
    finish: Date.from_day_number(plan.finish_day(booking)),
    pages: booking.school.pages_left(),
    pages_behind: plan.pages_before(booking, today.day_number()),
  }
}
