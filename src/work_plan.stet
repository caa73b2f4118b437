// The work plan, which says when the confirmed orders will be ready.
//
// As in plan.stet, the shop's time is a row of slots that each hold a page. Here slot 0 is the
// first of today, or of the next working day, and the orders take the slots from there with no
// gaps.
part work_plan_confirming
part work_plan_promises

import time { Date, DayNumber }
import ./calendar { Calendar }
import ./meaning
import ./outlook { Outlook }
import ./plan { Booking, Plan, due_day }
import ./queue { Queue }
import ./school { Pages, School }
import ./shop { Settings }

// Any day after 2099 is late, since no class starts then.
pub type ReadyDay = on_time(Date) | late(Date, days: Int) | after_2099

// `cautious` is what `ready` would be if every waiting school confirmed its likely pages.
pub data Delivery { ready: ReadyDay, cautious: ReadyDay }

// `waiting` isn't planned. It's only for the cautious days.
pub type WorkPlan {
  pub readonly settings: Settings,
  pub readonly calendar: Calendar,
  pub readonly today: Date,
  pub readonly orders: Queue,
  waiting: Queue,
}

// Whether this has the same shop and schools as a backward schedule.
pub spec fn WorkPlan.is_for(self, plan: Plan, today: Date) -> Bool {
  @settings == plan.settings
    and identical(@calendar, plan.calendar)
    and @today == today
    and is_permutation(@orders.rows(), plan.rows().filter(it => meaning.is_unfinished_order(it.1)))
    and is_permutation(@waiting.rows(), plan.rows().filter(it => it.1.answer is :waiting))
}

pub fn WorkPlan.new(plan: Plan, today: Date) -> WorkPlan {
  claim result.is_for(plan, today)

  rows = plan.bookings.map(it => (it.id, it.school))
  WorkPlan {
    settings: plan.settings,
    calendar: plan.calendar,
    today,
    orders: Queue(rows.filter(it => is_planned(it.1))),
    waiting: Queue(rows.filter(it => it.1.answer is :waiting)),
  }
}

fn is_planned(school: School) -> Bool {
  claim result == meaning.is_unfinished_order(school)

  school.answer is :confirmed(_) and school.pages_left() > 0
}

// The pages that one of `orders` has on a day.
pub fn WorkPlan.pages_on(self, order: Booking, day: DayNumber) -> Int {
  claim result == @share_of(order, day)

  if not @calendar.is_open(day) { return 0 }
  first = @first_slot(day)
  max(0, min(order.end, first + @settings.pages_per_day) - max(order.start, first))
}

fn WorkPlan.first_slot(self, day: DayNumber) -> Int {
  (@calendar.number_of(day) - @calendar.number_of(@today.day_number())) * @settings.pages_per_day
}

// The number of the working day by which the shop has done this many pages.
fn WorkPlan.working_day_for(self, pages: Int) -> Int {
  claim if pages > 0 {
    0 <= result - @calendar.number_of(@today.day_number()) < pages
  }

  full_days = (pages - 1).floor_div(@settings.pages_per_day)
  prove if pages > 0 { 0 <= full_days < pages }
  @calendar.number_of(@today.day_number()) + full_days
}

fn WorkPlan.day_for(self, pages: Int) -> DayNumber {
  @calendar.day_numbered(@working_day_for(pages))
}

// Here and below, a booking may be from either schedule, since its slots aren't used.
fn WorkPlan.pages_through(self, order: Booking) -> Int {
  @orders.pages_ahead_of(order) + order.school.pages_left()
}

// This is 0 for a school that has no work in the plan.
pub fn WorkPlan.days_late(self, booking: Booking) -> Int {
  // The warning's definition calls this and the next two, so it needs them to return.
  claim never panics
  claim terminates

  if not is_planned(booking.school) { return 0 }
  max(0, @day_for(@pages_through(booking)) - due_day(@settings, booking.school))
}

// Whether a change has made an order late, or late by more days. `was` is its booking before that.
pub fn WorkPlan.is_delayed(self, now: Booking, earlier: WorkPlan, was: Booking) -> Bool {
  claim never panics
  claim terminates

  late_by = @days_late(now)
  if late_by == 0 { return false }
  if late_by > earlier.days_late(was) { return true }

  // Dates stop in the year 9999, but the working days can still be counted.
  number = @working_day_for(@pages_through(now))
  number >= @calendar.number_of(calendar.latest_day)
    and number > earlier.working_day_for(earlier.pages_through(was))
}

// An order's days, or those that a waiting school would get by confirming its likely pages now.
pub fn WorkPlan.delivery(self, booking: Booking) -> Delivery? {
  claim never panics
  claim terminates
  claim (result is none) == (meaning.expected_pages(booking.school) == 0)
  claim if booking.school.answer is :waiting {
    result == @offer(booking.school, booking.school.details.likely_pages)
  }

  school = booking.school
  if school.answer is :waiting { return @offer(school, school.details.likely_pages) }
  if is_planned(school) { @delivery_after(@pages_through(booking), school) } else { none }
}

pub fn WorkPlan.late_count(self) -> Int { @orders.bookings.count(it => @days_late(it) > 0) }

// A school that confirms now goes after every order whose class starts with its own.
pub fn WorkPlan.offer(self, school: School, pages: Pages) -> Delivery {
  ahead = @orders.pages_needed_before(school.details.first_day.day_number() + 1)
  @delivery_after(ahead + pages, school)
}

// A waiting school would confirm after this one, so it only goes first if its class starts sooner.
fn WorkPlan.delivery_after(self, pages: Int, school: School) -> Delivery {
  due = due_day(@settings, school)
  unconfirmed = @waiting.pages_needed_before(school.details.first_day.day_number())
  Delivery {
    ready: judged(@day_for(pages), due),
    cautious: judged(@day_for(pages + unconfirmed), due),
  }
}

fn judged(day: DayNumber, due: DayNumber) -> ReadyDay {
  claim match result {
    :on_time(date) => date.day_number() == day and date.year <= 2099 and day <= due
    :late(date, days) =>
      date.day_number() == day and date.year <= 2099 and day == due + days and days > 0
    :after_2099 => Date.from_day_number(day).year > 2099
  }

  date = Date.from_day_number(day)
  if date.year > 2099 { return :after_2099 }
  if day > due { :late(date, day - due) } else { :on_time(date) }
}
