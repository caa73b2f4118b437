// What people rely on the work plan for. None of this runs.
part of work_plan

spec fn WorkPlan.slots_before(self, day: DayNumber) -> Int {
  (@calendar.number_of(day) - @calendar.number_of(@today.day_number())) * @settings.pages_per_day
}

// How many of an order's slots are on a day.
spec fn WorkPlan.share_of(self, order: Booking, day: DayNumber) -> Int {
  if not @calendar.is_open(day) { return 0 }
  first = @slots_before(day)
  max(0, min(order.end, first + @settings.pages_per_day) - max(order.start, first))
}

spec fn WorkPlan.load_on(self, day: DayNumber) -> Int {
  @orders.bookings.sum(order => @share_of(order, day))
}

// The plan holds just the unfinished orders.
pub proof fn the_plan_holds_the_unfinished_orders(shown: Outlook) {
  spec orders = shown.work.orders.bookings
  claim every order in orders { meaning.is_unfinished_order(order.school) }
  claim every booking in shown.plan.bookings {
    if meaning.is_unfinished_order(booking.school) {
      any order in orders { order.row() == booking.row() }
    }
  }

  permutation_has_same_items(
    shown.work.orders.rows(),
    shown.plan.rows().filter(it => meaning.is_unfinished_order(it.1)),
  )
}

// So a school's screen, which starts from the backward schedule, gets the days of its order here.
pub proof fn slots_do_not_affect_the_days(work: WorkPlan, one: Booking, other: Booking) {
  require one.row() == other.row()
  claim work.delivery(one) == work.delivery(other)
}

// So the count of late orders, and the warning, agree with the ready days that are shown.
pub proof fn an_order_is_as_late_as_it_is_shown(work: WorkPlan, order: Booking) {
  require meaning.is_unfinished_order(order.school)
  claim work.delivery(order) is some(delivery) and match delivery.ready {
    :on_time(_) => work.days_late(order) == 0
    :late(_, days) => work.days_late(order) == days
    :after_2099 => work.days_late(order) > 0
  }
}

pub proof fn no_day_is_overfilled(work: WorkPlan, day: DayNumber) {
  claim work.load_on(day) <= work.settings.pages_per_day
  claim if day < work.today.day_number() or not work.calendar.is_open(day) {
    every order in work.orders.bookings { work.share_of(order, day) == 0 }
  }

  load_of_the_first(work, day, work.orders.bookings.size)
  if day < work.today.day_number() {
    calendar.later_days_have_higher_numbers(work.calendar, day, work.today.day_number())
  }
}

// A working day is full if any page is left for a later one.
pub proof fn no_room_is_left_unused(work: WorkPlan, day: DayNumber, later: DayNumber) {
  require work.today.day_number() <= day < later and work.calendar.is_open(day)
  require work.load_on(later) > 0
  claim work.load_on(day) == work.settings.pages_per_day

  load_of_the_first(work, day, work.orders.bookings.size)
  load_of_the_first(work, later, work.orders.bookings.size)
  calendar.later_days_have_higher_numbers(work.calendar, work.today.day_number(), day)
  calendar.later_days_have_higher_numbers(work.calendar, day, later)
}

// The first `count` orders use just those of a day's slots that come before the last one's end.
proof fn load_of_the_first(work: WorkPlan, day: DayNumber, count: Int) {
  require 0 <= count <= work.orders.bookings.size

  spec end = if count == 0 { 0 } else { work.orders.bookings[count - 1].end }
  spec first = work.slots_before(day)
  claim work.orders.bookings[..count].sum(order => work.share_of(order, day))
    == if work.calendar.is_open(day) {
      max(0, min(end, first + work.settings.pages_per_day) - max(0, first))
    } else {
      0
    }

  if count > 0 { load_of_the_first(work, day, count - 1) }
}

// An order's pages on all the days from today, up to but not including `day`.
spec fn WorkPlan.pages_before(self, order: Booking, day: DayNumber) -> Int {
  decreases max(0, day - @today.day_number())

  if day <= @today.day_number() { return 0 }
  @pages_before(order, day - 1) + @share_of(order, day - 1)
}

// Each of an order's pages has one day, and the last of them is its ready day. This leaves out work
// that runs past the year 9999.
pub proof fn the_ready_day_has_the_last_page(work: WorkPlan, i: Int, later: DayNumber) {
  require 0 <= i < work.orders.bookings.size

  spec order = work.orders.bookings[i]
  spec ready = work.day_for(work.pages_through(order))

  require meaning.is_unfinished_order(order.school)
  require work.calendar.reaches(work.working_day_for(order.end)) and later > ready

  claim work.delivery(order)?.ready == judged(ready, due_day(work.settings, order.school))
  claim work.share_of(order, ready) > 0
  claim work.pages_before(order, later) == meaning.expected_pages(order.school)
  claim work.share_of(order, later) == 0

  queue.pages_ahead_are_those_before(work.orders, i)
  calendar.later_days_have_higher_numbers(work.calendar, ready, later)
  if later <= work.today.day_number() {
    calendar.later_days_have_higher_numbers(work.calendar, later, work.today.day_number())
  }

  pages_before_fill_the_slots(work, order, later)
}

proof fn pages_before_fill_the_slots(work: WorkPlan, order: Booking, day: DayNumber) {
  require 0 <= order.start <= order.end and day >= work.today.day_number()
  claim work.pages_before(order, day)
    == max(0, min(order.end, work.slots_before(day)) - order.start)
  decreases day - work.today.day_number()

  if day > work.today.day_number() {
    calendar.numbers_count_open_days(work.calendar, day - 1)
    pages_before_fill_the_slots(work, order, day - 1)
  }
}

// Whether the confirmed work could be done on time in some order. It could if the pages that are
// due by each order's due day fit in the working days until then.
spec fn WorkPlan.could_be_on_time(self) -> Bool {
  every order in @orders.bookings {
    @has_room_for(@orders.bookings, due_day(@settings, order.school))
  }
}

pub spec fn WorkPlan.has_room_for(self, bookings: [Booking], due: DayNumber) -> Bool {
  plan.pages_due_by(@settings, bookings, due)
    <= plan.working_days(@calendar, @today.day_number(), due) * @settings.pages_per_day
}

pub proof fn no_order_is_late_needlessly(work: WorkPlan) {
  require work.could_be_on_time()
  claim work.late_count() == 0

  prove every i, order in work.orders.bookings { work.days_late(order) == 0 } by {
    an_order_that_has_room_is_on_time(work, i)
  }
}

pub proof fn an_order_that_has_room_is_on_time(work: WorkPlan, i: Int) {
  require 0 <= i < work.orders.bookings.size

  spec order = work.orders.bookings[i]
  spec due = due_day(work.settings, order.school)

  require work.has_room_for(work.orders.bookings, due)

  claim work.days_late(order) == 0

  queue.pages_ahead_are_those_before(work.orders, i)
  prove every it in work.orders.bookings[..i + 1] { due_day(work.settings, it.school) <= due }
  prove order.end == plan.pages_due_by(work.settings, work.orders.bookings[..i + 1], due)
  prove order.end <= plan.pages_due_by(work.settings, work.orders.bookings, due)
  if is_planned(order.school) { pages_that_fit_are_on_time(work, order.end, due) }
}

// The last of the orders that are due on a day ends after all the pages that are due by then.
pub proof fn orders_that_are_on_time_have_room(work: WorkPlan, due: DayNumber, count: Int) {
  require 0 <= count <= work.orders.bookings.size

  spec orders = work.orders.bookings[..count]

  require any order in orders { due_day(work.settings, order.school) == due }
  require every order in orders {
    if due_day(work.settings, order.school) == due {
      meaning.is_unfinished_order(order.school) and work.days_late(order) == 0
    }
  }

  claim work.has_room_for(orders, due)

  last = orders[count - 1]
  if due_day(work.settings, last.school) > due {
    orders_that_are_on_time_have_room(work, due, count - 1)
    return
  }

  queue.pages_ahead_are_those_before(work.orders, count - 1)
  prove due_day(work.settings, last.school) == due
  prove plan.pages_due_by(work.settings, orders, due) <= last.end
  plan.numbers_count_working_days(work.calendar, work.today.day_number(), due)
  calendar.later_days_have_higher_numbers(work.calendar, work.day_for(last.end) + 1, due + 1)
}

proof fn pages_that_fit_are_on_time(work: WorkPlan, pages: Int, due: DayNumber) {
  require 1 <= pages <= 0x7fff_ffff_ffff_ffff and due < calendar.latest_day
  require pages
    <= plan.working_days(work.calendar, work.today.day_number(), due) * work.settings.pages_per_day
  claim work.day_for(pages) <= due

  plan.numbers_count_working_days(work.calendar, work.today.day_number(), due)
  prove work.working_day_for(pages) < work.calendar.number_of(due + 1)
  if work.day_for(pages) > due {
    calendar.later_days_have_higher_numbers(work.calendar, due + 1, work.day_for(pages))
  }
}

// If the pages of all the schools fit, waiting or confirmed, then no order is late.
pub proof fn no_order_is_late_while_all_pages_fit(shown: Outlook, i: Int) {
  require shown.plan.could_fit_from(shown.today.day_number())
  require 0 <= i < shown.plan.bookings.size
  claim shown.work.days_late(shown.plan.bookings[i]) == 0

  (order, rows) = (shown.plan.bookings[i], shown.plan.rows())
  if not is_planned(order.school) { return }
  due = due_day(shown.plan.settings, order.school)
  queues_add_up(shown.work, shown.plan, rows, order.row(), 0)
  prove confirmed_ahead(rows, order.row()) + meaning.expected_pages(order.school)
    <= plan.pages_due_by(shown.plan.settings, shown.plan.bookings, due)
  pages_that_fit_are_on_time(shown.work, shown.work.pages_through(order), due)
}
