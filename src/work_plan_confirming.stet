// What confirming does to the days that schools were given. None of this runs.
part of work_plan

// The confirmed pages that are ahead of an order, among all the schools.
spec fn confirmed_ahead(rows: [(Text, School)], order: (Text, School)) -> Int {
  rows.sum(it => confirmed_pages_if(meaning.goes_first(it, order), it.1))
}

spec fn confirmed_before(rows: [(Text, School)], day: Int) -> Int {
  rows.sum(it => confirmed_pages_if(it.1.details.first_day.day_number() < day, it.1))
}

spec fn likely_before(rows: [(Text, School)], day: Int) -> Int {
  rows.sum(it => if it.1.answer is :waiting and it.1.details.first_day.day_number() < day {
    meaning.expected_pages(it.1)
  } else {
    0
  })
}

spec fn confirmed_pages_if(counts: Bool, school: School) -> Int {
  if counts and meaning.is_unfinished_order(school) { meaning.expected_pages(school) } else { 0 }
}

// The queues give the same totals as the schools that they were made from, in any order.
proof fn queues_add_up(
  work: WorkPlan,
  backward: Plan,
  rows: [(Text, School)],
  order: (Text, School),
  day: Int,
) {
  require work.is_for(backward, work.today) and is_permutation(backward.rows(), rows)
  claim meaning.pages_ahead_of(work.orders.rows(), order) == confirmed_ahead(rows, order)
  claim meaning.pages_needed_before(work.orders.rows(), day) == confirmed_before(rows, day)
  claim meaning.pages_needed_before(work.waiting.rows(), day) == likely_before(rows, day)
}

// The days depend only on the plan and the date, so the same schools always get the same days.
pub proof fn the_same_plan_gives_the_same_days(one: Outlook, other: Outlook, booking: Booking) {
  require identical(one.plan, other.plan) and one.today == other.today
  claim one.work.delivery(booking) == other.work.delivery(booking)

  (rows, day) = (one.plan.rows(), booking.school.details.first_day.day_number())
  queues_add_up(one.work, one.plan, rows, booking.row(), day)
  queues_add_up(one.work, one.plan, rows, booking.row(), day + 1)
  queues_add_up(other.work, other.plan, rows, booking.row(), day)
  queues_add_up(other.work, other.plan, rows, booking.row(), day + 1)
}

// A school that confirms gets the ready day and the cautious day that it was offered.
pub proof fn a_school_gets_the_days_it_was_offered(
  before: Outlook,
  after: Outlook,
  i: Int,
  pages: Pages,
  turn: Size,
) {
  require 0 <= i < before.plan.bookings.size and i < after.plan.bookings.size

  spec was = before.plan.bookings[i]

  require was.school.answer is :waiting and meaning.is_next_turn(before.plan.rows(), turn)
  require after.today == before.today
  require after.plan.follows_confirming(before.plan, was.id, pages, turn)

  claim after.plan.bookings[i].id == was.id
  claim after.work.delivery(after.plan.bookings[i]) == before.work.offer(was.school, pages)

  plan.confirming_keeps_the_order(before.plan, after.plan, was.id, pages, turn)
  (rows, now) = (before.plan.rows(), after.plan.bookings[i].row())
  changed = rows.map(row => meaning.once_confirmed(row, was.id, pages, turn))
  day = was.school.details.first_day.day_number()
  only_key(before.plan.bookings, it => it.id, i)
  a_new_order_goes_last_on_its_day(rows, was.row(), pages, turn)
  queues_add_up(before.work, before.plan, rows, now, day)
  queues_add_up(before.work, before.plan, rows, now, day + 1)
  queues_add_up(after.work, after.plan, changed, now, day)
}

proof fn a_new_order_goes_last_on_its_day(
  rows: [(Text, School)],
  was: (Text, School),
  pages: Pages,
  turn: Size,
) {
  require was.1.answer is :waiting and meaning.is_next_turn(rows, turn)
  require every row in rows {
    if row.0 == was.0 { row == was }
  }

  spec changed = rows.map(row => meaning.once_confirmed(row, was.0, pages, turn))
  spec day = was.1.details.first_day.day_number()
  claim confirmed_ahead(changed, meaning.once_confirmed(was, was.0, pages, turn))
    == confirmed_before(rows, day + 1)
  claim likely_before(changed, day) == likely_before(rows, day)

  if rows.size > 0 {
    a_new_order_goes_last_on_its_day(rows[1..], was, pages, turn)
  }
}

pub proof fn the_likely_count_moves_no_cautious_day(
  before: Outlook,
  after: Outlook,
  id: Str,
  pages: Pages,
  turn: Size,
  i: Int,
) {
  require 0 <= i < before.plan.bookings.size and i < after.plan.bookings.size

  spec order = before.plan.bookings[i]

  require order.school.answer is :confirmed(_) and meaning.is_next_turn(before.plan.rows(), turn)
  require after.today == before.today and before.plan.expects(id, pages)
  require after.plan.follows_confirming(before.plan, id, pages, turn)

  claim after.plan.bookings[i].id == order.id
  claim after.work.delivery(after.plan.bookings[i])?.cautious
    == before.work.delivery(order)?.cautious

  plan.confirming_keeps_the_order(before.plan, after.plan, id, pages, turn)
  (rows, day) = (before.plan.rows(), order.school.details.first_day.day_number())
  changed = rows.map(row => meaning.once_confirmed(row, id, pages, turn))
  likely_pages_stay_ahead(rows, order.row(), id, pages, turn)
  queues_add_up(before.work, before.plan, rows, order.row(), day)
  queues_add_up(after.work, after.plan, changed, order.row(), day)
}

proof fn likely_pages_stay_ahead(
  rows: [(Text, School)],
  order: (Text, School),
  id: Str,
  pages: Pages,
  turn: Size,
) {
  require order.1.turn < turn
  require every row in rows {
    if row.0 == id {
      row.1.answer is :waiting and row.1.details.likely_pages == pages
    }
  }

  spec changed = rows.map(row => meaning.once_confirmed(row, id, pages, turn))
  spec day = order.1.details.first_day.day_number()
  claim confirmed_ahead(changed, order) + likely_before(changed, day)
    == confirmed_ahead(rows, order) + likely_before(rows, day)

  if rows.size > 0 { likely_pages_stay_ahead(rows[1..], order, id, pages, turn) }
}

// An order's cautious day is its ready day once every waiting school has confirmed its likely
// pages.
pub proof fn the_cautious_day_comes_true(before: Outlook, after: Outlook, turn: Size, i: Int) {
  require 0 <= i < before.plan.bookings.size

  spec order = before.plan.bookings[i]
  spec changed = before.plan.rows().map(row => meaning.confirmed_as_likely(row, turn))

  require order.school.answer is :confirmed(_) and meaning.is_next_turn(before.plan.rows(), turn)
  require after.today == before.today and after.plan.settings == before.plan.settings
  require identical(after.plan.calendar, before.plan.calendar)
  require is_permutation(after.plan.rows(), changed)

  claim after.work.delivery(order)?.ready == before.work.delivery(order)?.cautious

  (rows, day) = (before.plan.rows(), order.school.details.first_day.day_number())
  likely_pages_become_confirmed(rows, order.row(), turn)
  queues_add_up(before.work, before.plan, rows, order.row(), day)
  queues_add_up(after.work, after.plan, changed, order.row(), day)
}

proof fn likely_pages_become_confirmed(rows: [(Text, School)], order: (Text, School), turn: Size) {
  require order.1.turn < turn
  claim confirmed_ahead(rows.map(row => meaning.confirmed_as_likely(row, turn)), order)
    == confirmed_ahead(rows, order) + likely_before(rows, order.1.details.first_day.day_number())

  if rows.size > 0 { likely_pages_become_confirmed(rows[1..], order, turn) }
}
