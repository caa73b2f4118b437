// What the words in NOTES.md mean, for claims to use. None of this runs, and none of it calls the
// code that it judges, so that a slip in one can't be in both.
import time { Date }
import ./calendar { Weekday }
import ./school { Order, Pages, School }
import ./shop { Closure }

// The pages that count for a school.
pub spec fn expected_pages(school: School) -> Int {
  if school.answer is :declined { return 0 }
  :confirmed(order) = school.answer else return school.details.likely_pages
  order.pages - order.finished
}

pub spec fn is_working_day(weekdays: [Weekday], closures: [Closure], date: Date) -> Bool {
  weekdays.has(weekday_of(date)) and not closures.any(it => it.first <= date <= it.last)
}

pub spec fn weekday_of(date: Date) -> Weekday {
  match date.weekday() {
    1 => :monday
    2 => :tuesday
    3 => :wednesday
    4 => :thursday
    5 => :friday
    6 => :saturday
    else => :sunday
  }
}

// Whether one school's work is scheduled after another's. Ids sort in the order that the schools
// were added.
pub spec fn goes_later(one: (Text, School), other: (Text, School)) -> Bool {
  (day, other_day) = (one.1.details.first_day, other.1.details.first_day)
  day > other_day or (day == other_day and one.0 < other.0)
}

// Whether this comes after every turn that has been taken.
pub spec fn is_next_turn(rows: [(Text, School)], turn: Size) -> Bool {
  every row in rows { row.1.turn < turn }
}

// What becomes of any school's row when the one with this id confirms.
pub spec fn once_confirmed(
  row: (Text, School),
  id: Str,
  pages: Pages,
  turn: Size,
) -> (Text, School) {
  if row.0 != id { return row }
  (row.0, School { details: row.1.details, answer: :confirmed(Order { pages }), turn })
}

// What becomes of any school's row when all those that are waiting confirm their likely pages.
pub spec fn confirmed_as_likely(row: (Text, School), turn: Size) -> (Text, School) {
  if row.1.answer is not :waiting { return row }
  once_confirmed(row, row.0, row.1.details.likely_pages, turn)
}

pub spec fn is_unfinished_order(school: School) -> Bool {
  school.answer is :confirmed(order) and order.finished < order.pages
}

// Whether one order is ahead of another in the work plan.
pub spec fn goes_first(one: (Text, School), other: (Text, School)) -> Bool {
  (day, other_day) = (one.1.details.first_day, other.1.details.first_day)
  if day != other_day { return day < other_day }
  if one.1.turn != other.1.turn { one.1.turn < other.1.turn } else { one.0 < other.0 }
}

pub spec fn pages_ahead_of(rows: [(Text, School)], order: (Text, School)) -> Int {
  rows.sum(it => if goes_first(it, order) { expected_pages(it.1) } else { 0 })
}

// The pages of the schools whose classes start before a day.
pub spec fn pages_needed_before(rows: [(Text, School)], day: Int) -> Int {
  rows.sum(it => if it.1.details.first_day.day_number() < day { expected_pages(it.1) } else { 0 })
}
