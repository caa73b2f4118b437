// What the words in NOTES.md mean, for claims to use. None of this runs, and none of it calls the
// code that it judges, so that a slip in one can't be in both.
import time { Date }
import ./calendar { Weekday }
import ./school { School }
import ./shop { Closure }

// The pages that count for a school.
pub spec fn expected_pages(school: School) -> Int {
  if school.answer is :declined { return 0 }
  :confirmed(order) = school.answer else return school.details.likely_pages
  order.pages - order.finished
}

pub spec fn is_working_day(weekdays: [Weekday], closures: [Closure], date: Date) -> Bool {
  weekdays.has(weekday_of(date)) and not closures.any(it => it.first <= date <= it.last)
}

pub spec fn weekday_of(date: Date) -> Weekday {
  match date.weekday() {
    1 => :monday
    2 => :tuesday
    3 => :wednesday
    4 => :thursday
    5 => :friday
    6 => :saturday
    else => :sunday
  }
}
