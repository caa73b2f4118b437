// A school, as it's saved. A form shows the message that follows each `where`.
import time { Date }
import ./meaning

pub type SchoolName = Text
  where not it.is_blank() and it.char_count() <= 120, "Enter a name of up to 120 characters."

pub type Pages = Int where 1 <= it <= 100_000, "Enter from 1 to 100,000 pages."
pub type Line = Text where it.char_count() <= 200, "Keep this to 200 characters."
pub type Note = Text where it.char_count() <= 2_000, "Keep this to 2,000 characters."

// This catches a year that was typed with too few digits, or with a wrong first one.
pub type PlainDate = Date where 2000 <= it.year <= 2099, "Enter a date from 2000 to 2099."

// What a coordinator records about a school.
pub data Details {
  name: SchoolName,
  first_day: PlainDate,
  likely_pages: Pages,
  contact: Line = "",
  phone: Line = "",
  email: Line = "",
  books: Note = "",
  coordinator_id: Text? = none,
}

pub data Order { pages: Pages, finished: Size = 0 }
  where finished <= pages, "There can't be more finished pages than confirmed ones."

pub type Answer = waiting | confirmed(Order) | declined

pub fn Answer.finished(self) -> Size {
  if self is :confirmed(order) { order.finished } else { 0 }
}

// Of two orders, the one with the lower `turn` was confirmed first. It's 0 for a school that's
// waiting, and for an order that was confirmed before turns were saved. An order that's declined
// holds on to its turn, so that nobody else is given it before an undo.
pub data School {
  details: Details,
  answer: Answer = :waiting,
  call_back: PlainDate? = none,
  turn: Size = 0,
}

// How many pages the shop still expects to transcribe for this school.
pub fn School.pages_left(self) -> Size {
  claim result == meaning.expected_pages(self)

  match @answer {
    :waiting => @details.likely_pages
    :confirmed(order) => order.pages - order.finished
    :declined => 0
  }
}

// A day to call back was for the question that was open before, so it goes.
pub fn School.answering(self, answer: Answer) -> School {
  School { ..self, answer, call_back: none, turn: if answer is :waiting { 0 } else { @turn } }
}
