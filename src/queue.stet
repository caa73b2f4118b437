// Schools in the work plan's order, with a running total of their pages. It says how many pages are
// ahead of any school by a binary search, so a screen can ask that for thousands of them.
import ./meaning
import ./plan { Booking }
import ./school { School }

// The bookings' slots are counted from 0, and have no gaps between them.
pub type Queue { pub readonly bookings: List<Booking> }
  claim every i, booking in @bookings {
    booking.start == @bookings[..i].sum(it => meaning.expected_pages(it.school))
      and booking.end == booking.start + meaning.expected_pages(booking.school)
  }
  claim every booking in @bookings { 0 <= booking.end <= Size.largest() }  // so sums can't overflow
  claim every j in 0..@bookings.size {
    every i in 0..j { meaning.goes_first(@bookings[i].row(), @bookings[j].row()) }
  }

pub spec fn Queue.rows(self) -> List<(Text, School)> { @bookings.map(it => it.row()) }

pub fn Queue.new(schools: [(Text, School)]) -> Queue {
  proved require schools.all_distinct(it => it.0)
  claim is_permutation(result.rows(), schools)

  var bookings = List<Booking>(), start = 0
  in_order = schools.sorted_by(((id, it)) => place_of(id, it))
  for done, (id, school) in in_order {
    invariant bookings.map(it => it.row()) == in_order[..done]
    invariant start == bookings.sum(it => meaning.expected_pages(it.school))

    end: Size = start + school.pages_left()
    bookings.push(Booking { id, school, start, end })
    start = end
  }

  Queue { bookings }
}

fn place_of(id: Str, school: School) -> (Int, Int, Str) {
  (school.details.first_day.day_number(), school.turn, id)
}

// The pages that go before a school's own. It needn't be in the queue.
pub fn Queue.pages_ahead_of(self, booking: Booking) -> Size {
  claim result == meaning.pages_ahead_of(@rows(), booking.row())

  place = place_of(booking.id, booking.school)
  @pages_of_first(@bookings.partition_point(it => place_of(it.id, it.school) < place))
}

// The pages of the schools whose classes start before a day.
pub fn Queue.pages_needed_before(self, day: Int) -> Size {
  claim result == meaning.pages_needed_before(@rows(), day)

  @pages_of_first(@bookings.partition_point(it => it.school.details.first_day.day_number() < day))
}

fn Queue.pages_of_first(self, count: Int) -> Size {
  require 0 <= count <= @bookings.size
  claim result == @bookings[..count].sum(it => meaning.expected_pages(it.school))

  if count == 0 { 0 } else { @bookings[count - 1].end }
}

pub proof fn pages_ahead_are_those_before(queue: Queue, i: Int) {
  require 0 <= i < queue.bookings.size
  claim meaning.pages_ahead_of(queue.rows(), queue.bookings[i].row()) == queue.bookings[i].start
}
