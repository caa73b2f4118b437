// The backward schedule.
//
// Picture the shop's time as one row of slots that each hold a page. At 100 pages a day, working
// day number 7 has slots 700 to 799. Starting with the school whose class begins last, each takes
// the latest run of slots that ends by its due day and before the runs that are already taken.
part plan_confirming
part plan_fit
part plan_promises

import time { DayNumber }
import ./calendar { Calendar }
import ./meaning
import ./school { Pages, School }
import ./shop { Settings }

// A school and its slots, from `start` up to but not including `end`.
pub data Booking { id: Text, school: School, start: Int, end: Int }

// `bookings` has the latest work first.
pub type Plan {
  pub readonly settings: Settings,
  pub readonly calendar: Calendar,
  pub readonly bookings: List<Booking>,
}
  claim every booking in @bookings { booking.end - booking.start == booking.school.pages_left() }
  claim every booking in @bookings {
    booking.end <= slots_until_due(@settings, @calendar, booking)
  }
  claim every i in 1..@bookings.size { @bookings[i].end <= @bookings[i - 1].start }
  // No work is earlier than it has to be. It ends on its due day, or where the next work starts.
  claim every i, booking in @bookings {
    booking.end == slots_until_due(@settings, @calendar, booking)
      or (i > 0 and booking.end == @bookings[i - 1].start)
  }
  claim every j in 0..@bookings.size {
    every i in 0..j { meaning.goes_later(@bookings[i].row(), @bookings[j].row()) }
  }
  claim @bookings.all_distinct(it => it.id)

// A school with its id, as it's saved.
pub spec fn Booking.row(self) -> (Text, School) { (@id, @school) }

pub spec fn Plan.rows(self) -> List<(Text, School)> { @bookings.map(it => it.row()) }

spec fn slots_until_due(settings: Settings, calendar: Calendar, booking: Booking) -> Int {
  calendar.number_of(due_day(settings, booking.school) + 1) * settings.pages_per_day
}

// Of two schools whose classes start together, the one that was added first has to be first in
// `schools`, and gets the later slots. Their answers don't come into it, so a day that a school was
// quoted holds when another confirms.
pub fn Plan.new(settings: Settings, calendar: Calendar, schools: [(Text, School)]) -> Plan {
  proved require every j in 0..schools.size {
    every i in 0..j {
      if schools[i].1.details.first_day == schools[j].1.details.first_day {
        schools[i].0 < schools[j].0
      }
    }
  }

  proved require schools.all_distinct(it => it.0)
  claim result.settings == settings and identical(result.calendar, calendar)
  claim is_permutation(result.rows(), schools)

  var bookings = List<Booking>()
  latest_first = schools.sorted_by(((_, it)) => -it.details.first_day.day_number())
  for done, (id, school) in latest_first {
    invariant bookings.map(it => it.row()) == latest_first[..done]

    var end = deadline(settings, calendar, school)
    if bookings.last() is some(next_in_line) { end = min(end, next_in_line.start) }
    bookings.push(Booking { id, school, start: end - school.pages_left(), end })
  }

  Plan { settings, calendar, bookings }
}

// The last day on which a school's pages can be finished.
pub fn due_day(settings: Settings, school: School) -> DayNumber {
  claim result + 1 + settings.shipping_days == school.details.first_day.day_number()

  school.details.first_day.day_number() - settings.shipping_days - 1
}

// The first slot that's too late for a school.
fn deadline(settings: Settings, calendar: Calendar, school: School) -> Int {
  calendar.number_of(due_day(settings, school) + 1) * settings.pages_per_day
}

fn Plan.first_slot(self, day: DayNumber) -> Int {
  @calendar.number_of(day) * @settings.pages_per_day
}

// The number of the working day that a slot is in.
fn Plan.working_day_of(self, slot: Int) -> Int { slot.floor_div(@settings.pages_per_day) }

pub fn Plan.pages_before(self, booking: Booking, day: DayNumber) -> Int {
  max(0, min(booking.end, @first_slot(day)) - booking.start)
}

pub fn Plan.pages_on(self, booking: Booking, day: DayNumber) -> Int {
  if not @calendar.is_open(day) { return 0 }
  first = @first_slot(day)
  max(0, min(booking.end, first + @settings.pages_per_day) - max(booking.start, first))
}

// How many pages are scheduled on a day, for all the schools together.
pub fn Plan.load_on(self, day: DayNumber) -> Int {
  @bookings.sum(booking => @pages_on(booking, day))
}

// The next three are only for a booking that has pages.
pub fn Plan.start_day(self, booking: Booking) -> DayNumber {
  @calendar.day_numbered(@working_day_of(booking.start))
}

pub fn Plan.finish_day(self, booking: Booking) -> DayNumber {
  @calendar.day_numbered(@working_day_of(booking.end - 1))
}

pub fn Plan.last_safe_day(self, booking: Booking) -> DayNumber {
  @calendar.day_numbered(@working_day_of(booking.start) - 1)
}
