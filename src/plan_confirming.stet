// What one school's confirmation does to the schedule. None of this runs.
part of plan

// Whether this is a plan for the same shop and schools as `earlier`, once one has confirmed.
pub spec fn Plan.follows_confirming(
  self,
  earlier: Plan,
  id: Str,
  pages: Pages,
  turn: Size,
) -> Bool {
  @settings == earlier.settings
    and identical(@calendar, earlier.calendar)
    and is_permutation(
      @rows(),
      earlier.rows().map(row => meaning.once_confirmed(row, id, pages, turn)),
    )
}

// Whatever the count is, every school keeps its place in the queue.
pub proof fn confirming_keeps_the_order(
  earlier: Plan,
  later: Plan,
  id: Str,
  pages: Pages,
  turn: Size,
) {
  require later.follows_confirming(earlier, id, pages, turn)
  claim later.bookings.size == earlier.bookings.size
  claim every i, booking in earlier.bookings {
    later.bookings[i].row() == meaning.once_confirmed(booking.row(), id, pages, turn)
  }

  in_place = earlier.rows().map(row => meaning.once_confirmed(row, id, pages, turn))
  permutation_sorted(later.rows(), in_place, meaning.goes_later)
}

pub proof fn confirming_the_likely_count_moves_nobody(
  earlier: Plan,
  later: Plan,
  id: Str,
  pages: Pages,
  turn: Size,
  i: Int,
) {
  require later.follows_confirming(earlier, id, pages, turn) and earlier.expects(id, pages)
  require 0 <= i < earlier.bookings.size and i < later.bookings.size

  spec was = earlier.bookings[i]
  spec now = later.bookings[i]
  claim (now.id, now.start, now.end) == (was.id, was.start, was.end)
  claim later.last_safe_day(now) == earlier.last_safe_day(was)

  confirming_keeps_the_order(earlier, later, id, pages, turn)
  if i > 0 {
    confirming_the_likely_count_moves_nobody(earlier, later, id, pages, turn, i - 1)
  }
}

// Whether this school is still waiting, and this is its likely count.
pub spec fn Plan.expects(self, id: Str, pages: Int) -> Bool {
  every it in @bookings {
    if it.id == id {
      it.school.answer is :waiting and it.school.details.likely_pages == pages
    }
  }
}
