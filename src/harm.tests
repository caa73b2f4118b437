import ./calendar { date }
import ./forecast { DaysAway, FewPages, Forecast }
import ./plan { plan_of, school_of }
import ./school { Order }
import ./shop { Settings }
import ./work_plan { order_of }

const today = date("2027-03-01")

fn hurt_by_confirming(earlier: Plan, id: Str, pages: Pages) -> List<Text> {
  schools = earlier.bookings.sorted_by(it => it.id).map(it => {
    if it.id == id { it.school.answering(:confirmed(Order { pages })) } else { it.school }
  })

  between(Outlook(earlier, today), Outlook(plan_of(schools), today)).map(it => it.listing.name)
}

// Elm's 500 pages fill this week, so its last safe day was last Friday.
test "a school that has missed its day is still warned about, if its pages would stop fitting" {
  var oak = school_of(date("2027-03-15"), 500), elm = school_of(date("2027-03-08"), 500)
  (oak.details.name, elm.details.name) = ("Oak", "Elm")
  full = plan_of([oak, elm])
  (oak_id, elm_id) = (full.bookings[0].id, full.bookings[1].id)
  expect forecast.of(Outlook(full, today)) == Forecast {
    missed_count: 1,
    pages_behind: 0,
    beyond_help_count: 0,
    pace_needed: none,
    late_count: 0,
  }

  expect hurt_by_confirming(full, each(oak_id, elm_id), 500).is_empty()
  expect hurt_by_confirming(full, each(oak_id, elm_id), 501) == ["Elm"]
}

test "a school with one page that doesn't fit is warned about, if it would have more" {
  var oak = school_of(date("2027-03-15"), 500), elm = school_of(date("2027-03-08"), 501)
  (oak.details.name, elm.details.name) = ("Oak", "Elm")
  over = plan_of([oak, elm])
  (oak_id, elm_id) = (over.bookings[0].id, over.bookings[1].id)
  expect forecast.of(Outlook(over, today)).pages_behind == 1
  expect hurt_by_confirming(over, each(oak_id, elm_id), 900) == ["Elm"]
  expect hurt_by_confirming(over, elm_id, 500).is_empty()

  // Its likely count leaves it no further behind, but as an order it would be ready late.
  expect hurt_by_confirming(over, elm_id, 501) == ["Elm"]
}

// At a page a week, one of these orders ends after 2099, and five run past the year 9999.
test "an order that's ready after 2099 is still warned about, if it would be later" {
  slowest = Settings { pages_per_day: 1, weekdays: [:monday] }
  others = List.filled(each(1, 5), order_of("2027-04-01", 100_000))
  [fewer, more] = [10, 11].map(
    pages => Outlook(plan_of([order_of("2027-03-31", pages)] + others, slowest), today)
  ) else panic("there are two")
  expect between(fewer, more).map(it => it.delivery?.ready is some(:after_2099))
    == List.filled(others.size, true) + [false]
  expect between(more, fewer).is_empty() and between(more, more).is_empty()
}

// These two are saved with no warning.
test "a school that declines or is removed makes nobody late" (
  drawn: List<(DaysAway, FewPages, Bool)>,
  chosen: u8,
) {
  schools = drawn.map(
    ((days, pages, is_confirmed)) => school_of(
      Date.from_day_number(today.day_number() + days),
      pages,
      if is_confirmed { :confirmed(Order { pages }) } else { :waiting },
    )
  )

  if schools.is_empty() { return }
  earlier = plan_of(schools)
  var rows = earlier.bookings.map(it => (it.id, it.school))
  i = Int(chosen) % rows.size
  if each(false, true) { _ = rows.remove(i) } else { rows[i].1.answer = :declined }
  later = Plan(earlier.settings, earlier.calendar, rows)
  expect between(Outlook(earlier, today), Outlook(later, today)).is_empty()
}
