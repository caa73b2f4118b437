import ./calendar { date }
import ./plan { Drawn, Small, plan_of, school_of, works_on }
import ./school { Order }
import ./shop { PagesPerDay, Settings }
import ./work_plan { SlowPlan, order_of }

const today = date("2027-03-01")

test "1,301 pages in ten working days need 131 a day, and 136 behind 50 that are overdue" {
  due = [school_of(date("2027-03-08"), 300), school_of(date("2027-03-15"), 1001)]
  expect of(Outlook(plan_of(due), today)) == Forecast {
    missed_count: 2,
    pages_behind: 301,
    beyond_help_count: 0,
    pace_needed: 131,
    late_count: 0,
  }

  expect of(Outlook(plan_of(due + [school_of(today, 50)]), today)) == Forecast {
    missed_count: 3,
    pages_behind: 351,
    beyond_help_count: 1,
    pace_needed: 136,
    late_count: 0,
  }

  expect of(Outlook(plan_of([]), today)) == Forecast {
    missed_count: 0,
    pages_behind: 0,
    beyond_help_count: 0,
    pace_needed: none,
    late_count: 0,
  }
}

type DaysAway = Int where 1 <= it <= 30
type FewPages = Int where 1 <= it <= 500

test "the work fits at the pace that's needed, and at no less" (drawn: List<(DaysAway, FewPages)>) {
  schools =
    drawn.map(((days, pages)) => school_of(Date.from_day_number(today.day_number() + days), pages))
  needed = pace_needed(plan_of(schools, Settings { pages_per_day: 1 }), today) else 1
  if PagesPerDay.of(needed) is some(enough) {
    expect pages_behind(plan_of(schools, Settings { pages_per_day: enough }), today) == 0
  }

  if needed > 1 {
    too_slow = min(needed - 1, 100_000)
    expect pages_behind(plan_of(schools, Settings { pages_per_day: too_slow }), today) > 0
  }
}

type FewSchools = List<Drawn> where it.size <= 8
type SlowPace = Int where 1 <= it <= 4

// Classes start from March 30 on, so some may have begun.
test "at the advised pace every school with a working day left is on time, and at one less not" (
  schools: FewSchools,
  pages_per_day: SlowPace,
  shipping_days: SlowPace,
  weekdays: shop.Weekdays,
  closed: List<Small>,
  days_on: Small,
) {
  first = date("2027-03-20").day_number() + days_on
  settings = Settings { pages_per_day, shipping_days, weekdays }
  days_off: List<time.DayNumber> = closed.map(days => first + days - 1)
  backward = plan_of(schools.map(it => it.school()), settings, days_off)
  advice = of(Outlook(backward, Date.from_day_number(first)))

  var model = SlowPlan { schools, confirmed: [], settings, days_off, today: first }
  for i, drawn in schools {
    if drawn.kind is :confirmed(_, _) { model.confirmed.push(i) }
  }

  for i in 0..schools.size { model.confirm_likely(i) }
  promised = model.confirmed.filter(i => {
    due = schools[i].school().details.first_day.day_number() - 1 - shipping_days
    List
      .filled_by(max(0, due - first + 1), days => first + days)
      .any(day => works_on(day, weekdays, days_off))
  })

  expect advice.beyond_help_count == model.confirmed.size - promised.size
  model.settings.pages_per_day = advice.pace_needed else pages_per_day
  expect promised.all(i => model.ready_day(i) is some(:on_time(_)))
  if advice.pace_needed is some(needed) {
    model.settings.pages_per_day = needed - 1
    expect needed > pages_per_day and promised.any(i => model.ready_day(i) is some(:late(_, _)))
  }
}

test "the pace that's needed may be more than can be set" {
  tomorrow = date("2027-03-02")
  schools = List.filled(240, school_of(tomorrow, 416)) + [school_of(tomorrow, 161)]
  expect of(Outlook(plan_of(schools), today)).pace_needed == 100_001
}

fn hurt_by_confirming(earlier: Plan, id: Str, pages: Pages) -> List<Text> {
  schools = earlier.bookings.sorted_by(it => it.id).map(it => {
    if it.id == id { it.school.answering(:confirmed(Order { pages })) } else { it.school }
  })

  made_late(Outlook(earlier, today), Outlook(plan_of(schools), today)).map(it => it.listing.name)
}

// Elm's 500 pages fill this week, so its last safe day was last Friday.
test "a school that has missed its day is still warned about, if its pages would stop fitting" {
  var oak = school_of(date("2027-03-15"), 500), elm = school_of(date("2027-03-08"), 500)
  (oak.details.name, elm.details.name) = ("Oak", "Elm")
  full = plan_of([oak, elm])
  (oak_id, elm_id) = (full.bookings[0].id, full.bookings[1].id)
  expect of(Outlook(full, today)) == Forecast {
    missed_count: 1,
    pages_behind: 0,
    beyond_help_count: 0,
    pace_needed: none,
    late_count: 0,
  }

  expect hurt_by_confirming(full, each(oak_id, elm_id), 500).is_empty()
  expect hurt_by_confirming(full, each(oak_id, elm_id), 501) == ["Elm"]
}

test "a school with one page that doesn't fit is warned about, if it would have more" {
  var oak = school_of(date("2027-03-15"), 500), elm = school_of(date("2027-03-08"), 501)
  (oak.details.name, elm.details.name) = ("Oak", "Elm")
  over = plan_of([oak, elm])
  (oak_id, elm_id) = (over.bookings[0].id, over.bookings[1].id)
  expect of(Outlook(over, today)).pages_behind == 1
  expect hurt_by_confirming(over, each(oak_id, elm_id), 900) == ["Elm"]
  expect hurt_by_confirming(over, elm_id, 500).is_empty()

  // Its likely count leaves it no further behind, but as an order it would be ready late.
  expect hurt_by_confirming(over, elm_id, 501) == ["Elm"]
}

// At a page a week, one of these orders ends after 2099, and five run past the year 9999.
test "an order that's ready after 2099 is still warned about, if it would be later" {
  slowest = Settings { pages_per_day: 1, weekdays: [:monday] }
  others = List.filled(each(1, 5), order_of("2027-04-01", 100_000))
  [fewer, more] = [10, 11].map(
    pages => Outlook(plan_of([order_of("2027-03-31", pages)] + others, slowest), today)
  ) else panic("there are two")
  expect made_late(fewer, more).map(it => it.delivery?.ready is some(:after_2099))
    == List.filled(others.size, true) + [false]
  expect made_late(more, fewer).is_empty() and made_late(more, more).is_empty()
}

// These two are saved with no warning.
test "a school that declines or is removed makes nobody late" (
  drawn: List<(DaysAway, FewPages, Bool)>,
  chosen: u8,
) {
  schools = drawn.map(
    ((days, pages, is_confirmed)) => school_of(
      Date.from_day_number(today.day_number() + days),
      pages,
      if is_confirmed { :confirmed(Order { pages }) } else { :waiting },
    )
  )

  if schools.is_empty() { return }
  earlier = plan_of(schools)
  var rows = earlier.bookings.map(it => (it.id, it.school))
  i = Int(chosen) % rows.size
  if each(false, true) { _ = rows.remove(i) } else { rows[i].1.answer = :declined }
  later = Plan(earlier.settings, earlier.calendar, rows)
  expect made_late(Outlook(earlier, today), Outlook(later, today)).is_empty()
}
