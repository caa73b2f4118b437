import ./calendar { date }
import ./plan { Drawn, Small, plan_of, school_of, works_on }
import ./shop { PagesPerDay, Settings }
import ./work_plan { SlowPlan }

const today = date("2027-03-01")

test "1,301 pages in ten working days need 131 a day, and 136 behind 50 that are overdue" {
  due = [school_of(date("2027-03-08"), 300), school_of(date("2027-03-15"), 1001)]
  expect of(Outlook(plan_of(due), today)) == Forecast {
    missed_count: 2,
    pages_behind: 301,
    beyond_help_count: 0,
    pace_needed: 131,
    late_count: 0,
  }

  expect of(Outlook(plan_of(due + [school_of(today, 50)]), today)) == Forecast {
    missed_count: 3,
    pages_behind: 351,
    beyond_help_count: 1,
    pace_needed: 136,
    late_count: 0,
  }

  expect of(Outlook(plan_of([]), today)) == Forecast {
    missed_count: 0,
    pages_behind: 0,
    beyond_help_count: 0,
    pace_needed: none,
    late_count: 0,
  }
}

pub type DaysAway = Int where 1 <= it <= 30
pub type FewPages = Int where 1 <= it <= 500

test "the work fits at the pace that's needed, and at no less" (drawn: List<(DaysAway, FewPages)>) {
  schools =
    drawn.map(((days, pages)) => school_of(Date.from_day_number(today.day_number() + days), pages))
  needed = pace_needed(plan_of(schools, Settings { pages_per_day: 1 }), today) else 1
  if PagesPerDay.of(needed) is some(enough) {
    expect pages_behind(plan_of(schools, Settings { pages_per_day: enough }), today) == 0
  }

  if needed > 1 {
    too_slow = min(needed - 1, 100_000)
    expect pages_behind(plan_of(schools, Settings { pages_per_day: too_slow }), today) > 0
  }
}

type FewSchools = List<Drawn> where it.size <= 8
type SlowPace = Int where 1 <= it <= 4

// Classes start from March 30 on, so some may have begun.
test "at the advised pace every school with a working day left is on time, and at one less not" (
  schools: FewSchools,
  pages_per_day: SlowPace,
  shipping_days: SlowPace,
  weekdays: shop.Weekdays,
  closed: List<Small>,
  days_on: Small,
) {
  first = date("2027-03-20").day_number() + days_on
  settings = Settings { pages_per_day, shipping_days, weekdays }
  days_off: List<time.DayNumber> = closed.map(days => first + days - 1)
  backward = plan_of(schools.map(it => it.school()), settings, days_off)
  advice = of(Outlook(backward, Date.from_day_number(first)))

  var model = SlowPlan { schools, confirmed: [], settings, days_off, today: first }
  for i, drawn in schools {
    if drawn.kind is :confirmed(_, _) { model.confirmed.push(i) }
  }

  for i in 0..schools.size { model.confirm_likely(i) }
  promised = model.confirmed.filter(i => {
    due = schools[i].school().details.first_day.day_number() - 1 - shipping_days
    List
      .filled_by(max(0, due - first + 1), days => first + days)
      .any(day => works_on(day, weekdays, days_off))
  })

  expect advice.beyond_help_count == model.confirmed.size - promised.size
  model.settings.pages_per_day = advice.pace_needed else pages_per_day
  expect promised.all(i => model.ready_day(i) is some(:on_time(_)))
  if advice.pace_needed is some(needed) {
    model.settings.pages_per_day = needed - 1
    expect needed > pages_per_day and promised.any(i => model.ready_day(i) is some(:late(_, _)))
  }
}

test "the pace that's needed may be more than can be set" {
  tomorrow = date("2027-03-02")
  schools = List.filled(240, school_of(tomorrow, 416)) + [school_of(tomorrow, 161)]
  expect of(Outlook(plan_of(schools), today)).pace_needed == 100_001
}
