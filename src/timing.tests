import ./calendar { date }
import ./plan { plan_of, school_of }
import ./school { Answer, Order }

// Class starts on Monday, March 29, so 450 pages take half of Monday the 22nd and the rest of that
// week.
fn timing_on(today: Str, answer: Answer = :waiting) -> Timing {
  alone = plan_of([school_of(date("2027-03-29"), 450, answer)])
  of(alone, alone.bookings[0], date(today))
}

test "a last safe day is due soon for a week, and missed from the day after" {
  expect timing_on("2027-03-11").last_safe_day == date("2027-03-19")
  expect timing_on("2027-03-11").standing is :waiting
  expect timing_on(each("2027-03-12", "2027-03-19")).standing is :due_soon
  expect timing_on(each("2027-03-20", "2099-01-01")).standing is :missed
}

test "a confirmed order is behind once a day with its pages has gone" {
  confirmed = Answer.confirmed(Order { pages: 450 })
  expect timing_on("2027-03-22", confirmed).standing is :confirmed
  expect timing_on("2027-03-24", confirmed).standing is :behind
  expect timing_on("2027-03-24", confirmed).work
    == Work { start: date("2027-03-22"), finish: date("2027-03-26"), pages: 450, pages_behind: 150 }
  expect timing_on("2027-03-24", :confirmed(Order { pages: 450, finished: 150 })).standing
    is :confirmed
}

test "a declined or finished order has no days to miss" {
  expect timing_on("2027-06-01", :declined) == Timing { standing: :declined }
  expect timing_on("2027-06-01", :confirmed(Order { pages: 9, finished: 9 }))
    == Timing { standing: :finished }
}
