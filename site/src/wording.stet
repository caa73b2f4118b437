// The words that several screens use for the same things.
import locale
import time { Date }
import ../../src/history { Outcome }
import ../../src/outlook { Listed }
import ../../src/timing { Standing }

pub fn pages(count: Int) -> Text { count.with_noun("page", "pages") }

// Leaves out the parts that are blank.
pub fn joined(parts: [Text]) -> Text { parts.filter(part => not part.is_blank()).join(" · ") }

pub fn order_size(school: Listed) -> Text {
  match school.answer {
    :waiting => "About {pages(school.details.likely_pages)}"
    :confirmed(order) if order.finished == 0 => "{pages(order.pages)} confirmed"
    :confirmed(order) => "{pages(order.pages)} confirmed, {order.finished.with_commas()} finished"
    :declined => "No order"
  }
}

// As in "Fri, Mar 19". The year is added if it isn't this one.
pub fn day(date: Date, today: Date) -> Text {
  "{locale.date(date, :short_weekday)}, {short_day(date, today)}"
}

pub fn short_day(date: Date, today: Date) -> Text {
  locale.date(date, if date.year == today.year { :month_and_day } else { :medium })
}

pub fn day_range(first: Date, last: Date, today: Date) -> Text {
  if first == last {
    short_day(first, today)
  } else {
    "{short_day(first, today)} to {short_day(last, today)}"
  }
}

// This always counts in days, since "next week" is too vague for a deadline.
pub fn days_away(date: Date, today: Date) -> Text {
  days = time.days_between(today, date)
  match days {
    -1 => "yesterday"
    0 => "today"
    1 => "tomorrow"
    else => if days > 0 { "in {days} days" } else { "{-days} days ago" }
  }
}

pub table outcome(of_call: Outcome) -> Str {
  :no_answer      => "No answer"
  :left_message   => "Left a message"
  :still_deciding => "Still deciding"
}

pub table standing(of_school: Standing) -> Str {
  :missed    => "Missed"
  :behind    => "Behind"
  :due_soon  => "Due soon"
  :waiting   => "Waiting"
  :confirmed => "Confirmed"
  :finished  => "Finished"
  :declined  => "Declined"
}
