// When a school's books will be ready, in sentences that a coordinator can read out.
import time { Date }
import ../../src/outlook { Listed }
import ../../src/work_plan { Delivery, ReadyDay }
import ./wording

pub fn is_late(delivery: Delivery?) -> Bool { delivery?.ready is some(:late(_, _) | :after_2099) }

// A waiting school's days are only on offer, so it isn't late yet.
pub fn is_late_order(school: Listed) -> Bool {
  school.answer is :confirmed(_) and is_late(school.delivery)
}

// `lead` is the sentence up to its day, as in "The books will be ready".
pub view ReadyDays(lead: Str, delivery: Delivery, today: Date) {
  <p class="ready-days">
    <span class.danger={is_late(delivery)}>"{lead} {when(delivery.ready, today)}."</span>
    if delivery.cautious != delivery.ready {
      " If all the other waiting schools confirm, the books would be ready {when(delivery.cautious, today)}."
    }
  </p>
}

pub view Offer(pages: Int, delivery: Delivery, today: Date) {
  <ReadyDays
    lead="If they confirm {wording.pages(pages)} now, the books would be ready"
    delivery={delivery}
    today={today}
  />
}

fn when(day: ReadyDay, today: Date) -> Text {
  match day {
    :on_time(date) => "on {wording.day(date, today)}"
    :late(date, days) => "on {wording.day(date, today)}, {days.with_noun("day", "days")} late"
    :after_2099 => "after 2099, which is late"
  }
}
