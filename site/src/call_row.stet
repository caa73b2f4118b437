// A school on the call list, with what someone needs to have in front of them as they dial.
import icons { Icon }
import locale
import time { Date }
import ../../src/outlook { Listed }
import ./answer_dialog { News }
import ./ready_days { Offer, is_late }
import ./school_parts { PhoneLink }
import ./wording

pub fn is_call_back_due(school: Listed, today: Date) -> Bool {
  school.call_back is some(day) and day <= today
}

pub view CallRow(school: Listed, today: Date, on.record: News) {
  safe_day = school.timing.last_safe_day else return
  (name, standing) = (school.details.name, school.timing.standing)

  <li class="call-row {standing.name}" tabindex="-1">
    <div class="day-tile" aria-hidden="true">
      <span>{locale.date(safe_day, :short_month)}</span>
      <strong>"{safe_day.day}"</strong>
    </div>
    <div class="about">
      <h3><a href="/schools/{school.id}">{name}</a></h3>
      <p class="deadline">
        if standing is :missed { "Missed " } else { "Answer by " }
        "{wording.day(safe_day, today)} ({wording.days_away(safe_day, today)})"
      </p>
      if school.delivery is some(delivery) and (standing is :missed or is_late(delivery)) {
        <Offer pages={school.details.likely_pages} delivery={delivery} today={today}/>
      }
      <p class="muted">
        {wording.joined([
          wording.order_size(school),
          "Class starts {wording.short_day(school.details.first_day, today)}",
          school.coordinator else "",
        ])}
      </p>
    </div>
    <FollowUp school={school} today={today}/>
    <div class="buttons">
      <button class="small" aria-label="Log call to {name}" on.click={on.record(:call)}>
        <Icon name={icons.phone}/>"Log call"
      </button>
      <button class="small ghost" aria-label="Confirm {name}" on.click={on.record(:confirmation)}>
        "Confirm"
      </button>
      <button class="small ghost" aria-label="Decline {name}" on.click={on.record(:refusal)}>
        "Decline"
      </button>
    </div>
  </li>
}

view FollowUp(school: Listed, today: Date) {
  details = school.details

  <div class="follow-up">
    <p class="contact">
      if not details.contact.is_blank() { <span>{details.contact}</span> }
      if not details.phone.is_blank() { <PhoneLink number={details.phone}/> }
    </p>
    <p class="muted last-call">
      if school.last_call is some(call) {
        {
          wording.joined([
            "{wording.outcome(call.outcome)} {wording.days_away(call.day, today)}",
            call.note,
          ])
        }
      } else {
        "Not called yet"
      }
    </p>
    if school.call_back is some(day) {
      <span class="badge" class.warning={is_call_back_due(school, today)}>
        if day < today {
          "Call-back was due {wording.days_away(day, today)}"
        } else if day == today {
          "Call back today"
        } else {
          "Call back {wording.day(day, today)}"
        }
      </span>
    }
  </div>
}
