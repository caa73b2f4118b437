// Explains a school's last safe day, so that a coordinator can explain it on the phone.
import time { Date }
import ../../src/schools { Profile }
import ../../src/timing { Timing }
import ./wording

pub view Verdict(timing: Timing, today: Date) {
  <p class="verdict" class.danger={timing.standing is :missed | :behind}>
    {verdict(timing, today)}
  </p>
  if timing.work is some(work) and work.pages_behind > 0 {
    <p class="alert danger">
      "{wording.pages(work.pages_behind)} should have been finished by now."
    </p>
  }
}

fn verdict(timing: Timing, today: Date) -> Text {
  if timing.last_safe_day is some(safe_day) {
    when = "{wording.day(safe_day, today)} ({wording.days_away(safe_day, today)})"
    return if timing.standing is :missed {
      "Missed its last safe day, {when}."
    } else {
      "Has to answer by {when}."
    }
  }

  if timing.work is some(work) {
    start = wording.day(work.start, today)
    return if timing.standing is :behind {
      "The work that's left was due to start on {start}."
    } else {
      "The work that's left has to start by {start}."
    }
  }

  if timing.standing is :declined {
    "Declined, so it takes none of the shop's time."
  } else {
    "Every page is finished."
  }
}

pub view BackwardSteps(profile: Profile) {
  (school, today) = (profile.school, profile.today)
  work = school.timing.work else return

  <p class="muted steps-caption">
    "These days are worked backward from the first day of class, keeping room for every waiting school. The work plan sets the ready day."
  </p>
  <ol class="steps" aria-label="Working backward from the first day of class">
    if school.timing.last_safe_day is some(safe_day) {
      <Step label="Last safe day" when={wording.day(safe_day, today)}>
        if safe_day < profile.safe_day_alone {
          "It would be {wording.short_day(profile.safe_day_alone, today)}, but for other schools' work"
        } else {
          "The working day before work starts"
        }
      </Step>
    }
    <Step label="Transcription" when={wording.day_range(work.start, work.finish, today)}>
      "{wording.pages(work.pages)} at {profile.pages_per_day.with_commas()} a working day"
    </Step>
    <Step label="Books due" when={wording.day(profile.due_day, today)}>
      "{time.days_between(profile.due_day, school.details.first_day).with_noun("day", "days")} before class"
    </Step>
    <Step label="Class starts" when={wording.day(school.details.first_day, today)}>
      {wording.days_away(school.details.first_day, today)}
    </Step>
  </ol>
}

view Step(label: Str, when: Str, children: view()) {
  <li><span class="muted">{label}</span><strong>{when}</strong><small>children()</small></li>
}
