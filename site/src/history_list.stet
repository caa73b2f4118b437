// A school's calls and changes, newest first.
import icons { Icon }
import locale
import ../../src/history { Event }
import ../../src/schools { Happening }
import ./wording

pub view HistoryList(happenings: [Happening]) {
  <ol class="history">
    for happening in happenings {
      <li>
        <span class="event-icon"><EventIcon event={happening.event}/></span>
        <div>
          <strong>{describe(happening.event)}</strong>
          if not happening.note.is_blank() { <p class="note">{happening.note}</p> }
          <small class="muted">"{happening.author} · {locale.date_time(happening.at)}"</small>
        </div>
      </li>
    }
  </ol>
}

fn describe(event: Event) -> Text {
  match event {
    :added(pages) => "Added, with about {wording.pages(pages)}"
    :called(outcome, none) => wording.outcome(outcome)
    :called(outcome, some(day)) => "{wording.outcome(outcome)}. Call back on {locale.date(day)}"
    :estimate_changed(was, now) =>
      "Estimate changed from {was.with_commas()} to {wording.pages(now)}"
    :first_day_changed(was, now) => "First day moved from {locale.date(was)} to {locale.date(now)}"
    :confirmed(pages) => "Confirmed {wording.pages(pages)}"
    :declined => "Declined"
    :reopened => "Put back on the call list"
    :recounted(was, now) =>
      "Confirmed count changed from {was.with_commas()} to {wording.pages(now)}"
    :progressed(finished, pages) => "{finished.with_commas()} of {wording.pages(pages)} finished"
    :undone(:confirmed(order), _) => "Undid the confirmation of {wording.pages(order.pages)}"
    :undone(_, :confirmed(order)) => "Undid the decline, and put back the order of {wording.pages(order.pages)}, with {order.finished.with_commas()} finished"
    :undone(_, _) => "Undid the decline"
  }
}

view EventIcon(event: Event) {
  <Icon
    name={match event {
      :added(_) => icons.plus
      :called(:no_answer, _) => icons.phone_missed
      :called(:left_message, _) => icons.voicemail
      :called(:still_deciding, _) => icons.phone
      :estimate_changed(_, _) | :first_day_changed(_, _) | :recounted(_, _) => icons.pencil
      :confirmed(_) => icons.check
      :declined => icons.x
      :reopened => icons.rotate_ccw
      :progressed(_, _) => icons.book_open
      :undone(_, _) => icons.undo_2
    }}
  />
}
