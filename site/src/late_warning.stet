// Says whom a change would make late. To go ahead, a form sends the server the same schools that it
// names here.
import calls { CallError }
import locale
import time { Date }
import ../../src/forecast { Harm, Listing }
import ./form_parts { FormFooter }
import ./ready_days { ReadyDays }

pub fn named(made_late: [Harm]) -> List<Listing> { made_late.map(it => it.listing) }

// Without a choice to go ahead, the server is sent no names, so it refuses any change that needs a
// warning.
pub fn accepted(made_late: [Harm], goes_ahead: Bool) -> List<Listing> {
  if goes_ahead { named(made_late) } else { [] }
}

const warning_id = "late-warning"

// This waits for the form to scroll to its error, which can leave a long warning out of view.
action scroll_to_warning() {
  restart if running

  _ = await Window.next_frame()
  Window.scroll_to(warning_id)
}

// The error to show for a save that failed. If the warning stopped it, this brings that into view.
pub fn pointing_to_warning(error: CallError) -> CallError {
  if error.code != "new_warning" { return error }
  scroll_to_warning()
  calls.invalid("That wasn't saved, because it would make a school late.")
}

// The end of a form whose change can make a school late. Its `goes_ahead` field is true only if the
// button in the warning was pressed.
//
// The warning is drawn above the usual buttons, but comes after them in the form. So Enter in a
// field never presses its button, and nor does someone who tabs to the next field and types on.
pub view WarnedFooter(
  submit: Str,
  made_late: [Harm],
  today: Date,
  cause: Str = "This change",
  on.cancel,
) {
  <FormFooter submit={submit} name="goes_ahead" value="false" on.cancel={on.cancel()}/>
  <LateWarning made_late={made_late} today={today} cause={cause}>
    // The key takes the focus off this when other schools are named, which needs a fresh choice.
    <button key={named(made_late)} name="goes_ahead" value="true">"Go ahead anyway"</button>
  </LateWarning>
}

pub view LateWarning(made_late: [Harm], today: Date, cause: Str = "This change", children: view()) {
  live labels = labels_of(named(made_late))

  <div id={warning_id} role="status" tabindex="-1">
    if not made_late.is_empty() {
      <div class="alert warning">
        <p>"{cause} would leave too little time for {locale.list(@labels)}."</p>
        for i, harm in made_late key i {
          if harm.delivery is some(delivery) {
            <ReadyDays lead="{@labels[i]} would be ready" delivery={delivery} today={today}/>
          }
        }
        children()
      </div>
    }
  </div>
}

// A school may be listed for more than one term.
fn labels_of(listings: [Listing]) -> List<Text> {
  var counts = Map<Text, Int>()
  for it in listings { counts.get_or_insert(it.name, 0) += 1 }
  listings.map(it => if counts.get(it.name) == 1 {
    it.name
  } else {
    "{it.name} ({locale.date(it.first_day, :medium)})"
  })
}
