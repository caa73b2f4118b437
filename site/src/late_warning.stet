// The warning that a change would make a school late. The server refuses a change unless it's sent
// every school that the change hurts, so to go ahead is to send it those that the warning names.
//
// Two kinds of dialog give the warning:
// - A warned form is open for something else, such as typing a count, and its warning may come at
//   any moment. So its usual button never goes ahead. It uses `save_warned` and `WarnedFooter`.
// - A warning dialog opens only because a change that usually takes one press needs a warning. So
//   its usual button does go ahead. It uses `needs_warning` and `WarningDialog`.
import calls { CallError }
import locale
import time { Date }
import ../../src/harm { Harm, Listing }
import ./form_parts { FormDialog, FormFooter }
import ./ready_days { ReadyDays }

// The reply to one of the queries in src/warning.stet, or none until that has come.
pub type Warning = List<Harm>?

fn named(warning: Warning) -> List<Listing> { (warning else []).map(it => it.listing) }

fn is_new_warning(error: CallError) -> Bool { error.code == "new_warning" }

// ## A warned form

// Saves a form's change by `send`, which is given the schools that the person has accepted. There
// are none unless they chose to go ahead.
pub fn save_warned(warning: Warning, goes_ahead: Bool, send: fn(List<Listing>) fails CallError) {
  await send(if goes_ahead { named(warning) } else { [] }) catch e { fail pointing_to_warning(e) }
}

// The end of the form. Its `goes_ahead` field is true only if the button in the warning was
// pressed.
//
// The warning is drawn above the usual buttons, but comes after them in the form. So Enter in a
// field never presses its button, and nor does someone who tabs to the next field and types on.
pub view WarnedFooter(
  submit: Str,
  warning: Warning,
  today: Date,
  cause: Str = "This change",
  on.cancel,
) {
  <FormFooter submit={submit} name="goes_ahead" value="false" on.cancel={on.cancel()}/>
  <LateWarning warning={warning} today={today} cause={cause}>
    // The key takes the focus off this when other schools are named, which needs a fresh choice.
    <button key={named(warning)} name="goes_ahead" value="true">"Go ahead anyway"</button>
  </LateWarning>
}

// ## A warning dialog

// Tries a change with no school accepted. If that needs a warning, nothing has been saved.
pub fn needs_warning(send: fn(List<Listing>) fails CallError) -> Bool {
  await send([]) catch e {
    if not is_new_warning(e) { fail e }
    return true
  }

  false
}

// `on.go_ahead` saves the change, and is given the schools that the warning names.
pub view WarningDialog(
  title: Str,
  subtitle: Str = "",
  submit: Str,
  warning: Warning,
  today: Date,
  on.go_ahead: List<Listing>,
  on.close,
  children: view(),
) {
  <FormDialog title={title} subtitle={subtitle} on.close={on.close()}>
    <form
      on.submit={
        await on.go_ahead(named(warning))
        on.close()
      }
    >
      children()
      <LateWarning warning={warning} today={today}/>
      <FormFooter submit={submit} on.cancel={on.close()}/>
    </form>
  </FormDialog>
}

// ## The warning itself

const warning_id = "late-warning"

view LateWarning(warning: Warning, today: Date, cause: Str = "This change", children: view()) {
  live labels = labels_of(named(warning))

  <div id={warning_id} role="status" tabindex="-1">
    if warning is some(harms) and not harms.is_empty() {
      <div class="alert warning">
        <p>"{cause} would leave too little time for {locale.list(@labels)}."</p>
        for i, harm in harms key i {
          if harm.delivery is some(delivery) {
            <ReadyDays lead="{@labels[i]} would be ready" delivery={delivery} today={today}/>
          }
        }
        children()
      </div>
    }
  </div>
}

// A school may be listed for more than one term.
fn labels_of(listings: [Listing]) -> List<Text> {
  var counts = Map<Text, Int>()
  for it in listings { counts.get_or_insert(it.name, 0) += 1 }
  listings.map(it => if counts.get(it.name) == 1 {
    it.name
  } else {
    "{it.name} ({locale.date(it.first_day, :medium)})"
  })
}

// The error to show for a save that failed. If the warning stopped it, this brings that into view.
pub fn pointing_to_warning(error: CallError) -> CallError {
  if not is_new_warning(error) { return error }
  scroll_to_warning()
  calls.invalid("That wasn't saved, because it would make a school late.")
}

// This waits for the form to scroll to its error, which can leave a long warning out of view.
action scroll_to_warning() {
  restart if running

  _ = await Window.next_frame()
  Window.scroll_to(warning_id)
}
