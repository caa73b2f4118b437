// The holidays and other days on which the shop is closed.
import icons { Icon }
import time { Date }
import ../../src/production { ListedClosure }
import ./form_parts { Field, FormDialog, FormFooter }
import ./wording

pub view ClosureList(closures: [ListedClosure], today: Date, may_change: Bool) {
  var is_adding = false

  <section class="closures">
    <header>
      <h2>"Days off"</h2>
      if may_change {
        <button class="ghost small end" on.click={@is_adding = true}>
          <Icon name={icons.plus}/>"Add days off"
        </button>
      }
    </header>
    if closures.is_empty() {
      <p class="muted">"No holidays or closures are coming up."</p>
    }
    <ul class="list" tabindex="-1">
      for listed in closures {
        closure = listed.closure
        <li>
          <div>
            {closure.reason}
            <small>
              "{wording.day_range(closure.first, closure.last, today)} · Added by {listed.added_by}"
            </small>
          </div>
          if may_change {
            <button
              class="ghost small"
              aria-label="Remove {closure.reason}"
              on.click={await Server.production.remove_closure(listed.id)}
            >
              "Remove"
            </button>
          }
        </li>
      }
    </ul>
  </section>
  if @is_adding { <NewClosureDialog on.close={@is_adding = false}/> }
}

view NewClosureDialog(on.close) {
  <FormDialog
    title="New days off"
    subtitle="No work is scheduled on these days."
    on.close={on.close()}
  >
    <form
      on.submit={
        await Server.production.add_closure(form)
        on.close()
      }
    >
      <Field label="Reason" name="reason" required autofocus/>
      <div class="field-pair">
        <Field label="First day off" name="first" type="date" required/>
        <Field label="Last day off" name="last" type="date" required/>
      </div>
      <FormFooter submit="Save days off" on.cancel={on.close()}/>
    </form>
  </FormDialog>
}
