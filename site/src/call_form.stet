// Logging a call that didn't end in an answer.
import time { Date }
import widgets/toasts
import ../../src/answers { Call }
import ../../src/history { Outcome }
import ../../src/outlook { Listed }
import ../../src/school { Note, PlainDate }
import ./form_parts { Field, FormFooter, NoteField }
import ./school_parts { PhoneLink }
import ./wording

// A change to the day to call back. `from` is the promised day that the caller was shown.
data Change { from: PlainDate?, to: Date? }

pub view CallForm(school: Listed, today: Date, on.close) {
  live promised = if school.call_back is some(day) and day > today {
    PlainDate.of(day)
  } else {
    none
  }

  // Until the caller changes the field, it follows `promised`, and no day is sent.
  var change: Change? = none
  live chosen: Date? = if @change is some(made) { made.to } else { @promised }

  // Once the caller has been told of a colleague's day, their next press replaces it. This is a
  // task because a handler would still see the school as it was before the press.
  var has_clashed = false
  task show_clash {
    run while @has_clashed

    await next_draw()
    (@change, @has_clashed) = (Change { from: @promised, to: @chosen }, false)
  }

  fn save(outcome: Outcome, note: Note, call_back: PlainDate?) {
    var call = Call { outcome, note }
    if @change is some(made) { (call.call_back, call.replaces) = (call_back, made.from) }
    await Server.answers.log_call(school.id, call) catch e {
      @has_clashed = e.code == "new_call_back"
      fail e
    }

    toasts.show("The call has been logged.", kind: :success)
    on.close()
  }

  // allow(unchecked-edit): the server checks `replaces`, as it would an Edit.
  <form key={school.id} on.submit={await save(form)}>
    if not school.details.phone.is_blank() {
      <p>"{school.details.contact} " <PhoneLink number={school.details.phone}/></p>
    }
    <fieldset class="choices">
      <legend>"How did it go?"</legend>
      for outcome in Outcome.all key outcome {
        <label>
          <input type="radio" name="outcome" value={outcome.name} required/>
          {wording.outcome(outcome)}
        </label>
      }
    </fieldset>
    <NoteField label="Notes"/>
    <Field
      label="Call back on"
      name="call_back"
      type="date"
      value={@promised.map(day => "{day}") else ""}
      on.input={@change = Change { from: @promised, to: Date.parse(value) }}
    />
    <div role="status">
      if @promised is some(day) {
        <p class="muted">"They've been promised a call on {wording.day(day, today)}."</p>
      }
    </div>
    if @chosen is some(day)
        and school.timing.last_safe_day is some(safe_day)
        and today <= safe_day < day {
      <p class="alert warning" role="status">
        "That's after their last safe day, {wording.day(safe_day, today)}."
      </p>
    }
    <FormFooter submit="Save call" on.cancel={on.close()}/>
  </form>
}
