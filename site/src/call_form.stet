// Logging a call that didn't end in an answer.
import time { Date }
import widgets/toasts
import /share/call_back { Choice, clash_code }
import ../../src/answers { Call }
import ../../src/history { Outcome }
import ../../src/outlook { Listed }
import ../../src/school { Note, PlainDate }
import ./form_parts { Field, FormFooter, NoteField }
import ./school_parts { PhoneLink }
import ./wording

// What the caller has done with the day to call back. Until they touch its field, that follows
// `promised`, and they're leaving it.
helper call_back_field(promised: PlainDate?) {
  var choice = Choice.leave

  // The promised day that the caller knows of, and so may replace.
  var shown: PlainDate? = none

  pub live day: Date? = match @choice {
    :leave => promised
    :clear => none
    :change(entered) => entered
  }

  pub fn enter(text: Str) {
    @choice = if Date.parse(text) is some(entered) { :change(entered) } else { :clear }
    @shown = promised
  }

  // `entered` is the field's day, once the form has checked it.
  pub fn added_to(call: Call, entered: PlainDate?) -> Call {
    match @choice {
      :leave => call
      :clear => Call { ..call, replaces: @shown }
      :change(_) => Call { ..call, call_back: entered, replaces: @shown }
    }
  }

  // After a clash the caller is shown their colleague's day, so their next press replaces it. This
  // takes a task because a handler would still see the school as it was before the press.
  var has_clashed = false
  pub fn note_clash() { @has_clashed = true }

  task settle_clash {
    run while @has_clashed

    await next_draw()
    (@shown, @has_clashed) = (promised, false)
  }
}

pub view CallForm(school: Listed, today: Date, on.close) {
  live promised = if school.call_back is some(day) and day > today {
    PlainDate.of(day)
  } else {
    none
  }

  live field = call_back_field(@promised)

  fn save(outcome: Outcome, note: Note, call_back: PlainDate?) {
    call = @field.added_to(Call { outcome, note }, call_back)
    await Server.answers.log_call(school.id, call) catch e {
      if e.code == clash_code { @field.note_clash() }
      fail e
    }

    toasts.show("The call has been logged.", kind: :success)
    on.close()
  }

  // allow(unchecked-edit): the server checks `replaces`, as it would an Edit.
  <form key={school.id} on.submit={await save(form)}>
    if not school.details.phone.is_blank() {
      <p>"{school.details.contact} " <PhoneLink number={school.details.phone}/></p>
    }
    <fieldset class="choices">
      <legend>"How did it go?"</legend>
      for outcome in Outcome.all key outcome {
        <label>
          <input type="radio" name="outcome" value={outcome.name} required/>
          {wording.outcome(outcome)}
        </label>
      }
    </fieldset>
    <NoteField label="Notes"/>
    <Field
      label="Call back on"
      name="call_back"
      type="date"
      value={@promised.map(day => "{day}") else ""}
      on.input={@field.enter(value)}
    />
    <div role="status">
      if @promised is some(day) {
        <p class="muted">"They've been promised a call on {wording.day(day, today)}."</p>
      }
    </div>
    if @field.day is some(day)
        and school.timing.last_safe_day is some(safe_day)
        and today <= safe_day < day {
      <p class="alert warning" role="status">
        "That's after their last safe day, {wording.day(safe_day, today)}."
      </p>
    }
    <FormFooter submit="Save call" on.cancel={on.close()}/>
  </form>
}
