// Logging a call that didn't end in an answer.
import time { Date }
import widgets/toasts
import ../../src/answers
import ../../src/history { Outcome }
import ../../src/outlook { Listed }
import ./form_parts { Field, FormFooter, NoteField }
import ./school_parts { PhoneLink }
import ./wording

pub view CallForm(school: Listed, today: Date, on.close) {
  var call_back: Date? = none

  <form
    key={school.id}
    on.submit={
      await Server.answers.log_call(school.id, form)
      toasts.show("The call has been logged.", kind: :success)
      on.close()
    }
  >
    if not school.details.phone.is_blank() {
      <p>"{school.details.contact} " <PhoneLink number={school.details.phone}/></p>
    }
    <fieldset class="choices">
      <legend>"How did it go?"</legend>
      for outcome in Outcome.all key outcome {
        <label>
          <input type="radio" name="outcome" value={outcome.name} required/>
          {wording.outcome(outcome)}
        </label>
      }
    </fieldset>
    <NoteField label="Notes"/>
    <Field
      label="Call back on"
      name="call_back"
      type="date"
      on.input={@call_back = Date.parse(value)}
    />
    if @call_back is some(day)
        and school.timing.last_safe_day is some(safe_day)
        and today <= safe_day < day {
      <p class="alert warning" role="status">
        "That's after their last safe day, {wording.day(safe_day, today)}."
      </p>
    }
    <FormFooter submit="Save call" on.cancel={on.close()}/>
  </form>
}
