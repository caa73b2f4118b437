// The dialog in which someone records news about a school. A screen draws it outside any list, so
// that it stays open if a colleague's change moves the school's row.
import calls { Edit, Seen }
import editing { Draft }
import time { Date }
import widgets/toasts
import ../../src/answers { Status }
import ../../src/outlook { Listed }
import ../../src/school { Note, Order, Pages }
import ../../src/warning
import ./call_form { CallForm }
import ./form_parts { Field, FormDialog, FormFooter, NoteField }
import ./late_warning { WarnedFooter, save_warned }
import ./ready_days { Offer }
import ./wording

pub table News | title: Str {
  call         | "Log a call"
  confirmation | "Record a confirmation"
  refusal      | "Record that they declined"
  order_change | "Update the order"
}

pub fn status_of(school: Listed) -> Status { Status { id: school.id, answer: school.answer } }

pub view AnswerDialog(news: News, school: Listed, today: Date, on.close) {
  <FormDialog title={news.title} subtitle={school.details.name} on.close={on.close()}>
    match news {
      :call => <CallForm key={school.id} school={school} today={today} on.close={on.close()}/>
      :confirmation => <ConfirmForm
        key={school.id}
        school={school}
        today={today}
        on.close={on.close()}
      />
      :refusal => <DeclineForm school={school} on.close={on.close()}/>
      :order_change => if school.answer is :confirmed(order) {
        <OrderForm id={school.id} order={order} today={today} on.close={on.close()}/>
      } else {
        <p class="alert">"This order is no longer confirmed."</p>
        <button on.click={on.close()}>"Close"</button>
      }
    }
  </FormDialog>
}

view ConfirmForm(school: Listed, today: Date, on.close) {
  live decision = calls.deciding_on(status_of(school))

  // This starts as the estimate, and doesn't follow a colleague's change to that.
  var pages: Pages? = school.details.likely_pages

  live offer = Server.answers.offer(school.id, @pages)
  live warning =
    Server.warning.for_answer(school.id, @pages.map(count => :confirmed(Order { pages: count })))

  fn save(seen: Seen<Status>, pages: Pages, note: Note, goes_ahead: Bool) {
    await save_warned(@warning, goes_ahead, warned_of => {
      await Server.answers.confirm(seen, warned_of, pages, note)
    })

    toasts.show("{school.details.name} has confirmed.", kind: :success)
    on.close()
  }

  <form key={school.id} on.submit={await save(@decision.seen, form)}>
    if school.answer is :confirmed(order) {
      <p class="alert warning" role="status">
        "This school is now confirmed at {wording.pages(order.pages)}."
      </p>
    } else if school.timing.standing is :missed {
      <p class="alert">"Their last safe day has passed."</p>
    }
    <Field
      label="Confirmed page count"
      name="pages"
      inputmode="numeric"
      value={edit @pages}
      required
      autofocus
    />
    <div role="status">
      if (@pages, @offer) is (some(typed), some(some(delivery))) {
        <Offer pages={typed} delivery={delivery} today={today}/>
      }
    </div>
    <p class="muted">"Once this is saved, only the production manager can change the count."</p>
    <NoteField label="Notes"/>
    <WarnedFooter
      submit="Confirm order"
      warning={@warning}
      today={today}
      cause="That many pages"
      on.cancel={on.close()}
    />
  </form>
}

view DeclineForm(school: Listed, on.close) {
  live decision = calls.deciding_on(status_of(school))

  <form
    key={school.id}
    on.submit={
      await Server.answers.decline(@decision.seen, form)
      toasts.show("{school.details.name} has declined.")
      on.close()
    }
  >
    <p>
      "Their pages will leave the schedule. If they change their mind, you can reopen them from their page."
    </p>
    <NoteField label="Their reason"/>
    <FormFooter submit="Mark as declined" on.cancel={on.close()}/>
  </form>
}

view OrderForm(id: Text, order: Order, today: Date, on.close) {
  var draft = Draft.of(order)
  live warning = Server.warning.for_answer(id, @draft.value().map(typed => :confirmed(typed)))

  fn save(change: Edit<Order>, note: Note, goes_ahead: Bool) {
    await save_warned(@warning, goes_ahead, warned_of => {
      await Server.answers.update_order(id, warned_of, change, note)
    })

    on.close()
  }

  <form edits={edit @draft} key={id} on.submit={await save(form)}>
    <div class="field-pair">
      <Field
        label="Finished so far"
        inputmode="numeric"
        value={edit @draft.finished}
        required
        autofocus
      />
      <Field label="Confirmed page count" inputmode="numeric" value={edit @draft.pages} required/>
    </div>
    <p class="muted">
      "Finished pages leave the schedule, which can give other schools longer to answer."
    </p>
    <NoteField label="Notes"/>
    <WarnedFooter submit="Save order" warning={@warning} today={today} on.cancel={on.close()}/>
  </form>
}
