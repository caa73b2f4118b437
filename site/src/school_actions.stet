// The buttons at the top of a school's screen. They offer just what the server would allow.
import calls
import icons { Icon }
import router
import time { Date }
import widgets/dialog
import widgets/menus { Menu, MenuItem }
import ../../src/answers
import ../../src/harm { Listing }
import ../../src/outlook { Listed }
import ../../src/schools
import ../../src/warning
import ./answer_dialog { AnswerDialog, News, status_of }
import ./form_parts { FormDialog }
import ./late_warning {
  WarnedFooter, WarningDialog, needs_warning, pointing_to_warning, save_warned,
}

// `newest_id` is that of the newest entry in the school's history.
pub view SchoolActions(
  school: Listed,
  today: Date,
  is_manager: Bool,
  newest_id: Text,
  can_undo: Bool,
) {
  live decision = calls.deciding_on(status_of(school))
  var news: News? = none
  var is_reopening_order = false

  // What one press has tried, and found to need a warning. An undo has its answer's entry id.
  var is_reopening_declined = false
  var undoing: Text? = none

  fn reopen(warned_of: List<Listing>) { await Server.answers.reopen(@decision.seen, warned_of) }

  action try_reopening() {
    skip if running

    if await needs_warning(warned_of => await reopen(warned_of)) { @is_reopening_declined = true }
  }

  fn undo(entry_id: Text, warned_of: List<Listing>) {
    await Server.answers.undo(school.id, entry_id, warned_of)
  }

  action try_undoing(entry_id: Text) {
    skip if running

    if await needs_warning(warned_of => await undo(entry_id, warned_of)) { @undoing = entry_id }
  }

  action remove() {
    skip if running

    detail = "Its order and its whole history will be deleted. This can't be undone."
    if await dialog.confirm(
      "Remove {school.details.name}?",
      detail,
      accept: "Remove it",
      is_destructive: true,
    ) {
      await Server.schools.remove(@decision.seen)
      router.replace("/schools")
    }
  }

  <div class="row">
    match school.answer {
      :waiting => {
        <button class="primary" on.click={@news = :call}>
          <Icon name={icons.phone}/>"Log call"
        </button>
        <button on.click={@news = :confirmation}><Icon name={icons.check}/>"Confirm"</button>
        <button on.click={@news = :refusal}><Icon name={icons.x}/>"Decline"</button>
      }
      :confirmed(_) => if is_manager {
        <button class="primary" on.click={@news = :order_change}>"Update order"</button>
      } else {
        <small class="muted">
          <Icon name={icons.lock}/>" Only the production manager can change this order."
        </small>
      }
      :declined => <button on.click={try_reopening()}>
        <Icon name={icons.rotate_ccw}/>"Reopen"
      </button>
    }
    <UndoButton key={newest_id} is_allowed={can_undo} on.undo={try_undoing(newest_id)}/>
    if is_manager {
      <Menu class="ghost icon" aria-label="More">
        view label() { <Icon name={icons.ellipsis}/> }
        if school.answer is :confirmed(_) {
          <MenuItem on.click={@is_reopening_order = true}>"Reopen"</MenuItem>
          <MenuItem on.click={@news = :refusal}>"Decline"</MenuItem>
        }
        <MenuItem on.click={remove()}>"Remove school"</MenuItem>
      </Menu>
    }
  </div>
  if @news is some(news) {
    <AnswerDialog news={news} school={school} today={today} on.close={@news = none}/>
  }
  if @is_reopening_order {
    <ReopenOrderDialog
      school={school}
      today={today}
      on.reopen={await reopen(value)}
      on.close={@is_reopening_order = false}
    />
  }
  if @is_reopening_declined {
    <ReopenDeclinedDialog
      school={school}
      today={today}
      on.reopen={await reopen(value)}
      on.close={@is_reopening_declined = false}
    />
  }
  if @undoing is some(entry_id) {
    <UndoDialog
      school={school}
      entry_id={entry_id}
      today={today}
      on.undo={await undo(entry_id, value)}
      on.close={@undoing = none}
    />
  }
}

// If the time runs out while this is on the screen, it stays for one more press. That tells the
// person that it's too late, where they'd otherwise look for a button that has gone.
view UndoButton(is_allowed: Bool, on.undo) {
  var was_allowed = is_allowed

  if is_allowed or @was_allowed {
    <button
      on.click={
        on.undo()
        @was_allowed = is_allowed
      }
    >
      <Icon name={icons.undo_2}/>"Undo"
    </button>
  }
}

// This always opens, to say what will be cleared, so it's a warned form.
view ReopenOrderDialog(school: Listed, today: Date, on.reopen: List<Listing>, on.close) {
  live warning = Server.warning.for_answer(school.id, :waiting)

  fn save(goes_ahead: Bool) {
    await save_warned(@warning, goes_ahead, warned_of => await on.reopen(warned_of))
    on.close()
  }

  <FormDialog title="Reopen {school.details.name}?" on.close={on.close()}>
    // allow(unchecked-edit): its only field is the button that was pressed.
    <form on.submit={await save(form)}>
      <WhatReopeningClears school={school}/>
      <WarnedFooter submit="Reopen it" warning={@warning} today={today} on.cancel={on.close()}/>
    </form>
  </FormDialog>
}

// If a new warning stops this, it says what the other dialog for reopening would.
view ReopenDeclinedDialog(school: Listed, today: Date, on.reopen: List<Listing>, on.close) {
  live warning = Server.warning.for_answer(school.id, :waiting)

  <WarningDialog
    title="Reopen {school.details.name}?"
    submit="Reopen it"
    warning={@warning}
    today={today}
    on.go_ahead={await on.reopen(value) catch e { fail pointing_to_warning(e) }}
    on.close={on.close()}
  >
    <WhatReopeningClears school={school}/>
  </WarningDialog>
}

// A colleague may change the school's answer while either dialog is open.
view WhatReopeningClears(school: Listed) {
  if school.answer is :confirmed(_) {
    <p>
      "Its confirmed count and finished pages will be cleared, and it will go back on the call list."
    </p>
  }
}

view UndoDialog(school: Listed, entry_id: Text, today: Date, on.undo: List<Listing>, on.close) {
  live warning = Server.warning.for_undo(school.id, entry_id)

  <WarningDialog
    title="Undo this answer?"
    subtitle={school.details.name}
    submit="Undo it"
    warning={@warning}
    today={today}
    on.go_ahead={await on.undo(value)}
    on.close={on.close()}
  />
}
