// The buttons at the top of a school's screen. They offer just what the server would allow.
import calls
import icons { Icon }
import router
import time { Date }
import widgets/dialog
import widgets/menus { Menu, MenuItem }
import ../../src/answers
import ../../src/forecast { Listing }
import ../../src/outlook { Listed }
import ../../src/schools
import ../../src/warning
import ./answer_dialog { AnswerDialog, News, status_of }
import ./form_parts { FormDialog, FormFooter }
import ./late_warning { LateWarning, WarnedFooter, accepted, named, pointing_to_warning }

// `newest_id` is that of the newest entry in the school's history.
pub view SchoolActions(
  school: Listed,
  today: Date,
  is_manager: Bool,
  newest_id: Text,
  can_undo: Bool,
) {
  live decision = calls.deciding_on(status_of(school))
  var news: News? = none
  var is_reopening = false
  var undoing: Text? = none

  // One press reopens a school that declined, unless that needs a warning.
  action reopen_declined() {
    skip if running

    await Server.answers.reopen(@decision.seen, []) catch e {
      if e.code != "new_warning" { fail e }
      @is_reopening = true
    }
  }

  // An undo takes one press too, unless it needs a warning.
  action undo(entry_id: Text) {
    skip if running

    await Server.answers.undo(school.id, entry_id, []) catch e {
      if e.code != "new_warning" { fail e }
      @undoing = entry_id
    }
  }

  action remove() {
    skip if running

    detail = "Its order and its whole history will be deleted. This can't be undone."
    if await dialog.confirm(
      "Remove {school.details.name}?",
      detail,
      accept: "Remove it",
      is_destructive: true,
    ) {
      await Server.schools.remove(@decision.seen)
      router.replace("/schools")
    }
  }

  <div class="row">
    match school.answer {
      :waiting => {
        <button class="primary" on.click={@news = :call}>
          <Icon name={icons.phone}/>"Log call"
        </button>
        <button on.click={@news = :confirmation}><Icon name={icons.check}/>"Confirm"</button>
        <button on.click={@news = :refusal}><Icon name={icons.x}/>"Decline"</button>
      }
      :confirmed(_) => if is_manager {
        <button class="primary" on.click={@news = :order_change}>"Update order"</button>
      } else {
        <small class="muted">
          <Icon name={icons.lock}/>" Only the production manager can change this order."
        </small>
      }
      :declined => <button on.click={reopen_declined()}>
        <Icon name={icons.rotate_ccw}/>"Reopen"
      </button>
    }
    <UndoButton key={newest_id} is_allowed={can_undo} on.undo={undo(newest_id)}/>
    if is_manager {
      <Menu class="ghost icon" aria-label="More">
        view label() { <Icon name={icons.ellipsis}/> }
        if school.answer is :confirmed(_) {
          <MenuItem on.click={@is_reopening = true}>"Reopen"</MenuItem>
          <MenuItem on.click={@news = :refusal}>"Decline"</MenuItem>
        }
        <MenuItem on.click={remove()}>"Remove school"</MenuItem>
      </Menu>
    }
  </div>
  if @news is some(news) {
    <AnswerDialog news={news} school={school} today={today} on.close={@news = none}/>
  }
  if @is_reopening {
    <ReopenDialog
      key={school.id}
      school={school}
      today={today}
      on.reopen={await Server.answers.reopen(@decision.seen, value)}
      on.close={@is_reopening = false}
    />
  }
  if @undoing is some(entry_id) {
    <UndoDialog school={school} entry_id={entry_id} today={today} on.close={@undoing = none}/>
  }
}

// If the time runs out while this is on the screen, it stays for one more press. That tells the
// person that it's too late, where they'd otherwise look for a button that has gone.
view UndoButton(is_allowed: Bool, on.undo) {
  var was_allowed = is_allowed

  if is_allowed or @was_allowed {
    <button
      on.click={
        on.undo()
        @was_allowed = is_allowed
      }
    >
      <Icon name={icons.undo_2}/>"Undo"
    </button>
  }
}

view ReopenDialog(school: Listed, today: Date, on.reopen: List<Listing>, on.close) {
  live warning = Server.warning.for_answer(school.id, :waiting)
  live made_late = @warning else []

  // If the school declined, this opened only to give the warning, so its usual button goes ahead.
  var is_only_a_warning = school.answer is :declined

  fn reopen(goes_ahead: Bool) {
    await on.reopen(accepted(@made_late, goes_ahead))
    on.close()
  }

  <FormDialog title="Reopen {school.details.name}?" on.close={on.close()}>
    // allow(unchecked-edit): its only field is the button that was pressed.
    <form on.submit={await reopen(form) catch e { fail pointing_to_warning(e) }}>
      if school.answer is :confirmed(_) {
        <p>
          "Its confirmed count and finished pages will be cleared, and it will go back on the call list."
        </p>
      }
      if @is_only_a_warning {
        <LateWarning made_late={@made_late} today={today}/>
        <FormFooter submit="Reopen it" name="goes_ahead" value="true" on.cancel={on.close()}/>
      } else {
        <WarnedFooter
          submit="Reopen it"
          made_late={@made_late}
          today={today}
          on.cancel={on.close()}
        />
      }
    </form>
  </FormDialog>
}

view UndoDialog(school: Listed, entry_id: Text, today: Date, on.close) {
  live warning = Server.warning.for_undo(school.id, entry_id)
  live made_late = @warning else []

  <FormDialog title="Undo this answer?" subtitle={school.details.name} on.close={on.close()}>
    <form
      on.submit={
        await Server.answers.undo(school.id, entry_id, named(@made_late))
        on.close()
      }
    >
      <LateWarning made_late={@made_late} today={today}/>
      <FormFooter submit="Undo it" on.cancel={on.close()}/>
    </form>
  </FormDialog>
}
