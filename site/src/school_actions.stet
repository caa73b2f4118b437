// The buttons at the top of a school's screen. They offer just what the server would allow.
import calls
import icons { Icon }
import router
import time { Date }
import widgets/dialog
import widgets/menus { Menu, MenuItem }
import ../../src/answers
import ../../src/outlook { Listed }
import ../../src/schools
import ./answer_dialog { AnswerDialog, News, status_of }

pub view SchoolActions(school: Listed, today: Date, is_manager: Bool) {
  live decision = calls.deciding_on(status_of(school))
  var news: News? = none

  action reopen() {
    skip if running

    if school.answer is :confirmed(_) {
      detail = "Its confirmed count and finished pages will be cleared, and it will go back on the call list."
      if not await dialog.confirm("Reopen {school.details.name}?", detail, accept: "Reopen it") {
        return
      }
    }

    await Server.answers.reopen(@decision.seen)
  }

  action remove() {
    skip if running

    detail = "Its order and its whole history will be deleted. This can't be undone."
    if await dialog.confirm(
      "Remove {school.details.name}?",
      detail,
      accept: "Remove it",
      is_destructive: true,
    ) {
      await Server.schools.remove(@decision.seen)
      router.replace("/schools")
    }
  }

  <div class="row">
    match school.answer {
      :waiting => {
        <button class="primary" on.click={@news = :call}>
          <Icon name={icons.phone}/>"Log call"
        </button>
        <button on.click={@news = :confirmation}><Icon name={icons.check}/>"Confirm"</button>
        <button on.click={@news = :refusal}><Icon name={icons.x}/>"Decline"</button>
      }
      :confirmed(_) => if is_manager {
        <button class="primary" on.click={@news = :order_change}>"Update order"</button>
      } else {
        <small class="muted">
          <Icon name={icons.lock}/>" Only the production manager can change this order."
        </small>
      }
      :declined => <button on.click={reopen()}><Icon name={icons.rotate_ccw}/>"Reopen"</button>
    }
    if is_manager {
      <Menu class="ghost icon" aria-label="More">
        view label() { <Icon name={icons.ellipsis}/> }
        if school.answer is :confirmed(_) {
          <MenuItem on.click={reopen()}>"Reopen"</MenuItem>
          <MenuItem on.click={@news = :refusal}>"Decline"</MenuItem>
        }
        <MenuItem on.click={remove()}>"Remove school"</MenuItem>
      </Menu>
    }
  </div>
  if @news is some(news) {
    <AnswerDialog news={news} school={school} today={today} on.close={@news = none}/>
  }
}
