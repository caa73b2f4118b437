// The confirmed orders that aren't finished, in the order to work on them.
import time { Date }
import ../../src/outlook { Listed }
import ./answer_dialog { AnswerDialog }
import ./wording

pub view OrderList(schools: [Listed], today: Date, may_change: Bool) {
  live unfinished = schools.filter(it => it.timing.standing is :confirmed | :behind)
  var updating_id: Text? = none

  <section class="orders">
    <h2>"Confirmed orders"</h2>
    if @unfinished.is_empty() { <p class="muted">"No confirmed order has work left."</p> }
    <ul class="list">
      for school in @unfinished {
        <li tabindex="-1">
          <OrderProgress school={school} today={today}/>
          if may_change {
            <button
              class="small"
              aria-label="Update {school.details.name}"
              on.click={@updating_id = school.id}
            >
              "Update"
            </button>
          }
        </li>
      }
    </ul>
  </section>
  if schools.first_where(it => @updating_id == it.id) is some(school) {
    <AnswerDialog
      news={:order_change}
      school={school}
      today={today}
      on.close={@updating_id = none}
    />
  }
}

view OrderProgress(school: Listed, today: Date) {
  :confirmed(order) = school.answer else return
  work = school.timing.work else return
  start = wording.day(work.start, today)

  <div>
    <a href="/schools/{school.id}">{school.details.name}</a>
    <small>
      "{order.finished.with_commas()} of {wording.pages(order.pages)} finished · "
      if school.timing.standing is :behind {
        <span class="danger">"Behind since {start}"</span>
      } else if order.finished > 0 {
        "Resume by {start}"
      } else {
        "Start by {start}"
      }
    </small>
  </div>
  <progress
    class="wide-only"
    aria-hidden="true"
    style.width="16rem"
    max={order.pages}
    value={order.finished}
  ></progress>
}
