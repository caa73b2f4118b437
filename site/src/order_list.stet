// The confirmed orders that aren't finished, in the order to work on them.
import time { Date }
import ../../src/outlook { Listed }
import ../../src/schools { Overview }
import ./answer_dialog { AnswerDialog }
import ./ready_days { ReadyDays }
import ./school_rows { SchoolRows }
import ./wording

pub view OrderList(overview: Overview, order_ids: [Text], may_change: Bool) {
  live by_id = Map.of(overview.schools, it => (it.id, it))
  live unfinished = order_ids.filter_map(id => copy @by_id.get(id))
  var updating_id: Text? = none

  (today, late_count) = (overview.today, overview.forecast.late_count)

  <section class="orders wide">
    <h2>"Confirmed orders"</h2>
    if @unfinished.is_empty() {
      <p class="muted">"No confirmed order has work left."</p>
    } else if late_count == 0 {
      <p class="muted">"No order is late."</p>
    } else {
      <p class="danger">"{late_count.with_noun("order is", "orders are")} late."</p>
    }
    <ul class="list">
      <SchoolRows schools={@unfinished}>
        view row(school) {
          <li tabindex="-1">
            <OrderProgress school={school} today={today}/>
            if may_change {
              <button
                class="small"
                aria-label="Update {school.details.name}"
                on.click={@updating_id = school.id}
              >
                "Update"
              </button>
            }
          </li>
        }
      </SchoolRows>
    </ul>
  </section>
  if overview.schools.first_where(it => @updating_id == it.id) is some(school) {
    <AnswerDialog
      news={:order_change}
      school={school}
      today={today}
      on.close={@updating_id = none}
    />
  }
}

view OrderProgress(school: Listed, today: Date) {
  :confirmed(order) = school.answer else return
  work = school.timing.work else return
  start = wording.day(work.start, today)

  <div>
    <a href="/schools/{school.id}">{school.details.name}</a>
    if school.delivery is some(delivery) {
      <ReadyDays lead="Ready" delivery={delivery} today={today}/>
    }
    <small>
      "{order.finished.with_commas()} of {wording.pages(order.pages)} finished · "
      if school.timing.standing is :behind {
        <span class="danger">"Behind since {start}"</span>
      } else if order.finished > 0 {
        "Resume by {start}"
      } else {
        "Start by {start}"
      }
    </small>
  </div>
  <progress
    class="wide-only"
    aria-hidden="true"
    style.width="8rem"
    max={order.pages}
    value={order.finished}
  ></progress>
}
