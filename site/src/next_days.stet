// The work plan's first days, with each order's pages on each.
import time { Date }
import ../../src/schedule { PlannedDay }
import ./wording

pub view NextDays(days: [PlannedDay], today: Date) {
  <section class="next-days">
    <h2>"The next ten working days"</h2>
    <ol class="list">
      for i, day in days key i {
        <li>
          <strong>
            {if day.date.year > 2099 { "After 2099" } else { wording.day(day.date, today) }}
          </strong>
          <div>
            if day.shares.is_empty() { <p class="muted">"Nothing planned"</p> }
            for share in day.shares {
              <p>
                <a href="/schools/{share.school_id}">{share.name}</a>" "
                <span>{wording.pages(share.pages)}</span>
              </p>
            }
          </div>
        </li>
      }
    </ol>
  </section>
}
