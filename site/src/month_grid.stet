// A calendar that shows whose pages fill each day.
import icons { Icon }
import locale
import time { Date }
import ../../src/schedule { WorkDay, WorkMonth }
import ./wording

pub view MonthGrid(shown: WorkMonth, today: Date) {
  first = shown.month.first_day()
  capacity = shown.days.count(day => day.is_open) * shown.pages_per_day

  <div class="row">
    <hgroup>
      <h2>{locale.date(first, :month_and_year)}</h2>
      <p>
        "{shown.days.sum(day => day.load).with_commas()} of {wording.pages(capacity)} scheduled"
      </p>
    </hgroup>
    <nav class="row end" aria-label="Months">
      if shown.month.plus_months(-1) is some(previous) {
        <a class="button icon" aria-label="Previous month" href="/schedule?by=day&month={previous}">
          <Icon name={icons.chevron_left}/>
        </a>
      }
      <a class="button" href="/schedule?by=day">"This month"</a>
      if shown.month.plus_months(1) is some(next) {
        <a class="button icon" aria-label="Next month" href="/schedule?by=day&month={next}">
          <Icon name={icons.chevron_right}/>
        </a>
      }
    </nav>
  </div>
  <div class="weekdays" aria-hidden="true">
    for weekday in 1..=7 { <span>{locale.weekday_name(weekday, short: true)}</span> }
  </div>
  <ol class="days">
    for day in shown.days key day.date.day_number() {
      <DayCell day={day} capacity={shown.pages_per_day} today={today}/>
    }
  </ol>
  <p class="legend" aria-hidden="true">
    <span><i class="swatch likely-work"></i>"Likely work"</span>
    <span><i class="swatch confirmed-work"></i>"Confirmed work"</span>
    <span><i class="swatch late-work"></i>"Already due"</span>
  </p>
}

view DayCell(day: WorkDay, capacity: Int, today: Date) {
  <li
    class.off={not day.is_open}
    class.idle={day.load == 0 and day.closed_for is none}
    style.grid-column-start="{day.date.weekday()}"
    aria-current={if day.date == today { "date" }}
  >
    <div class="heading">
      <strong class="day-number" aria-hidden="true">"{day.date.day}"</strong>
      <strong class="day-name">{wording.day(day.date, today)}</strong>
      if day.load > 0 {
        <span class="load">"{day.load.with_commas()} of {capacity.with_commas()}"</span>
      }
    </div>
    if day.closed_for is some(reason) { <p class="closure">{reason}</p> }
    if day.is_open {
      <div class="meter">
        for share in day.shares {
          <i
            class={
              if day.date < today {
                "late-work"
              } else if share.is_confirmed {
                "confirmed-work"
              } else {
                "likely-work"
              }
            }
            style.width="{F64(share.pages) * 100.0 / F64(capacity)}%"
          ></i>
        }
      </div>
    }
    for share in day.shares {
      <a class="share" href="/schools/{share.school_id}">
        <span>{share.name}</span>" "<span class="muted">{share.pages.with_commas()}</span>
      </a>
    }
  </li>
}
