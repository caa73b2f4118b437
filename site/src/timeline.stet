// Each school's work as a bar, between its last safe day and its first day of class.
import icons { Icon }
import locale
import time { Date }
import ../../src/outlook { Listed }
import ./ready_days { is_late_order }
import ./school_parts { LateBadge, StandingBadge }
import ./school_rows { SchoolRows }
import ./wording

// The days that the timeline covers, from `first` up to but not including `end`.
data Axis { first: time.DayNumber, end: time.DayNumber }

const margin_days = 4

// One school that's long overdue or years away would squeeze all the others, so the axis has
// limits.
fn axis_for(schools: [Listed], today: Date) -> Axis {
  now = today.day_number()
  earliest = schools.filter_map(it => it.timing.work?.start).min() else today
  latest = schools.map(it => it.details.first_day).max() else today
  Axis {
    first: earliest.day_number().clamp(now - 60, now) - margin_days,
    end: latest.day_number().clamp(now + 28, now + 400) + 1 + margin_days,
  }
}

fn Axis.has(self, date: Date) -> Bool { @first <= date.day_number() < @end }

// How far along a date is, in percent. `part` is 0 for the start of that day, and 1 for its end.
fn Axis.at(self, date: Date, part: F64 = 0.0) -> F64 {
  ((F64(date.day_number() - @first) + part) * 100.0 / F64(@end - @first)).clamp(0.0, 100.0)
}

fn Axis.month_starts(self) -> List<Date> {
  Date.from_day_number(@first).through(Date.from_day_number(@end - 1)).filter(date => date.day == 1)
}

pub view Timeline(schools: [Listed], today: Date) {
  live scheduled = schools.filter(it => it.timing.work is not none)
  live axis = axis_for(@scheduled, today)

  if @scheduled.is_empty() {
    <p class="empty">"There's no work to schedule."</p>
    return
  }
  <p class="legend" aria-hidden="true">
    <span><i class="safe-day"></i>"Last safe day"</span>
    <span><i class="swatch likely-work"></i>"Likely work"</span>
    <span><i class="swatch confirmed-work"></i>"Confirmed work"</span>
    <span><i class="swatch late-work"></i>"Already due"</span>
    <span><Icon name={icons.bell}/>"Class starts"</span>
  </p>
  <div class="timeline">
    <div class="ruler" aria-hidden="true">
      for start in @axis.month_starts() key start.day_number() {
        <span class="month" style.left="{@axis.at(start)}%">
          {locale.date(start, :short_month)}
        </span>
      }
      <div class="past" style.width="{@axis.at(today)}%"><span>"Today"</span></div>
    </div>
    <ol>
      <SchoolRows schools={@scheduled}>
        view row(school) {
          <TimelineRow school={school} axis={@axis} today={today}/>
        }
      </SchoolRows>
    </ol>
  </div>
}

// The words say all that the drawing does, for those who use a screen reader.
view TimelineRow(school: Listed, axis: Axis, today: Date) {
  work = school.timing.work else return
  (first_day, left) = (school.details.first_day, axis.at(work.start))
  right = axis.at(work.finish, 1.0)
  class_starts = "Class starts {wording.day(first_day, today)}"

  <li>
    <div class="name">
      <div>
        <a href="/schools/{school.id}">{school.details.name}</a>
        <StandingBadge standing={school.timing.standing}/>
        <LateBadge is_late={is_late_order(school)}/>
      </div>
      <small class="muted">
        "{wording.pages(work.pages)}, {wording.day_range(work.start, work.finish, today)}"
      </small>
    </div>
    <div class="track">
      <i
        class="bar"
        class.likely-work={school.answer is :waiting}
        class.confirmed-work={school.answer is not :waiting}
        style.left="{left}%"
        style.width="{right - left}%"
      ></i>
      if work.pages_behind > 0 {
        <i
          class="overrun late-work"
          style.left="{left}%"
          style.width="{min(right, axis.at(today)) - left}%"
        ></i>
      }
      if school.timing.last_safe_day is some(day) {
        <Mark axis={axis} date={day} label="Last safe day {wording.day(day, today)}">
          <i class="safe-day"></i>
        </Mark>
      }
      <Mark axis={axis} date={first_day} label={class_starts}><Icon name={icons.bell}/></Mark>
    </div>
  </li>
}

view Mark(axis: Axis, date: Date, label: Str, children: view()) {
  <span class="sr-only">{label}</span>
  if axis.has(date) {
    <span class="mark" aria-hidden="true" data-tip={label} style.left="{axis.at(date, 0.5)}%">
      children()
    </span>
  }
}
