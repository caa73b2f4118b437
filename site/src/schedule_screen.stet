// The backward schedule, by school or by day.
import time { YearMonth }
import widgets/tabs
import ../../src/schedule
import ../../src/schools
import ./layout { Shell }
import ./month_grid { MonthGrid }
import ./pace_notices { PaceNotices }
import ./timeline { Timeline }
import ./wording

table Arrangement | title: Str {
  school          | "By school"
  day             | "By day"
}

view ScheduleScreen(
  edit by: Arrangement = :school,
  month: YearMonth? = none,
) at "/schedule" in Shell {
  live overview = await Server.schools.overview()
  live work_month = await Server.schedule.month(month)

  <title>"Schedule"</title>
  <header>
    <hgroup>
      <h1>"Schedule"</h1>
      <p>
        "The latest that each school's work can be done, at {wording.pages(@overview.pages_per_day)} a working day."
      </p>
    </hgroup>
  </header>
  <PaceNotices overview={@overview}/>
  <div class="stack">
    <tabs.Tabs
      id="arrangement"
      aria-label="Arrangement"
      items={Arrangement.all}
      selected={@by}
      on.select={@by = value}
    >
      view label(tab) { {tab.title} }
    </tabs.Tabs>
    <tabs.Panel id="arrangement" class="stack">
      match @by {
        :school => <Timeline schools={@overview.schools} today={@overview.today}/>
        :day => <MonthGrid shown={@work_month} today={@overview.today}/>
      }
    </tabs.Panel>
  </div>
}
