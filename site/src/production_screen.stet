// The production manager's screen. Coordinators can read it, but get none of its controls.
import ../../src/account
import ../../src/production
import ../../src/schedule
import ../../src/schools
import ./closure_list { ClosureList }
import ./layout { Shell }
import ./next_days { NextDays }
import ./order_list { OrderList }
import ./pace_form { PaceFacts, PaceForm }
import ./pace_notices { PaceNotices }

view ProductionScreen() at "/production" in Shell {
  live overview = await Server.schools.overview()
  live ahead = await Server.schedule.work_ahead()
  live settings = await Server.production.settings()
  live closures = await Server.production.closures()
  live is_manager = await Server.account.is_manager()

  <title>"Production"</title>
  <header>
    <hgroup>
      <h1>"Production"</h1>
      <p>
        "Every last safe day and ready day is worked out from what the production manager sets here."
      </p>
    </hgroup>
  </header>
  <PaceNotices overview={@overview}/>
  <div class="columns">
    <OrderList overview={@overview} order_ids={@ahead.order_ids} may_change={@is_manager}/>
    if not @ahead.order_ids.is_empty() { <NextDays days={@ahead.days} today={@overview.today}/> }
  </div>
  <div class="columns">
    <section>
      <h2>"Pace"</h2>
      if @is_manager { <PaceForm saved={@settings}/> } else { <PaceFacts settings={@settings}/> }
      if @overview.pace_set_by is some(name) { <small class="muted">"Last set by {name}."</small> }
    </section>
    <ClosureList closures={@closures} today={@overview.today} may_change={@is_manager}/>
  </div>
}
