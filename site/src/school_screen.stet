// One school: its dates, how to reach it, and its history.
import time
import ../../src/account
import ../../src/outlook { Listed }
import ../../src/schools
import ./backward_steps { BackwardSteps, Verdict }
import ./history_list { HistoryList }
import ./layout { Shell }
import ./ready_days { Offer, ReadyDays }
import ./school_actions { SchoolActions }
import ./school_forms { EditSchoolButton }
import ./school_parts { PhoneLink, StandingBadge }
import ./wording

view SchoolScreen(id: Text) at "/schools/{id}" in Shell {
  live profile = await Server.schools.profile(id)
  live is_manager = await Server.account.is_manager()
  live school = @profile.school

  <title>{@school.details.name}</title>
  <header>
    <hgroup>
      <h1>{@school.details.name}</h1>
      <p><StandingBadge standing={@school.timing.standing}/>" {wording.order_size(@school)}"</p>
    </hgroup>
    <SchoolActions
      school={@school}
      today={@profile.today}
      is_manager={@is_manager}
      newest_id={@profile.history[0].id}
      can_undo={@profile.can_undo}
    />
  </header>
  if @school.delivery is some(delivery) {
    <div class="card delivery">
      if @school.answer is :waiting {
        <Offer pages={@school.details.likely_pages} delivery={delivery} today={@profile.today}/>
      } else {
        <ReadyDays lead="The books will be ready" delivery={delivery} today={@profile.today}/>
      }
    </div>
  }
  <div class="card stack">
    <Verdict timing={@school.timing} today={@profile.today}/>
    <BackwardSteps profile={@profile}/>
  </div>
  <div class="columns">
    <section class="wide">
      <h2>"History"</h2>
      <HistoryList happenings={@profile.history}/>
    </section>
    <section>
      <header><h2>"Details"</h2><EditSchoolButton school={@school} today={@profile.today}/></header>
      <SchoolFacts school={@school} today={@profile.today}/>
    </section>
  </div>
}

view SchoolFacts(school: Listed, today: time.Date) {
  details = school.details

  <dl class="facts">
    if not details.contact.is_blank() { <dt>"Who to call"</dt><dd>{details.contact}</dd> }
    if not details.phone.is_blank() {
      <dt>"Phone"</dt><dd><PhoneLink number={details.phone}/></dd>
    }
    if not details.email.is_blank() {
      <dt>"Email"</dt><dd><a href="mailto:{details.email}">{details.email}</a></dd>
    }
    if school.call_back is some(day) { <dt>"Call back"</dt><dd>{wording.day(day, today)}</dd> }
    <dt>"Coordinator"</dt><dd>{school.coordinator else "Anyone"}</dd>
    <dt>"Class starts"</dt><dd>{wording.day(details.first_day, today)}</dd>
    <dt>"Estimate"</dt><dd>{wording.pages(details.likely_pages)}</dd>
    if not details.books.is_blank() { <dt>"Books"</dt><dd class="note">{details.books}</dd> }
  </dl>
}
