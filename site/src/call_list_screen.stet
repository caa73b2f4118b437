// The first screen: the schools that haven't answered, most pressing first.
import icons { Icon }
import locale
import time
import ../../src/outlook { Listed }
import ../../src/schools
import ./answer_dialog { AnswerDialog, News }
import ./call_row { CallRow, is_call_back_due }
import ./layout { Shell }
import ./pace_notices { PaceNotices }
import ./ready_days { is_late }
import ./school_forms { AddSchoolButton }
import ./school_rows { SchoolRows }

table Group | title: Str {
  missed    | "Missed their last safe day"
  late      | "Late even if they confirm now"
  due_soon  | "Have to answer within a week"
  waiting   | "Still have time"
}

// Work that doesn't fit moves no last safe day, so a school can be late before that day comes.
fn group_of(school: Listed) -> Group {
  match school.timing.standing {
    :missed => :missed
    _ if is_late(school.delivery) => :late
    :due_soon => :due_soon
    else => :waiting
  }
}

view CallListScreen(edit mine: Bool = false) at "/" in Shell {
  live overview = await Server.schools.overview()
  live to_call = @overview.schools.filter(it => it.answer is :waiting and (it.is_mine or not @mine))

  // What's being recorded, and the id of the school that it's about.
  var recording: (News, Text)? = none

  <title>"Call list"</title>
  <header>
    <hgroup><h1>"Call list"</h1><p>{locale.date(@overview.today, :full)}</p></hgroup>
    <label><input type="checkbox" role="switch" checked={edit @mine}/>"Only my schools"</label>
    <AddSchoolButton today={@overview.today}/>
  </header>
  <PaceNotices overview={@overview}/>
  if @to_call.is_empty() {
    <NobodyToCall has_schools={not @overview.schools.is_empty()} only_mine={@mine}/>
  } else {
    <Totals to_call={@to_call} today={@overview.today}/>
  }
  for group in Group.all key group {
    members = @to_call.filter(it => group_of(it) == group)
    if members.is_empty() { continue }
    <section class="group-{group.name}">
      <h2>{group.title}</h2>
      <ul class="list">
        <SchoolRows schools={members}>
          view row(school) {
            <CallRow
              school={school}
              today={@overview.today}
              on.record={@recording = (value, school.id)}
            />
          }
        </SchoolRows>
      </ul>
    </section>
  }
  if @recording is some((news, id))
      and @overview.schools.first_where(it => it.id == id) is some(school) {
    <AnswerDialog news={news} school={school} today={@overview.today} on.close={@recording = none}/>
  }
}

view Totals(to_call: [Listed], today: time.Date) {
  missed = to_call.count(it => it.timing.standing is :missed)

  <dl class="stats">
    <div><dt>"Missed"</dt><dd class.danger={missed > 0}>"{missed}"</dd></div>
    <div>
      <dt>"Due within a week"</dt><dd>"{to_call.count(it => it.timing.standing is :due_soon)}"</dd>
    </div>
    <div>
      <dt>"Call-backs due"</dt><dd>"{to_call.count(it => is_call_back_due(it, today))}"</dd>
    </div>
    <div>
      <dt>"Unconfirmed pages"</dt>
      <dd>{to_call.sum(it => Int(it.details.likely_pages)).with_commas()}</dd>
    </div>
  </dl>
}

view NobodyToCall(has_schools: Bool, only_mine: Bool) {
  <div class="empty">
    <Icon name={icons.bell}/>
    if not has_schools {
      <h2>"Start with your first school"</h2>
      <p>
        "Add its likely page count and its first day of class, and you'll see the last safe day for it to answer."
      </p>
    } else if only_mine {
      <h2>"None of your schools is waiting"</h2>
    } else {
      <h2>"Every school has answered"</h2>
    }
  </div>
}
