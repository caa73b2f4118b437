// The schedule and the work plan as they stand now. They're worked out afresh for each query and
// never saved, so they can't disagree with the schools or the settings.
import time { Date }
import tzdata
import server/backend { User }
import ./access
import ./account
import ./history { Outcome }
import ./meaning
import ./plan { Booking, Plan }
import ./school { Answer, Details, Pages }
import ./shop { Settings }
import ./state { State }
import ./timing { Timing }
import ./work_plan { Delivery, WorkPlan }

pub type Outlook { pub readonly today: Date, pub readonly plan: Plan, pub readonly work: WorkPlan }
  claim @work.is_for(@plan, @today)

pub fn Outlook.new(take plan: Plan, today: Date) -> Outlook {
  work = WorkPlan(plan, today)
  Outlook { today, plan, work }
}

// Whether this is the plan for the saved schools, pace and days off, with the date in the shop.
pub spec fn Outlook.is_current(self, db: State, now: Moment) -> Bool {
  @is_supposing(db, now, saved_settings(db))
}

pub spec fn Outlook.is_supposing(self, db: State, now: Moment, settings: Settings) -> Bool {
  @plan.settings == settings
    and is_permutation(@plan.rows(), db.schools.entries())
    and saved_closures(db).size <= Size.max_items()  // so that code can be given them
    and identical(@plan.calendar, settings.calendar(saved_closures(db)))
    and tzdata.load(settings.time_zone)?.to_local(now).date == @today
}

pub spec fn saved_settings(db: State) -> Settings { db.settings?.value else Settings {} }

pub spec fn saved_closures(db: State) -> List<shop.Closure> {
  db.closures.entries().map(((_, saved)) => saved.value)
}

pub fn current(db: State, user: User, now: Moment) -> Outlook {
  claim result.is_current(db, now)

  supposing(db, user, now, access.settings(db, user))
}

pub fn supposing(db: State, user: User, now: Moment, settings: Settings) -> Outlook {
  claim result.is_supposing(db, now, settings)

  calendar = settings.calendar(access.closures(db, user).map(((_, closure)) => closure.value))
  Outlook(Plan(settings, calendar, access.schools(db, user)), settings.date_at(now))
}

pub fn today(db: State, user: User, now: Moment) -> Date { access.settings(db, user).date_at(now) }

// Whether one school has confirmed, and nothing else that the schedule depends on has changed.
pub spec fn is_after_confirming(
  after: State,
  before: State,
  id: Str,
  pages: Pages,
  turn: Size,
) -> Bool {
  saved_settings(after) == saved_settings(before)
    and saved_closures(after) == saved_closures(before)
    and after.schools.entries()
      == before.schools.entries().map(row => meaning.once_confirmed(row, id, pages, turn))
}

// So what's proved of a supposed confirmation is true of one that's saved.
pub proof fn the_plan_follows_a_saved_confirmation(
  before: State,
  after: State,
  earlier: Outlook,
  later: Outlook,
  now: Moment,
  id: Str,
  pages: Pages,
  turn: Size,
) {
  require is_after_confirming(after, before, id, pages, turn)
  require earlier.is_current(before, now) and later.is_current(after, now)
  claim later.plan.follows_confirming(earlier.plan, id, pages, turn)
  claim if meaning.is_next_turn(before.schools.entries(), turn) {
    meaning.is_next_turn(earlier.plan.rows(), turn)
  }

  permutation_map(
    earlier.plan.rows(),
    before.schools.entries(),
    row => meaning.once_confirmed(row, id, pages, turn),
  )
}

pub data LastCall { day: Date, outcome: Outcome, note: Text }

// A school, as the screens show it.
pub data Listed {
  key id: Text,
  details: Details,
  answer: Answer,
  timing: Timing,
  delivery: Delivery?,
  coordinator: Text?,
  is_mine: Bool,
  call_back: Date?,
  last_call: LastCall?,
}

// This leaves out who follows the school up, and its last call.
pub spec fn Listed.shows(self, outlook: Outlook, booking: Booking) -> Bool {
  @id == booking.id
    and @details == booking.school.details
    and @answer == booking.school.answer
    and @call_back == booking.school.call_back
    and @timing == timing.of(outlook.plan, booking, outlook.today)
    and @delivery == outlook.work.delivery(booking)
}

pub fn Outlook.listed(self, db: State, user: User, booking: Booking) -> Listed {
  claim result.shows(self, booking)

  details = booking.school.details
  Listed {
    id: booking.id,
    details,
    answer: booking.school.answer,
    timing: timing.of(@plan, booking, @today),
    delivery: @work.delivery(booking),
    coordinator: details.coordinator_id.map(id => Text(account.name_of(db, id))),
    is_mine: details.coordinator_id == user.id,
    call_back: booking.school.call_back,
    last_call: @last_call(access.history_of(db, user, booking.id)),
  }
}

fn Outlook.last_call(self, newest_first: [access.Signed]) -> LastCall? {
  for signed in newest_first {
    entry = signed.entry
    if entry.event is :called(outcome, _) {
      return LastCall { day: @plan.settings.date_at(entry.at), outcome, note: entry.note }
    }
  }

  none
}
