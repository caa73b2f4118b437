// Listing, adding, editing and removing schools.
import calls { Edit, Seen }
import time { Date }
import server/backend { Now, Tx, User }
import ./access
import ./account
import ./answers { Status }
import ./forecast { Forecast }
import ./harm { Listing }
import ./history { Event }
import ./outlook { Listed, Outlook }
import ./plan { Booking, Plan }
import ./school { Details, School }
import ./spelling
import ./state { State }
import ./warning

// `schools` is in the order that their work is scheduled. `pace_set_by` is none while the pace is
// only assumed.
pub data Overview {
  today: Date,
  schools: List<Listed>,
  forecast: Forecast,
  pages_per_day: Int,
  pace_set_by: Text?,
}

spec fn Overview.shows(self, current: Outlook) -> Bool {
  bookings = current.plan.bookings
  @today == current.today
    and @pages_per_day == current.plan.settings.pages_per_day
    and @forecast == forecast.of(current)
    and @schools.size == bookings.size
    and every i, listed in @schools { listed.shows(current, bookings[bookings.size - 1 - i]) }
}

export query overview(user: User, db: State, now: Now) -> Overview {
  claim succeeds and any shown: Outlook { shown.is_current(db, now) and result.shows(shown) }

  current = outlook.current(db, user, now)
  schools = current.plan.bookings.reversed().map(booking => current.listed(db, user, booking))
  Overview {
    today: current.today,
    schools,
    forecast: forecast.of(current),
    pages_per_day: current.plan.settings.pages_per_day,
    pace_set_by: db.settings.map(it => Text(account.name_of(db, it.manager_id))),
  }
}

pub data Happening { key id: Text, at: Moment, author: Text, event: Event, note: Text }

// `safe_day_alone` is what the last safe day would be if the shop had no other work. `history` is
// newest first, and `can_undo` is whether this person may undo its first entry.
pub data Profile {
  today: Date,
  school: Listed,
  due_day: Date,
  safe_day_alone: Date,
  pages_per_day: Int,
  history: List<Happening>,
  can_undo: Bool,
}

spec fn Profile.shows(self, current: Outlook, id: Str) -> Bool {
  @today == current.today
    and @pages_per_day == current.plan.settings.pages_per_day
    and any booking in current.plan.bookings {
      booking.id == id
        and @school.shows(current, booking)
        and @due_day.day_number() == plan.due_day(current.plan.settings, booking.school)
        and @safe_day_alone == safe_day_alone(current.plan, booking)
    }
}

export query profile(user: User, db: State, now: Now, id: Text) -> Profile {
  claim succeeds == (db.schools.row(id) is not none)
  claim if succeeds {
    any shown: Outlook { shown.is_current(db, now) and result.shows(shown, id) }
  }

  claim if succeeds {
    result.history.first() is some(newest)
      and db.is_newest((id, newest.id))
      and result.can_undo == access.may_undo(db, user, now, id, newest.id)
  }

  _ = access.school(db, user, id)
  current = outlook.current(db, user, now)
  settings = current.plan.settings
  booking =
    current.plan.bookings.first_where(it => it.id == id) else panic("every school is booked")
  happenings = access.history_of(db, user, id).map(signed => happening(db, signed))
  Profile {
    today: current.today,
    school: current.listed(db, user, booking),
    due_day: Date.from_day_number(plan.due_day(settings, booking.school)),
    safe_day_alone: safe_day_alone(current.plan, booking),
    pages_per_day: settings.pages_per_day,
    history: happenings,
    can_undo: can_undo(db, user, now, id, happenings),
  }
}

fn can_undo(db: State, user: User, now: Moment, id: Str, newest_first: [Happening]) -> Bool {
  _ = access.school_after_undo(db, user, now, id, newest_first[0].id) catch _ { return false }
  true
}

fn safe_day_alone(whole: Plan, booking: Booking) -> Date {
  claim any only: Plan {
    only.settings == whole.settings
      and identical(only.calendar, whole.calendar)
      and only.rows() == [booking.row()]
      and result.day_number() == only.last_safe_day(only.bookings[0])
  }

  alone = Plan(whole.settings, whole.calendar, [(booking.id, booking.school)])
  Date.from_day_number(alone.last_safe_day(alone.bookings[0]))
}

fn happening(db: State, signed: access.Signed) -> Happening {
  history.Entry { at, event, note, .. } = signed.entry
  Happening { id: signed.id, at, author: account.name_of(db, signed.author_id), event, note }
}

// Here and below, `warned_of` is whom the person saw named by `warning.for_details`.
export mutation add(
  user: User,
  edit db: State,
  edit tx: Tx,
  warned_of: List<Listing>,
  details: Details,
) -> Text {
  claim if succeeds { warning.is_fair(warned_of, old db, db, old tx.now) }

  id = tx.new_id()
  if db.schools.has(id) { panic("an id is never given twice") }
  check_first_day(details.first_day, outlook.today(db, user, tx.now))
  check_name(details.name)
  check_not_listed(db, id, details)
  check_coordinator(db, details.coordinator_id)
  warning.save_school(edit db, user, tx.now, warned_of, id, School { details })
  db.record(edit tx, id, :added(details.likely_pages))
  id
}

export mutation update(
  user: User,
  edit db: State,
  edit tx: Tx,
  id: Text,
  warned_of: List<Listing>,
  change: Edit<Details>,
) -> Details {
  claim if succeeds {
    warning.is_fair(warned_of, old db, db, old tx.now)
      or ((old db).schools.row(id) is some(earlier)
        and db.schools.row(id) is some(later)
        and later.details.first_day == earlier.details.first_day
        and later.details.likely_pages == earlier.details.likely_pages)
  }

  saved = access.school(db, user, id)
  (was, details) = (saved.details, change.over(saved.details))
  has_new_name = details.name != was.name
  has_new_day = details.first_day != was.first_day
  has_new_estimate = details.likely_pages != was.likely_pages
  has_new_listing = has_new_name or has_new_day

  // Only what has changed is checked, so a school whose first day has passed can still be edited.
  if has_new_listing and saved.answer is :confirmed(_) { access.permit(user, :move_order) }
  if has_new_name { check_name(details.name) }
  if has_new_listing { check_not_listed(db, id, details) }
  if details.coordinator_id != was.coordinator_id { check_coordinator(db, details.coordinator_id) }
  if has_new_day {
    check_first_day(details.first_day, outlook.today(db, user, tx.now))
  }

  if has_new_estimate { check_not_confirmed(saved) }

  // The other details don't affect the schedule, so there's no need to work it out for them.
  if has_new_day or has_new_estimate {
    warning.save_school(edit db, user, tx.now, warned_of, id, School { ..saved, details })
  } else {
    db.schools.put(id, School { ..saved, details })
  }

  if has_new_day {
    db.record(edit tx, id, :first_day_changed(was.first_day, details.first_day))
  }

  if has_new_estimate {
    db.record(edit tx, id, :estimate_changed(was.likely_pages, details.likely_pages))
  }

  details
}

// For a school that was added by mistake. Its history goes with it.
export mutation remove(user: User, edit db: State, seen: Seen<Status>) {
  access.permit(user, :remove_school)
  id = seen.value.id
  seen.check_unchanged(Status { id, answer: access.school(db, user, id).answer })
  db.schools.remove(id)
  _ = db.entries.remove_range(:under(id))
}

fn check_first_day(first_day: Date, today: Date) {
  if first_day < today {
    fail calls.invalid("That day has already passed.", field: "first_day")
  }
}

fn check_name(name: Str) {
  if spelling.flaw_in(name) is some(reason) { fail calls.invalid(reason, field: "name") }
}

fn check_not_listed(db: State, id: Str, details: Details) {
  listed_ids = db.schools.all_with_key(it => it.listing, state.listing_key(details)).keys()
  if listed_ids.any(other_id => other_id != id) {
    fail calls.invalid("That school is already listed for the same first day.", field: "name")
  }
}

fn check_coordinator(db: State, coordinator_id: Text?) {
  if coordinator_id is some(id) and not db.names.has(id) {
    fail calls.invalid("That person no longer has an account.", field: "coordinator_id")
  }
}

// A new estimate would change nothing, and could be mistaken for a new confirmed count.
fn check_not_confirmed(saved: School) {
  if saved.answer is :confirmed(_) {
    fail calls.invalid(
      "This school has confirmed, so its estimate is no longer used. The production manager can change the confirmed count.",
      field: "likely_pages",
    )
  }
}
