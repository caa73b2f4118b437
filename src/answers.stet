// Following a school up: the calls, its answer, and changes to an order that it has confirmed.
import calls { Edit, Seen }
import server/backend { Now, Tx, User }
import ./access
import ./forecast
import ./history { Outcome }
import ./outlook { Outlook }
import ./school { Answer, Note, Order, Pages, PlainDate, School }
import ./state { State }

// What someone saw of a school when they decided something about it.
pub data Status { key id: Text, answer: Answer }

pub data Call { outcome: Outcome, note: Note = "", call_back: PlainDate? = none }

export mutation log_call(user: User, edit db: State, edit tx: Tx, id: Text, call: Call) {
  saved = access.school(db, user, id)
  check_waiting(saved)
  if call.call_back is some(day) and day < outlook.today(db, user, tx.now) {
    fail calls.invalid("That day has already passed.", field: "call_back")
  }

  db.schools.put(id, School { ..saved, call_back: call.call_back })
  db.record(edit tx, id, :called(call.outcome, call.call_back), call.note)
}

// Lets a coordinator see whom a larger order would hurt, while the school is still on the phone.
export query made_late_by(user: User, db: State, now: Now, id: Text, pages: Pages) -> List<Text> {
  claim succeeds and any shown: Outlook {
    shown.is_current(db, now)
      and forecast.is_the_warning(result, shown.plan, shown.today, id, pages)
  }

  current = outlook.current(db, user, now)
  forecast.made_late_by(current.plan, current.today, id, pages)
}

// `warned_of` is the answer from `made_late_by` that was on the person's screen.
export mutation confirm(
  user: User,
  edit db: State,
  edit tx: Tx,
  seen: Seen<Status>,
  warned_of: List<Text>,
  pages: Pages,
  note: Note,
) {
  claim if succeeds {
    outlook.is_after_confirming(db, old db, seen.value.id, pages)
  }

  claim if succeeds {
    is_fair_warning(warned_of, old db, old tx.now, seen.value.id, pages)
  }

  id = seen.value.id
  saved = access.school(db, user, id)
  check_waiting(saved)
  seen.check_unchanged(Status { id, answer: saved.answer })
  check_warned(db, user, tx.now, warned_of, id, pages)
  db.schools.put(id, saved.answering(:confirmed(Order { pages })))
  db.record(edit tx, id, :confirmed(pages), note)
}

// Whether these include every school that a confirmation would hurt at this moment.
spec fn is_fair_warning(names: [Text], db: State, now: Moment, id: Str, pages: Pages) -> Bool {
  any current: Outlook {
    any hurt: List<Text> {
      current.is_current(db, now)
        and forecast.is_the_warning(hurt, current.plan, current.today, id, pages)
        and every name in hurt { names.has(name) }
    }
  }
}

// The schedule may have changed since the warning was drawn, or the warning may not have come yet.
fn check_warned(db: State, user: User, now: Moment, warned_of: [Text], id: Str, pages: Pages) {
  claim if succeeds { is_fair_warning(warned_of, db, now, id, pages) }

  current = outlook.current(db, user, now)
  hurt = forecast.made_late_by(current.plan, current.today, id, pages)
  if not hurt.all(name => warned_of.has(name)) {
    fail calls.invalid(
      "That wasn't saved, because there's a new warning. Confirm again to go ahead."
    )
  }
}

export mutation decline(user: User, edit db: State, edit tx: Tx, seen: Seen<Status>, note: Note) {
  claim if succeeds { db.schools.row(seen.value.id)?.answer is some(:declined) }

  id = seen.value.id
  saved = access.school_to_answer(db, user, id)
  seen.check_unchanged(Status { id, answer: saved.answer })
  if saved.answer is :declined {
    if note.is_blank() { return }
    fail calls.invalid("This school has already declined, so your reason wasn't saved.")
  }

  db.schools.put(id, saved.answering(:declined))
  db.record(edit tx, id, :declined, note)
}

// Puts a school back on the call list.
export mutation reopen(user: User, edit db: State, edit tx: Tx, seen: Seen<Status>) {
  claim if succeeds { db.schools.row(seen.value.id)?.answer is some(:waiting) }

  id = seen.value.id
  saved = access.school_to_answer(db, user, id)
  seen.check_unchanged(Status { id, answer: saved.answer })
  if saved.answer is :waiting { return }
  db.schools.put(id, saved.answering(:waiting))
  db.record(edit tx, id, :reopened)
}

// Changes a confirmed page count, or how many of the pages are finished.
export mutation update_order(
  user: User,
  edit db: State,
  edit tx: Tx,
  id: Text,
  change: Edit<Order>,
  note: Note,
) -> Order {
  claim if succeeds { db.schools.row(id)?.answer == Answer.confirmed(result) }

  access.permit(user, :alter_order)
  saved = access.school(db, user, id)
  :confirmed(was) = saved.answer else fail calls.invalid("This school's order isn't confirmed.")
  order = change.over(was)
  db.schools.put(id, saved.answering(:confirmed(order)))

  is_recount = order.pages != was.pages
  if is_recount {
    db.record(edit tx, id, :recounted(was.pages, order.pages), note)
  }

  progress_note: Note = if is_recount { "" } else { note }
  if order.finished != was.finished or not progress_note.is_blank() {
    db.record(edit tx, id, :progressed(order.finished, order.pages), progress_note)
  }

  order
}

fn check_waiting(saved: School) {
  match saved.answer {
    :waiting => {}
    :confirmed(order) => fail calls.invalid(
      "This school has already confirmed {order.pages.with_noun("page", "pages")}."
    )
    :declined => fail calls.invalid("This school has declined. Reopen it first.")
  }
}
