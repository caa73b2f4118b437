// Following a school up: the calls, its answer, and changes to an order that it has confirmed.
part answers_undoing

import calls { Edit, Seen }
import time { Date }
import server/backend { Now, Tx, User }
import /share/call_back { Choice, clash_code }
import ./access
import ./harm { Listing }
import ./history { Outcome, Replaced }
import ./meaning
import ./outlook { Outlook }
import ./school { Answer, Note, Order, Pages, PlainDate, School }
import ./state { State }
import ./warning
import ./work_plan { Delivery }

// What someone saw of a school when they decided something about it.
pub data Status { key id: Text, answer: Answer }

// The two days are how a `Choice` is sent. `call_back` is the day that the caller entered, and
// `replaces` is the promised one that they were shown when they changed or cleared it.
pub data Call {
  outcome: Outcome,
  note: Note = "",
  call_back: PlainDate? = none,
  replaces: PlainDate? = none,
}

fn Call.choice(self) -> Choice {
  match (@call_back, @replaces) {
    (none, none) => :leave
    (none, some(_)) => :clear
    (some(day), _) => :change(day)
  }
}

export mutation log_call(user: User, edit db: State, edit tx: Tx, id: Text, call: Call) {
  spec was = (old db).schools.row(id)?.call_back
  claim if succeeds
      and was is some(day)
      and day > outlook.saved_settings(old db).date_at(old tx.now) {
    db.schools.row(id)?.call_back == day or call.replaces == day
  }

  claim if succeeds and (call.call_back is not none or call.replaces is not none) {
    db.schools.row(id)?.call_back == call.call_back
  }

  saved = access.school(db, user, id)
  check_waiting(saved)
  call_back = call.next_call_back(saved, outlook.today(db, user, tx.now))
  db.schools.put(id, School { ..saved, call_back })
  db.record(edit tx, id, :called(call.outcome, call_back), call.note)
}

fn Call.next_call_back(self, saved: School, today: Date) -> PlainDate? {
  promised = if saved.call_back is some(day) and day > today { day } else { none }
  match @choice() {
    :leave => promised
    :clear => {
      @check_no_clash(promised)
      none
    }
    :change(day) => {
      if day < today {
        fail calls.invalid("That day has already passed.", field: "call_back")
      }

      if promised != day { @check_no_clash(promised) }
      @call_back
    }
  }
}

fn Call.check_no_clash(self, promised: PlainDate?) {
  if promised is none or promised == @replaces { return }
  fail calls.invalid(
    "That wasn't saved, because another day has just been promised. Press again to replace it.",
    field: "call_back",
  ).with_code(clash_code)
}

// The days that a school would get by confirming this count now. There are none if the count isn't
// filled in yet, or if the school is no longer waiting.
export query offer(user: User, db: State, now: Now, id: Text, pages: Pages?) -> Delivery? {
  claim succeeds
    and if (db.schools.row(id), pages) is (some(was), some(typed)) and was.answer is :waiting {
      any shown: Outlook {
        shown.is_current(db, now) and result == shown.work.offer(was, typed)
      }
    } else {
      result is none
    }

  (some(saved), some(typed)) = (db.schools.get(id), pages) else return none
  if saved.answer is not :waiting { return none }
  outlook.current(db, user, now).work.offer(saved, typed)
}

// Here and below, `warned_of` is whom the person saw named by `warning.for_answer`.
export mutation confirm(
  user: User,
  edit db: State,
  edit tx: Tx,
  seen: Seen<Status>,
  warned_of: List<Listing>,
  pages: Pages,
  note: Note,
) {
  claim if succeeds {
    db.schools.row(seen.value.id) is some(order)
      and outlook.is_after_confirming(db, old db, seen.value.id, pages, order.turn)
      and meaning.is_next_turn((old db).schools.entries(), order.turn)
  }

  claim if succeeds { warning.is_fair(warned_of, old db, db, old tx.now) }
  claim if succeeds {
    any key: (Text, Text) {
      key.0 == seen.value.id and is_after_answering(db, old db, key)
    }
  }

  id = seen.value.id
  saved = access.school(db, user, id)
  check_waiting(saved)
  seen.check_unchanged(Status { id, answer: saved.answer })
  confirmed = db.with_answer(saved, :confirmed(Order { pages }))
  warning.save_school(edit db, user, tx.now, warned_of, id, confirmed)
  db.record(edit tx, id, :confirmed(pages), note, replaced: replaced_in(saved))
}

export mutation decline(user: User, edit db: State, edit tx: Tx, seen: Seen<Status>, note: Note) {
  claim if succeeds { db.schools.row(seen.value.id)?.answer is some(:declined) }
  claim if succeeds and not identical(db, old db) {
    any key: (Text, Text) {
      key.0 == seen.value.id and is_after_answering(db, old db, key)
    }
  }

  id = seen.value.id
  saved = access.school_to_answer(db, user, id)
  seen.check_unchanged(Status { id, answer: saved.answer })
  if saved.answer is :declined {
    if note.is_blank() { return }
    fail calls.invalid("This school has already declined, so your reason wasn't saved.")
  }

  db.schools.put(id, saved.answering(:declined))
  db.record(edit tx, id, :declined, note, replaced: replaced_in(saved))
}

fn replaced_in(saved: School) -> Replaced {
  Replaced { answer: saved.answer, call_back: saved.call_back }
}

// Puts a school back on the call list.
export mutation reopen(
  user: User,
  edit db: State,
  edit tx: Tx,
  seen: Seen<Status>,
  warned_of: List<Listing>,
) {
  claim if succeeds { db.schools.row(seen.value.id)?.answer is some(:waiting) }
  claim if succeeds and not identical(db, old db) {
    warning.is_fair(warned_of, old db, db, old tx.now)
  }

  id = seen.value.id
  saved = access.school_to_answer(db, user, id)
  seen.check_unchanged(Status { id, answer: saved.answer })
  if saved.answer is :waiting { return }
  warning.save_school(edit db, user, tx.now, warned_of, id, saved.answering(:waiting))
  db.record(edit tx, id, :reopened)
}

// Puts back what a confirmation or a decline replaced. `entry_id` is that answer's, in the school's
// history, and `warned_of` is whom the person saw named by `warning.for_undo`.
export mutation undo(
  user: User,
  edit db: State,
  edit tx: Tx,
  id: Text,
  entry_id: Text,
  warned_of: List<Listing>,
) {
  claim if succeeds { access.may_undo(old db, user, old tx.now, id, entry_id) }
  claim if succeeds { is_after_undoing(db, old db, (id, entry_id)) }
  claim if succeeds { warning.is_fair(warned_of, old db, db, old tx.now) }

  saved = access.school(db, user, id)
  restored = access.school_after_undo(db, user, tx.now, id, entry_id)
  warning.save_school(edit db, user, tx.now, warned_of, id, restored)
  db.record(edit tx, id, :undone(saved.answer, restored.answer))
}

// Changes a confirmed page count, or how many of the pages are finished.
export mutation update_order(
  user: User,
  edit db: State,
  edit tx: Tx,
  id: Text,
  warned_of: List<Listing>,
  change: Edit<Order>,
  note: Note,
) -> Order {
  claim if succeeds { db.schools.row(id)?.answer == Answer.confirmed(result) }
  claim if succeeds { warning.is_fair(warned_of, old db, db, old tx.now) }

  access.permit(user, :alter_order)
  saved = access.school(db, user, id)
  :confirmed(was) = saved.answer else fail calls.invalid("This school's order isn't confirmed.")
  order = change.over(was)
  warning.save_school(edit db, user, tx.now, warned_of, id, saved.answering(:confirmed(order)))

  is_recount = order.pages != was.pages
  if is_recount {
    db.record(edit tx, id, :recounted(was.pages, order.pages), note)
  }

  progress_note: Note = if is_recount { "" } else { note }
  if order.finished != was.finished or not progress_note.is_blank() {
    db.record(edit tx, id, :progressed(order.finished, order.pages), progress_note)
  }

  order
}

fn check_waiting(saved: School) {
  match saved.answer {
    :waiting => {}
    :confirmed(order) => fail calls.invalid(
      "This school has already confirmed {order.pages.with_noun("page", "pages")}."
    )
    :declined => fail calls.invalid("This school has declined. Reopen it first.")
  }
}
