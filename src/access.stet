// Who may do what. Queries and mutations get their rows from these functions, and don't test the
// user themselves. Everyone who has an account was invited, and they all work on the same schools.
import calls
import server/backend { User }
import server/private_rows { Private }
import ./history { Entry }
import ./roles
import ./school { School }
import ./shop { Chosen, Closure, Settings }
import ./state { State }

// What only a production manager may do.
pub table Duty  | deed: Str {
  alter_order   | "change an order that's been confirmed"
  move_order    | "change a school's name or first day once it has confirmed"
  restore_work  | "put back an order that has finished pages"
  remove_school | "remove a school"
  run_shop      | "set the pace or the days off"
}

pub fn permit(user: User, duty: Duty) {
  claim succeeds == (user.role >= roles.Role.manager.rank())

  if not roles.is_manager(user.role) {
    fail calls.forbidden("Only the production manager can {duty.deed}.")
  }
}

// Every school with its id, in the order that they were added.
pub fn schools(db: State, _user: User) -> List<(Text, School)> { db.schools.all().to_list() }

pub fn school(db: State, _user: User, id: Str) -> School {
  db.schools.get(id)
    else fail calls.not_found("That school isn't on the list. It may have been removed.")
}

// Any new answer would replace a confirmed page count, so that takes a production manager.
pub fn school_to_answer(db: State, user: User, id: Str) -> School {
  saved = school(db, user, id)
  if saved.answer is :confirmed(_) { permit(user, :alter_order) }
  saved
}

pub spec fn may_undo(db: State, user: User, now: Moment, id: Str, entry_id: Str) -> Bool {
  (some(saved), some(entry)) = (db.schools.row(id), db.entry_at((id, entry_id))) else return false
  replaced = entry.replaced else return false
  db.is_newest((id, entry_id))
    and db.entries.row((id, entry_id))?.owner == user.id
    and now - entry.at <= 15m
    and (user.role >= roles.Role.manager.rank()
      or (saved.answer is not :confirmed(_) and replaced.answer.finished() == 0))
}

const time_to_undo = 15m

// What a school would be if this person undid an answer now. `entry_id` is the answer's, in the
// school's history. If they may not undo it, this fails with the reason.
pub fn school_after_undo(db: State, user: User, now: Moment, id: Str, entry_id: Str) -> School {
  claim succeeds == may_undo(db, user, now, id, entry_id)
  claim if succeeds { db.once_undone(id, entry_id) == result }

  saved = school(db, user, id)
  newest = history_of(db, user, id).first() else panic("a history begins when its school is added")
  if newest.id != entry_id {
    fail calls.invalid("That can't be undone, because this school's history has a newer entry.")
  }

  replaced =
    newest.entry.replaced else fail calls.invalid("That isn't an answer that can be undone.")
  if newest.author_id != user.id {
    fail calls.forbidden("Only the person who recorded an answer can undo it.")
  }

  if now - newest.entry.at > time_to_undo {
    fail calls.invalid("It's too late to undo that. An answer can only be undone for 15 minutes.")
  }

  // Having recorded the answer doesn't let a coordinator do what's only for a production manager.
  if saved.answer is :confirmed(_) { permit(user, :alter_order) }
  if replaced.answer.finished() > 0 { permit(user, :restore_work) }
  School { ..saved.answering(replaced.answer), call_back: replaced.call_back }
}

pub fn settings(db: State, _user: User) -> Settings { db.settings?.value else Settings {} }

pub fn closures(db: State, _user: User) -> List<(Text, Chosen<Closure>)> {
  db.closures.all().to_list()
}

pub data Signed { id: Text, author_id: Text, entry: Entry }

// A school's history, newest first. This is a query's only way to look inside an entry, so nothing
// can show one without a signed-in user.
pub fn history_of(db: State, _user: User, school_id: Str) -> List<Signed> {
  claim if result.first() is some(newest) {
    db.is_newest((school_id, newest.id))
      and db.entries.row((school_id, newest.id))?.owner == newest.author_id
      and db.entry_at((school_id, newest.id)) == Entry { ..newest.entry, note: "" }
  }

  db.entries.all().under(school_id).reversed().to_list().map(((key, stored)) => Signed {
    id: key.1,
    author_id: stored.owner,
    entry: stored.read(private_rows.read_as(stored.owner)) else panic("its owner can read it"),
  })
}
