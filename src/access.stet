// Who may do what. Queries and mutations get their rows from these functions, and don't test the
// user themselves. Everyone who has an account was invited, and they all work on the same schools.
import calls
import server/backend { User }
import server/private_rows { Private }
import ./history { Entry }
import ./roles
import ./school { School }
import ./shop { Chosen, Closure, Settings }
import ./state { State }

// What only a production manager may do.
pub table Duty  | deed: Str {
  alter_order   | "change an order that's been confirmed"
  move_order    | "change a school's name or first day once it has confirmed"
  remove_school | "remove a school"
  run_shop      | "set the pace or the days off"
}

pub fn permit(user: User, duty: Duty) {
  claim succeeds == (user.role >= roles.Role.manager.rank())

  if not roles.is_manager(user.role) {
    fail calls.forbidden("Only the production manager can {duty.deed}.")
  }
}

// Every school with its id, in the order that they were added.
pub fn schools(db: State, _user: User) -> List<(Text, School)> { db.schools.all().to_list() }

pub fn school(db: State, _user: User, id: Str) -> School {
  db.schools.get(id)
    else fail calls.not_found("That school isn't on the list. It may have been removed.")
}

// Any new answer would replace a confirmed page count, so that takes a production manager.
pub fn school_to_answer(db: State, user: User, id: Str) -> School {
  saved = school(db, user, id)
  if saved.answer is :confirmed(_) { permit(user, :alter_order) }
  saved
}

pub fn settings(db: State, _user: User) -> Settings { db.settings?.value else Settings {} }

pub fn closures(db: State, _user: User) -> List<(Text, Chosen<Closure>)> {
  db.closures.all().to_list()
}

pub data Signed { id: Text, author_id: Text, entry: Entry }

// A school's history, newest first. This is a query's only way to look inside an entry, so nothing
// can show one without a signed-in user.
pub fn history_of(db: State, _user: User, school_id: Str) -> List<Signed> {
  db.entries.all().under(school_id).reversed().to_list().map(((key, stored)) => Signed {
    id: key.1,
    author_id: stored.owner,
    entry: stored.read(private_rows.read_as(stored.owner)) else panic("its owner can read it"),
  })
}
