// Signing in, a user's own account, and their colleagues' names.
import calls { Edit }
import server/backend { Password, Session, User }
import ./roles
import ./spelling
import ./state { database, State }

pub type UserName = state.UserName

pub fn name_of(db: State, user_id: Str) -> UserName { db.names.get(user_id) else "Someone" }

export query my_name(user: User, db: State) -> UserName { name_of(db, user.id) }

export mutation rename(user: User, edit db: State, change: Edit<UserName>) -> UserName {
  name = change.over(name_of(db, user.id))
  set_name(edit db, user.id, name)
  name
}

pub fn set_name(edit db: State, user_id: Str, name: UserName) {
  if db.names.get(user_id) == name { return }  // A name that's already saved stays, even a twin.
  if spelling.flaw_in(name) is some(reason) { fail calls.invalid(reason) }
  if not db.is_free_name(user_id, name) {
    fail calls.invalid("Someone else goes by that name. Add a surname or an initial.")
  }

  db.names.put(user_id, name)
}

pub data Colleague { key id: Text, name: Text, is_me: Bool, has_left: Bool }

export query colleagues(user: User) -> List<Colleague> {
  database.members().list().items.map(member => Colleague {
    id: member.id,
    name: name_of(database.state(), member.id),
    is_me: member.id == user.id,
    has_left: member.disabled,
  })
}

export query is_manager(user: User) -> Bool { roles.is_manager(user.role) }

export mutation sign_in(edit session: Session, email: Text, password: Password) by anyone {
  safe to repeat

  backend.sign_in(edit session, email, password, database)
}

export mutation change_password(
  edit session: Session,
  user: User,
  old_password: Password,
  new_password: Password,
) {
  backend.change_password(edit session, user, old_password, new_password, database, (_, _) => {})
}
