// The shop's pace and its days off. Everyone may read them, and the production manager sets them.
import calls { Edit }
import tzdata
import server/backend { Now, Tx, User }
import ./access
import ./account
import ./forecast { Forecast }
import ./outlook { Outlook }
import ./shop { Chosen, Closure, Settings }
import ./state { State }

export query settings(user: User, db: State) -> Settings { access.settings(db, user) }

export query time_zones(_: User) -> List<Text> { tzdata.names() }

// What would happen with other settings, so that they can be tried before they're saved.
export query preview(user: User, db: State, now: Now, proposed: Settings) -> Forecast {
  claim if succeeds {
    any shown: Outlook {
      shown.is_supposing(db, now, proposed) and result == forecast.of(shown)
    }
  }

  check_zone(proposed)
  forecast.of(outlook.supposing(db, user, now, proposed))
}

export mutation save_settings(user: User, edit db: State, change: Edit<Settings>) -> Settings {
  access.permit(user, :run_shop)
  chosen = change.over(access.settings(db, user))
  check_zone(chosen)
  db.settings = Chosen { value: chosen, manager_id: user.id }
  chosen
}

fn check_zone(proposed: Settings) {
  if tzdata.load(proposed.time_zone) is none {
    fail calls.invalid("Choose a time zone from the list.", field: "time_zone")
  }
}

pub data ListedClosure { key id: Text, closure: Closure, added_by: Text }

// The closures that aren't over yet, soonest first.
export query closures(user: User, db: State, now: Now) -> List<ListedClosure> {
  today = outlook.today(db, user, now)
  access.closures(db, user)
    .map(((id, saved)) => ListedClosure {
      id,
      closure: saved.value,
      added_by: account.name_of(db, saved.manager_id),
    })
    .filter(it => it.closure.last >= today)
    .sorted_by(it => it.closure.first)
}

export mutation add_closure(user: User, edit db: State, edit tx: Tx, closure: Closure) {
  access.permit(user, :run_shop)
  if closure.last < outlook.today(db, user, tx.now) {
    fail calls.invalid("That day has already passed.", field: "last")
  }

  db.closures.insert(tx.new_id(), Chosen { value: closure, manager_id: user.id })
}

// A closure is never edited, so its id is enough to say what the person saw.
export mutation remove_closure(user: User, edit db: State, id: Text) {
  access.permit(user, :run_shop)
  db.closures.remove(id)
}
