// The warning that a change to a school would make some school late. The page asks for it as the
// person types, and sends the schools that it named along with the change.
import calls
import server/backend { Now, User }
import ./access
import ./harm { Harm, Listing }
import ./outlook { Outlook }
import ./school { Answer, Details, Order, Pages, PlainDate, School, SchoolName }
import ./state { State }

// Saved ids are hex digits, so this sorts after them all, as a new school's will.
const unsaved_id = "unsaved"

// Whom these details would hurt. `id` is none for a school that's being added. Here and below,
// a field that isn't filled in yet is none, and there's then no warning.
export query for_details(
  user: User,
  db: State,
  now: Now,
  id: Text?,
  name: SchoolName?,
  first_day: PlainDate?,
  likely_pages: Pages?,
) -> List<Harm> {
  spec answer = db.schools.row(id else unsaved_id)?.answer else :waiting
  spec turn = db.schools.row(id else unsaved_id)?.turn else 0
  claim succeeds
    and if (name, first_day, likely_pages) is (some(typed), some(day), some(pages)) {
      is_for_saving(result, db, now, id else unsaved_id, School {
        details: Details { name: typed, first_day: day, likely_pages: pages },
        answer,
        turn,
      })
    }

  (some(typed), some(day), some(pages)) = (name, first_day, likely_pages) else return []
  school_id = id else unsaved_id
  saved = db.schools.get(school_id)
  for_saving(db, user, now, school_id, School {
    details: Details { name: typed, first_day: day, likely_pages: pages },
    answer: saved?.answer else :waiting,
    turn: saved?.turn else 0,
  })
}

// Whom a confirmation, a reopening or a changed order would hurt.
export query for_answer(user: User, db: State, now: Now, id: Text, answer: Answer?) -> List<Harm> {
  claim succeeds
    and if (db.schools.row(id), answer) is (some(was), some(given)) {
      is_for_saving(result, db, now, id, db.with_answer(was, given))
    }

  (some(saved), some(given)) = (db.schools.get(id), answer) else return []
  for_saving(db, user, now, id, db.with_answer(saved, given))
}

// Whom an undo would hurt. If it isn't allowed there's no warning, and the undo says why.
export query for_undo(user: User, db: State, now: Now, id: Text, entry_id: Text) -> List<Harm> {
  claim succeeds
    and if access.may_undo(db, user, now, id, entry_id) {
      db.once_undone(id, entry_id) is some(school) and is_for_saving(result, db, now, id, school)
    }

  restored = access.school_after_undo(db, user, now, id, entry_id) catch _ { return [] }
  for_saving(db, user, now, id, restored)
}

fn for_saving(db: State, user: User, now: Moment, id: Str, changed: School) -> List<Harm> {
  claim is_for_saving(result, db, now, id, changed)

  for_change(db, with_school(copy db, id, changed), user, now)
}

fn with_school(take db: State, id: Str, changed: School) -> State {
  db.schools.put(id, changed)
  db
}

// Saves a school, unless that hurts one that the warning on the person's screen didn't name. The
// schedule may have changed since that was drawn, or the warning may not have come yet.
pub fn save_school(
  edit db: State,
  user: User,
  now: Moment,
  warned_of: [Listing],
  id: Str,
  changed: School,
) {
  claim any hurt: List<Harm> {
    is_the_warning(hurt, old db, db, now)
      and succeeds == every it in hurt { warned_of.has(it.listing) }
  }

  before = copy db
  db.schools.put(id, changed)
  if not for_change(before, db, user, now).all(it => warned_of.has(it.listing)) {
    fail calls.invalid("That wasn't saved, because there's a new warning. Press again to go ahead.")
      .with_code("new_warning")
  }
}

fn for_change(before: State, after: State, user: User, now: Moment) -> List<Harm> {
  claim is_the_warning(result, before, after, now)

  harm.between(outlook.current(before, user, now), outlook.current(after, user, now))
}

// Whether a warning named every school that a change hurt, at the moment that it was saved.
pub spec fn is_fair(warned_of: [Listing], before: State, after: State, now: Moment) -> Bool {
  any hurt: List<Harm> {
    is_the_warning(hurt, before, after, now) and every it in hurt { warned_of.has(it.listing) }
  }
}

spec fn is_the_warning(named: [Harm], before: State, after: State, now: Moment) -> Bool {
  any earlier: Outlook {
    any later: Outlook {
      earlier.is_current(before, now)
        and later.is_current(after, now)
        and named == harm.those_hurt(earlier, later)
    }
  }
}

spec fn is_for_saving(named: [Harm], db: State, now: Moment, id: Str, changed: School) -> Bool {
  any after: State {
    is_after_saving(after, db, id, changed) and is_the_warning(named, db, after, now)
  }
}

// Whether one school has been saved, and nothing else that the schedule depends on has changed.
pub spec fn is_after_saving(after: State, before: State, id: Str, changed: School) -> Bool {
  after.schools.row(id) == changed
    and after.schools.differs_only_at(before.schools, id)
    and outlook.saved_settings(after) == outlook.saved_settings(before)
    and outlook.saved_closures(after) == outlook.saved_closures(before)
}

// This carries harm.stet's lemma about two plans over to what `for_answer` sends.
pub proof fn the_likely_count_gets_no_warning(
  before: State,
  after: State,
  earlier: Outlook,
  later: Outlook,
  now: Moment,
  id: Str,
  was: School,
  turn: Size,
) {
  spec pages = was.details.likely_pages

  require before.schools.row(id) == was and was.answer is :waiting
  require is_after_saving(after, before, id, School {
    ..was.answering(:confirmed(Order { pages })),
    turn,
  })

  require earlier.is_current(before, now) and later.is_current(after, now)
  require earlier.plan.could_fit_from(earlier.today.day_number())

  claim harm.those_hurt(earlier, later).is_empty()

  outlook.the_plan_follows_a_saved_confirmation(before, after, earlier, later, now, id, pages, turn)
  permutation_all(
    earlier.plan.rows(),
    before.schools.entries(),
    row => before.schools.row(row.0) == row.1,
  )
  harm.the_likely_count_gets_no_warning(earlier, later, id, pages, turn)
}
