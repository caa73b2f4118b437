// These tests break each rule in `State.rules` on purpose. The mutations never do, so nothing else
// would notice if a rule were weakened or removed.
import ./calendar { date }
import ./school { Answer, Order }

// Oak is waiting and Elm has confirmed 500 pages. Ann has written one entry for each.
fn sample_state() -> State {
  var sample = State {}
  set_answer(edit sample, "oak", :waiting)
  set_answer(edit sample, "elm", :confirmed(Order { pages: 500 }))
  sample
}

fn school_named(name: Str, answer: Answer) -> School {
  School { details: Details { name, first_day: date("2027-09-01"), likely_pages: 400 }, answer }
}

fn entry_by(author: Str, note: Str = "") -> Private<Entry> {
  Private(author, Entry { at: Moment.epoch(), event: :reopened, note })
}

fn set_answer(edit current: State, id: Str, answer: Answer) {
  current.schools.put(id, school_named(id, answer))
  current.entries.put((id, "{current.entries.count_under(id)}"), entry_by("ann"))
}

// Returns the name of the rule that Ann would break by this edit, if she had this role.
fn broken_rule(role: Role, make_edit: fn(edit State)) -> Text? {
  before = sample_state()
  var after = copy before, tx = saved_state.fake_tx("ann", Moment.epoch(), role.rank())
  make_edit(edit after)
  saved_state.run_rules(before, after, edit tx)
  tx.broken_rule.map(error => "{error.text()}")
}

fn expect_only_manager_can(deed: Str, make_edit: fn(edit State)) {
  expect broken_rule(:manager, make_edit) is none
  expect broken_rule(:coordinator, make_edit) == "only a production manager can {deed}"
}

test "only a production manager can set someone else's name" {
  expect broken_rule(:coordinator, db => db.names.put("ann", "Ann")) is none
  expect_only_manager_can("set someone else's name", db => db.names.put("bo", "Bo"))
}

test "only a production manager can alter a confirmed page count, by any route" {
  answer: Answer = each(:confirmed(Order { pages: 501 }), :waiting, :declined)
  expect broken_rule(:coordinator, db => set_answer(edit db, "oak", answer)) is none
  expect_only_manager_can("alter a confirmed order", db => set_answer(edit db, "elm", answer))
  expect_only_manager_can("alter a confirmed order", db => remove(edit db, "elm"))
}

fn remove(edit db: State, id: Str) {
  db.schools.remove(id)
  db.entries.remove((id, "0"))
}

test "only a production manager can record finished pages, or remove a school" {
  begun = Answer.confirmed(Order { pages: 500, finished: 1 })
  expect_only_manager_can("record finished pages", db => set_answer(edit db, "oak", begun))
  expect_only_manager_can("remove a school", db => remove(edit db, "oak"))
}

test "only a production manager can set the pace or the days off" {
  holiday = Closure { first: date("2027-07-05"), last: date("2027-07-05"), reason: "Holiday" }
  expect_only_manager_can("set the pace or the days off", db => {
    db.settings = Chosen { value: Settings {}, manager_id: "ann" }
  })

  expect_only_manager_can("set the pace or the days off", db => db.closures.put("1", Chosen {
    value: holiday,
    manager_id: "ann",
  }))
}

test "not even a production manager can forge, rewrite or skip the history" {
  expect broken_rule(:manager, db => db.entries.put(("oak", "1"), entry_by("bo")))
    == "nobody logs a call in someone else's name"
  expect broken_rule(:manager, db => db.entries.put(("oak", "0"), entry_by("ann", "Edited")))
    == "a school's history is never rewritten"
  expect broken_rule(:manager, db => db.entries.remove(("oak", "0")))
    == "a school's history is never rewritten"
  expect broken_rule(:manager, db => db.schools.put("oak", school_named("oak", :declined)))
    == "every answer is in the school's history"
}

test "a history doesn't outlive its school" {
  rule = "a history doesn't outlive its school"
  expect broken_rule(:manager, db => db.schools.remove("oak")) == rule
  expect broken_rule(:manager, db => db.entries.put(("ash", "0"), entry_by("ann"))) == rule
}
