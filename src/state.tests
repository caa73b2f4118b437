// These tests break each rule in `State.rules` on purpose. The mutations never do, so nothing else
// would notice if a rule were weakened or removed.
import ./calendar { date }
import ./history { Event, Replaced }
import ./school { Answer, Order }

// Oak is waiting and Elm has confirmed 500 pages. Ann has written one entry for each.
fn sample_state() -> State {
  var sample = State {}
  set_answer(edit sample, "oak", :waiting, [:added(400)])
  set_answer(edit sample, "elm", confirmed_at(500), [:confirmed(500)])
  sample
}

pub fn school_named(name: Str, answer: Answer) -> School {
  School { details: Details { name, first_day: date("2027-09-01"), likely_pages: 400 }, answer }
}

fn confirmed_at(pages: Int, finished: Int = 0) -> Answer { :confirmed(Order { pages, finished }) }

fn entry_by(
  author: Str,
  note: Str = "",
  event: Event = :called(:no_answer, none),
) -> Private<Entry> {
  Private(author, Entry { at: Moment.epoch(), event, note })
}

fn set_answer(edit current: State, id: Str, answer: Answer, events: [Event]) {
  current.schools.put(id, school_named(id, answer))
  for event in events { add_entry(edit current, id, event) }
}

fn add_entry(edit current: State, id: Str, event: Event) {
  current.entries.put((id, "{current.entries.count_under(id)}"), entry_by("ann", event: event))
}

// Returns the name of the rule that Ann would break by this edit, if she had this role.
pub fn broken_rule(role: Role, make_edit: fn(edit State)) -> Text? {
  broken_rule_after(sample_state(), role, make_edit)
}

fn broken_rule_after(before: State, role: Role, make_edit: fn(edit State)) -> Text? {
  var after = copy before, tx = saved_state.fake_tx("ann", Moment.epoch(), role.rank())
  make_edit(edit after)
  saved_state.run_rules(before, after, edit tx)
  tx.broken_rule.map(error => "{error.text()}")
}

fn expect_only_manager_can(deed: Str, make_edit: fn(edit State)) {
  expect broken_rule(:manager, make_edit) is none
  expect broken_rule(:coordinator, make_edit) == "only a production manager can {deed}"
}

test "only a production manager can set someone else's name" {
  expect broken_rule(:coordinator, db => db.names.put("ann", "Ann")) is none
  expect_only_manager_can("set someone else's name", db => db.names.put("bo", "Bo"))
}

test "nobody takes a name that someone else goes by, though two may already share one" {
  var named = sample_state()
  for id in ["bo", "other-bo"] { named.names.put(id, "Bo") }
  expect broken_rule_after(named, :manager, db => db.names.put("ann", "BO "))
    == "nobody takes a name that someone else goes by"
  expect broken_rule_after(named, :manager, db => db.names.put("bo", each("Bo", "Bo K"))) is none
}

test "an invitation can't be from someone who isn't a production manager" {
  expect broken_rule(:manager, db => db.senders.put("cy", "nobody"))
    == "an invitation's sender is still a production manager"
}

test "only a production manager can alter a confirmed page count, by any route" {
  news: (Answer, Event) = each(
    (confirmed_at(501), :confirmed(501)),
    (:waiting, :called(:no_answer, none)),
    (:declined, :declined),
  )
  expect broken_rule(:coordinator, db => set_answer(edit db, "oak", news.0, [news.1])) is none

  change: (Answer, Event) =
    each((confirmed_at(501), :recounted(500, 501)), (:waiting, :reopened), (:declined, :declined))
  expect_only_manager_can("alter a confirmed order", db => set_answer(edit db, "elm", change.0, [
    change.1,
  ]))
  expect_only_manager_can("alter a confirmed order", db => remove(edit db, "elm"))
}

test "only a production manager can give a confirmed order to another school or term" {
  (name, day): (Text, Date) = each(("ash", date("2027-09-01")), ("elm", date("2099-01-01")))
  details = Details { name, first_day: day, likely_pages: 400 }
  expect broken_rule(:coordinator, db => db.schools.put("oak", School { details })) is none
  expect_only_manager_can("give a confirmed order to another school or term", db => {
    db.schools.put("elm", School { details, answer: confirmed_at(500) })
  })
}

test "not even a production manager can change an order's turn" {
  jumped = School { ..school_named("elm", each(confirmed_at(500), :declined)), turn: 7 }
  expect broken_rule(:manager, db => db.schools.put("elm", jumped))
    == "a school keeps its turn until it's waiting again"
}

test "a school can't keep a turn while it's waiting" {
  early = School { ..school_named("oak", :waiting), turn: 7 }
  expect broken_rule(:manager, db => db.schools.put("oak", early))
    == "a school that's waiting has no turn"
}

test "a new order takes the last turn, keeps it when it's corrected, and loses it when it's reopened" {
  var db = sample_state()
  db.schools.put("ash", School { ..school_named("ash", confirmed_at(9, finished: 9)), turn: 7 })
  confirmed = db.with_answer(school_named("oak", :waiting), confirmed_at(500))
  expect confirmed.turn == 8
  db.schools.put("oak", confirmed)
  expect db.with_answer(confirmed, confirmed_at(600)).turn == 8
  expect db.with_answer(confirmed, :waiting).turn == 0

  // Nobody is given a declined order's turn, since the decline may be undone.
  declined = db.with_answer(confirmed, :declined)
  db.schools.put("oak", declined)
  expect db.with_answer(school_named("yew", :waiting), confirmed_at(500)).turn == 9
  expect (declined.turn, db.with_answer(declined, :waiting).turn) == (8, 0)

  // An earlier release saved Elm's order.
  expect db.with_answer(school_named("elm", confirmed_at(500)), confirmed_at(600)).turn == 0
}

fn remove(edit db: State, id: Str) {
  db.schools.remove(id)
  db.entries.remove((id, "0"))
}

test "only a production manager can record finished pages, or remove a school" {
  expect_only_manager_can("record finished pages", db => {
    set_answer(edit db, "oak", confirmed_at(500, finished: 1), [
      :confirmed(500), :progressed(1, 500),
    ])
  })

  expect_only_manager_can("remove a school", db => remove(edit db, "oak"))
}

test "only a production manager can set the pace or the days off" {
  holiday = Closure { first: date("2027-07-05"), last: date("2027-07-05"), reason: "Holiday" }
  expect_only_manager_can("set the pace or the days off", db => {
    db.settings = Chosen { value: Settings {}, manager_id: "ann" }
  })

  expect_only_manager_can("set the pace or the days off", db => db.closures.put("1", Chosen {
    value: holiday,
    manager_id: "ann",
  }))
}

test "not even a production manager can forge, rewrite or skip the history" {
  expect broken_rule(:manager, db => db.entries.put(("oak", "1"), entry_by("bo")))
    == "nobody logs a call in someone else's name"
  expect broken_rule(:manager, db => db.entries.put(("oak", "0"), entry_by("ann", "Edited")))
    == "a school's history is never rewritten"
  expect broken_rule(:manager, db => db.entries.remove(("oak", "0")))
    == "a school's history is never rewritten"
  expect broken_rule(:manager, db => db.schools.put("oak", school_named("oak", :declined)))
    == "every answer is in the school's history"
}

const unrecorded = "every answer is in the school's history"

fn broken_by_answer(id: Str, answer: Answer, events: [Event]) -> Text? {
  broken_rule(:manager, db => set_answer(edit db, id, answer, events))
}

test "an answer isn't recorded by an entry of the wrong kind, or with the wrong count" {
  expect broken_by_answer("oak", confirmed_at(620), [each(:confirmed(400), :declined)])
    == unrecorded
  expect broken_by_answer("elm", :declined, [:reopened]) == unrecorded
  expect broken_by_answer("elm", :waiting, [:declined]) == unrecorded

  recount: Event = each(:recounted(700, 500), :recounted(400, 700), :confirmed(700))
  expect broken_by_answer("elm", confirmed_at(700), [recount]) == unrecorded
  progress: Event = each(:progressed(8, 500), :progressed(9, 400))
  expect broken_by_answer("elm", confirmed_at(500, finished: 9), [progress]) == unrecorded
}

test "a change to both of an order's counts needs an entry for each" {
  both: List<Event> = [:recounted(500, 700), :progressed(9, 700)]
  expect broken_by_answer("elm", confirmed_at(700, finished: 9), both) is none
  expect broken_by_answer("elm", confirmed_at(700, finished: 9), [both[each(0, 1)]]) == unrecorded
}

test "an answer isn't recorded by another school's entry, or by an older one" {
  misfiled = broken_rule(:manager, db => {
    set_answer(edit db, "oak", :declined, [])
    set_answer(edit db, "elm", :declined, [:declined])
  })

  expect misfiled == unrecorded

  var reopened = sample_state()
  set_answer(edit reopened, "elm", :waiting, [:reopened])
  expect broken_rule_after(
    reopened,
    :manager,
    db => set_answer(edit db, "elm", confirmed_at(500), []),
  ) == unrecorded
}

test "a history can't gain an entry for something that didn't happen" {
  untrue = "a history says only what happened"
  event: Event = each(
    :added(400),
    :called(:no_answer, date("2027-03-02")),
    :estimate_changed(400, 450),
    :estimate_changed(300, 400),
    :first_day_changed(date("2027-09-01"), date("2027-09-02")),
    :first_day_changed(date("2027-08-31"), date("2027-09-01")),
    :confirmed(500),
    :declined,
    :reopened,
    :recounted(500, 600),
    :recounted(600, 500),
    :progressed(1, 500),
    :progressed(0, 600),
    :undone(:declined, :waiting),
    :undone(confirmed_at(500), :waiting),
  )
  id = each("oak", "elm")
  expect broken_rule(:manager, db => add_entry(edit db, id, event)) == untrue
  expect broken_by_answer("oak", confirmed_at(620), [:confirmed(620), :confirmed(400)]) == untrue
}

// Ann declines Elm's order, with this entry.
fn decline_elm(edit db: State, at: Moment, replaced: Replaced?) {
  set_answer(edit db, "elm", :declined, [])
  db.entries.put(("elm", "1"), Private("ann", Entry { at, event: :declined, note: "", replaced }))
}

test "an entry can't be wrong about its time, or about what it replaced" {
  (untrue, now) = ("a history says only what happened", Moment.epoch())
  order = Replaced { answer: confirmed_at(500), call_back: none }
  expect broken_rule(:manager, db => decline_elm(edit db, now, order)) is none
  expect broken_rule(:manager, db => decline_elm(edit db, now + 1h, order)) == untrue
  wrong = each(
    Replaced { ..order, answer: confirmed_at(501) },
    Replaced { ..order, call_back: date("2027-03-02") },
  )
  expect broken_rule(:manager, db => decline_elm(edit db, now, wrong)) == untrue

  // Only an answer can be undone.
  reopening = Private("ann", Entry { at: now, event: :reopened, note: "", replaced: order })
  expect broken_rule(:manager, db => {
    set_answer(edit db, "elm", :waiting, [])
    db.entries.put(("elm", "1"), reopening)
  }) == untrue
}

// Someone declined Elm's order a while ago. The rules run at the epoch.
fn declined_state(author: Str, age: Duration, replaced: Replaced?) -> State {
  var db = sample_state()
  set_answer(edit db, "elm", :declined, [])
  entry = Entry { at: Moment.epoch() - age, event: :declined, note: "", replaced }
  db.entries.put(("elm", "1"), Private(author, entry))
  db
}

fn broken_by_undo(before: State, restored: Answer = confirmed_at(500)) -> Text? {
  broken_rule_after(before, :manager, db => set_answer(edit db, "elm", restored, [
    :undone(:declined, restored),
  ]))
}

test "not even a production manager can undo someone else's answer, or an old one" {
  rule = "nobody undoes someone else's answer, or one that's over 15 minutes old"
  order = Replaced { answer: confirmed_at(500), call_back: none }
  expect broken_by_undo(declined_state("ann", each(0s, 15m), order)) is none
  expect broken_by_undo(declined_state("ann", 15m + 1ms, order)) == rule
  expect broken_by_undo(declined_state("bo", 0s, order)) == rule
}

test "an undo can't put back anything but what the newest entry replaced" {
  rule = "an undo puts back what the newest entry replaced"
  order = Replaced { answer: confirmed_at(500), call_back: none }
  var declined = declined_state("ann", 0s, order)
  expect broken_by_undo(declined, each(confirmed_at(501), confirmed_at(500, finished: 1), :waiting))
    == rule
  called = Replaced { answer: :waiting, call_back: date("2027-03-02") }
  expect broken_by_undo(declined_state("ann", 0s, called), :waiting) == rule

  // An earlier release saved this decline.
  expect broken_by_undo(declined_state("ann", 0s, none)) == rule

  add_entry(edit declined, "elm", :estimate_changed(300, 400))
  expect broken_by_undo(declined) == rule
}

test "a history doesn't outlive its school" {
  rule = "a history doesn't outlive its school"
  expect broken_rule(:manager, db => db.schools.remove("oak")) == rule
  expect broken_rule(:manager, db => db.entries.put(("ash", "0"), entry_by("ann"))) == rule
}

test "no school is listed twice, but a pair that an earlier release saved can still answer" {
  twin = school_named("Oak ", :waiting)
  expect broken_rule(:manager, db => db.schools.put("twin", twin))
    == "no school is listed twice for the same first day"

  var paired = sample_state()
  paired.schools.put("twin", twin)
  expect broken_rule_after(paired, :coordinator, db => set_answer(edit db, "oak", :declined, [
    :declined,
  ])) is none
}
