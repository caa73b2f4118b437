// What the server saves, and the rules that it follows. Rows are held in memory, and each change is
// synced to a log on disk before the reply is sent.
import time { Date }
import server/members
import server/private_rows { Private }
import server/saved_state
import server/store
import ./history { Entry }
import ./meaning
import ./roles { Role }
import ./school { Answer, Details, School }
import ./shop { Chosen, Closure, Settings }
import ./spelling

// A form shows the message that follows each `where`.
pub type UserName = Text
  where not it.is_blank() and it.char_count() <= 100, "Enter a name of up to 100 characters."

pub type State {
  // By user id. Show these to others, and not email addresses.
  pub names: store.Table<Text, UserName> = store.Table(),

  // Who last sent each invitation that hasn't been accepted, by the id of the person invited. One
  // that an earlier release saved has no row.
  pub senders: store.Table<Text, Text> = store.Table(),

  pub schools: store.Table<Text, School, store.InMemory, SchoolIndexes> = store.Table(),  // by id

  // By the school's id and then the entry's. Notes from calls may mention a child, so they're
  // private. Each belongs to the person who wrote it.
  pub entries: store.Table<(Text, Text), Private<Entry>> = store.Table(),

  pub settings: Chosen<Settings>? = none,  // until a production manager saves them
  pub closures: store.Table<Text, Chosen<Closure>> = store.Table(),  // by id
}

pub State is store.Tables

pub data SchoolIndexes { listing: store.Index<(Text, Date)> }

pub SchoolIndexes is store.Indexes<Text, School> {
  fn add_keys(edit self, _id: Text, saved: School) {
    // With `add_unique`, the server wouldn't start if an earlier release had let a pair through.
    @listing.add(listing_key(saved.details))
  }
}

// A school that was listed twice for one term would have its pages scheduled twice.
pub fn listing_key(details: Details) -> (Text, Date) {
  (spelling.key_of(details.name), details.first_day)
}

// A history shows only its authors' names, so two people who shared one couldn't be told apart.
pub fn State.is_free_name(self, member_id: Str, name: Str) -> Bool {
  key = spelling.key_of(name)
  @names.all().to_list().all(((id, other)) => id == member_id or spelling.key_of(other) != key)
}

// What a school becomes with this answer. A new order takes its turn after all the others.
pub fn State.with_answer(self, saved: School, answer: Answer) -> School {
  if answer is not :confirmed(_) or saved.answer is :confirmed(_) { return saved.answering(answer) }
  School { ..saved.answering(answer), turn: @next_turn() }
}

fn State.next_turn(self) -> Size {
  claim meaning.is_next_turn(@schools.entries(), result)

  (@schools.all().to_list().map(((_, it)) => it.turn).max() else 0) + 1
}

// Adds to a school's history, in the name of whoever is making the change.
pub fn State.record(
  edit self,
  edit tx: saved_state.Tx,
  school_id: Str,
  event: history.Event,
  note: school.Note = "",
  replaced: history.Replaced? = none,
) {
  claim any key: (Text, Text) {
    key.0 == school_id
      and is_new_entry(old self, self, key, event)
      and @entry_at(key) == Entry { at: old tx.now, event, note: "", replaced }
      and @entries.differs_only_at(old @entries, key)
  }

  entry = Entry { at: tx.now, event, note, replaced }
  @entries.insert((school_id, tx.new_id()), Private(tx.user_id, entry))
}

// An entry, without its note.
pub spec fn State.entry_at(self, key: (Text, Text)) -> Entry? { opened(try @entries.row(key)) }

// Ids sort in the order that their entries were added.
pub spec fn State.is_newest(self, key: (Text, Text)) -> Bool {
  @entries.row(key) is not none and every other: (Text, Text) {
    other.0 != key.0 or other.1 <= key.1 or @entries.row(other) is none
  }
}

// A school with what one of its answers replaced. Its details are as they are now.
pub spec fn State.once_undone(self, id: Str, entry_id: Str) -> School? {
  (saved, replaced) = (try @schools.row(id), try @entry_at((id, entry_id))?.replaced)
  School {
    details: saved.details,
    answer: replaced.answer,
    call_back: replaced.call_back,
    turn: if replaced.answer is :waiting { 0 } else { saved.turn },
  }
}

pub const database = saved_state.Database<State>.new()

// Users sign in with an email address that they've shown is theirs. Their session is in a cookie.
pub const store_options: saved_state.Options = saved_state.Options {
  members: members.Options {
    token_transport: :cookie,
    names: :confirmed_emails,
    // This lets one production manager remove another who has left.
    top_role: Role.manager.rank(),
  },
}

pub State is saved_state.Stored {
  keeps_members = true
  keeps_jobs = true
  staff_role = Role.manager.rank()  // The lowest rank for an export that takes `Staff`.

  // This runs after every change, whichever mutation made it. If a rule is broken, nothing is
  // saved. `stet prove` also shows that no mutation can break one that has a `proved require`.
  fn rules(before: State, after: State, edit tx: saved_state.Tx) {
    State { names, senders, schools, entries, settings, closures } = after
    is_manager = roles.is_manager(tx.role)

    only_own_name = names.all_changes(before.names, (member_id, _, _) => member_id == tx.user_id)
    tx.guard_rule(
      "only a production manager can set someone else's name",
      only_own_name or is_manager,
    )

    names_differ = names.all_changes(before.names, (member_id, was, now) => {
      name = now else return true
      now == was or after.is_free_name(member_id, name)
    })

    tx.guard_rule("nobody takes a name that someone else goes by", names_differ)

    people_readable =
      names.all_new_values(before.names, it => it, it => spelling.flaw_in(it) is none)
    schools_readable = schools.all_new_values(
      before.schools,
      it => it.details.name,
      it => spelling.flaw_in(it) is none,
    )
    tx.guard_rule("a new name can be read as it's written", people_readable and schools_readable)

    // This looks at every row, since it's a change to the sender's account that would break it.
    senders_remain = senders.all().values().all(id => {
      tx.members.get(id) is some(sender) and roles.is_manager(sender.role) and not sender.disabled
    })

    tx.guard_rule("an invitation's sender is still a production manager", senders_remain)

    orders_stand = schools.all_changes(before.schools, (_, was, now) => {
      was?.answer is not some(:confirmed(_)) or now?.answer == was?.answer
    })

    kept_orders = tx.keeps_rule(
      "only a production manager can alter a confirmed order",
      orders_stand or is_manager,
    )
    proved require kept_orders

    // People know an order by its school and its term, so moving it would alter two counts.
    orders_stay_put = schools.all_changes(before.schools, (_, was, now) => {
      (some(earlier), some(later)) = (was, now) else return true
      earlier.answer is not :confirmed(_)
        or (later.details.name == earlier.details.name
          and later.details.first_day == earlier.details.first_day)
    })

    kept_listings = tx.keeps_rule(
      "only a production manager can give a confirmed order to another school or term",
      orders_stay_put or is_manager,
    )
    proved require kept_listings

    turns_stand = schools.all_changes(before.schools, (_, was, now) => {
      (some(earlier), some(later)) = (was, now) else return true
      earlier.answer is :waiting or later.answer is :waiting or later.turn == earlier.turn
    })

    kept_turns = tx.keeps_rule("a school keeps its turn until it's waiting again", turns_stand)
    proved require kept_turns

    // So an undo needn't remember the turn of a school that was waiting.
    no_early_turns = schools.all_new_values(
      before.schools,
      it => it.answer is :waiting and it.turn > 0,
      is_early => not is_early,
    )

    kept_waiting = tx.keeps_rule("a school that's waiting has no turn", no_early_turns)
    proved require kept_waiting

    none_finished =
      schools.all_new_values(before.schools, it => it.answer.finished(), pages => pages == 0)
    kept_progress = tx.keeps_rule(
      "only a production manager can record finished pages",
      none_finished or is_manager,
    )
    proved require kept_progress

    none_removed = schools.all_changes(before.schools, (_, _, now) => now is not none)
    kept_schools =
      tx.keeps_rule("only a production manager can remove a school", none_removed or is_manager)
    proved require kept_schools

    listed_once = schools.all_new_values(
      before.schools,
      it => listing_key(it.details),
      key => schools.count_by(it => it.listing, key) == 1,
    )
    tx.guard_rule("no school is listed twice for the same first day", listed_once)

    same_shop =
      settings == before.settings and closures.all_changes(before.closures, (_, _, _) => false)
    kept_shop = tx.keeps_rule(
      "only a production manager can set the pace or the days off",
      same_shop or is_manager,
    )
    proved require kept_shop

    own_entries = entries.all_new_values(before.entries, it => it.owner, id => id == tx.user_id)
    kept_authors = tx.keeps_rule("nobody logs a call in someone else's name", own_entries)
    proved require kept_authors

    only_added = entries.all_changes(before.entries, (key, was, now) => {
      was is none or (now is none and not schools.has(key.0))
    })

    kept_history = tx.keeps_rule("a school's history is never rewritten", only_added)
    proved require kept_history

    answers_recorded = schools.all_changes(before.schools, (id, was, now) => {
      answer = now?.answer else return true
      history.tells_of(
        was?.answer else :waiting,
        answer,
        event => has_gained(before, after, id, event),
      )
    })

    kept_answers = tx.keeps_rule("every answer is in the school's history", answers_recorded)
    proved require kept_answers

    entries_are_true = entries.all_changes(before.entries, (key, _, now) => {
      (some(stored), some(saved)) = (now, schools.get(key.0)) else return true
      entry = opened(stored)
      entry.at == tx.now and entry.is_true_of(before.schools.get(key.0), saved)
    })

    kept_truth = tx.keeps_rule("a history says only what happened", entries_are_true)
    proved require kept_truth

    own_and_recent = all_undos(before, after, (answer, _) => {
      answer.owner == tx.user_id and tx.now - opened(answer).at <= 15m
    })

    kept_undoers = tx.keeps_rule(
      "nobody undoes someone else's answer, or one that's over 15 minutes old",
      own_and_recent,
    )
    proved require kept_undoers

    all_put_back = all_undos(before, after, (answer, saved) => {
      opened(answer).replaced is some(replaced)
        and saved.answer == replaced.answer
        and saved.call_back == replaced.call_back
    })

    kept_replaced = tx.keeps_rule("an undo puts back what the newest entry replaced", all_put_back)
    proved require kept_replaced
  }

  fn invariants(before: State, after: State, edit checks: saved_state.Checks) {
    State { schools, entries, .. } = after
    has_school =
      entries.all_changes(before.entries, (key, _, now) => now is none or schools.has(key.0))
    none_left = schools.all_changes(
      before.schools,
      (id, _, now) => now is not none or entries.count_under(id) == 0,
    )
    checks.guard_rule("a history doesn't outlive its school", has_school and none_left)
  }
}

// Tests each undo in a change. `rule` is given the entry that was newest before it, and the school
// as it is now.
fn all_undos(before: State, after: State, rule: fn(Private<Entry>, School) -> Bool) -> Bool {
  after.entries.all_changes(before.entries, (key, _, now) => {
    (some(stored), some(saved)) = (now, after.schools.get(key.0)) else return true
    if opened(stored).event is not :undone(_, _) { return true }
    newest_entry(before, key.0) is some((_, newest)) and rule(newest, saved)
  })
}

fn newest_entry(db: State, school_id: Str) -> ((Text, Text), Private<Entry>)? {
  claim if result is some((key, stored)) {
    key.0 == school_id and db.is_newest(key) and db.entries.row(key) == stored
  } else {
    every key: (Text, Text) { key.0 != school_id or db.entries.row(key) is none }
  }

  db.entries.all().under(school_id).to_list().last()
}

// Whether a change added this event to a school's history.
fn has_gained(before: State, after: State, school_id: Str, event: history.Event) -> Bool {
  // The rule's proof needs this when a change adds two entries.
  claim result == any key: (Text, Text) {
    key.0 == school_id and is_new_entry(before, after, key, event)
  }

  after.entries.keys_in(:under(school_id)).any(key => {
    not before.entries.has(key)
      and after.entries.get(key) is some(entry)
      and opened(entry).event == event
  })
}

spec fn is_new_entry(before: State, after: State, key: (Text, Text), event: history.Event) -> Bool {
  before.entries.row(key) is none
    and after.entries.row(key) is some(entry)
    and opened(entry).event == event
}

// This is only for `State.rules`, and leaves out the entry's note.
fn opened(stored: Private<Entry>) -> Entry {
  entry = stored.read(private_rows.read_as(stored.owner)) else panic("its owner can read it")
  Entry { ..entry, note: "" }
}
