// Recording what happens to a school, and the rules that keep its history true.
part of state

// Adds to a school's history, in the name of whoever is making the change.
pub fn State.record(
  edit self,
  edit tx: saved_state.Tx,
  school_id: Str,
  event: history.Event,
  note: school.Note = "",
  replaced: history.Replaced? = none,
) {
  claim any key: (Text, Text) {
    key.0 == school_id
      and is_new_entry(old self, self, key, event)
      and @entry_at(key) == Entry { at: old tx.now, event, note: "", replaced }
      and @entries.differs_only_at(old @entries, key)
  }

  entry = Entry { at: tx.now, event, note, replaced }
  @entries.insert((school_id, tx.new_id()), Private(tx.user_id, entry))
}

// An entry, without its note.
pub spec fn State.entry_at(self, key: (Text, Text)) -> Entry? { opened(try @entries.row(key)) }

// Ids sort in the order that their entries were added.
pub spec fn State.is_newest(self, key: (Text, Text)) -> Bool {
  @entries.row(key) is not none and every other: (Text, Text) {
    other.0 != key.0 or other.1 <= key.1 or @entries.row(other) is none
  }
}

fn check_histories(before: State, after: State, edit tx: saved_state.Tx) {
  State { schools, entries, .. } = after

  own_entries = entries.all_new_values(before.entries, it => it.owner, id => id == tx.user_id)
  kept_own_entries = tx.keeps_rule("nobody logs a call in someone else's name", own_entries)
  proved require kept_own_entries

  only_added = entries.all_changes(before.entries, (key, was, now) => {
    was is none or (now is none and not schools.has(key.0))
  })

  kept_only_added = tx.keeps_rule("a school's history is never rewritten", only_added)
  proved require kept_only_added

  all_recorded = schools.all_changes(before.schools, (id, was, now) => {
    answer = now?.answer else return true
    history.tells_of(
      was?.answer else :waiting,
      answer,
      event => has_gained(before, after, id, event),
    )
  })

  kept_all_recorded = tx.keeps_rule("every answer is in the school's history", all_recorded)
  proved require kept_all_recorded

  all_true = entries.all_changes(before.entries, (key, _, now) => {
    (some(stored), some(saved)) = (now, schools.get(key.0)) else return true
    entry = opened(stored)
    entry.at == tx.now and entry.is_true_of(before.schools.get(key.0), saved)
  })

  kept_all_true = tx.keeps_rule("a history says only what happened", all_true)
  proved require kept_all_true
}

fn check_histories_have_schools(before: State, after: State, edit checks: saved_state.Checks) {
  State { schools, entries, .. } = after
  has_school =
    entries.all_changes(before.entries, (key, _, now) => now is none or schools.has(key.0))
  none_left = schools.all_changes(
    before.schools,
    (id, _, now) => now is not none or entries.count_under(id) == 0,
  )
  checks.guard_rule("a history doesn't outlive its school", has_school and none_left)
}

// Whether a change added this event to a school's history.
fn has_gained(before: State, after: State, school_id: Str, event: history.Event) -> Bool {
  // The rule's proof needs this when a change adds two entries.
  claim result == any key: (Text, Text) {
    key.0 == school_id and is_new_entry(before, after, key, event)
  }

  after.entries.keys_in(:under(school_id)).any(key => {
    not before.entries.has(key)
      and after.entries.get(key) is some(entry)
      and opened(entry).event == event
  })
}

spec fn is_new_entry(before: State, after: State, key: (Text, Text), event: history.Event) -> Bool {
  before.entries.row(key) is none
    and after.entries.row(key) is some(entry)
    and opened(entry).event == event
}

// This is only for `State.rules`, and leaves out the entry's note.
fn opened(stored: Private<Entry>) -> Entry {
  entry = stored.read(private_rows.read_as(stored.owner)) else panic("its owner can read it")
  Entry { ..entry, note: "" }
}
