// Whose answers can be undone, and what an undo puts back.
part of state

// A school with what one of its answers replaced. Its details are as they are now.
pub spec fn State.once_undone(self, id: Str, entry_id: Str) -> School? {
  (saved, replaced) = (try @schools.row(id), try @entry_at((id, entry_id))?.replaced)
  School {
    details: saved.details,
    answer: replaced.answer,
    call_back: replaced.call_back,
    turn: if replaced.answer is :waiting { 0 } else { saved.turn },
  }
}

fn check_undos(before: State, after: State, edit tx: saved_state.Tx) {
  own_and_recent = all_undos(before, after, (answer, _) => {
    answer.owner == tx.user_id and tx.now - opened(answer).at <= 15m
  })

  kept_own_and_recent = tx.keeps_rule(
    "nobody undoes someone else's answer, or one that's over 15 minutes old",
    own_and_recent,
  )
  proved require kept_own_and_recent

  all_put_back = all_undos(before, after, (answer, saved) => {
    opened(answer).replaced is some(replaced)
      and saved.answer == replaced.answer
      and saved.call_back == replaced.call_back
  })

  kept_all_put_back =
    tx.keeps_rule("an undo puts back what the newest entry replaced", all_put_back)
  proved require kept_all_put_back
}

// Tests each undo in a change. `rule` is given the entry that was newest before it, and the school
// as it is now.
fn all_undos(before: State, after: State, rule: fn(Private<Entry>, School) -> Bool) -> Bool {
  after.entries.all_changes(before.entries, (key, _, now) => {
    (some(stored), some(saved)) = (now, after.schools.get(key.0)) else return true
    if opened(stored).event is not :undone(_, _) { return true }
    newest_entry(before, key.0) is some((_, newest)) and rule(newest, saved)
  })
}

fn newest_entry(db: State, school_id: Str) -> ((Text, Text), Private<Entry>)? {
  claim if result is some((key, stored)) {
    key.0 == school_id and db.is_newest(key) and db.entries.row(key) == stored
  } else {
    every key: (Text, Text) { key.0 != school_id or db.entries.row(key) is none }
  }

  db.entries.all().under(school_id).to_list().last()
}
