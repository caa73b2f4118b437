// Turns, which say which of two orders was confirmed first.
part of state

// What a school becomes with this answer. A new order takes its turn after all the others.
pub fn State.with_answer(self, saved: School, answer: Answer) -> School {
  if answer is not :confirmed(_) or saved.answer is :confirmed(_) { return saved.answering(answer) }
  School { ..saved.answering(answer), turn: @next_turn() }
}

fn State.next_turn(self) -> Size {
  claim meaning.is_next_turn(@schools.entries(), result)

  (@schools.all().to_list().map(((_, it)) => it.turn).max() else 0) + 1
}

fn check_turns(before: State, after: State, edit tx: saved_state.Tx) {
  same_turns = after.schools.all_changes(before.schools, (_, was, now) => {
    (some(earlier), some(later)) = (was, now) else return true
    earlier.answer is :waiting or later.answer is :waiting or later.turn == earlier.turn
  })

  kept_same_turns = tx.keeps_rule("a school keeps its turn until it's waiting again", same_turns)
  proved require kept_same_turns

  // So an undo needn't remember the turn of a school that was waiting.
  no_early_turns = after.schools.all_new_values(
    before.schools,
    it => it.answer is :waiting and it.turn > 0,
    is_early => not is_early,
  )

  kept_no_early_turns = tx.keeps_rule("a school that's waiting has no turn", no_early_turns)
  proved require kept_no_early_turns
}
