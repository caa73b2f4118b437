// What an answer and its undo do together. None of this runs.
part of answers

import ./plan

// Whether one school has answered, and the new entry with this key has what that replaced.
spec fn is_after_answering(after: State, before: State, key: (Text, Text)) -> Bool {
  (some(was), some(now)) = (before.schools.row(key.0), after.schools.row(key.0)) else return false
  warning.is_after_saving(after, before, key.0, now)
    and now.details == was.details
    and (was.answer is :waiting or now.turn == was.turn)
    and before.entry_at(key) is none
    and after.entry_at(key)?.replaced == Replaced { answer: was.answer, call_back: was.call_back }
}

spec fn is_after_undoing(after: State, before: State, key: (Text, Text)) -> Bool {
  before.once_undone(key.0, key.1) is some(restored)
    and warning.is_after_saving(after, before, key.0, restored)
}

// If nothing else has changed, every school is as it was, and so are all of its days.
pub proof fn an_answer_and_its_undo_move_no_day(
  first: State,
  answered: State,
  undone: State,
  key: (Text, Text),
  earlier: Outlook,
  later: Outlook,
  now: Moment,
  booking: plan.Booking,
) {
  require is_after_answering(answered, first, key) and is_after_undoing(undone, answered, key)
  require earlier.is_current(first, now) and later.is_current(undone, now)

  // `State.rules` keeps this true.
  require first.schools.row(key.0) is some(was) and (was.answer is not :waiting or was.turn == 0)

  claim undone.schools.entries() == first.schools.entries()
  claim identical(later.plan, earlier.plan)
  claim later.plan.last_safe_day(booking) == earlier.plan.last_safe_day(booking)
  claim later.work.delivery(booking) == earlier.work.delivery(booking)

  plan.there_is_only_one_plan(later.plan, earlier.plan)
  work_plan.the_same_plan_gives_the_same_days(later, earlier, booking)
}
