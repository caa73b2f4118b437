// What only a production manager may do to an order or its school.
part of state

fn check_orders(before: State, after: State, edit tx: saved_state.Tx) {
  is_manager = roles.is_manager(tx.role)

  none_altered = after.schools.all_changes(before.schools, (_, was, now) => {
    was?.answer is not some(:confirmed(_)) or now?.answer == was?.answer
  })

  kept_none_altered = tx.keeps_rule(
    "only a production manager can alter a confirmed order",
    none_altered or is_manager,
  )
  proved require kept_none_altered

  // People know an order by its school and its term, so moving it would alter two counts.
  none_moved = after.schools.all_changes(before.schools, (_, was, now) => {
    (some(earlier), some(later)) = (was, now) else return true
    earlier.answer is not :confirmed(_)
      or (later.details.name == earlier.details.name
        and later.details.first_day == earlier.details.first_day)
  })

  kept_none_moved = tx.keeps_rule(
    "only a production manager can give a confirmed order to another school or term",
    none_moved or is_manager,
  )
  proved require kept_none_moved

  none_finished =
    after.schools.all_new_values(before.schools, it => it.answer.finished(), pages => pages == 0)
  kept_none_finished = tx.keeps_rule(
    "only a production manager can record finished pages",
    none_finished or is_manager,
  )
  proved require kept_none_finished

  none_removed = after.schools.all_changes(before.schools, (_, _, now) => now is not none)
  kept_none_removed =
    tx.keeps_rule("only a production manager can remove a school", none_removed or is_manager)
  proved require kept_none_removed
}
