// The names of people and of schools, and which of them may be taken.
part of state

// A school that was listed twice for one term would have its pages scheduled twice.
pub fn listing_key(details: Details) -> (Text, Date) {
  (spelling.key_of(details.name), details.first_day)
}

// A history shows only its authors' names, so two people who shared one couldn't be told apart.
pub fn State.is_free_name(self, member_id: Str, name: Str) -> Bool {
  key = spelling.key_of(name)
  @names.all().to_list().all(((id, other)) => id == member_id or spelling.key_of(other) != key)
}

fn check_names(before: State, after: State, edit tx: saved_state.Tx) {
  State { names, schools, .. } = after

  only_own_name = names.all_changes(before.names, (member_id, _, _) => member_id == tx.user_id)
  tx.guard_rule(
    "only a production manager can set someone else's name",
    only_own_name or roles.is_manager(tx.role),
  )

  names_differ = names.all_changes(before.names, (member_id, was, now) => {
    name = now else return true
    now == was or after.is_free_name(member_id, name)
  })

  tx.guard_rule("nobody takes a name that someone else goes by", names_differ)

  people_readable = names.all_new_values(before.names, it => it, it => spelling.flaw_in(it) is none)
  schools_readable = schools.all_new_values(
    before.schools,
    it => it.details.name,
    it => spelling.flaw_in(it) is none,
  )
  tx.guard_rule("a new name can be read as it's written", people_readable and schools_readable)

  listed_once = schools.all_new_values(
    before.schools,
    it => listing_key(it.details),
    key => schools.count_by(it => it.listing, key) == 1,
  )
  tx.guard_rule("no school is listed twice for the same first day", listed_once)
}
