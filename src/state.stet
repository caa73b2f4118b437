// What the server saves, and the rules that it follows. Rows are held in memory, and each change is
// synced to a log on disk before the reply is sent. Each part has one subject's rules.
part state_histories
part state_names
part state_orders
part state_turns
part state_undos

import time { Date }
import server/members
import server/private_rows { Private }
import server/saved_state
import server/store
import ./history { Entry }
import ./meaning
import ./roles { Role }
import ./school { Answer, Details, School }
import ./shop { Chosen, Closure, Settings }
import ./spelling

// A form shows the message that follows each `where`.
pub type UserName = Text
  where not it.is_blank() and it.char_count() <= 100, "Enter a name of up to 100 characters."

pub type State {
  // By user id. Show these to others, and not email addresses.
  pub names: store.Table<Text, UserName> = store.Table(),

  // Who last sent each invitation that hasn't been accepted, by the id of the person invited. One
  // that an earlier release saved has no row.
  pub senders: store.Table<Text, Text> = store.Table(),

  pub schools: store.Table<Text, School, store.InMemory, SchoolIndexes> = store.Table(),  // by id

  // By the school's id and then the entry's. Notes from calls may mention a child, so they're
  // private. Each belongs to the person who wrote it.
  pub entries: store.Table<(Text, Text), Private<Entry>> = store.Table(),

  pub settings: Chosen<Settings>? = none,  // until a production manager saves them
  pub closures: store.Table<Text, Chosen<Closure>> = store.Table(),  // by id
}

pub State is store.Tables

pub data SchoolIndexes { listing: store.Index<(Text, Date)> }

pub SchoolIndexes is store.Indexes<Text, School> {
  fn add_keys(edit self, _id: Text, saved: School) {
    // With `add_unique`, the server wouldn't start if an earlier release had let a pair through.
    @listing.add(listing_key(saved.details))
  }
}

pub const database = saved_state.Database<State>.new()

// Users sign in with an email address that they've shown is theirs. Their session is in a cookie.
pub const store_options: saved_state.Options = saved_state.Options {
  members: members.Options {
    token_transport: :cookie,
    names: :confirmed_emails,
    // This lets one production manager remove another who has left.
    top_role: Role.manager.rank(),
  },
}

pub State is saved_state.Stored {
  keeps_members = true
  keeps_jobs = true
  staff_role = Role.manager.rank()  // The lowest rank for an export that takes `Staff`.

  // This runs after every change, whichever mutation made it. If a rule is broken, nothing is
  // saved. `stet prove` also shows that no mutation can break one that has a `proved require`.
  fn rules(before: State, after: State, edit tx: saved_state.Tx) {
    // A new table won't compile until it's listed here, so that it isn't left without rules.
    State { names: _, senders: _, schools: _, entries: _, settings, closures } = after

    // These are only checked.
    check_names(before, after, edit tx)
    check_invitations(after, edit tx)

    // These are proved too.
    check_orders(before, after, edit tx)
    check_turns(before, after, edit tx)
    check_histories(before, after, edit tx)
    check_undos(before, after, edit tx)

    // So is the shop's rule. It's written out here because the prover only passes those above on to
    // the mutations if this function has a `proved require` of its own.
    same_shop =
      settings == before.settings and closures.all_changes(before.closures, (_, _, _) => false)
    kept_same_shop = tx.keeps_rule(
      "only a production manager can set the pace or the days off",
      same_shop or roles.is_manager(tx.role),
    )
    proved require kept_same_shop
  }

  fn invariants(before: State, after: State, edit checks: saved_state.Checks) {
    check_histories_have_schools(before, after, edit checks)
  }
}

fn check_invitations(after: State, edit tx: saved_state.Tx) {
  // This looks at every row, since it's a change to the sender's account that would break it.
  senders_remain = after.senders.all().values().all(id => {
    tx.members.get(id) is some(sender) and roles.is_manager(sender.role) and not sender.disabled
  })

  tx.guard_rule("an invitation's sender is still a production manager", senders_remain)
}
