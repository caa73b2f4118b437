// What production managers do to other people's accounts. They can demote or disable each other,
// but not themselves, so one is always left.
//
// Nothing here sets a password or an address, since whoever can do that can sign in as anyone, and
// read what's private to them. People choose their own passwords, by a link that's mailed to them.
import server/backend { After, Staff, Tx }
import server/members
import server/password_reset
import ./account
import ./account { UserName }
import ./account_mail
import ./roles
import ./roles { Role }
import ./state { database, State }

// If the role went to whoever joined first, a stranger could take over a new server. If no manager
// can sign in, a new ADMIN_EMAIL adds another, who can then disable the old ones.
pub fn add_first_manager() {
  members.add_admin_from_env_with(
    "ADMIN_EMAIL",
    "ADMIN_PASSWORD",
    database,
    Role.manager.rank(),
    (draft, manager) => name_new_manager(edit draft.state, manager.id),
  )
}

fn name_new_manager(edit db: State, id: Str) {
  var name: UserName = "Production manager", number = 1
  while not db.is_free_name(id, name) {
    number += 1
    name = "Production manager {number}"
  }

  db.names.insert(id, name)
}

pub data Person {
  key id: Text,
  name: Text,
  email: Text,
  role: Role,
  is_invited: Bool,
  is_disabled: Bool,
  may_change: Bool,
}

export query list(staff: Staff) -> List<Person> {
  database.members().list().items.map(member => Person {
    id: member.id,
    name: account.name_of(database.state(), member.id),
    email: member.name,
    role: roles.with_rank(member.role),
    is_invited: member.invited,
    is_disabled: member.disabled,
    may_change: member.id != staff.id,
  })
}

// Adds a member, and mails them a link. Until they've used it, inviting them again sends a new one.
// Checking the mail settings needs a port, which a transaction can't use. So this returns `After`,
// and Invitation's `save` is the transaction.
export mutation invite(_: Staff, name: UserName, email: Text, role: Role) -> After<Invitation, ()> {
  account_mail.check_can_send()
  After(Invitation { name, email, role })
}

data Invitation { name: UserName, email: Text, role: Role }

Invitation is backend.Change {
  fn save(self, staff: Staff, edit db: State, edit tx: Tx) {
    member = password_reset.invite(edit tx, @email, members.as_staff(staff), database)
    members.set_role(edit tx, member.id, @role.rank(), members.as_staff(staff), database)
    account.set_name(edit db, member.id, @name)
    db.senders.put(member.id, staff.id)
  }
}

export mutation withdraw(staff: Staff, edit db: State, edit tx: Tx, id: Text) {
  remove_invitee(staff, edit db, edit tx, id)
}

// Removes someone who hasn't accepted, which ends their link and frees their address.
fn remove_invitee(staff: Staff, edit db: State, edit tx: Tx, id: Str) {
  members.withdraw_invitation(edit tx, id, members.as_staff(staff), database)
  db.names.remove(id)
  db.senders.remove(id)

  // Any schools that they had been given go back to whoever will take them.
  for (school_id, saved) in db.schools.all().to_list() {
    if saved.details.coordinator_id != id { continue }
    _ = db.schools.update(school_id, school => { school.details.coordinator_id = none })
  }
}

// Someone whose invitation has ended along with its sender's authority.
pub data Withdrawn { name: Text, email: Text }

export mutation set_role(
  staff: Staff,
  edit db: State,
  edit tx: Tx,
  id: Text,
  role: Role,
) -> List<Withdrawn> {
  is_demotion = is_joined_manager(tx, id) and role is not :manager
  members.set_role(edit tx, id, role.rank(), members.as_staff(staff), database)
  if is_demotion { withdraw_sent_by(staff, edit db, edit tx, id) } else { [] }
}

// For someone who has left. They're signed out and can't sign in, and their rows stay.
export mutation set_disabled(
  staff: Staff,
  edit db: State,
  edit tx: Tx,
  id: Text,
  is_disabled: Bool,
) -> List<Withdrawn> {
  if not is_disabled {
    members.enable(edit tx, id, members.as_staff(staff), database)
    return []
  }

  members.disable(edit tx, id, members.as_staff(staff), database)
  if is_joined_manager(tx, id) { withdraw_sent_by(staff, edit db, edit tx, id) } else { [] }
}

// Someone who has only been invited as one can't have sent any invitation.
fn is_joined_manager(tx: Tx, id: Str) -> Bool {
  tx.members.get(id) is some(member) and roles.is_manager(member.role) and not member.invited
}

// An invitation whose sender isn't known may be theirs, so that goes too.
fn withdraw_sent_by(staff: Staff, edit db: State, edit tx: Tx, sender_id: Str) -> List<Withdrawn> {
  var withdrawn = List<Withdrawn>()
  invitees = tx.members.list().items.filter(it => it.invited)
  for invitee in invitees {
    if db.senders.get(invitee.id) is some(known) and known != sender_id { continue }
    withdrawn.push(Withdrawn { name: account.name_of(db, invitee.id), email: invitee.name })
    remove_invitee(staff, edit db, edit tx, invitee.id)
  }

  withdrawn
}
