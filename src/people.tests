import tasks
import test_tabs { css, open_tab }
import server/rules
import server/saved_state
import server/scenarios { TestClient, anonymous, checkpoint, kill, start, wait }
import ./account { mailed_code, signed_in }
import ./main { play, play_beside }
import ./people
import ./reset
import ./roles { Role }
import ./school { Details }
import ./schools { details_of, listed }

pub fn coordinator(name: Str) -> TestClient { invited(name).0 }

// Returns someone whom the production manager has invited, and their account's id.
pub fn invited(name: Str, role: Role = :coordinator) -> (TestClient, Text) {
  manager = signed_in("manager")
  accept(send_invitation(manager, name, role))
  (signed_in(name), id_of(manager, name))
}

// Returns the code in the link that's mailed.
fn send_invitation(sender: TestClient, name: Str, role: Role = :coordinator) -> Text {
  since = checkpoint()
  sender.send(Server.people.invite(name, "{name}@example.com", role))
  mailed_code(name, since)
}

fn accept(code: Str) {
  anonymous().send(Server.reset.set_password(code, "a-password"))
}

fn expect_refused(code: Str) { expect accept(code) fails e and e.code == "bad-link" }

fn names_listed(staff: TestClient) -> List<Text> {
  staff.send(Server.people.list()).map(it => it.name)
}

fn id_of(staff: TestClient, name: Str) -> Text {
  everyone = staff.send(Server.people.list())
  copy (everyone.first_where(it => it.email == "{name}@example.com") else panic("not listed")).id
}

test "a production manager invites another, demotes them, and disables them"
    with scenarios, test_tabs {
  play(() => {
    (office, since) = (signed_in("manager").open_tab("/account"), checkpoint())
    office.click("People")
    office.type("Their name", "ann")
    office.type("Their email", "ann@example.com")
    office.type("Their role", "Production manager")
    office.click("Invite")
    anonymous().send(Server.reset.set_password(mailed_code("ann", since), "a-password"))

    ann = signed_in("ann")
    expect ann.send(Server.people.list()).size == 2
    office.click("Change ann@example.com")
    office.click("Make coordinator")
    expect ann.send(Server.people.list()) fails e and e.kind is :forbidden
    office.click("Change ann@example.com")
    office.click("Disable")
    expect ann.send(Server.people.list()) fails e and e.kind is :signed_out
  })
}

test "a coordinator can't invite anyone, or change an account" with scenarios {
  play(() => {
    (ann, _) = (coordinator("ann"), coordinator("bo"))
    inviting = Server.people.invite("cy", "cy@example.com", :coordinator)
    expect ann.send(inviting) fails e and e.kind is :forbidden
    for person in signed_in("manager").send(Server.people.list()) {
      expect ann.send(Server.people.set_role(person.id, :manager)) fails e and e.kind is :forbidden
      expect ann.send(Server.people.set_disabled(person.id, true)) fails e and e.kind is :forbidden
    }
  })
}

test "a manager can disable another, even the first, but not themselves" with scenarios {
  play(() => {
    ((ann, ann_id), first) = (invited("ann", :manager), signed_in("manager"))
    _ = ann.send(Server.people.set_disabled(id_of(ann, "manager"), true))
    expect first.send(Server.people.list()) fails e and e.kind is :signed_out
    expect ann.send(Server.people.set_disabled(ann_id, true)) fails e and e.kind is :forbidden
  })
}

test "each manager that ADMIN_EMAIL adds gets a name of their own" {
  var db = State {}
  for id in ["a", "b", "c"] { name_new_manager(edit db, id) }
  expect db.names.all().values()
    == ["Production manager", "Production manager 2", "Production manager 3"]
}

// The ways to stop being a production manager.
type Departure = disabled | demoted

// Returns the names of those whose invitations are said to be withdrawn.
fn Departure.happen(self, staff: TestClient, id: Str) -> List<Text> {
  withdrawn = match self {
    :disabled => staff.send(Server.people.set_disabled(id, true))
    :demoted => staff.send(Server.people.set_role(id, :coordinator))
  }

  withdrawn.map(it => it.name)
}

fn Departure.undo(self, staff: TestClient, id: Str) {
  withdrawn = match self {
    :disabled => staff.send(Server.people.set_disabled(id, false))
    :demoted => staff.send(Server.people.set_role(id, :manager))
  }

  expect withdrawn.is_empty()
}

test "a manager's invitations end when they're disabled or demoted, and don't come back"
    with scenarios {
  play(() => {
    (manager, (bo, bo_id)) = (signed_in("manager"), invited("bo", :manager))
    bos_links = [send_invitation(bo, "cy", :manager), send_invitation(bo, "di")]
    eds_link = send_invitation(manager, "ed")
    if each(false, true) {
      kill()
      start([])
    }

    departure = each(Departure.all)
    expect departure.happen(manager, bo_id) == ["cy", "di"]
    for link in bos_links { expect_refused(link) }
    expect names_listed(manager) == ["Production manager", "bo", "ed"]
    accept(eds_link)

    departure.undo(manager, bo_id)
    for link in bos_links { expect_refused(link) }
    accept(send_invitation(manager, "cy"))
  })
}

test "whoever disables or demotes a manager is told which invitations went"
    with scenarios, test_tabs {
  play(() => {
    (bo, _) = invited("bo", :manager)
    _ = (send_invitation(bo, "cy", :manager), send_invitation(bo, "di"))
    office = signed_in("manager").open_tab("/people")
    office.click("Change bo@example.com")
    office.click(each("Disable", "Make coordinator"))
    wait(1m)
    expect office.is_visible(
      "2 invitations were withdrawn: cy (cy@example.com) and di (di@example.com)."
    )
    expect office.count(css("main li")) == 2
  })
}

test "someone who has accepted stays, and so does one whom another has invited again"
    with scenarios {
  play(() => {
    (manager, (bo, bo_id)) = (signed_in("manager"), invited("bo", :manager))
    accept(send_invitation(bo, "cy"))
    (bos_link, later_link) = (send_invitation(bo, "di"), send_invitation(manager, "di"))
    expect each(Departure.all).happen(manager, bo_id).is_empty()
    expect signed_in("cy").send(Server.account.my_name()) == "cy"
    expect_refused(bos_link)
    accept(later_link)
  })
}

test "an invitation ends as one that's withdrawn by hand does, even if it was disabled"
    with scenarios {
  play(() => {
    (manager, (bo, bo_id)) = (signed_in("manager"), invited("bo", :manager))
    _ = send_invitation(bo, "cy", :manager)
    cy_id = id_of(manager, "cy")
    oak = bo.send(Server.schools.add([], Details { ..details_of("Oak"), coordinator_id: cy_id }))
    expect Departure.disabled.happen(manager, cy_id).is_empty()
    expect each(Departure.all).happen(manager, bo_id) == ["cy"]
    expect listed(manager, oak).details.coordinator_id is none
  })
}

// Leaves the saved invitations as an earlier release did. The server has to be stopped.
fn forget_senders() -> u8 {
  with saved_state.Store = database.open(state.store_options) {
    database.change(rules.no_caller(), (db, _) => { _ = db.senders.remove_range(:all) })
    database.close()
  }

  0
}

test "an invitation with no known sender ends when any production manager goes" with scenarios {
  play_beside(
    _ => forget_senders(),
    () => {
      (manager, (_, ann_id), (_, bo_id)) =
        (signed_in("manager"), invited("ann"), invited("bo", :manager))
      old_link = send_invitation(manager, "cy", :manager)
      _ = send_invitation(manager, "di")
      kill()
      expect scenarios.run_command("", program: "forget").exit_code == 0
      start([])
      new_link = send_invitation(manager, "di")

      departure = each(Departure.all)
      expect departure.happen(manager, each(ann_id, id_of(manager, "cy"))).is_empty()
      expect departure.happen(manager, bo_id) == ["cy"]
      expect_refused(old_link)
      accept(new_link)
    },
  )
}

test "a manager who invites someone just as they're removed leaves no invitation" with scenarios {
  play(() => {
    (manager, (bo, bo_id)) = (signed_in("manager"), invited("bo", :manager))
    departure = each(Departure.all)
    simulate(only: [], () => {
      _ = tasks.map_index(2, i => if i == 0 {
        _ = bo.post_call(Server.people.invite("cy", "cy@example.com", :manager))
      } else {
        _ = departure.happen(manager, bo_id)
      })

      expect names_listed(manager) == ["Production manager", "bo"]
    })
  })
}

// ## A plain model of who may join

type Sender = ann | bo
type Guest = cy | di

type Step =
  | invite(Sender, Guest, Role)
  | depart(Sender, Departure)
  | come_back(Sender, Departure)
  | accept(Guest)
  | restart

type Steps = List<Step> where it.size <= 12

// `open_links` has each invitation that should work, with its sender and its code.
data Model {
  departures: Set<(Sender, Departure)> = Set(),
  open_links: Map<Guest, (Sender, Text)> = Map(),
  ended_links: List<Text> = [],
  joined: Set<Guest> = Set(),
}

fn Model.end_link(edit self, guest: Guest) {
  if @open_links.swap_remove(guest) is some((_, code)) { @ended_links.push(code) }
}

fn Model.take_step(edit self, manager: TestClient, step: Step) {
  match step {
    :invite(sender, guest, role) => {
      if @joined.has(guest) or Departure.all.any(it => @departures.has((sender, it))) { return }
      @end_link(guest)
      @open_links[guest] = (sender, send_invitation(signed_in(sender.name), guest.name, role))
    }
    :depart(sender, departure) => {
      theirs = Guest.all.filter(guest => @open_links.get(guest)?.0 == sender)
      expect departure.happen(manager, id_of(manager, sender.name)).sorted()
        == theirs.map(it => Text(it.name))
      @departures.add((sender, departure))
      for guest in theirs { @end_link(guest) }
    }
    :come_back(sender, departure) => {
      departure.undo(manager, id_of(manager, sender.name))
      _ = @departures.swap_remove((sender, departure))
    }
    :accept(guest) => if @open_links.get(guest) is some((_, code)) {
      accept(code)
      @end_link(guest)
      @joined.add(guest)
    }
    :restart => {
      kill()
      start([])
    }
  }
}

test "a link works just while its last sender has been a manager ever since" (
  first_invitations: [(Sender, Role); 2],
  steps: Steps,
) with scenarios {
  set_time_limit(2m)
  play(() => {
    manager = signed_in("manager")
    for sender in Sender.all { _ = invited(sender.name, :manager) }
    var model = Model {}
    for i, (sender, role) in first_invitations {
      model.take_step(manager, :invite(sender, Guest.all[i], role))
    }

    for step in steps {
      model.take_step(manager, step)
      for guest in Guest.all {
        expect names_listed(manager).has(guest.name)
          == (model.open_links.has(guest) or model.joined.has(guest))
      }
    }

    for code in model.ended_links { expect_refused(code) }
    for guest in Guest.all { model.take_step(manager, :accept(guest)) }
    for guest in model.joined {
      expect signed_in(guest.name).send(Server.account.my_name()) == guest.name
    }
  })
}
