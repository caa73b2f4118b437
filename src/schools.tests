// A scene starts on Monday, March 1, 2027, at 100 pages a day, unless it's in January.
import tasks
import server/scenarios { TestClient, kill, start, wait }
import ./calendar { date }
import ./main { play }
import ./people { coordinator }
import ./account { signed_in }
import ./harm { Harm }
import ./screens/january { start_january }
import ./warning { named }

with scenarios

pub fn details_of(name: Str, first_day: Str = "2027-03-29", pages: Int = 500) -> Details {
  Details { name, first_day: date(first_day), likely_pages: pages }
}

pub fn add_school(
  who: TestClient,
  name: Str,
  first_day: Str = "2027-03-29",
  pages: Int = 500,
) -> Text {
  add_details(who, details_of(name, first_day, pages))
}

pub fn warning_for(who: TestClient, id: Text?, typed: Details) -> List<Harm> {
  who.send(Server.warning.for_details(id, typed.name, typed.first_day, typed.likely_pages))
}

// These go ahead whatever the warning says.
pub fn add_details(who: TestClient, details: Details) -> Text {
  who.send(Server.schools.add(named(warning_for(who, none, details)), details))
}

pub fn change_details(who: TestClient, id: Text, details: Details) {
  change = Edit.of(listed(who, id).details, details)
  _ = who.send(Server.schools.update(id, named(warning_for(who, id, details)), change))
}

pub fn listed(who: TestClient, id: Str) -> Listed {
  who.send(Server.schools.overview()).schools.first_where(it => it.id == id)
    else panic("it isn't listed")
}

test "each school that's added gets a last safe day, behind those that were there" {
  play(() => {
    ann = coordinator("ann")
    expect ann.send(Server.schools.overview()).schools.is_empty()
    (oak, elm) = (add_school(ann, "Oak"), add_school(ann, "Elm"))
    expect listed(ann, oak).timing.last_safe_day == date("2027-03-19")
    expect listed(ann, elm).timing.last_safe_day == date("2027-03-12")
    expect scenarios.anonymous().send(Server.schools.overview()) fails e and e.kind is :signed_out
  })
}

test "a school is added once, even if it's sent again after a crash" {
  play(() => {
    ann = coordinator("ann")
    same_call = ann.with_header("idempotency-key", "first")
    adding = Server.schools.add([], details_of("Oak"))
    id = same_call.send(adding)
    kill()
    start([])
    expect same_call.send(adding) == id
    expect ann.send(Server.schools.overview()).schools.size == 1
  })
}

test "two people who add the same school at once list it once, but another term is allowed" {
  play(() => {
    (team, names) = ([coordinator("ann"), coordinator("bo")], ["Oak Hill", " oak hill"])
    replies =
      tasks.map_index(2, i => team[i].post_call(Server.schools.add([], details_of(names[i]))))
    expect replies.count(reply => reply.status() == 200) == 1
    expect replies.count(reply => reply.contains("already listed")) == 1

    autumn = add_school(team[0], "Oak Hill", "2027-09-01")
    change = Edit.of(details_of("Oak Hill", "2027-09-01"), details_of("Oak Hill"))
    expect team[0].send(Server.schools.update(autumn, [], change)) fails e
      and e.message.contains("already listed")
  })
}

test "a school isn't listed again for an extra space, or for a phone's apostrophe" {
  play(() => {
    ann = coordinator("ann")
    _ = add_school(ann, "St Mary's")
    for name in ["St  Mary's", "St\u{a0}Mary's", "St Mary’s"] {
      expect add_school(ann, name) fails e and e.message.contains("already listed")
    }
  })
}

test "a school isn't listed again for a missing space, a blank cell or an accent as its apostrophe" {
  play(() => {
    ann = coordinator("ann")
    _ = add_school(ann, "St. Mary's", "2027-09-01", 100)
    for name in [
      "St.Mary's",
      "St. Mary\u{b4}s",
      "St. Mary`s",
      "St. Mary\u{2bc}s",
      "St. Mary's\u{2800}",
    ] {
      expect add_school(ann, name, "2027-09-01", 100) fails e
        and e.message.contains("already listed")
    }

    _ = add_school(ann, "St.Mary's", "2027-09-08", 100)
  })
}

test "a school can't be added or renamed with a name that can't be read as it's written" {
  play(() => {
    ann = coordinator("ann")
    oak = add_school(ann, "Oak")
    refusals: List<(Text, Text)> = [
      ("\u{202e}kaO", "changes the text's direction"),
      ("Elm\u{1}", "control character"),
      ("\u{2800}\u{200b}", "nothing visible"),
    ]

    for (name, reason) in refusals {
      expect add_school(ann, name) fails e and e.message.contains(reason)
      expect change_details(ann, oak, details_of(name)) fails e and e.message.contains(reason)
    }
  })
}

test "a first day can't be set in the past, but a school whose day has gone can be edited" {
  play(() => {
    ann = coordinator("ann")
    expect add_school(ann, "Oak", "2027-02-28") fails e
      and e.message == "That day has already passed."
    (id, was) = (add_school(ann, "Oak", "2027-03-01"), details_of("Oak", "2027-03-01"))
    wait(24h)
    backdated = Edit.of(was, details_of("Oak", "2027-02-01"))
    expect ann.send(Server.schools.update(id, [], backdated)) fails e
      and e.message == "That day has already passed."
    _ = ann.send(Server.schools.update(id, [], Edit.of(was, Details { ..was, phone: "555-0100" })))
    expect listed(ann, id).details.phone == "555-0100"
  })
}

test "an edit that's wrong in several ways is refused for the first, and saves nothing" {
  play(() => {
    (january, manager) = (start_january(), signed_in("manager"))
    (oak, backdated) = (january.oak, details_of("Oak", "2027-01-07", 900))
    expect change_details(january.ann, oak, backdated) fails e
      and e.message
        == "Only the production manager can change a school's name or first day once it has confirmed."
    expect change_details(manager, oak, backdated) fails e
      and e.message == "That day has already passed."
    expect change_details(manager, oak, details_of("Oak", "2027-01-26", 900)) fails e
      and e.message.contains("its estimate is no longer used")
    expect listed(manager, oak).details == details_of("Oak", "2027-01-25", 800)
    expect january.history_size(oak) == 2
  })
}

test "a school can't be given to someone who has no account" {
  play(() => {
    details = Details { ..details_of("Oak"), coordinator_id: "nobody" }
    expect coordinator("ann").send(Server.schools.add([], details)) fails e
      and e.message == "That person no longer has an account."
  })
}

test "withdrawing an invitation frees the schools that its person was given" {
  play(() => {
    manager = signed_in("manager")
    manager.send(Server.people.invite("Cy", "cy@example.com", :coordinator))
    cy = manager.send(Server.account.colleagues()).first_where(it => not it.is_me)
      else panic("Cy isn't listed")
    oak = manager.send(Server.schools.add([], Details {
      ..details_of("Oak"),
      coordinator_id: cy.id,
    }))

    expect listed(manager, oak).coordinator == "Cy"
    manager.send(Server.people.withdraw(cy.id))
    expect listed(manager, oak).coordinator is none
  })
}
