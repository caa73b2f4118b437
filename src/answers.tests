import tasks
import server/scenarios { TestClient, move_clock }
import ./account { signed_in }
import ./calendar { date }
import ./main { play }
import ./people { coordinator, invited }
import ./schools { add_school, details_of, listed }
import ./warning { listings, named }

with scenarios

pub fn as_seen_by(who: TestClient, id: Str) -> Seen<Status> {
  Seen.of(Status { id, answer: listed(who, id).answer })
}

pub fn confirm_pages(who: TestClient, id: Str, pages: Int) {
  shown = who.send(Server.warning.for_answer(id, :confirmed(Order { pages })))
  who.send(Server.answers.confirm(as_seen_by(who, id), named(shown), pages, ""))
}

pub fn change_order(who: TestClient, id: Str, order: Order) {
  :confirmed(was) = listed(who, id).answer else panic("it isn't confirmed")
  shown = who.send(Server.warning.for_answer(id, :confirmed(order)))
  _ = who.send(Server.answers.update_order(id, named(shown), Edit.of(was, order), ""))
}

pub fn reopen_school(who: TestClient, id: Str) {
  shown = who.send(Server.warning.for_answer(id, :waiting))
  who.send(Server.answers.reopen(as_seen_by(who, id), named(shown)))
}

pub fn decline_school(who: TestClient, id: Str) {
  who.send(Server.answers.decline(as_seen_by(who, id), ""))
}

pub fn newest_entry_id(who: TestClient, id: Str) -> Text {
  who.send(Server.schools.profile(id)).history[0].id
}

// This expects the undo to be on offer, and to need no warning.
pub fn undo_answer(who: TestClient, id: Str) {
  expect who.send(Server.schools.profile(id)).can_undo
  who.send(Server.answers.undo(id, newest_entry_id(who, id), []))
}

// An undo that isn't allowed isn't offered, and saves nothing.
pub fn expect_no_undo(who: TestClient, id: Str, entry_id: Str, reason: Str) {
  before = who.send(Server.schools.profile(id))
  expect not (before.can_undo and before.history[0].id == entry_id)
  expect who.send(Server.warning.for_undo(id, entry_id)).is_empty()
  expect who.send(Server.answers.undo(id, entry_id, [])) fails e and e.message.contains(reason)
  expect who.send(Server.schools.profile(id)) == before
}

test "calls are logged until a school answers, and each sets the day to call back" {
  play(() => {
    ann = coordinator("ann")
    oak = add_school(ann, "Oak")
    too_early = Call { outcome: :no_answer, call_back: date("2027-02-28") }
    expect ann.send(Server.answers.log_call(oak, too_early)) fails e
      and e.message == "That day has already passed."

    call = Call { outcome: :left_message, call_back: date("2027-03-01") }
    ann.send(Server.answers.log_call(oak, call))
    expect listed(ann, oak).call_back == date("2027-03-01")
    confirm_pages(ann, oak, 620)
    expect listed(ann, oak).call_back is none
    expect ann.send(Server.answers.log_call(oak, call)) fails e
      and e.message == "This school has already confirmed 620 pages."
  })
}

test "of three people who each promise a different day at once, two are stopped" {
  play(() => {
    team = ["ann", "bo", "cy"].map(name => coordinator(name))
    oak = add_school(team[0], "Oak")
    days = ["2027-03-02", "2027-03-03", "2027-03-04"].map(day => date(day))
    simulate(only: [], () => {
      replies = tasks.map_index(3, i => {
        team[i].post_call(Server.answers.log_call(oak, Call {
          outcome: :no_answer,
          call_back: days[i],
        }))
      })

      expect replies.count(reply => reply.contains("another day has just been promised")) == 2
      winner = replies.find_where(reply => reply.status() == 200) else panic("nobody succeeded")
      expect listed(team[0], oak).call_back == days[winner]
    })
  })
}

test "a school that declines gives its days to the next, until it's reopened" {
  play(() => {
    ann = coordinator("ann")
    (oak, elm) = (add_school(ann, "Oak"), add_school(ann, "Elm"))
    ann.send(Server.answers.decline(as_seen_by(ann, oak), "They're borrowing a set."))
    expect listed(ann, elm).timing.last_safe_day == date("2027-03-19")
    expect confirm_pages(ann, oak, 500) fails e and e.message.contains("Reopen it first")
    reopen_school(ann, oak)
    expect listed(ann, elm).timing.last_safe_day == date("2027-03-12")
  })
}

test "a confirmation needs a warning that named every school that it hurts" {
  play(() => {
    ann = coordinator("ann")
    (oak, _) = (add_school(ann, "Oak"), add_school(ann, "Elm"))
    seen = as_seen_by(ann, oak)
    too_few: List<List<Text>> = [[], ["Oak"], ["Elm", "Yew"]]
    for names in too_few {
      expect ann.send(Server.answers.confirm(seen, listings(names), 5000, "")) fails e
        and e.message.contains("there's a new warning")
    }

    ann.send(Server.answers.confirm(seen, listings(["Elm", "Oak", "Yew"]), 5000, ""))
    expect listed(ann, oak).answer == :confirmed(Order { pages: 5000 })
  })
}

test "a coordinator has no way to alter a confirmed page count" {
  play(() => {
    ann = coordinator("ann")
    oak = add_school(ann, "Oak")
    confirm_pages(ann, oak, 620)
    seen = as_seen_by(ann, oak)
    refusal = "Only the production manager can change an order that's been confirmed."
    expect change_order(ann, oak, Order { pages: 1 }) fails e and e.message == refusal
    expect ann.send(Server.answers.decline(seen, "")) fails e and e.message == refusal
    expect ann.send(Server.answers.reopen(seen, [])) fails e and e.message == refusal
    expect ann.send(Server.schools.remove(seen)) fails e and e.kind is :forbidden
    expect confirm_pages(ann, oak, 1) fails e and e.message.contains("already confirmed")

    new_estimate = Edit.of(details_of("Oak"), details_of("Oak", pages: 1))
    expect ann.send(Server.schools.update(oak, [], new_estimate)) fails e
      and e.message.contains("no longer used")
    expect listed(ann, oak).answer == :confirmed(Order { pages: 620 })
  })
}

test "a coordinator can't replace a confirmed order by renaming it, or by moving it away" {
  play(() => {
    ann = coordinator("ann")
    oak = add_school(ann, "Oak")
    confirm_pages(ann, oak, 620)
    change = Edit.of(details_of("Oak"), each(details_of("Elm"), details_of("Oak", "2099-01-01")))
    expect ann.send(Server.schools.update(oak, [], change)) fails e and e.kind is :forbidden
    expect add_school(ann, "Oak") fails e and e.message.contains("already listed")
    moved = signed_in("manager").send(Server.schools.update(oak, [], change))
    _ = ann.send(Server.schools.update(oak, [], Edit.of(moved, school.Details {
      ..moved,
      phone: "555-0100",
    })))
  })
}

test "a production manager alters a confirmed count, until they're demoted" {
  play(() => {
    (bo, bo_id) = invited("bo", :manager)
    oak = add_school(bo, "Oak")
    confirm_pages(bo, oak, 620)
    change_order(bo, oak, Order { pages: 700, finished: 150 })
    expect listed(bo, oak).timing.work?.pages == 550
    _ = signed_in("manager").send(Server.people.set_role(bo_id, :coordinator))
    expect change_order(bo, oak, Order { pages: 800 }) fails e and e.kind is :forbidden
  })
}

test "of three people who confirm at once, one succeeds, and their count stands" {
  play(() => {
    team = ["ann", "bo", "cy"].map(name => coordinator(name))
    oak = add_school(team[0], "Oak")
    seen = as_seen_by(team[0], oak)
    simulate(only: [], () => {
      replies =
        tasks.map_index(3, i => team[i].post_call(Server.answers.confirm(seen, [], 600 + i, "")))
      expect replies.count(reply => reply.contains("already confirmed")) == 2
      winner = replies.find_where(reply => reply.status() == 200) else panic("nobody succeeded")
      expect listed(team[0], oak).answer == :confirmed(Order { pages: 600 + winner })
    })
  })
}

test "a manager whose screen is out of date can't undo a confirmation unseen" {
  play(() => {
    (manager, ann) = (signed_in("manager"), coordinator("ann"))
    oak = add_school(ann, "Oak")
    stale = as_seen_by(manager, oak)
    confirm_pages(ann, oak, 620)
    expect manager.send(Server.answers.decline(stale, "")) fails e and e.code == "changed_elsewhere"
    expect manager.send(Server.answers.reopen(stale, [])) fails e and e.code == "changed_elsewhere"
    expect manager.send(Server.schools.remove(stale)) fails e and e.code == "changed_elsewhere"

    manager.send(Server.schools.remove(as_seen_by(manager, oak)))
    expect ann.send(Server.schools.profile(oak)) fails e and e.kind is :not_found
  })
}

type News = call | confirmation | refusal | same_order | recount | progress | recount_and_progress

fn News.send(self, who: TestClient, id: Str, note: Note) {
  (seen, was) = (as_seen_by(who, id), Order { pages: 500 })
  now = match self {
    :call => return who.send(Server.answers.log_call(id, Call { outcome: :no_answer, note }))
    :confirmation => return who.send(Server.answers.confirm(seen, [], 500, note))
    :refusal => return who.send(Server.answers.decline(seen, note))
    :same_order => was
    :recount => Order { pages: 400 }
    :progress => Order { pages: 500, finished: 9 }
    :recount_and_progress => Order { pages: 400, finished: 9 }
  }

  _ = who.send(Server.answers.update_order(id, [], Edit.of(was, now), note))
}

test "whatever a school has answered, a note is in its history once, or its sender is refused" {
  play(() => {
    manager = signed_in("manager")
    answer: Answer = each(:waiting, :confirmed(Order { pages: 500 }), :declined)
    for news in News.all {
      id = add_school(manager, news.name, "2027-09-01")
      match answer {
        :waiting => {}
        :confirmed(order) => confirm_pages(manager, id, order.pages)
        :declined => decline_school(manager, id)
      }

      var is_refused = false
      news.send(manager, id, "A note.") catch _ { is_refused = true }
      saved = manager.send(Server.schools.profile(id)).history.count(it => it.note == "A note.")
      expect (news, saved) == (news, if is_refused { 0 } else { 1 })
    }
  })
}

test "a call is logged once, even if the server crashes or its disk fails" {
  play(() => {
    ann = coordinator("ann")
    oak = add_school(ann, "Oak")
    same_call = ann.with_header("idempotency-key", "first")
    logging = Server.answers.log_call(oak, Call { outcome: :no_answer })
    _ = simulate(() => same_call.post_call(logging))
    same_call.send(logging)
    expect ann.send(Server.schools.profile(oak)).history.map(it => it.event)
      == [:called(:no_answer, none), :added(500)]
  })
}

test "an undo puts back a day to call back that has passed since" {
  play(() => {
    manager = signed_in("manager")
    oak = add_school(manager, "Oak")
    call = Call { outcome: :no_answer, call_back: date("2027-03-01") }
    manager.send(Server.answers.log_call(oak, call))
    move_clock(24h)
    before = listed(manager, oak)
    if each(true, false) { confirm_pages(manager, oak, 620) } else { decline_school(manager, oak) }
    undo_answer(manager, oak)
    expect listed(manager, oak) == before and before.call_back == date("2027-03-01")
  })
}

test "only a confirmation or a decline can be undone" {
  play(() => {
    manager = signed_in("manager")
    oak = add_school(manager, "Oak")
    reason = "isn't an answer that can be undone"
    expect_no_undo(manager, oak, newest_entry_id(manager, oak), reason)
    confirm_pages(manager, oak, 620)
    change_order(manager, oak, Order { pages: 600 })
    expect_no_undo(manager, oak, newest_entry_id(manager, oak), reason)
    decline_school(manager, oak)
    undo_answer(manager, oak)
    expect_no_undo(manager, oak, newest_entry_id(manager, oak), reason)
    reopen_school(manager, oak)
    expect_no_undo(manager, oak, newest_entry_id(manager, oak), reason)
  })
}

test "an undo is for the answer that was shown, and not for a later one that's just like it" {
  play(() => {
    ann = coordinator("ann")
    (oak, elm) = (add_school(ann, "Oak"), add_school(ann, "Elm"))
    decline_school(ann, oak)
    shown = newest_entry_id(ann, oak)
    undo_answer(ann, oak)
    expect_no_undo(ann, oak, shown, "has a newer entry")
    decline_school(ann, oak)
    decline_school(ann, elm)
    expect_no_undo(ann, oak, shown, "has a newer entry")
    expect_no_undo(ann, oak, newest_entry_id(ann, elm), "has a newer entry")
  })
}

test "a coordinator can't undo even their own confirmation" {
  play(() => {
    ann = coordinator("ann")
    oak = add_school(ann, "Oak")
    confirm_pages(ann, oak, 620)
    entry_id = newest_entry_id(ann, oak)
    expect_no_undo(ann, oak, entry_id, "Only the production manager can change an order")
    expect_no_undo(signed_in("manager"), oak, entry_id, "Only the person who recorded")
  })
}

test "a manager who has been demoted can undo their decline, unless it had finished pages" {
  play(() => {
    (bo, bo_id) = invited("bo", :manager)
    (oak, elm) = (add_school(bo, "Oak"), add_school(bo, "Elm"))
    for id in [oak, elm] { confirm_pages(bo, id, 620) }
    change_order(bo, oak, Order { pages: 620, finished: 1 })
    for id in [oak, elm] { decline_school(bo, id) }
    _ = signed_in("manager").send(Server.people.set_role(bo_id, :coordinator))
    expect_no_undo(bo, oak, newest_entry_id(bo, oak), "Only the production manager can put back")
    undo_answer(bo, elm)
    expect listed(bo, elm).answer == :confirmed(Order { pages: 620 })
  })
}

test "of two undos and a reopening at once, just one is saved" {
  play(() => {
    (manager, ann) = (signed_in("manager"), coordinator("ann"))
    oak = add_school(ann, "Oak")
    confirm_pages(ann, oak, 620)
    decline_school(manager, oak)
    (seen, entry_id) = (as_seen_by(ann, oak), newest_entry_id(ann, oak))
    simulate(only: [], () => {
      replies = tasks.map_index(3, i => if i == 0 {
        ann.post_call(Server.answers.reopen(seen, []))
      } else {
        manager.post_call(Server.answers.undo(oak, entry_id, []))
      })

      expect replies.count(reply => reply.status() < 300) == 1
      expected: Answer = if replies[0].status() < 300 {
        :waiting
      } else {
        :confirmed(Order { pages: 620 })
      }

      profile = ann.send(Server.schools.profile(oak))
      expect (profile.school.answer, profile.history.size) == (expected, 4)
    })
  })
}

test "an undo is saved once, even if the server crashes or its disk fails" {
  play(() => {
    ann = coordinator("ann")
    oak = add_school(ann, "Oak")
    decline_school(ann, oak)
    same_call = ann.with_header("idempotency-key", "first")
    undoing = Server.answers.undo(oak, newest_entry_id(ann, oak), [])
    _ = simulate(() => same_call.post_call(undoing))
    same_call.send(undoing)
    expect ann.send(Server.schools.profile(oak)).history.map(it => it.event)
      == [:undone(:declined, :waiting), :declined, :added(500)]
  })
}

test "an answer can be undone until it's 15 minutes old, and no later" {
  play(() => {
    ann = coordinator("ann")
    oak = add_school(ann, "Oak")
    decline_school(ann, oak)
    entry = ann.send(Server.schools.profile(oak)).history[0]
    move_clock(entry.at + 15m - 1s - Clock.now())
    expect ann.send(Server.schools.profile(oak)).can_undo
    move_clock(each(2s, 24h))
    expect_no_undo(ann, oak, entry.id, "too late")
  })
}
