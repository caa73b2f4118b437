import server/scenarios { TestClient, kill, start, wait }
import ./account { signed_in }
import ./answers { Call }
import ./calendar { date }
import ./main { play }
import ./people { coordinator }
import ./schools { add_school, listed }

with scenarios

pub fn set_up_shop(who: TestClient, chosen: Settings) {
  change = Edit.of(who.send(Server.production.settings()), chosen)
  _ = who.send(Server.production.save_settings(change))
}

pub fn close_shop(who: TestClient, first: Str, last: Str) {
  who.send(Server.production.add_closure(Closure {
    first: date(first),
    last: date(last),
    reason: "Training",
  }))
}

test "the pace and the days off move every day, and last through a restart" {
  play(() => {
    manager = signed_in("manager")
    oak = add_school(manager, "Oak")
    set_up_shop(manager, Settings { pages_per_day: 250 })
    expect listed(manager, oak).timing.last_safe_day == date("2027-03-24")
    close_shop(manager, "2027-03-25", "2027-03-27")
    kill()
    start([])
    expect listed(manager, oak).timing.last_safe_day == date("2027-03-22")
  })
}

test "a coordinator can't set the pace or the days off" {
  play(() => {
    (ann, refusal) =
      (coordinator("ann"), "Only the production manager can set the pace or the days off.")
    close_shop(signed_in("manager"), "2027-03-25", "2027-03-25")
    id = ann.send(Server.production.closures())[0].id
    expect set_up_shop(ann, Settings { pages_per_day: 250 }) fails e and e.message == refusal
    expect close_shop(ann, "2027-03-26", "2027-03-26") fails e and e.message == refusal
    expect ann.send(Server.production.remove_closure(id)) fails e and e.message == refusal
  })
}

test "an unknown time zone, or a closure that's over, is refused" {
  play(() => {
    (manager, on_mars) = (signed_in("manager"), Settings { time_zone: "Mars/Olympus" })
    expect set_up_shop(manager, on_mars) fails e
      and e.message == "Choose a time zone from the list."
    expect manager.send(Server.production.preview(on_mars)) fails e and e.kind is :invalid
    expect close_shop(manager, "2027-02-01", "2027-02-28") fails e
      and e.message == "That day has already passed."
  })
}

test "a day is missed at midnight in the shop, and not in UTC" {
  play(() => {
    manager = signed_in("manager")
    set_up_shop(manager, Settings { time_zone: "America/Los_Angeles" })
    oak = add_school(manager, "Oak", "2027-03-08", 400)
    expect listed(manager, oak).timing.last_safe_day == date("2027-03-01")
    wait(22h + 30m)
    expect listed(manager, oak).timing.standing is :due_soon
    manager.send(Server.answers.log_call(oak, Call { outcome: :no_answer }))
    expect listed(manager, oak).last_call?.day == date("2027-03-01")
    wait(1h)
    expect listed(manager, oak).timing.standing is :missed
  })
}

test "closures are listed soonest first, until their last day is over" {
  play(() => {
    manager = signed_in("manager")
    close_shop(manager, "2027-03-09", "2027-03-09")
    close_shop(manager, "2027-02-22", "2027-03-01")
    expect manager.send(Server.production.closures()).map(it => it.closure.last.day) == [1, 9]
    wait(24h)
    expect manager.send(Server.production.closures()).map(it => it.closure.last.day) == [9]
  })
}
