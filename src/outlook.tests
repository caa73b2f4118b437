// Takes the same steps on the server and on a plain list, and compares what each screen is sent
// with a schedule that's made a page at a time. This covers what the proofs leave out: that a fair
// request is accepted and saved, that ids sort as schools were added, that the history is sent, and
// that the warning which is asked for is the one that a save needs.
import calls { Edit }
import server/scenarios { TestClient, kill, start }
import ./account { signed_in }
import ./answers { as_seen_by, decline_school, expect_no_undo, newest_entry_id }
import ./calendar { Weekday, date }
import ./harm { Harm, Listing }
import ./history { Event }
import ./main { play }
import ./plan { Drawn, Small, place_pages, works_on }
import ./production { close_shop, set_up_shop }
import ./school { Order }
import ./schools { warning_for }
import ./schedule
import ./warning { named }
import ./work_plan { SlowPlan }

type Which = ash | elm | oak

// The shop is slow enough that some schools fit and some don't.
type Pace = Int where 1 <= it <= 4

type Step =
  | confirm(Which, pages: Small)
  | decline(Which)
  | reopen(Which)
  | undo(Which)
  | slip(Which, pages: Small)  // an answer that's undone at once
  | update_order(Which, left: Small, finished: Small)
  | revise(Which, days_away: Small, likely: Small)
  | set_up(Pace, shipping_days: Pace, day_of_rest: Weekday)
  | close(days_from_now: Small, more_days: Pace)
  | crash

type Steps = List<Step> where it.size <= 12

// The schools are in the order that they were added, and each history is oldest first. `confirmed`
// has the positions of those that have confirmed, in the order that they did, and `turns_taken`
// also has those whose orders have gone. `replaced` is what each school's last answer replaced.
data Model {
  schools: List<Drawn>,
  histories: List<List<Event>>,
  settings: Settings,
  confirmed: List<Int> = [],
  turns_taken: List<Int> = [],
  replaced: Map<Which, plan.Kind> = Map(),
  days_off: List<time.DayNumber> = [],
}

const march_first = date("2027-03-01").day_number()

fn Model.details(self, which: Which) -> Details {
  Details { ..@schools[Int(which)].school().details, name: which.name }
}

fn Model.is_open(self, day: Int) -> Bool { works_on(day, @settings.weekdays, @days_off) }

// The day of each of a school's pages.
fn Model.days_of(self, which: Which) -> List<Int> {
  place_pages(@schools, @settings, day => @is_open(day))
    .filter(((i, _)) => i == Int(which))
    .map(((_, day)) => day)
}

fn Model.pages_behind(self, which: Which) -> Int { @days_of(which).count(day => day < march_first) }

fn Model.last_safe_day(self, which: Which) -> Int? {
  if @schools[Int(which)].kind is not :waiting { return none }
  var day = (try @days_of(which).min()) - 1
  while not @is_open(day) { day -= 1 }
  day
}

fn Model.has_missed(self, which: Which) -> Bool {
  @last_safe_day(which) is some(day) and day < march_first
}

fn Model.forward(self) -> SlowPlan {
  SlowPlan {
    schools: @schools,
    confirmed: @confirmed,
    settings: @settings,
    days_off: @days_off,
    today: march_first,
  }
}

fn Model.days_late(self, which: Which) -> Int {
  if @forward().ready_day(Int(which)) is some(:late(_, days)) { days } else { 0 }
}

// Sends a change that has taken the model from `earlier` to what it is now. Its warning has to name
// just those that are hurt, with the new days of those that it delays, and the change has to be
// refused if any one of them is left out.
fn Model.send_warned(
  self,
  earlier: Model,
  shown: [Harm],
  send: fn(List<Listing>) fails calls.CallError,
) {
  delayed = Which.all.filter(it => @days_late(it) > earlier.days_late(it))
  hurt = Which.all.filter(it => {
    delayed.has(it)
      or (@has_missed(it) and not earlier.has_missed(it))
      or @pages_behind(it) > earlier.pages_behind(it)
  })

  by_name = shown.sorted_by(it => it.listing.name)
  expect by_name.map(it => it.listing.name) == hurt.map(it => Text(it.name))
  expect by_name.map(it => it.delivery)
    == hurt.map(it => if delayed.has(it) { @forward().delivery(Int(it)) } else { none })
  for left_out in shown {
    expect send(named(shown.filter(it => it != left_out))) fails e and e.code == "new_warning"
  }

  send(named(shown))
}

// Until a school is added, the model has it as declined, so that it takes no time.
fn Model.add(edit self, manager: TestClient, which: Which) -> Text {
  earlier = copy self
  @schools[Int(which)].kind = :waiting
  details = @details(which)
  var id = ""
  @send_warned(earlier, warning_for(manager, none, details), warned_of => {
    id = manager.send(Server.schools.add(warned_of, details))
  })

  id
}

fn Model.take_step(edit self, manager: TestClient, ids: [Text], step: Step) {
  earlier = copy self
  match step {
    :confirm(which, pages) => if @schools[Int(which)].kind is :waiting {
      id = ids[Int(which)]
      @answer(which, :confirmed(pages, 0), [:confirmed(pages)])
      expect manager.send(Server.answers.offer(id, pages)) == @forward().delivery(Int(which))
      shown = manager.send(Server.warning.for_answer(id, :confirmed(Order { pages })))
      @send_warned(earlier, shown, warned_of => {
        manager.send(Server.answers.confirm(as_seen_by(manager, id), warned_of, pages, ""))
      })
    }
    :decline(which) => {
      @answer(which, :declined, [:declined])
      @send_warned(earlier, [], _ => decline_school(manager, ids[Int(which)]))
    }
    :reopen(which) => {
      id = ids[Int(which)]
      @answer(which, :waiting, [:reopened])
      @send_warned(earlier, manager.send(Server.warning.for_answer(id, :waiting)), warned_of => {
        manager.send(Server.answers.reopen(as_seen_by(manager, id), warned_of))
      })
    }
    :undo(which) => {
      (i, id) = (Int(which), ids[Int(which)])
      entry_id = newest_entry_id(manager, id)
      if not @can_undo(which) {
        return expect_no_undo(manager, id, entry_id, "isn't an answer")
      }

      @schools[i].kind = @replaced.get(which) else panic("it has answered")
      @histories[i].push(:undone(earlier.schools[i].school().answer, @schools[i].school().answer))
      @confirmed = [0, 1, 2]
        .filter(it => @schools[it].kind is :confirmed(_, _))
        .sorted_by(
          it => @turns_taken.find_last_where(taken => taken == it) else panic("it confirmed")
        )
      @send_warned(earlier, manager.send(Server.warning.for_undo(id, entry_id)), warned_of => {
        manager.send(Server.answers.undo(id, entry_id, warned_of))
      })
    }
    :slip(which, pages) => {
      kind = @schools[Int(which)].kind
      if kind is :declined { return }
      before = manager.send(Server.schools.overview())
      @take_step(
        manager,
        ids,
        if kind is :waiting { :confirm(which, pages) } else { :decline(which) },
      )
      @take_step(manager, ids, :undo(which))
      expect manager.send(Server.schools.overview()) == before
    }
    :update_order(which, left, finished) => {
      :confirmed(was_left, was_finished) = @schools[Int(which)].kind else return
      (id, was, pages) = (ids[Int(which)], was_left + was_finished, left + finished)
      var events = List<Event>()
      if pages != was { events.push(:recounted(was, pages)) }
      if finished != was_finished { events.push(:progressed(finished, pages)) }
      change = Edit.of(Order { pages: was, finished: was_finished }, Order { pages, finished })
      @answer(which, :confirmed(left, finished), events)
      shown = manager.send(Server.warning.for_answer(id, :confirmed(Order { pages, finished })))
      @send_warned(earlier, shown, warned_of => {
        _ = manager.send(Server.answers.update_order(id, warned_of, change, ""))
      })
    }
    :revise(which, days_away, likely) => {
      i = Int(which)
      @schools[i].days_away = days_away
      if @schools[i].kind is not :confirmed(_, _) { @schools[i].likely = likely }
      (was, now) = (earlier.details(which), @details(which))
      if now.first_day != was.first_day {
        @histories[i].push(:first_day_changed(was.first_day, now.first_day))
      }

      if now.likely_pages != was.likely_pages {
        @histories[i].push(:estimate_changed(was.likely_pages, now.likely_pages))
      }

      @send_warned(earlier, warning_for(manager, ids[i], now), warned_of => {
        _ = manager.send(Server.schools.update(ids[i], warned_of, Edit.of(was, now)))
      })
    }
    :set_up(pages_per_day, shipping_days, day_of_rest) => {
      weekdays = Weekday.all.filter(it => it != day_of_rest)
      @settings = Settings { pages_per_day, shipping_days, weekdays }
      set_up_shop(manager, @settings)
    }
    :close(days_from_now, more_days) => {
      (first, last) = (march_first + days_from_now, march_first + days_from_now + more_days)
      close_shop(manager, "{Date.from_day_number(first)}", "{Date.from_day_number(last)}")
      for day in first..=last { @days_off.push(day) }
    }
    :crash => {
      kill()
      start([])
    }
  }
}

fn Model.answer(edit self, which: Which, kind: plan.Kind, events: [Event]) {
  if @schools[Int(which)].kind == kind { return }
  if kind is not :confirmed(_, _) {
    @confirmed.retain(i => i != Int(which))
  } else if not @confirmed.has(Int(which)) {
    @confirmed.push(Int(which))
    @turns_taken.push(Int(which))
  }

  @replaced[which] = @schools[Int(which)].kind
  @schools[Int(which)].kind = kind
  @histories[Int(which)].extend(events)
}

// One person takes every step, and they take far less than 15 minutes.
fn Model.can_undo(self, which: Which) -> Bool {
  @histories[Int(which)].last() is some(:confirmed(_) | :declined)
}

fn Model.expect_same_screens(self, manager: TestClient, ids: [Text]) {
  overview = manager.send(Server.schools.overview())
  march = manager.send(Server.schedule.month(none))
  expect overview.forecast.missed_count == Which.all.count(it => @has_missed(it))
  expect overview.forecast.pages_behind == Which.all.sum(it => @pages_behind(it))
  expect overview.forecast.late_count == Which.all.count(it => @days_late(it) > 0)
  expect march.days.size == 31
  @expect_same_work_ahead(manager, ids)

  for i, which in Which.all {
    (profile, days) = (manager.send(Server.schools.profile(ids[i])), @days_of(which))
    sent = profile.school.timing
    expect overview.schools.has(profile.school)
    expect profile.school.answer == @schools[i].school().answer
    expect profile.history.map(it => it.event) == @histories[i].reversed()
    expect profile.can_undo == @can_undo(which)
    expect sent.last_safe_day.map(it => Int(it.day_number())) == @last_safe_day(which)
    expect profile.school.delivery == @forward().delivery(i)
    expect (sent.standing is :missed) == @has_missed(which)
    for day in march.days {
      expect day.shares.filter(it => it.school_id == ids[i]).sum(it => it.pages)
        == days.count(it => it == day.date.day_number())
    }
  }
}

fn Model.expect_same_work_ahead(self, manager: TestClient, ids: [Text]) {
  (ahead, placed) = (manager.send(Server.schedule.work_ahead()), @forward().pages())
  in_order =
    @confirmed.sorted_by(i => placed.find_where(it => it.0 == i) else panic("it has pages"))
  expect ahead.order_ids == in_order.map(i => ids[i])

  var day = march_first
  for sent in ahead.days {
    while not @is_open(day) { day += 1 }
    shares = in_order.map(i => (ids[i], placed.count(it => it.0 == i and it.1 == day)))
    expect sent.date.day_number() == day
    expect sent.shares.map(it => (it.school_id, it.pages)) == shares.filter(it => it.1 > 0)
    day += 1
  }
}

test "the server agrees with a plain list of schools" (
  drawn: [(Small, Small); 3],
  pace: Pace,
  steps: Steps,
) with scenarios {
  set_time_limit(2m)
  compare_with_model(drawn, pace, steps)
}

// Generated steps seldom do this to schools that start together.
test "declined orders get their turns back, whichever is undone first" with scenarios {
  (first, second): (Which, Which) = each((:oak, :elm), (:elm, :oak))
  compare_with_model([(9, 3); 3], 1, [
    :confirm(:oak, 2),
    :confirm(:elm, 3),
    :decline(:elm),
    :decline(:oak),
    :confirm(:ash, 4),
    :undo(first),
    :undo(second),
  ])
}

fn compare_with_model(drawn: [(Small, Small); 3], pace: Pace, steps: Steps) {
  play(() => {
    manager = signed_in("manager")
    var model = Model {
      schools: drawn.map(((days_away, likely)) => Drawn { days_away, likely, kind: :declined }),
      histories: drawn.map(((_, likely)) => [:added(likely)]),
      settings: Settings { pages_per_day: pace },
    }

    set_up_shop(manager, model.settings)
    ids = Which.all.map(which => model.add(manager, which))
    model.expect_same_screens(manager, ids)
    for step in steps {
      model.take_step(manager, ids, step)
      model.expect_same_screens(manager, ids)
    }
  })
}
