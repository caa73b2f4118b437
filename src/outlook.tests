// Takes the same steps on the server and on a plain list, and compares what each screen is sent
// with a schedule that's made a page at a time. This covers what the proofs leave out: that a fair
// request is accepted and saved, that ids sort as schools were added, and that the history is sent.
import server/scenarios { TestClient, kill, start }
import ./account { signed_in }
import ./answers { as_seen_by, change_order, confirm_pages, reopen_school }
import ./calendar { Weekday, date }
import ./history { Event }
import ./main { play }
import ./plan { Drawn, Small, place_pages, works_on }
import ./production { close_shop, set_up_shop }
import ./school { Order }
import ./schools { add_details, change_details }
import ./schedule
import ./warning

type Which = ash | elm | oak

// The shop is slow enough that some schools fit and some don't.
type Pace = Int where 1 <= it <= 4

type Step =
  | confirm(Which, pages: Small)
  | decline(Which)
  | reopen(Which)
  | update_order(Which, left: Small, finished: Small)
  | move(Which, days_away: Small)
  | set_up(Pace, shipping_days: Pace, day_of_rest: Weekday)
  | close(days_from_now: Small, more_days: Pace)
  | crash

type Steps = List<Step> where it.size <= 12

// The schools are in the order that they were added, and each history is oldest first.
data Model {
  schools: List<Drawn>,
  histories: List<List<Event>>,
  settings: Settings,
  days_off: List<time.DayNumber> = [],
}

const march_first = date("2027-03-01").day_number()

fn Model.details(self, which: Which) -> Details {
  Details { ..@schools[Int(which)].school().details, name: which.name }
}

fn Model.is_open(self, day: Int) -> Bool { works_on(day, @settings.weekdays, @days_off) }

// The day of each of a school's pages.
fn Model.days_of(self, which: Which) -> List<Int> {
  place_pages(@schools, @settings, day => @is_open(day))
    .filter(((i, _)) => i == Int(which))
    .map(((_, day)) => day)
}

fn Model.pages_behind(self, which: Which) -> Int { @days_of(which).count(day => day < march_first) }

fn Model.last_safe_day(self, which: Which) -> Int? {
  if @schools[Int(which)].kind is not :waiting { return none }
  var day = (try @days_of(which).min()) - 1
  while not @is_open(day) { day -= 1 }
  day
}

fn Model.has_missed(self, which: Which) -> Bool {
  @last_safe_day(which) is some(day) and day < march_first
}

fn Model.take_step(edit self, manager: TestClient, ids: [Text], step: Step) {
  match step {
    :confirm(which, pages) => if @schools[Int(which)].kind is :waiting {
      shown = manager.send(Server.warning.for_answer(ids[Int(which)], :confirmed(Order { pages })))
      earlier = copy self
      confirm_pages(manager, ids[Int(which)], pages)
      @answer(which, :confirmed(pages, 0), [:confirmed(pages)])
      hurt = Which.all.filter(it => {
        (@has_missed(it) and not earlier.has_missed(it))
          or @pages_behind(it) > earlier.pages_behind(it)
      })

      expect shown.map(it => it.name).sorted() == hurt.map(it => Text(it.name))
    }
    :decline(which) => {
      manager.send(Server.answers.decline(as_seen_by(manager, ids[Int(which)]), ""))
      @answer(which, :declined, [:declined])
    }
    :reopen(which) => {
      reopen_school(manager, ids[Int(which)])
      @answer(which, :waiting, [:reopened])
    }
    :update_order(which, left, finished) => {
      :confirmed(was_left, was_finished) = @schools[Int(which)].kind else return
      (was, pages) = (was_left + was_finished, left + finished)
      change_order(manager, ids[Int(which)], Order { pages, finished })
      var events = List<Event>()
      if pages != was { events.push(:recounted(was, pages)) }
      if finished != was_finished { events.push(:progressed(finished, pages)) }
      @answer(which, :confirmed(left, finished), events)
    }
    :move(which, days_away) => {
      was = @details(which)
      @schools[Int(which)].days_away = days_away
      now = @details(which)
      change_details(manager, ids[Int(which)], now)
      if now != was {
        @histories[Int(which)].push(:first_day_changed(was.first_day, now.first_day))
      }
    }
    :set_up(pages_per_day, shipping_days, day_of_rest) => {
      weekdays = Weekday.all.filter(it => it != day_of_rest)
      @settings = Settings { pages_per_day, shipping_days, weekdays }
      set_up_shop(manager, @settings)
    }
    :close(days_from_now, more_days) => {
      (first, last) = (march_first + days_from_now, march_first + days_from_now + more_days)
      close_shop(manager, "{Date.from_day_number(first)}", "{Date.from_day_number(last)}")
      for day in first..=last { @days_off.push(day) }
    }
    :crash => {
      kill()
      start([])
    }
  }
}

fn Model.answer(edit self, which: Which, kind: plan.Kind, events: [Event]) {
  if @schools[Int(which)].kind == kind { return }
  @schools[Int(which)].kind = kind
  @histories[Int(which)].extend(events)
}

fn Model.expect_same_screens(self, manager: TestClient, ids: [Text]) {
  overview = manager.send(Server.schools.overview())
  march = manager.send(Server.schedule.month(none))
  expect overview.forecast.missed_count == Which.all.count(it => @has_missed(it))
  expect overview.forecast.pages_behind == Which.all.sum(it => @pages_behind(it))
  expect march.days.size == 31

  for i, which in Which.all {
    (profile, days) = (manager.send(Server.schools.profile(ids[i])), @days_of(which))
    sent = profile.school.timing
    expect overview.schools.has(profile.school)
    expect profile.school.answer == @schools[i].school().answer
    expect profile.history.map(it => it.event) == @histories[i].reversed()
    expect sent.last_safe_day.map(it => Int(it.day_number())) == @last_safe_day(which)
    expect (sent.standing is :missed) == @has_missed(which)
    for day in march.days {
      expect day.shares.filter(it => it.school_id == ids[i]).sum(it => it.pages)
        == days.count(it => it == day.date.day_number())
    }
  }
}

test "the server agrees with a plain list of schools" (
  drawn: [(Small, Small); 3],
  pace: Pace,
  steps: Steps,
) with scenarios {
  set_time_limit(2m)
  play(() => {
    manager = signed_in("manager")
    var model = Model {
      schools: drawn.map(((days_away, likely)) => Drawn { days_away, likely, kind: :waiting }),
      histories: drawn.map(((_, likely)) => [:added(likely)]),
      settings: Settings { pages_per_day: pace },
    }

    set_up_shop(manager, model.settings)
    ids = Which.all.map(which => add_details(manager, model.details(which)))
    model.expect_same_screens(manager, ids)
    for step in steps {
      model.take_step(manager, ids, step)
      model.expect_same_screens(manager, ids)
    }
  })
}
