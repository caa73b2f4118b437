// Each scene starts as january.tests says.
import test_tabs { css }
import server/scenarios { kill, move_clock, start, wait }
import ../account { signed_in }
import ../answers { as_seen_by, change_order, confirm_pages, decline_school, reopen_school }
import ../main { play }
import ../production { set_up_shop }
import ../school { Details, Order }
import ../schools { add_school, change_details, details_of }
import ../shop { Settings }
import ./january { January, start_january }
import ./tabs { ready }

with scenarios, test_tabs

// What a school's screen says about its days, or "" if it gives none.
fn January.days_of(self, id: Str) -> Text {
  tab = @ann.open_tab("/schools/{id}")
  said = tab.texts(css(".ready-days")).join("")
  tab.close()
  said
}

fn offer(pages: Str, day: Str) -> Text {
  "If they confirm {pages} pages now, the books would be ready on {day}."
}

fn cautious(day: Str) -> Text {
  " If all the other waiting schools confirm, the books would be ready on {day}."
}

test "a school gets the day that it was offered, and finished pages bring it forward" {
  play(() => {
    (january, manager) = (start_january(), signed_in("manager"))
    January { ann, oak, elm } = copy january
    expect january.days_of(oak) == ready("Tue, Jan 19")
    expect january.days_of(elm) == offer("500", "Tue, Jan 26")
    ann.send(Server.answers.confirm(as_seen_by(ann, elm), [], 500, ""))
    expect january.days_of(elm) == ready("Tue, Jan 26")

    change_order(manager, oak, Order { pages: 800, finished: 150 })
    expect january.days_of(oak) == ready("Mon, Jan 18")
    expect january.days_of(elm) == ready("Mon, Jan 25")
    change_order(manager, oak, Order { pages: 800, finished: 800 })
    expect january.days_of(oak) == "" and january.days_of(elm) == ready("Thu, Jan 14")
  })
}

test "the days slip while no pages are recorded as finished" {
  play(() => {
    january = start_january()
    confirm_pages(january.ann, january.elm, 500)
    move_clock(24h)
    expect january.days_of(january.oak) == ready("Wed, Jan 20")
    move_clock(24h * 9)
    expect january.days_of(january.oak) == ready("Wed, Jan 27, 3 days late")
    expect january.days_of(january.elm) == ready("Wed, Feb 3, 3 days late")
  })
}

test "an order that's behind isn't said to be late while its ready day is on time" {
  play(() => {
    january = start_january()
    change_details(january.ann, january.elm, details_of("Elm", "2027-02-01", 1400))
    tab = january.ann.open_tab("/schools/{january.oak}")
    expect tab.is_visible("Behind")
      and tab.is_visible("600 pages should have been finished by now.")
    expect tab.is_visible(ready("Tue, Jan 19")) and not tab.screen().lower_ascii().contains("late")
    expect january.days_of(january.elm) == offer("1,400", "Mon, Feb 8, 8 days late")

    // Elm hasn't missed its day, but its row doesn't hide that.
    tab.visit("/")
    expect tab.texts(css(".group-late .ready-days")) == [offer("1,400", "Mon, Feb 8, 8 days late")]
    tab.visit("/schools")
    expect tab.texts(css("tbody .badge")) == ["Due soon", "Behind"]
  })
}

test "the card below the ready day says that its own days are worked backward" {
  play(() => {
    ann = start_january().ann
    ash = add_school(ann, "Ash", "2027-02-01", 950)
    confirm_pages(ann, ash, 950)
    tab = ann.open_tab("/schools/{ash}")
    tab.resize(each(1280, 390), 800)
    expect tab.is_visible(ready("Tue, Feb 2, 2 days late"))
    expect tab.is_visible("Jan 11 to Jan 22") and tab.is_visible(css(".steps-caption"))
    expect tab.texts(css(".steps strong"))[0] == "Jan 11 to Jan 22"
    expect tab.texts(css(".card .steps-caption")) == [
      "These days are worked backward from the first day of class, keeping room for every waiting school. The work plan sets the ready day.",
    ]
  })
}

test "a missed school is offered a day, and gives the others a cautious one until it declines" {
  play(() => {
    january = start_january()
    fir = add_school(january.ann, "Fir", "2027-01-18", 400)
    tab = january.ann.open_tab("/")
    expect tab.texts(css(".group-missed h3")) == ["Fir"]
    expect tab.texts(css(".ready-days")) == [offer("400", "Wed, Jan 13")]
    expect january.days_of(january.oak)
      == ready("Tue, Jan 19") + cautious("Mon, Jan 25, 1 day late")
    expect january.days_of(january.elm)
      == offer("500", "Tue, Jan 26") + cautious("Mon, Feb 1, 1 day late")

    decline_school(january.ann, fir)
    expect january.days_of(fir) == "" and january.days_of(january.oak) == ready("Tue, Jan 19")
    expect january.days_of(january.elm) == offer("500", "Tue, Jan 26")
  })
}

test "the confirmation dialog gives the days for the count that's typed" {
  play(() => {
    january = start_january()
    _ = add_school(january.ann, "Fir", "2027-01-18", 400)
    tab = january.ann.open_tab("/")
    tab.click("Confirm Fir")
    for (pages, day) in [
      ("300", "Tue, Jan 12"),
      ("301", "Wed, Jan 13"),
      ("400", "Wed, Jan 13"),
      ("700", "Mon, Jan 18, 1 day late"),
    ] {
      tab.type("Confirmed page count", pages)
      expect tab.texts(css("dialog [role=status] > .ready-days")) == [offer(pages, day)]
    }

    tab.type("Confirmed page count", "")
    expect tab.count(css("dialog .ready-days")) == 0
  })
}

test "a dialog offers nothing once a colleague has confirmed the school" {
  play(() => {
    january = start_january()
    tab = january.ann.open_tab("/")
    tab.click("Confirm Elm")
    expect tab.count(css("dialog .ready-days")) == 1
    confirm_pages(signed_in("manager"), january.elm, 400)
    wait(5s)
    expect tab.count(css("dialog .ready-days")) == 0
  })
}

test "on a tie the first to confirm goes first, until it's reopened" {
  play(() => {
    (january, manager) = (start_january(), signed_in("manager"))
    (ash, elm) = (add_school(january.ann, "Ash", "2027-02-01", 300), january.elm)
    expect january.days_of(ash) == offer("300", "Fri, Jan 22")
    expect january.days_of(elm) == offer("500", "Tue, Jan 26")
    confirm_pages(january.ann, ash, 300)
    confirm_pages(january.ann, elm, 500)
    expect [ash, elm].map(id => january.days_of(id)) == [ready("Fri, Jan 22"), ready("Fri, Jan 29")]

    change_order(manager, ash, Order { pages: 200 })
    change_details(manager, elm, Details { ..details_of("Elm", "2027-02-01"), phone: "555-0100" })
    expect [ash, elm].map(id => january.days_of(id)) == [ready("Thu, Jan 21"), ready("Thu, Jan 28")]
    kill()
    start([])
    expect [ash, elm].map(id => january.days_of(id)) == [ready("Thu, Jan 21"), ready("Thu, Jan 28")]

    reopen_school(manager, ash)
    confirm_pages(january.ann, ash, 300)
    expect [ash, elm].map(id => january.days_of(id)) == [ready("Fri, Jan 29"), ready("Tue, Jan 26")]
  })
}

test "a day past 2099 is given only as that" {
  play(() => {
    january = start_january()
    set_up_shop(signed_in("manager"), Settings { pages_per_day: 1 })
    fir = add_school(january.ann, "Fir", "2027-01-18", 100_000)
    expect january.days_of(january.oak)
      == ready("Thu, Jan 31, 2030, 1,103 days late")
        + " If all the other waiting schools confirm, the books would be ready after 2099, which is late."
    confirm_pages(january.ann, fir, 100_000)
    expect january.days_of(january.oak) == "The books will be ready after 2099, which is late."
  })
}
