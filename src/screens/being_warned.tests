// Whether a change gets a warning, and what that says. A test of which press saves the change goes
// in going_ahead.tests. Most scenes start as january.tests says.
import calls { Edit }
import test_tabs { BrowserTab, css }
import server/scenarios
import ../account { signed_in }
import ../answers { as_seen_by, change_order, confirm_pages, decline_school, reopen_school }
import ../calendar { date }
import ../main { play }
import ../people { coordinator }
import ../school { Order }
import ../schools { add_school, change_details, details_of, listed }
import ./january { January, add_ash, start_january }
import ./office { open_office }
import ./tabs {
  expect_no_warning, expect_warning, fill_in_school, history_in, press_behind_a_colleague, ready,
  screen_of, too_many_for, warning_in,
}

with scenarios, test_tabs

test "a larger estimate is warned about from the first page that wouldn't fit, and can be canceled" {
  play(() => {
    january = start_january()
    tab = january.edit_elm()
    tab.type("Likely page count", "800")
    expect_no_warning(tab)
    for pages in ["801", "1400"] {
      tab.type("Likely page count", pages)
      expect_warning(tab, "Oak")
    }

    tab.click("Cancel")
    expect listed(january.ann, january.elm).details.likely_pages == 500
    expect january.history_size(january.elm) == 1
  })
}

test "someone goes ahead with a larger estimate, and lowers it with no warning" {
  play(() => {
    january = start_january()
    tab = january.edit_elm()
    tab.type("Likely page count", "1400")
    tab.click("Go ahead anyway")
    expect january.pages_behind(january.oak) == 600

    tab.click("Edit details")
    expect_no_warning(tab)
    tab.type("Likely page count", "1000")
    expect_no_warning(tab)
    tab.click("Save")
    expect january.pages_behind(january.oak) == 200
  })
}

test "a new phone number gets no warning, even for a school that's late" {
  play(() => {
    january = start_january()
    change_details(january.ann, january.elm, details_of("Elm", "2027-02-01", 2000))
    tab = january.edit_elm()
    tab.type("Phone", "555-0100")
    expect_no_warning(tab)
    tab.click("Save")
    expect listed(january.ann, january.elm).details.phone == "555-0100"
    expect (january.pages_behind(january.oak), january.pages_behind(january.elm)) == (800, 400)
  })
}

test "a new school is warned about if it would make another late, or be missed itself" {
  play(() => {
    ann = start_january().ann
    tab = ann.open_tab("/schools")
    tab.click("Add a school")
    fill_in_school(tab, "Ash", "2027-02-01", "300")
    expect_no_warning(tab)
    tab.type("Likely page count", "301")
    expect_warning(tab, "Oak")
    tab.click("Cancel")

    tab.click("Add a school")
    fill_in_school(tab, "Fir", "2027-01-11", "100")
    expect_warning(tab, "Fir")
    tab.click("Go ahead anyway")
    expect tab.texts(css("tbody tr > :nth-child(1)")) == ["Elm", "Fir", "Oak"]
    expect tab.texts(css("tbody tr > :nth-child(3)"))[1] == "Jan 7, 2027"
  })
}

test "an earlier first day is warned about, for the school that loses its place" {
  play(() => {
    january = start_january()
    tab = january.edit_elm()
    tab.type("First day of class", "2027-01-25")
    expect_warning(tab, "Elm")
    tab.click("Go ahead anyway")
    expect tab.is_visible("Missed its last safe day, Tue, Jan 5 (3 days ago).")
    expect january.pages_behind(january.elm) == 200
  })
}

fn January.update_oaks_order(self) -> BrowserTab {
  tab = signed_in("manager").open_tab(each("/production", "/schools/{@oak}"))
  tab.click(if tab.address() == "/production" { "Update Oak" } else { "Update order" })
  tab
}

test "the manager is warned about a larger confirmed count, and a coordinator is still refused" {
  play(() => {
    january = start_january()
    for pages in [1100, 1101] {
      expect change_order(january.ann, january.oak, Order { pages }) fails e
        and e.kind is :forbidden
    }

    tab = january.update_oaks_order()
    tab.type("Confirmed page count", "1100")
    expect_no_warning(tab)
    tab.type("Confirmed page count", "1101")
    expect_warning(tab, "Oak", days: ["Oak would be ready on Mon, Jan 25, 1 day late."])
    tab.click("Go ahead anyway")
    expect january.pages_behind(january.oak) == 1
  })
}

test "the manager is warned about fewer finished pages, even if that's only true at the save" {
  play(() => {
    january = start_january()
    change_order(signed_in("manager"), january.oak, Order { pages: 1200, finished: 400 })
    tab = january.update_oaks_order()
    tab.type("Finished so far", "99")
    expect_warning(tab, "Oak", days: ["Oak would be ready on Mon, Jan 25, 1 day late."])
    tab.type("Finished so far", "100")
    expect_no_warning(tab)
    press_behind_a_colleague(tab, () => tab.click("Save order"), add_ash)
    expect january.pages_behind(january.oak) == 0 and tab.value("Finished so far") == "100"
    expect_warning(tab, "Oak")
    tab.click("Go ahead anyway")
    expect january.pages_behind(january.oak) == 300
  })
}

test "reopening a confirmed order is warned about, if its estimate is larger than its count" {
  play(() => {
    january = start_january()
    change_details(january.ann, january.elm, details_of("Elm", "2027-02-01", 1400))
    confirm_pages(january.ann, january.elm, 500)
    tab = signed_in("manager").open_tab("/schools/{january.elm}")
    tab.click("More")
    tab.click("Reopen")
    expect tab.has_text(css("dialog"), "Its confirmed count and finished pages will be cleared")
    expect_warning(tab, "Oak")
    tab.click("Go ahead anyway")
    expect january.pages_behind(january.oak) == 600
  })
}

test "an undo that leaves an order too little time is warned about, and can be canceled" {
  play(() => {
    january = start_january()
    decline_school(january.ann, january.elm)
    fir = add_school(january.ann, "Fir", "2027-02-01", 700)
    expect listed(january.ann, fir).timing.last_safe_day == date("2027-01-20")
    tab = screen_of(january.ann, january.elm)
    tab.click("Undo")
    expect warning_in(tab) == ["This change would leave too little time for Oak."]
    tab.click("Cancel")
    expect listed(january.ann, january.elm).answer is :declined and history_in(tab).size == 2

    tab.click("Undo")
    tab.click("Undo it")
    expect tab.is_visible("Has to answer by Fri, Jan 22 (in 14 days).")
    expect tab.count(css("dialog")) == 0
    expect listed(january.ann, fir).timing.last_safe_day == date("2027-01-13")
    expect january.pages_behind(january.oak) == 400
  })
}

test "an undo that makes an order late gives its new ready day" {
  play(() => {
    (january, manager) = (start_january(), signed_in("manager"))
    decline_school(manager, january.oak)
    confirm_pages(january.ann, january.elm, 1000)
    expect listed(manager, january.elm).delivery?.ready == some(:on_time(date("2027-01-21")))
    tab = screen_of(manager, january.oak)
    tab.click("Undo")
    expect warning_in(tab) == [
      "This change would leave too little time for Elm and Oak.",
      "Elm would be ready on Tue, Feb 2, 2 days late.",
    ]
    tab.click("Undo it")
    expect tab.is_visible(ready("Tue, Jan 19"))
    expect manager.send(Server.schools.overview()).forecast.late_count == 1

    // Their own undo isn't taken for a colleague's change, which would stop the next press.
    tab.click("More")
    tab.click("Reopen")
    tab.click("Go ahead anyway")
    expect history_in(tab)[0] == "Put back on the call list"
  })
}

fn January.confirming(self, name: Str) -> BrowserTab {
  tab = @ann.open_tab("/")
  tab.click("Confirm {name}")
  tab
}

test "confirming the likely count is warned about, if the school's own books would be late" {
  play(() => {
    january = start_january()
    change_details(january.ann, january.elm, details_of("Elm", "2027-02-01", 1400))
    tab = january.confirming("Elm")
    expect warning_in(tab)
      == [too_many_for("Elm"), "Elm would be ready on Mon, Feb 8, 8 days late."]
    tab.click("Go ahead anyway")
    tab.visit("/production")
    expect tab.texts(css(".ready-days"))
      == ["Ready on Tue, Jan 19.", "Ready on Mon, Feb 8, 8 days late."]
    expect tab.is_visible("1 order is late.")
  })
}

test "a confirmation's warning gives the new day of each order that it makes late" {
  play(() => {
    january = start_january()
    _ = add_school(january.ann, "Fir", "2027-01-18", 400)
    tab = january.confirming("Fir")
    tab.type("Confirmed page count", "300")
    expect tab.count(css("dialog .alert.warning")) == 0
    tab.type("Confirmed page count", "700")
    expect warning_in(tab) == [
      too_many_for("Oak and Fir"),
      "Oak would be ready on Thu, Jan 28, 4 days late.",
      "Fir would be ready on Mon, Jan 18, 1 day late.",
    ]

    for pages in ["301", "400"] {
      tab.type("Confirmed page count", pages)
      expect warning_in(tab)
        == [too_many_for("Oak"), "Oak would be ready on Mon, Jan 25, 1 day late."]
    }

    tab.click("Go ahead anyway")
    tab.visit("/schools/{january.oak}")
    expect tab.texts(css(".ready-days")) == ["The books will be ready on Mon, Jan 25, 1 day late."]
  })
}

test "a cautious day gets no warning, until a colleague's confirmation makes it the ready day" {
  play(() => {
    (january, colleague) = (start_january(), signed_in("manager"))
    change_details(january.ann, january.elm, details_of("Elm", "2027-02-01", 800))
    fir = add_school(january.ann, "Fir", "2027-01-18", 200)
    tab = january.confirming("Elm")
    tab.type("Confirmed page count", "800")
    expect_no_warning(tab)
    expect tab.texts(css("dialog .ready-days")) == [
      "If they confirm 800 pages now, the books would be ready on Fri, Jan 29. If all the other waiting schools confirm, the books would be ready on Tue, Feb 2, 2 days late.",
    ]

    press_behind_a_colleague(
      tab,
      () => tab.click("Confirm order"),
      () => {
        colleague.send(Server.answers.confirm(as_seen_by(colleague, fir), [], 200, ""))
      },
    )

    expect listed(colleague, january.elm).answer == :waiting
    expect tab.value("Confirmed page count") == "800"
    expect warning_in(tab)
      == [too_many_for("Elm"), "Elm would be ready on Tue, Feb 2, 2 days late."]
    tab.click("Go ahead anyway")
    expect listed(colleague, january.elm).answer == :confirmed(Order { pages: 800 })
  })
}

// Ash confirmed before Elm, so it goes first when it moves to Elm's day, and the warning knows
// that.
test "an order keeps its turn when its first day moves, and a warning gives a cautious day too" {
  play(() => {
    january = start_january()
    ash = add_school(january.ann, "Ash", "2027-03-01", 400)
    confirm_pages(january.ann, ash, 400)
    confirm_pages(january.ann, january.elm, 500)
    _ = add_school(january.ann, "Fir", "2027-01-18", 100)
    tab = signed_in("manager").open_tab("/schools/{ash}")
    tab.click("Edit details")
    tab.type("First day of class", "2027-02-01")
    expect_warning(tab, "Elm, Oak, and Fir", days: [
      "Elm would be ready on Mon, Feb 1, 1 day late. If all the other waiting schools confirm, the books would be ready on Tue, Feb 2, 2 days late.",
    ])
    tab.click("Go ahead anyway")
    expect tab.has_text(css(".delivery"), "The books will be ready on Mon, Jan 25.")
  })
}

// With 350 pages for Yew, Elm's work fills Tuesday and its last safe day is today. Ash is behind
// already, so each extra page is one more of Ash's that doesn't fit.
test "a coordinator is told whom a larger order would make late" {
  play(() => {
    office = open_office()
    reopen_school(office.ann, office.yew)
    change = Edit.of(details_of("Yew", pages: 900), details_of("Yew", pages: 1))
    _ = office.ann.send(Server.schools.update(office.yew, [], change))
    tab = office.ann.open_tab("/schools/{office.yew}")
    tab.click("Confirm")
    tab.type("Confirmed page count", "1")
    expect tab.count(css(".form-dialog .alert")) == 0
    tab.type("Confirmed page count", "350")
    expect tab.is_visible("That many pages would leave too little time for Ash.")
    tab.type("Confirmed page count", "351")
    expect tab.is_visible("That many pages would leave too little time for Elm and Ash.")
    tab.type("Confirmed page count", "1451")
    expect tab.is_visible("That many pages would leave too little time for Yew, Elm, and Ash.")
  })
}

test "a count gets its warning in any digits that the form accepts" {
  play(() => {
    ann = coordinator("ann")
    _ = add_school(ann, "Oak")
    tab = ann.open_tab("/")
    tab.click("Confirm Oak")
    for typed in ["5,000", "5000\u{a0}", "５０００", "٥٠٠٠"] {
      tab.type("Confirmed page count", typed)
      expect tab.is_visible("That many pages would leave too little time for Oak.")
    }
  })
}

test "a warning that names a school twice gives each first day" {
  play(() => {
    ann = coordinator("ann")
    (_, later) = (add_school(ann, "Oak", "2027-03-15"), add_school(ann, "Oak", "2027-03-29"))
    tab = ann.open_tab("/schools/{later}")
    tab.click("Confirm")
    tab.type("Confirmed page count", "2001")
    expect tab.is_visible(
      "That many pages would leave too little time for Oak (Mar 29, 2027) and Oak (Mar 15, 2027)."
    )
  })
}
