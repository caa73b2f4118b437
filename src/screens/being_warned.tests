// Each scene starts as january.tests says.
import test_tabs { BrowserTab, css }
import server/scenarios { wait }
import ../account { signed_in }
import ../answers { as_seen_by, change_order, confirm_pages }
import ../main { play }
import ../school { Order }
import ../schools { add_school, change_details, details_of, listed }
import ./january { January, add_ash, start_january }
import ./tabs {
  expect_no_warning, expect_warning, fill_in_school, press_behind_a_colleague, too_many_for,
  warning_in,
}

with scenarios, test_tabs

fn January.edit_elm(self) -> BrowserTab {
  tab = @ann.open_tab("/schools/{@elm}")
  tab.click("Edit details")
  tab
}

test "a larger estimate is warned about from the first page that wouldn't fit, and can be canceled" {
  play(() => {
    january = start_january()
    tab = january.edit_elm()
    tab.type("Likely page count", "800")
    expect_no_warning(tab)
    for pages in ["801", "1400"] {
      tab.type("Likely page count", pages)
      expect_warning(tab, "Oak")
    }

    tab.click("Cancel")
    expect listed(january.ann, january.elm).details.likely_pages == 500
    expect january.history_size(january.elm) == 1
  })
}

test "someone goes ahead with a larger estimate, and lowers it with no warning" {
  play(() => {
    january = start_january()
    tab = january.edit_elm()
    tab.type("Likely page count", "1400")
    tab.click("Go ahead anyway")
    expect january.pages_behind(january.oak) == 600

    tab.click("Edit details")
    expect_no_warning(tab)
    tab.type("Likely page count", "1000")
    expect_no_warning(tab)
    tab.click("Save")
    expect january.pages_behind(january.oak) == 200
  })
}

test "a new phone number gets no warning, even for a school that's late" {
  play(() => {
    january = start_january()
    change_details(january.ann, january.elm, details_of("Elm", "2027-02-01", 2000))
    tab = january.edit_elm()
    tab.type("Phone", "555-0100")
    expect_no_warning(tab)
    tab.click("Save")
    expect listed(january.ann, january.elm).details.phone == "555-0100"
    expect (january.pages_behind(january.oak), january.pages_behind(january.elm)) == (800, 400)
  })
}

test "a new school is warned about if it would make another late, or be missed itself" {
  play(() => {
    ann = start_january().ann
    tab = ann.open_tab("/schools")
    tab.click("Add a school")
    fill_in_school(tab, "Ash", "2027-02-01", "300")
    expect_no_warning(tab)
    tab.type("Likely page count", "301")
    expect_warning(tab, "Oak")
    tab.click("Cancel")

    tab.click("Add a school")
    fill_in_school(tab, "Fir", "2027-01-11", "100")
    expect_warning(tab, "Fir")
    tab.click("Go ahead anyway")
    expect tab.texts(css("tbody tr > :nth-child(1)")) == ["Elm", "Fir", "Oak"]
    expect tab.texts(css("tbody tr > :nth-child(3)"))[1] == "Jan 7, 2027"
  })
}

test "an earlier first day is warned about, for the school that loses its place" {
  play(() => {
    january = start_january()
    tab = january.edit_elm()
    tab.type("First day of class", "2027-01-25")
    expect_warning(tab, "Elm")
    tab.click("Go ahead anyway")
    expect tab.is_visible("Missed its last safe day, Tue, Jan 5 (3 days ago).")
    expect january.pages_behind(january.elm) == 200
  })
}

test "an estimate that has become too large isn't saved until the new warning has been shown" {
  play(() => {
    january = start_january()
    tab = january.edit_elm()
    tab.type("Likely page count", "800")
    expect_no_warning(tab)
    press_behind_a_colleague(tab, () => tab.click("Save"), add_ash)
    expect listed(january.ann, january.elm).details.likely_pages == 500
    expect january.history_size(january.elm) == 1
    expect tab.value("Likely page count") == "800"
    expect_warning(tab, "Oak")
    tab.click("Go ahead anyway")
    expect january.pages_behind(january.oak) == 300
  })
}

test "a new school that no longer fits isn't saved until the new warning has been shown" {
  play(() => {
    january = start_january()
    tab = january.ann.open_tab("/schools")
    tab.click("Add a school")
    fill_in_school(tab, "Yew", "2027-02-01", "300")
    press_behind_a_colleague(tab, () => tab.click("Add school"), add_ash)
    expect january.pages_behind(january.oak) == 0 and tab.value("School name") == "Yew"
    expect_warning(tab, "Oak")
    tab.click("Go ahead anyway")
    expect january.pages_behind(january.oak) == 300
  })
}

fn January.update_oaks_order(self) -> BrowserTab {
  tab = signed_in("manager").open_tab(each("/production", "/schools/{@oak}"))
  tab.click(if tab.address() == "/production" { "Update Oak" } else { "Update order" })
  tab
}

test "the manager is warned about a larger confirmed count, and a coordinator is still refused" {
  play(() => {
    january = start_january()
    for pages in [1100, 1101] {
      expect change_order(january.ann, january.oak, Order { pages }) fails e
        and e.kind is :forbidden
    }

    tab = january.update_oaks_order()
    tab.type("Confirmed page count", "1100")
    expect_no_warning(tab)
    tab.type("Confirmed page count", "1101")
    expect_warning(tab, "Oak", days: ["Oak would be ready on Mon, Jan 25, 1 day late."])
    tab.click("Go ahead anyway")
    expect january.pages_behind(january.oak) == 1
  })
}

test "the manager is warned about fewer finished pages, even if that's only true at the save" {
  play(() => {
    january = start_january()
    change_order(signed_in("manager"), january.oak, Order { pages: 1200, finished: 400 })
    tab = january.update_oaks_order()
    tab.type("Finished so far", "99")
    expect_warning(tab, "Oak", days: ["Oak would be ready on Mon, Jan 25, 1 day late."])
    tab.type("Finished so far", "100")
    expect_no_warning(tab)
    press_behind_a_colleague(tab, () => tab.click("Save order"), add_ash)
    expect january.pages_behind(january.oak) == 0 and tab.value("Finished so far") == "100"
    expect_warning(tab, "Oak")
    tab.click("Go ahead anyway")
    expect january.pages_behind(january.oak) == 300
  })
}

// Returns Elm's screen, once it has declined.
fn January.decline_elm(self, likely_pages: Int) -> BrowserTab {
  change_details(@ann, @elm, details_of("Elm", "2027-02-01", likely_pages))
  tab = @ann.open_tab("/schools/{@elm}")
  tab.click("Decline")
  expect_no_warning(tab)
  tab.click("Mark as declined")
  tab
}

test "a reopening that hurts nobody takes one press" {
  play(() => {
    january = start_january()
    tab = january.decline_elm(800)
    tab.click("Reopen")
    expect listed(january.ann, january.elm).answer == :waiting and not tab.is_visible("Reopen it")
  })
}

test "a school stays declined until someone has seen whom reopening it hurts, and gone ahead" {
  play(() => {
    january = start_january()
    tab = january.decline_elm(1400)
    tab.click("Reopen")
    expect_warning(tab, "Oak")
    tab.click("Cancel")
    expect listed(january.ann, january.elm).answer == :declined
    expect january.history_size(january.elm) == 3

    tab.click("Reopen")
    tab.click("Reopen it")
    expect january.pages_behind(january.oak) == 600 and not tab.is_visible("Reopen it")
  })
}

test "a reopening that now hurts another school shows the new warning, and then goes ahead" {
  play(() => {
    january = start_january()
    tab = january.decline_elm(1400)
    tab.click("Reopen")
    expect_warning(tab, "Oak")
    press_behind_a_colleague(tab, () => tab.click("Reopen it"), add_ash)
    expect listed(january.ann, january.elm).answer == :declined
    expect_warning(tab, "Ash and Oak")
    tab.click("Reopen it")
    expect january.pages_behind(january.oak) == 800
  })
}

test "reopening a confirmed order is warned about, if its estimate is larger than its count" {
  play(() => {
    january = start_january()
    change_details(january.ann, january.elm, details_of("Elm", "2027-02-01", 1400))
    confirm_pages(january.ann, january.elm, 500)
    tab = signed_in("manager").open_tab("/schools/{january.elm}")
    tab.click("More")
    tab.click("Reopen")
    expect tab.has_text(css("dialog"), "Its confirmed count and finished pages will be cleared")
    expect_warning(tab, "Oak")
    tab.click("Go ahead anyway")
    expect january.pages_behind(january.oak) == 600
  })
}

fn January.confirming(self, name: Str) -> BrowserTab {
  tab = @ann.open_tab("/")
  tab.click("Confirm {name}")
  tab
}

test "confirming the likely count is warned about, if the school's own books would be late" {
  play(() => {
    january = start_january()
    change_details(january.ann, january.elm, details_of("Elm", "2027-02-01", 1400))
    tab = january.confirming("Elm")
    expect warning_in(tab)
      == [too_many_for("Elm"), "Elm would be ready on Mon, Feb 8, 8 days late."]
    tab.click("Go ahead anyway")
    tab.visit("/production")
    expect tab.texts(css(".ready-days"))
      == ["Ready on Tue, Jan 19.", "Ready on Mon, Feb 8, 8 days late."]
    expect tab.is_visible("1 order is late.")
  })
}

test "a confirmation's warning gives the new day of each order that it makes late" {
  play(() => {
    january = start_january()
    _ = add_school(january.ann, "Fir", "2027-01-18", 400)
    tab = january.confirming("Fir")
    tab.type("Confirmed page count", "300")
    expect tab.count(css("dialog .alert.warning")) == 0
    tab.type("Confirmed page count", "700")
    expect warning_in(tab) == [
      too_many_for("Oak and Fir"),
      "Oak would be ready on Thu, Jan 28, 4 days late.",
      "Fir would be ready on Mon, Jan 18, 1 day late.",
    ]

    for pages in ["301", "400"] {
      tab.type("Confirmed page count", pages)
      expect warning_in(tab)
        == [too_many_for("Oak"), "Oak would be ready on Mon, Jan 25, 1 day late."]
    }

    tab.click("Go ahead anyway")
    tab.visit("/schools/{january.oak}")
    expect tab.texts(css(".ready-days")) == ["The books will be ready on Mon, Jan 25, 1 day late."]
  })
}

test "a cautious day gets no warning, until a colleague's confirmation makes it the ready day" {
  play(() => {
    (january, colleague) = (start_january(), signed_in("manager"))
    change_details(january.ann, january.elm, details_of("Elm", "2027-02-01", 800))
    fir = add_school(january.ann, "Fir", "2027-01-18", 200)
    tab = january.confirming("Elm")
    tab.type("Confirmed page count", "800")
    expect_no_warning(tab)
    expect tab.texts(css("dialog .ready-days")) == [
      "If they confirm 800 pages now, the books would be ready on Fri, Jan 29. If all the other waiting schools confirm, the books would be ready on Tue, Feb 2, 2 days late.",
    ]

    press_behind_a_colleague(
      tab,
      () => tab.click("Confirm order"),
      () => {
        colleague.send(Server.answers.confirm(as_seen_by(colleague, fir), [], 200, ""))
      },
    )

    expect listed(colleague, january.elm).answer == :waiting
    expect tab.value("Confirmed page count") == "800"
    expect warning_in(tab)
      == [too_many_for("Elm"), "Elm would be ready on Tue, Feb 2, 2 days late."]
    tab.click("Go ahead anyway")
    expect listed(colleague, january.elm).answer == :confirmed(Order { pages: 800 })
  })
}

// Ash confirmed before Elm, so it goes first when it moves to Elm's day, and the warning knows
// that.
test "an order keeps its turn when its first day moves, and a warning gives a cautious day too" {
  play(() => {
    january = start_january()
    ash = add_school(january.ann, "Ash", "2027-03-01", 400)
    confirm_pages(january.ann, ash, 400)
    confirm_pages(january.ann, january.elm, 500)
    _ = add_school(january.ann, "Fir", "2027-01-18", 100)
    tab = signed_in("manager").open_tab("/schools/{ash}")
    tab.click("Edit details")
    tab.type("First day of class", "2027-02-01")
    expect_warning(tab, "Elm, Oak, and Fir", days: [
      "Elm would be ready on Mon, Feb 1, 1 day late. If all the other waiting schools confirm, the books would be ready on Tue, Feb 2, 2 days late.",
    ])
    tab.click("Go ahead anyway")
    expect tab.has_text(css(".delivery"), "The books will be ready on Mon, Jan 25.")
  })
}
