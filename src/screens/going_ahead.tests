// Which press saves a change that may need a warning, even if a colleague gets in first. A test of
// what the warning says goes in being_warned.tests. Most scenes start as january.tests says.
import test_tabs { BrowserTab, css }
import server/scenarios { wait }
import ../account { signed_in }
import ../answers { confirm_pages, decline_school, reopen_school }
import ../main { play }
import ../people { coordinator }
import ../school { Order }
import ../schools { add_school, change_details, details_of, listed }
import ./confirming { Meanwhile }
import ./january { January, add_ash, start_january }
import ./tabs {
  expect_no_warning, expect_warning, fill_in_school, press_behind_a_colleague, screen_of,
  warning_in,
}

with scenarios, test_tabs

const stopped = "That wasn't saved, because it would make a school late."

// Whether all of the warning is in the part of the dialog that it's scrolled to.
fn is_warning_in_view(tab: BrowserTab) -> Bool {
  (frame, warning) = (tab.bounding_box(css("dialog")), tab.bounding_box(css("dialog .alert")))
  frame.y <= warning.y and warning.y + warning.height <= frame.y + frame.height
}

fn January.mistype_elms_count(self, pause: Duration) -> BrowserTab {
  tab = @ann.open_tab("/")
  tab.click("Confirm Elm")
  tab.type("Confirmed page count", "5000")
  for _ in 0..3 {
    tab.press("enter")
    wait(pause)
  }

  expect listed(@ann, @elm).answer == :waiting
  expect @history_size(@elm) == 1
  expect tab.value("Confirmed page count") == "5000" and tab.is_focused("Confirmed page count")
  expect warning_in(tab) == [
    "That many pages would leave too little time for Elm and Oak.",
    "Elm would be ready on Tue, Mar 30, 58 days late.",
  ]

  tab
}

test "Enter doesn't confirm a mistyped count at any speed, and confirms the right one at once" {
  play(() => {
    january = start_january()
    tab = january.mistype_elms_count(each(0s, 150ms, 1s, 1m))
    tab.press("backspace")
    tab.press("enter")
    expect listed(january.ann, january.elm).answer == :confirmed(Order { pages: 500 })
  })
}

test "Escape forgets a count that was stopped, and its warning" {
  play(() => {
    january = start_january()
    tab = january.ann.open_tab("/")
    tab.click("Confirm Elm")
    tab.type("Confirmed page count", "5000")
    tab.press("enter")
    expect tab.is_visible(stopped)
    tab.press("escape")
    expect tab.count(css("dialog")) == 0

    tab.click("Confirm Elm")
    expect tab.value("Confirmed page count") == "500" and not tab.is_visible(stopped)
    expect_no_warning(tab)
    expect january.history_size(january.elm) == 1
  })
}

test "someone goes ahead with a large count, by a click or by the keyboard alone" {
  play(() => {
    january = start_january()
    tab = january.mistype_elms_count(1s)
    if each(true, false) {
      tab.click("Go ahead anyway")
    } else {
      for _ in ["Notes", "Cancel", "Confirm order", "Go ahead anyway"] { tab.press("tab") }
      tab.press("enter")
    }

    expect listed(january.ann, january.elm).answer == :confirmed(Order { pages: 5000 })
  })
}

test "on a short screen, Save brings a colleague's warning into view and saves nothing" {
  play(() => {
    january = start_january()
    tab = january.ann.open_tab("/schools/{january.elm}")
    (width, height) = each((844, 340), (375, 420))
    tab.resize(width, height)
    tab.click("Edit details")
    tab.type("Likely page count", "800")
    tab.type("Books they're considering", "Algebra 1")
    add_ash()
    wait(5s)
    tab.click("Save")
    expect listed(january.ann, january.elm).details.likely_pages == 500
    expect tab.value("Likely page count") == "800"
    expect tab.value("Books they're considering") == "Algebra 1"
    expect warning_in(tab) == ["This change would leave too little time for Oak."]
    expect is_warning_in_view(tab)

    tab.click("Go ahead anyway")
    expect january.pages_behind(january.oak) == 300
    expect listed(january.ann, january.elm).details.books == "Algebra 1"
  })
}

// Each dialog that can make a school late, other than those that open only to give the warning.
table Change | button: Str {
  adding     | "Add school"
  editing    | "Save"
  confirming | "Confirm order"
  recounting | "Save order"
  reopening  | "Reopen it"
}

// Fills in a change that takes the last 300 pages of room, on a short screen.
fn Change.begin(self, january: January) -> BrowserTab {
  school_id = if self is :recounting { january.oak } else { january.elm }
  if self is :reopening {
    change_details(january.ann, school_id, details_of("Elm", "2027-02-01", 800))
    confirm_pages(january.ann, school_id, 500)
  }

  tab = signed_in("manager").open_tab(if self is :adding { "/" } else { "/schools/{school_id}" })
  tab.resize(844, 340)
  match self {
    :adding => {
      tab.click("Add a school")
      fill_in_school(tab, "Yew", "2027-02-01", "300")
    }
    :editing => {
      tab.click("Edit details")
      tab.type("Likely page count", "800")
    }
    :confirming => {
      tab.click("Confirm")
      tab.type("Confirmed page count", "800")
    }
    :recounting => {
      tab.click("Update order")
      tab.type("Confirmed page count", "1100")
    }
    :reopening => {
      tab.click("More")
      tab.click("Reopen")
      tab.focus("Reopen it")
    }
  }

  tab
}

type Press = enter | click

fn Press.send(self, tab: BrowserTab, change: Change) {
  if self is :enter { tab.press("enter") } else { tab.click(change.button) }
}

fn January.pages_expected(self) -> Int {
  @ann.send(Server.schools.overview()).schools.sum(it => it.timing.work?.pages else 0)
}

test "in every dialog, a change that hurts nobody takes one press" {
  set_time_limit(2m)
  play(() => {
    (january, change) = (start_january(), each(Change.all))
    tab = change.begin(january)
    expect not tab.is_visible("Go ahead anyway")
    each(Press.all).send(tab, change)
    expect january.pages_expected() == 1600 and tab.count(css("dialog")) == 0
  })
}

test "in every dialog, only going ahead makes a school late, and the warning is then in view" {
  set_time_limit(3m)
  play(() => {
    (january, change, press) = (start_january(), each(Change.all), each(Press.all))
    tab = change.begin(january)

    // Ash takes the room either before the first press, or while that's on its way.
    if each(false, true) {
      press_behind_a_colleague(tab, () => press.send(tab, change), add_ash)
    } else {
      add_ash()
      wait(5s)
    }

    for _ in 0..3 {
      press.send(tab, change)
      wait(1s)
      expect january.pages_expected() == 1600 and january.pages_behind(january.oak) == 0
      expect is_warning_in_view(tab)
    }

    tab.click("Go ahead anyway")
    expect january.pages_behind(january.oak) == 300 and tab.count(css("dialog")) == 0
  })
}

test "Enter that comes before the warning has is stopped only if the change needs one" {
  play(() => {
    (january, pages) = (start_january(), each(600, 6000))
    tab = january.ann.open_tab("/")
    tab.resize(844, 340)
    tab.click("Confirm Elm")
    tab.type("Confirmed page count", "{pages / 10}")
    tab.set_network(:late_request(2s))
    tab.press("0")
    tab.press("enter")
    wait(10s)
    if pages == 600 {
      expect listed(january.ann, january.elm).answer == :confirmed(Order { pages })
    } else {
      expect listed(january.ann, january.elm).answer == :waiting and is_warning_in_view(tab)
    }
  })
}

test "tabbing on from a count and typing a space doesn't go ahead" {
  play(() => {
    january = start_january()
    tab = january.mistype_elms_count(1s)
    for key in ["tab", "a", "space", "b"] { tab.press(key) }
    expect tab.value("Notes") == "a b" and listed(january.ann, january.elm).answer == :waiting
  })
}

test "a choice to go ahead doesn't cover a school that's named after it, or a later press" {
  play(() => {
    january = start_january()
    tab = january.mistype_elms_count(1s)
    press_behind_a_colleague(tab, () => tab.press_in("Go ahead anyway", "enter"), add_ash)
    tab.press("enter")
    wait(1s)
    tab.press_in("Confirmed page count", "enter")
    expect listed(january.ann, january.elm).answer == :waiting
    expect warning_in(tab)[0]
      == "That many pages would leave too little time for Elm, Ash, and Oak."
    wait(1s)
    tab.click("Go ahead anyway")
    expect listed(january.ann, january.elm).answer == :confirmed(Order { pages: 5000 })
  })
}

test "a warning that's taller than the screen is shown from its start" {
  play(() => {
    january = start_january()
    for i in 1..=12 {
      confirm_pages(january.ann, add_school(january.ann, "Yew {i}", "2027-02-08", 10), 10)
    }

    tab = january.ann.open_tab("/")
    tab.resize(844, 340)
    tab.click("Confirm Elm")
    tab.type("Confirmed page count", "5000")
    if each(true, false) { tab.press("enter") } else { tab.click("Confirm order") }
    wait(1s)
    (frame, warning) = (tab.bounding_box(css("dialog")), tab.bounding_box(css("dialog .alert")))
    expect warning.height > frame.height and frame.y <= warning.y < frame.y + 20.0
  })
}

test "an estimate that has become too large isn't saved until the new warning has been shown" {
  play(() => {
    january = start_january()
    tab = january.edit_elm()
    tab.type("Likely page count", "800")
    expect_no_warning(tab)
    press_behind_a_colleague(tab, () => tab.click("Save"), add_ash)
    expect listed(january.ann, january.elm).details.likely_pages == 500
    expect january.history_size(january.elm) == 1
    expect tab.value("Likely page count") == "800"
    expect_warning(tab, "Oak")
    tab.click("Go ahead anyway")
    expect january.pages_behind(january.oak) == 300
  })
}

test "a new school that no longer fits isn't saved until the new warning has been shown" {
  play(() => {
    january = start_january()
    tab = january.ann.open_tab("/schools")
    tab.click("Add a school")
    fill_in_school(tab, "Yew", "2027-02-01", "300")
    press_behind_a_colleague(tab, () => tab.click("Add school"), add_ash)
    expect january.pages_behind(january.oak) == 0 and tab.value("School name") == "Yew"
    expect_warning(tab, "Oak")
    tab.click("Go ahead anyway")
    expect january.pages_behind(january.oak) == 300
  })
}

test "a count that makes a school late isn't saved before its warning has been shown" {
  play(() => {
    ann = coordinator("ann")
    oak = add_school(ann, "Oak")
    tab = ann.open_tab("/")
    tab.click("Confirm Oak")
    tab.type("Confirmed page count", "1800")
    press_behind_a_colleague(
      tab,
      () => tab.click("Confirm order"),
      () => { _ = add_school(ann, "Elm") },
    )

    expect listed(ann, oak).answer == :waiting
    expect tab.is_visible("That many pages would leave too little time for Elm.")
    tab.click("Go ahead anyway")
    expect listed(ann, oak).answer == :confirmed(Order { pages: 1800 })
  })
}

// 2,000 pages just fill the days until Oak's class starts.
test "whatever happens before the save arrives, late pages are saved only once they're shown" {
  play(() => {
    (ann, meanwhile) = (coordinator("ann"), each(Meanwhile.all))
    oak = add_school(ann, "Oak")
    tab = ann.open_tab("/")
    tab.click("Confirm Oak")
    tab.type("Confirmed page count", "2000")
    warning = "That many pages would leave too little time for Oak."
    expect not tab.is_visible(warning)
    press_behind_a_colleague(tab, () => tab.click("Confirm order"), () => meanwhile.happen(oak))

    is_late = meanwhile is not :nothing | :lower_estimate
    if is_late {
      expect listed(ann, oak).answer == :waiting and tab.is_visible(warning)
      tab.click("Go ahead anyway")
    }

    expect listed(ann, oak).answer == :confirmed(Order { pages: 2000 })
    expect (listed(ann, oak).timing.standing is :behind) == is_late
  })
}

// Returns Elm's screen, once it has declined.
fn January.decline_elm(self, likely_pages: Int) -> BrowserTab {
  change_details(@ann, @elm, details_of("Elm", "2027-02-01", likely_pages))
  tab = @ann.open_tab("/schools/{@elm}")
  tab.click("Decline")
  expect_no_warning(tab)
  tab.click("Mark as declined")
  tab
}

test "a reopening that hurts nobody takes one press" {
  play(() => {
    january = start_january()
    tab = january.decline_elm(800)
    tab.click("Reopen")
    expect listed(january.ann, january.elm).answer == :waiting and not tab.is_visible("Reopen it")
  })
}

test "a school stays declined until someone has seen whom reopening it hurts, and gone ahead" {
  play(() => {
    january = start_january()
    tab = january.decline_elm(1400)
    tab.click("Reopen")
    expect_warning(tab, "Oak")
    tab.click("Cancel")
    expect listed(january.ann, january.elm).answer == :declined
    expect january.history_size(january.elm) == 3

    tab.click("Reopen")
    tab.click("Reopen it")
    expect january.pages_behind(january.oak) == 600 and not tab.is_visible("Reopen it")
  })
}

test "a reopening that now hurts another school shows the new warning, and then goes ahead" {
  play(() => {
    january = start_january()
    tab = january.decline_elm(1400)
    tab.click("Reopen")
    expect_warning(tab, "Oak")
    press_behind_a_colleague(tab, () => tab.click("Reopen it"), add_ash)
    expect listed(january.ann, january.elm).answer == :declined
    expect_warning(tab, "Ash and Oak")
    expect tab.is_visible(stopped)
    tab.click("Reopen it")
    expect january.pages_behind(january.oak) == 800
  })
}

test "an undo that now hurts another school shows the new warning, and then goes ahead" {
  play(() => {
    (january, bob) = (start_january(), coordinator("bob"))
    decline_school(january.ann, january.elm)
    _ = add_school(bob, "Fir", "2027-02-01", 700)
    tab = screen_of(january.ann, january.elm)
    tab.click("Undo")
    expect_warning(tab, "Oak")
    press_behind_a_colleague(
      tab,
      () => tab.click("Undo it"),
      () => { _ = add_school(bob, "Ash", "2027-02-01", 400) },
    )

    expect listed(bob, january.elm).answer == :declined
    expect_warning(tab, "Ash and Oak")
    expect tab.is_visible(
      "That wasn't saved, because there's a new warning. Press again to go ahead."
    )
    tab.click("Undo it")
    expect listed(bob, january.elm).answer == :waiting and january.pages_behind(january.oak) == 800
  })
}

test "a dialog that opened to reopen a declined school says so if it has since confirmed" {
  play(() => {
    january = start_january()
    tab = january.decline_elm(1400)
    tab.click("Reopen")
    cleared = "Its confirmed count and finished pages will be cleared"
    expect not tab.has_text(css("dialog"), cleared)
    reopen_school(january.ann, january.elm)
    confirm_pages(january.ann, january.elm, 500)
    wait(5s)
    expect tab.has_text(css("dialog"), cleared) and not tab.is_visible("Go ahead anyway")
    expect_warning(tab, "Oak")
  })
}
