// A change that needs a warning is saved only by someone who chooses to go ahead. Each scene starts
// as january.tests says.
import test_tabs { BrowserTab, css }
import server/scenarios { wait }
import ../main { play }
import ../people { coordinator }
import ../school { Order }
import ../schools { add_school, listed }
import ./january { January, start_january }

with scenarios, test_tabs

fn warning_in(tab: BrowserTab) -> List<Text> { tab.texts(css("dialog .alert > p")) }

// Whether all of the warning is in the part of the dialog that it's scrolled to.
fn is_warning_in_view(tab: BrowserTab) -> Bool {
  (frame, warning) = (tab.bounding_box(css("dialog")), tab.bounding_box(css("dialog .alert")))
  frame.y <= warning.y and warning.y + warning.height <= frame.y + frame.height
}

fn January.mistype_elms_count(self, pause: Duration) -> BrowserTab {
  tab = @ann.open_tab("/")
  tab.click("Confirm Elm")
  tab.type("Confirmed page count", "5000")
  for _ in 0..3 {
    tab.press("enter")
    wait(pause)
  }

  expect listed(@ann, @elm).answer == :waiting
  expect @ann.send(Server.schools.profile(@elm)).history.size == 1
  expect tab.value("Confirmed page count") == "5000" and tab.is_focused("Confirmed page count")
  expect warning_in(tab) == [
    "That many pages would leave too little time for Elm and Oak.",
    "Elm would be ready on Tue, Mar 30, 58 days late.",
  ]

  tab
}

test "Enter doesn't confirm a mistyped count at any speed, and confirms the right one at once" {
  play(() => {
    january = start_january()
    tab = january.mistype_elms_count(each(0s, 150ms, 1s, 1m))
    wait(1s)
    tab.press("backspace")
    tab.press("enter")
    expect listed(january.ann, january.elm).answer == :confirmed(Order { pages: 500 })
  })
}

test "someone goes ahead with a large count, by a click or by the keyboard alone" {
  play(() => {
    january = start_january()
    tab = january.mistype_elms_count(1s)
    if each(true, false) {
      tab.click("Go ahead anyway")
    } else {
      for _ in ["Notes", "Cancel", "Confirm order", "Go ahead anyway"] { tab.press("tab") }
      tab.press("enter")
    }

    expect listed(january.ann, january.elm).answer == :confirmed(Order { pages: 5000 })
  })
}

test "on a short screen, Save brings a colleague's warning into view and saves nothing" {
  play(() => {
    january = start_january()
    tab = january.ann.open_tab("/schools/{january.elm}")
    (width, height) = each((844, 340), (375, 420))
    tab.resize(width, height)
    tab.click("Edit details")
    tab.type("Likely page count", "800")
    tab.type("Books they're considering", "Algebra 1")
    _ = add_school(coordinator("bob"), "Ash", "2027-02-01", 300)
    wait(5s)
    tab.click("Save")
    expect listed(january.ann, january.elm).details.likely_pages == 500
    expect tab.value("Likely page count") == "800"
    expect tab.value("Books they're considering") == "Algebra 1"
    expect warning_in(tab) == ["This change would leave too little time for Oak."]
    expect is_warning_in_view(tab)

    tab.click("Go ahead anyway")
    expect january.pages_behind(january.oak) == 300
    expect listed(january.ann, january.elm).details.books == "Algebra 1"
  })
}
