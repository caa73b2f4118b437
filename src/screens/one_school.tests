import test_tabs { css }
import server/scenarios
import ../main { play }
import ./office { open_office }
import ./tabs { authors_in, history_in }

with scenarios, test_tabs

test "a school's screen works backward from its first day to its last safe one" {
  play(() => {
    tab = open_office().ann.open_tab("/schools")
    tab.click("Elm")
    expect tab.is_visible("Has to answer by Thu, Mar 4 (in 3 days).")
    expect tab.texts(css(".steps strong"))
      == ["Thu, Mar 4", "Mar 5 to Mar 19", "Sun, Mar 21", "Mon, Mar 22"]
    expect tab.texts(css(".steps small")) == [
      "It would be Mar 5, but for other schools' work",
      "1,000 pages at 100 a working day",
      "1 day before class",
      "in 21 days",
    ]
    expect tab.texts(css(".facts dd"))
      == ["Dana Cole", "555-0142", "ann", "Mon, Mar 22", "1,000 pages"]
  })
}

test "a missed, a confirmed and a declined school each say where they stand" {
  play(() => {
    office = open_office()
    tab = office.ann.open_tab("/schools/{office.ash}")
    expect tab.is_visible("Missed its last safe day, Wed, Feb 24 (5 days ago).")
    expect tab.has_text(css(".alert"), "150 pages should have been finished by now.")

    tab.visit("/schools/{office.oak}")
    expect tab.is_visible("The work that's left has to start by Fri, Mar 19.")
    expect tab.has_text(css("main hgroup"), "700 pages confirmed, 150 finished")
    expect tab.is_visible("550 pages at 100 a working day")
    expect history_in(tab)
      == ["150 of 700 pages finished", "Confirmed 700 pages", "Added, with about 400 pages"]
    expect authors_in(tab) == ["Production manager", "ann", "ann"]

    tab.visit("/schools/{office.yew}")
    expect tab.is_visible("Declined, so it takes none of the shop's time.")
    expect tab.count(css(".steps")) == 0 and tab.count(css(".steps-caption")) == 0
  })
}

test "new details move the last safe day, and go in the history" {
  play(() => {
    office = open_office()
    tab = office.ann.open_tab("/schools/{office.pine}")
    tab.click("Edit details")
    tab.type("Likely page count", "450")
    tab.type("First day of class", "2027-05-10")
    tab.click("Save")
    expect tab.is_visible("Has to answer by Fri, Apr 30 (in 60 days).")
    expect history_in(tab)[..2] == [
      "Estimate changed from 200 to 450 pages",
      "First day moved from May 3, 2027 to May 10, 2027",
    ]
  })
}

test "one person's edit doesn't overwrite another's unseen" {
  play(() => {
    office = open_office()
    (anns, managers) = (
      office.ann.open_tab("/schools/{office.elm}"),
      office.manager.open_tab("/schools/{office.elm}"),
    )
    anns.click("Edit details")
    managers.click("Edit details")
    anns.type("Likely page count", "900")
    managers.type("Likely page count", "800")
    anns.click("Save")
    managers.click("Save")
    expect managers.has_text(css(".form-dialog"), "This changed to “900” while you were editing")
    expect anns.texts(css(".facts dd"))[2..] == ["ann", "Mon, Mar 22", "900 pages"]
  })
}
