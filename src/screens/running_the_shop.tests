import test_tabs { css }
import server/scenarios { becomes_true }
import ../account { signed_in }
import ../answers { confirm_pages }
import ../calendar { date }
import ../main { play }
import ../schools { listed }
import ./office { open_office }

with scenarios, test_tabs

test "the manager tries a pace before saving it, and a coordinator can only read it" {
  play(() => {
    office = open_office()
    (tab, anns) = (office.manager.open_tab("/production"), office.ann.open_tab("/production"))
    expect tab.is_visible("At this pace, 1 last safe day is missed, and 150 pages don't fit.")
    tab.type("Pages per working day", "120")
    expect tab.is_visible("At this pace, no last safe day is missed, and every page fits.")
    expect listed(office.ann, office.ash).timing.standing is :missed

    tab.click("Sat")
    tab.type("Days for shipping", "2")
    tab.type("Time zone", "new york")
    tab.click("America/New_York")
    tab.click("Save pace")
    expected: List<Text> = ["120", "2", "Mon, Tue, Wed, Thu, Fri, Sat", "America/New_York"]
    expect becomes_true(5s, () => anns.texts(css(".facts dd")) == expected)
    expect anns.count(css("main button, main input, .alert")) == 0
  })
}

test "a pace of nothing, a week with no working day and an unknown zone are each explained" {
  play(() => {
    tab = signed_in("manager").open_tab("/production")
    tab.type("Time zone", "Atlantis")
    tab.click("Save pace")
    expect tab.is_visible("Choose a time zone from the list.")
    tab.type("Pages per working day", "0")
    for weekday in ["Mon", "Tue", "Wed", "Thu", "Fri"] { tab.click(weekday) }
    tab.click("Save pace")
    expect tab.is_visible("Enter from 1 to 100,000 pages a day.")
    expect tab.is_visible("Choose at least one working day.")
  })
}

test "recording finished pages gives a waiting school longer" {
  play(() => {
    office = open_office()
    tab = office.manager.open_tab("/production")
    expect tab.texts(css(".orders small")) == ["150 of 700 pages finished · Resume by Fri, Mar 19"]
    expect tab.attribute(css("progress"), "value") == "150"
    expect tab.attribute(css("progress"), "max") == "700"
    tab.click("Update Oak")
    tab.type("Finished so far", "200")
    tab.click("Save order")
    expect tab.texts(css(".orders small")) == ["200 of 700 pages finished · Resume by Mon, Mar 22"]
    expect listed(office.ann, office.elm).timing.last_safe_day == date("2027-03-05")
  })
}

test "an order that's behind comes first, and says so" {
  play(() => {
    office = open_office()
    confirm_pages(office.ann, office.ash, 600)
    confirm_pages(office.ann, office.pine, 200)
    tab = office.ann.open_tab("/production")
    expect tab.texts(css(".orders small")) == [
      "0 of 600 pages finished · Behind since Thu, Feb 25",
      "150 of 700 pages finished · Resume by Fri, Mar 19",
      "0 of 200 pages finished · Start by Thu, Apr 29",
    ]
    tab.click(css(".orders a", text: "Ash"))
    expect tab.is_visible("The work that's left was due to start on Thu, Feb 25.")
  })
}

test "the manager adds days off, in the right order, and removes them" {
  play(() => {
    office = open_office()
    tab = office.manager.open_tab("/production")
    tab.click("Add days off")
    tab.type("Reason", "Embosser service")
    tab.type("First day off", "2027-04-28")
    tab.type("Last day off", "2027-04-27")
    tab.click("Save days off")
    expect tab.has_text(css(".form-dialog"), "The last day has to be on or after the first")
    tab.type("Last day off", "2027-04-29")
    tab.click("Save days off")
    expect tab.texts(css(".closures small")) == ["Apr 28 to Apr 29 · Added by Production manager"]
    expect listed(office.ann, office.pine).timing.last_safe_day == date("2027-04-26")

    tab.click("Remove Embosser service")
    expect listed(office.ann, office.pine).timing.last_safe_day == date("2027-04-28")
  })
}

test "saving the assumed pace as it is takes the warning away" {
  play(() => {
    tab = signed_in("manager").open_tab("/")
    tab.click("set the pace")
    tab.click("Save pace")
    expect tab.count(css(".alert.warning")) == 0
      and tab.is_visible("Last set by Production manager.")
  })
}
