import test_tabs { css }
import server/scenarios { becomes_true, wait }
import ../answers { confirm_pages, decline_school }
import ../main { play }
import ../school { Order }
import ../schools { listed }
import ./office { open_office }
import ./tabs { history_in, press_behind_a_colleague }

with scenarios, test_tabs

test "a coordinator logs a call, and is warned if they'd call back too late" {
  play(() => {
    office = open_office()
    tab = office.ann.open_tab("/schools/{office.elm}")
    tab.click("Log call")
    tab.click("Still deciding")
    tab.type("Notes", "The board meets on Wednesday.")
    tab.type("Call back on", "2027-03-05")
    expect tab.is_visible("That's after their last safe day, Thu, Mar 4.")
    tab.type("Call back on", "2027-03-04")
    expect tab.count(css(".alert")) == 0
    tab.click("Save call")
    expect history_in(tab)[0] == "Still deciding. Call back on Mar 4, 2027"
    expect tab.is_visible("The board meets on Wednesday.")

    tab.click("Log call")
    expect tab.value("Notes") == ""
  })
}

test "once a coordinator has confirmed a count, only the manager is offered a way to change it" {
  play(() => {
    office = open_office()
    anns = office.ann.open_tab("/schools/{office.elm}")
    anns.click("Confirm")
    expect anns.value("Confirmed page count") == "1000"
    anns.type("Confirmed page count", "940")
    anns.click("Confirm order")
    expect history_in(anns)[0] == "Confirmed 940 pages"
    expect anns.count(css("main > header button")) == 0

    managers = office.manager.open_tab("/schools/{office.elm}")
    managers.click("Update order")
    managers.type("Confirmed page count", "900")
    managers.type("Finished so far", "901")
    managers.click("Save order")
    expect managers.is_visible("There can't be more finished pages than confirmed ones.")
    managers.type("Finished so far", "900")
    managers.click("Save order")
    expect becomes_true(5s, () => anns.is_visible("Every page is finished."))
    expect anns.is_visible("Confirmed count changed from 940 to 900 pages")
  })
}

test "a school that declined can be reopened by a coordinator, and a confirmed one by the manager" {
  play(() => {
    office = open_office()
    anns = office.ann.open_tab("/schools/{office.elm}")
    anns.click("Decline")
    anns.click("Mark as declined")
    expect history_in(anns)[0] == "Declined"
    anns.click("Reopen")
    expect anns.is_visible("This change would leave too little time for Ash.")
    anns.click("Reopen it")
    expect anns.is_visible("Has to answer by Thu, Mar 4 (in 3 days).")

    managers = office.manager.open_tab("/schools/{office.oak}")
    managers.click("More")
    managers.click("Reopen")
    managers.click("Reopen it")
    expect managers.is_visible("Has to answer by Mon, Mar 22 (in 21 days).")
  })
}

test "someone who confirms just after a colleague is told, and the first count stands" {
  play(() => {
    office = open_office()
    tab = office.ann.open_tab("/schools/{office.elm}")
    tab.click("Confirm")
    press_behind_a_colleague(
      tab,
      () => tab.click("Confirm order"),
      () => { confirm_pages(office.manager, office.elm, 800) },
    )

    expect tab.is_visible("This school has already confirmed 800 pages.")
    expect listed(office.ann, office.elm).answer == :confirmed(Order { pages: 800 })
  })
}

test "someone who records a refusal just after a colleague is told, and keeps what they typed" {
  play(() => {
    office = open_office()
    tab = office.ann.open_tab("/")
    tab.click("Decline Elm")
    tab.type("Their reason", "The pupil has moved to Pine.")
    decline_school(office.manager, office.elm)
    wait(5s)
    tab.click("Mark as declined")
    expect tab.has_text(css(".form-dialog"), "Please check it and try again.")
    tab.click("Mark as declined")
    expect tab.is_visible("This school has already declined, so your reason wasn't saved.")
    expect tab.value("Their reason") == "The pupil has moved to Pine."
  })
}

test "the manager removes a school, and someone who has it open is told" {
  play(() => {
    office = open_office()
    anns = office.ann.open_tab("/schools/{office.yew}")
    managers = office.manager.open_tab("/schools/{office.yew}")
    managers.click("More")
    managers.click("Remove school")
    managers.click("Remove it")
    expect managers.address() == "/schools" and not managers.is_visible("Yew")
    expect becomes_true(5s, () => anns.has_text(css("h1"), "It may have been removed."))
  })
}
