import test_tabs { css }
import server/scenarios { wait }
import ../main { play }
import ../people { coordinator }
import ./office { open_office }
import ./tabs { fill_in_school }

with scenarios, test_tabs

test "the table has each school's status, days and pages" {
  play(() => {
    tab = open_office().ann.open_tab("/schools")
    expect tab.texts(css("tbody tr > :nth-child(1)")) == ["Ash", "Elm", "Oak", "Pine", "Yew"]
    expect tab.texts(css("tbody .badge"))
      == ["Missed", "Due soon", "Confirmed", "Waiting", "Declined"]
    expect tab.texts(css("tbody tr > :nth-child(3)"))
      == ["Feb 24, 2027", "Mar 4, 2027", "", "Apr 28, 2027", ""]
    expect tab.texts(css("tbody tr > :nth-child(4)"))[1] == "Mar 22, 2027"
    expect tab.texts(css("tbody tr > :nth-child(5)")) == ["600", "1,000", "700", "200", ""]
  })
}

test "a search is still there after a visit to a school" {
  play(() => {
    tab = open_office().ann.open_tab("/schools")
    tab.type(css("input[type=search]"), "dana")
    wait(1s)
    tab.click("Elm")
    tab.back()
    expect tab.texts(css("tbody a")) == ["Elm"]
  })
}

test "a mistake in a new school is explained, and what was typed stays" {
  play(() => {
    tab = coordinator("ann").open_tab("/schools")
    expect tab.is_visible("No schools have been added yet.")
    tab.click("Add a school")
    fill_in_school(tab, "Oak", "2027-03-29", "0")
    tab.click("Add school")
    expect tab.is_visible("Enter from 1 to 100,000 pages.")
    fill_in_school(tab, "Oak", "2026-03-29", "500")
    tab.click("Add school")
    expect tab.is_visible("That day has already passed.") and tab.value("School name") == "Oak"
  })
}

test "a school is added once, whatever the network does" {
  play(() => {
    tab = coordinator("ann").open_tab("/schools")
    tab.click("Add a school")
    fill_in_school(tab, "Oak", "2027-03-29", "500")
    tab.type("Followed up by", "ann (you)")
    tab.set_network(each(:ok, :lost_request(1), :lost_reply(1)))
    tab.click("Add school")
    wait(45s)
    expect tab.texts(css("tbody tr > *"))
      == ["Oak", "Waiting", "Mar 19, 2027", "Mar 29, 2027", "500", "", "ann"]
    expect not tab.is_visible("School name")
  })
}
