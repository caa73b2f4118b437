import test_tabs { BrowserTab, css }
import server/scenarios
import ../main { play }
import ../people { coordinator }
import ../production { close_shop }
import ../schools { add_school }
import ./office { open_office }

with scenarios, test_tabs

fn style_of(tab: BrowserTab, selector: Str) -> Text {
  (tab.attribute(css(selector), "style") else "").replace(" ", "").replace(";", " ").trim()
}

// The axis runs from February 21 to May 7 without Fir, and with it to May 31. That's 100 days, so
// each day is one percent.
test "the timeline draws each school's work between its last safe day and its bell" {
  play(() => {
    office = open_office()
    _ = add_school(office.ann, "Fir", "2027-05-27", 100)
    tab = office.ann.open_tab("/schedule")
    expect tab.texts(css(".timeline a")) == ["Ash", "Elm", "Oak", "Pine", "Fir"]
    expect tab.texts(css(".timeline small")) == [
      "600 pages, Feb 25 to Mar 5",
      "1,000 pages, Mar 5 to Mar 19",
      "550 pages, Mar 19 to Mar 26",
      "200 pages, Apr 29 to Apr 30",
      "100 pages, May 26",
    ]
    expect tab.texts(css(".month")) == ["Mar", "Apr", "May"]
    expect style_of(tab, ".month:nth-child(2)") == "left:39%"
    expect style_of(tab, ".past") == "width:8%"
    expect style_of(tab, ".overrun") == "left:4% width:4%"
    expect style_of(tab, ".bar.confirmed-work") == "left:26% width:8%"
    expect style_of(tab, "li:nth-child(2) .bar.likely-work") == "left:12% width:15%"
    expect style_of(tab, `[data-tip="Last safe day Thu, Mar 4"]`) == "left:11.5%"
    expect style_of(tab, `[data-tip="Class starts Mon, Mar 22"]`) == "left:29.5%"
  })
}

test "the calendar shows whose pages fill each day, and none is over capacity" {
  play(() => {
    tab = open_office().ann.open_tab("/schedule")
    tab.click("By day")
    expect tab.is_visible("2,000 of 2,300 pages scheduled")
    expect tab.texts(css(".load")) == List.filled(20, Text("100 of 100"))
    expect tab.texts(css(".days > :nth-child(5) .share")) == ["Ash 50", "Elm 50"]
    expect tab.texts(css(".days > :nth-child(19) .share")) == ["Elm 50", "Oak 50"]
    expect style_of(tab, ".days > :nth-child(19) .confirmed-work") == "width:50%"
    expect not tab.has_text(css(".days"), "Yew") and tab.count(css(".days .late-work")) == 0

    tab.click("Previous month")
    expect tab.texts(css(".load")) == ["50 of 100", "100 of 100"]
    expect tab.count(css(".days .late-work")) == 2
  })
}

test "a closure is named on the calendar, and its work moves earlier" {
  play(() => {
    office = open_office()
    close_shop(office.manager, "2027-04-29", "2027-04-29")
    tab = office.ann.open_tab("/schedule?by=day")
    tab.click("Next month")
    expect style_of(tab, ".days > :nth-child(1)") == "grid-column-start:4"
    expect tab.is_visible("200 of 2,100 pages scheduled")
    expect tab.texts(css(".days > :nth-child(29) .closure")) == ["Training"]
    expect tab.texts(css(".days > :nth-child(28) .share")) == ["Pine 100"]
  })
}

test "the timeline can be empty, or have work that's years away or years overdue" {
  play(() => {
    ann = coordinator("ann")
    expect ann.open_tab("/schedule").is_visible("There's no work to schedule.")
    _ = (add_school(ann, "Far", "2099-12-31", 1), add_school(ann, "Huge", "2027-03-01", 100_000))
    expect ann.open_tab("/schedule").texts(css(".timeline small"))
      == ["100,000 pages, May 1, 2023 to Feb 26", "1 page, Dec 30, 2099"]
  })
}
