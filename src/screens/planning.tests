// The work plan on the Production screen. Each scene starts as january.tests says.
import test_tabs { BrowserTab, css }
import time
import server/scenarios { move_clock, wait }
import ../account { signed_in }
import ../answers { change_order, confirm_pages, reopen_school }
import ../calendar { date }
import ../main { play }
import ../people { coordinator, invited }
import ../production { close_shop, set_up_shop }
import ../school { Order }
import ../schools { add_school, details_of, listed }
import ../shop { Settings }
import ./january { start_january }

with scenarios, test_tabs

fn days(tab: BrowserTab) -> List<Text> { tab.texts(css(".next-days strong")) }
fn shares(tab: BrowserTab) -> List<Text> { tab.texts(css(".next-days p")) }
fn orders(tab: BrowserTab) -> List<Text> { tab.texts(css(".orders a, .orders .ready-days")) }

test "a coordinator reads the next ten working days, which hold only confirmed pages" {
  play(() => {
    january = start_january()
    tab = january.ann.open_tab("/production")
    expect orders(tab) == ["Oak", "Ready on Tue, Jan 19."] and tab.is_visible("No order is late.")
    expect days(tab) == [
      "Fri, Jan 8", "Mon, Jan 11", "Tue, Jan 12", "Wed, Jan 13", "Thu, Jan 14", "Fri, Jan 15",
      "Mon, Jan 18", "Tue, Jan 19", "Wed, Jan 20", "Thu, Jan 21",
    ]
    expect shares(tab)
      == List<Text>.filled(8, "Oak 100 pages") + List<Text>.filled(2, "Nothing planned")

    confirm_pages(january.ann, january.elm, 500)
    change_order(signed_in("manager"), january.oak, Order { pages: 800, finished: 150 })
    tab.reload()
    expect orders(tab) == ["Oak", "Ready on Mon, Jan 18.", "Elm", "Ready on Mon, Jan 25."]
    expect tab.texts(css(".next-days li:nth-child(7) p")) == ["Oak 50 pages", "Elm 50 pages"]
    expect shares(tab)[8..] == List<Text>.filled(3, "Elm 100 pages")
  })
}

test "on a Saturday the plan begins on Monday" {
  play(() => {
    january = start_january()
    move_clock(24h)
    tab = january.ann.open_tab("/production")
    expect days(tab)[0] == "Mon, Jan 11" and orders(tab) == ["Oak", "Ready on Wed, Jan 20."]
  })
}

test "with no orders there's no plan to show" {
  play(() => {
    tab = coordinator("ann").open_tab("/production")
    expect tab.is_visible("No confirmed order has work left.") and days(tab).is_empty()
  })
}

test "orders that tie are listed as they confirmed, and a cautious day doesn't count as late" {
  play(() => {
    january = start_january()
    confirm_pages(january.ann, january.elm, 500)
    confirm_pages(january.ann, add_school(january.ann, "Ash", "2027-02-01", 100), 100)
    _ = add_school(january.ann, "Fir", "2027-01-18", 400)
    tab = january.ann.open_tab("/production")
    expect tab.texts(css(".orders a")) == ["Oak", "Elm", "Ash"]
    expect orders(tab)[1]
      == "Ready on Tue, Jan 19. If all the other waiting schools confirm, the books would be ready on Mon, Jan 25, 1 day late."
    expect tab.is_visible("No order is late.")
  })
}

test "trying a pace says how many orders would be late" {
  play(() => {
    january = start_january()
    confirm_pages(january.ann, january.elm, 500)
    tab = signed_in("manager").open_tab("/production")
    for (pace, late) in [("82", "No order"), ("75", "1 order"), ("70", "2 orders")] {
      tab.type("Pages per working day", pace)
      expect tab.is_visible("{late} would be late.")
    }

    expect tab.is_visible("No order is late.")
  })
}

test "an order that's late is shown as late, though it isn't behind" {
  play(() => {
    (january, manager) = (start_january(), signed_in("manager"))
    confirm_pages(january.ann, january.elm, 500)
    set_up_shop(manager, Settings { shipping_days: 5 })
    close_shop(manager, "2027-01-18", "2027-01-18")
    expect listed(manager, january.elm).timing.standing is :confirmed

    tab = january.ann.open_tab("/production")
    expect tab.is_visible("2 orders are late.") and not days(tab).has("Mon, Jan 18")
    expect orders(tab)
      == ["Oak", "Ready on Wed, Jan 20, 1 day late.", "Elm", "Ready on Wed, Jan 27, 1 day late."]
    tab.visit("/schools/{january.elm}")
    expect tab.is_visible("The books will be ready on Wed, Jan 27, 1 day late.")
    tab.visit("/schools")
    expect tab.texts(css("tbody .badge")) == ["Confirmed", "Late", "Behind", "Late"]
    tab.visit("/schedule")
    expect tab.texts(css(".timeline .badge")) == ["Behind", "Late", "Confirmed", "Late"]
  })
}

test "an order that a colleague reopens can't be updated from the dialog that was open" {
  play(() => {
    (january, (colleague, _)) = (start_january(), invited("cy", :manager))
    tab = signed_in("manager").open_tab("/production")
    tab.click("Update Oak")
    reopen_school(colleague, january.oak)
    wait(5s)
    expect tab.is_visible("This order is no longer confirmed.")
    expect tab.texts(css("dialog button")) == ["Close"]
    expect listed(colleague, january.oak).timing.last_safe_day == date("2027-01-12")
  })
}

test "a working day past 2099 is given only as that" {
  play(() => {
    move_clock(24h * time.days_between(date("2027-03-01"), date("2099-12-31")))
    ann = coordinator("ann")
    confirm_pages(ann, add_school(ann, "Oak", "2099-12-31"), 500)
    expect days(ann.open_tab("/production")) == ["Thu, Dec 31"] + List<Text>.filled(9, "After 2099")
  })
}

test "the first rows of a list that's too long to draw whole still work" {
  set_time_limit(2m)
  play(() => {
    manager = signed_in("manager")
    for number in 1..=201 {
      _ = manager.send(Server.schools.add([], details_of("School {number}", "2027-09-01", 10)))
    }

    tab = manager.open_tab("/")
    expect tab.texts(css("h3"))[..2] == ["School 201", "School 200"]
    expect tab.count(css(".call-row")) < 201
    tab.click("Confirm School 200")
    tab.click("Confirm order")
    expect tab.texts(css("h3"))[..2] == ["School 201", "School 199"]
    expect tab.count(css(".call-row")) == 200
  })
}
