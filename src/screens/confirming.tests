// A coordinator can't take a confirmation back, so what's saved has to be what they were shown.
import test_tabs
import server/scenarios { TestClient, move_clock, wait }
import ../account { signed_in }
import ../calendar { date }
import ../main { play }
import ../people { coordinator }
import ../production { set_up_shop }
import ../school { Details, Order }
import ../schools { add_school, change_details, listed }
import ../shop { Settings }
import ./tabs { press_behind_a_colleague }

with scenarios, test_tabs

fn change_estimate(who: TestClient, id: Str, likely_pages: Int) {
  change_details(who, id, Details { ..listed(who, id).details, likely_pages })
}

test "a colleague's new estimate doesn't change the count that's being confirmed" {
  play(() => {
    ann = coordinator("ann")
    oak = add_school(ann, "Oak", pages: 500)
    tab = ann.open_tab("/")
    tab.click("Confirm Oak")
    tab.type("Notes", "They want all 500.")
    change_estimate(signed_in("manager"), oak, 80)
    wait(5s)
    tab.click("Confirm order")
    expect listed(ann, oak).answer == :confirmed(Order { pages: 500 })
  })
}

// What can happen while the dialog is open.
type Meanwhile = nothing | lower_estimate | earlier_class | new_school | slower_pace | midnight

fn Meanwhile.happen(self, id: Str) {
  manager = signed_in("manager")
  match self {
    :nothing => {}
    :lower_estimate => change_estimate(manager, id, 80)
    :earlier_class => {
      was = listed(manager, id).details
      change_details(manager, id, Details { ..was, first_day: date("2027-03-24") })
    }
    :new_school => _ = add_school(manager, "Yew", "2027-03-30")
    :slower_pace => set_up_shop(manager, Settings { pages_per_day: 90 })
    :midnight => move_clock(15h)
  }

  wait(5s)
}

test "whatever happens meanwhile, the count that's saved is the one that was left in the field" {
  play(() => {
    ann = coordinator("ann")
    oak = add_school(ann, "Oak", pages: 500)
    tab = ann.open_tab("/")
    tab.click("Confirm Oak")
    pages = each(500, 620)
    if pages != 500 { tab.type("Confirmed page count", "{pages}") }
    each(Meanwhile.all).happen(oak)
    tab.click("Confirm order")
    expect listed(ann, oak).answer == :confirmed(Order { pages })
  })
}

test "a count that makes a school late isn't saved before its warning has been shown" {
  play(() => {
    ann = coordinator("ann")
    oak = add_school(ann, "Oak")
    tab = ann.open_tab("/")
    tab.click("Confirm Oak")
    tab.type("Confirmed page count", "1800")
    press_behind_a_colleague(
      tab,
      () => tab.click("Confirm order"),
      () => { _ = add_school(ann, "Elm") },
    )

    expect listed(ann, oak).answer == :waiting
    expect tab.is_visible("That many pages would leave too little time for Elm.")
    tab.click("Go ahead anyway")
    expect listed(ann, oak).answer == :confirmed(Order { pages: 1800 })
  })
}

test "a count gets its warning in any digits that the form accepts" {
  play(() => {
    ann = coordinator("ann")
    _ = add_school(ann, "Oak")
    tab = ann.open_tab("/")
    tab.click("Confirm Oak")
    for typed in ["5,000", "5000\u{a0}", "５０００", "٥٠٠٠"] {
      tab.type("Confirmed page count", typed)
      expect tab.is_visible("That many pages would leave too little time for Oak.")
    }
  })
}

// 2,000 pages just fill the days until Oak's class starts.
test "whatever happens before the save arrives, late pages are saved only once they're shown" {
  play(() => {
    (ann, meanwhile) = (coordinator("ann"), each(Meanwhile.all))
    oak = add_school(ann, "Oak")
    tab = ann.open_tab("/")
    tab.click("Confirm Oak")
    tab.type("Confirmed page count", "2000")
    warning = "That many pages would leave too little time for Oak."
    expect not tab.is_visible(warning)
    press_behind_a_colleague(tab, () => tab.click("Confirm order"), () => meanwhile.happen(oak))

    is_late = meanwhile is not :nothing | :lower_estimate
    if is_late {
      expect listed(ann, oak).answer == :waiting and tab.is_visible(warning)
      tab.click("Go ahead anyway")
    }

    expect listed(ann, oak).answer == :confirmed(Order { pages: 2000 })
    expect (listed(ann, oak).timing.standing is :behind) == is_late
  })
}

test "a warning that names a school twice gives each first day" {
  play(() => {
    ann = coordinator("ann")
    (_, later) = (add_school(ann, "Oak", "2027-03-15"), add_school(ann, "Oak", "2027-03-29"))
    tab = ann.open_tab("/schools/{later}")
    tab.click("Confirm")
    tab.type("Confirmed page count", "2001")
    expect tab.is_visible(
      "That many pages would leave too little time for Oak (Mar 29, 2027) and Oak (Mar 15, 2027)."
    )
  })
}
