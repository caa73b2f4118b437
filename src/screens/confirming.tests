// A coordinator can't take a confirmation back, so what's saved has to be what they were shown.
import test_tabs
import server/scenarios { TestClient, move_clock, wait }
import ../account { signed_in }
import ../calendar { date }
import ../main { play }
import ../people { coordinator }
import ../production { set_up_shop }
import ../school { Details, Order }
import ../schools { add_school, change_details, listed }
import ../shop { Settings }

with scenarios, test_tabs

fn change_estimate(who: TestClient, id: Str, likely_pages: Int) {
  change_details(who, id, Details { ..listed(who, id).details, likely_pages })
}

test "a colleague's new estimate doesn't change the count that's being confirmed" {
  play(() => {
    ann = coordinator("ann")
    oak = add_school(ann, "Oak", pages: 500)
    tab = ann.open_tab("/")
    tab.click("Confirm Oak")
    tab.type("Notes", "They want all 500.")
    change_estimate(signed_in("manager"), oak, 80)
    wait(5s)
    tab.click("Confirm order")
    expect listed(ann, oak).answer == :confirmed(Order { pages: 500 })
  })
}

// What can happen while the dialog is open.
pub type Meanwhile = nothing | lower_estimate | earlier_class | new_school | slower_pace | midnight

pub fn Meanwhile.happen(self, id: Str) {
  manager = signed_in("manager")
  match self {
    :nothing => {}
    :lower_estimate => change_estimate(manager, id, 80)
    :earlier_class => {
      was = listed(manager, id).details
      change_details(manager, id, Details { ..was, first_day: date("2027-03-24") })
    }
    :new_school => _ = add_school(manager, "Yew", "2027-03-30")
    :slower_pace => set_up_shop(manager, Settings { pages_per_day: 90 })
    :midnight => move_clock(15h)
  }

  wait(5s)
}

test "whatever happens meanwhile, the count that's saved is the one that was left in the field" {
  play(() => {
    ann = coordinator("ann")
    oak = add_school(ann, "Oak", pages: 500)
    tab = ann.open_tab("/")
    tab.click("Confirm Oak")
    pages = each(500, 620)
    if pages != 500 { tab.type("Confirmed page count", "{pages}") }
    each(Meanwhile.all).happen(oak)
    tab.click("Confirm order")
    expect listed(ann, oak).answer == :confirmed(Order { pages })
  })
}
