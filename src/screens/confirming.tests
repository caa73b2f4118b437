// A coordinator can't take a confirmation back, so what's saved has to be what they were shown.
import calls { Edit }
import test_tabs
import server/scenarios { TestClient, wait }
import ../account { signed_in }
import ../main { play }
import ../people { coordinator }
import ../school { Details, Order }
import ../schools { add_school, listed }

with scenarios, test_tabs

fn change_estimate(who: TestClient, id: Str, likely_pages: Int) {
  was = listed(who, id).details
  _ = who.send(Server.schools.update(id, Edit.of(was, Details { ..was, likely_pages })))
}

test "a colleague's new estimate doesn't change the count that's being confirmed" {
  play(() => {
    ann = coordinator("ann")
    oak = add_school(ann, "Oak", pages: 500)
    tab = ann.open_tab("/")
    tab.click("Confirm Oak")
    tab.type("Notes", "They want all 500.")
    change_estimate(signed_in("manager"), oak, 80)
    wait(5s)
    tab.click("Confirm order")
    expect listed(ann, oak).answer == :confirmed(Order { pages: 500 })
  })
}
