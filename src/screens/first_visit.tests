// The example in README.md, step by step.
import test_tabs { css, open_tab }
import server/scenarios { move_clock }
import ../account { sign_in_by_form }
import ../main { play }
import ./tabs { fill_in_school }

with scenarios, test_tabs

test "the first manager adds a school, reads its last safe day, confirms it and reads its ready day" {
  play(() => {
    move_clock(24h * -52)  // to Friday, January 8, 2027
    tab = open_tab("/")
    sign_in_by_form(tab, "manager", "a-password")
    tab.click("Add a school")
    fill_in_school(tab, "Oak", "2031-09-01", "500")
    tab.click("Add school")
    expect tab.has_text(css(".deadline"), "Answer by Fri, Aug 22, 2031")
    tab.click("Confirm Oak")
    tab.click("Confirm order")
    tab.click("Production")
    expect tab.texts(css(".ready-days")) == ["Ready on Thu, Jan 14."]
  })
}
