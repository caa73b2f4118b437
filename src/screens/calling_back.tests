// The day to call back, in the dialog that logs a call. Each scene starts as january.tests says.
import test_tabs { BrowserTab }
import time { Date }
import server/scenarios { TestClient, move_clock }
import ../calendar { date }
import ../main { play }
import ../people { coordinator }
import ../schools { listed }
import ./january { January, start_january }

with scenarios, test_tabs

fn start_call(who: TestClient) -> BrowserTab {
  tab = who.open_tab("/")
  tab.click("Log call to Elm")
  tab.click("No answer")
  tab
}

fn log_call(who: TestClient, call_back: Str) {
  tab = start_call(who)
  tab.type("Call back on", call_back)
  tab.click("Save call")
  tab.close()
}

fn January.call_back(self) -> Date? { listed(@ann, @elm).call_back }

fn January.call_count(self) -> Int {
  @ann.send(Server.schools.profile(@elm)).history.count(it => it.event is :called(_, _))
}

test "a colleague's call-back is shown, and stands until someone clears it" {
  play(() => {
    (january, bob) = (start_january(), coordinator("bob"))
    var tab = start_call(bob)
    log_call(january.ann, "2027-01-12")
    tab.click("Save call")
    expect january.call_back() == date("2027-01-12") and january.call_count() == 2

    tab = start_call(bob)
    expect tab.value("Call back on") == "2027-01-12"
    tab.click("Save call")
    expect january.call_back() == date("2027-01-12") and january.call_count() == 3

    log_call(bob, "")
    expect january.call_back() is none and january.call_count() == 4
  })
}

test "once its day has come, a call-back isn't filled in, and a call clears it" {
  play(() => {
    january = start_january()
    log_call(january.ann, "2027-01-12")
    move_clock(24h * each(4, 5))
    tab = start_call(coordinator("bob"))
    expect tab.value("Call back on") == ""
    tab.click("Save call")
    expect january.call_back() is none and january.call_count() == 2
  })
}
