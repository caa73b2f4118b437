// The day to call back, in the dialog that logs a call. Each scene starts as january.tests says.
import test_tabs { BrowserTab, css }
import time { Date }
import server/scenarios { TestClient, move_clock, wait }
import ../calendar { date }
import ../main { play }
import ../people { coordinator }
import ../schools { listed }
import ./january { January, start_january }
import ./tabs { history_in, press_behind_a_colleague, screen_of }

with scenarios, test_tabs

fn start_call(who: TestClient) -> BrowserTab {
  tab = who.open_tab("/")
  tab.click("Log call to Elm")
  tab.click("No answer")
  tab
}

fn log_call(who: TestClient, call_back: Str) {
  tab = start_call(who)
  tab.type("Call back on", call_back)
  tab.click("Save call")
  tab.close()
}

fn January.call_back(self) -> Date? { listed(@ann, @elm).call_back }

fn January.call_count(self) -> Int {
  @ann.send(Server.schools.profile(@elm)).history.count(it => it.event is :called(_, _))
}

test "a colleague's call-back is shown, and stands until someone clears it" {
  play(() => {
    (january, bob) = (start_january(), coordinator("bob"))
    var tab = start_call(bob)
    log_call(january.ann, "2027-01-12")
    tab.click("Save call")
    expect january.call_back() == date("2027-01-12") and january.call_count() == 2

    tab = start_call(bob)
    expect tab.value("Call back on") == "2027-01-12"
    tab.click("Save call")
    expect january.call_back() == date("2027-01-12") and january.call_count() == 3

    log_call(bob, "")
    expect january.call_back() is none and january.call_count() == 4
  })
}

test "a day that has passed is refused, and after Cancel the promised day still stands" {
  play(() => {
    january = start_january()
    log_call(january.ann, "2027-01-25")
    tab = screen_of(coordinator("bob"), january.elm)
    tab.click("Log call")
    expect tab.is_visible("They've been promised a call on Mon, Jan 25.")
    expect tab.is_visible("That's after their last safe day, Fri, Jan 22.")
    tab.click("No answer")
    tab.type("Call back on", "2027-01-07")
    tab.click("Save call")
    expect tab.is_visible("That day has already passed.")
    tab.click("Cancel")

    tab.click("Log call")
    tab.click("Left a message")
    tab.click("Save call")
    expect history_in(tab)[0] == "Left a message. Call back on Jan 25, 2027"
  })
}

test "once its day has come, a call-back isn't filled in, and a call clears it" {
  play(() => {
    january = start_january()
    log_call(january.ann, "2027-01-12")
    move_clock(24h * each(4, 5))
    tab = start_call(coordinator("bob"))
    expect tab.value("Call back on") == ""
    tab.click("Save call")
    expect january.call_back() is none and january.call_count() == 2
  })
}

// When Ann's call is saved, among Bob's steps.
type When = before_he_opens | before_he_types | before_he_saves | during_his_save

// "" is an empty field, and `bobs` is none if he leaves it alone.
test "whenever two calls overlap, a call-back goes only if the caller was shown it and changed it" {
  set_time_limit(3m)
  play(() => {
    (january, bob) = (start_january(), coordinator("bob"))
    (earlier, anns, when) = (each("", "2027-01-11"), each("", "2027-01-12"), each(When.all))
    bobs: Str? = each(none, some(""), some("2027-01-14"))
    log_call(january.ann, earlier)
    if when is :before_he_opens { log_call(january.ann, anns) }
    tab = start_call(bob)
    if when is :before_he_types { log_call(january.ann, anns) }
    wait(5s)
    shown = if when is :before_he_opens | :before_he_types { anns } else { earlier }
    expect tab.value("Call back on") == shown
    if bobs is some(typed) { tab.type("Call back on", typed) }
    if when is :before_he_saves { log_call(january.ann, anns) }
    if when is :during_his_save {
      press_behind_a_colleague(tab, () => tab.click("Save call"), () => log_call(january.ann, anns))
    } else {
      wait(5s)
      tab.click("Save call")
      wait(5s)
    }

    is_changed = bobs is some(typed) and not (typed == "" and shown == "")
    if is_changed and anns != "" and anns != shown {
      expect january.call_back() == Date.parse(anns) and january.call_count() == 2
      expect tab.has_text(css("dialog"), "Tue, Jan 12") and tab.value("Call back on") == bobs
      tab.click("Save call")
    }

    expect january.call_back() == Date.parse(if is_changed { bobs else "" } else { anns })
    expect january.call_count() == 3
  })
}
