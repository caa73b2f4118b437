import test_tabs { BrowserTab, css }
import server/scenarios { becomes_true, move_clock, wait }
import ../account { signed_in }
import ../answers { Call, confirm_pages, decline_school }
import ../calendar { date }
import ../main { play }
import ../outlook { Listed }
import ../people { coordinator, invited }
import ../school { Details }
import ../schools { add_school, change_details, details_of }
import ./january { start_january }
import ./office { open_office }

with scenarios, test_tabs

fn deadlines(tab: BrowserTab) -> List<Text> { tab.texts(css(".deadline")) }
fn totals(tab: BrowserTab) -> List<Text> { tab.texts(css(".stats dd")) }

test "the list has the schools that are waiting, most pressing first, with their totals" {
  play(() => {
    tab = open_office().ann.open_tab("/")
    expect tab.texts(css("h3")) == ["Ash", "Elm", "Pine"]
    expect tab.texts(css(".group-missed h3")) == ["Ash"]
    expect deadlines(tab) == [
      "Missed Wed, Feb 24 (5 days ago)",
      "Answer by Thu, Mar 4 (in 3 days)",
      "Answer by Wed, Apr 28 (in 58 days)",
    ]
    expect tab.texts(css(".day-tile > *")) == ["Feb", "24", "Mar", "4", "Apr", "28"]
    expect tab.is_visible("About 1,000 pages · Class starts Mar 22 · ann")
    expect totals(tab) == ["1", "1", "0", "1,800"]

    // Ash, Elm and Oak have 2,150 pages left, and 20 working days.
    expect tab.has_text(css(".alert.danger"), "150 pages won't fit")
    expect tab.has_text(css(".alert.danger"), "would take 108 pages a day, and the shop does 100.")

    tab.click("Only my schools")
    expect tab.texts(css("h3")) == ["Elm"] and totals(tab) == ["0", "1", "0", "1,000"]
  })
}

test "a school that would be late even by confirming now isn't said to have time" {
  play(() => {
    january = start_january()
    decline_school(january.ann, january.elm)
    move_clock(24h * 17)
    fir = add_school(january.ann, "Fir", "2027-02-08", 300)
    tab = january.ann.open_tab("/")
    expect tab.texts(css("main h2, main h3")) == ["Late even if they confirm now", "Fir"]
    expect deadlines(tab) == ["Answer by Tue, Feb 2 (in 8 days)"]
    expect tab.texts(css(".ready-days"))
      == ["If they confirm 300 pages now, the books would be ready on Mon, Feb 8, 1 day late."]
    expect totals(tab) == ["0", "0", "0", "300"]
    expect tab.has_text(css(".alert.danger"), "would take 110 pages a day")

    change_details(january.ann, fir, details_of("Fir", "2027-02-08", 200))
    wait(5s)
    expect tab.texts(css("main h2, main h3")) == ["Still have time", "Fir"]
    expect deadlines(tab) == ["Answer by Wed, Feb 3 (in 9 days)"]
    expect not tab.has_text(css(".alert.danger"), "a day")
  })
}

type Few = Int where 0 <= it <= 5

// Some of Oak's pages are overdue. They go first in the work plan, but move no last safe day.
test "every waiting school is under the one heading that's true of it" (
  drawn: [(Few, Few); 4],
  overdue: Few,
) {
  set_time_limit(2m)
  play(() => {
    ann = coordinator("ann")
    pages = 1 + overdue * 300
    confirm_pages(ann, add_school(ann, "Oak", "2027-03-01", pages), pages)
    for i, (away, size) in drawn {
      _ = add_school(ann, "Elm {i}", "2027-03-{(3 + away * 5).zero_pad(2)}", 100 + size * 50)
    }

    waiting = ann.send(Server.schools.overview()).schools.filter(it => it.answer is :waiting)
    (missed, others) = (
      waiting.filter(it => it.timing.last_safe_day is some(day) and day < date("2027-03-01")),
      waiting.filter(it => it.timing.last_safe_day is some(day) and day >= date("2027-03-01")),
    )
    in_time = others.filter(it => it.delivery?.ready is some(:on_time(_)))
    soon = in_time.filter(it => it.timing.last_safe_day is some(day) and day <= date("2027-03-08"))

    tab = ann.open_tab("/")
    expect tab.texts(css("main h2, main h3"))
      == under("Missed their last safe day", missed)
        + under("Late even if they confirm now", others.filter(it => not in_time.has(it)))
        + under("Have to answer within a week", soon)
        + under("Still have time", in_time.filter(it => not soon.has(it)))
    expect totals(tab)[..2]
      == ["{missed.size}", "{others.count(it => it.timing.standing is :due_soon)}"]
  })
}

fn under(heading: Str, members: [Listed]) -> List<Text> {
  if members.is_empty() { [] } else { [Text(heading)] + members.map(it => Text(it.details.name)) }
}

test "each row has the latest call, and says when to call back" {
  play(() => {
    office = open_office()
    ann = office.ann
    ann.send(Server.answers.log_call(office.ash, Call {
      outcome: :no_answer,
      call_back: date("2027-03-01"),
    }))

    ann.send(Server.answers.log_call(office.elm, Call { outcome: :no_answer }))
    wait(24h)
    ann.send(Server.answers.log_call(office.elm, Call {
      outcome: :left_message,
      note: "Try at 3.",
      call_back: date("2027-03-02"),
    }))

    ann.send(Server.answers.log_call(office.pine, Call {
      outcome: :still_deciding,
      call_back: date("2027-03-03"),
    }))

    tab = ann.open_tab("/")
    expect tab.texts(css(".last-call"))
      == ["No answer yesterday", "Left a message today · Try at 3.", "Still deciding today"]
    expect tab.texts(css(".call-row .badge"))
      == ["Call-back was due yesterday", "Call back today", "Call back Wed, Mar 3"]
    expect totals(tab)[2] == "2"
  })
}

test "when one school declines, a colleague's list shows the time that another has gained" {
  play(() => {
    office = open_office()
    (anns, managers) = (office.ann.open_tab("/"), office.manager.open_tab("/"))
    managers.click("Log call to Ash")
    managers.type("Notes", "Halfway through a sentence")
    anns.click("Decline Elm")
    anns.click("Mark as declined")
    wait(5s)
    expect managers.value("Notes") == "Halfway through a sentence"
    managers.click("Cancel")
    expect deadlines(managers)
      == ["Answer by Thu, Mar 4 (in 3 days)", "Answer by Wed, Apr 28 (in 58 days)"]
    expect managers.count(css(".alert.danger")) == 0
  })
}

test "a list that's left open overnight shows the day as missed, and the school can still confirm" {
  play(() => {
    ann = coordinator("ann")
    _ = add_school(ann, "Oak", "2027-03-08", 400)
    wait(14h + 58m)
    tab = ann.open_tab("/")
    expect deadlines(tab) == ["Answer by Mon, Mar 1 (today)"]
    expect becomes_true(4m, () => deadlines(tab) == ["Missed Mon, Mar 1 (yesterday)"])

    tab.click("Confirm Oak")
    expect tab.is_visible("Their last safe day has passed.")
    expect tab.has_text(css(".form-dialog"), "the books would be ready on Fri, Mar 5.")
    tab.click("Confirm order")
    expect tab.is_visible("Every school has answered")
  })
}

test "someone who has left is offered only for their own school, which is on nobody else's list" {
  play(() => {
    (january, (_, bob_id)) = (start_january(), invited("bob"))
    bobs = Details { ..details_of("Elm", "2027-02-01"), coordinator_id: bob_id }
    change_details(january.ann, january.elm, bobs)
    _ = signed_in("manager").send(Server.people.set_disabled(bob_id, true))
    tab = january.edit_elm()
    expect tab.texts(css("dialog option")) == ["Anyone", "ann (you)", "bob", "Production manager"]
    tab.click("Cancel")

    tab.visit("/")
    tab.click("Add a school")
    expect tab.texts(css("dialog option")) == ["Anyone", "ann (you)", "Production manager"]
    tab.click("Cancel")
    tab.click("Only my schools")
    expect tab.is_visible("None of your schools is waiting")
  })
}

test "an empty list says how to begin, and that the pace is only assumed" {
  play(() => {
    tab = coordinator("ann").open_tab("/")
    expect tab.is_visible("Start with your first school")
    expect tab.has_text(css(".alert"), "assumes 100 pages a day")
  })
}
