// Each scene starts as january.tests says.
import test_tabs { css }
import server/scenarios { becomes_true, kill, start, wait }
import ../account { signed_in }
import ../answers {
  Call, change_order, confirm_pages, decline_school, expect_no_undo, newest_entry_id,
}
import ../calendar { date }
import ../main { play }
import ../people { coordinator }
import ../school { Details, Order }
import ../schools { add_school, change_details, details_of, listed }
import ./january { start_january }
import ./tabs { authors_in, history_in, ready, screen_of }

with scenarios, test_tabs

const too_late = "It's too late to undo that. An answer can only be undone for 15 minutes."

test "one press undoes a decline, and the day to call back is there again" {
  play(() => {
    january = start_january()
    call = Call { outcome: :no_answer, call_back: date("2027-01-12") }
    january.ann.send(Server.answers.log_call(january.elm, call))
    tab = screen_of(january.ann, january.elm)
    expect not tab.is_visible("Undo")
    tab.click("Decline")
    tab.type("Their reason", "Wrong row")
    tab.click("Mark as declined")
    tab.click("Undo")
    expect tab.is_visible("Has to answer by Fri, Jan 22 (in 14 days).")
    expect tab.texts(css(".facts dd"))[0] == "Tue, Jan 12"
    expect history_in(tab) == [
      "Undid the decline",
      "Declined",
      "No answer. Call back on Jan 12, 2027",
      "Added, with about 500 pages",
    ]
    expect authors_in(tab)[0] == "ann" and tab.texts(css(".history .note")) == ["Wrong row"]
    expect not tab.is_visible("Undo")

    tab.visit("/")
    expect tab.texts(css("main h3")) == ["Elm"]
    expect tab.has_text(css("main"), "Jan 22") and tab.has_text(css("main"), "Jan 12")
  })
}

test "the manager undoes a confirmation, and the school is waiting with its estimate" {
  play(() => {
    (january, manager) = (start_january(), signed_in("manager"))
    confirm_pages(manager, january.elm, 600)
    tab = screen_of(manager, january.elm)
    expect tab.is_visible(ready("Wed, Jan 27"))
    tab.click("Undo")
    expect tab.has_text(css("main hgroup"), "About 500 pages")
    expect tab.is_visible("Has to answer by Fri, Jan 22 (in 14 days).")
    expect tab.is_visible("If they confirm 500 pages now, the books would be ready on Tue, Jan 26.")
    expect history_in(tab)[..2] == ["Undid the confirmation of 600 pages", "Confirmed 600 pages"]
    expect authors_in(tab)[0] == "Production manager"
  })
}

test "a declined order gets back its count, its finished pages and its turn, after a restart" {
  play(() => {
    (january, manager) = (start_january(), signed_in("manager"))
    ash = add_school(january.ann, "Ash", "2027-02-01", 300)
    confirm_pages(january.ann, ash, 300)
    change_order(manager, ash, Order { pages: 300, finished: 100 })
    decline_school(manager, ash)
    confirm_pages(january.ann, january.elm, 500)
    expect listed(january.ann, january.elm).delivery?.ready == some(:on_time(date("2027-01-26")))
    kill()
    start([])

    tab = screen_of(manager, ash)
    tab.click("Undo")
    expect tab.has_text(css("main hgroup"), "300 pages confirmed, 100 finished")
    expect tab.is_visible(ready("Thu, Jan 21"))
    expect history_in(tab)[0]
      == "Undid the decline, and put back the order of 300 pages, with 100 finished"
    tab.visit("/schools/{january.elm}")
    expect tab.is_visible(ready("Thu, Jan 28"))
  })
}

test "only the person who answered is offered Undo, and only for 15 minutes" {
  play(() => {
    january = start_january()
    (others, elm) = ([coordinator("bob"), signed_in("manager")], january.elm)
    decline_school(january.ann, elm)
    for other in others {
      expect not screen_of(other, elm).is_visible("Undo")
      expect_no_undo(other, elm, newest_entry_id(other, elm), "Only the person who recorded")
    }

    wait(14m)
    left_open = screen_of(january.ann, elm)
    expect left_open.is_visible("Undo")
    wait(2m)

    // A change to any school brings the open screen up to date.
    _ = add_school(others[0], "Yew", "2027-09-01")
    wait(5s)
    left_open.click("Undo")
    wait(2s)
    expect left_open.is_visible(too_late) and not left_open.is_visible("Undo")
    expect listed(january.ann, elm).answer is :declined and history_in(left_open).size == 2
    expect not screen_of(january.ann, elm).is_visible("Undo")
  })
}

test "a coordinator who confirms isn't offered Undo, and is told who can change the order" {
  play(() => {
    january = start_january()
    tab = screen_of(january.ann, january.oak)
    expect history_in(tab)[0] == "Confirmed 800 pages" and not tab.is_visible("Undo")
    expect tab.has_text(css("main > header"), "Only the production manager can change this order.")
  })
}

test "a new phone number outlasts an undo, and a new estimate rules one out" {
  play(() => {
    january = start_january()
    (bob, elm) = (coordinator("bob"), january.elm)
    details = Details { ..details_of("Elm", "2027-02-01"), phone: "555-0100" }
    tab = screen_of(january.ann, elm)
    decline_school(january.ann, elm)
    change_details(bob, elm, details)
    wait(5s)
    tab.click("Undo")
    expect listed(bob, elm).answer is :waiting and tab.is_visible("555-0100")

    decline_school(january.ann, elm)
    entry_id = newest_entry_id(bob, elm)
    expect becomes_true(5s, () => tab.is_visible("Undo"))
    change_details(bob, elm, Details { ..details, likely_pages: 600 })
    expect becomes_true(5s, () => not tab.is_visible("Undo"))
    expect_no_undo(january.ann, elm, entry_id, "has a newer entry")
  })
}

test "someone whose undo is ruled out while its warning is open is told why" {
  play(() => {
    january = start_january()
    decline_school(january.ann, january.elm)
    _ = add_school(january.ann, "Fir", "2027-02-01", 700)
    tab = screen_of(january.ann, january.elm)
    tab.click("Undo")
    is_slow = each(true, false)
    if is_slow {
      wait(16m)
    } else {
      change_details(signed_in("manager"), january.elm, details_of("Elm", "2027-02-01", 600))
      wait(5s)
    }

    tab.click("Undo it")
    expect tab.has_text(css("dialog"), if is_slow { too_late } else { "has a newer entry" })
    expect listed(january.ann, january.elm).answer is :declined
  })
}

test "an undo whose reply is lost is saved once, and isn't said to be refused" {
  play(() => {
    january = start_january()
    decline_school(january.ann, january.elm)
    tab = screen_of(january.ann, january.elm)
    tab.set_network(:lost_reply(1))
    tab.click("Undo")
    wait(1m)
    expect history_in(tab) == ["Undid the decline", "Declined", "Added, with about 500 pages"]
    expect not tab.screen().contains("can't be undone")
  })
}
