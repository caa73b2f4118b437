// The notice that names a pace. Each scene starts as january.tests says.
import test_tabs { css }
import server/scenarios { TestClient, move_clock }
import ../account { signed_in }
import ../answers { change_order, confirm_pages, decline_school }
import ../main { play }
import ../production { close_shop, set_up_shop }
import ../school { Order }
import ../schools { add_school, change_details, details_of }
import ../shop { Settings }
import ./january { start_january }

with scenarios, test_tabs

// Saves a pace, and returns what Production then says: its notice, and each order's ready day.
fn at_pace(manager: TestClient, pages_per_day: Int) -> (List<Text>, List<Text>) {
  set_up_shop(manager, Settings { pages_per_day })
  tab = manager.open_tab("/production")
  (tab.texts(css(".alert.danger")), tab.texts(css(".ready-days")))
}

fn notice(pages_behind: Int, advice: Str = "") -> List<Text> {
  [
    "{pages_behind} pages won't fit in the time that's left. No pace can help one school, which has no working day left before its books are due.{advice}",
  ]
}

fn advice(needed: Int, pace: Int) -> Text {
  " Meeting the other schools' due days would take {needed} pages a day, and the shop does {pace}."
}

test "the call list, Schedule and Production give the same notice" {
  play(() => {
    january = start_january()
    change_details(january.ann, january.elm, details_of("Elm", "2027-02-01", 1400))
    for address in ["/", "/schedule", "/production"] {
      expect january.ann.open_tab(address).texts(css(".alert.danger")) == [
        "600 pages won't fit in the time that's left. Meeting every due day that's still ahead would take 138 pages a day, and the shop does 100.",
      ]
    }
  })
}

test "the pace that's named allows for the overdue pages that go first" {
  play(() => {
    (january, manager) = (start_january(), signed_in("manager"))
    confirm_pages(january.ann, january.elm, 800)
    change_order(manager, january.oak, Order { pages: 800, finished: 600 })
    move_clock(24h * 17)
    expect january.ann.send(Server.schools.overview()).forecast.pace_needed == 200
    expect at_pace(manager, 100).0 == notice(500, advice(200, 100))
    expect at_pace(manager, 160).0 == notice(200, advice(200, 160))
    expect at_pace(manager, 199)
      == (
        notice(200, advice(200, 199)),
        ["Ready on Tue, Jan 26, 2 days late.", "Ready on Mon, Feb 1, 1 day late."],
      )
    expect at_pace(manager, 200)
      == (notice(200), ["Ready on Mon, Jan 25, 1 day late.", "Ready on Fri, Jan 29."])
  })
}

test "an order with only days off before it's due isn't promised, but its pages count" {
  play(() => {
    (january, manager) = (start_january(), signed_in("manager"))
    confirm_pages(january.ann, january.elm, 600)
    close_shop(manager, "2027-01-08", "2027-01-22")
    expect january.ann.send(Server.schools.overview()).forecast.pace_needed == 280
    expect at_pace(manager, 100).0 == notice(900, advice(280, 100))
    expect at_pace(manager, 280)
      == (notice(800), ["Ready on Wed, Jan 27, 3 days late.", "Ready on Fri, Jan 29."])
  })
}

test "no pace is named when none can help any school, or for a school that has no pages" {
  play(() => {
    (january, manager) = (start_january(), signed_in("manager"))
    decline_school(manager, add_school(manager, "Yew", "2027-02-02"))
    close_shop(manager, "2027-01-08", "2027-01-29")
    expect at_pace(manager, 100).0 == [
      "1,300 pages won't fit in the time that's left. No pace can help 2 schools, which have no working day left before their books are due.",
    ]

    decline_school(manager, january.oak)
    expect at_pace(manager, 100).0 == notice(500)
  })
}
