// Names that an earlier release saved, and that this one would refuse.
import test_tabs { css }
import server/private_rows { Private }
import server/rules
import server/saved_state
import server/scenarios
import server/store
import ../account { signed_in }
import ../history { Entry }
import ../main
import ../school { Order, School }
import ../schools { change_details, details_of, listed }

with scenarios, test_tabs

// The same tables as the server's, with none of its rules.
type Unchecked {
  schools: store.Table<Text, School> = store.Table(),
  entries: store.Table<(Text, Text), Private<Entry>> = store.Table(),
}

Unchecked is store.Tables

Unchecked is saved_state.Stored {
  fn rules(_before: Unchecked, _after: Unchecked, edit _tx: saved_state.Tx) {}
}

const unchecked = saved_state.Database<Unchecked>.new()
const names: List<Text> = ["PS 118", "PS118", "Yew\u{1}"]

fn save_names() {
  with saved_state.Store = unchecked.open() {
    unchecked.change(rules.no_caller(), (db, tx) => {
      for i, name in names {
        db.schools.put("{i}", School { details: details_of(name, "2027-09-01", 100) })
        db.entries.put(("{i}", tx.new_id()), Private("", Entry {
          at: tx.now,
          event: :added(100),
          note: "",
        }))
      }
    })
  }
}

fn save_names_and_serve() -> u8 {
  save_names() catch e { panic("the names weren't saved: {e}") }
  main.main()
}

fn play_on_saved_names(scene: fn()) {
  settings: [Str] = ["ADMIN_EMAIL=manager@example.com", "ADMIN_PASSWORD=a-password"]
  scenarios.run(save_names_and_serve, settings: settings, scene)
}

test "schools whose saved names would now be refused are listed, edited and confirmed" {
  play_on_saved_names(() => {
    manager = signed_in("manager")
    tab = manager.open_tab("/")
    expect tab.count(css("main h3")) == 3
    for i, name in names {
      tab.visit("/schools/{i}")
      tab.click("Edit details")
      tab.type("Phone", "555-010{i}")
      tab.click("Save")
      tab.click("Confirm")
      tab.click("Confirm order")
      saved = listed(manager, "{i}")
      expect (saved.details.name, saved.details.phone) == (name, "555-010{i}")
      expect saved.answer == :confirmed(Order { pages: 100 })
    }

    change_details(manager, "2", details_of(names[2], "2027-09-08", 100))
    tab.visit("/")
    tab.click("Add a school")
    tab.type("First day of class", "2027-09-01")
    tab.type("Likely page count", "100")
    for (name, reason) in [("P S 118", "already listed"), ("\u{2800}", "nothing visible")] {
      tab.type("School name", name)
      tab.click("Add school")
      expect tab.has_text(css(".field-error"), reason)
    }
  })
}

test "a saved twin can only be renamed to a name that's free" {
  play_on_saved_names(() => {
    manager = signed_in("manager")
    expect change_details(manager, "1", details_of("ps118", "2027-09-01", 100)) fails e
      and e.message == "That school is already listed for the same first day."
    change_details(manager, "1", details_of("PS 119", "2027-09-01", 100))
    expect listed(manager, "1").details.name == "PS 119"
  })
}
