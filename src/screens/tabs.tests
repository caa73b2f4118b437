// Ways to read a screen and to act on it, for any that more than one file of tests needs. Helpers
// that call the server are with its tests, as in ../schools.tests and ../answers.tests.
import calls
import test_tabs { BrowserTab, css }
import server/scenarios { TestClient, wait }

pub fn screen_of(who: TestClient, id: Str) -> BrowserTab { who.open_tab("/schools/{id}") }

// Here and below, the newest entry comes first.
pub fn history_in(tab: BrowserTab) -> List<Text> { tab.texts(css(".history strong")) }

pub fn authors_in(tab: BrowserTab) -> List<Text> {
  tab.texts(css(".history small")).map(it => Text(it.cut_text(" · ").0))
}

pub fn warning_in(tab: BrowserTab) -> List<Text> { tab.texts(css("dialog .alert > p")) }

// `days` has a sentence for each order that would be ready late, or later.
pub fn expect_warning(tab: BrowserTab, names: Str, days: List<Text> = []) {
  expect tab.count(css("dialog .alert")) == 1
  expect warning_in(tab) == [Text("This change would leave too little time for {names}.")] + days
}

pub fn expect_no_warning(tab: BrowserTab) { expect tab.count(css("dialog .alert")) == 0 }

pub fn too_many_for(names: Str) -> Text {
  "That many pages would leave too little time for {names}."
}

pub fn ready(day: Str) -> Text { "The books will be ready on {day}." }

pub fn fill_in_school(tab: BrowserTab, name: Str, first_day: Str, pages: Str) {
  tab.type("School name", name)
  tab.type("First day of class", first_day)
  tab.type("Likely page count", pages)
}

// What the colleague does reaches the server while the press is still on its way.
pub fn press_behind_a_colleague(
  tab: BrowserTab,
  press: fn(),
  colleague: fn() fails calls.CallError,
) {
  tab.set_network(:late_request(2s))
  press()
  colleague()
  wait(5s)
  tab.set_network(:ok)
}
