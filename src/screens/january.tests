// An office on Friday, January 8, 2027, at 100 pages a day. There are 11 working days until Oak's
// class starts on January 25, and 16 until Elm's on February 1.
import test_tabs { BrowserTab }
import server/scenarios { TestClient, move_clock }
import ../account { signed_in }
import ../answers { confirm_pages }
import ../calendar { date }
import ../people { coordinator }
import ../schools { add_school, listed }

pub data January { ann: TestClient, oak: Text, elm: Text }

// Oak has confirmed 800 pages, and Elm is waiting with 500 likely.
pub fn start_january() -> January {
  move_clock(24h * -52)
  ann = coordinator("ann")
  (oak, elm) =
    (add_school(ann, "Oak", "2027-01-25", 800), add_school(ann, "Elm", "2027-02-01", 500))
  confirm_pages(ann, oak, 800)
  expect ann.send(Server.schools.overview()).today == date("2027-01-08")
  January { ann, oak, elm }
}

pub fn January.pages_behind(self, id: Str) -> Int? { listed(@ann, id).timing.work?.pages_behind }

pub fn January.history_size(self, id: Str) -> Int {
  @ann.send(Server.schools.profile(id)).history.size
}

// A colleague adds Ash, which takes the last 300 pages of room.
pub fn add_ash() {
  _ = add_school(signed_in("manager"), "Ash", "2027-02-01", 300)
}

pub fn January.edit_elm(self) -> BrowserTab {
  tab = @ann.open_tab("/schools/{@elm}")
  tab.click("Edit details")
  tab
}
