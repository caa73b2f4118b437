import server/scenarios
import ./answers { as_seen_by }
import ./calendar { date }
import ./main { play }
import ./people { coordinator }
import ./schools { add_school }

with scenarios

pub fn listings(names: [Text], first_day: Str = "2027-03-29") -> List<Listing> {
  names.map(name => Listing { name, first_day: date(first_day) })
}

test "a warning about one of a school's terms doesn't cover another" {
  play(() => {
    ann = coordinator("ann")
    (_, later) = (add_school(ann, "Oak", "2027-03-15"), add_school(ann, "Oak", "2027-03-29"))
    confirming = Server.answers.confirm(as_seen_by(ann, later), listings(["Oak"]), 2001, "")
    expect ann.send(confirming) fails e and e.code == "new_warning"
  })
}
