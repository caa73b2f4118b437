import calls { Edit }
import tasks
import server/scenarios
import ./answers { as_seen_by }
import ./calendar { date }
import ./main { play }
import ./people { coordinator }
import ./schools { add_school, details_of }

with scenarios

pub fn listings(names: [Text], first_day: Str = "2027-03-29") -> List<Listing> {
  names.map(name => Listing { name, first_day: date(first_day) })
}

pub fn named(shown: [Harm]) -> List<Listing> { shown.map(it => it.listing) }

test "a warning about one of a school's terms doesn't cover another" {
  play(() => {
    ann = coordinator("ann")
    (_, later) = (add_school(ann, "Oak", "2027-03-15"), add_school(ann, "Oak", "2027-03-29"))
    confirming = Server.answers.confirm(as_seen_by(ann, later), listings(["Oak"]), 2001, "")
    expect ann.send(confirming) fails e and e.code == "new_warning"
  })
}

// There's room for 2,000 pages, and each school likely needs 500.
test "of three people who each take the last of the room at once, two are stopped" {
  play(() => {
    team = ["ann", "bo", "cy"].map(name => coordinator(name))
    names = ["Oak", "Elm", "Ash"]
    ids = names.map(name => add_school(team[0], name))
    simulate(only: [], () => {
      replies = tasks.map_index(3, i => {
        change = Edit.of(details_of(names[i]), details_of(names[i], pages: 900))
        team[i].post_call(Server.schools.update(ids[i], [], change))
      })

      expect replies.count(reply => reply.contains("there's a new warning")) == 2
      overview = team[0].send(Server.schools.overview())
      expect overview.schools.sum(it => Int(it.details.likely_pages)) == 1900
    })
  })
}

// Each order alone would be on time, and none is larger than its estimate.
test "of three people who each confirm the last of the room at once, two are stopped" {
  play(() => {
    team = ["ann", "bo", "cy"].map(name => coordinator(name))
    ids = ["Oak", "Elm", "Ash"].map(name => add_school(team[0], name, pages: 1500))
    seen = ids.map(id => as_seen_by(team[0], id))
    simulate(only: [], () => {
      replies =
        tasks.map_index(3, i => team[i].post_call(Server.answers.confirm(seen[i], [], 1500, "")))
      expect replies.count(reply => reply.contains("there's a new warning")) == 2
      expect team[0].send(Server.schools.overview()).forecast.late_count == 0
    })
  })
}
