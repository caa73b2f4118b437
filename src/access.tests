import calls { Edit }
import server/access_test { Customer }
import server/scenarios { anonymous }
import server/two_worlds
import ./account { signed_in }
import ./answers
import ./calendar { date }
import ./main { play }
import ./people { coordinator, invited }
import ./school { Order }
import ./schools { add_school, details_of, warning_for }
import ./warning

// This finds each export by itself, and fails if a coordinator can use one that's for managers, or
// reach anything of another's that isn't listed as shared.
test "each route keeps users apart" with scenarios {
  set_time_limit(5m)
  access_test.run(play, set_up_users, [
    :shared("/_calls/account/colleagues"),
    :shared("/_calls/reset/*"),
    :shared("/_calls/answers/*"),
    :shared("/_calls/production/*"),
    :shared("/_calls/schedule/*"),
    :shared("/_calls/schools/*"),
    :shared("/_calls/warning/*"),
  ])
}

// The test above lets a `:shared` route send anything. This one plays a scene twice, changing only
// a secret, and fails if any route then sends an outsider something different.
test "only a manager can tell what someone's email address is" with scenarios {
  set_time_limit(5m)
  two_worlds.run(play, worlds => {
    (manager, (bo, _)) = (signed_in("manager"), invited("bo"))
    _ = worlds.secretly_either(
      owner: manager,
      outsiders: [bo, anonymous()],
      () => manager.post_call(Server.people.invite("Ann", "ann@example.com", :coordinator)),
      () => manager.post_call(Server.people.invite("Ann", "amy@example.com", :coordinator)),
    )

    // A school that the test made up would be refused for want of a warning.
    for outsider in [bo, anonymous()] {
      _ = outsider.post_call(Server.schools.add([], details_of("Oak")))
    }

    // Nor could it make up an answer to undo.
    elm = add_school(bo, "Elm")
    answers.decline_school(bo, elm)
    entry_id = answers.newest_entry_id(bo, elm)
    for outsider in [anonymous(), bo] {
      _ = outsider.post_call(Server.warning.for_details(elm, "Elm", date("2027-03-29"), 5000))
      _ = outsider.post_call(Server.warning.for_undo(elm, entry_id))
      _ = outsider.post_call(Server.answers.undo(elm, entry_id, []))
    }
  })
}

test "neither a visitor nor someone who has left can tell anything of a school" with scenarios {
  set_time_limit(5m)
  two_worlds.run(play, worlds => {
    (manager, (bo, bo_id)) = (signed_in("manager"), invited("bo"))
    yew = add_school(bo, "Yew")
    answers.decline_school(bo, yew)
    entry_id = answers.newest_entry_id(bo, yew)
    _ = manager.send(Server.people.set_disabled(bo_id, true))
    _ = worlds.secretly(owner: manager, outsiders: [bo, anonymous()], () => {
      call = answers.Call { outcome: :still_deciding, note: "For a pupil in year 4." }
      manager.post_call(Server.answers.log_call(add_school(manager, "Oak"), call))
    })

    for outsider in [bo, anonymous()] {
      elm = details_of("Elm")
      expect warning_for(outsider, none, elm) fails e and e.kind is :signed_out
      expect outsider.send(Server.schools.add([], elm)) fails e and e.kind is :signed_out
      expect outsider.send(Server.warning.for_undo(yew, entry_id)) fails e and e.kind is :signed_out
      expect outsider.send(Server.answers.undo(yew, entry_id, [])) fails e and e.kind is :signed_out
      recount =
        Server.answers.update_order(yew, [], Edit.of(Order { pages: 1 }, Order { pages: 2 }), "")
      expect outsider.send(recount) fails e and e.kind is :signed_out
    }
  })
}

// This is called for each of two users, on one server. If the test can't make an export work, it
// prints a line to add here, and a release waits for that.
fn set_up_users(name: Str) -> Customer {
  (user, signed_out) = (coordinator(name), coordinator("old-{name}"))
  expect signed_out.post("/_calls/sign_out", "").status() == 204
  (manager, (leaver, leaver_id)) = (signed_in("manager"), invited("left-{name}", :manager))
  Customer {
    people: [user],
    staff: [copy manager],
    staff_only: [
      "/_calls/people/*", "/_calls/answers/update_order", "/_calls/schools/remove",
      "/_calls/production/save_settings", "/_calls/production/add_closure",
      "/_calls/production/remove_closure",
    ],
    refused: [(signed_out, "/_calls/account/my_name")],
    leavers: [(leaver, manager.new_call(Server.people.set_disabled(leaver_id, true)))],
  }
}
