// The schools that the tests of screens share. Their schedule was worked out by hand, at 100 pages
// a day from Monday, March 1, 2027:
//
//   School  Class starts  Pages                         Work              Last safe day
//   Pine    Mon, May 3    200 likely                    Apr 29 to Apr 30  Wed, Apr 28
//   Oak     Mon, Mar 29   700 confirmed, 150 finished   Mar 19 to Mar 26
//   Yew     Mon, Mar 29   declined
//   Elm     Mon, Mar 22   1,000 likely                  Mar 5 to Mar 19   Thu, Mar 4
//   Ash     Mon, Mar 15   600 likely                    Feb 25 to Mar 5   Wed, Feb 24
//
// Oak and Elm have 50 pages each on March 19, as Elm and Ash do on March 5. Of Ash's pages, 150
// fall before today.
import server/scenarios { TestClient }
import ../account { signed_in }
import ../answers { change_order, confirm_pages, decline_school }
import ../people { invited }
import ../school { Details, Order }
import ../schools { add_details, add_school, details_of }

pub data Office {
  manager: TestClient,
  ann: TestClient,
  ash: Text,
  elm: Text,
  oak: Text,
  pine: Text,
  yew: Text,
}

// Ann is a coordinator, and Elm is hers.
pub fn open_office() -> Office {
  (manager, (ann, ann_id)) = (signed_in("manager"), invited("ann"))
  anns_school = Details {
    ..details_of("Elm", "2027-03-22", 1000),
    contact: "Dana Cole",
    phone: "555-0142",
    coordinator_id: ann_id,
  }

  oak = add_school(ann, "Oak", "2027-03-29", 400)
  ash = add_school(ann, "Ash", "2027-03-15", 600)
  pine = add_school(ann, "Pine", "2027-05-03", 200)
  elm = add_details(ann, anns_school)
  yew = add_school(ann, "Yew", "2027-03-29", 900)
  confirm_pages(ann, oak, 700)
  change_order(manager, oak, Order { pages: 700, finished: 150 })
  decline_school(ann, yew)
  Office { manager, ann, ash, elm, oak, pine, yew }
}
