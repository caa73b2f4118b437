// Says whom a change would make late. A form sends the server the same list that it draws here.
import locale
import ../../src/forecast { Listing }

pub view LateWarning(made_late: [Listing], cause: Str = "This change") {
  <div role="status">
    if not made_late.is_empty() {
      <p class="alert warning">
        "{cause} would leave too little time for {locale.list(labels_of(made_late))}."
      </p>
    }
  </div>
}

// A school may be listed for more than one term.
fn labels_of(listings: [Listing]) -> List<Text> {
  var counts = Map<Text, Int>()
  for it in listings { counts.get_or_insert(it.name, 0) += 1 }
  listings.map(it => if counts.get(it.name) == 1 {
    it.name
  } else {
    "{it.name} ({locale.date(it.first_day, :medium)})"
  })
}
