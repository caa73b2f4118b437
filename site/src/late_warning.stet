// Says whom a change would make late. A form sends the server the same schools that it names here.
import locale
import time { Date }
import ../../src/forecast { Harm, Listing }
import ./ready_days { ReadyDays }

pub fn named(made_late: [Harm]) -> List<Listing> { made_late.map(it => it.listing) }

pub view LateWarning(made_late: [Harm], today: Date, cause: Str = "This change") {
  live labels = labels_of(named(made_late))

  <div role="status">
    if not made_late.is_empty() {
      <div class="alert warning">
        <p>"{cause} would leave too little time for {locale.list(@labels)}."</p>
        for i, harm in made_late key i {
          if harm.delivery is some(delivery) {
            <ReadyDays lead="{@labels[i]} would be ready" delivery={delivery} today={today}/>
          }
        }
      </div>
    }
  </div>
}

// A school may be listed for more than one term.
fn labels_of(listings: [Listing]) -> List<Text> {
  var counts = Map<Text, Int>()
  for it in listings { counts.get_or_insert(it.name, 0) += 1 }
  listings.map(it => if counts.get(it.name) == 1 {
    it.name
  } else {
    "{it.name} ({locale.date(it.first_day, :medium)})"
  })
}
