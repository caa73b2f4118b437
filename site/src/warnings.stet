// What everyone should know before they trust the days that a screen shows.
import ../../src/schools { Overview }
import ./wording

pub view Warnings(overview: Overview) {
  (forecast, pace) = (overview.forecast, overview.pages_per_day)

  if overview.pace_set_by is none {
    <div class="alert warning">
      <p>
        "The production manager hasn't " <a href="/production">"set the pace"</a>
        " yet, so the schedule assumes {wording.pages(pace)} a day."
      </p>
    </div>
  }
  if forecast.pages_behind > 0 {
    <div class="alert danger">
      <p>
        <strong>"{wording.pages(forecast.pages_behind)} won't fit in the time that's left."</strong>
        if forecast.pace_needed is some(needed) {
          " Meeting every due day that's still ahead would take {wording.pages(needed)} a day, and the shop does {pace.with_commas()}."
        } else {
          " No working day is left before they're due."
        }
      </p>
    </div>
  }
}
