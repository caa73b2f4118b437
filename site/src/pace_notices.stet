// Says if the pace is only assumed, or is too slow, so that nobody trusts a screen's days too much.
import ../../src/schools { Overview }
import ./wording

pub view PaceNotices(overview: Overview) {
  (forecast, pace) = (overview.forecast, overview.pages_per_day)
  beyond_help = forecast.beyond_help_count

  if overview.pace_set_by is none {
    <div class="alert warning">
      <p>
        "The production manager hasn't " <a href="/production">"set the pace"</a>
        " yet, so the schedule assumes {wording.pages(pace)} a day."
      </p>
    </div>
  }
  if forecast.pages_behind > 0 {
    <div class="alert danger">
      <p>
        <strong>"{wording.pages(forecast.pages_behind)} won't fit in the time that's left."</strong>
        if beyond_help == 1 {
          " No pace can help one school, which has no working day left before its books are due."
        } else if beyond_help > 1 {
          " No pace can help {beyond_help.with_commas()} schools, which have no working day left before their books are due."
        }
        if forecast.pace_needed is some(needed) {
          promise = if beyond_help == 0 {
            "every due day that's still ahead"
          } else {
            "the other schools' due days"
          }
          " Meeting {promise} would take {wording.pages(needed)} a day, and the shop does {pace.with_commas()}."
        }
      </p>
    </div>
  }
}
