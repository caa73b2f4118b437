// What has happened to a school, as it's saved.
import time { Date }
import ./school { Note }

// How a call went, if it didn't end in an answer.
pub type Outcome = no_answer | left_message | still_deciding

pub type Event =
  | added(likely_pages: Int)
  | called(outcome: Outcome, call_back: Date?)
  | estimate_changed(was: Int, now: Int)
  | first_day_changed(was: Date, now: Date)
  | confirmed(pages: Int)
  | declined
  | reopened
  | recounted(was: Int, now: Int)
  | progressed(finished: Int, pages: Int)

pub data Entry { at: Moment, event: Event, note: Note }
