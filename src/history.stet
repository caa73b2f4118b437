// What has happened to a school, as it's saved.
import time { Date }
import ./school { Answer, Note, PlainDate, School }

// How a call went, if it didn't end in an answer.
pub type Outcome = no_answer | left_message | still_deciding

pub type Event =
  | added(likely_pages: Int)
  | called(outcome: Outcome, call_back: Date?)
  | estimate_changed(was: Int, now: Int)
  | first_day_changed(was: Date, now: Date)
  | confirmed(pages: Int)
  | declined
  | reopened
  | recounted(was: Int, now: Int)
  | progressed(finished: Int, pages: Int)
  | undone(answer: Answer, restored: Answer)

// What a confirmation or a decline took from a school, for an undo to put back.
pub data Replaced { answer: Answer, call_back: PlainDate? }

// Only an answer has `replaced`, and not one that was recorded before answers could be undone.
pub data Entry { at: Moment, event: Event, note: Note, replaced: Replaced? = none }

// `State.rules` judges each change by the functions below. Mutations mustn't use them to write
// their entries, or one slip would be in both.

// Whether a history has gained all the entries that a change of answer calls for.
pub fn tells_of(was: Answer, now: Answer, has_gained: fn(Event) -> Bool) -> Bool {
  if now == was or has_gained(:undone(was, now)) { return true }
  match now {
    :waiting => has_gained(:reopened)
    :declined => has_gained(:declined)
    :confirmed(order) => {
      tells_count = if was is :confirmed(earlier) {
        order.pages == earlier.pages or has_gained(:recounted(earlier.pages, order.pages))
      } else {
        has_gained(:confirmed(order.pages))
      }

      tells_count
        and (order.finished == was.finished()
          or has_gained(:progressed(order.finished, order.pages)))
    }
  }
}

// Whether this is what happened to a school in one change. `before` is none if it's new.
pub fn Entry.is_true_of(self, before: School?, after: School) -> Bool {
  if not @event.is_true_of(before, after) { return false }
  replaced = @replaced else return true
  @event is :confirmed(_) | :declined
    and before is some(was)
    and replaced.answer == was.answer
    and replaced.call_back == was.call_back
}

fn Event.is_true_of(self, before: School?, after: School) -> Bool {
  (was, now) = (before?.answer else :waiting, after.answer)
  match self {
    :added(pages) => before is none and after.details.likely_pages == pages
    :called(_, day) => after.call_back == day
    :estimate_changed(from, to) =>
      before?.details.likely_pages == from and after.details.likely_pages == to
    :first_day_changed(from, to) =>
      before?.details.first_day == from and after.details.first_day == to
    :confirmed(pages) => confirmed_pages(was) is none and confirmed_pages(now) == pages
    :declined => was is not :declined and now is :declined
    :reopened => was is not :waiting and now is :waiting
    :recounted(from, to) => confirmed_pages(was) == from and confirmed_pages(now) == to
    :progressed(finished, pages) => now.finished() == finished and confirmed_pages(now) == pages
    :undone(answer, restored) => was == answer and now == restored
  }
}

fn confirmed_pages(answer: Answer) -> Int? {
  if answer is :confirmed(order) { order.pages } else { none }
}
