# Notes

## Rules that must always hold

### Who may do what
- Nobody sees or changes anything without signing in, and nobody joins without an invitation.
- A **coordinator** sees every school, its calls and the schedule. They add and edit schools, log calls, record that a school has confirmed or declined, and reopen one that declined.
- A **production manager** does all of that, and there may be more than one. Only they can record finished pages, even by an undo, remove a school, set the pace and the days off, invite people, give roles or disable accounts.
- Only a production manager can alter a confirmed page count, even to correct a typo. That includes reopening, declining or removing the order, undoing its confirmation, whoever recorded that, and changing its school's name or first day.
- Nobody undoes someone else's answer, or one that's over 15 minutes old by the server's clock.
- An invitation belongs to whoever sent it last. It can be accepted only if they've been a production manager, and not disabled, ever since. One whose sender isn't known, because an earlier release saved it, is withdrawn when any production manager is disabled or made a coordinator.

### The schedule
- No day is given more pages than the shop completes in a day. A day off is given none, and a declined order uses none.
- Every page that's still expected is scheduled, and none after its books are due.
- Pages are said not to fit only if no order of the work would fit them. No school is missed if all the work would fit after the first working day that hasn't passed.
- If a school answers by its last safe day, none of its work was needed before it answered. That day is shown as missed once it has passed, and not on the day itself.
- No change to a school makes any school late, or later, until the person has chosen to go ahead, with a warning that names it in view.
- Confirming the likely count moves nobody's last safe day and no other order's cautious day. It gets a warning only when some pages already don't fit.

### The work plan
- It gives every unfinished confirmed page one working day from today on, never exceeds the pace, and leaves no room unused while pages remain.
- No order is late if the confirmed work could be arranged to meet every due day.
- If nothing else has changed, a school that confirms gets just the days that were shown for it, and an answer and its undo leave every last safe day, ready day and cautious day as it was.
- At the advised pace, every school with a working day left would be on time if all waiting schools confirmed their likely pages. At one page a day fewer, one wouldn't be.
- A screen says that a school's books will be late only when its ready day is late. It never hides that, even for an order that isn't "behind".

### The record
- Nobody logs a call in someone else's name, or takes a name that someone else goes by, even someone who has left.
- A school's history says only what happened, and is never rewritten. It goes only when the school is removed.
- Every answer, every undo and every change to a confirmed order is in the school's history, with its page counts. A school's new name needs no entry, even for a confirmed order.
- Logging a call never drops a future call-back that the caller wasn't shown.
- A note that's sent goes in the history, or its writer is told that it didn't.
- No more pages are finished than were confirmed.
- No school is newly listed twice for the same first day of class.

## Other rules

### Last safe days
- Books are due the day before the first day of class, less any days that the production manager sets for shipping.
- The school whose class starts last is scheduled last, and on a tie the one that was added first is. Their answers don't come into it, so a school can be missed where doing a confirmed order first would give it longer.
- The last safe day is the last working day before a school's work has to start, so one whose work has to start today is missed, though its pages may all fit. It can still confirm. It's "due soon" if that day is today or in the next seven days.
- Only a waiting school has a last safe day. A confirmed order whose work should have begun is shown as "behind".
- Work that doesn't fit runs back into days that have passed, so the shortfall is on the schools that start soonest, even confirmed ones. The screens say how many pages don't fit, and name the advised pace whenever it's above the shop's, even if it's more than can be set. They also count the schools that no pace can help, which have pages but no working day left. Those pages still go first.
- Until the production manager sets them, the pace is 100 pages a day, Monday to Friday, and the time zone that decides "today" is UTC. The screens say that the pace is assumed.

### Ready days
- In the work plan, orders may share a day. The one whose class starts first goes first, and on a tie the one that confirmed first. Correcting an order or its first day keeps its turn, and reopening or declining it loses that, unless the decline is undone. Orders that an earlier release saved count as confirmed before all others, in the order that their schools were added.
- A ready day is late by the calendar days after the due day. One past 2099 is given only as "after 2099", and is late by no stated number of days. Declined and finished schools have none.
- The cautious day is given with the ready day wherever it differs, including in a warning. It never makes an order count as late, and causes no warning.
- A waiting school is offered the days that it would get by confirming now, before any other does. Its screen gives them for its likely pages, and the confirmation dialog for the count that's typed. The call list gives them if the school is missed, or if that ready day is late.
- On the call list, a school that isn't missed, but whose offered ready day is late, is under "Late even if they confirm now", just after the missed ones. It keeps its last safe day and its status, and the totals go by those.
- Production lists the orders in the work plan's order, and shows the next ten working days, even any that the work doesn't reach. Late orders are counted there and when a pace is tried, and are marked in the Schools table and the timeline.
- Wherever a school's screen gives its backward schedule, it says that those days are worked backward, keeping room for every waiting school, and that the work plan sets the ready day.

### The warning
- It's given for adding a school, changing its likely page count or first day, confirming or reopening it, undoing its answer, and changing a confirmed count or finished pages. The pace and the days off don't get it, and a change that hurts nobody takes one press.
- It names each school that the change hurts, which can be the school itself. That's one that would newly miss its day, even as it's added or reopened, or have more pages that don't fit. It's also an order that would be late, or later, even after 2099, and the warning then gives its new ready day. One of a school's terms doesn't cover another, and a school that's named twice has each first day given.
- In a form, only "Go ahead anyway" saves a change that needs a warning. That button is in the warning, just above the usual ones, and Tab reaches it last. Enter in a field, or the usual button, brings the warning into view and keeps what was typed. The dialogs for an undo, and for reopening a school that declined, open only to give the warning, so their usual button goes ahead. Cancelling saves nothing.
- If by the time of saving a change would hurt a school that the warning didn't name, it isn't saved. The new warning is shown, what was typed is kept, and the person chooses again. A school that was named doesn't stop the save, even if its ready day has moved since.

### Calls and answers
- The dialog for logging a call shows a day to call back that's after today, even one that's set while it's open, and keeps it unless the caller changes or clears it. If a colleague promises another day after they've done that, the call isn't saved: the dialog gives that day and keeps what was typed, and a second press replaces it. Once the day has come, the field starts empty, and a call replaces or clears it. The call's entry gives the day that stands, and an answer clears any day.
- A school's likely page count can't be edited while its order is confirmed. Reopening the order forgets its confirmed count and finished pages, though its history still shows them, and doesn't bring back a day to call back.
- A school's screen offers Undo to someone who may undo its confirmation or decline, while that's the newest entry in its history. Nothing else can be undone, and nor can an answer that an earlier release saved. A press is for the answer that the screen showed, and an open screen keeps the button after the 15 minutes, so that it can say that it's too late. An undo that's refused saves nothing, and the person is told why.
- An undo puts back what the answer replaced: a waiting school's day to call back, even one that has passed, or an order's count, finished pages and turn. Details that were edited since stay. The history keeps the answer with its note, and says who undid it, with the page counts of any order that went or came back.

### Names, people and forms
- A person's or a school's new name is refused, with the reason, if it has a control character, a character that changes the text's direction, or nothing visible. Names that are already saved stay, even twins, and their schools can still be edited and answered. A twin can only be renamed to a name that's free.
- A history shows each author by the name that they go by now.
- A school can be given to one person to follow up, but anyone may still work on it. Someone who has left is offered only for a school that's still theirs.
- Whoever disables or demotes a production manager is told which invitations that withdrew, each as if by hand. Someone who is invited as a production manager isn't one until they accept, so disabling or demoting them withdraws nothing.
- Page counts run from 1 to 100,000, and dates from 2000 to 2099. A first day of class or a day to call back can't be set in the past. A closure lasts up to a year, and one that's already over can't be added.
- A list of over 200 schools draws only the rows near the window, so a screen reader or a phone's Find reaches the others by scrolling.
- Escape closes a dialog as Cancel does, and what was typed in it isn't kept.
