# Notes

## Open questions
None.

## Rules that must always hold

### Who may do what
- Nobody sees or changes anything without signing in, and nobody joins without an invitation.
- A **coordinator** sees every school, its calls and the schedule. They add and edit schools, log calls, record that a school has confirmed or declined, and reopen one that declined.
- A **production manager** does all of that, and also invites people, gives roles and disables accounts. There may be more than one.
- Only a production manager can alter a confirmed page count. That includes reopening, declining or removing a confirmed order, undoing its confirmation, and changing its school's name or first day. A coordinator asks them, even to correct a typo, or to record that a confirmed school has backed out.
- A coordinator can't undo their own confirmation.
- Only a production manager can record finished pages, even by an undo, remove a school, or set the pages per day and the working days.
- Nobody undoes someone else's answer, or one that's over 15 minutes old.
- An invitation can be accepted only while its sender is a production manager who isn't disabled, and has been ever since sending it. It belongs to whoever sent it last.
- An invitation whose sender isn't known, because an earlier release saved it, is withdrawn when any production manager is disabled or made a coordinator.

### The schedule
- No day is given more pages than the shop completes in a day, and a day off is given none.
- A declined order uses no capacity.
- Every page that's still expected is scheduled, and none after its books are due.
- Pages are said not to fit only if no order of the work would fit them. No school is missed if all the work would fit after the first working day that hasn't passed.
- Confirming the likely count moves nobody's last safe day.
- No change to a school makes any school late, or later, until the person has chosen to go ahead, with a warning that names it in view.
- If a school answers by its last safe day, none of its work was needed before it answered.
- A last safe day that has passed is shown as missed. On the day itself, it isn't missed yet.

### The work plan
- It gives every unfinished confirmed page one working day from today on, never exceeds the pace, and leaves no room unused while pages remain.
- No order is late if the confirmed work could be arranged to meet every due day.
- If nothing else has changed, a school that confirms gets just the days that were shown for it.
- Confirming a likely count moves no other order's cautious day, and gets a warning only when some pages already don't fit.
- If nothing else has changed, an answer and its undo leave every last safe day, ready day and cautious day as it was.
- At the advised pace, every school that it promises is on time. At one page a day fewer, one isn't.
- A screen says that a school's books will be late only when its ready day is late. It never hides that, even for an order that isn't "behind".

### The record
- Nobody logs a call in someone else's name, or takes a name that someone else goes by, even someone who has left.
- A school's history is never rewritten. It goes only when the school is removed.
- Every answer, every undo and every change to a confirmed order is in the school's history, with its page counts. A school's new name needs no entry, even for a confirmed order.
- A history says only what happened.
- Logging a call never drops a future call-back that the caller wasn't shown.
- A note that's sent goes in the history, or its writer is told that it didn't.
- No more pages are finished than were confirmed.
- No school is newly listed twice for the same first day of class.

## Other rules
- A waiting school is scheduled at its likely page count, and a confirmed one at its confirmed pages that aren't finished.
- Books are due the day before the first day of class, less any days that the production manager sets for shipping.
- The school whose class starts last is scheduled last. Of two that start on the same day, the one that was added first keeps the later place. Their answers don't come into it, so a school can be missed where doing a confirmed order first would give it longer.
- The last safe day is the last working day before a school's transcription has to start. So a school whose work has to start today has missed its day, though all its pages may still fit.
- Only a school that's waiting has a last safe day, or can be missed. A confirmed order whose work should have begun is shown as "behind".
- Work that doesn't fit runs back into days that have passed, and is counted as pages that don't fit. It never takes the place of a school whose class starts later, so the shortfall is on the schools that start soonest, even confirmed ones. The screens say how many pages don't fit, and leave what to do about it to the production manager.
- The advised pace is the lowest at which every school with a working day left would be on time in the work plan, if all waiting schools confirmed their likely pages. It's named whenever it's above the shop's, even if it's more than can be set.
- If any school has pages but no working day left before they're due, the notice says how many such schools no pace can help, and promises only the others. Their pages still go first.
- A school that has missed its day can still confirm.
- The work plan holds only the unfinished pages of confirmed orders. It runs forward from today, and orders may share a day.
- In the work plan, the order whose class starts first goes first, and on a tie the one that confirmed first. Correcting an order or its first day keeps its turn, and reopening or declining it loses that, unless the decline is undone. Orders that an earlier release saved count as confirmed before all others, in the order that their schools were added.
- An order's ready day is the day of its last page. It's late by the calendar days from its due day to that, and is on time on the due day itself. Declined and finished schools have none.
- An order's cautious day is the ready day that it would have if every waiting school now confirmed its likely pages. It's given with the ready day wherever it differs, including in a warning. It never makes an order count as late.
- A waiting school is offered the days that it would get by confirming now, before any other waiting school does. Its screen gives them for its likely pages, and the confirmation dialog for the count that's typed. The call list gives them if the school is missed, or if that ready day is late.
- A day past 2099 is given only as "after 2099". Such an order is said to be late, but not by how many days.
- Production lists the orders in the work plan's order, counts those that are late, and shows the next ten working days, even any that the work doesn't reach. Trying a pace counts the late orders too. The Schools table and the timeline mark them.
- The warning is given for adding a school, changing its likely page count or first day, confirming or reopening it, undoing its answer, and changing a confirmed count or finished pages. The pace and the days off don't get it.
- It names the schools that would newly miss their day, or have more pages that don't fit. That can be the school itself. One that's being added, or is going back to waiting, is named if it would be missed.
- It also names each order that would become late, or late by more days, including the one being confirmed, and gives its new ready day. That holds after 2099 too. A cautious day alone causes no warning.
- The person may go ahead or cancel. Cancelling saves nothing, and adds nothing to the history. A change that hurts nobody takes one press.
- Enter in a field, or a dialog's usual button, never saves a change that needs a warning. It brings the warning into view, and keeps what was typed. The warning is just above the dialog's buttons, and has its own, "Go ahead anyway", which Tab reaches last.
- The dialogs for an undo, and for reopening a school that declined, open only to give the warning. So their usual button goes ahead.
- If by the time of saving a change would hurt a school that the warning didn't name, it isn't saved. The new warning is shown, what was typed is kept, and the person has to choose again. A school that was named doesn't stop the save, even if its ready day has moved since.
- A warning about one of a school's terms doesn't cover another. If it names a school twice, it gives each first day.
- Until the production manager sets the pace, the app assumes 100 pages a day, Monday to Friday, and says so.
- "Today" is the date in the shop's time zone, which is UTC until the production manager picks one. It counts as a whole working day until midnight, even once its finished pages are recorded.
- A first day of class or a day to call back can't be set in the past, though an undo puts back a day to call back that has passed.
- A school is "due soon" when its last safe day is today or in the next seven days.
- On the call list, a waiting school that isn't missed, but whose offered ready day is late, is under "Late even if they confirm now", just after the missed ones. It keeps its last safe day and its status, and the totals go by those.
- A school can be given to one person to follow up, but anyone may still work on it.
- Two names are the same if they differ only in case, spaces, invisible characters, or how a letter or an apostrophe was typed. Spaces never count, even a missing one or a blank braille cell. README.md gives the limits of this check.
- A person's or a school's new name is refused, with the reason, if it has a control character, a character that changes the text's direction, or nothing visible.
- Names that are already saved stay, even twins, and their schools can still be edited and answered. A twin can only be renamed to a name that's free.
- Disabling a production manager, or making them a coordinator, withdraws their unaccepted invitations as withdrawing each by hand would. Whoever did it is told which. Enabling or promoting them again brings none back.
- Someone who is invited as a production manager isn't one until they accept, so disabling or demoting them withdraws nothing.
- A history shows each author by the name that they go by now.
- Page counts run from 1 to 100,000, and dates from 2000 to 2099.
- A closure lasts up to a year, and one that's already over can't be added.
- A list of over 200 schools draws only the rows near the window, so a screen reader or a phone's Find reaches the others by scrolling.
- Escape closes a dialog as Cancel does, and what was typed in it isn't kept.
- A day to call back that's after today is shown in the dialog for logging a call, and kept unless the caller changes or clears it. That includes one that's set while the dialog is open. The call's entry gives the day that stands.
- If a colleague promises another day after the caller has changed the field, the call isn't saved. The dialog gives that day and keeps what was typed, and a second press replaces it.
- If the day to call back is today or has passed, the field starts empty, and a call replaces or clears it. An answer clears any day.
- A school's likely page count can't be edited while its order is confirmed.
- Reopening a confirmed order forgets its confirmed count and its finished pages, though its history still shows them.
- A school's screen offers Undo to the person who recorded its confirmation or decline, for 15 minutes by the server's clock, and only while that's the newest entry in its history. A reopening, a changed order, an undo and an answer that an earlier release saved can't be undone.
- A coordinator's confirmation on the wrong row has to be reopened by a production manager, which loses the day to call back. Someone who declined an order as a production manager, and is now a coordinator, can't undo that if it would put finished pages back.
- An undo puts back what the answer replaced: a waiting school's day to call back, or an order's count, finished pages and turn. Details that were edited since stay as they are.
- The history keeps an answer that was undone, with its note, and says who undid it, with the page counts of any order that went or came back.
- Undo is for the answer that the screen showed, and never for a later one. A screen that's left open goes on showing it after the 15 minutes, so that a press can be told that it's too late. An undo that's refused saves nothing, and the person is told why.
- Wherever a school's screen gives its backward schedule, it says that those days are worked backward, keeping room for every waiting school, and that the work plan sets the ready day.
