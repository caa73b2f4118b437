# Notes

## Open questions
- **Is a day "missed" once the school has answered?** We say no. Only a school that's still waiting has a last safe day. A confirmed order whose work should have begun is shown as "behind" instead.
- **Has a school missed its day if its work only has to start today?** We say yes, since its last safe day was the working day before. So a school can be shown as missed while all its pages still fit, as on the weekend before its work starts. That can happen even where doing a confirmed order first would give it longer, since that would move days whenever a school answered. Say that Oak has confirmed 1,500 pages and Elm is likely to need 500, for the same day, with 20 working days of 100 pages left. If Elm was added second it's missed, though doing Oak first would give it three weeks.
- **When are the books due?** The brief gives only the first day of class. We finish them by the day before, and the production manager can add days for shipping.
- **May a coordinator record that a confirmed school has backed out?** That would wipe out a confirmed page count, so we leave it to the production manager.
- **May a coordinator correct a confirmed school's name or first day?** We say no, since they could then move the order aside and confirm another count in its place. So they have to ask the production manager, even for a typo.
- **When the work doesn't all fit, whose books are late?** Scheduling backward puts the shortfall on the schools whose classes start soonest, even confirmed ones, and keeps the later schools' days. Those days hold only if the shop doesn't give their time to the late work. With 15 working days left, a waiting school's 1,000 pages push out 400 of a confirmed school's 900 that are due a week sooner, and confirming those 1,000 gets no warning. The alternative is to keep confirmed orders' days, and show the waiting school as missed. The screens say how many pages don't fit, and leave that choice to the production manager.
- **Should anything but a confirmation get a warning first?** We say no. The production manager can raise a confirmed count, and anyone can add a school or raise an estimate, and make another school late. It then shows on the call list, the schedule and Production, and they can change it back.
- **How much of today is left?** We count all of it until midnight, even once today's finished pages are recorded. So in the evening, up to a day's pages may seem to fit when they don't. The alternative is to schedule from tomorrow.
- **Who is in charge of accounts?** The brief names nobody, so the production manager is. There may be more than one.

## Rules that must always hold

### Who may do what
- Nobody sees or changes anything without signing in, and nobody joins without an invitation.
- A **coordinator** sees every school, its calls and the schedule. They add and edit schools, log calls, record that a school has confirmed or declined, and reopen one that declined.
- A **production manager** does all of that, and also invites people, gives roles and disables accounts.
- Only a production manager can alter a confirmed page count. That includes reopening, declining or removing a confirmed order, and changing its school's name or first day.
- Only a production manager can record finished pages, remove a school, or set the pages per day and the working days.
- An invitation can be accepted only while its sender is a production manager who isn't disabled, and has been ever since sending it. It belongs to whoever sent it last.
- An invitation whose sender isn't known, because an earlier release saved it, is withdrawn when any production manager is disabled or made a coordinator.

### The schedule
- No day is given more pages than the shop completes in a day, and a day off is given none.
- A declined order uses no capacity.
- Every page that's still expected is scheduled, and none after its books are due.
- Pages are said not to fit only if no order of the work would fit them. No school is missed if all the work would fit after the first working day that hasn't passed.
- Confirming the likely count moves nobody's day.
- A confirmation that makes any school late, or later, isn't saved until the person has been shown a warning that names it. They may then go ahead.
- If a school answers by its last safe day, none of its work was needed before it answered.
- A last safe day that has passed is shown as missed. On the day itself, it isn't missed yet.

### The record
- Nobody logs a call in someone else's name, or takes a name that someone else goes by, even someone who has left.
- A school's history is never rewritten. It goes only when the school is removed.
- Every answer, and every change to a confirmed order, is in the school's history, with its page counts.
- A history says only what happened.
- A note that's sent goes in the history, or its writer is told that it didn't.
- No more pages are finished than were confirmed.
- No school is listed twice for the same first day of class.

## Other rules
- A waiting school is scheduled at its likely page count, and a confirmed one at its confirmed pages that aren't finished.
- The school whose class starts last is scheduled last. Of two that start on the same day, the one that was added first keeps the later place.
- The last safe day is the last working day before a school's transcription has to start.
- Work that doesn't fit runs back into days that have passed, and is counted as pages that don't fit. It never takes the place of a school whose class starts later.
- A school that has missed its day can still confirm.
- The warning about a larger order names each school that would newly miss its day, or have more pages that don't fit.
- Until the production manager sets the pace, the app assumes 100 pages a day, Monday to Friday, and says so.
- "Today" is the date in the shop's time zone, which is UTC until the production manager picks one.
- A first day of class or a day to call back can't be set in the past.
- A school is "due soon" when its last safe day is today or in the next seven days.
- A school can be given to one person to follow up, but anyone may still work on it.
- Two names are the same if they differ only in case, spacing, invisible characters, or how a letter or an apostrophe was typed. Punctuation, accents and look-alike letters from another alphabet still count.
- Disabling a production manager, or making them a coordinator, withdraws their unaccepted invitations as withdrawing each by hand would. Whoever did it is told which. Enabling or promoting them again brings none back.
- Someone who is invited as a production manager isn't one until they accept, so disabling or demoting them withdraws nothing.
- A history shows each author by the name that they go by now.
- Page counts run from 1 to 100,000, and dates from 2000 to 2099.
- A closure lasts up to a year, and one that's already over can't be added.
- Escape closes a dialog as Cancel does, and what was typed in it isn't kept.
- Each call replaces the day to call back, and an answer clears it.
- A school's likely page count can't be edited while its order is confirmed.
- Reopening a confirmed order forgets its confirmed count and its finished pages, though its history still shows them.
