# Book Lists Before the Bell

A braille publisher's follow-up list. It schedules all expected transcription backward from each school's first day of class, and gives each school a last safe day to confirm its books. It also plans the confirmed work forward from today, and says when each school's books will be ready.

- **Coordinators** work down a call list that has the most pressing school on top. They log calls, set a day to call back, which a later call keeps unless it's changed, and record each answer. They can tell a school its ready day, and the cautious day that it would have if every waiting school confirmed. If a change to a school would make any school late, they're told, and it's saved only if they choose to go ahead. For 15 minutes they can undo a decline that they recorded, from the school's screen.
- **The production manager** sets the pages per day, the working days and the holidays, and can try a pace before saving it. They also record finished pages, correct confirmed counts and invite people. Only they can undo a confirmation, and only one of their own.
- **Everyone** sees the schedule, as a timeline of schools or a calendar of days, and the work plan under Production. They see each other's changes as they happen.

Today counts as a whole working day until midnight. So once today's finished pages are recorded, up to a day's pages may seem to fit when they don't, and a ready day may seem a working day sooner than it is.

Disabling a production manager, or making them a coordinator, withdraws the invitations that they sent. **An account that was already accepted stays,** even if it's a second one of their own, so look through People when a manager leaves.

**The check on names has limits.** It ignores case, spaces, the characters that Unicode calls invisible, compatible forms such as full-width letters, and whether an apostrophe is ', ‘, ’, ´, \` or ʼ. Other punctuation, accents and abbreviations still count, so "St. Mary's", "St Marys" and "Saint Mary's" are three schools. So do characters that only look alike, such as a Cyrillic а for a Latin a, or I for l, and any other that a font draws as blank. Names that an earlier release saved aren't checked again, so look through Schools and People for twins.

NOTES.md has the rules.

## Starting it
You need Stet, and Node 22.15 or later.

    ADMIN_EMAIL=you@example.com ADMIN_PASSWORD=… stet run --watch

Open http://127.0.0.1:8081 and sign in with those, as the first production manager. Set the pace and the time zone under Production, and invite the coordinators under People. `stet run` prints the mail that it would send. The server also starts with no settings, but then nobody can sign in to a new one.

    stet prove --thorough             # proves the claims
    stet test --thorough --scripts    # runs the tests, some of which need Chromium
    slow/every_school_confirms.sh     # after `stet build`, times a plan of 2,000 orders
    stet accept                       # records the saved types, after they change

## What's proved
**The schedule,** for any schools, pace and days off (src/plan.stet and its parts, src/timing.stet and src/shop.stet):
- A waiting school counts for its likely pages, a confirmed one for its unfinished pages, and a declined one has no pages on any day.
- A date is a working day just when its weekday is worked and no closure covers it.
- No day has more pages than the shop completes in a day, and a day off has none.
- Every school is in the schedule once, with all its pages on or before its due day. Pages that don't fit are put on days that have already passed.
- The school whose class starts later is scheduled later. Of two that start together, the one that was added first is.
- Each school's work ends as late as its due day allows, or just where the next school's begins. These rules allow only one schedule.
- The app says that some pages don't fit exactly when, by some due day, more are due than the working days from today can hold.
- No school is marked as missed if all the work would fit after the first working day that hasn't passed.
- None of a school's work falls on or before its last safe day, and some does by the next working day. Its work starts and finishes on the days that are given for it.
- Every waiting school has a last safe day, and is marked as missed exactly when that's before today.

Answering by the last safe day doesn't promise books on time. The schedule leaves pages that don't fit in the past, but the shop still has to do them, so go by the ready day.

**The work plan,** for any schools, pace and days off (src/work_plan.stet and its parts, and src/queue.stet):
- It holds just the unfinished confirmed orders. The one whose class starts first goes first, and on a tie, the one with the earlier turn. An order gets its turn when it's confirmed.
- No day has more pages than the pace, and a day off or a past day has none. A working day is full if any page is left for a later one.
- An order's pages on its days add up to those that are unfinished, and its ready day is the last of those days.
- A ready day is late by the calendar days after the due day, and has no date if it's after 2099. The count of late orders and the warning go by the same lateness.
- No order is late if, by each order's due day, the working days from today can hold the confirmed pages that are due.
- An order's cautious day is the ready day that it has once every waiting school confirms its likely pages.

**The advised pace** (src/forecast.stet and src/forecast_pace.stet):
- If every waiting school confirmed its likely pages, then at that pace every school with a working day left would be on time in the work plan. At one page a day fewer, one wouldn't be.
- It's given exactly when the shop's own pace falls short of that. The schools that no pace can help are counted as those with pages but no working day left.
- Some pages don't fit exactly when there's such a pace or such a school.

**What the screens are sent** (src/outlook.stet, src/schools.stet and src/schedule.stet):
- The call list, a school's screen and the calendar get the schedule for the saved schools, pace and days off, as of today in the shop's time zone. The first two also get each school's ready and cautious days.
- Trying a pace gives the number of missed schools, late orders and pages that don't fit, for the settings that are being tried.
- The call list gets every school, with the earliest last safe day first. A school's screen is refused only if there's no such school.
- Production gets the work plan's orders in order, and its first ten working days with each order's pages. The confirmation dialog gets the days for the count that it sends, if the school is waiting.
- The calendar gets every day of its month. A day's shares add up to its load, which is within the saved pace, and is nothing on a day off.

**Confirming** (src/plan_confirming.stet, src/work_plan_confirming.stet, src/answers.stet and src/warning.stet):
- A confirmation saves the count that was given, takes a later turn than every other school's, and changes no other school.
- If nothing else has changed, the school then has the ready day and the cautious day that it was offered.
- Confirming the likely count moves nothing in the backward schedule, and no other order's cautious day. It gets no warning if all the pages fit.

**Calling back** (src/answers.stet):
- A logged call keeps a day to call back that's after today, unless it names that very day as the one that it replaces. A day that the caller gives or clears is saved as they sent it. That the page names only a day which it showed is only tested.

**Undoing** (src/answers_undoing.stet, src/answers.stet, src/access.stet and src/schools.stet):
- A person may undo an answer exactly when it's their own, is at most 15 minutes old, is the newest entry in the school's history, and was saved with what it replaced. To undo a confirmation, or to put back finished pages, they also have to be a production manager.
- A school's screen is told whether they may, and an undo is saved only if they may.
- Every confirmation and decline saves what it replaced. An undo puts back that answer and day to call back, with an order's turn, and changes no details and no other school.
- If nothing else has changed, including the date, an answer and its undo leave every school as it was, with the same last safe day, ready day and cautious day.

**The warning** (src/harm_promises.stet, src/warning.stet, src/schools.stet and src/answers.stet):
- It names the schools that would newly miss their day, or have more pages that don't fit. With no warning, no school gains such a page, and work that all fitted still fits.
- With no warning, no order becomes late, or late by more days. That it names no order needlessly is only tested.
- A new school, a new estimate or first day, a confirmation, a reopening, an undo or a changed order is saved only if it comes with a warning that names every school that it hurts at that moment. The server checks that on each such save, and the check is proved to refuse nothing else.

That the person saw the warning, and chose to go ahead, isn't proved. src/screens/going_ahead.tests tries Enter and the usual button on a short screen, in each dialog that does more than give the warning. A warning that's taller than the screen is shown from its start, and has its button at its end.

**Every change that the server can make** (src/state.stet):
- Only a production manager can alter, reopen, decline or remove a confirmed order, or change its school's name or first day. Once it's declined, anyone can change those two, and an undo brings the order back under the new name.
- An order keeps its turn for as long as it's confirmed, and holds on to it while it's declined. A waiting school has none.
- Nobody undoes someone else's answer, or one that's over 15 minutes old by the server's clock. An undo puts back just what the newest entry replaced.
- Only a production manager can record finished pages, remove a school, or set the pace and the days off.
- Each entry in a history is saved under the account that made it, and a history is never rewritten. The name that's shown for that account is only tested.
- Every answer, reopening and undo adds an entry to that school's history, and so does every change to an order's count or finished pages. A new or changed order's entry has its page counts. That an undo's entry calls it an undo is only tested, and a new name gets no entry.
- No new entry gives an answer, a count or a date that disagrees with what was saved, or is wrong about its time or what it replaced. This says nothing of its note or how a call went.

### Where the proofs stop
- They end at what a query returns. Signing in, sending the reply and drawing it are only tested.
- They're about calls that return, so they don't rule out a panic. They trust Stet's store, dates and time zones.
- The order in which schools and entries were added is taken from their ids. That ids sort that way is only tested.
- A school's days aren't proved if its work runs back past the year 0, or on past 9999. Nor is the warning about a delay past 9999.
- The rules about changes don't cover entries that an earlier release saved.

## What's checked on every save
A history doesn't outlive its school, no school is newly listed twice for one first day, nobody takes a name that someone else goes by, no new name has a control character, a change of direction or nothing visible, every known sender of an open invitation is a production manager who isn't disabled, and no more pages are finished than were confirmed. The proved rules about changes are checked again too.

## What's only tested
- That a fair request is accepted, and that a school's details, the settings, a closure and a changed order are saved as they were typed. That a school's screen is sent its history. For these, src/outlook.tests takes generated steps on both the server and a slow model that places one page at a time, backward and forward.
- That the warning which the page asks for is enough to save its change, and that declining or removing a school, or editing its other details, makes nobody late.
- That an undo which is allowed is accepted, that one which is refused says why, and that an order whose decline is undone goes ahead of those that confirmed meanwhile for the same first day.
- That orders from an earlier release go first on a tie, in the order that their schools were added.
- Speed. With 2,000 schools, the server answered each query in about a tenth of a second or less, and Chromium drew each list in about a third of a second or less. The scripts time just the server.
- That a note is saved or refused, which names count as the same, and that a school whose saved name would now be refused can still be edited and answered.
- Who follows a school up, its last call, and that a new estimate or first day gets an entry.
- That visitors and people who have left see nothing, and that only a production manager changes accounts. Call notes are also private rows, which the compiler lets only the rules and one other function open.
- That a departing manager's invitations are withdrawn, with those whose sender isn't known, and that all others still work. src/people.tests compares generated steps with a plain model.
- That people can do what they're allowed to, even two at once, from an old screen, or through a lost reply or a crash.
- Everything on the page. The tests in src/screens/ read its figures and drawings back against a schedule that was worked out by hand. It hasn't been tried with a real screen reader.

## Finding your way
src/ is the server. Start with school.stet, plan.stet and work_plan.stet, and then state.stet and access.stet for who may do what, and warning.stet for what a change has to be warned about. meaning.stet defines the words that the claims use. site/ is the page, with a file for each screen in site/src/.

The page uses Stet's look, data table, dialogs, toasts, tabs, menus, tooltips and combobox. The timeline and the calendar are drawn by hand, since there's no part for charts. The call list doesn't use the data table, because its order is the point and mustn't be sorted away. The same goes for the confirmed orders and the next ten working days. Nor do the short lists of days off and people use it, since they have no columns.

## Putting it online
Stet's pages are experimental.

For a hosting service, run `stet release --verify --target x86_64-linux-gnu` and then `stet deploy docker`, which adds a Dockerfile and out/backup. Ship everything in out/, and give it these settings. `stet doc DEPLOY BACKUPS` has the rest.
- HOST=0.0.0.0 serves other machines, and PORT is 8080 by default. HOSTS lists the names that people call it by, separated by commas, such as notes.example.com or a router's nas.lan or nas.fritz.box. The server refuses any other, apart from an address or a local name such as localhost.
- STET_BEHIND_PROXY=https says that a proxy in front of it handles TLS. With no proxy, as on a local network, set it to `none`. Passwords and cookies then travel unencrypted.
- DATA is the folder that it saves in, which has to be on a disk that lasts. After the first start, set DATA_THERE=1, so that it won't start empty if that disk is missing. Back it up with `out/backup --from FOLDER --to NEW_FOLDER`, and never with cp.
- ADMIN_EMAIL and ADMIN_PASSWORD add a production manager. Use an address that's yours, since its mail can reset the password. If no production manager can sign in, a new address adds another. They can demote or disable each other.
- When you upgrade from a release that didn't save who sent each invitation, withdraw by hand any from a manager who has already left. To go back to that release, first withdraw those that were sent since and are still open, or it won't start.
- Once this release has saved a confirmation, a release from before the work plan won't start on the data, since it would lose the orders' turns. Back up before you upgrade.
- Once this release has saved a confirmation or a decline, a release from before Undo won't start on the data either. Answers that were recorded before the upgrade can't be undone.
- SMTP is the mail relay's HOST:PORT, and SMTP_LOGIN is user:password@HOST if it needs a login. MAIL_FROM is the sender's address, and SITE_URL is where a mail's links lead.
