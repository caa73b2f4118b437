# Book Lists Before the Bell

Turning a textbook into braille takes weeks, and schools often choose their books late. This web app tells a braille publisher which school to call next, and when each school's books will be ready.

Coordinators list each school with its first day of class and its likely page count, and log calls until it confirms or declines. The production manager sets the pace and the days off, records finished pages and invites people. From those, the app works out three days:

- A school's **last safe day** is the day by which it has to answer. It comes from the *schedule*, which runs backward from each first day of class, and counts a waiting school's likely pages and an order's unfinished ones.
- An order's **ready day** is the day of its last page. It comes from the *work plan*, which runs forward from today, and holds only the unfinished pages of confirmed orders.
- Its **cautious day** is the ready day that it would have if every waiting school confirmed its likely pages.

If a change to a school would make any school late, the app gives a warning, and saves the change only if the person goes ahead. NOTES.md has the rules in full.

## Trying it
You need Stet, and Node 22.15 or later. Start the server with the address and password of its first production manager. Without those, nobody can sign in to a new one.

    ADMIN_EMAIL=you@example.com ADMIN_PASSWORD=a-long-password stet run --watch

1. Open http://127.0.0.1:8081, and sign in with that address and password. Until you set a pace, the app assumes 100 pages a day, Monday to Friday.
2. Press **Add a school**. Enter Oak as its name, September 1, 2031 as its first day of class, and 500 as its likely page count. Press **Add school**.
3. The call list gives Oak's last safe day, as "Answer by Fri, Aug 22, 2031". Its pages need the five working days after that.
4. Press **Confirm** in Oak's row, and then **Confirm order**.
5. Open **Production**, which gives Oak's ready day, as "Ready on Thu, Jan 14."

The example assumes that today is Friday, January 8, 2027. On any other day before August 2031, the last safe day is the same date, and the ready day is the fifth working day, counting from today.

For real use, set the pace and the time zone under Production, and invite the coordinators under People. `stet run` prints the mail that it would send.

## Its limits
- **Answering by the last safe day doesn't promise books on time.** The schedule leaves pages that don't fit in the past, but the shop still has to do them, so go by the ready day.
- **Today counts as a whole working day until midnight.** So once today's finished pages are recorded, up to a day's pages may seem to fit when they don't, and a ready day may seem a working day sooner than it is.
- **An account outlasts the manager who invited it.** Disabling a production manager, or making them a coordinator, withdraws the invitations that they sent. An account that was already accepted stays, even if it's a second one of their own, so look through People when a manager leaves.
- **Some names that look alike count as different.** The check ignores case, spaces, blank braille cells, the characters that Unicode calls invisible, compatible forms such as full-width letters, and whether an apostrophe is ', ‘, ’, ´, \` or ʼ. Other punctuation, accents and abbreviations still count, so "St. Mary's", "St Marys" and "Saint Mary's" are three schools. So do a Cyrillic а for a Latin a, I for l, and any other character that a font draws as blank. Names that an earlier release saved aren't checked again, so look through Schools and People for twins.

## What's proved
These hold for any schools, pace and days off.
- **The schedule** never gives a day more pages than the pace, and gives none to a day off or a declined school. It places every expected page on or before its due day, with the latest class last. It says that pages don't fit only if no order of the work would fit them.
- **A last safe day** comes just before the school's work, and is marked as missed exactly when it has passed.
- **The work plan** fills each working day from today, with the earliest class first. No order is late if the confirmed work could meet every due day. If nothing else has changed, a school that confirms gets the ready day and cautious day that it was offered.
- **The advised pace** is the lowest that would have every school with a working day left on time, if all waiting schools confirmed their likely pages.
- **The screens are sent** these days as they stand for the saved schools and settings, on today's date in the shop.
- **The warning** names each school that would newly miss its day, have more pages that don't fit, or be ready late or later. A new school, a new estimate or first day, a confirmation, a reopening, an undo or a changed order is saved only with a warning that names them all. The server checks that on each such save, and the check is proved to refuse nothing else.
- **A logged call** keeps a future day to call back, unless its request names that day as the one that it replaces.
- **An undo** is saved only for the person's own answer, within 15 minutes, while that's the newest entry in the history. If nothing else has changed, including the date, it leaves every school and its days as they were before the answer.
- **Only a production manager** can alter a confirmed order, change its school's name or first day, record finished pages, remove a school, or set the pace and the days off. Once an order is declined, anyone can change that name or day, and an undo brings the order back under the new name.
- **A history** is never rewritten. It gains an entry for every answer, reopening, undo and change to an order's counts, under the account that made it. No new entry disagrees with the answer, count or date that was saved.

The proofs end at what a query returns. They don't rule out a panic, and they trust Stet's store, dates and time zones. They don't cover work that runs back past the year 0 or on past 9999, or entries that an earlier release saved.

## What's only tested
- The server checks some rules on every save, with no proof. No school is newly listed twice for one first day, nobody takes another's name, and every new name is readable. An invitation's known sender is still a production manager, no more pages are finished than were confirmed, and a history goes with its school.
- A fair request is accepted and saved as it was typed, and ids sort in the order that schools and entries were added. src/outlook.tests compares generated steps with a slow model that places one page at a time.
- The warning names no order needlessly, and the one that the page asks for is enough to save its change. Declining or removing a school, or editing its other details, makes nobody late.
- Visitors and people who have left see nothing, only a production manager changes accounts, and a departing manager's invitations are withdrawn.
- People can do what they're allowed to, even two at once, from an old screen, or through a lost reply or a crash.
- Everything on the page is only tested, including that a person saw the warning or the call-back that their request names. It hasn't been tried with a real screen reader.
- With 2,000 schools, the server answered each query in about a tenth of a second or less, and Chromium drew each list in about a third of a second or less. The scripts time just the server.

Any other rule, such as which names count as the same or that a note is kept, should be taken as only tested.

## Working on it
    stet prove --thorough             # proves the claims
    stet test --thorough --scripts    # runs the tests, some of which need Chromium
    slow/every_school_confirms.sh     # after `stet build`, times a plan of 2,000 orders
    stet accept                       # records the saved types, after they change

The server is in src/. Start with school.stet, plan.stet and work_plan.stet. Then read state.stet and access.stet for who may do what, and harm.stet and warning.stet for the warning. meaning.stet defines the words that the claims use. The page is in site/, with a file for each screen, and share/ has what both use.

The page uses Stet's look, data table, dialogs, toasts, tabs, menus, tooltips and combobox. The timeline and the calendar are drawn by hand, since there's no part for charts. The call list, the confirmed orders and the next ten working days don't use the data table, because their order mustn't be sorted away. Nor do the lists of days off and people, which have no columns.

## Putting it online
Stet's pages are experimental.

For a hosting service, run `stet release --verify --target x86_64-linux-gnu` and then `stet deploy docker`, which adds a Dockerfile and out/backup. Ship everything in out/, and give it these settings. `stet doc DEPLOY BACKUPS` has the rest.
- HOST=0.0.0.0 serves other machines, and PORT is 8080 by default. HOSTS lists the names that people call it by, separated by commas, such as notes.example.com or a router's nas.lan or nas.fritz.box. The server refuses any other, apart from an address or a local name such as localhost.
- STET_BEHIND_PROXY=https says that a proxy in front of it handles TLS. With no proxy, as on a local network, set it to `none`. Passwords and cookies then travel unencrypted.
- DATA is the folder that it saves in, which has to be on a disk that lasts. After the first start, set DATA_THERE=1, so that it won't start empty if that disk is missing. Back it up with `out/backup --from FOLDER --to NEW_FOLDER`, and never with cp.
- ADMIN_EMAIL and ADMIN_PASSWORD add a production manager. Use an address that's yours, since its mail can reset the password. If no production manager can sign in, a new address adds another. They can demote or disable each other.
- When you upgrade from a release that didn't save who sent each invitation, withdraw by hand any from a manager who has already left. To go back to that release, first withdraw those that were sent since and are still open, or it won't start.
- Once this release has saved a confirmation, a release from before the work plan won't start on the data, since it would lose the orders' turns. Back up before you upgrade.
- Once this release has saved a confirmation or a decline, a release from before Undo won't start on the data either. Answers that were recorded before the upgrade can't be undone.
- SMTP is the mail relay's HOST:PORT, and SMTP_LOGIN is user:password@HOST if it needs a login. MAIL_FROM is the sender's address, and SITE_URL is where a mail's links lead.
