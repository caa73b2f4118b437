# Book Lists Before the Bell

A braille publisher's follow-up list. It schedules all expected transcription backward from each school's first day of class, and gives each school a last safe day to confirm its books.

- **Coordinators** work down a call list that has the most pressing school on top. They log calls, set a day to call back, and record each answer. If a larger order would make a school late, they're told before they save it.
- **The production manager** sets the pages per day, the working days and the holidays, and can try a pace before saving it. They also record finished pages, correct confirmed counts and invite people.
- **Everyone** sees the schedule, as a timeline of schools or a calendar of days, and sees each other's changes as they happen.

NOTES.md has the rules, and the questions that the brief leaves open.

## Starting it
You need Stet, and Node 22.15 or later.

    ADMIN_EMAIL=you@example.com ADMIN_PASSWORD=… stet run --watch

Open http://127.0.0.1:8081 and sign in with those, as the first production manager. Set the pace and the time zone under Production, and invite the coordinators under People. `stet run` prints the mail that it would send. The server also starts with no settings, but then nobody can sign in to a new one.

    stet prove --thorough             # proves the claims
    stet test --thorough --scripts    # runs the tests, some of which need Chromium
    stet accept                       # records the saved types, after they change

## What's proved
For any schools, pace and calendar that the scheduler is given (src/plan.stet, src/plan_promises.stet and src/timing.stet):
- No day has more pages than the shop completes in a day, and a day off has none.
- A declined order has no pages on any day.
- Every school is in the schedule once, and all the pages that are counted for it are done by its due day.
- Each school's work ends as late as its due day allows, or just where the next school's begins.
- None of a school's work falls on or before its last safe day, and some does by the next working day. This leaves out a backlog that runs back past the year 0.
- Every waiting school has a last safe day, and is marked as missed exactly when that's before today.

For every change that the server can make (src/state.stet):
- Only a production manager can alter, reopen, decline or remove a confirmed order.
- Only a production manager can record finished pages, remove a school, or set the pace and the days off.
- Nobody logs a call in someone else's name, and a history is never rewritten.

## What's checked on every save
A changed answer adds to the school's history, a history doesn't outlive its school, no school is listed twice for one first day, and no more pages are finished than were confirmed.

## What's only tested
- Which pages count for a waiting or a confirmed school, which dates are working days, and which school goes first. These are compared with a slow model that places one page at a time.
- That the scheduler is given the saved schools and settings, and the right "today".
- The pace that it would take to catch up, and the warning about a larger order.
- That visitors and people who have left see nothing, and that only a production manager changes accounts. Call notes are also private rows, which the compiler lets just one function open.
- That people can do what they're allowed to, even two at once, from an old screen, or through a lost reply or a crash.
- Everything on the page. The tests in src/screens/ read its figures and drawings back against a schedule that was worked out by hand. It hasn't been tried with a real screen reader.

## Finding your way
src/ is the server. Start with school.stet and plan.stet, and then state.stet and access.stet for who may do what. site/ is the page, with a file for each screen in site/src/.

The page uses Stet's look, data table, dialogs, toasts, tabs, menus, tooltips and combobox. The timeline and the calendar are drawn by hand, since there's no part for charts. The call list doesn't use the data table, because its order is the point and mustn't be sorted away. Nor do the short lists of orders, days off and people, which have no columns.

## Putting it online
Stet's pages are experimental.

For a hosting service, run `stet release --verify --target x86_64-linux-gnu` and then `stet deploy docker`, which adds a Dockerfile and out/backup. Ship everything in out/, and give it these settings. `stet doc DEPLOY BACKUPS` has the rest.
- HOST=0.0.0.0 serves other machines, and PORT is 8080 by default. HOSTS lists the names that people call it by, separated by commas, such as notes.example.com or a router's nas.lan or nas.fritz.box. The server refuses any other, apart from an address or a local name such as localhost.
- STET_BEHIND_PROXY=https says that a proxy in front of it handles TLS. With no proxy, as on a local network, set it to `none`. Passwords and cookies then travel unencrypted.
- DATA is the folder that it saves in, which has to be on a disk that lasts. After the first start, set DATA_THERE=1, so that it won't start empty if that disk is missing. Back it up with `out/backup --from FOLDER --to NEW_FOLDER`, and never with cp.
- ADMIN_EMAIL and ADMIN_PASSWORD add a production manager. Use an address that's yours, since its mail can reset the password. If no production manager can sign in, a new address adds another. They can demote or disable each other.
- SMTP is the mail relay's HOST:PORT, and SMTP_LOGIN is user:password@HOST if it needs a login. MAIL_FROM is the sender's address, and SITE_URL is where a mail's links lead.
