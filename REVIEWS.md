# Reviews

## January 8, 2027, at 9896a7d

Cases start on Friday, January 8, 2027, at 100 pages a day, Monday to Friday, with no days for shipping. Oak starts on January 25, and has confirmed 800 pages. Elm starts on February 1, and is waiting with 500 likely. Ann and Bob are coordinators.

### Bugs, worst first

**1. The pace that's said to meet every due day is too low once an order is overdue.**
- Input: Elm confirms 800, and the production manager records 600 of Oak's pages as finished. On Monday, January 25, they open Production.
- Right answer: 200 pages a day. The work plan does Oak's 200 overdue pages first, so 1,000 pages have to be done in the five working days before Elm's are due.
- What it did: it said "Meeting every due day that's still ahead would take 160 pages a day". With 160 saved, that advice goes away, and Elm is ready on February 2, 2 days late. Elm is still late at 199, and on time at 200.

**2. On a short screen, a change can make a school late with a warning that was never in view.**
- Input: in Chromium at 844 by 340, like a phone on its side, or 375 by 420, like one with its keyboard up. Ann edits Elm, types 800 as its estimate, and rightly gets no warning. She scrolls down and fills in "Books they're considering". A colleague adds Ash, for February 1 with 300 likely. Five seconds later, Ann presses Save once.
- Right answer: she's shown the warning about Oak before anything is saved. NOTES.md says that no change makes a school late "until the person has been shown a warning that names it".
- What it did: the warning appeared above the part of the dialog that she could see, and the only sign was that the fields moved down. Her first press saved and closed the dialog, and 300 of Oak's pages no longer fitted. At 375 by 553 the warning was in view.

**3. A coordinator can log calls under a colleague's name, using invisible characters.**
- Input: Ann goes by "ann". Bob sets his name to "nna", between U+202E and U+202C, which make text run from right to left. He logs a call to Elm.
- Right answer: the name is refused, or it doesn't read as Ann's. NOTES.md says that nobody logs a call in someone else's name, and excepts only look-alike letters from another alphabet.
- What it did: it saved the name. In Chromium, Elm's history shows his call and hers both as "ann", with nothing to tell them apart.

**4. A school can be listed twice for one first day, by typing its apostrophe another way.**
- Input: add "St. Mary's", and then, for the same first day, the same name with ´ (U+00B4), \` (U+0060) or ʼ (U+02BC) as its apostrophe.
- Right answer: each is refused, as it is with ’. NOTES.md says that names are the same if they differ only in how an apostrophe was typed.
- What it did: it added all four, so the school's pages are scheduled four times. Bob could also take the name "OʼNeil" while Ann went by "O'Neil".

### For the owner to decide
These may be deliberate, but each could hurt someone.
- **A coordinator can't undo their own confirmation.** Ann confirms Elm, and is offered no Undo, though the ticket offers it to whoever recorded an answer. It's the open question in NOTES.md. A confirmation on the wrong row still costs the day to call back.
- **A last safe day isn't safe while an order is overdue.** On January 25, with none of Oak's pages finished and Elm declined, add Fir, for February 8 with 300 likely. There's no warning, and Fir is under "Still have time", to answer by February 2. The same row says that confirming now would already be 1 day late.
- **An undo can bring an order back under a name that a coordinator chose.** The production manager declines Oak. Ann renames it Yew, adds a new Oak, and confirms 1 page for that. The manager's Undo then gives Yew the 800 pages. The screen does show the new name.
- **A new name is in no history,** even for a confirmed order, so nothing says who gave that order to Yew. NOTES.md says that every change to a confirmed order is there.
- **A missing space makes another school.** "St. Mary's" and "St.Mary's" were both added for one first day, as were "PS 118" and "PS118". A test expects that, but NOTES.md says that spacing doesn't count.
- **The production manager's Decline dialog doesn't say that the school has since confirmed.** Open it for Elm from the call list, and have Ann confirm 500. The first press says only that "this has changed", and the second declines the order. Undo can put it back.
- **Today counts whole, even once its pages are recorded,** which the owner has already accepted. With Oak at 1,200 pages and today's 100 finished, it's shown as ready on January 22, where the other 1,100 would really take until January 25, and be late.

### What I tried, and found nothing wrong in
- **The rules,** on the built server, against a model of my own that fills a day at a time. Over 1,824 random changes and undos, with several paces, weeks, closures and shipping days, every last safe day, ready day, cautious day and warning agreed. A save whose warning left out a school was always refused.
- **Access:** a visitor, a request from another site, a coordinator's calls on a confirmed order, and two managers disabling each other at once.
- **Repeats and restarts:** eight undos or confirmations at once, a repeated request, an undo after a kill or while offline, a clock set back, and a second server on the same data. With its log cut in half, the server starts on what's left, and says so in its output.
- **The page:** a screen left open past midnight, Back after the time to undo, a double click on Undo, a reload or a removal during typing, another language and time zone, a call list of over 200 schools on a phone, and random presses.
- **Size:** 100,000 pages at 1 a week, the first and last months of the calendar, and every time zone. With 2,000 schools and 20,000 calls, the call list's query took 0.1 seconds.

I didn't try an upgrade from an earlier release, a real mail relay, a real phone or a screen reader.

## January 8, 2027, a second review, at 65e5eee

The code hasn't changed, so the four bugs above are still open. I looked where that review didn't, and my cases start from the same office. Each bug here breaks the same rule as one above, but by a different input, so try both after a fix.

### Bugs, worst first

**1. Typing a count and pressing Enter goes past the warning before anyone could read it.**
- Input: in Chromium at 1280 by 900, with nobody else at work. Ann presses Confirm on Elm, types 5000 by mistake for 500, and presses Enter once. Her keys are 0.15 seconds apart, including the Enter.
- Right answer: nothing is saved until she has had the chance to read the warning and cancel. NOTES.md says that no change makes a school late "until the person has been shown a warning that names it", and that they "may go ahead or cancel".
- What it did: it confirmed 5,000 pages, which makes Elm 58 days late, and which Ann can't undo. The warning was drawn 0.13 seconds before her Enter, and was gone in under 0.2. With 0.1 seconds of network delay, it was drawn only 0.03 seconds before. With 0.4, the same keys were rightly stopped, and the warning stayed.

**2. It names a pace that meets "every due day that's still ahead" when no pace can.**
- Input: Elm confirms 600, and the production manager adds days off from January 8 to January 22. No order is overdue, and Oak's books are due on January 24.
- Right answer: it doesn't promise that. Oak's due day is 16 days ahead with no working day before it, so Oak is late even at 100,000 pages a day. Elm alone would take 280, since Oak's 800 pages go first.
- What it did: it said "Meeting every due day that's still ahead would take 120 pages a day". With 120 saved, Oak and Elm are both 9 days late. README.md admits a wrong pace only while an order is overdue.

**3. A blank braille cell makes a colleague's name, or a listed school's, count as a new one.**
- Input: Ann goes by "ann". Bob sets his name to "ann" followed by U+2800, which is the space in braille text, and logs a call to Elm. He then adds "Elm" followed by U+2800, for February 1 with 300 likely.
- Right answer: both are refused. NOTES.md says that names are the same if they differ only in spacing or invisible characters.
- What it did: it saved both. In Chromium, his call reads as "ann", with only a wider gap after it. The call list has two schools that read "Elm", and both are scheduled. The server also took "ann" followed by U+0001 or U+007F, and a name that's nothing but U+2800.

### For the owner to decide
These may be deliberate, but each could hurt someone.
- **Logging a call silently drops a promised call-back.** Ann logs a call with a call-back on January 12, and a colleague then logs "No answer". Their dialog doesn't show her day, its own field starts empty, and saving it clears the call-back.
- **Days off make orders late with no warning and no preview.** The dialog in bug 2 said nothing before it made both orders late. The pace at least has a preview.
- **The month's total suggests room that has gone.** Add Ash, for February 1 with 300 likely. The calendar says "1,600 of 2,100 pages scheduled" for January, though every day from today is full. The other 500 are on days that have passed.
- **An invitation that can't be used looks like any other.** When the relay refused an address, the page still said "The invitation is on its way", and only the server's log said otherwise. People lists that person as "Invited", as it does someone whose link has expired.
- **Nothing asks for the time zone.** Saving the pace clears the reminder and leaves UTC. Elm is then shown as missed at 4:10 PM in Los Angeles on January 22, its last safe day.
- **A disabled coordinator's schools still look followed up.** The call list and the school's screen give their name, with no sign that they've left.
- **Two terms of one school look alike under Production.** With a second Oak confirmed for February 8, neither row nor its Update dialog gives the first day, so finished pages can go on the wrong order.

### What I tried, and found nothing wrong in
- **Upgrades,** from builds of 79d71c5, c4c6c42 and 2a378be, each killed with orders, calls, days off and open invitations saved. The schools and their days were the same afterward, and an old order kept its place through a decline and its undo. Each older build started again on untouched data, refused it once there was a new answer, and lost nothing.
- **Mail,** with a relay of my own that hung, dropped the connection or refused an address, and with none set. An invitation was still sent after a kill, and not after it was withdrawn.
- **Accounts:** inviting a member's address or a malformed one, a link that's 40 days old, disabling its sender, an ADMIN_EMAIL that's already a member's, and a demotion or a disabling while the screen is open. Also a session that ends during a call's notes, Back after signing out, and signing in before the script has come.
- **Forms, in Chromium:** a colleague's change while Confirm, Remove, Reopen, Edit or Update is open, counts such as "1,200", "1.200" and "1e3", a note that's too long, and a double click on a closure's Remove.
- **Lists:** the Schools table's search, sort and filter, with odd names and addresses, a screen 320 wide, nine tabs at once, and printing or tabbing through a call list of 251 schools. A name of 120 letters with no space makes its school's screen scroll sideways, which I don't count.
- **Size:** with 2,000 schools and 30 closures of two months each, the call list's query took 0.2 seconds.

I couldn't try a backup, since `stet deploy docker` needs a tool that isn't installed here. I didn't try a relay with TLS, a real phone or a screen reader.
