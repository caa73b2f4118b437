# Reviews

## January 8, 2027, at 9896a7d

Cases start on Friday, January 8, 2027, at 100 pages a day, Monday to Friday, with no days for shipping. Oak starts on January 25, and has confirmed 800 pages. Elm starts on February 1, and is waiting with 500 likely. Ann and Bob are coordinators.

### Bugs, worst first

**1. The pace that's said to meet every due day is too low once an order is overdue.**
- Input: Elm confirms 800, and the production manager records 600 of Oak's pages as finished. On Monday, January 25, they open Production.
- Right answer: 200 pages a day. The work plan does Oak's 200 overdue pages first, so 1,000 pages have to be done in the five working days before Elm's are due.
- What it did: it said "Meeting every due day that's still ahead would take 160 pages a day". With 160 saved, that advice goes away, and Elm is ready on February 2, 2 days late. Elm is still late at 199, and on time at 200.

**2. On a short screen, a change can make a school late with a warning that was never in view.**
- Input: in Chromium at 844 by 340, like a phone on its side, or 375 by 420, like one with its keyboard up. Ann edits Elm, types 800 as its estimate, and rightly gets no warning. She scrolls down and fills in "Books they're considering". A colleague adds Ash, for February 1 with 300 likely. Five seconds later, Ann presses Save once.
- Right answer: she's shown the warning about Oak before anything is saved. NOTES.md says that no change makes a school late "until the person has been shown a warning that names it".
- What it did: the warning appeared above the part of the dialog that she could see, and the only sign was that the fields moved down. Her first press saved and closed the dialog, and 300 of Oak's pages no longer fitted. At 375 by 553 the warning was in view.

**3. A coordinator can log calls under a colleague's name, using invisible characters.**
- Input: Ann goes by "ann". Bob sets his name to "nna", between U+202E and U+202C, which make text run from right to left. He logs a call to Elm.
- Right answer: the name is refused, or it doesn't read as Ann's. NOTES.md says that nobody logs a call in someone else's name, and excepts only look-alike letters from another alphabet.
- What it did: it saved the name. In Chromium, Elm's history shows his call and hers both as "ann", with nothing to tell them apart.

**4. A school can be listed twice for one first day, by typing its apostrophe another way.**
- Input: add "St. Mary's", and then, for the same first day, the same name with ´ (U+00B4), \` (U+0060) or ʼ (U+02BC) as its apostrophe.
- Right answer: each is refused, as it is with ’. NOTES.md says that names are the same if they differ only in how an apostrophe was typed.
- What it did: it added all four, so the school's pages are scheduled four times. Bob could also take the name "OʼNeil" while Ann went by "O'Neil".

### For the owner to decide
These may be deliberate, but each could hurt someone.
- **A coordinator can't undo their own confirmation.** Ann confirms Elm, and is offered no Undo, though the ticket offers it to whoever recorded an answer. It's the open question in NOTES.md. A confirmation on the wrong row still costs the day to call back.
- **A last safe day isn't safe while an order is overdue.** On January 25, with none of Oak's pages finished and Elm declined, add Fir, for February 8 with 300 likely. There's no warning, and Fir is under "Still have time", to answer by February 2. The same row says that confirming now would already be 1 day late.
- **An undo can bring an order back under a name that a coordinator chose.** The production manager declines Oak. Ann renames it Yew, adds a new Oak, and confirms 1 page for that. The manager's Undo then gives Yew the 800 pages. The screen does show the new name.
- **A new name is in no history,** even for a confirmed order, so nothing says who gave that order to Yew. NOTES.md says that every change to a confirmed order is there.
- **A missing space makes another school.** "St. Mary's" and "St.Mary's" were both added for one first day, as were "PS 118" and "PS118". A test expects that, but NOTES.md says that spacing doesn't count.
- **The production manager's Decline dialog doesn't say that the school has since confirmed.** Open it for Elm from the call list, and have Ann confirm 500. The first press says only that "this has changed", and the second declines the order. Undo can put it back.
- **Today counts whole, even once its pages are recorded,** which the owner has already accepted. With Oak at 1,200 pages and today's 100 finished, it's shown as ready on January 22, where the other 1,100 would really take until January 25, and be late.

### What I tried, and found nothing wrong in
- **The rules,** on the built server, against a model of my own that fills a day at a time. Over 1,824 random changes and undos, with several paces, weeks, closures and shipping days, every last safe day, ready day, cautious day and warning agreed. A save whose warning left out a school was always refused.
- **Access:** a visitor, a request from another site, a coordinator's calls on a confirmed order, and two managers disabling each other at once.
- **Repeats and restarts:** eight undos or confirmations at once, a repeated request, an undo after a kill or while offline, a clock set back, and a second server on the same data. With its log cut in half, the server starts on what's left, and says so in its output.
- **The page:** a screen left open past midnight, Back after the time to undo, a double click on Undo, a reload or a removal during typing, another language and time zone, a call list of over 200 schools on a phone, and random presses.
- **Size:** 100,000 pages at 1 a week, the first and last months of the calendar, and every time zone. With 2,000 schools and 20,000 calls, the call list's query took 0.1 seconds.

I didn't try an upgrade from an earlier release, a real mail relay, a real phone or a screen reader.
