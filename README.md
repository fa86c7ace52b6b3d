# Common Window Finder

Finds the weekly slots in which a set of systems may all go down together. Each system's maintenance hours are recorded in its own time zone. You add systems by typing a few letters of their names, see what they share in your zone, and copy a window out in each system's local time.

    stet build
    tmp/main sample/systems.csv --zone UTC --on 2027-01-07

Type `auth`, Enter, `oq`, Enter, and the top of the screen shows:

    █ = 3h, ▒ less       Mon     Tue     Wed     Thu     Fri     Sat     Sun
    Shared               ▒·······┊·····▒▒┊·····▒▒┊·······┊·······┊·······┊······▒
    Longest              ▒·······┊·······┊·······┊·······┊·······┊·······┊······▒

Then Tab and Enter copy the longest window:

    Weekly window of 4h: Sun 22:00-Mon 02:00 (UTC)
    Valid 2027-01-07 00:00 to 2027-03-14 07:00 (clocks change: America/New_York)

    Sun 17:00-Sun 21:00  auth-gateway  America/New_York, UTC-05:00
    Mon 07:00-Mon 11:00  order-queue   Asia/Tokyo, UTC+09:00

    Next turn: 2027-01-10 22:00 to 2027-01-11 02:00 (UTC)
    2027-01-10 17:00 to 2027-01-10 21:00  auth-gateway
    2027-01-11 07:00 to 2027-01-11 11:00  order-queue

The copy ends with the dates of the window's *next turn*, on your clock and then on each system's. The next turn begins at the window's first start at or after the moment that the clocks are read, so one that's under way counts from its following start. Midnight is 00:00 of the day that begins then. `all week` has no start, and so no dates.

Without `--zone`, your zone is the machine's. The clocks are as they're set now, or with `--on`, as they are at the start of that day in your zone. **Daylight saving moves the windows,** so the screen and the copy say until when they hold. To see what comes after that, give `--on` a later day, or use [the lasting view](#the-lasting-view).

**A `!` marks a window that a clock change overtakes,** which means that its next turn ends after the change on the "Valid" line. Ending exactly at the change is fine, and `all week` is never overtaken. You can still copy a marked window, and the copy then has this under its "Valid" line:

    Warning: the clocks change before this window next ends. Check its times.

This is a warning by one simple rule, so it may mark a window that the change happens not to move.

A dated row is by that system's clock as it really is on that date, so in a marked window's copy it can differ from the table. **If the change puts the turn outside a system's hours, or your own clock is changed before the turn ends, the copy has no dates.** It says why in their place:

    No dates: the clock change puts the next turn outside auth-gateway's hours.

The clocks are read only when the finder starts. So without `--on`, if you copy a window later than the start of that turn, it has this in place of its dates. A copy that you've already made stays as it is.

    No dates: that turn has already begun. Start the finder again for the next one.

When a clock goes back, it runs through the same times twice. If the turn overlaps or touches either run, that system's row has the offset after both of its times:

    2027-11-07 01:30 (UTC-04:00) to 2027-11-07 01:15 (UTC-05:00)  auth-gateway

| Key | What it does |
|-|-|
| letters, or a paste | Search, wherever the focus is. |
| Esc | Clears the search. |
| Tab, Shift-Tab | Move between the search, the windows and the set. |
| Up, Down | Choose a match, a window or a system, or scroll a lasting copy. |
| Enter | In the search, adds the match. In the windows, copies the window. |
| Delete, Backspace | In the set, removes the system. |
| Ctrl-T | Switches between the plain view and the lasting view, wherever the focus is. |
| Ctrl-Q | Quits, and prints the last window that you copied. |

A system whose whole name you've typed, in any case, is listed first. If it's in the set already, it's listed as `db (in the set)`, and Enter on it only clears the search.

Copying needs a terminal that lets programs set the clipboard (OSC 52). Some terminals drop a very large copy without a word, and keep the old clipboard. The text is shown on the screen as well, and the last copy is printed on quitting.

## The lasting view
To book one standing slot, press Ctrl-T. The *plain* view above gives way to the windows that last through every clock change in a *period*. That runs from the moment that the clocks are read to the end of a last day in your zone, which is 365 days after the first. `--until` gives another last day, 14 to 731 days after the first, and starts in the lasting view.

    tmp/main sample/systems.csv --zone UTC --on 2027-01-07 --until 2027-12-31

With the same two systems, the longest window is an hour shorter than before, and its copy is:

    Weekly window of 3h: Sun 22:00-Mon 01:00 (UTC)
    Valid 2027-01-07 00:00 to the end of 2027-12-31, through every clock change

    From 2027-01-07 00:00 to 2027-03-14 07:00 (UTC)
    Sun 17:00-Sun 20:00  auth-gateway  America/New_York, UTC-05:00
    Mon 07:00-Mon 10:00  order-queue   Asia/Tokyo, UTC+09:00

    From 2027-03-14 07:00 to 2027-11-07 06:00 (UTC)
    Sun 18:00-Sun 21:00  auth-gateway  America/New_York, UTC-04:00
    Mon 07:00-Mon 10:00  order-queue   Asia/Tokyo, UTC+09:00

    From 2027-11-07 06:00 to 2028-01-01 00:00 (UTC)
    Sun 17:00-Sun 20:00  auth-gateway  America/New_York, UTC-05:00
    Mon 07:00-Mon 10:00  order-queue   Asia/Tokyo, UTC+09:00

The week is on your wall clock. A system allows a minute *throughout* if, whenever your clock shows that minute in the period, its own clock shows a minute within its hours. Each system's strip shows those minutes, and the windows are the ones that the whole set shares. No window has a `!`.

Only real moments count, so clocks that are out of step for a Sunday morning cost nothing on Tuesday. A minute that your clock repeats has to be allowed both times, and one that it skips isn't tested that week. So **a window that covers an hour that your clock skips or repeats is shorter or longer that night.**

Each clock change, in your zone or in that of a system in the set, cuts the period into *seasons*, and the copy has a table for each. A season in which your clock never shows the window is left out. One in which it shows only some of the window has this in place of its table:

    Only part of the window falls here. Check its times.

**A table doesn't hold for a turn that a clock change cuts in two.** So if a change's time on a season's "From" line is inside the window, and not at either end of it, there's a warning for it under that season's table. The period's own start and end aren't changes, and `all week` is never cut.

    Warning: a clock change cuts the turn at 2027-03-14 10:00. Check its times.

## The catalog
It's a CSV file with the columns `name`, `zone` and `hours`. A zone is an IANA name, such as `Europe/Berlin` or `UTC`. Hours are `all week`, `never`, or any of these with `;` between them:

| Hours | Meaning |
|-|-|
| `Sat 02:00-04:00` | From 02:00 up to, but not including, 04:00. A day ends at `24:00`. |
| `Sun 22:00-02:00` | Into the next day. |
| `Mon-Fri 21:00-23:30`, `daily 01:00-07:00` | Starting on each of those days. |
| `Fri 18:00-Mon 06:00` | One stretch over several days. |

A stretch that ends earlier on the day that it starts, such as `Sat 22:00-Sat 02:00`, is refused. For one night, write `Sat 22:00-Sun 02:00`. For most of a week, write two parts, as in `Sat 22:00-Mon 00:00; Mon 00:00-Sat 02:00`.

Times are on the 24-hour clock. `Sat 9:00-5:00` could be an office day, so hours are refused if they start before 13:00 and run past midnight to a one-digit hour from 1 to 9, with no day named for the end. Write `Sat 09:00-17:00`, or for overnight, `Sat 09:00-05:00`. **All other hours are taken as 24-hour,** so `Sat 2:00-4:00` is in the night, and `Sat 11:00-10:00` is 23 hours.

## What's proved
The proofs take each zone's rules, and each system's name, zone and hours, as given. Reading the catalog is only tested, including the refusal of 12-hour times, apart from two rules: no two names differ only in case, and once its days and times are read, a stretch with the same day at both ends never runs past that day.

**The plain windows,** with every clock as it was read:
- A minute is in a window exactly when the set isn't empty and every system in it allows that minute.
- No window touches or overlaps another, even across Sunday midnight. So each is as long as it can be, and none is split there.
- Converting a system's hours to your zone keeps their total.

**The lasting windows:**
- A minute is in a window exactly when the set isn't empty and, at every moment of the period at which your clock shows that minute, every system in the set allows what its own clock shows.
- No window touches or overlaps another, even across Sunday midnight, and none counts as overtaken.
- The period runs from the moment that the clocks are read to the end of its last day in your zone. That's the `--until` day, which is 14 to 731 days after the first, or else 365 days after it.

Handing that period to the screen, starting in the lasting view with `--until`, and the messages that refuse a period are only tested.

**The set,** in either view: every system in it is in the catalog, and in the set once. Removing one takes no shared minute from the rest.

**The clocks:**
- Your clock and every system's are read at one moment: now, or the start of the `--on` day in your zone.
- Each has its zone's exact offset, from that moment until its next change. With `--zone`, yours is the zone that you gave.
- The change that's found for the set is the first one in your zone or in that of a system in the set.
- A plain window counts as overtaken exactly when it isn't `all week` and its next turn ends after that change.
- If a plain window isn't overtaken, every system in the set allows every moment of its next turn, by its zone's rules on that date.

Finding the machine's zone and comparing its rules with the built-in ones are only tested. So is the "Valid" line, on the screen and in a copy, including the dates and the zone that it gives.

**The screen:**
- A row in the list of windows gets the "longest" mark exactly if its window is the first of the longest, and a `!` exactly if its window is overtaken.
- The Shared, Longest and Selected strips are drawn from just the minutes that their titles say. A system's strip is drawn from its own hours in your zone, or in the lasting view, from what it allows throughout.
- A cell is solid exactly if all of its minutes are in the strip, and shaded exactly if only some are.
- When the search is run on a system's whole name, in any case, that system is the selected match. No other match is in the set.
- Adding or removing changes the set by the selected system alone, and a change to the set selects the longest window.
- Switching views keeps the set and the search, and selects the longest window.

These are about what the terminal library is asked to draw. That every row and strip does appear, where it lands under the day names, which row is highlighted, the line that says what `!` means, the pointer to Ctrl-T, that the search is run after each letter, its other matches and their order, the `(in the set)` note, scrolling, and what each key does are only tested. That a selected row exists is checked at run time.

**The copy:**
- Each copy sends the clipboard one text, made afresh from the selected window, the set and, without `--on`, the time, as they are then. Nothing else on the screen writes to the clipboard.
- Under a plain copy's "Valid" line is the warning if the window is overtaken, and a blank line if it isn't.
- Each table has a row for each system, with that window in the system's local time beside its name.
- That local time is the same stretch of time as the window, and lies within the system's hours. A plain table is sure to be right only until the next clock change, and a lasting one all through its season.
- The seasons leave out no moment of the period, and each but the last ends at a clock change. A table is made only for a season in which your clock shows all of the window.
- The changes that are found to cut a season's turns are just those at its two ends that come after the start of a turn and before its end, on your clock as it's set in that season. The period's own ends and `all week` have none. Putting their warnings under the table is only tested.

**The dates** at the end of a plain copy:
- The "Next turn" line has the start and the end of the selected window's next turn, on your clock.
- Each system has a row with that start and end on its own clock, and its hours allow the whole turn. A turn that ends just as a clock changes has its end by the old time.
- A row has offsets exactly if the turn overlaps or touches either run through times that its clock repeats. They make its times the turn's own start and end, and a row without them never looks shorter than the turn. That a row without them can be read only one way is only tested.
- Without `--on`, a copy has no dates if the machine's clock is past the turn's start as you copy.
- `all week` has no dates. Any other window has them, unless:
  - without `--on`, the turn has begun
  - your clock is changed before the turn ends
  - a system doesn't allow all of the turn
  - a system's zone isn't a whole number of minutes from UTC during the turn
  - the turn is outside the years 0000 to 9999, or within eight days of either end of them.

The rest of a copy is only tested: that each table and season does appear, the headings, the zone labels, which reason a "No dates" line gives and its wording, the order of the dated rows, the layout, writing times, dates and offsets as text, and printing the copy when you quit. Nothing can check that your terminal took the text.

The tests compare the windows with one slow model, and the screen and the clipboard with another, through generated sessions in zones far from UTC. A third steps through real dates around clock changes, to check the marks, the warning and the dates. A fourth steps through every minute of a period, to check the lasting windows, strips, copies and warnings. Dated rows are read back as a team would read them, around clock changes of half an hour to a day. The tests also run the built program on 100,000 systems, and with 200 in a lasting set.

Zone rules are built into the program, apart from the machine's own, so rebuild it with a newer toolchain when a country changes its rules. If the catalog has a system in the machine's zone, and the two sets of rules put that zone at different times, the program says so and doesn't start without `--zone`. If they only differ later in the period, it's just the lasting view that's refused.
