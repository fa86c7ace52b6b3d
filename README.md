# Common Window Finder

This program finds the weekly slots in which a set of systems may all go down together. Each system's maintenance hours are recorded in its own time zone. You add systems by typing a few letters of their names, see the windows that they share in your zone, and copy one out in each system's local time.

## Finding a window
Build the program, and start it in a terminal with the sample catalog:

    stet build
    tmp/main sample/systems.csv --zone UTC --on 2027-01-07

Type `auth` and press Enter, and then type `oq` and press Enter. That adds auth-gateway and order-queue to the set, and the top of an 80-column screen shows what they share:

    █ = 3h, ▒ less       Mon     Tue     Wed     Thu     Fri     Sat     Sun
    Shared               ▒·······┊·····▒▒┊·····▒▒┊·······┊·······┊·······┊······▒
    Longest              ▒·······┊·······┊·······┊·······┊·······┊·······┊······▒

Press Tab and then Enter to copy the longest window:

    Weekly window of 4h: Sun 22:00-Mon 02:00 (UTC)
    Valid 2027-01-07 00:00 to 2027-03-14 07:00 (clocks change: America/New_York)

    Sun 17:00-Sun 21:00  auth-gateway  America/New_York, UTC-05:00
    Mon 07:00-Mon 11:00  order-queue   Asia/Tokyo, UTC+09:00

    Next turn: 2027-01-10 22:00 to 2027-01-11 02:00 (UTC)
    2027-01-10 17:00 to 2027-01-10 21:00  auth-gateway
    2027-01-11 07:00 to 2027-01-11 11:00  order-queue

The copy ends with the dates of the window's *next turn*, on your clock and then on each system's. It's shown on the screen, and goes to the clipboard if your terminal allows that (OSC 52). Press Ctrl-Q to quit, and it's printed too.

Without `--zone`, your zone is the machine's. The clocks are read once, when the finder starts. They're taken as they're set now, or with `--on`, as they are at the start of that day in your zone.

## The keys
| Key | What it does |
|-|-|
| letters, or a paste | Search, wherever the focus is. |
| Esc | Clears the search, or closes a copy. |
| Tab, Shift-Tab | Move between the search, the windows and the set. |
| Up, Down | Choose a match, a window or a system, or scroll a lasting copy. |
| Page Up, Page Down | Scroll any copy. |
| Enter | In the search, adds the match. In the windows, copies the window. |
| Delete, Backspace | In the set, removes the system. |
| Ctrl-T | Switches between the plain view and [the lasting view](#the-lasting-view), wherever the focus is. |
| Ctrl-Q | Quits, and prints the last window that you copied. |

A system whose whole name you've typed, in any case, is listed first. If it's in the set already, it's listed as `db (in the set)`, and Enter on it only clears the search.

## The catalog
The catalog is a CSV file with the columns `name`, `zone` and `hours`, as in [sample/systems.csv](sample/systems.csv). A zone is an IANA name, such as `Europe/Berlin` or `UTC`. Hours are `all week`, `never`, or any of these with `;` between them:

| Hours | Meaning |
|-|-|
| `Sat 02:00-04:00` | From 02:00 up to, but not including, 04:00. A day ends at `24:00`. |
| `Sun 22:00-02:00` | Into the next day. |
| `Mon-Fri 21:00-23:30`, `daily 01:00-07:00` | Starting on each of those days. |
| `Fri 18:00-Mon 06:00` | One stretch over several days. |

**Times are on the 24-hour clock,** so `Sat 2:00-4:00` is in the night. Hours that could mean two things are refused, with a message that says what to write.

## When the clocks change
Daylight saving moves the windows. So in the *plain* view, which you saw above, the "Valid" line gives the next clock change in your zone or in that of a system in the set. To see what comes after it, give `--on` a later day.

**A `!` marks a window that's *overtaken*,** which means that its next turn ends after that change. The change may happen not to move it. You can still copy it, and the copy then has a warning under its "Valid" line.

### The lasting view
To book one standing slot, press Ctrl-T. You then see only the windows that last through every clock change in a *period*. That runs from the moment that the clocks are read to the end of a last day in your zone, which is 365 days after the first. `--until` gives another last day, 14 to 731 days after the first, and starts in the lasting view.

    tmp/main sample/systems.csv --zone UTC --on 2027-01-07 --until 2027-12-31

Each clock change, in your zone or in that of a system in the set, cuts the period into *seasons*, and a copy has a table for each. With the same keys as before, the longest window is an hour shorter, and its copy begins like this:

    Weekly window of 3h: Sun 22:00-Mon 01:00 (UTC)
    Valid 2027-01-07 00:00 to the end of 2027-12-31, through every clock change

    From 2027-01-07 00:00 to 2027-03-14 07:00 (UTC)
    Sun 17:00-Sun 20:00  auth-gateway  America/New_York, UTC-05:00
    Mon 07:00-Mon 10:00  order-queue   Asia/Tokyo, UTC+09:00

    From 2027-03-14 07:00 to 2027-11-07 06:00 (UTC)
    Sun 18:00-Sun 21:00  auth-gateway  America/New_York, UTC-04:00
    Mon 07:00-Mon 10:00  order-queue   Asia/Tokyo, UTC+09:00

The week is on your wall clock. A system allows a minute *throughout* if, whenever your clock shows that minute in the period, its own clock shows a minute within its hours. Each system's strip shows those minutes, and the windows are the ones that the whole set shares.

## Rare cases
- **A plain copy says "No dates",** and why, if a clock change puts the next turn outside a system's hours, or if your own clock is changed before the turn ends. Without `--on`, it also does if you copy after the turn has begun, so start the finder again for the next one.
- **A dated row can differ from the table** in an overtaken window's copy, since it's by that system's clock as it really is on that date.
- **A dated row has an offset after both of its times** if the turn overlaps or touches the times that its clock runs through twice as it goes back.
- **A lasting window is shorter or longer for one night** if it covers an hour that your clock skips or repeats.
- **A lasting table doesn't hold for a turn that a clock change cuts in two,** so there's a warning under it. A season that has only part of the window has a warning in place of its table, and one that has none of it is left out.
- **Some terminals drop a very large copy** without a word, and keep the old clipboard. Use the text that's printed when you quit.
- **Zone rules are built into the program,** apart from the machine's own, so rebuild it with a newer toolchain when a country changes its rules. If the two sets of rules disagree about the machine's zone, and the catalog has a system there, the finder asks you for `--zone`.

[NOTES.md](NOTES.md) has the finer rules.

## What's proved, and what's only tested
The proofs take the zones' rules, and each system's zone and hours, as given. They show these things:
- A minute is in a window exactly when the set isn't empty and every system in it allows that minute, or in the lasting view, allows it throughout. No window touches or overlaps another, even across Sunday midnight.
- In the plain view, converting a system's hours to your zone keeps their total.
- Every system in the set is in the catalog, and is in the set once. When the search is run on a whole name, that system is the selected match.
- All the clocks are read at one moment, and each has its zone's exact offset. If a plain window isn't overtaken, every system in the set allows all of its next turn.
- A window's row is given "longest" exactly if it's the first of the longest, and `!` exactly if it's overtaken. Each strip is drawn from just the minutes that its title says.
- Each table in a copy has a row for each system, with the selected window in local time and within that system's hours. A plain table holds until the next clock change, and a lasting one through its season.
- Any dates in a copy are the window's next turn on each clock, and every system allows all of that turn. Without `--on`, they're never those of a turn that has begun.

The rest of what you see is only tested. That includes reading the catalog, finding the machine's zone, what each key does, and the search's other matches. It also includes whether each row, strip, table and lasting warning does appear, the "Valid" line, which reason "No dates" gives, and writing times and dates as text. Nothing can check that your terminal took a copy.

The tests compare the windows, the screen and the copies with slow models, around real clock changes. They also run the built program on 100,000 systems. `stet prove` checks the proofs, and `stet test --scripts` runs the tests.
