# Common Window Finder

Finds the weekly slots in which a set of systems may all go down together. Each system's maintenance hours are recorded in its own time zone. You add systems by typing a few letters of their names, see what they share in your zone, and copy a window out in each system's local time.

    stet build
    tmp/main sample/systems.csv --zone UTC --on 2027-01-07

Type `auth`, Enter, `oq`, Enter, and the top of the screen shows:

    █ = 3h, ▒ less       Mon     Tue     Wed     Thu     Fri     Sat     Sun
    Shared               ▒·······┊·····▒▒┊·····▒▒┊·······┊·······┊·······┊······▒
    Longest              ▒·······┊·······┊·······┊·······┊·······┊·······┊······▒

Then Tab and Enter copy the longest window:

    Weekly window of 4h: Sun 22:00-Mon 02:00 (UTC)
    Valid 2027-01-07 00:00 to 2027-03-14 07:00 (clocks change: America/New_York)

    Sun 17:00-Sun 21:00  auth-gateway  America/New_York, UTC-05:00
    Mon 07:00-Mon 11:00  order-queue   Asia/Tokyo, UTC+09:00

Without `--zone`, your zone is the machine's. Without `--on`, the clocks are as they're set now. **Daylight saving moves the windows,** so the screen and the copy say until when they hold. To see what comes after that, give `--on` a later day.

| Key | What it does |
|-|-|
| letters | Search, wherever the focus is. Esc clears the search. |
| Tab, Shift-Tab | Move between the search, the windows and the set. |
| Up, Down | Choose a match, a window or a system. |
| Enter | In the search, adds the match. In the windows, copies the window. |
| Delete, Backspace | In the set, removes the system. |
| Ctrl-Q | Quits, and prints the last window that you copied. |

Copying needs a terminal that lets programs set the clipboard (OSC 52). The text is shown on the screen as well.

## The catalog
It's a CSV file with the columns `name`, `zone` and `hours`. A zone is an IANA name, such as `Europe/Berlin` or `UTC`. Hours are `all week`, `never`, or any of these with `;` between them:

| Hours | Meaning |
|-|-|
| `Sat 02:00-04:00` | From 02:00 up to, but not including, 04:00. A day ends at `24:00`. |
| `Sun 22:00-02:00` | Into the next day. |
| `Mon-Fri 21:00-23:30`, `daily 01:00-07:00` | Starting on each of those days. |
| `Fri 18:00-Mon 06:00` | One stretch over several days. |

## What's proved
Given each system's hours and each zone's offset from UTC:
- A minute is in a window exactly when the set isn't empty and every system in it allows that minute.
- No window touches or overlaps another, even across Sunday midnight. So each is as long as it can be, and none is split there.
- Converting a system's hours to your zone keeps their total.
- The window that's picked as the longest is at least as long as every other.
- A window in a system's local time is the same stretch of time, and lies within that system's hours.
- Every system in the set is in the catalog, and in the set once. Removing one takes no shared minute from the rest.
- A strip's cell counts as full only if all of its minutes are allowed, and as empty only if none is.

Reading the catalog, looking up offsets and the next clock change, the search, the keys, and drawing or wording these results are only tested. The tests also compare the windows with a slow model, and run the built program on 100,000 systems. That a highlighted row exists is checked at run time.

Zone rules are built into the program, apart from the machine's own, so rebuild it with a newer toolchain when a country changes its rules.
