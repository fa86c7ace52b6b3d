# Notes

## Open questions about the spec
None.

## Rules that must always hold
1. A minute is shown as shared exactly when every system in my set allows it. In the lasting view, that means every time that my clock shows it in the period, by each system's own clock on that date.
2. In either view, each window is as long as it can be, and none touches or overlaps another. One that crosses Sunday midnight is one window, not two.
3. Seeing a system's hours in another zone never gains or loses it a minute. The lasting view then leaves out those that it doesn't allow throughout.
4. The window that's marked as the longest is the longest.
5. Every local time that I copy out is the window that I chose, and lies within that system's own hours. In a lasting copy, that's by its season's clocks.
6. Each dated row is the same stretch of time as the "Next turn" line, by that system's own clock on that date, and that's the next turn of the window that I chose. It can be read only one way, even on the night of a clock change.
7. Without `--on`, a new copy never gives the dates of a turn that has already begun.
8. A plain window has a `!`, and its copy has the warning, exactly when it's overtaken. If it has none, every system in my set really allows every minute of its next turn, by that system's own clock on that date. No lasting window has one.
9. A lasting table warns me if a clock change comes partway through my window.
10. Every system in my set is in the catalog, and is in the set only once.
11. Typing a system's whole name and pressing Enter never adds a different system.
12. A stretch that names the same day at both ends is never read as running into the next week.

## Other rules
### The catalog and starting
- One bad row refuses the whole catalog, with its line number. So does a catalog with no systems. Other columns are ignored, but no two columns can have the same heading, in any case.
- Names can't be blank, have control characters or differ only in case. A name of nothing but invisible characters counts as blank.
- A system's hours may overlap, and those minutes count once.
- Hours are refused if they end as they start, as `Sat 02:00-02:00` does, or end earlier on the day that they start, as `Sat 22:00-Sat 02:00` does.
- `Sat 9:00-5:00` could be an office day. So hours are refused if they start before 13:00 and run past midnight to a one-digit hour from 1 to 9, with no day named for the end. `Sat 09:00-05:00` is overnight, and `Sat 11:00-10:00` is 23 hours.
- A date on which any zone in use or in the catalog isn't a whole number of minutes from UTC is refused.
- The machine's rules and the built-in ones are compared at the moment that the clocks are read. If the finder then asks for `--zone`, as README.md says, it doesn't start.
- There's no lasting view if either of the last two rules would refuse some moment of the period, or if the period reaches 9999-12-31, where the zones' rules end. `--until` is then refused. Without it, the plain view works as usual, and Ctrl-T gives the reason.
- The exit code is 2 for a bad option, zone or catalog, 1 if there's no terminal, and 130 after Ctrl-C, which prints nothing.

### The screen
- An empty set has no windows, and not the whole week. The set isn't saved.
- Windows are listed by when they start, from Monday 00:00. If several tie for the longest, the first is marked. Each change to the set or of the view selects it.
- After a system is removed, the one below it is highlighted, or the one above if it was the last.
- Apart from a system whose whole name was typed, the search leaves out those that are already in the set, and ignores case only if no capital is typed. With nothing typed, it lists the catalog in order.
- A whole name's case is ignored by Unicode's default rules, so `I` is the capital of `i`, and not of the Turkish `ı`. Spaces at its ends don't count, but accents do.
- Ctrl-T keeps the set and the search. It also works while a copy is shown, and closes it.
- The lasting view's week is titled with my zone's name, without an offset.
- In the plain view, the "Valid" line turns red if its clock change is within seven days. If several clocks change at that moment, it names mine, or else the first in the set.
- The screen says what `!` means while any window is overtaken, even one that's scrolled out of sight. The marks follow the set, and have no say in the windows, their order, the longest or the selection.
- A long name is cut short unless it's highlighted. On a screen of 44 by 24 or more, each window's times, length and marks are shown in full, on two lines if need be, and so is what `!` means. The set may be out of sight under 17 rows at 80 columns, and under about 21 rows at 44.

### The next turn and its dates
- The next turn begins at the window's first start at or after the moment that the clocks are read. So a window that began even a second earlier counts from its following start, and no `!` comes or goes as time passes.
- A turn that ends just as a clock changes isn't overtaken. It has its end as that clock was set before the change, and with the old offset if the row has offsets.
- `all week` has no start. So it has no dates, is never overtaken and is never cut by a clock change.
- In a date, midnight is 00:00 of the day that begins then.
- A copy also has no dates, and says why, if one would be outside the years 0000 to 9999, or if a system's zone isn't a whole number of minutes from UTC during the turn. If several systems stand in the way of the dates, it names the first in the set.
- The time of a copy only decides whether its turn has begun, and any other reason for having no dates comes first. A copy that I've made stays as it is.
- Sets don't reach 1,000 systems, so a copy of either kind is sent whole, with no warning about its size.

### The period and its seasons
- The period's first day is the date on my clock when the clocks are read. The minute that's under way then counts as shown, and the last day ends when the next one first starts.
- A minute that my clock repeats has to be allowed both times, and one that it skips isn't tested that week.
- A change of a zone's abbreviation alone isn't a clock change, and doesn't cut a season.
- A change cuts a turn if its time on the season's "From" line is inside the window, and not at either end of it. The period's own start and end aren't changes.
