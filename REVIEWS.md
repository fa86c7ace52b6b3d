# Reviews
Items 1, 2 and 4 of the first review, and 1, 3 and 6 of the second, have since been fixed. The owner has left the others as they are.

## 2027-01-07, at 23c0a85
**I found no bug.** I tried these on the built program, through a terminal:
- 1,500 drawn sessions near real clock changes, in both views and 19 zones, among them Lord Howe, Apia, Casablanca and Troll. All 4,457 copies agreed, apart from spacing, with a minute-by-minute model on Python's zone rules.
- Catalogs with a byte order mark, CRLF, repeated headings, bad rows or a cut end, and ones reached through a link or a pipe. Odd hours, a dozen forms of `TZ`, skipped days and midnights, and the years 0000 and 9999.
- About 40 odd names, typed and pasted from each panel. Copying twice, removing, switching views, keys that arrive together, and screens down to 1 by 1.
- 100,000 systems (0.1 s to start), a set of 999 over 731 days (14 ms a key), and 5,040 windows.

### For the owner to decide
NOTES.md or README.md allows each of these, but it could hurt an operator. The worst is first.

1. **A dated row can be misread on the night that its clock goes back,** since it has no offset. Take `ny,America/New_York,Sun 00:00-04:00` and `utc,UTC,Sun 06:00-06:45`, with `--zone UTC --on 2027-11-01`. ny's row is `2027-11-07 01:00 to 2027-11-07 01:45`. That means the second 01:00, and a team that takes the first goes down an hour early. With utc's hours at `Sun 05:30-06:30`, the row is `01:30 to 01:30`. Both copies have the `!` warning. With `Sun 05:00-06:00` there's no warning, and the row is `01:00 to 02:00`, though New York's clocks don't show 02:00 until an hour after the turn ends. Should such a row give its offsets?
2. **"Next turn" can be in the past,** since the clocks are read only at the start. With a system that allows `Thu 14:05-14:06`, I started at 14:04 on a Thursday and copied at 14:07. The copy gave 14:05 of that day, with no warning. A finder that's left open for days would do the same with any window. Should a copy say that its turn has begun?
3. **The machine's rules are compared with the built-in ones only if the catalog has a system in the machine's zone.** With `TZ=America/Vancouver`, the machine's rules at 2025b, `--on 2027-01-07` and just `a,UTC,Sat 12:00-14:00`, the window is Sat 04:00-Sat 06:00 (UTC-08:00), with no warning. With `--zone America/Vancouver` it's Sat 05:00-Sat 07:00 (UTC-07:00). The systems' rows are right either way, but the operator's own times are an hour out. Should that be refused too?
4. **Entering a whole name twice adds another system.** With `db` and `db-replica` in the catalog, `db`, Enter, `db`, Enter adds both, since the search leaves out the set. The windows narrow, and db-replica is in the copy. Should the search say that db is in the set already?

## 2027-01-07, at 65f2a6b
**I found no bug.** The review above mostly checked the copies, so I tried these on the built program, through a terminal:
- The screen: 400 drawn sessions with resizing, from 44 by 24 to 360 by 50. In about 27,000 screens, the strips, the day names and the highlighted row agreed with a Python model, and Enter and Delete acted on that row. The only surprise was item 4 below.
- All 598 zone names on this machine, through 2027-28 and 2037-38. The seasons matched Python's, except for 15 names in Canada, Cuba, Moldova and Morocco, where the built-in rules are newer and I had nothing to check them against. As the machine's zone with a system in it, just those 15 were refused.
- Searches in eight scripts, with accents, decomposed letters and punctuation. Pasting a 200 KB copy back into the search took 0.3 s.
- 26 odd ways to write hours, 13 odd files, and a catalog that was replaced while in use.
- Four signals, Ctrl-Z and `fg` in tmux, redirected input and output, and paging to the end of a plain copy of 999 systems.

### For the owner to decide
Nothing in NOTES.md or README.md rules these out, but each could hurt an operator. The worst is first.

1. **A lasting copy doesn't warn of a turn that a clock change cuts in two,** if both seasons are long. Take `ny,America/New_York,Sun 00:00-04:00` and `utc,UTC,Sun 05:00-07:00`, with `--zone UTC --on 2027-10-01 --until 2027-12-31`. ny's rows are `Sun 01:00-Sun 03:00` until 2027-11-07 06:00, and then `Sun 00:00-Sun 02:00`. That night, the turn runs from the first 01:00 to 02:00 in New York. A team that follows the first row comes back an hour late, and one that follows the second goes down an hour early. Should the copy name that night?
2. **No `--on` day gives the dates of a turn that a clock change moves later on the same day.** With the sample's auth-gateway and order-queue and `--zone UTC`, the set shares 2027-03-14 21:00 to 2027-03-15 01:00. With `--on 2027-03-13` or `2027-03-14`, the copy has the old times and "No dates". With `2027-03-15`, its next turn is 2027-03-21. So the dates that are easiest to get wrong have to be worked out by hand, unless the finder is started on the day, after the change. This bears on both open questions in NOTES.md. Should `--on` take a time too?
3. **Hours on a 12-hour clock can be read as overnight.** `Sat 9:00-5:00` is taken as Sat 09:00-Sun 05:00, which allows 20 hours where the team may have meant 8. README.md only shows hours of two digits. Should one digit be refused?
4. **A look at an empty lasting view takes the focus off the windows.** Take `mail,UTC,Sat 12:00-12:30`, `ny,America/New_York,Sat 07:00-08:00` and `utc,UTC,Sat 12:00-13:00`, with `--zone UTC --on 2027-01-07`. Add ny and utc, and press Tab, Ctrl-T, Ctrl-T and Enter. The focus is now in the search, so Enter adds mail, halves the window and copies nothing. The highlight does show the move. Should the focus come back?
5. **A system can be removed while the set is out of sight.** At 80 by 12, with auth-gateway and order-queue, Tab, Tab and Backspace remove order-queue. The windows widen, and nothing names the system that went. Should removing need the row to be in sight?
6. **A whole name in the wrong case can add another system.** With `db` and `DB-replica` in the catalog, `DB` and Enter add DB-replica, since a capital makes case count. Names can't differ only in case, so should a whole name always match?
