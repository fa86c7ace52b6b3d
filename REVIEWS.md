# Reviews

## 2027-01-07, at 23c0a85
**I found no bug.** I tried these on the built program, through a terminal:
- 1,500 drawn sessions near real clock changes, in both views and 19 zones, among them Lord Howe, Apia, Casablanca and Troll. All 4,457 copies agreed, apart from spacing, with a minute-by-minute model on Python's zone rules.
- Catalogs with a byte order mark, CRLF, repeated headings, bad rows or a cut end, and ones reached through a link or a pipe. Odd hours, a dozen forms of `TZ`, skipped days and midnights, and the years 0000 and 9999.
- About 40 odd names, typed and pasted from each panel. Copying twice, removing, switching views, keys that arrive together, and screens down to 1 by 1.
- 100,000 systems (0.1 s to start), a set of 999 over 731 days (14 ms a key), and 5,040 windows.

### For the owner to decide
NOTES.md or README.md allows each of these, but it could hurt an operator. The worst is first.

1. **A dated row can be misread on the night that its clock goes back,** since it has no offset. Take `ny,America/New_York,Sun 00:00-04:00` and `utc,UTC,Sun 06:00-06:45`, with `--zone UTC --on 2027-11-01`. ny's row is `2027-11-07 01:00 to 2027-11-07 01:45`. That means the second 01:00, and a team that takes the first goes down an hour early. With utc's hours at `Sun 05:30-06:30`, the row is `01:30 to 01:30`. Both copies have the `!` warning. With `Sun 05:00-06:00` there's no warning, and the row is `01:00 to 02:00`, though New York's clocks don't show 02:00 until an hour after the turn ends. Should such a row give its offsets?
2. **"Next turn" can be in the past,** since the clocks are read only at the start. With a system that allows `Thu 14:05-14:06`, I started at 14:04 on a Thursday and copied at 14:07. The copy gave 14:05 of that day, with no warning. A finder that's left open for days would do the same with any window. Should a copy say that its turn has begun?
3. **The machine's rules are compared with the built-in ones only if the catalog has a system in the machine's zone.** With `TZ=America/Vancouver`, the machine's rules at 2025b, `--on 2027-01-07` and just `a,UTC,Sat 12:00-14:00`, the window is Sat 04:00-Sat 06:00 (UTC-08:00), with no warning. With `--zone America/Vancouver` it's Sat 05:00-Sat 07:00 (UTC-07:00). The systems' rows are right either way, but the operator's own times are an hour out. Should that be refused too?
4. **Entering a whole name twice adds another system.** With `db` and `db-replica` in the catalog, `db`, Enter, `db`, Enter adds both, since the search leaves out the set. The windows narrow, and db-replica is in the copy. Should the search say that db is in the set already?
