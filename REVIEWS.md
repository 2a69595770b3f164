# Reviews

## 2027-01-06, at b97aeae: no bug found

### What was tried

All of it was run through the built program.

- 4,000 drawn sets of files, against a new model in exact fractions, written from README.md's rules.
  They had repeated dips at and past twice the tolerances, differently written times, movements at a
  dip's time, periods from a millisecond to 500 years, and 860 slow leaks and gains. On straight
  tables every figure, verdict, run and exit code matched exactly, and on curved ones each period's
  figures were within 0.3 liters, since that model doesn't round its curve. Each of the 661 faulty
  dips was named by the right line.
- Odd times, numbers and options; a BOM, CR line ends, UTF-16, ditto marks and notes of several
  lines; a file's content twice, and a file cut short, piped or linked; closed and full output.
- Three million dips with half a million runs (4 s), two million of the largest sales, 200,000
  columns, and a quote left open for a million lines (each under a second).
- README.md's figures for the example's curve (27, 68 and 149 liters), against a true cylinder.

### Gaps, for the owner to decide

None is counted as a bug, but each could hurt a user. Unless it says otherwise, the table is `0,0`
and `3000,30000`, the options are those of README.md's example, and everything is at 15 °C.

1. **A file that's cut short can hide a leak, with no warning.** Dips of 2000 and 1980 mm give
   `LEAK`, 200 liters. If the last row is cut from `…,1980,15` to `…,1980,1`, they give `ok` and
   exit code 0. Refusing a last row with no line end would catch that, but also some sound files.
2. **A row that's entered twice can hide a leak, with no warning.** Dips of 2000 and 1900 mm and one
   sale of 500 liters give `LEAK`. With that row twice they give `ok`. NOTES.md says that both count.
3. **A delivery with a mistyped date can hide a leak from a script.** Two dips of 2000 mm and a
   delivery of 1,000 liters give `LEAK`. With its year a year early, they give `ok` and exit code 0.
   The "Not counted" line is the only sign.
4. **A row that's joined to the first line is lost, with no warning,** if it's the only row and the
   last column is a spare one. `time,liters,temperature_c,note2027-01-04 10:00,1000,15,Ann` reads as
   no deliveries, so the leak in 3 gives `ok`. Appending to a file with no line end would do that.
5. **A link gets past the check for one file given twice,** as README.md says of other paths. With
   the example's files and a link to its sales as `--deliveries`, a sound period gets `LEAK`.
6. **The default table tolerance of 0 can raise a false alarm,** as README.md says. With the
   example's table, filling from 30 to 100 mm with the true 430.4 liters gives `LEAK` (26.4 against
   25.2). With `--table-tolerance 30` it's `ok`.
7. **Clocks that go back raise a false alarm,** as README.md says. A sale of 1,000 liters at the
   second 01:10, after a dip at the first 01:30, gives `GAIN` and then `LEAK`.
8. **A busy tank can leak unflagged for good,** as README.md says. With 5,000 liters delivered and
   sold each day, 20 liters a day for 30 days gives exit code 0, even with `--slow-leaks` (600.0
   against 1013.7).

### Smaller things

- NOTES.md says that of several faulty dips the first is named, but a cell that's unreadable or out
  of range is named ahead of them all. With 2000 and 2010 mm at one time on lines 2 and 3, and
  190000 mm on line 4, line 4 is named and not the disagreement. The file is refused either way.
- An earlier dip is refused with "each dip must be later than the one before", though an equal time
  is now accepted.
- The open question in NOTES.md is as described: 2999 and 3001 mm at one time are refused.
