# Reviews

## 2027-01-06, at 359a188: one bug found

This review looked where the one below didn't. Unless it says otherwise, the table is `0,0` and
`3000,30000`, the options are those of README.md's example, the dips are at 06:00 and 20:00 on
2027-01-04, and everything is at 15 °C.

### The bug: a ditto mark on a short row loses the next row, with no warning

**Input.** Dips of 2000 and 2200 mm, no sales, and these deliveries. Line 3 has no note, and its
last comma is left off, as it may be when typed by hand.

```text
time,liters,temperature_c,by,note
2027-01-04 09:00,1000,15,Ann,first load
2027-01-04 10:00,1000,15,"
2027-01-04 11:00,1000,15,",late
```

**The right answer** is a refusal that names line 3, or else 3000.0 delivered, a loss of 1000.0 and
`LEAK`. README.md says, "Whatever a file's other columns hold, every row is read or the file is
refused", and rule 6 in NOTES.md says that every delivery is counted. Either slip alone, the ditto
marks or the short row, is refused. NOTES.md's rule for quoted line breaks lets this file through as
it's worded, but it's there to stop ditto marks from joining two rows.

**The program** printed 2000.0 delivered, a loss of 0.0, `ok` and "No leak flagged in 1 period.",
with no "Not counted" line, and exited with 0.

- As the sales, with dips of 2000 and 1700 mm, that file gives a sound tank `LEAK`, 1,000 liters.
- A dip is lost in the same way. Three dips of 2000, 2000 and 1900 mm, laid out like that, give one
  period and exit code 0. So does a last dip of 3900 mm, which is outside the table.

### What was tried

All of it was run through the built program, and only the first found a bug.

- All 2,197 files of three rows whose two spare cells hold a word, a ditto mark or nothing, or are
  left off. A row was lost in 32, and in none whose rows all had every cell.
- The ticket's rule that accepted files report as before: 1,500 drawn sets of files gave the same
  bytes and exit codes as a build of 049661e.
- 1,000 drawn tables with flat stretches, steps of a micrometer and up to a billion liters, against
  Steffen's curve in exact fractions. Each dip was within 0.051 liters, rounding included.
- README.md's advice to drop every second entry, on 48 tables of cylinders and spheres. It never
  fell short of the true error by more than 0.02 liters.
- Numbers with exponents, signs, non-ASCII digits or more than 64 bits; times with a zone, 24:00 or
  a leap second; the years 0000 and 9999; `--help` as a value; file names that aren't UTF-8.
- Three million table entries, numbers of ten million digits, a note of two million lines (each
  under a second), and 5,000 rows of 16,384 columns (3.5 s).

### More gaps, for the owner to decide

1. **A comma in a number can hide a leak, with no warning,** if the row also leaves off a spare last
   cell. Under `time,liters,temperature_c,note`, the delivery `2027-01-04 10:00,1,000,15` is 1 liter
   at 0 °C, so two dips of 2000 mm give `ok` and not `LEAK`. A dip written `1980,5,15` is likewise
   1980 mm at 5 °C. Both are valid CSV, so this isn't counted as a bug.
2. **Temperatures in Fahrenheit are in range, and can hide a leak.** 2000 mm at 15 °C and then
   1970 mm at 5 °C give `LEAK`, 134.5 liters. Written as 59 and 41, they give `ok` and exit code 0.
3. **One unrecorded delivery can hide a slow leak,** though README.md gives that as a reason for
   searching only `ok` periods. Daily dips of 2000, 1997.5, 1995, 2092.5, 2090 and 2087.5 mm, with
   1,000 liters delivered in the third period, give `SLOW LEAK` (125.0 against 60.8). Without that
   row, the period is a `GAIN`, the runs on each side are too short, and the exit code is 0. That's
   the search that the ticket asked for.
4. **Gap 4 below isn't limited to one row.** If the last column is a spare one, and the line ends
   have become spaces, U+0085 or U+2028, a whole file of deliveries reads as none, with no warning.
5. **A sound export can be refused,** as NOTES.md's rule for quotes implies. In a file of four
   columns, one quoted address of two lines with three commas is enough.

## 2027-01-06, at b97aeae: no bug found

### What was tried

All of it was run through the built program.

- 4,000 drawn sets of files, against a new model in exact fractions, written from README.md's rules.
  They had repeated dips at and past twice the tolerances, differently written times, movements at a
  dip's time, periods from a millisecond to 500 years, and 860 slow leaks and gains. On straight
  tables every figure, verdict, run and exit code matched exactly, and on curved ones each period's
  figures were within 0.3 liters, since that model doesn't round its curve. Each of the 661 faulty
  dips was named by the right line.
- Odd times, numbers and options; a BOM, CR line ends, UTF-16, ditto marks and notes of several
  lines; a file's content twice, and a file cut short, piped or linked; closed and full output.
- Three million dips with half a million runs (4 s), two million of the largest sales, 200,000
  columns, and a quote left open for a million lines (each under a second).
- README.md's figures for the example's curve (27, 68 and 149 liters), against a true cylinder.

### Gaps, for the owner to decide

None is counted as a bug, but each could hurt a user. Unless it says otherwise, the table is `0,0`
and `3000,30000`, the options are those of README.md's example, and everything is at 15 °C.

1. **A file that's cut short can hide a leak, with no warning.** Dips of 2000 and 1980 mm give
   `LEAK`, 200 liters. If the last row is cut from `…,1980,15` to `…,1980,1`, they give `ok` and
   exit code 0. Refusing a last row with no line end would catch that, but also some sound files.
2. **A row that's entered twice can hide a leak, with no warning.** Dips of 2000 and 1900 mm and one
   sale of 500 liters give `LEAK`. With that row twice they give `ok`. NOTES.md says that both count.
3. **A delivery with a mistyped date can hide a leak from a script.** Two dips of 2000 mm and a
   delivery of 1,000 liters give `LEAK`. With its year a year early, they give `ok` and exit code 0.
   The "Not counted" line is the only sign.
4. **A row that's joined to the first line is lost, with no warning,** if it's the only row and the
   last column is a spare one. `time,liters,temperature_c,note2027-01-04 10:00,1000,15,Ann` reads as
   no deliveries, so the leak in 3 gives `ok`. Appending to a file with no line end would do that.
5. **A link gets past the check for one file given twice,** as README.md says of other paths. With
   the example's files and a link to its sales as `--deliveries`, a sound period gets `LEAK`.
6. **The default table tolerance of 0 can raise a false alarm,** as README.md says. With the
   example's table, filling from 30 to 100 mm with the true 430.4 liters gives `LEAK` (26.4 against
   25.2). With `--table-tolerance 30` it's `ok`.
7. **Clocks that go back raise a false alarm,** as README.md says. A sale of 1,000 liters at the
   second 01:10, after a dip at the first 01:30, gives `GAIN` and then `LEAK`.
8. **A busy tank can leak unflagged for good,** as README.md says. With 5,000 liters delivered and
   sold each day, 20 liters a day for 30 days gives exit code 0, even with `--slow-leaks` (600.0
   against 1013.7).

### Smaller things

- NOTES.md says that of several faulty dips the first is named, but a cell that's unreadable or out
  of range is named ahead of them all. With 2000 and 2010 mm at one time on lines 2 and 3, and
  190000 mm on line 4, line 4 is named and not the disagreement. The file is refused either way.
- An earlier dip is refused with "each dip must be later than the one before", though an equal time
  is now accepted.
- The open question in NOTES.md is as described: 2999 and 3001 mm at one time are refused.
