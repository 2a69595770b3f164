# Notes

## Rules that must always hold
1. A deeper dip never gives less fuel, and a dip at a depth that's in the table gives exactly the
   table's volume.
2. A dip outside the table is refused, even one of several at a time whose mean is inside. No dip
   inside it is refused for being too deep or too shallow.
3. A period is a `LEAK` exactly when its loss exceeds its uncertainty, and a `GAIN` exactly when its
   gain does. A run is a `SLOW LEAK` or a `SLOW GAIN` only if its own loss or gain exceeds its own
   uncertainty. So however cold the night, no period or run that lost nothing is called a leak, and
   none that gained nothing is called a gain, as long as the curve is within the table's tolerance
   of the tank's true volume, and each instrument is within its own.
4. The uncertainty is the one that README.md documents, and no larger, so that it hides no more of a
   leak than it has to.
5. Every delivery and sale between the first dip and the last is counted once, in its own period.
   Each of the others is counted in the report's "Not counted" line.
6. The table's tolerance changes only uncertainties and what follows from them. Raising it never
   gives a period a new alarm, and never turns exit code 0 into 1, though it may change which runs
   are reported.
7. Slow leaks are picked from the runs whose periods are all `ok`, by greatest excess and then
   fewest periods, until no excess above zero is left. Slow gains are picked likewise, by
   themselves. No period is in two slow leaks, or in two slow gains.
8. A report exits with 1 exactly when some period has a loss greater than its uncertainty, or with
   `--slow-leaks`, when some run between any two dips has.
9. A report from repeated dips is the one that their means would give, whatever the order of the
   rows at each time. A mean is rounded to 0.001 mm and 0.01 °C, with halves going up, and has the
   uncertainty of one dip.
10. Two dips at one time that differ by more than twice the dipstick's or the thermometer's
    tolerance refuse the file. So does a dip that's earlier than the one before, and so does having
    fewer than two different times. A line that's named is always the file's own.
11. A row is one line. Every line after the first that isn't blank is read as one row, or the file
    is refused, with exit code 2 and no report. A quoted cell that isn't closed on the line where it
    opens refuses the file, even on the first line, and that line is named.
12. A file is refused if its first line holds a date and time anywhere. That line is named, and the
    message says that a row may be joined to it, unless the line lacks a needed column.
13. A file that has a row is refused if it's given by the same name as both deliveries and sales.

## Other rules that a user would notice
- A number with too many decimal places is refused, and never rounded. The expansion may have seven,
  and a meter's or the table's tolerance three.
- Column names may be in any case. Blank lines, even with spaces or tabs, and spaces around a cell,
  are ignored. But a space outside a quoted cell's quotes refuses the file.
- A needed column that's named twice refuses the file. Other columns may share a name.
- A CR by itself refuses the file, unless it's inside a quoted cell or on a blank line.
- The first line is the first that isn't blank. A date and time in it goes by shape alone, so
  `9999-99-99 99:99` counts, and one with a small `t` doesn't. If that line isn't valid CSV either,
  the message gives both faults.
- A file with nothing in it is refused, because a failed export mustn't read as "no sales".
- Of several faulty dips, the first row that can't be read, or has a number out of range, is named,
  even if another fault is above it. If there's no such row, the first dip that's outside the table,
  out of order or in disagreement is named. One that both disagrees and is outside the table is said
  to disagree.
- Every count in the lines below the tables has commas: "Leak flagged in 1,200 of 3,000 periods."
- A run's rate that rounds to nothing is printed as `0.0`, even for a gain.
