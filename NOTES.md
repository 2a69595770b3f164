# Notes

## Rules that must always hold
1. A deeper dip never gives less fuel.
2. A dip at a depth that's in the table gives exactly the table's volume.
3. A dip outside the table is refused, and every dip inside it is accepted.
4. A leak is flagged when the loss exceeds the combined uncertainty, and only then.
5. A tank that lost nothing raises no alarm, however cold the night, as long as the curve is within
   the table's tolerance of its true volume, and each instrument is within its own.
6. Every delivery and sale between the first dip and the last is counted once, in its own period.
   Each of the others is counted in the report's "Not counted" line.
7. The uncertainty is the one that README.md documents, and no larger, so that it hides no more of a
   leak than it has to.
8. A gain is reported when it exceeds the combined uncertainty, and only then. So a tank that gained
   nothing never gets `GAIN`, on the same terms as in rule 5.
9. The table's tolerance changes only uncertainties and what follows from them, and raising it never
   raises a new alarm. At 0 it adds nothing to any uncertainty.
10. A file that has a row is refused if it's given by the same name as both deliveries and sales.

## Other rules that a user would notice
- Two identical rows in the deliveries or the sales are two movements, and both count.
- A number with too many decimal places is refused, and never rounded. The expansion may have seven,
  and a meter's or the table's tolerance three.
- Column names may be in any case. Blank lines, even with spaces or tabs, and spaces around a cell,
  are ignored. But a space outside a quoted cell's quotes refuses the file.
- A needed column that's named twice refuses the file. Other columns may share a name.
- A quoted cell may have a line break, unless its row's cells also hold as many commas as separate
  them. That refuses the file, since it's what stray quotes such as ditto marks make of two rows.
- A file with nothing in it is refused, because a failed export mustn't read as "no sales".
