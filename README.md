# tankdip

tankdip is a command for fuel depot staff who need to know whether a tank is leaking. It compares
each change in the tank's stock with what was delivered and sold, and flags a leak only when the
loss is more than the instruments' errors can explain.

It works from two kinds of measurement, along with your deliveries and sales:

- A **dip** is a reading of the fuel's depth, taken with a dipstick. You write it down with the time
  and the fuel's temperature.
- A **strapping table** lists how many liters the tank holds at known depths, and usually comes with
  the tank's calibration certificate. tankdip draws a smooth curve through its entries, which turns
  each dip into liters.

Fuel shrinks as it cools, so every volume is corrected to one reference temperature, and a cold
night doesn't look like a leak.

## Running it

From the project's top folder, build the command and run it on the example's four files. The other
options say how much the fuel expands, and how far off each instrument can be.

    stet build
    tmp/main --table example/table.csv --dips example/dips.csv \
      --deliveries example/deliveries.csv --sales example/sales.csv \
      --expansion 0.00084 --dipstick 2 --thermometer 0.5 --delivery-meter 0.3 --sales-meter 0.25

```text
Liters at 15 °C

From              To                Opening  Delivered    Sold  Closing   Loss  Uncertainty  Verdict
2027-01-04 06:00  2027-01-04 20:00  28006.6        0.0  4044.0  23956.5    6.1        105.6  ok
2027-01-04 20:00  2027-01-05 06:00  23956.5        0.0     0.0  23949.8    6.7         94.9  ok
2027-01-05 06:00  2027-01-06 06:00  23949.8    12055.4  4719.4  31293.0   -7.2        146.7  ok
2027-01-06 06:00  2027-01-07 06:00  31293.0        0.0  4064.7  26914.9  313.4        102.9  LEAK

Leak flagged in 1 of 4 periods.
```

Each row is a **period**, which runs from one dip to the next. Its **loss** is opening + delivered −
sold − closing, and its **uncertainty** is the most that the instruments' errors could account for.

In the second period the temperature fell by 9 °C overnight. The fuel shrank, so the dip showed 186
liters less, but no alarm was raised. In the last, 313.4 liters went missing, and the instruments
can explain only 102.9.

| Verdict | Meaning |
|-|-|
| `ok` | The instruments can explain the difference. A loss that equals the uncertainty is `ok`. |
| `LEAK` | The loss is greater than the uncertainty. Theft or an unrecorded sale looks the same. |
| `GAIN` | The gain is greater than the uncertainty. Look for water or an unrecorded delivery. |

The command exits with 0 if no leak is flagged, 1 if a leak or a [slow leak](#slow-leaks) is, 2 if
an option or a file is refused, and 3 if the report couldn't be written. If it's piped to a program
that stops reading, it exits with 141. A crash gives 101, or 102 if memory ran out.

## Faulty records can hide a leak

A verdict is only as good as your records. tankdip refuses the faults that it can recognize, but it
can't recognize these, and each can hide a leak or raise a false alarm.

- **A delivery or sale may be missing, entered twice or wrongly dated.** Two identical rows both
  count. A row that's dated outside every period isn't counted, and exit code 0 doesn't mean that
  every row was, so look for a "Not counted" line at the end of the report.
- **A file may be cut short.** If what's left is valid, it's taken as complete.
- **Temperatures have to be in Celsius.** One in Fahrenheit is usually in range, and can hide a
  leak.
- **Numbers take a decimal point and no commas.** Write `1000` and `1980.5`, not `1,000` or
  `1980,5`, since such a slip isn't always caught. Under `time,liters,temperature_c,note`, the row
  `2027-01-04 10:00,1,000,15` is valid, and is read as 1 liter at 0 °C with the note "15". If you
  give every row all its cells, even empty ones, the extra comma refuses the file.
- **A row can still be lost inside a line that's valid as one row.** That happens if ditto marks
  (`"`) stand on both sides of a lone CR, or if two short rows are joined and have just the first
  line's number of cells. Give every row all its cells, and end lines in LF or CR LF.
- **Every file has to use the same clock.** Use one that isn't put back for the winter, or a sale in
  the repeated hour can land on the wrong side of a dip.
- **Dips from before and after a delivery or a sale need different times.** Dips at one time are
  taken as [repeats](#repeated-dips) of one reading.
- **The same rows may be given as both deliveries and sales,** and then they cancel out. One file is
  refused as both, but that goes by the two names as you wrote them. A copy or another path to the
  same file, such as `./sales.csv` beside `sales.csv`, isn't recognized.
- **A `LEAK` or `GAIN` period splits the search for slow leaks, and can hide one,** since the
  stretches on each side may be too short to show it. One unrecorded delivery is enough, and the
  exit code may then be 0. So put your records right, and run the command again.

## Options

Four options name the [files](#files), and the rest are below. All but `--reference`,
`--table-tolerance` and `--slow-leaks` are required. None that takes a value can be given twice, so
put all your sales in one file. A **tolerance** is the most that a reading can be off by, either
way, including what's lost by reading to the nearest mark.

| Option | Meaning | Range |
|-|-|-|
| `--expansion` | The fuel's expansion for each °C, such as 0.00084 for diesel | 0 to 0.004 |
| `--reference` | The temperature that liters are corrected to, 15 °C by default | 0 to 50 |
| `--dipstick` | The dipstick's tolerance, in mm | 0 to 100,000 |
| `--thermometer` | The tolerance of every temperature, in °C | 0 to 20 |
| `--delivery-meter`, `--sales-meter` | Each meter's tolerance, in percent of its reading | 0 to 100 |
| `--table-tolerance` | The most that the curve's volume can be off by at any depth, in liters, 0 by default | 0 to 1,000,000 |
| `--slow-leaks` | Also search for [slow leaks](#slow-leaks) and gains | No value |

### Choosing the table's tolerance

Without `--table-tolerance` the curve is taken as exact, so a coarse or old table can still raise a
false alarm. Give a figure that covers both the error in the table's entries, which its calibration
certificate should state, and the curve's error between them.

- The curve's error is largest where the tank's width changes fastest, as in a round tank that's
  nearly empty or full. The example's curve is up to 27 liters out within 100 mm of either end, so
  30 suits it. With an entry only every 300 mm, it would be up to 149 liters out.
- To measure it, enter dips between the entries, at the reference temperature, and compare the
  report's liters with the tank's dimensions or a finer table. If you have neither, drop every
  second entry but keep both ends, and see how far the curve misses those you dropped. For a round
  tank that errs on the high side: it gives 68 liters for the example.
- The dipstick's error is cut off at the table's ends, and a dip there is accepted. If your level
  may really be past an end, add the most that the volume there could differ from that entry's.

Give no more than you need. It counts for both dips of every period, so it adds about twice its size
to the uncertainty, and a leak has to be that much larger to be flagged.

## Files

Each file is CSV in UTF-8, and its first line names its columns. They can come in any order, and
other columns are ignored. The folder example/ has one file of each kind.

| Option | Columns | Rows |
|-|-|-|
| `--table` | `depth_mm,liters` | Two or more, each deeper and no emptier than the last |
| `--dips` | `time,depth_mm,temperature_c` | At two or more times, none earlier than the last, and all within the table's depths. [Repeats](#repeated-dips) have to agree |
| `--deliveries`, `--sales` | `time,liters,temperature_c` | In any order. With none, give just the first line |

- **A row is one line,** and so are the column names. A quoted cell that isn't closed on the line
  where it opens refuses the file, and that line is named. This stops ditto marks (`"`) from joining
  two rows, but it refuses a sound note or heading of two lines too. Put those on one line, and
  write out what a ditto mark stands for. A quoted cell may hold commas and doubled quotes, as in
  `"Ann, 2"" hose"`.
- **The first line can't hold a date and time,** shaped like `2027-01-04 10:00` or
  `2027-01-04T10:00`, whatever comes before or after it. The file is refused, because a row may be
  joined to that line, as happens if you append to a file with no line end. Put each row on its own
  line, or rename the column. A spare column may be named by a number or a date alone, and the last
  line needs no line end.
- A time is written `2027-01-05 06:30`, with seconds or a `T` if you like, and no zone. It's kept to
  the millisecond, and any finer digits are dropped.
- A delivery or sale at the very time of a dip counts as before that dip. Any that fall outside
  every period aren't counted, and the report says how many there were.
- Give the liters that the meter read, and the fuel's temperature there. If the meter corrects its
  own readings, give the temperature that it corrects them to, even if `--reference` is another.
- One file is refused as both `--deliveries` and `--sales`, unless it has no rows.
- Depths go up to 100,000 mm and volumes to a billion liters, with up to three decimal places.
  Temperatures go from −100 to 200 °C, with up to two.
- One faulty row, such as a dip outside the table, stops the report, and its line is named.
  [Some faults can't be recognized.](#faulty-records-can-hide-a-leak)

### Repeated dips

If the surface isn't still, dip as often as you like, and write down every reading with the same
time, one below the other:

```text
time,depth_mm,temperature_c
2027-01-04 06:00,1728,11.0
2027-01-04 06:00,1730,11.2
2027-01-04 06:00,1729,10.8
2027-01-04 20:00,1506,12.5
```

They're replaced by one dip with their mean depth and mean temperature, so the report is the same as
if you'd written `2027-01-04 06:00,1729,11.0`. Their order makes no difference, and nor does how the
time is written: `2027-01-04T06:00:00` is the same time.

- The mean is rounded to 0.001 mm and 0.01 °C. Halves go up, so −3.015 gives −3.01.
- It has the uncertainty of a single dip, since a stick that reads high does so every time.
- If two dips at one time differ by more than twice `--dipstick` in depth, or twice `--thermometer`
  in temperature, they can't both be right. The file is refused, with a message that they disagree,
  and it names the first line that disagrees with an earlier one. Exactly twice is accepted.
- Every reading has to be within the table's depths, even if the mean would be.

## How it's worked out

**The curve** is Steffen's monotone cubic interpolation, to within a milliliter. Its slope at an
entry is that of the parabola through the nearest three entries, limited so that it never overshoots.

**The correction** is volume × (1 − expansion × (temperature − reference)). It's taken as exact, so
give a coefficient that's meant for that formula, and not for dividing by 1 + expansion ×
(temperature − reference). For 25,000 liters at 0.0012 and 35 °C below the reference, the two differ
by 46 liters, which is enough for a false alarm.

**Uncertainties add in the worst case,** and not as a root sum of squares:

1. A dip's volume is between the curve's values at depth − dipstick and depth + dipstick, or the
   table's ends if those are nearer. The least is then lowered by the table's tolerance, but not
   below zero, and the most is raised by it, even past the table's last entry. That goes for every
   dip, even one at an entry. A metered volume is within its meter's percentage, rounded up to a
   milliliter, and the table's tolerance doesn't count for it.
2. The least volume is corrected at temperature + thermometer, and the most at temperature −
   thermometer. The reading's uncertainty is the distance to whichever of those is further from it.
3. A period's uncertainty is the sum for its two dips and all its deliveries and sales. No error is
   assumed to cancel another, since a meter that reads high does so all day.
4. Opening, delivered, sold and closing are each rounded to 0.1 liter, with halves going up, and
   their uncertainties are rounded up to cover that. The verdict goes by the printed figures.

## Slow leaks

A leak that's smaller than a period's uncertainty can go unflagged day after day. `--slow-leaks`
searches for one, and adds what it finds below the table of periods, which it doesn't change:

    tmp/main --table example/table.csv --dips example/slow/dips.csv \
      --deliveries example/slow/deliveries.csv --sales example/slow/sales.csv \
      --expansion 0.00084 --dipstick 2 --thermometer 0.5 --delivery-meter 0.3 --sales-meter 0.25 \
      --slow-leaks

```text
Liters at 15 °C

From              To                Opening  Delivered    Sold  Closing  Loss  Uncertainty  Verdict
2027-01-04 06:00  2027-01-05 06:00  28006.6        0.0  3059.5  24909.5  37.6        102.8  ok
2027-01-05 06:00  2027-01-06 06:00  24909.5        0.0  3083.3  21757.2  69.0        104.0  ok
2027-01-06 06:00  2027-01-07 06:00  21757.2    12055.4  2758.8  31013.7  40.1        141.2  ok
2027-01-07 06:00  2027-01-07 20:00  31013.7        0.0  2032.8  28929.4  51.5         96.3  ok

From              To                Periods   Loss  Uncertainty  Per day  Verdict
2027-01-04 06:00  2027-01-07 20:00        4  198.2        165.9     55.3  SLOW LEAK

In all: delivered 12055.4, sold 10934.4, loss 198.2, uncertainty 165.9.
Slow leak flagged in 1 run.
```

A **run** is one or more consecutive periods. Its delivered, sold and loss are the sums of their
printed figures. Its uncertainty is the sum of those of its first dip, its last dip, and each
period's delivered and sold, as rounded in [step 4](#how-its-worked-out). The dips in between
cancel, so they add nothing.

- Only runs whose periods are all `ok` are searched, so that a theft that's flagged as a `LEAK`
  can't also pass for a slow leak. That lets [a faulty record](#faulty-records-can-hide-a-leak)
  split the search.
- A run's excess is its loss less its uncertainty. If any is above zero, the run with the greatest
  is a `SLOW LEAK`, and a tie goes to the fewest periods. That's repeated among the runs that share
  no period with one already found.
- Each `SLOW GAIN`, such as water seeping in, is found by a separate search, with the gain in place
  of the loss. It may share periods with a slow leak, and doesn't change the exit code.
- "Per day" is the loss for each 24 hours between the run's two times, to the nearest 0.1 liter.
  Halves go up, so −10.05 gives −10.0.
- "In all" is the run from the first dip to the last, whatever its periods' verdicts.

A run's dates and rate are estimates. They show where the evidence is strongest, and the leak may
have begun earlier or later, or still be going on. The meters' uncertainty grows with every delivery
and sale, so a leak that's slower than that can stay hidden however long it lasts.

## What's proved, and what's only tested

These rules are proved for all inputs in the ranges above, within
[the limits below](#where-the-proofs-stop). The steps that they mention are those of
[How it's worked out](#how-its-worked-out).

### Proved

#### The files

- A file that's accepted gives exactly as many rows as it has lines after the first, not counting
  blank ones, and no quoted cell runs on to another line. Which lines can be read, and what's
  read from them, is only tested.

#### The table and the dips

- The curve passes through every table entry, so a dip at an entry's depth and the reference
  temperature gives exactly that entry's volume, which the report rounds to the nearest 0.1 liter.
- A deeper dip never gives less fuel: on the curve, after correcting at the same temperature, or
  after rounding.
- Once their rows have been read, the table and the dips are accepted exactly when they meet the
  "Rows" column under [Files](#files). So a dip outside the table is always refused, even as one of
  several at a time. Of the dips that are outside it, out of order or in disagreement, the first is
  named.
- The report is made from one dip for each time: the rounded mean of all the readings at that time.
  Their order changes neither the mean nor whether the file is accepted. If no two dips share a
  time, they're used just as they were written.

#### Each period

- A period counts just the deliveries and sales after its opening dip, up to its closing dip. Each
  one is either in exactly one period or in the report's "Not counted" line, and never both.
- Each reading's uncertainty is exactly what steps 1 and 2 give. A table and instruments that are
  within tolerance really can be off by that much (for a meter, to within 2 ml). A mean has the
  uncertainty of one dip, however close together or far apart its readings are.
- The period's uncertainty is at least the sum in step 3, and less than 0.6 liters above it.
- The verdict is `LEAK` exactly when the loss is greater than the uncertainty, and `GAIN` exactly
  when the gain is.
- Raising the table's tolerance changes none of the period's liters, nor its loss. Its uncertainty
  can only grow, and its verdict either stays or becomes `ok`.

#### Slow leaks and gains

- With `--slow-leaks`, the runs that are reported are exactly those that the rules under
  [Slow leaks](#slow-leaks) pick. No period is in two slow leaks, or in two slow gains. Without that
  option, no run is reported.
- A run's loss, uncertainty and loss per day follow those rules too.

#### What the tank really lost

These rules suppose that the curve is within `--table-tolerance` of the tank's true volume, and that
every reading is within its own tolerance.

- A period's true loss is within the uncertainty of the reported loss. So whatever the temperatures,
  a tank that lost nothing never gets `LEAK`, and one that gained nothing never gets `GAIN`.
- A true loss or gain always gets its verdict if it's more than twice the period's uncertainty, or
  more than twice the sum in step 3 plus 0.8 liters. A smaller one may be missed.
- A run over which the tank lost nothing is never a `SLOW LEAK`, and one over which it gained
  nothing is never a `SLOW GAIN`. If any run truly lost more than twice its uncertainty,
  `--slow-leaks` flags some leak or slow leak.
- All of that holds for repeated dips too. Readings of the same true depth and temperature are never
  said to disagree, and their mean is within the tolerances.

#### The command

- A report is made only if all four files were accepted, and each is used for what its option says.
  None is made from a file with rows that's given by the same name as both deliveries and sales.
- Once the report is written, the exit code is 1 if it flags a leak or a slow leak, and otherwise 0.
  With `--slow-leaks`, it's 1 exactly when some run, between any two dips, has a loss greater than
  its uncertainty. Apart from `--help`, nothing else gives 0 or 1.
- A refused file gives 2 and no report. A report that can't be written gives 3, unless the cause is
  a closed pipe.
- Raising the table's tolerance never turns exit code 0 into 1. It may change which runs are
  reported, or turn a period's `LEAK` or `GAIN` into part of a slow one.

### Where the proofs stop

- The proofs take your files as complete and right, so they don't protect you from
  [faulty records](#faulty-records-can-hide-a-leak).
- Nothing checks your tolerances. The table's is 0 by default, which takes the curve as exact, so
  [choose one](#choosing-the-tables-tolerance) before you rely on what's said of the true loss.
- What's said of the true loss also supposes that the correction describes your fuel. If the true
  level is past an end of the table, its volume has to be within the table's tolerance of that
  end's. True values are taken to be whole micrometers, milliliters and hundredths of a degree.
- Apart from counting the rows, the proofs start from the numbers as they were read, and end at the
  figures and verdict of each period and run. Of the report's text, only the "Not counted" line is
  proved.
- The proofs say nothing if the program crashes. Totals are checked for overflow as it runs, and it
  would take over a hundred million rows of the largest size to stop it that way.

### Only tested

- The curve is within a milliliter of Steffen's, on random tables of every size. On a cylinder's
  table, it has no corners.
- The files and options are read rightly, and the report is laid out rightly, with the right words
  for its verdicts. The whole command is run on random files, and each figure, each verdict and the
  exit code have to match a separate model exactly. Another test finds the milliliter at which that
  model's verdict changes, and checks both sides of it.
- The table of runs and the "In all" line are laid out rightly, and that line's delivered and sold
  are right. The whole command is compared with a model that tries every run, on random tanks that
  drift.
- A refused dip is named by its own line of the file, in the right words, and a time is the same
  however it's written. Random files of repeated dips have to give the same report as a model's
  means.
- A file with no rows is accepted as both deliveries and sales.
- With short rows, and stray quotes in its other columns wherever they stand, each line of a file
  gives its own row, or the first that can't is named.
- A first line that holds a date and time is refused. So are random files of whole rows that have
  lost some of their line ends.
- A million sales over 3,000 periods give the right losses. They take under a second.
- A million dips at just two times give their means' report. They take under a second.
- With `--slow-leaks`, 100,000 periods take under a second, even with 50,000 runs to report.
