#!/bin/sh
# Runs the built program, $PROGRAM, on a million sales over 3,000 periods, in a tank that's at the
# limits of depth and volume and has a table entry for every millimeter.
set -eu

awk 'function stamp(day, second) {
  return sprintf("%d-%02d-%02d %02d:%02d:%02d", 2020 + int(day / 336), 1 + int(day % 336 / 28),
    1 + day % 28, int(second / 3600), int(second / 60) % 60, second % 60)
}
BEGIN {
  print "depth_mm,liters" > "table.csv"
  for (mm = 0; mm <= 100000; mm++) printf "%d,%d\n", mm, mm * 10000 > "table.csv"

  print "time,depth_mm,temperature_c" > "dips.csv"
  print "time,liters,temperature_c" > "deliveries.csv"
  print "time,liters,temperature_c" > "sales.csv"
  for (day = 0; day <= 3000; day++) {
    # What is sold each day is delivered again, but 5 mm go missing before dip 2,000.
    print stamp(day, 0) "," (day < 2000 ? 100000 : 99995) ",15" > "dips.csv"
    if (day == 3000) break
    print stamp(day, 80000) ",13443.5,20" > "deliveries.csv"
    for (sale = 334; sale >= 1; sale--) print stamp(day, sale * 200) ",40.25,20" > "sales.csv"
  }
}'

reconcile() {
  "$PROGRAM" --table table.csv --dips dips.csv --deliveries deliveries.csv --sales sales.csv \
    --expansion 0.001 --dipstick 1 --thermometer 0 --delivery-meter 0.3 --sales-meter 0.25 "$@"
}

code=0
reconcile > out || code=$?

[ "$code" = 1 ] || { echo "a leak should exit with 1, not $code"; exit 1; }
[ "$(tail -n 1 out)" = "Leak flagged in 1 of 3,000 periods." ] || { tail -n 3 out; exit 1; }
losses=$(awk '$11 == "ok" || $11 == "LEAK" { print $9, $11 }' out | sort -u | tr '\n' ' ')
[ "$losses" = "0.0 ok 50000.0 LEAK " ] || { echo "unexpected losses: $losses"; exit 1; }

# The largest table tolerance reaches past the largest volume, and adds a million liters to a dip.
reconcile --table-tolerance 1000000 > loose
[ "$(tail -n 1 loose)" = "No leak flagged in 3,000 periods." ] || { tail -n 3 loose; exit 1; }
added=$(paste out loose | awk '$22 == "ok" { printf "%.1f\n", $21 - $10 }' | sort -u)
[ "$added" = "2000000.0" ] || { echo "unexpected uncertainty added: $added"; exit 1; }

# The one leak isn't taken for a slow one, and the totals cover every sale.
code=0
reconcile --slow-leaks > searched || code=$?
[ "$code" = 1 ] || { echo "a leak should still exit with 1, not $code"; exit 1; }
grep -v '^In all: ' searched | diff out -
grep -q '^In all: delivered 40128900.0, sold 40128900.0, loss 50000.0, ' searched ||
  { tail -n 2 searched; exit 1; }
