#!/bin/sh
# Runs the built program, $PROGRAM, with --slow-leaks on 100,000 hourly periods.
set -eu

printf 'depth_mm,liters\n0,0\n2000,20000\n' > table.csv
echo time,liters,temperature_c > none.csv

# Takes an awk expression for the depth at each hour, and the exit code to expect.
search() {
  awk 'BEGIN {
    print "time,depth_mm,temperature_c"
    for (hour = 0; hour <= 100000; hour++) {
      day = int(hour / 24)
      printf "%d-%02d-%02d %02d:00,%.2f,15\n", 2020 + int(day / 336), 1 + int(day % 336 / 28),
        1 + day % 28, hour % 24, '"$1"'
    }
  }' > dips.csv

  code=0
  timeout 10 "$PROGRAM" --table table.csv --dips dips.csv --deliveries none.csv --sales none.csv \
    --expansion 0 --dipstick 1 --thermometer 0 --delivery-meter 0 --sales-meter 0 --slow-leaks \
    > out || code=$?
  [ "$code" = "$2" ] || { echo "$1 should exit with $2, not $code"; exit 1; }
}

# Compares each kind of run's periods, loss, uncertainty and verdict, and the summary, with stdin.
expect() {
  awk '$9 == "SLOW" { print $5, $6, $7, $10 }' out | LC_ALL=C sort -u > found
  sed -n '/^In all/,$p' out >> found
  diff - found
}

# The level falls for two hours and rises for two, which makes many runs that all tie.
search '1000 - 1.5 * (hour % 4 == 3 ? 1 : hour % 4)' 1
expect <<END
2 -30.0 20.0 GAIN
2 30.0 20.0 LEAK
In all: delivered 0.0, sold 0.0, loss 0.0, uncertainty 20.0.
Slow leak flagged in 25,000 runs.
Slow gain in 25,000 runs.
END

# One run has every period.
search '1500 - hour / 100' 1
expect <<END
100000 10000.0 20.0 LEAK
In all: delivered 0.0, sold 0.0, loss 10000.0, uncertainty 20.0.
Slow leak flagged in 1 run.
END

search '1000' 0
expect <<END
In all: delivered 0.0, sold 0.0, loss 0.0, uncertainty 20.0.
No leak flagged in 100,000 periods.
END
