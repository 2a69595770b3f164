#!/bin/sh
# Runs the built program, $PROGRAM, on the example's files.
set -eu
example=$(dirname "$0")/../example

# Takes the folder that has the readings, and any more options.
reconcile() {
  readings=$1
  shift
  "$PROGRAM" --table "$example/table.csv" --dips "$readings/dips.csv" \
    --deliveries "$readings/deliveries.csv" --sales "$readings/sales.csv" "$@" \
    --expansion 0.00084 --dipstick 2 --thermometer 0.5 --delivery-meter 0.3 --sales-meter 0.25
}

code=0
reconcile "$example" > out || code=$?
diff "$example/report.txt" out
[ "$code" = 1 ] || { echo "a leak should exit with 1, not $code"; exit 1; }

code=0
reconcile "$example/slow" --slow-leaks > out || code=$?
diff "$example/slow/report.txt" out
[ "$code" = 1 ] || { echo "a slow leak should exit with 1, not $code"; exit 1; }

# A report that can't be written must not pass for a verdict.
if [ -w /dev/full ]; then
  code=0
  reconcile "$example" > /dev/full 2> err || code=$?
  [ "$code" = 3 ] || { echo "lost output should exit with 3, not $code: $(cat err)"; exit 1; }
fi
