#!/bin/sh
# Runs the built program, $PROGRAM, on a million dips at two times, at the limits of depth and
# temperature. Comparing every pair would take hours.
set -eu

printf 'depth_mm,liters\n0,0\n100000,1000000000\n' > table.csv
echo time,liters,temperature_c > none.csv

awk 'BEGIN {
  print "time,depth_mm,temperature_c"
  for (i = 0; i < 500000; i++) print "2027-01-04 06:00," (i % 2 ? "100000,200" : "99999.999,199.99")
  for (i = 0; i < 500000; i++) print "2027-01-05 06:00," (i % 2 ? "0,-100" : "2,-99.99")
}' > repeats.csv

cat > means.csv <<END
time,depth_mm,temperature_c
2027-01-04 06:00,100000,200
2027-01-05 06:00,1,-99.99
END

# Takes the dips, and the exit code to expect.
reconcile() {
  code=0
  timeout 30 "$PROGRAM" --table table.csv --dips "$1.csv" --deliveries none.csv --sales none.csv \
    --expansion 0.004 --dipstick 1 --thermometer 0.01 --delivery-meter 0 --sales-meter 0 \
    > "$1.out" 2> err || code=$?
  [ "$code" = "$2" ] || { echo "$1 should exit with $2, not $code: $(cat err)"; exit 1; }
}

reconcile means 1
reconcile repeats 1
diff means.out repeats.out

echo '2027-01-05 06:00,2.001,-100' >> repeats.csv
reconcile repeats 2
grep -q 'disagree .* on line 1000002$' err || { cat err; exit 1; }
