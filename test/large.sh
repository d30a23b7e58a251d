#!/bin/sh
# Releases five tables of 3,000 districts by 18 age bands. After the first, which has each district
# alone, each row is about a pair of districts. Then it adds 50 districts, and checks another.
set -eu

bands="$(awk 'BEGIN { for (b = 0; b < 17; b++) printf "%d-%d,", 5 * b, 5 * b + 4 }')85+"
"$PROGRAM" init shared --threshold 5 --age-bands "$bands" $(seq -f 'D%g' 0 2999) > report

for step in 0 1 2 3 4; do
  awk -v step="$step" -v bands="$bands" '
    function cases(d, b) { return (d * d + 7 * b) % 31 }
    BEGIN {
      print "districts,ages,count"
      n = split(bands, band, ",")
      for (d = 0; d < 3000; d++) for (b = 1; b <= n; b++) {
        other = (d + step) % 3000
        if (step == 0) print "D" d "," band[b] "," cases(d, b)
        else print "D" d ";D" other "," band[b] "," cases(d, b) + cases(other, b)
      }
    }' > table.csv

  # Comparing every pair would take minutes in all.
  timeout 20 "$PROGRAM" release shared table.csv --analyst ann --title "Step $step" > report
  grep -q "^Released as number $((step + 1)):" report
done

for name in $(seq -f 'New%g' 1 50); do "$PROGRAM" add-district shared "$name" > report; done
echo 'New50,all,40' >> table.csv
timeout 20 "$PROGRAM" check shared table.csv > report
grep -q '^Nothing was released' report
"$PROGRAM" show shared 5 > shown.csv
test "$(wc -l < shown.csv)" = 54001
"$PROGRAM" withdraw shared 5 --analyst ann --reason Trial > report
"$PROGRAM" list shared | grep -q 'withdrawn by ann'
