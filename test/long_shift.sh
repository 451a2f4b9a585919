#!/bin/sh
# Resumes a shift that's far longer than any real one, and checks its total against the audit file.
set -eu

# Unlike the sample's, these fares have cents that would show a rounding error in a long sum.
printf 'code,name,max_axles,fare\nCAR,Car,2,3.10\nBUS,Bus,3,6.25\n' > classes.csv
seq 50500 | sed 's/$/ BUS 2/' > feed
echo 'time,vehicle,axles,sensed,charged,reason,fare' > shift.csv
seq 50000 | sed 's/.*/2027-01-07T09:00:00.000Z,&,2,BUS,BUS,,6.25/' >> shift.csv

# Every other new vehicle is lowered.
for _ in $(seq 250); do printf '\ncar\n1\ny\n'; done > answers
"$PROGRAM" --classes classes.csv --sensors feed --audit shift.csv < answers > out

test "$(grep -c 'already charged' out)" = 50000
test "$(grep -c '^Charged' out)" = 500
test "$(tail -n 1 out)" = 'Shift total: 314837.50 from 50,500 vehicles'
test "$(awk -F, 'NR > 1 { sub(/\./, "", $7); cents += $7 } END { print cents }' shift.csv)" = 31483750

# The same readings through a pipe are all repeats, wherever a read happens to end.
cat feed | "$PROGRAM" --classes classes.csv --sensors /dev/fd/3 --audit shift.csv 3<&0 < /dev/null > out
test "$(grep -c '^Vehicle .* was already charged' out)" = 50500
test "$(tail -n 1 out)" = 'Shift total: 314837.50 from 50,500 vehicles'

# Vehicles from all over the shift are lowered or waived, and a restart counts them the same way.
echo 'next CAR 2' > feed
seq 100 100 50000 | awk '{ print "/fix " $1 "\n" ($1 % 200 ? "car" : "/waive") "\n1\ny" }' > answers
for input in answers /dev/null; do
  "$PROGRAM" --classes classes.csv --sensors feed --audit shift.csv < "$input" > out
  test "$(tail -n 1 out)" = 'Shift total: 312487.50 from 50,250 vehicles, 250 waived'
done
test "$(awk -F, 'NR > 1 { sub(/\./, "", $7); cents += $7 } END { print cents }' shift.csv)" = 31248750

# A convoy follows one correction.
seq 500 | sed 's/.*/van& BUS 2/' > feed
{ printf 'car\n4\ny\n'; for _ in $(seq 499); do printf '/same\ny\n'; done; } > answers
"$PROGRAM" --classes classes.csv --sensors feed --audit shift.csv < answers > out
test "$(grep -c ',van[0-9]*,2,BUS,CAR,permit,3.10$' shift.csv)" = 500
test "$(tail -n 1 out)" = 'Shift total: 314037.50 from 50,750 vehicles, 250 waived'
