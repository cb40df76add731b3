#!/bin/sh
# Breaks each of the old module's functions in each way, in a copy of the built program.
set -eu

cp "$PROGRAM" main
cp -RL "$PROGRAM.foreign" main.foreign
chmod -R u+w main.foreign
shipped=$(echo main.foreign/src.old_report.*/project)
rm -rf "$shipped/__pycache__"
project=$(dirname "$0")/..

# Adds the line $2 to the module, and checks that each command in $1 blames it and prints no report.
# The command `fallback` stands for `morning --fallback`.
expect_failure() {
  { cat "$project/barn/milk_report.py"; echo "import os, sys"; echo "$2"; } > "$shipped/milk_report.py"
  for command in $1; do
    code=0
    words=$command
    if [ "$command" = fallback ]; then words='morning --fallback'; fi
    ./main $words "$project/sample/visits.csv" --zone Europe/Amsterdam > out 2> err || code=$?
    if [ "$code" != 4 ] || [ -s out ] || ! grep -q '^daily-milk: the old module failed: ' err; then
      echo "$command, $2: expected exit code 4 and no report, but got $code: $(cat out err)"
      exit 1
    fi
  done
}

for ending in '1 / 0' 'None' 'sys.exit(0)' 'os._exit(0)'; do
  expect_failure 'compare fallback' "daily_totals = lambda _: $ending"
  expect_failure 'compare morning' "flag_drops = lambda _: $ending"
done

for grams in -1 0.5 '2**63' None; do
  expect_failure 'compare fallback' "daily_totals = lambda visits: {cow: {at.date(): $grams} for cow, at, _ in visits}"
  expect_failure 'compare morning' "flag_drops = lambda totals: [Drop('Bella', min(totals['Bella']), 0, $grams)]"
done

# Without the module's numbers, there's no telling which days it judged.
for change in 'del BASELINE_DAYS' 'MIN_BASELINE_DAYS = None'; do
  expect_failure 'compare morning' "flag_drops = lambda _: []; $change"
done
