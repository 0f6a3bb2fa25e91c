#!/bin/sh
# Runs the built program, $PROGRAM, on the examples.
set -eu

cp "$(dirname "$0")"/../examples/* .
"$PROGRAM" --rules rules.txt online.csv paper.csv door.csv > report 2> warnings
diff "$(dirname "$0")/example-report.txt" report
sed -n 's/^    \(roster: warning: \)/\1/p' "$(dirname "$0")/../README.md" | diff - warnings
"$PROGRAM" --rules rules.txt --decisions decisions.txt online.csv paper.csv door.csv > report
diff "$(dirname "$0")/settled-report.txt" report

code=0
"$PROGRAM" --rules rules.txt missing.csv 2> err || code=$?
test "$code" = 2
grep -q 'no such file or folder' err

ln -s paper.csv link.csv
code=0
"$PROGRAM" --rules rules.txt paper.csv link.csv 2> err || code=$?
test "$code" = 2
grep -q "link.csv: it's named twice" err
