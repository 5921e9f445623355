#!/bin/sh
# Runs the built program, $PROGRAM, on the files in sample/. It starts in an empty folder.
set -eu
sample=$(dirname "$0")/../sample

message=$("$PROGRAM" fill "$sample/tables" '{amount:ablative} их' amount=20,000)
test "$message" = '20,000-аас их'

"$PROGRAM" compare "$sample/tables" "$sample/templates.csv" "$sample/amounts.txt" > report
diff "$sample/report.txt" report
