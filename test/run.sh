#!/bin/sh
# Runs the built program, $PROGRAM, on the example in README.md.
set -e
example=$(dirname "$0")/../example

"$PROGRAM" "$example/policy.json" "$example/history.jsonl" --on 2026-03-10 > report.txt
diff "$example/report.txt" report.txt

"$PROGRAM" "$example/policy.json" --on 2026-03-10 --json < "$example/history.jsonl" > report.json
diff "$example/report.json" report.json

code=0
"$PROGRAM" "$example/policy.json" "$example/report.txt" > out 2> err || code=$?
test "$code" = 1
test ! -s out
grep -q '^takedowns: history: line 1: ' err
