#!/bin/sh
# Runs the README's example through the built program, $PROGRAM.
set -eu

example=$(dirname "$0")/../example
"$PROGRAM" "$example/roads.csv" "$example/reads.csv" --limit 10m > out
diff "$example/output.jsonl" out

"$PROGRAM" "$example/roads.csv" - --limit 10m < "$example/reads.csv" > out
diff "$example/output.jsonl" out

# A bill that couldn't be written mustn't look like a whole one.
if [ -w /dev/full ]; then
  status=0
  "$PROGRAM" "$example/roads.csv" "$example/reads.csv" --limit 10m > /dev/full 2> err || status=$?
  [ "$status" = 3 ]
  grep -q '^gantry: the output is incomplete' err
fi
