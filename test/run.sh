#!/bin/sh
# Runs the README's example through the built program, $PROGRAM.
set -eu

example=$(dirname "$0")/../example
"$PROGRAM" "$example/roads.csv" "$example/reads.csv" --limit 10m > out
diff "$example/output.jsonl" out

"$PROGRAM" "$example/roads.csv" - --limit 10m < "$example/reads.csv" > out
diff "$example/output.jsonl" out
