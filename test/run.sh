#!/bin/sh
# Runs the built program, $PROGRAM, on the files in examples/.
set -eu
examples=$(dirname "$0")/../examples

# Examines a trace, saves what's printed in the files out and err, and checks the exit code.
examine() {
  code=0
  "$PROGRAM" "$examples/$1" "$examples/healthy.txt" "$examples/connectors.txt" --rate 1000 \
    > out 2> err || code=$?
  [ "$code" = "$2" ] || { echo "$1: expected exit code $2, but got $code: $(cat err)"; exit 1; }
}

expect_text() {
  grep -qF -- "$2" "$1" || { echo "expected '$2' in $1, but got: $(cat "$1")"; exit 1; }
}

examine healthy.txt 0
expect_text out 'No faults found.'

examine faulty.txt 1
expect_text out 'Fault 1: poor connector'
expect_text out 'Fault 2: full break'
expect_text out 'not tested      Bakluke'

examine missing.txt 2
expect_text err 'no such file or folder'
