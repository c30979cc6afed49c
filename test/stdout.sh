#!/bin/sh
# Checks that a trace that's sent to standard output arrives with nothing else in it.
set -eu

printf 'thread 1 Main\npacket 1 reset\n0 post 1\n1 frame 1 Draw\n2 end\n' > script.txt
"$PROGRAM" pack script.txt --out input.trace

# However --out leads to standard output, the trace and the report are those that a file gets.
check() {
  "$PROGRAM" "$@" --out expected.trace > expected.txt
  for out in /dev/stdout /dev/fd/1; do
    "$PROGRAM" "$@" --out "$out" 2> report.txt | cmp - expected.trace
    cmp report.txt expected.txt
  done

  for out in /dev/stdout /dev/fd/1 found.trace; do
    "$PROGRAM" "$@" --out "$out" > found.trace 2> report.txt
    cmp found.trace expected.trace
    cmp report.txt expected.txt
  done
}

check pack script.txt
check extract input.trace

# A warning stays out of a trace, whichever stream that's sent to.
"$PROGRAM" extract input.trace --loop Nothing --out expected.trace > expected.txt 2> warning.txt
[ "$(cat warning.txt)" = "salvage: no loop is named Nothing" ]
"$PROGRAM" extract input.trace --loop Nothing --out /dev/stdout 2> report.txt | cmp - expected.trace
cat warning.txt expected.txt | cmp - report.txt

"$PROGRAM" extract input.trace --loop Nothing --out /dev/stderr 2>&1 > report.txt | cmp - expected.trace
cmp report.txt expected.txt
"$PROGRAM" extract input.trace --loop Nothing --out /dev/stderr 2> found.trace > report.txt
cmp found.trace expected.trace

# With no standard error at all, the trace is still saved.
"$PROGRAM" extract input.trace --loop Nothing --out closed.trace 2>&- > report.txt
cmp closed.trace expected.trace
