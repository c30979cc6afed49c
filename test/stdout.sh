#!/bin/sh
# Checks that a trace that's sent to standard output arrives with nothing else in it.
set -eu

printf 'thread 1 Main\npacket 1 reset\n0 post 1\n1 frame 1 Draw\n2 end\n' > script.txt
"$PROGRAM" pack script.txt --out input.trace

# However --out leads to standard output, the trace and the report are those that a file gets.
check() {
  "$PROGRAM" "$@" --out expected.trace > expected.txt
  for out in /dev/stdout /dev/fd/1; do
    "$PROGRAM" "$@" --out "$out" 2> report.txt | cmp - expected.trace
    cmp report.txt expected.txt
  done

  for out in /dev/stdout /dev/fd/1 found.trace; do
    "$PROGRAM" "$@" --out "$out" > found.trace 2> report.txt
    cmp found.trace expected.trace
    cmp report.txt expected.txt
  done
}

check pack script.txt
check extract input.trace
