#!/bin/sh
# Checks with real pipes that --out can't overwrite the file that the input came from.
set -eu

printf 'thread 1 Main\npacket 1 reset\n0 post 1\n1 frame 1 Draw\n2 end\n' > script.txt
"$PROGRAM" pack script.txt --out input.trace

# Runs a shell line, which has to be refused and leave `original` a copy of the file $1.
is_refused() {
  cp "$1" original
  status=0
  sh -c "$2" > output.txt 2> error.txt || status=$?
  cmp original "$1"
  [ "$status" = 2 ]
  [ ! -s output.txt ]
  [ "$(cat error.txt)" = "salvage: --out already exists, and may be the source of the input" ]
}

is_refused input.trace 'cat original | "$PROGRAM" extract /dev/stdin --out original'
is_refused script.txt 'cat original | "$PROGRAM" pack /dev/stdin --out original'
