#!/bin/sh
# Checks on a real disk that no other name for the input lets --out overwrite it.
set -eu

printf 'thread 1 Main\npacket 1 reset\n0 post 1\n1 frame 1 Draw\n2 end\n' > script.txt
"$PROGRAM" pack script.txt --out input.trace
cp input.trace before.trace
ln -s input.trace soft.trace
ln input.trace hard.trace
ln -s . here

is_refused() {
  status=0
  "$PROGRAM" extract "$1" --out "$2" 2> error.txt || status=$?
  [ "$status" = 2 ]
  [ "$(cat error.txt)" = "salvage: --out would overwrite the input" ]
  cmp input.trace before.trace
}

is_refused input.trace soft.trace
is_refused soft.trace input.trace
is_refused input.trace hard.trace
is_refused input.trace here/input.trace
