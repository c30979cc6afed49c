#!/bin/sh
# Checks that a trace that's sent to standard output arrives with nothing else in it.
set -eu

printf 'thread 1 Main\npacket 1 reset\n0 post 1\n1 frame 1 Draw\n2 end\n' > script.txt
"$PROGRAM" pack script.txt --out input.trace
"$PROGRAM" extract input.trace --out expected.trace > expected.txt

"$PROGRAM" extract input.trace --out /dev/stdout | cmp - expected.trace
