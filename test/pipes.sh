#!/bin/sh
# Checks with real pipes that --out can't overwrite the file that the input came from.
set -eu

# This gives the program a name that the shell lines below can use.
ln -s "$PROGRAM" salvage
PATH=$PWD:$PATH

printf 'thread 1 Main\npacket 1 reset\n0 post 1\n1 frame 1 Draw\n2 end\n' > script.txt
salvage pack script.txt --out input.trace

# Runs a shell line, which has to be refused and leave `original` a copy of the file $1.
is_refused() {
  cp "$1" original
  status=0
  sh -c "$2" > output.txt 2> error.txt || status=$?
  cmp original "$1"
  [ "$status" = 2 ]
  [ ! -s output.txt ]
  [ "$(cat error.txt)" = "salvage: --out already exists, and may be the source of the input" ]
}

mkfifo fifo
ln -s original soft

# Tries a command on the file $2, through each kind of input that isn't a regular file.
check() {
  is_refused "$2" "cat original | salvage $1 /dev/stdin --out original"
  is_refused "$2" "cat original | salvage $1 /dev/stdin --out soft"
  is_refused "$2" "cat original | salvage $1 /dev/stdin --out /dev/stdout >> original"
  is_refused "$2" "cat original | salvage $1 /dev/fd/3 --out original 3<&0"
  is_refused "$2" "exec 3<> fifo; cat original >&3; timeout 10 salvage $1 fifo --out original"
  is_refused "$2" "salvage $1 /dev/null --out original"

  # Nothing is said of what was piped in, whether it's damaged or of no use at all.
  is_refused "$2" "(cat original; echo torn) | salvage $1 /dev/stdin --out original"
  is_refused "$2" "printf '\\377' | salvage $1 /dev/stdin --out original"

  # A new name, an empty file, a device and a pipe hold nothing that could be lost.
  salvage "$1" "$2" --out expected.trace
  rm -f new.trace
  : > empty.trace
  for out in new.trace empty.trace; do
    cat "$2" | salvage "$1" /dev/stdin --out "$out"
    cmp "$out" expected.trace
  done
  cat "$2" | salvage "$1" /dev/stdin --out /dev/null
  cat "$2" | salvage "$1" /dev/stdin --out /dev/stdout | cmp - expected.trace

  # Standard input can be a regular file, which is known not to be --out.
  salvage "$1" /dev/stdin --out original < "$2"
  cmp original expected.trace
}

check extract input.trace
check pack script.txt
