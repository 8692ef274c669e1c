#!/bin/bash
# Interrupts the built demo as it resumes a download of 100 MB.
set -eu
work=$(mktemp -d)
trap 'rm -r "$work"' EXIT
stet build demo/main.stet -o "$work/demo"
cd "$work"
head -c 100000000 /dev/urandom > whole.bin
cp whole.bin new.bin
./demo publish new.bin

resume=(./demo fetch new.bin out.bin out.bin.partial)

serve() { head -c "$1" whole.bin > new.bin; }

fails() {
  local code=0
  "$@" > /dev/null 2>&1 || code=$?
  test "$code" = 1
}

fetch_part() {
  serve "$1"
  fails ./demo fetch new.bin out.bin
}

with_small_files() { (trap '' XFSZ; ulimit -f 1000; "$@"); }

finish() {
  serve 100000000
  fetched=$("${resume[@]}" | tail -n 1 | cut -d ' ' -f 2 | tr -d ,)
  echo "$1: fetched $fetched bytes"
  test "$fetched" -lt 1500000
  cmp out.bin whole.bin
  rm out.bin
  test "$(echo out.bin*)" = out.bin.lock
}

fetch_part 99000000
serve 100000000
fails with_small_files "${resume[@]}"
finish "after a write failed"

fetch_part 50000000
serve 99000000
fails "${resume[@]}"
finish "after the server failed a resume"

# Where these land depends on the machine, and a resume may finish first. The tests in
# demo/main.tests kill one at each step.
for delays in 0.02 0.15 "0.1 0.1" "0.2 0.15" "0.3 0.3"; do
  fetch_part 99000000
  serve 100000000
  for delay in $delays; do
    timeout --foreground --preserve-status -s KILL "$delay" "${resume[@]}" > /dev/null || test $? = 137
  done
  finish "after kills at $delays s"
done
