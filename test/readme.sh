#!/bin/sh
# Runs each whole program in README.md, and the demo's commands. Each has to print the text that's
# shown after it, or else say that its output is identical.
set -e
mkdir -p tmp/readme
awk '/^```stet$/ { file = "tmp/readme/example" ++count ".stet"; next }
     /^```sh$/ { file = "tmp/readme/example" ++count ".sh"; next }
     /^```text$/ { file = "tmp/readme/example" count ".txt"; next }
     /^```$/ { file = "" }
     file { sub("local/chunksync", "../../chunksync"); print > file }' README.md

for example in $(grep -l '^fn main' tmp/readme/*.stet); do
  if [ -f "${example%.stet}.txt" ]; then
    stet run "$example" | diff "${example%.stet}.txt" -
  else
    stet run "$example" | grep 'identical: true'
  fi
done

for example in tmp/readme/*.sh; do
  sh -e "$example" | diff "${example%.sh}.txt" -
done
rm -r tmp/readme tmp/try
