#!/bin/sh
# Runs each whole program in README.md. It has to print the text that's shown after it, or else say
# that its output is identical.
set -e
mkdir -p tmp/readme
awk '/^```stet$/ { file = "tmp/readme/example" ++count ".stet"; next }
     /^```text$/ { file = "tmp/readme/example" count ".txt"; next }
     /^```$/ { file = "" }
     file { sub("local/chunksync", "../../chunksync"); print > file }' README.md

for example in $(grep -l '^fn main' tmp/readme/*.stet); do
  if [ -f "${example%.stet}.txt" ]; then
    stet run "$example" | diff "${example%.stet}.txt" -
  else
    stet run "$example" | grep 'identical: true'
  fi
done
rm -r tmp/readme
