#!/bin/sh
# Runs each whole program in README.md.
set -e
mkdir -p tmp/readme
awk '/^```stet$/ { file = "tmp/readme/example" ++count ".stet"; next }
     /^```$/ { file = "" }
     file { sub("local/chunksync", "../../chunksync"); print > file }' README.md

for example in $(grep -l '^fn main' tmp/readme/*.stet); do
  stet run "$example" | grep 'identical: true'
done
rm -r tmp/readme
