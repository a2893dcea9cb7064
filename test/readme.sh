#!/bin/sh
# Runs each example in README.md, and compares its report with the one that's shown.
set -eux

# Each `sh` block is saved as a command, and the `text` block after it as its report.
awk '
  /^```sh$/ { file = ++count ".sh"; next }
  /^```text$/ { file = count ".out"; next }
  /^```$/ { file = "" }
  file { print > file }
' "$(dirname "$0")/../README.md"

mkdir tmp
ln -s "$PROGRAM" tmp/main
for example in *.sh; do
  sh "$example" > out
  diff "${example%.sh}.out" out
done
