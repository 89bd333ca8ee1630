#!/bin/sh
# Releases each example in README.md as a new program, and compares what it prints with the text
# below it.
set -eu
. test/support/app.sh

awk -v folder="$work" '
  /^```stet$/ { file = folder "/example_" ++count ".stet"; next }
  /^```text$/ { file = folder "/example_" count ".txt"; next }
  /^```$/ { file = ""; next }
  file { print > file }
' "$package/README.md"

for example in "$work"/example_*.stet; do
  release < "$example"
  prints "$(cat "${example%.stet}.txt")"
done

# The first example, with each other kind of meter.
sed 's/Meter(4, 4)/Meter.accented([3, 1, 2, 1], 4)/' "$work/example_1.stet" | release
prints "$(cat "$work/example_1.txt")"

sed 's/Meter(4, 4)/Meter.grouped([3, 2, 2], 8)/' "$work/example_1.stet" | release
prints '2: 7/8
10: 3/8 1/8 1/8 1/8 1/8
20: 1/8 1/8 1/8 1/8 1/8 1/16 1/16 1/16 1/16
35: 1/16 1/16 1/16 1/16 1/16 1/16 1/16 1/16 1/16 1/16 1/16 1/16 1/16 1/16
21: 5/16 <3/16 1/8 1/16 <3/16
0 to 714 ms
714 to 1143 ms
1143 to 1429 ms
1429 to 1571 ms
1571 to 2000 ms'
