#!/bin/sh
# Runs each example in README.md, and compares what it prints with the text below it.
set -eu

folder=tmp/readme
rm -rf "$folder"
mkdir -p "$folder"

# Inside the package's own folder, it's imported without a scope.
awk -v folder="$folder" '
  /^```stet$/ { file = folder "/example_" ++count ".stet"; next }
  /^```text$/ { file = folder "/example_" count ".txt"; next }
  /^```$/ { file = ""; next }
  file { sub(/^import local\/rhythms/, "import rhythms"); print > file }
' README.md

for example in "$folder"/*.stet; do
  stet run "$example" > "$folder/printed"
  diff "${example%.stet}.txt" "$folder/printed"
done

rm -r "$folder"
