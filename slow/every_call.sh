#!/bin/sh
# Releases the smallest program for each of the package's calls, and then one that makes them all.
# The calls that a program makes decide which claims it has to prove, so one doesn't stand for
# another. Each is proved without the cache, as on a user's machine. Run it in the package's folder.
set -eu
. test/support/app.sh

# Writes a program that prints each expression on standard input.
program() {
  body=$(sed 's/.*/  Console.print("{&}")/')
  case $body in
    *rng*) printf 'import random\nimport local/rhythms\n\nfn main() {\n  var rng = random.new(7)\n' ;;
    *) printf 'import local/rhythms\n\nfn main() {\n' ;;
  esac
  printf '%s\n}\n' "$body"
}

try() {
  echo "$1" | tee -a "$work/tried"
  echo "$2" | tee -a "$work/expressions" | program | release --fresh
  prints "$3"
}

ladder='rhythms.grow(rhythms.Meter(4, 4), edit rng)'
rhythm="($ladder.rung(6) else return)"
course="($ladder.course(5, syncopation: 50) else return)"

try Meter.new 'rhythms.Meter(4, 4).depths' '[0, 2, 1, 2]'
try Meter.grouped 'rhythms.Meter.grouped([4, 3], 8).depths' '[0, 3, 2, 3, 1, 3, 3]'
try Meter.accented 'rhythms.Meter.accented([3, 1, 2, 1], 4).depths' '[0, 2, 1, 2]'
try Meter.beats 'rhythms.Meter(6, 8).beats()' 6
try Fraction.new 'rhythms.Fraction(2, 8)' 1/4
try grow "[$ladder].size" 1
try Ladder.size "$ladder.size()" 16
try Ladder.rung "$rhythm" '1/4 1/8 1/8 1/8 1/8 1/4'
try Ladder.rungs "$ladder.rungs(at_most: 4).map(rung => rung.difficulty)" '[2, 14, 34, 52]'
try Ladder.course "$ladder.course(5) is none" false
try Course.size "$course.size()" 7
try Course.step "($course.step(4) else return).rhythm" '1/2 3/16 <5/16'
try Course.lessons "$course.lessons(3).map(step => step.number)" '[1, 4, 7]'
try Course.hardest_up_to "($course.hardest_up_to(13) else return).number" 3
try Rhythm.swung "$rhythm.swung() else return" '1/4 1/6 1/12 1/6 1/12 1/4'
try Rhythm.is_within_bar "$rhythm.is_within_bar()" true
try Ticks.fraction "$rhythm.ticks.fraction(6)" 3/8
try Ticks.rescale "$rhythm.ticks.rescale(6, 2000)" 750

echo 'All of them'
program < "$work/expressions" | release --fresh
out/main > /dev/null

# A call that's added to the package needs a line above.
passes doc local/rhythms --quiet
sort -o "$work/tried" "$work/tried"
sed -n 's/.*pub fn \([A-Za-z0-9_.]*\).*/\1/p' "$work/said" | sort | diff - "$work/tried"
echo 'Every program was released.'
