#!/bin/sh
# Releases programs that import the package, and checks what they print.
set -eu
. test/support/app.sh

release <<'END'
import random
import local/rhythms { Meter }

fn main() {
  var rng = random.new(7)
  course = rhythms.grow(Meter(4, 4), edit rng).course(5) else return
  Console.print("{course.size()}")
}
END
prints 5

release <<'END'
import local/rhythms { Meter }

fn main() { Console.print("{Meter.grouped([3, 2, 2], 8).depths}") }
END
prints '[0, 2, 2, 1, 2, 1, 2]'

# The demo, which ends with a blank line.
sed 's|^import rhythms|import local/rhythms|' "$package/demo/main.stet" | release
prints "$(cd "$package" && stet run demo/main.stet)
"

release <<'END'
import random
import local/rhythms { Fraction, Meter, Style }

fn main() {
  var rng = random.new(7)
  ladder = rhythms.grow(Meter.grouped([3, 2, 2], 8), edit rng, Style { shortest: Fraction(1, 24) })
  course = ladder.course(5, syncopation: 50) else return
  hardest = course.hardest_up_to(13) else return
  last = course.step(7) else return
  swung = last.rhythm.swung() else return
  Console.print("{course.size()} {course.lessons(3).map(step => step.number)} {hardest.number}")
  Console.print("{swung} {swung.notes.map(note => swung.ticks.rescale(note.start, 2100))}")
}
END
prints '7 [1, 5, 7] 5
1/3 <1/6 1/8 1/12 <1/6 [0, 800, 1200, 1500, 1700]'

# Swinging a rhythm that's been edited to run past its bar panics, which exits with 101.
release <<'END'
import random
import local/rhythms { Meter }

fn main() {
  var rng = random.new(7)
  var rhythm = rhythms.grow(Meter(4, 4), edit rng).rung(1) else return
  rhythm.notes[0].length += 1
  Console.print("{rhythm.swung() is none}")
}
END
status=0
out/main 2> /dev/null || status=$?
test "$status" = 101
