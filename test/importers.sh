#!/bin/sh
# Releases programs that import the package, and checks what they print.
set -eu
. test/support/app.sh

release <<'END'
import random
import local/rhythms { Meter }

fn main() {
  var rng = random.new(7)
  course = rhythms.grow(Meter(4, 4), edit rng).course(5) else return
  Console.print("{course.size()}")
}
END
prints 5

release <<'END'
import local/rhythms { Meter }

fn main() { Console.print("{Meter.grouped([3, 2, 2], 8).depths}") }
END
prints '[0, 2, 2, 1, 2, 1, 2]'

sed 's|^import rhythms|import local/rhythms|' "$package/demo/main.stet" | release
prints "$(cd "$package" && stet run demo/main.stet)
"
