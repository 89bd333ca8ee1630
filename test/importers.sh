#!/bin/sh
# Releases programs that import the package, and checks what they print.
set -eu
. test/support/app.sh

release <<'END'
import random
import local/rhythms { Meter }

fn main() {
  var rng = random.new(7)
  course = rhythms.grow(Meter(4, 4), edit rng).course(5) else return
  Console.print("{course.size()}")
}
END
prints 5
