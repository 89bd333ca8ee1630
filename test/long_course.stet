// Times a long course by the real clock, which a test doesn't have.

import random
import rhythms { Fraction, Meter, Style }

fn main() -> u8 {
  began = Clock.monotonic()
  var rng = random.new(3)
  ladder = rhythms.grow(Meter(4, 4), edit rng, Style { shortest: Fraction(1, 65536) })
  course = ladder.course(32_768, syncopation: 50) else panic("no such course")
  lessons = course.lessons(8)
  taken = Clock.monotonic() - began

  Console.print("{lessons.size} lessons from {course.size()} steps took {taken}")
  if taken < 10s { 0 } else { 1 }
}
