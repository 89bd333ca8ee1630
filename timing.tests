fn per_beat(subdivisions: [Subdivision], shortest: Fraction) -> Int {
  Ticks(Meter(4, 4), subdivisions, shortest).per_beat
}

test "fractions are kept in lowest terms" {
  expect Fraction(6, 16) == Fraction(3, 8)
  expect "{Fraction(6, 16)} {Fraction(8, 4)} {Fraction(0, 4)}" == "3/8 2 0"
}

test "a beat has just enough ticks for every subdivision that fits" {
  expect per_beat([], Fraction(1, 16)) == 1
  expect per_beat([2], Fraction(1, 16)) == 4
  expect per_beat([2], Fraction(1, 15)) == 2
  expect per_beat([2, 3], Fraction(1, 16)) == 12
  expect per_beat([2, 3], Fraction(1, 36)) == 72
  expect per_beat([2, 3, 5, 7], Fraction(1, 20)) == 60
  expect per_beat([2, 3], Fraction(1, 2)) == 1
}

test "a minimum that falls between two ticks is rounded up" {
  ticks = Ticks(Meter(6, 8), [2], Fraction(1, 12))
  expect ticks
    == Ticks { per_bar: 6, per_beat: 1, per_whole: 8, shortest: 1, minimum: Fraction(1, 12) }
  expect Ticks(Meter(6, 8), [2], Fraction(3, 16)).shortest == 2
  expect ticks.fraction(3) == Fraction(3, 8)
}

test "the minimum has to be more than nothing, and no more than the bar" {
  expect Ticks(Meter(3, 4), [2], Fraction(3, 4)).shortest == 3
  expect Ticks(Meter(3, 4), [2], Fraction(0, 4)) fails :zero_minimum
  expect Ticks(Meter(3, 4), [2], Fraction(13, 16)) fails :bar_too_short
  expect Ticks(Meter(3, 4), [2], Fraction(Int.max_value(), 1)) fails :bar_too_short
}

test "ticks that don't fit in an Int are refused" {
  tiny = Fraction(1, Int.max_value())
  expect Ticks(Meter(4, 4), [2, 3], tiny) fails :too_many_ticks
  expect Ticks(Meter(4, 1), [2], tiny) fails :too_many_ticks
  expect Ticks(Meter(1, 4), [2, 3, 5, 7, 11, 13], Fraction(1, 32768)) fails :too_many_ticks
}

test "tripled ticks round the minimum afresh" {
  (denominator, shortest) = each((8, 3), (11, 3), (12, 2), (15, 2))
  minimum = Fraction(1, denominator)
  expect Ticks(Meter(3, 4), [2], minimum).tripled()
    == Ticks { per_bar: 18, per_beat: 6, per_whole: 24, shortest, minimum }
}

test "ticks are only tripled if both a bar and a whole note still fit" {
  most = Int.max_value() / 3
  expect Ticks(Meter(1, most), [], Fraction(1, most)).tripled()?.per_whole == 3 * most
  expect Ticks(Meter(1, most + 1), [], Fraction(1, most + 1)).tripled() is none
  expect Ticks(Meter(2, 1), [2], Fraction(1, 1 << 60)).tripled()?.per_bar == 3 << 61
  expect Ticks(Meter(3, 1), [2], Fraction(1, 1 << 60)).tripled() is none
}

test "a time is rescaled to the nearest unit, and the barline exactly" {
  ticks = Ticks(Meter(1, 4), [3], Fraction(1, 12))
  expect [0, 1, 2, 3].map(tick => ticks.rescale(tick, 1000)) == [0, 333, 667, 1000]
  expect ticks.rescale(3, Int.max_value()) == Int.max_value()
}

test "a time that's halfway between two units goes to the even one" {
  ticks = Ticks(Meter(4, 4), [2], Fraction(1, 16))
  expect [0, 4, 8, 12, 16].map(tick => ticks.rescale(tick, 10)) == [0, 2, 5, 8, 10]
  expect [0, 4, 8, 12, 16].map(tick => ticks.rescale(tick, 2)) == [0, 0, 1, 2, 2]
}
