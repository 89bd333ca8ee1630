// Examples of ladders, through the calls that a user has.

import rhythms { Fraction, Meter, Style }
import ./helpers { ladder_of, rung }

test "a subdivision is only used if the minimum leaves room for it" {
  beats = ladder_of(style: Style { subdivisions: [6] })
  expect beats.size() == 4
  expect "{rung(beats, 4)}" == "1/4 1/4 1/4 1/4" and rung(beats, 4).difficulty == 8

  sextuplets = ladder_of(style: Style { subdivisions: [6], shortest: Fraction(1, 24) })
  expect sextuplets.size() == 24 and rung(sextuplets, 24).difficulty == 100
}

test "the second rung is tied across the groups of 3+4, but never those of 4+3" {
  tied = Style { ties: 100, rests: 0 }
  seed = each(0..200)
  expect "{rung(ladder_of(Meter.grouped([4, 3], 8), tied, seed), 2)}" == "1/2 3/8"
  expect "{rung(ladder_of(Meter.grouped([3, 4], 8), tied, seed), 2)}" == "5/8 1/4"
}

test "rhythms with the same notes are only equal if their minimums are" {
  sixteenths = rung(ladder_of(style: Style { shortest: Fraction(1, 16) }), 16)
  finer = rung(ladder_of(style: Style { shortest: Fraction(1, 24) }), 16)
  expect sixteenths.notes == finer.notes and sixteenths != finer
  expect sixteenths == rung(ladder_of(style: Style { shortest: Fraction(2, 32) }), 16)
}

test "with syncopation, a denser rung can score lower" {
  expect [7, 8, 9].map(note_count => rung(ladder_of(), note_count, 100).difficulty) == [57, 50, 46]
}

fn refusal_of(style: Style) -> Text {
  _ = ladder_of(style: style) catch problem { return "{problem}" }
  panic("the style was accepted")
}

test "a style that's refused prints the reason" {
  expect refusal_of(Style { shortest: Fraction(0, 1) })
    == "the shortest note has to be longer than zero"
  expect refusal_of(Style { shortest: Fraction(5, 4) })
    == "the whole bar is shorter than the shortest note"
  expect refusal_of(Style { subdivisions: [2, 3, 5, 7, 11, 13], shortest: Fraction(1, 32768) })
    == "exact timings for this meter and these subdivisions don't fit in 64 bits"
}
