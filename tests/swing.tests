// Examples of swing, through the calls that a user has.

import rhythms { Fraction, Meter, Note, Positive, Rhythm, Style, Subdivision }
import ./helpers { course_of, ladder_of, rung, swung }

test "swung eighths are long and short, in three times as many ticks" {
  straight = rung(ladder_of(), 6)
  rhythm = swung(straight)
  expect "{straight}" == "1/4 1/8 1/8 1/8 1/8 1/4"
  expect "{rhythm}" == "1/4 1/6 1/12 1/6 1/12 1/4"
  expect straight.difficulty == 14 and rhythm.difficulty == 14
  expect (rhythm.ticks.per_bar, rhythm.ticks.per_beat, rhythm.ticks.per_whole) == (48, 12, 48)
  expect rhythm.notes.map(note => rhythm.ticks.rescale(note.start, 2400))
    == [0, 600, 1000, 1200, 1600, 1800]
}

test "the ticks are tripled even if nothing moves" {
  straight = rung(ladder_of(), 3)
  expect "{straight}" == "1/2 1/4 1/4" and "{swung(straight)}" == "1/2 1/4 1/4"
  expect swung(straight).ticks.per_bar == 48
}

test "an early note is still early" {
  straight = rung(ladder_of(), 5, syncopation: 50)
  rhythm = swung(straight)
  expect "{straight}" == "3/8 1/8 1/16 <1/8 <5/16"
  expect "{rhythm}" == "5/12 1/12 1/12 <1/8 <7/24"
  expect rhythm.difficulty == 24
  expect rhythm.notes[3..].map(note => rhythm.ticks.fraction(note.early))
    == [Fraction(1, 12), Fraction(1, 24)]
}

test "a step of a course swings as a rung does" {
  course = course_of(ladder_of(), 5, syncopation: 50)
  step = course.step(5) else panic("no such step")
  expect "{step.rhythm}" == "3/8 1/8 3/16 <5/16"
  expect "{swung(step.rhythm)}" == "5/12 1/12 5/24 <7/24"
}

test "rests swing too, and swung eighths don't swing again" {
  ladder = ladder_of(style: Style { shortest: Fraction(1, 12), rests: 100 })
  (straight, before, after) = each(
    (rung(ladder, 8), "1/8 1/8 1/8 1/8 1/8 1/8 1/8 1/8", "1/6 1/12 1/6 1/12 1/6 1/12 1/6 1/12"),
    (rung(ladder, 3, 100), "1/8 <1/8 (1/8) <1/8 (1/2)", "1/6 <1/12 (1/6) <1/12 (1/2)"),
  )

  expect "{straight}" == before
  expect "{swung(straight)}" == after
  expect "{swung(swung(straight))}" == after
}

test "the beats of 6/8 are eighths" {
  straight = rung(ladder_of(Meter(6, 8), Style { shortest: Fraction(1, 32) }), 7)
  expect "{straight}" == "1/4 1/16 1/16 1/8 1/32 (1/32) 1/16 1/8"
  expect "{swung(straight)}" == "1/4 1/12 1/24 1/8 1/24 (1/24) 1/24 1/8"
}

test "a beat with a triplet stays as it is" {
  style = Style { subdivisions: [2, 3], shortest: Fraction(1, 12), rests: 40 }
  straight = rung(ladder_of(Meter.grouped([3, 2], 4), style, seed: 3), 8, syncopation: 100)
  expect "{straight}" == "1/12 1/12 1/12 1/4 (1/8) 1/8 1/12 (1/12) <5/24 1/8"
  expect "{swung(straight)}" == "1/12 1/12 1/12 1/4 (1/6) 1/12 1/12 (1/12) <1/4 1/12"
}

test "an early note's own place can be a beat's only tuplet" {
  style = Style { subdivisions: [2, 3], shortest: Fraction(1, 24) }
  straight = rung(ladder_of(Meter(2, 4), style, seed: 33), 3, syncopation: 100)
  expect "{straight}" == "1/8 <1/4 <1/8"
  expect "{swung(straight)}" == "1/6 <5/24 <1/8"
}

test "a shift from a triplet doesn't swing, though a straight rhythm that sounds the same does" {
  style = Style { subdivisions: [2, 3], shortest: Fraction(1, 24) }
  shifted = rung(ladder_of(Meter(2, 4), style, seed: 2), 2, syncopation: 100)
  expect "{shifted}" == "3/8 <1/8" and shifted.difficulty == 10
  expect "{swung(shifted)}" == "3/8 <1/8"

  straight = rung(ladder_of(Meter(2, 4), style, seed: 11), 2)
  expect "{straight}" == "3/8 1/8" and straight.difficulty == 5
  expect "{swung(straight)}" == "5/12 1/12"
}

test "there's no swung version if its ticks wouldn't fit in 64 bits" {
  subdivisions = List.filled_by(41, index => Subdivision(index + 2))
  style = Style { subdivisions, shortest: Fraction(1, 168) }
  rhythm = swung(rung(ladder_of(Meter(14, 4), style), 1))
  expect "{rhythm}" == "7/2" and rhythm.ticks.per_bar == 9_200_527_969_062_830_400
  expect rung(ladder_of(Meter(15, 4), style), 1).swung() is none
}

test "a beat stays straight if swing would take a note below the minimum" {
  (denominator, expected) = each(
    (8, "1/8 1/8"),
    (11, "1/8 1/8"),
    (12, "1/6 1/12"),
    (16, "1/16 1/16 1/16 1/16"),
    (23, "1/16 1/16 1/16 1/16"),
    (24, "1/12 1/12 1/24 1/24"),
  )

  ladder = ladder_of(Meter(1, 4), Style { shortest: Fraction(1, denominator) })
  expect "{swung(rung(ladder, ladder.size()))}" == expected
}

// A bar of 2/4 with a minimum of one tick, given the length and the rest of each note.
fn written(ticks_per_whole: Positive, lengths: [(Int, Int)]) -> Rhythm {
  style = Style { shortest: Fraction(1, ticks_per_whole) }
  var notes = List<Note>(), start = 0
  for (length, rest) in lengths {
    notes.push(Note { start, length, rest, early: 0 })
    start += length + rest
  }

  Rhythm { ..rung(ladder_of(Meter(2, 4), style), 1), notes }
}

test "the minimum only holds back the beat whose note or rest would be too short" {
  expect "{swung(written(16, [(3, 0), (1, 0), (2, 0), (2, 0)]))}" == "3/16 1/16 1/6 1/12"
  expect "{swung(written(16, [(2, 2), (3, 1)]))}" == "1/6 (1/12) 3/16 (1/16)"
  expect "{swung(written(16, [(2, 0), (1, 0), (3, 0), (2, 0)]))}" == "1/8 1/16 11/48 1/12"
}

test "the last sixteenth of a beat swings if it's held into the next" {
  expect "{swung(written(16, [(3, 0), (2, 0), (3, 0)]))}" == "5/24 1/8 1/6"
}

test "a beat swings again if swing left no thirds in it" {
  once = swung(written(32, [(3, 0), (13, 0)]))
  expect "{once}" == "1/8 3/8" and "{swung(once)}" == "1/6 1/3"
}

test "a rhythm that a caller has edited swings, so long as it's within its bar" {
  var rhythm = rung(ladder_of(), 6)
  rhythm.notes = [rhythm.notes[4], rhythm.notes[1]]
  expect "{swung(rhythm)}" == "1/12 1/6"
  expect swung(Rhythm { ..rhythm, notes: [] }).notes.is_empty()

  outside = each(Int.min_value(), -1, 16, Int.max_value())
  note = rhythm.notes[0]
  rhythm.notes[0] = each(
    Note { ..note, start: outside },
    Note { ..note, length: outside },
    Note { ..note, rest: outside },
    Note { ..note, early: outside },
  )

  expect not rhythm.is_within_bar()
}
