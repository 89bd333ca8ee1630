// Examples of courses, through the calls that a user has.

import rhythms { Fraction, Meter, Step, Style }
import ./helpers { course_of, ladder_of, steps }

fn difficulties(chosen: [Step]) -> List<Int> { chosen.map(step => step.rhythm.difficulty) }

fn shown(chosen: [Step]) -> List<Text> { chosen.map(step => "{step.rhythm}") }

// Notes are counted from 1 here.
fn changes(chosen: [Step]) -> List<Text> {
  chosen.map(step => match step.change {
    some(change) => "{change.note + 1} {change.kind.name}"
    none => "none"
  })
}

test "each step adds a note or brings one early" {
  all = steps(course_of(ladder_of(), 5, syncopation: 50))
  expect all.map(step => step.number) == [1, 2, 3, 4, 5, 6, 7]
  expect shown(all) == [
    "1",
    "1/2 1/2",
    "1/2 1/4 1/4",
    "1/2 3/16 <5/16",
    "3/8 1/8 3/16 <5/16",
    "3/8 1/8 1/8 1/16 <5/16",
    "3/8 1/8 1/16 <1/8 <5/16",
  ]

  expect difficulties(all) == [2, 4, 6, 14, 17, 20, 24]
  expect changes(all) == ["none", "2 added", "3 added", "3 early", "2 added", "4 added", "4 early"]
}

test "there's no step before the first or after the last" {
  expect course_of(ladder_of(), 5, syncopation: 50)
      .step(each(Int.min_value(), -1, 0, 8, Int.max_value()))
    is none
}

test "rests come and change with the notes around them" {
  all = steps(course_of(ladder_of(), 8, syncopation: 100))
  expect difficulties(all) == [2, 4, 6, 14, 17, 21, 24, 28, 30, 34, 38, 42, 50]
  expect shown([all[5], all[9], all[10], all[12]]) == [
    "5/16 <3/16 3/16 <5/16",
    "1/8 1/16 (1/16) 1/16 <3/16 1/16 <1/8 <5/16",
    "1/16 <1/16 (1/8) 1/16 <3/16 1/16 <1/8 <5/16",
    "1/16 <1/16 (1/16) <1/8 <1/8 1/16 1/16 <1/8 <5/16",
  ]
}

test "a late start catches up on its shifts, mildest first" {
  all = steps(course_of(ladder_of(), 8, syncopation: 100, start: 6))
  expect difficulties(all) == [14, 18, 22, 30, 33, 38, 42, 50]
  expect shown(all[..4]) == [
    "1/4 1/8 1/8 1/8 1/8 1/4",
    "1/4 1/16 <3/16 1/8 1/8 1/4",
    "1/4 1/16 <3/16 1/16 <3/16 1/4",
    "3/16 <1/8 <3/16 1/16 <3/16 1/4",
  ]

  expect changes(all)
    == ["none", "3 early", "5 early", "2 early", "2 added", "2 early", "5 added", "8 early"]
}

test "a course that starts with all of its notes only shifts them" {
  all = steps(course_of(ladder_of(), 5, syncopation: 50, start: 5))
  expect shown(all) == ["3/8 1/8 1/8 1/8 1/4", "3/8 1/8 1/16 <3/16 1/4", "3/8 1/8 1/16 <1/8 <5/16"]
  expect difficulties(all) == [12, 16, 24]
}

test "a course with no shifts is the ladder's own rungs" {
  rungs = ladder_of().rungs()
  straight = steps(course_of(ladder_of(), 4))
  expect straight.map(step => step.rhythm) == rungs[..4]
  expect difficulties(straight) == [2, 4, 6, 9]

  no_room = steps(course_of(ladder_of(), 16, syncopation: 100, start: 14))
  expect no_room.map(step => step.rhythm) == rungs[13..]
  expect difficulties(no_room) == [45, 48, 52]
  expect shown(steps(course_of(ladder_of(), 1))) == ["1"]
}

test "there's no course unless the start and the goal are rungs, in that order" {
  ladder = ladder_of()
  expect ladder.course(each(Int.min_value(), 0, 17, Int.max_value())) is none
  expect ladder.course(5, start: each(Int.min_value(), 0, 6, Int.max_value())) is none
}

test "a rest comes, changes and goes in an uneven meter with triplets" {
  style = Style { subdivisions: [2, 3], shortest: Fraction(1, 12), rests: 40 }
  ladder = ladder_of(Meter.grouped([3, 2], 4), style, seed: 3)
  all = steps(course_of(ladder, 5, syncopation: 100))
  expect shown(all) == [
    "3/4 (1/2)",
    "1/2 (1/4) 1/4 (1/4)",
    "1/6 (1/12) 1/4 (1/4) 1/4 (1/4)",
    "1/12 (1/12) <1/3 (1/4) 1/4 (1/4)",
    "1/12 (1/12) <1/3 (1/4) 1/4 (1/8) 1/8",
    "1/12 1/12 <1/3 (1/4) 1/4 (1/8) 1/8",
    "1/12 1/12 <1/3 (1/8) <1/8 (3/8) 1/8",
  ]

  expect difficulties(all) == [3, 6, 9, 14, 17, 20, 27]
}

test "a difficulty gives the hardest step that isn't above it" {
  course = course_of(ladder_of(), 5, syncopation: 50)
  expect course.hardest_up_to(each(Int.min_value(), 0, 1)) is none
  (difficulty, number) = each((2, 1), (13, 3), (14, 4), (1000, 7), (Int.max_value(), 7))
  expect course.hardest_up_to(difficulty) == course.step(number)
}

test "lessons are the steps nearest to even aims" {
  course = course_of(ladder_of(), 5, syncopation: 50)
  expect difficulties(course.lessons(1)) == [24]
  expect difficulties(course.lessons(2)) == [2, 24]
  expect difficulties(course.lessons(3)) == [2, 14, 24]
  expect difficulties(course.lessons(4)) == [2, 6, 17, 24]
  expect difficulties(course.lessons(5)) == [2, 6, 14, 17, 24]
  expect difficulties(course.lessons(6)) == [2, 6, 14, 17, 20, 24]

  longer = course_of(ladder_of(), 8, syncopation: 100)
  expect difficulties(longer.lessons(3)) == [2, 24, 50]
  expect difficulties(longer.lessons(5)) == [2, 14, 24, 38, 50]
}

test "enough lessons are every step" {
  course = course_of(ladder_of(), 5, syncopation: 50)
  expect course.lessons(each(7, 100, Int.max_value())) == steps(course)
  expect course_of(ladder_of(), 1).lessons(3) == steps(course_of(ladder_of(), 1))
}

test "a long course has its lessons" {
  ladder = ladder_of(style: Style { shortest: Fraction(1, 65536) }, seed: 3)
  course = course_of(ladder, 32_768, syncopation: 50)
  expect course.size() == 45_843
  lessons = course.lessons(8)
  expect lessons.size == 8
  expect lessons[0].rhythm.difficulty == 2 and lessons[7].rhythm.difficulty == 571_015
  expect lessons[7].rhythm.notes.count(note => note.early > 0) == 13_075
}
