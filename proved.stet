// The rules of NOTES.md that are proved, by subject, and stated for the calls that a user makes.
// Nothing imports this file. It can't see inside a ladder, so its proofs call lemmas that can.

part proofs/rules

import random { Rng }
import ./notes { Point }
import ./rhythms {
  Course, Ladder, Meter, Note, Percent, Positive, Rhythm, Style, Subdivision, Ticks,
}
import ./timing { counts_every_part }
import ./tree { has_short_part, is_allowed, is_final, is_part_of_beat }

// The bar and the minimum. Notes and rests add up to exactly one bar, and none is too short. That
// holds for a rung and for a step of a course, with or without swing.

// This measures against the meter and the minimum that the user gave, and not the rhythm's own
// record of them.
spec fn is_as_asked(rhythm: Rhythm, meter: Meter, style: Style) -> Bool {
  total_time(rhythm.notes) * meter.unit == meter.depths.size * rhythm.ticks.per_whole
    and every note in rhythm.notes {
      is_long_enough(note.length, rhythm, style)
        and (note.rest == 0 or is_long_enough(note.rest, rhythm, style))
    }
}

spec fn total_time(notes: [Note]) -> Int { notes.sum(note => note.length + note.rest) }

spec fn is_long_enough(ticks: Int, rhythm: Rhythm, style: Style) -> Bool {
  ticks * style.shortest.denominator >= style.shortest.numerator * rhythm.ticks.per_whole
}

pub fn any_rung(
  meter: Meter,
  style: Style,
  edit rng: Rng,
  note_count: Int,
  syncopation: Percent,
) -> Rhythm? {
  claim if succeeds and result is some(rhythm) { is_as_asked(rhythm, meter, style) }

  rhythm = try rhythms.grow(meter, edit rng, style).rung(note_count, syncopation)
  proof rhythm_is_as_asked(rhythm, meter, style)
  rhythm
}

// A step's shifted notes also stay clear of the others, as `shifts_never_collide` says of a rung's.
pub fn any_step(
  meter: Meter,
  style: Style,
  edit rng: Rng,
  note_count: Int,
  syncopation: Percent,
  start: Int,
  number: Int,
) -> Rhythm? {
  claim if succeeds and result is some(rhythm) { is_as_asked(rhythm, meter, style) }
  claim if succeeds and result is some(rhythm) { rhythm.keeps_notes_apart() }

  course = try rhythms.grow(meter, edit rng, style).course(note_count, syncopation, start)
  rhythm = (try course.step(number)).rhythm
  proof rhythm_is_as_asked(rhythm, meter, style)
  rhythm
}

pub fn any_swung_rung(
  meter: Meter,
  style: Style,
  edit rng: Rng,
  note_count: Int,
  syncopation: Percent,
) -> Rhythm? {
  claim if succeeds and result is some(rhythm) { is_as_asked(rhythm, meter, style) }

  rhythm = try rhythms.grow(meter, edit rng, style).rung(note_count, syncopation)
  proof swung_rhythm_is_as_asked(rhythm, meter, style)
  rhythm.swung()
}

pub fn any_swung_step(
  meter: Meter,
  style: Style,
  edit rng: Rng,
  note_count: Int,
  syncopation: Percent,
  start: Int,
  number: Int,
) -> Rhythm? {
  claim if succeeds and result is some(rhythm) { is_as_asked(rhythm, meter, style) }

  course = try rhythms.grow(meter, edit rng, style).course(note_count, syncopation, start)
  rhythm = (try course.step(number)).rhythm
  proof swung_rhythm_is_as_asked(rhythm, meter, style)
  rhythm.swung()
}

// In a player's own units, the bar is still exactly filled, and nothing runs backward.
pub proof fn rescaling_keeps_the_bar(ticks: Ticks, units: Positive, earlier: Int, later: Int) {
  require 0 <= earlier <= later <= ticks.per_bar
  claim ticks.rescale(0, units) == 0 and ticks.rescale(ticks.per_bar, units) == units
  claim ticks.rescale(earlier, units) <= ticks.rescale(later, units)
}

// Subdivisions. A ladder only uses those that were allowed, with exact timings.

// Each note of the densest rung is whole beats, or an allowed part of one.
pub fn densest_rung(meter: Meter, style: Style, edit rng: Rng) -> Rhythm? {
  claim if succeeds {
    result is some(rhythm) and rhythm.ticks.suit(meter, style.subdivisions, style.shortest)
  }

  claim if succeeds and result is some(rhythm) {
    every note in rhythm.notes {
      note.rest == 0
        and is_allowed(note.start, note.start + note.length, style.subdivisions, rhythm.ticks)
    }
  }

  // It's split as far as the minimum allows.
  claim if succeeds and result is some(rhythm) {
    every note in rhythm.notes { cannot_be_split(note, meter, style, rhythm.ticks) }
  }

  ladder = rhythms.grow(meter, edit rng, style)
  rhythm = try ladder.rung(ladder.size())

  // The lemma keeps this search short.
  proof densest_rung_is_final(ladder, rhythm, meter, style)
  rhythm
}

// A group of beats only stays whole if a single beat is too short, and so is one of its own parts.
// Anything else only does if each subdivision's parts would be too short.
spec fn cannot_be_split(note: Note, meter: Meter, style: Style, ticks: Ticks) -> Bool {
  if note.length > ticks.per_beat {
    style.shortest.denominator < style.shortest.numerator * meter.unit
      and has_short_part(
        note.start / ticks.per_beat,
        (note.start + note.length) / ticks.per_beat,
        meter,
        ticks,
      )
  } else {
    every parts in style.subdivisions {
      note.length * style.shortest.denominator < parts * style.shortest.numerator * ticks.per_whole
    }
  }
}

// The other rungs' notes start and stop only where the densest rung's do.
pub proof fn every_rung_is_on_the_grid(ladder: Ladder, note_count: Int, syncopation: Percent) {
  claim if ladder.rung(note_count, syncopation) is some(rhythm)
      and ladder.rung(ladder.size()) is some(densest) {
    every note in rhythm.notes {
      (any first in densest.notes { first.start == note.start })
        and any last in densest.notes { last.start + last.length == note.start + note.length }
    }
  }

  rhythms.densest_rung_has_every_leaf(ladder)
}

// No ordinary meter or style is refused, whatever its subdivisions.
pub fn ordinary_ladder(meter: Meter, style: Style, edit rng: Rng) -> Ladder {
  // The minimum is from a 32nd of a beat up to the whole bar.
  proved require style.shortest.denominator <= 32 * style.shortest.numerator * meter.unit
  proved require style.shortest.numerator * meter.unit
    <= meter.depths.size * style.shortest.denominator
  proved require meter.depths.size <= 50_000 and meter.unit <= 50_000
  claim succeeds

  proof ordinary_ticks_are_fine_enough(meter, style)
  rhythms.grow(meter, edit rng, style)
}

// Density. Before syncopation, a denser rung keeps every onset of the sparser ones.

pub proof fn denser_keeps_every_onset(ladder: Ladder, fewer: Int, more: Int) {
  require fewer <= more
  claim if ladder.rung(fewer) is some(sparser) and ladder.rung(more) is some(denser) {
    every note in sparser.notes {
      any kept in denser.notes { kept.start == note.start }
    }
  }
}

// The same holds in the list that `rungs` returns.
pub proof fn later_rungs_keep_every_onset(
  ladder: Ladder,
  at_most: Positive,
  earlier: Int,
  later: Int,
) {
  spec rungs = ladder.rungs(at_most: at_most)

  claim if 0 <= earlier <= later < rungs.size {
    every note in rungs[earlier].notes {
      any kept in rungs[later].notes { kept.start == note.start }
    }
  } by {
    denser_keeps_every_onset(ladder, rungs[earlier].notes.size, rungs[later].notes.size)
  }
}

// Without ties or syncopation, no position has a note while a stronger one has none.
pub fn untied_ladder(meter: Meter, style: Style, edit rng: Rng) -> Ladder {
  proved require style.ties == 0
  claim if succeeds {
    every note_count: Int {
      if result.rung(note_count) is some(rhythm) { rhythm.strikes_strongest(result.positions()) }
    }
  }

  ladder = rhythms.grow(meter, edit rng, style)
  prove every note_count: Int {
    if ladder.rung(note_count) is some(rhythm) { rhythm.strikes_strongest(ladder.positions()) }
  } by {
    rhythms.rung_strikes_strongest(ladder, note_count)
  }

  ladder
}

// Syncopation. There's none unless it's asked for, and asking for more never gives less.

// Ties and rests never make a syncopation, and a shift always does.
pub proof fn syncopated_exactly_if_shifted(ladder: Ladder, note_count: Int, syncopation: Percent) {
  claim if ladder.rung(note_count, syncopation) is some(rhythm) {
    every note in rhythm.notes {
      note.is_syncopated(ladder.positions()) == (note.early > 0)
        and (syncopation > 0 or note.early == 0)
    }
  }

  rhythms.only_shifts_syncopate(ladder, note_count, syncopation)
}

// No straight note is held across a stronger beat. This goes by the meter's own beats, even those
// that the minimum leaves out of the tree.
pub fn straight_rung(meter: Meter, style: Style, edit rng: Rng, note_count: Int) -> Rhythm? {
  claim if succeeds and result is some(rhythm) {
    every note in rhythm.notes { not note.crosses_stronger_beat(meter, rhythm.ticks.per_beat) }
  }

  ladder = rhythms.grow(meter, edit rng, style)
  proof rhythms.straight_rung_keeps_to_meter(ladder, meter, note_count)
  ladder.rung(note_count)
}

// Each note that's shifted is still shifted, and as far, when more is asked for.
pub proof fn more_syncopation_keeps_every_shift(
  ladder: Ladder,
  note_count: Int,
  less: Percent,
  more: Percent,
) {
  require less <= more
  claim if ladder.rung(note_count, less) is some(milder)
      and ladder.rung(note_count, more) is some(bolder) {
    every index, note in milder.notes { note.early == 0 or note.early == bolder.notes[index].early }
  }

  claim if ladder.rung(note_count, less) is some(milder)
      and ladder.rung(note_count, more) is some(bolder) {
    milder.notes.count(note => note.early > 0) <= bolder.notes.count(note => note.early > 0)
  }

  rhythms.shifts_are_kept(ladder, note_count, less, more)
}

// Compared with the same rung before syncopation, no note is lost, and none lands on or passes
// another.
pub proof fn shifts_never_collide(ladder: Ladder, note_count: Int, syncopation: Percent) {
  claim if ladder.rung(note_count) is some(straight)
      and ladder.rung(note_count, syncopation) is some(shifted) {
    shifted.notes.size == straight.notes.size and every index, note in shifted.notes {
      note.start + note.early == straight.notes[index].start
        and 0 <= note.start <= straight.notes[index].start
        and every before in 0..index {
          shifted.notes[before].start < note.start and straight.notes[before].start < note.start
        }
    }
  }
}

// Difficulty. Before syncopation, a denser rung scores higher. On one rung, more syncopation scores
// higher, unless it changes nothing.

pub proof fn denser_is_harder(ladder: Ladder, fewer: Int, more: Int) {
  require fewer < more
  claim if ladder.rung(fewer) is some(sparser) and ladder.rung(more) is some(denser) {
    sparser.difficulty < denser.difficulty
  } by {
    rhythms.straight_scores_rise(ladder, fewer, more)
  }
}

pub proof fn more_syncopated_is_harder(
  ladder: Ladder,
  note_count: Int,
  less: Percent,
  more: Percent,
) {
  require less <= more
  claim if ladder.rung(note_count, less) is some(milder)
      and ladder.rung(note_count, more) is some(bolder) {
    milder == bolder or milder.difficulty < bolder.difficulty
  }

  rhythms.syncopated_scores_rise(ladder, note_count, less, more)
}

// Courses. Each step is harder than the one before and undoes nothing, and the last is the goal.

// A step's change is all that's new in its onsets.
pub proof fn each_step_makes_one_change(course: Course, number: Positive) {
  claim if course.step(number - 1) is some(before) and course.step(number) is some(after) {
    after.change is some(change) and change.is_all_that_differs(before.rhythm, after.rhythm)
  }

  if course.step(number - 1) is some(before)
      and course.step(number) is some(after)
      and after.change is some(change) {
    rhythms.step_makes_its_change(course, before, after, change)
  }
}

// A note keeps its own place, and once it's early, it stays where it is.
pub proof fn each_step_is_harder_and_undoes_nothing(course: Course, number: Positive) {
  claim if course.step(number - 1) is some(before) and course.step(number) is some(after) {
    before.rhythm.difficulty < after.rhythm.difficulty and every note in before.rhythm.notes {
      any kept in after.rhythm.notes {
        kept.start + kept.early == note.start + note.early
          and (note.early == 0 or kept.start == note.start)
      }
    }
  }

  each_step_makes_one_change(course, number)
  if course.step(number - 1) is some(before)
      and course.step(number) is some(after)
      and after.change is some(change) {
    rhythms.one_change_keeps_every_note(before.rhythm, after.rhythm, change)
  }
}

// A step has the notes of the rung of its size. Each is on its own place, or where the goal has it.
pub proof fn step_is_between_its_rung_and_the_goal(
  ladder: Ladder,
  note_count: Int,
  syncopation: Percent,
  start: Int,
  number: Int,
) {
  claim if ladder.course(note_count, syncopation, start) is some(course)
      and course.step(number) is some(step)
      and ladder.rung(step.rhythm.notes.size) is some(straight)
      and ladder.rung(note_count, syncopation) is some(goal) {
    every index, note in step.rhythm.notes {
      note.start + note.early == straight.notes[index].start
        and (note.early == 0
          or any same in goal.notes { same.start == note.start and same.early == note.early })
    }
  }

  // As in a rung, just the shifted notes are syncopated.
  claim if ladder.course(note_count, syncopation, start) is some(course)
      and course.step(number) is some(step) {
    every note in step.rhythm.notes {
      note.is_syncopated(ladder.positions()) == (note.early > 0)
        and (syncopation > 0 or note.early == 0)
    }
  }

  if ladder.course(note_count, syncopation, start) is some(course) {
    rhythms.step_has_a_rungs_notes(course, number)
  }
}

// A course begins on its first rung, ends on its goal, and has a step for each note and each shift.
pub proof fn course_leads_to_its_goal(
  ladder: Ladder,
  note_count: Int,
  syncopation: Percent,
  start: Int,
) {
  claim if ladder.course(note_count, syncopation, start) is some(course)
      and course.step(1) is some(first)
      and ladder.rung(start) is some(rung) {
    first.rhythm == rung
  }

  claim if ladder.course(note_count, syncopation, start) is some(course)
      and course.step(course.size()) is some(last)
      and ladder.rung(note_count, syncopation) is some(goal) {
    last.rhythm == goal
  }

  claim if ladder.course(note_count, syncopation, start) is some(course)
      and ladder.rung(note_count, syncopation) is some(goal) {
    course.size() == 1 + note_count - start + goal.notes.count(note => note.early > 0)
  }

  if ladder.course(note_count, syncopation, start) is some(course) {
    rhythms.first_step_is_straight(course)
    rhythms.last_step_is_the_goal(course)
    rhythms.course_has_a_change_for_each_shift(course)
  }
}

pub proof fn lessons_end_on_the_goal(
  ladder: Ladder,
  note_count: Int,
  syncopation: Percent,
  start: Int,
  count: Positive,
) {
  claim if ladder.course(note_count, syncopation, start) is some(course)
      and ladder.rung(note_count, syncopation) is some(goal)
      and course.lessons(count) returns lessons {
    lessons.last()?.rhythm == goal
  }

  course_leads_to_its_goal(ladder, note_count, syncopation, start)
}

// Swing. It keeps every note and rest, in the same order and in the same beat.

// Times that differed still do, so no note, rest or shift shrinks to nothing.
pub proof fn swing_keeps_everything_in_order(
  rhythm: Rhythm,
  index: Int,
  point: Point,
  other_index: Int,
  other_point: Point,
) {
  require rhythm.is_within_bar(),
    0 <= index < rhythm.notes.size,
    0 <= other_index < rhythm.notes.size
  claim if rhythm.swung() is some(swung) {
    swung.notes.size == rhythm.notes.size
      and (swung.notes[index].time(point) < swung.notes[other_index].time(other_point))
        == (rhythm.notes[index].time(point) < rhythm.notes[other_index].time(other_point))
  }

  if rhythm.swung() is some(swung) {
    notes.times_keep_their_order(
      rhythm,
      swung.ticks.shortest,
      rhythm.notes[index].time(point),
      rhythm.notes[other_index].time(other_point),
    )
  }
}

// Whatever is on a beat stays there, and nothing moves earlier or into another beat.
pub proof fn swing_keeps_to_the_beats(rhythm: Rhythm, index: Int, point: Point) {
  require rhythm.is_within_bar(), 0 <= index < rhythm.notes.size
  claim if rhythm.swung() is some(swung) {
    before = rhythm.notes[index].time(point)
    after = swung.notes[index].time(point)
    after >= 3 * before
      and after / swung.ticks.per_beat == before / rhythm.ticks.per_beat
      and (after == 3 * before or before % rhythm.ticks.per_beat != 0)
  }
}

// Every rung and step meets these requirements, and so does the result, so it can be swung again.
pub proof fn swing_keeps_a_rhythm_sound(rhythm: Rhythm) {
  require rhythm.is_within_bar(), rhythm.fills_bar()
  require rhythm.has_nothing_too_short(), rhythm.keeps_notes_apart()
  claim if rhythm.swung() is some(swung) { swung.is_within_bar() and swung.fills_bar() }
  claim if rhythm.swung() is some(swung) {
    swung.has_nothing_too_short() and swung.keeps_notes_apart()
  }

  claim if rhythm.swung() is some(swung) {
    every index, note in rhythm.notes { swung.notes[index].has_marks_of(note) }
  }

  if rhythm.swung() is some(swung) { notes.swung_rhythm_is_sound(rhythm, swung) }
}
