// Tries swing on random meters and styles. The examples are in swing.tests.

import random
import rhythms { Fraction, Rhythm, Style }
import ./helpers { any_meter, any_style, course_of, swung, trials }

data Sample { rhythm: Rhythm, minimum: Fraction }

// Rungs, steps and their swung versions. Half of the styles only halve, so that many beats swing.
fn each_batch() -> List<Sample> {
  var rng = random.new(each(0..trials))
  meter = any_meter(edit rng)
  var style = any_style(meter, edit rng)
  if each(false, true) { style = Style { ..style, subdivisions: [2] } }

  ladder = rhythms.grow(meter, edit rng, style)
  course = course_of(ladder, rng.between(1, ladder.size()), 100)
  straight = ladder.rungs(at_most: 8)
    + ladder.rungs(60, at_most: 8)
    + course.lessons(4).map(step => step.rhythm)

  (straight + straight.map(swung)).map(rhythm => Sample { rhythm, minimum: style.shortest })
}

// Where each note and each rest begins, and then where the last one ends.
fn edges(rhythm: Rhythm) -> List<Int> {
  var ticks: List<Int> = [0]
  for note in rhythm.notes {
    expect ticks.last() == note.start
    ticks.push(note.start + note.length)
    if note.rest != 0 { ticks.push(note.start + note.length + note.rest) }
  }

  ticks
}

fn times(rhythm: Rhythm) -> List<Int> {
  edges(rhythm) + rhythm.notes.map(note => note.start + note.early)
}

// The length is in the swung rhythm's ticks.
fn Sample.is_too_short(self, length: Int) -> Bool {
  length * @minimum.denominator < @minimum.numerator * 3 * @rhythm.ticks.per_whole
}

test "swing keeps every note and rest in its beat, fills the bar and makes nothing too short" {
  for sample in each_batch() {
    before = sample.rhythm
    after = swung(before)
    expect after.difficulty == before.difficulty
    expect after.notes.map(note => (note.rest > 0, note.early > 0))
      == before.notes.map(note => (note.rest > 0, note.early > 0))

    ends = edges(after)
    expect ends.last() == after.ticks.per_bar
    for index in 1..ends.size {
      expect not sample.is_too_short(ends[index] - ends[index - 1])
    }

    moved = times(after)
    for index, tick in times(before) {
      expect moved[index] / after.ticks.per_beat == tick / before.ticks.per_beat
      expect moved[index] >= 3 * tick
      expect moved[index] == 3 * tick or tick % before.ticks.per_beat != 0
    }
  }
}

// What follows is a slow model of the rule for swing in README.md.

fn halving_reaches(offset: Int, per_beat: Int) -> Bool {
  20.any_below(halvings => offset * 2.pow(halvings) % per_beat == 0)
}

fn moved_by_model(tick: Int, per_beat: Int, swinging: [Int]) -> Int {
  beat = tick / per_beat
  if not swinging.has(beat) { return 3 * tick }

  // A half becomes two thirds or one third, and each third is `per_beat` of the new ticks.
  halves = 2 * (tick - beat * per_beat)
  3 * beat * per_beat
    + if halves <= per_beat { 2 * halves } else { 2 * per_beat + (halves - per_beat) }
}

// Swings every beat that has no tuplet, and then takes back one at a time while anything is short.
fn Sample.times_by_model(self) -> List<Int> {
  per_beat = @rhythm.ticks.per_beat
  tuplets = times(@rhythm).filter(tick => not halving_reaches(tick % per_beat, per_beat))
  var swinging = List.filled_by(@rhythm.ticks.per_bar / per_beat, beat => Int(beat))
  swinging.retain(beat => not tuplets.any(tick => tick / per_beat == beat))
  loop {
    ends = edges(@rhythm).map(tick => moved_by_model(tick, per_beat, swinging))
    lengths = List.filled_by(ends.size - 1, index => ends[index + 1] - ends[index])
    short = lengths.find_where(length => @is_too_short(length)) else break
    culprit = swinging.find(ends[short] / (3 * per_beat)) else panic("a straight beat is too short")
    _ = swinging.remove(culprit)
  }

  times(@rhythm).map(tick => moved_by_model(tick, per_beat, swinging))
}

test "swing matches a slow model" {
  for sample in each_batch() {
    expect times(swung(sample.rhythm)) == sample.times_by_model()
  }
}
