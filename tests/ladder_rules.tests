// Tries ladders on random meters and styles. The examples are in ladder.tests.

import random
import rhythms { Fraction, Meter, Rhythm, Style, Subdivision }
import ./helpers { Trial, any_meter, any_style, each_mix, ladder_of, rung, trial_for, trials }

fn onsets(rhythm: Rhythm) -> List<Int> { rhythm.notes.map(note => note.start) }

fn is_shorter(a: Fraction, b: Fraction) -> Bool {
  a.numerator * b.denominator < b.numerator * a.denominator
}

test "notes and rests fill one bar, and none is too short" {
  Trial { meter, style, ladder } = trial_for(each(0..trials))
  for rhythm in ladder.rungs(syncopation: each(0, 50, 100)) {
    var now = 0
    for note in rhythm.notes {
      expect note.start == now
      expect not is_shorter(rhythm.ticks.fraction(note.length), style.shortest)
      expect note.rest == 0 or not is_shorter(rhythm.ticks.fraction(note.rest), style.shortest)
      expect note.rest == 0 or style.rests > 0
      now += note.length + note.rest
    }

    expect rhythm.ticks.fraction(now) == Fraction(meter.beats(), meter.unit)
  }
}

test "before syncopation, each rung keeps the onsets of the last, adds one and is harder" {
  rungs = trial_for(each(0..trials)).ladder.rungs()
  for index in 1..rungs.size {
    sparser = rungs[index - 1]
    denser = rungs[index]
    expect Set.of(onsets(denser)).has_all(Set.of(onsets(sparser)))
    expect denser.notes.size == sparser.notes.size + 1
    expect denser.difficulty > sparser.difficulty
  }
}

test "more syncopation shifts more notes, is harder, and never crosses or loses a note" {
  ladder = trial_for(each(0..trials)).ladder
  versions = [0, 1, 30, 70, 100].map(amount => ladder.rungs(syncopation: amount))
  for rung, straight in versions[0] {
    expect straight.notes.all(note => note.early == 0)
    for amount in 1..versions.size {
      less = versions[amount - 1][rung]
      more = versions[amount][rung]
      expect more.notes.map(note => note.start + note.early) == onsets(straight)
      for index, note in more.notes {
        expect note.early >= 0 and (index == 0 or note.start > straight.notes[index - 1].start)
        expect less.notes[index].early == 0 or less.notes[index].early == note.early
      }

      expect more == less or more.difficulty > less.difficulty
    }
  }
}

// How weak a tick is, if every beat is split into `parts` again and again.
fn weakness(tick: Int, meter: Meter, per_beat: Int, parts: Int) -> Int {
  if tick % per_beat == 0 { return meter.depths[tick / per_beat] }

  var level = meter.beats(), step = per_beat
  while tick % step != 0 {
    step /= parts
    level += 1
  }

  level
}

// Ways to ask for the same grid. A sixteenth is as weak whether it came from [2] or from [4].
fn each_spelling(parts: Subdivision) -> List<Subdivision> {
  powers: List<List<Int>> = [[1], [2], [3], [1, 2]]
  powers[each(0..powers.size)].map(power => Subdivision(parts.pow(power)))
}

test "a note is syncopated exactly if it was shifted" {
  var rng = random.new(each(0..trials))
  meter = any_meter(edit rng)
  parts: Subdivision = rng.between(2, 3)
  style = Style { ..any_style(meter, edit rng), subdivisions: each_spelling(parts) }
  for rhythm in rhythms.grow(meter, edit rng, style).rungs(syncopation: each(0, 60)) {
    levels = List.filled_by(
      rhythm.ticks.per_bar,
      tick => weakness(tick, meter, rhythm.ticks.per_beat, parts),
    )
    for note in rhythm.notes {
      passed_over = levels[note.start..note.start + note.length + note.rest]
      expect passed_over.any(level => level < levels[note.start]) == (note.early > 0)
    }
  }
}

test "without ties, no position gets a note while a stronger one has none" {
  var rng = random.new(each(0..trials))
  meter = any_meter(edit rng)
  parts: Subdivision = rng.between(2, 3)
  style = Style {
    subdivisions: each_spelling(parts),
    shortest: Fraction(1, 9 * meter.unit),
    ties: 0,
  }

  for rhythm in rhythms.grow(meter, edit rng, style).rungs() {
    levels = List.filled_by(
      rhythm.ticks.per_bar,
      tick => weakness(tick, meter, rhythm.ticks.per_beat, parts),
    )
    expect onsets(rhythm).map(tick => levels[tick]).sorted() == levels.sorted()[..rhythm.notes.size]
  }
}

// Whether there's some way to count `start..end`, in twos, threes and so on, such that no note
// begins inside a part and is held across its end. Nobody counts four without hearing two twos.
fn can_sound_straight(struck: [Int], start: Int, end: Int) -> Bool {
  if not struck.any(tick => start < tick < end) { return true }

  struck.has(end) and [2, 3, 5, 7, 11].any(parts => {
    step = (end - start) / parts
    (end - start) % parts == 0
      and List
        .filled_by(parts, part => start + part * step)
        .all(from => can_sound_straight(struck, from, from + step))
  })
}

test "whatever the subdivisions, a listener hears no syncopation unless it's asked for" {
  subdivisions = [Subdivision(each(2..=12)), Subdivision(each(2..=12))]
  style = Style { subdivisions, shortest: Fraction(1, 96), ties: each(0, 50) }
  for rhythm in ladder_of(Meter(1, 4), style, seed: each(0..3)).rungs() {
    barline = rhythm.ticks.per_bar
    expect can_sound_straight(onsets(rhythm) + [barline], 0, barline)
  }
}

// Whether the onsets in `start..end` come from splitting it evenly, as far as the style allows.
fn is_fully_split(rhythm: Rhythm, style: Style, start: Int, end: Int) -> Bool {
  length = end - start
  if not onsets(rhythm).has(start) { return false }
  if not onsets(rhythm).any(tick => start < tick < end) {
    return style.subdivisions.all(
      parts => is_shorter(Fraction(length, parts * rhythm.ticks.per_whole), style.shortest)
    )
  }

  style.subdivisions.any(parts => {
    step = length / parts
    length % parts == 0
      and List
        .filled_by(parts, part => start + part * step)
        .all(from => is_fully_split(rhythm, style, from, from + step))
  })
}

test "every note starts and stops on an allowed subdivision" {
  Trial { meter, style, ladder } = trial_for(each(0..trials))
  densest = rung(ladder, ladder.size())
  per_beat = densest.ticks.per_beat
  if is_shorter(Fraction(1, meter.unit), style.shortest) {
    expect onsets(densest).all(tick => tick % per_beat == 0)
  } else {
    for beat in 0..meter.beats() {
      expect is_fully_split(densest, style, beat * per_beat, (beat + 1) * per_beat)
    }
  }

  grid = Set.of(onsets(densest) + [densest.ticks.per_bar])
  for rhythm in ladder.rungs(syncopation: 50) {
    expect rhythm.notes.all(note => grid.has(note.start) and grid.has(note.start + note.length))
  }
}

test "subdivisions stay exact down to a thousandth of a beat" {
  most_parts = each(60, 128, 343, 1000)
  style = Style { subdivisions: each_mix(), shortest: Fraction(1, 4 * most_parts) }
  ladder = ladder_of(Meter(1, 4), style, seed: most_parts)
  densest = rung(ladder, ladder.size())
  expect is_fully_split(densest, style, 0, densest.ticks.per_beat)
}

test "the same random numbers give the same ladder" {
  seed = each(0..50)
  expect trial_for(seed).ladder.rungs(50) == trial_for(seed).ladder.rungs(50)
}

test "rests don't change where the notes start" {
  var rng = random.new(each(0..50))
  meter = any_meter(edit rng)
  style = any_style(meter, edit rng)
  var same_rng = copy rng
  legato = rhythms.grow(meter, edit rng, Style { ..style, rests: 0 })
  detached = rhythms.grow(meter, edit same_rng, Style { ..style, rests: 100 })
  expect legato.rungs(50).map(onsets) == detached.rungs(50).map(onsets)
}
