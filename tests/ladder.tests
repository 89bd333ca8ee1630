// Examples of ladders, through the calls that a user has.

import rhythms { Fraction, Ladder, Meter, Percent, Rhythm, Style, Subdivision }
import ./helpers { ladder_of, rung }

fn plain() -> Style { Style { ties: 0, rests: 0 } }

fn Ladder.shown(self, note_count: Int, syncopation: Percent = 0) -> Text {
  "{rung(self, note_count, syncopation)}"
}

fn Ladder.all_shown(self) -> List<Text> { @rungs().map(rhythm => "{rhythm}") }

// The rung with its difficulty in front.
fn Ladder.scored(self, note_count: Int, syncopation: Percent = 0) -> Text {
  rhythm = rung(self, note_count, syncopation)
  "{rhythm.difficulty}: {rhythm}"
}

// Every rhythm that this rung has, over many seeds.
fn variety(meter: Meter, style: Style, note_count: Int, syncopation: Percent = 0) -> List<Text> {
  shown = List.filled_by(200, seed => ladder_of(meter, style, seed).shown(note_count, syncopation))
  Set.of(shown).keys().sorted()
}

test "strong positions get their notes first" {
  ladder = ladder_of(Meter(4, 4), plain(), seed: each(0..10))
  expect ladder.size() == 16
  expect ladder.shown(1) == "1"
  expect ladder.shown(2) == "1/2 1/2"
  expect ladder.shown(4) == "1/4 1/4 1/4 1/4"
  expect ladder.shown(8) == "1/8 1/8 1/8 1/8 1/8 1/8 1/8 1/8"
  expect ladder_of(Meter.grouped([3, 2, 2], 8), plain(), seed: 1).shown(3) == "3/8 1/4 1/4"
}

test "equally strong positions come in random order" {
  expect variety(Meter(4, 4), plain(), 3) == ["1/2 1/4 1/4", "1/4 1/4 1/2"]
  expect variety(Meter(3, 4), plain(), 2) == ["1/2 1/4", "1/4 1/2"]
}

test "a beat that's split in four gets its middle note first" {
  fours = Style { ..plain(), subdivisions: [4] }
  expect variety(Meter(1, 4), fours, 3) == ["1/16 1/16 1/8", "1/8 1/16 1/16"]
  expect variety(Meter(1, 4), fours, 2) == ["1/8 1/8"]
}

test "a straight note isn't held across the middle of a long group, or of many groups" {
  expect ladder_of(Meter.grouped([4, 3], 8), Style {}, seed: 26).scored(4) == "8: 3/8 1/8 1/4 1/8"
  expect ladder_of(Meter.grouped([2, 2, 2, 3], 8), Style {}, seed: 2).scored(3)
    == "7: 1/2 1/8 (1/8) 3/8"
}

test "4+3 is split between its groups, and then in the middle of the four" (seed: Int) {
  ladder = ladder_of(Meter.grouped([4, 3], 8), Style { ..plain(), shortest: Fraction(1, 8) }, seed)
  expect ladder.scored(1) == "2: 7/8"
  expect ladder.scored(2) == "4: 1/2 3/8"
  expect ladder.scored(3) == "6: 1/4 1/4 3/8"
  expect ladder.scored(2, syncopation: 100) is "7: 1/4 <5/8" | "10: 3/8 <1/2"
}

test "a short group only keeps its own part of the bar whole" (seed: Int) {
  quarters = Style { shortest: Fraction(1, 4), rests: 0 }
  expect ladder_of(Meter.grouped([2, 2, 2, 1], 8), quarters, seed).all_shown()
    == ["7/8", "1/2 3/8", "1/4 1/4 3/8"]
  expect ladder_of(Meter.grouped([2, 2, 1], 8), quarters, seed).all_shown() == ["5/8"]
  expect ladder_of(Meter.grouped([4, 1], 8), quarters, seed).all_shown() == ["5/8"]
}

test "accents are taken as they're given, even for a long group" {
  meter = Meter.accented([2, 0, 0, 0, 1, 0, 0], 8)
  expect meter.depths == [0, 2, 2, 2, 1, 2, 2]
  expect ladder_of(meter, Style {}, seed: 26).shown(4) == "1/8 1/4 1/8 3/8"
}

test "there's no rung below the first or above the last" {
  ladder = ladder_of(Meter(2, 4), plain(), seed: 1)
  expect ladder.rung(each(Int.min_value(), -1, 0, 9, Int.max_value())) is none
}

test "a bar that can't be split has one rung" {
  ladder = ladder_of(Meter(3, 4), Style { shortest: Fraction(1, 2) }, seed: 1)
  expect ladder.size() == 1 and ladder.shown(1) == "3/4"
  expect ladder_of(Meter(1, 32), plain(), seed: 1) fails :bar_too_short
}

test "a subdivision is only used if the minimum leaves room for it" {
  beats = ladder_of(style: Style { subdivisions: [6] })
  expect beats.size() == 4
  expect beats.scored(4) == "8: 1/4 1/4 1/4 1/4"

  sextuplets = ladder_of(style: Style { subdivisions: [6], shortest: Fraction(1, 24) })
  expect sextuplets.size() == 24 and rung(sextuplets, 24).difficulty == 100
}

test "a tie holds a note across a stronger position" {
  tied = Style { ..plain(), ties: 100, shortest: Fraction(1, 8) }
  expect variety(Meter(4, 4), tied, 2) == ["3/4 1/4"]
  expect variety(Meter(4, 4), tied, 3) == ["1/2 1/4 1/4"]
  expect variety(Meter(2, 4), tied, 2) == ["3/8 1/8"]
}

test "a tie never leaves a weak note hanging over a strong beat" {
  style = Style { ..plain(), ties: 50, shortest: Fraction(1, 4) }
  expect variety(Meter(4, 4), style, 2) == ["1/2 1/2", "3/4 1/4"]
  expect variety(Meter(4, 4), style, 3) == ["1/2 1/4 1/4", "1/4 1/4 1/2"]
}

test "the second rung is tied across the groups of 3+4, but never those of 4+3" {
  tied = Style { ties: 100, rests: 0 }
  seed = each(0..200)
  expect ladder_of(Meter.grouped([4, 3], 8), tied, seed).shown(2) == "1/2 3/8"
  expect ladder_of(Meter.grouped([3, 4], 8), tied, seed).shown(2) == "5/8 1/4"
}

test "a note that stops early does so on the strongest position that it covers" {
  detached = Style { ..plain(), rests: 100, shortest: Fraction(1, 8) }
  expect variety(Meter(2, 4), detached, 1) == ["1/4 (1/4)"]
  expect variety(Meter(2, 4), detached, 2) == ["1/8 (1/8) 1/8 (1/8)"]
  expect variety(Meter(3, 4), detached, 1) == ["1/2 (1/4)"]
  expect variety(Meter(2, 4), Style { ..detached, ties: 100 }, 2) == ["1/4 (1/8) 1/8"]
}

test "the shortest notes have no room for a rest" {
  detached = Style { ..plain(), rests: 100, shortest: Fraction(1, 8) }
  expect variety(Meter(2, 4), detached, 4) == ["1/8 1/8 1/8 1/8"]
}

test "a note is anticipated by one or two levels, and held across its place" {
  expect variety(Meter(4, 4), plain(), 2, syncopation: 100) == ["1/4 <3/4", "3/8 <5/8"]
  expect variety(Meter(2, 4), plain(), 2, syncopation: 100) == ["1/8 <3/8", "3/16 <5/16"]

  triplets = Style { ..plain(), subdivisions: [3] }
  expect variety(Meter(2, 4), triplets, 2, syncopation: 100) == ["1/6 <1/3"]
}

test "a detached note that's anticipated leaves a rest in its place" {
  detached = Style { ..plain(), rests: 100, shortest: Fraction(1, 8) }
  expect variety(Meter(2, 4), detached, 2, syncopation: 100) == ["1/8 <1/8 (1/4)"]
}

test "a note isn't shifted to a beat as strong as its own" {
  beats_only = Style { ..plain(), subdivisions: [] }
  expect variety(Meter(3, 4), beats_only, 2, syncopation: 100) == ["1/2 1/4", "1/4 1/2"]
}

test "a note with no room ahead of it stays where it is" {
  eighths = Style { ..plain(), shortest: Fraction(1, 8) }
  expect variety(Meter(2, 4), eighths, 3, syncopation: 100) == ["1/8 1/8 1/4", "1/8 <1/4 1/8"]
  expect variety(Meter(2, 4), eighths, 4, syncopation: 100) == ["1/8 1/8 1/8 1/8"]
}

test "the amount is a share of the notes that can move, rounded up" {
  ladder = ladder_of(Meter(5, 4), plain(), seed: each(0..5))
  (amount, shifted) = each((0, 0), (1, 1), (25, 1), (26, 2), (50, 2), (75, 3), (76, 4), (100, 4))
  expect ladder.shown(5, amount).count("<") == shifted
}

// The difficulty of the first rhythm like this that any seed gives.
fn difficulty_of(shown: Str, style: Style, syncopation: Percent = 0) -> Int {
  for seed in 0..200 {
    ladder = ladder_of(Meter(2, 4), style, seed)
    for note_count in 1..=ladder.size() {
      if ladder.rung(note_count, syncopation) is some(rhythm) and "{rhythm}" == shown {
        return rhythm.difficulty
      }
    }
  }

  panic("no seed gives that rhythm")
}

test "notes, subdivisions, rests and syncopation each add to the difficulty" {
  mixed = Style { subdivisions: [2, 3] }
  expect difficulty_of("1/2", mixed) == 2
  expect difficulty_of("1/4 1/4", mixed) == 4
  expect difficulty_of("1/4 1/8 (1/8)", mixed) == 5
  expect difficulty_of("3/8 1/8", mixed) == 5
  expect difficulty_of("1/4 1/8 1/8", mixed) == 7
  expect difficulty_of("1/4 3/16 1/16", mixed) == 8
  expect difficulty_of("1/4 1/12 1/12 1/12", mixed) == 12
  expect difficulty_of("1/8 <3/8", mixed, syncopation: 100) == 8
  expect difficulty_of("3/16 <5/16", mixed, syncopation: 100) == 12
}

test "with syncopation, a denser rung can score lower" {
  expect [7, 8, 9].map(note_count => rung(ladder_of(), note_count, 100).difficulty) == [57, 50, 46]
}

test "sixteenths are as hard whether they come from a split in four or from two halvings" {
  style = Style { subdivisions: [Subdivision(each(2, 4))] }
  expect difficulty_of("1/4 1/8 1/8", style) == 7
  expect difficulty_of("1/4 3/16 1/16", style) == 8
  expect difficulty_of("3/16 <5/16", style, syncopation: 100) == 12
}

test "a beat that's split in 25 is five fives" (seed: Int) {
  style = Style { ..plain(), subdivisions: [25], shortest: Fraction(1, 100) }
  ladder = ladder_of(Meter(1, 4), style, seed)
  expect ladder.scored(5) == "26: 1/20 1/20 1/20 1/20 1/20"
  expect ladder.rung(25)?.difficulty == 226
}

fn note_counts(rhythms: [Rhythm]) -> List<Int> { rhythms.map(rhythm => rhythm.notes.size) }

test "a shorter ladder takes even steps from the first rung to the last" {
  ladder = ladder_of(Meter(2, 4), plain(), seed: 1)
  expect note_counts(ladder.rungs()) == [1, 2, 3, 4, 5, 6, 7, 8]
  expect note_counts(ladder.rungs(at_most: 9)) == [1, 2, 3, 4, 5, 6, 7, 8]
  expect note_counts(ladder.rungs(at_most: 4)) == [1, 3, 5, 8]
  expect note_counts(ladder.rungs(at_most: 2)) == [1, 8]
  expect note_counts(ladder.rungs(at_most: 1)) == [1]
  expect ladder.rung(3, syncopation: 60) == ladder.rungs(syncopation: 60, at_most: 4)[1]
}

// An app may save just a seed, so a change to the order of the draws would change its music.
test "the README's seed gives the rhythms that it shows" {
  ladder = ladder_of(Meter(4, 4), Style {}, seed: 7)
  expect ladder.rungs(at_most: 4).map(rhythm => rhythm.difficulty) == [2, 14, 34, 52]
  expect ladder.shown(6) == "1/4 1/8 1/8 1/8 1/8 1/4"
  expect ladder.shown(5, syncopation: 50) == "3/8 1/8 1/16 <1/8 <5/16"
}

// The README's seed has only one subdivision, so it wouldn't show a change to how they're drawn.
test "a saved seed gives the same rhythms with mixed subdivisions" {
  style = Style { subdivisions: [2, 3, 2, 5], shortest: Fraction(1, 48), ties: 50, rests: 30 }
  ladder = ladder_of(Meter.grouped([3, 2], 8), style, seed: 7)
  expect ladder.size() == 25
  expect ladder.rungs(60, at_most: 5).map(rhythm => rhythm.difficulty) == [2, 49, 78, 102, 116]
  expect ladder.shown(9) == "1/8 1/24 1/24 1/48 (1/48) 1/8 1/40 1/10 1/40 3/40 (1/40)"
  expect ladder.shown(9, syncopation: 60)
    == "3/32 <5/96 <1/16 1/48 (1/48) 1/10 <1/20 3/40 <1/40 (1/40) 3/40 (1/40)"
}

// A Rhythm's fields are public, so a caller can put any numbers in them.
test "a rhythm that a caller has edited still prints" {
  var rhythm = rung(ladder_of(Meter(2, 4), plain(), seed: 1), 2)
  rhythm.notes[0].length -= 6
  rhythm.notes[1].length = Int.min_value()
  expect "{rhythm}" == "-1/8 -576460752303423488"
}

test "rhythms with the same notes are only equal if their minimums are" {
  sixteenths = rung(ladder_of(style: Style { shortest: Fraction(1, 16) }), 16)
  finer = rung(ladder_of(style: Style { shortest: Fraction(1, 24) }), 16)
  expect sixteenths.notes == finer.notes and sixteenths != finer
  expect sixteenths == rung(ladder_of(style: Style { shortest: Fraction(2, 32) }), 16)
}

fn refusal_of(style: Style) -> Text {
  _ = ladder_of(style: style) catch problem { return "{problem}" }
  panic("the style was accepted")
}

test "a style that's refused prints the reason" {
  expect refusal_of(Style { shortest: Fraction(0, 1) })
    == "the shortest note has to be longer than zero"
  expect refusal_of(Style { shortest: Fraction(5, 4) })
    == "the whole bar is shorter than the shortest note"
  expect refusal_of(Style { subdivisions: [2, 3, 5, 7, 11, 13], shortest: Fraction(1, 32768) })
    == "exact timings for this meter and these subdivisions don't fit in 64 bits"
}
