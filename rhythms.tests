import ./tests/helpers { Trial, each_mix, fine_trial, ladder_of, rung, trial_for, trials }

fn plain() -> Style { Style { ties: 0, rests: 0 } }

fn Ladder.shown(self, note_count: Int, syncopation: Percent = 0) -> Text {
  "{rung(self, note_count, syncopation)}"
}

fn Ladder.all_shown(self) -> List<Text> { @rungs().map(rhythm => "{rhythm}") }

// The rung with its difficulty in front.
fn Ladder.scored(self, note_count: Int, syncopation: Percent = 0) -> Text {
  rhythm = rung(self, note_count, syncopation)
  "{rhythm.difficulty}: {rhythm}"
}

// Every rhythm that this rung has, over many seeds.
fn variety(meter: Meter, style: Style, note_count: Int, syncopation: Percent = 0) -> List<Text> {
  shown = List.filled_by(200, seed => ladder_of(meter, style, seed).shown(note_count, syncopation))
  Set.of(shown).keys().sorted()
}

test "strong positions get their notes first" {
  ladder = ladder_of(Meter(4, 4), plain(), seed: each(0..10))
  expect ladder.size() == 16
  expect ladder.shown(1) == "1"
  expect ladder.shown(2) == "1/2 1/2"
  expect ladder.shown(4) == "1/4 1/4 1/4 1/4"
  expect ladder.shown(8) == "1/8 1/8 1/8 1/8 1/8 1/8 1/8 1/8"
  expect ladder_of(Meter.grouped([3, 2, 2], 8), plain(), seed: 1).shown(3) == "3/8 1/4 1/4"
}

test "equally strong positions come in random order" {
  expect variety(Meter(4, 4), plain(), 3) == ["1/2 1/4 1/4", "1/4 1/4 1/2"]
  expect variety(Meter(3, 4), plain(), 2) == ["1/2 1/4", "1/4 1/2"]
}

test "a beat that's split in four gets its middle note first" {
  fours = Style { ..plain(), subdivisions: [4] }
  expect variety(Meter(1, 4), fours, 3) == ["1/16 1/16 1/8", "1/8 1/16 1/16"]
  expect variety(Meter(1, 4), fours, 2) == ["1/8 1/8"]
}

test "a straight note isn't held across the middle of a long group, or of many groups" {
  expect ladder_of(Meter.grouped([4, 3], 8), Style {}, seed: 26).scored(4) == "8: 3/8 1/8 1/4 1/8"
  expect ladder_of(Meter.grouped([2, 2, 2, 3], 8), Style {}, seed: 2).scored(3)
    == "7: 1/2 1/8 (1/8) 3/8"
}

test "4+3 is split between its groups, and then in the middle of the four" (seed: Int) {
  ladder = ladder_of(Meter.grouped([4, 3], 8), Style { ..plain(), shortest: Fraction(1, 8) }, seed)
  expect ladder.scored(1) == "2: 7/8"
  expect ladder.scored(2) == "4: 1/2 3/8"
  expect ladder.scored(3) == "6: 1/4 1/4 3/8"
  expect ladder.scored(2, syncopation: 100) is "7: 1/4 <5/8" | "10: 3/8 <1/2"
}

test "a short group only keeps its own part of the bar whole" (seed: Int) {
  quarters = Style { shortest: Fraction(1, 4), rests: 0 }
  expect ladder_of(Meter.grouped([2, 2, 2, 1], 8), quarters, seed).all_shown()
    == ["7/8", "1/2 3/8", "1/4 1/4 3/8"]
  expect ladder_of(Meter.grouped([2, 2, 1], 8), quarters, seed).all_shown() == ["5/8"]
  expect ladder_of(Meter.grouped([4, 1], 8), quarters, seed).all_shown() == ["5/8"]
}

test "accents are taken as they're given, even for a long group" {
  meter = Meter.accented([2, 0, 0, 0, 1, 0, 0], 8)
  expect meter.depths == [0, 2, 2, 2, 1, 2, 2]
  expect ladder_of(meter, Style {}, seed: 26).shown(4) == "1/8 1/4 1/8 3/8"
}

test "there's no rung below the first or above the last" {
  ladder = ladder_of(Meter(2, 4), plain(), seed: 1)
  expect ladder.rung(each(Int.min_value(), -1, 0, 9, Int.max_value())) is none
}

test "a bar that can't be split has one rung" {
  ladder = ladder_of(Meter(3, 4), Style { shortest: Fraction(1, 2) }, seed: 1)
  expect ladder.size() == 1 and ladder.shown(1) == "3/4"
  expect ladder_of(Meter(1, 32), plain(), seed: 1) fails :bar_too_short
}

test "a tie holds a note across a stronger position" {
  tied = Style { ..plain(), ties: 100, shortest: Fraction(1, 8) }
  expect variety(Meter(4, 4), tied, 2) == ["3/4 1/4"]
  expect variety(Meter(4, 4), tied, 3) == ["1/2 1/4 1/4"]
  expect variety(Meter(2, 4), tied, 2) == ["3/8 1/8"]
}

test "a tie never leaves a weak note hanging over a strong beat" {
  style = Style { ..plain(), ties: 50, shortest: Fraction(1, 4) }
  expect variety(Meter(4, 4), style, 2) == ["1/2 1/2", "3/4 1/4"]
  expect variety(Meter(4, 4), style, 3) == ["1/2 1/4 1/4", "1/4 1/4 1/2"]
}

test "a note that stops early does so on the strongest position that it covers" {
  detached = Style { ..plain(), rests: 100, shortest: Fraction(1, 8) }
  expect variety(Meter(2, 4), detached, 1) == ["1/4 (1/4)"]
  expect variety(Meter(2, 4), detached, 2) == ["1/8 (1/8) 1/8 (1/8)"]
  expect variety(Meter(3, 4), detached, 1) == ["1/2 (1/4)"]
  expect variety(Meter(2, 4), Style { ..detached, ties: 100 }, 2) == ["1/4 (1/8) 1/8"]
}

test "the shortest notes have no room for a rest" {
  detached = Style { ..plain(), rests: 100, shortest: Fraction(1, 8) }
  expect variety(Meter(2, 4), detached, 4) == ["1/8 1/8 1/8 1/8"]
}

test "a note is anticipated by one or two levels, and held across its place" {
  expect variety(Meter(4, 4), plain(), 2, syncopation: 100) == ["1/4 <3/4", "3/8 <5/8"]
  expect variety(Meter(2, 4), plain(), 2, syncopation: 100) == ["1/8 <3/8", "3/16 <5/16"]

  triplets = Style { ..plain(), subdivisions: [3] }
  expect variety(Meter(2, 4), triplets, 2, syncopation: 100) == ["1/6 <1/3"]
}

test "a detached note that's anticipated leaves a rest in its place" {
  detached = Style { ..plain(), rests: 100, shortest: Fraction(1, 8) }
  expect variety(Meter(2, 4), detached, 2, syncopation: 100) == ["1/8 <1/8 (1/4)"]
}

test "a note isn't shifted to a beat as strong as its own" {
  beats_only = Style { ..plain(), subdivisions: [] }
  expect variety(Meter(3, 4), beats_only, 2, syncopation: 100) == ["1/2 1/4", "1/4 1/2"]
}

test "a note with no room ahead of it stays where it is" {
  eighths = Style { ..plain(), shortest: Fraction(1, 8) }
  expect variety(Meter(2, 4), eighths, 3, syncopation: 100) == ["1/8 1/8 1/4", "1/8 <1/4 1/8"]
  expect variety(Meter(2, 4), eighths, 4, syncopation: 100) == ["1/8 1/8 1/8 1/8"]
}

test "the amount is a share of the notes that can move, rounded up" {
  ladder = ladder_of(Meter(5, 4), plain(), seed: each(0..5))
  (amount, shifted) = each((0, 0), (1, 1), (25, 1), (26, 2), (50, 2), (75, 3), (76, 4), (100, 4))
  expect ladder.shown(5, amount).count("<") == shifted
}

// The difficulty of the first rhythm like this that any seed gives.
fn difficulty_of(shown: Str, style: Style, syncopation: Percent = 0) -> Int {
  for seed in 0..200 {
    ladder = ladder_of(Meter(2, 4), style, seed)
    for note_count in 1..=ladder.size() {
      if ladder.rung(note_count, syncopation) is some(rhythm) and "{rhythm}" == shown {
        return rhythm.difficulty
      }
    }
  }

  panic("no seed gives that rhythm")
}

test "notes, subdivisions, rests and syncopation each add to the difficulty" {
  mixed = Style { subdivisions: [2, 3] }
  expect difficulty_of("1/2", mixed) == 2
  expect difficulty_of("1/4 1/4", mixed) == 4
  expect difficulty_of("1/4 1/8 (1/8)", mixed) == 5
  expect difficulty_of("3/8 1/8", mixed) == 5
  expect difficulty_of("1/4 1/8 1/8", mixed) == 7
  expect difficulty_of("1/4 3/16 1/16", mixed) == 8
  expect difficulty_of("1/4 1/12 1/12 1/12", mixed) == 12
  expect difficulty_of("1/8 <3/8", mixed, syncopation: 100) == 8
  expect difficulty_of("3/16 <5/16", mixed, syncopation: 100) == 12
}

test "sixteenths are as hard whether they come from a split in four or from two halvings" {
  style = Style { subdivisions: [Subdivision(each(2, 4))] }
  expect difficulty_of("1/4 1/8 1/8", style) == 7
  expect difficulty_of("1/4 3/16 1/16", style) == 8
  expect difficulty_of("3/16 <5/16", style, syncopation: 100) == 12
}

test "a beat that's split in 25 is five fives" (seed: Int) {
  style = Style { ..plain(), subdivisions: [25], shortest: Fraction(1, 100) }
  ladder = ladder_of(Meter(1, 4), style, seed)
  expect ladder.scored(5) == "26: 1/20 1/20 1/20 1/20 1/20"
  expect ladder.rung(25)?.difficulty == 226
}

fn note_counts(rhythms: [Rhythm]) -> List<Int> { rhythms.map(rhythm => rhythm.notes.size) }

test "a shorter ladder takes even steps from the first rung to the last" {
  ladder = ladder_of(Meter(2, 4), plain(), seed: 1)
  expect note_counts(ladder.rungs()) == [1, 2, 3, 4, 5, 6, 7, 8]
  expect note_counts(ladder.rungs(at_most: 9)) == [1, 2, 3, 4, 5, 6, 7, 8]
  expect note_counts(ladder.rungs(at_most: 4)) == [1, 3, 5, 8]
  expect note_counts(ladder.rungs(at_most: 2)) == [1, 8]
  expect note_counts(ladder.rungs(at_most: 1)) == [1]
  expect ladder.rung(3, syncopation: 60) == ladder.rungs(syncopation: 60, at_most: 4)[1]
}

// An app may save just a seed, so a change to the order of the draws would change its music.
test "the README's seed gives the rhythms that it shows" {
  ladder = ladder_of(Meter(4, 4), Style {}, seed: 7)
  expect ladder.rungs(at_most: 4).map(rhythm => rhythm.difficulty) == [2, 14, 34, 52]
  expect ladder.shown(6) == "1/4 1/8 1/8 1/8 1/8 1/4"
  expect ladder.shown(5, syncopation: 50) == "3/8 1/8 1/16 <1/8 <5/16"
}

// With mixed subdivisions, the timings don't say which positions are strong, since six equal parts
// may be two threes or three twos. So the tests below ask the tree, and this one checks its
// answers.
test "a position is as weak as its beat, or one level weaker for each split above it" {
  Trial { meter, style, ladder } = fine_trial(each(0..12), each_mix(), ties: 0)
  per_beat = ladder.tree.ticks.per_beat
  for beat, depth in meter.depths {
    in_beat = ladder.tree.positions.filter(position => position.tick / per_beat == beat)
    expect in_beat[0] == tree.Position { tick: beat * per_beat, depth, effort: 0 }
    expect is_nested(in_beat, per_beat, style.subdivisions, depth: meter.deepest() + 1, effort: 0)
  }
}

// Whether the positions at `depth` split this length into an allowed number of equal parts, and the
// same goes for each part at the next depth. A split in four is a halving of both halves.
fn is_nested(
  positions: [tree.Position],
  length: Int,
  allowed: [Subdivision],
  depth: Int,
  effort: Int,
  is_half_of_four: Bool = false,
) -> Bool {
  if positions.size == 1 { return not is_half_of_four }

  parts = 1 + positions.count(position => position.depth == depth)
  step = length / parts
  choices: List<Subdivision> = if is_half_of_four { [2] } else { allowed }
  length % parts == 0 and choices.any(chosen => {
    parts == (if chosen == 4 { 2 } else { chosen })
      and List.filled_by(parts, part => part).all(part => {
        from = positions[0].tick + part * step
        inside = positions.filter(position => from <= position.tick < from + step)
        inside.first() is some(first)
          and first.tick == from
          and (part == 0 or (first.depth == depth and first.effort == effort + parts - 1))
          and is_nested(inside, step, allowed, depth + 1, effort + parts - 1, chosen == 4)
      })
  })
}

// The depths of the positions that a note and its rest cover, beginning with its own.
fn Ladder.depths_under(self, note: Note) -> List<Size> {
  end = note.start + note.length + note.rest
  from = @tree.positions.partition_point(position => position.tick < note.start)
  to = @tree.positions.partition_point(position => position.tick < end)
  @tree.positions[from..to].map(position => position.depth)
}

fn Ladder.expect_syncopated_if_shifted(self) {
  for rhythm in @rungs(syncopation: each(0, 60), at_most: 60) {
    for note in rhythm.notes {
      depths = @depths_under(note)
      expect depths.any(depth => depth < depths[0]) == (note.early > 0)
    }
  }
}

test "with any mix of subdivisions, a note is syncopated exactly if it was shifted" {
  fine_trial(each(0..4), each_mix(), ties: each(0, 40, 100)).ladder.expect_syncopated_if_shifted()
}

test "with any minimum, a note is syncopated exactly if it was shifted" {
  trial_for(each(0..trials)).ladder.expect_syncopated_if_shifted()
}

test "with any mix of subdivisions and no ties, strong positions get their notes first" {
  ladder = fine_trial(each(0..8), each_mix(), ties: 0).ladder
  for rhythm in ladder.rungs(at_most: 60) {
    covered = rhythm.notes.map(note => ladder.depths_under(note))
    weakest_struck = covered.map(depths => depths[0]).max() else panic("a rhythm has a note")
    expect covered.all(depths => depths[1..].all(depth => depth >= weakest_struck))
  }
}

// A Rhythm's fields are public, so a caller can put any numbers in them.
test "a rhythm that a caller has edited still prints" {
  var rhythm = rung(ladder_of(Meter(2, 4), plain(), seed: 1), 2)
  rhythm.notes[0].length -= 6
  rhythm.notes[1].length = Int.min_value()
  expect "{rhythm}" == "-1/8 -576460752303423488"
}

// The README's seed has only one subdivision, so it wouldn't show a change to how they're drawn.
test "a saved seed gives the same rhythms with mixed subdivisions" {
  style = Style { subdivisions: [2, 3, 2, 5], shortest: Fraction(1, 48), ties: 50, rests: 30 }
  ladder = ladder_of(Meter.grouped([3, 2], 8), style, seed: 7)
  expect ladder.size() == 25
  expect ladder.rungs(60, at_most: 5).map(rhythm => rhythm.difficulty) == [2, 49, 78, 102, 116]
  expect ladder.shown(9) == "1/8 1/24 1/24 1/48 (1/48) 1/8 1/40 1/10 1/40 3/40 (1/40)"
  expect ladder.shown(9, syncopation: 60)
    == "3/32 <5/96 <1/16 1/48 (1/48) 1/10 <1/20 3/40 <1/40 (1/40) 3/40 (1/40)"
}
