import random

fn plain() -> Style { Style { ties: 0, rests: 0 } }

fn ladder_of(meter: Meter, style: Style = plain(), seed: Int = 1) -> Ladder {
  var rng = random.new(seed)
  grow(meter, edit rng, style)
}

fn Ladder.shown(self, note_count: Int) -> Text { "{@rung(note_count) else panic("no such rung")}" }

// Every rhythm that this rung has, over many seeds.
fn variety(meter: Meter, style: Style, note_count: Int) -> List<Text> {
  shown = List.filled_by(200, seed => ladder_of(meter, style, seed).shown(note_count))
  Set.of(shown).keys().sorted()
}

test "strong positions get their notes first" {
  ladder = ladder_of(Meter(4, 4), seed: each(0..10))
  expect ladder.size() == 16
  expect ladder.shown(1) == "1"
  expect ladder.shown(2) == "1/2 1/2"
  expect ladder.shown(4) == "1/4 1/4 1/4 1/4"
  expect ladder.shown(8) == "1/8 1/8 1/8 1/8 1/8 1/8 1/8 1/8"
  expect ladder_of(Meter.grouped([3, 2, 2], 8)).shown(3) == "3/8 1/4 1/4"
}

test "equally strong positions come in random order" {
  expect variety(Meter(4, 4), plain(), 3) == ["1/2 1/4 1/4", "1/4 1/4 1/2"]
  expect variety(Meter(3, 4), plain(), 2) == ["1/2 1/4", "1/4 1/2"]
}

test "there's no rung below the first or above the last" {
  ladder = ladder_of(Meter(2, 4))
  expect ladder.rung(each(Int.min_value(), -1, 0, 9, Int.max_value())) is none
}

test "a bar that can't be split has one rung" {
  ladder = ladder_of(Meter(3, 4), Style { shortest: Fraction(1, 2) })
  expect ladder.size() == 1 and ladder.shown(1) == "3/4"
  expect ladder_of(Meter(1, 32)) fails :bar_too_short
}

test "a tie holds a note across a stronger position" {
  tied = Style { ..plain(), ties: 100, shortest: Fraction(1, 8) }
  expect variety(Meter(4, 4), tied, 2) == ["3/4 1/4"]
  expect variety(Meter(4, 4), tied, 3) == ["1/2 1/4 1/4"]
  expect variety(Meter(2, 4), tied, 2) == ["3/8 1/8"]
}

test "a tie never leaves a weak note hanging over a strong beat" {
  style = Style { ..plain(), ties: 50, shortest: Fraction(1, 4) }
  expect variety(Meter(4, 4), style, 2) == ["1/2 1/2", "3/4 1/4"]
  expect variety(Meter(4, 4), style, 3) == ["1/2 1/4 1/4", "1/4 1/4 1/2"]
}

test "a note that stops early does so on the strongest position that it covers" {
  detached = Style { ..plain(), rests: 100, shortest: Fraction(1, 8) }
  expect variety(Meter(2, 4), detached, 1) == ["1/4 (1/4)"]
  expect variety(Meter(2, 4), detached, 2) == ["1/8 (1/8) 1/8 (1/8)"]
  expect variety(Meter(3, 4), detached, 1) == ["1/2 (1/4)"]
  expect variety(Meter(2, 4), Style { ..detached, ties: 100 }, 2) == ["1/4 (1/8) 1/8"]
}

test "the shortest notes have no room for a rest" {
  detached = Style { ..plain(), rests: 100, shortest: Fraction(1, 8) }
  expect variety(Meter(2, 4), detached, 4) == ["1/8 1/8 1/8 1/8"]
}
