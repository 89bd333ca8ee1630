import random
import ./timing { Fraction }

fn tree_of(meter: Meter, subdivisions: [Subdivision], shortest: Fraction, seed: Int = 1) -> Tree {
  var rng = random.new(seed)
  Tree.grow(meter, subdivisions, Ticks(meter, subdivisions, shortest), edit rng)
}

fn Tree.depths(self) -> List<Size> { @positions.map(position => position.depth) }

fn Tree.leaves(self) -> Text {
  lengths = List.filled_by(@positions.size, index => @tick(index + 1) - @tick(index))
  lengths.map(length => "{@ticks.fraction(length)}").join(" ")
}

test "subdivisions are weaker than every beat" {
  expect tree_of(Meter(4, 4), [2], Fraction(1, 8)).depths() == [0, 3, 2, 3, 1, 3, 2, 3]
  expect tree_of(Meter(2, 4), [2], Fraction(1, 16)).depths() == [0, 3, 2, 3, 1, 3, 2, 3]
  expect tree_of(Meter(2, 4), [3], Fraction(1, 16)).depths() == [0, 2, 2, 1, 2, 2]
  expect tree_of(Meter.grouped([1, 2], 4), [2], Fraction(1, 8)).depths() == [0, 3, 1, 3, 2, 3]
}

fn beat_split_in(parts: Subdivision) -> Tree { tree_of(Meter(1, 1), [parts], Fraction(1, parts)) }

test "a split has a level for each prime factor, smallest first" {
  expect beat_split_in(4).depths() == [0, 2, 1, 2]
  expect beat_split_in(5).depths() == [0, 1, 1, 1, 1]
  expect beat_split_in(6).depths() == [0, 2, 2, 1, 2, 2]
  expect beat_split_in(9).depths() == [0, 2, 2, 1, 2, 2, 1, 2, 2]
  expect beat_split_in(12).depths() == [0, 3, 3, 2, 3, 3, 1, 3, 3, 2, 3, 3]
  expect beat_split_in(6).positions.map(position => position.effort) == [0, 3, 3, 1, 3, 3]
}

test "the meter splits the bar whatever subdivisions are allowed" {
  expect tree_of(Meter(3, 4), [2], Fraction(1, 4)).leaves() == "1/4 1/4 1/4"
  expect tree_of(Meter(3, 4), [], Fraction(1, 64)).leaves() == "1/4 1/4 1/4"
}

test "a group stays whole if any of its parts would be too short" {
  expect tree_of(Meter(7, 8), [2], Fraction(1, 4)).leaves() == "1/4 1/4 3/8"
  expect tree_of(Meter(7, 8), [2], Fraction(3, 8)).leaves() == "7/8"
  expect tree_of(Meter.grouped([4, 1], 8), [2], Fraction(1, 4)).leaves() == "5/8"
}

test "each beat takes any subdivision that fits" {
  var seen = Set<Text>()
  for seed in 0..50 {
    seen.add(tree_of(Meter(2, 4), [2, 3, 5], Fraction(1, 12), seed).leaves())
  }

  expect seen.keys().sorted() == [
    "1/12 1/12 1/12 1/12 1/12 1/12",
    "1/12 1/12 1/12 1/8 1/8",
    "1/8 1/8 1/12 1/12 1/12",
    "1/8 1/8 1/8 1/8",
  ]
}

test "subdivisions nest exactly" {
  var seen = Set<Text>()
  for seed in 0..100 {
    seen.add(tree_of(Meter(1, 4), [2, 3], Fraction(1, 24), seed).leaves())
  }

  expect seen.keys().sorted() == [
    "1/16 1/16 1/16 1/16",
    "1/16 1/16 1/24 1/24 1/24",
    "1/24 1/24 1/24 1/16 1/16",
    "1/24 1/24 1/24 1/24 1/24 1/24",
  ]
}
