test "time signatures get their usual strong and weak beats" {
  expect Meter(1, 4).depths == [0]
  expect Meter(2, 2).depths == [0, 1]
  expect Meter(3, 4).depths == [0, 1, 1]
  expect Meter(4, 4).depths == [0, 2, 1, 2]
  expect Meter(5, 4).depths == [0, 2, 1, 2, 2]
  expect Meter(6, 8).depths == [0, 2, 2, 1, 2, 2]
  expect Meter(7, 8).depths == [0, 2, 1, 2, 1, 2, 2]
  expect Meter(8, 8).depths == [0, 3, 2, 3, 1, 3, 2, 3]
  expect Meter(9, 8).depths == [0, 2, 2, 1, 2, 2, 1, 2, 2]
  expect Meter(12, 8).depths == [0, 3, 3, 2, 3, 3, 1, 3, 3, 2, 3, 3]
}

test "a time signature has as many beats as it says" {
  beats = each(1..200)
  expect Meter(beats, 8).beats() == beats
}

test "each group begins with a strong beat" {
  expect Meter.grouped([3, 2, 2], 8).depths == [0, 2, 2, 1, 2, 1, 2]
  expect Meter.grouped([1, 3], 4).depths == [0, 1, 2, 2]
  expect Meter.grouped([3, 3, 2], 8).depths == [0, 2, 2, 1, 2, 2, 1, 2]
  expect Meter.grouped([2, 2], 4) == Meter(4, 4)
}

test "a long group has strong beats of its own, counted up from the weakest" {
  expect Meter.grouped([4, 3], 8).depths == [0, 3, 2, 3, 1, 3, 3]
  expect Meter.grouped([5, 4], 8).depths == [0, 3, 2, 3, 3, 1, 3, 2, 3]
  expect Meter.grouped([8, 3, 1], 8).depths == [0, 4, 3, 4, 2, 4, 3, 4, 1, 4, 4, 1]

  // The longest group needn't be the one with the most levels.
  expect Meter.grouped([9, 8], 8).depths == [0, 4, 4, 3, 4, 4, 3, 4, 4, 1, 4, 3, 4, 2, 4, 3, 4]
}

test "more than three groups are grouped again" {
  expect Meter.grouped([2, 2, 2, 3], 8).depths == [0, 3, 2, 3, 1, 3, 2, 3, 3]
  expect Meter.grouped([3, 3, 2, 2, 2], 8).depths == [0, 3, 3, 2, 3, 3, 1, 3, 2, 3, 2, 3]
}

test "groups that spell out a time signature give that time signature" {
  expect Meter.grouped([4], 4) == Meter(4, 4)
  expect Meter.grouped([4, 4], 8) == Meter(8, 8)
  expect Meter.grouped([2, 2, 2, 2], 8) == Meter(8, 8)
  expect Meter.grouped([3, 3, 3, 3], 8) == Meter(12, 8)

  beats: Positive = each(1..=200)
  expect Meter.grouped([beats], 8) == Meter(beats, 8)
  expect Meter.grouped(List.filled(beats, Positive(1)), 8) == Meter(beats, 8)
}

// Saved seeds rely on these meters' accents.
test "up to three groups of up to three beats get no other accents" {
  groups = List.filled_by(each(1..=3), _ => Positive(each(1..=3)))
  var accents =
    groups.flat_map(size => List.filled_by(size, beat => u8(if beat == 0 { 1 } else { 0 })))
  accents[0] = 2
  expect Meter.grouped(groups, 8) == Meter.accented(accents, 8)
}

test "only the order of the accents matters" {
  expect Meter.accented([3, 1, 2, 1], 4) == Meter(4, 4)
  expect Meter.accented([127, 0, 90, 0], 4) == Meter(4, 4)
  expect Meter.accented([0], 4) == Meter(1, 4)
}

test "a meter needs a downbeat that's its strongest beat" {
  expect Meter.grouped([], 4) fails :no_beats
  expect Meter.accented([], 4) fails :no_beats
  expect Meter.accented([1, 2], 4) fails :weak_downbeat
  expect Meter.accented([2, 1, 2], 4) fails :weak_downbeat
}

test "a meter that's refused prints the reason" {
  no_beats = "{Meter.grouped([], 4).depths}" catch problem { "{problem}" }
  expect no_beats == "a meter needs at least one beat"

  weak_downbeat = "{Meter.accented([2, 1, 2], 4).depths}" catch problem { "{problem}" }
  expect weak_downbeat == "the first beat has to be stronger than all the others"
}
