test "an aim that's halfway between two steps gets the easier" {
  expect choose([0, 4, 6, 10], 3) == [0, 1, 3]
}

test "an aim isn't rounded" {
  expect choose([0, 5, 6, 11], 3) == [0, 1, 3]
  expect choose([0, 3, 4, 7, 11], 4) == [0, 2, 3, 4]
}

test "a lesson comes after the one before, and leaves steps for those to come" {
  expect choose([0, 97, 98, 99, 100], 4) == [0, 1, 2, 4]
  expect choose([0, 1, 2, 3, 100], 4) == [0, 2, 3, 4]
}

test "the largest difficulties don't overflow" {
  most = Int.max_value()
  expect choose([1, most / 2, most / 2 + 1, most - 1, most], 3) == [0, 2, 4]
}

// Tries every step that a lesson may have. Distances are in parts of 1 / (count - 1).
fn slow_choice(difficulties: [Int], count: Int) -> List<Int> {
  if count == 1 { return [difficulties.size - 1] }

  span = difficulties[difficulties.size - 1] - difficulties[0]
  var chosen = List<Int>()
  for lesson in 0..count {
    allowed = List.filled_by(difficulties.size, index => index).filter(index => {
      chosen.all(earlier => earlier < index) and difficulties.size - 1 - index >= count - 1 - lesson
    })

    nearest = allowed.min_by(index => {
      (((difficulties[index] - difficulties[0]) * (count - 1) - span * lesson).abs(), index)
    })

    chosen.push(nearest else panic("no step is left"))
  }

  chosen
}

test "each aim gets the nearest step that it may have, for any difficulties from 2 to 12" {
  var difficulties = List<Int>()
  for difficulty in 2..=12 {
    if each(false, true) { difficulties.push(difficulty) }
  }

  for count in 1..=difficulties.size {
    expect choose(difficulties, count).map(index => Int(index)) == slow_choice(difficulties, count)
  }
}
