// A note that's added is shown by its index, and one that comes early by < and its index.
fn shown(arrivals: [Size], weakening: [Size], first_rung: Int = 1) -> Text {
  words = plan(arrivals, weakening, first_rung).map(change => match change.kind {
    :added => "{change.goal_note}"
    :early => "<{change.goal_note}"
  })

  words.join(" ")
}

test "with no shifts, the notes are just added in order" {
  expect shown([0], [0]) == "0"
  expect shown([0, 2, 3, 1], [0, 0, 0, 0]) == "0 2 3 1"
}

test "shifts are spread along the way, rounded down" {
  expect shown([0, 1, 2, 3], [0, 1, 1, 0]) == "0 1 <1 2 3 <2"
  expect shown([0, 1, 2, 3, 4], [0, 1, 1, 0, 0]) == "0 1 2 <1 3 4 <2"
}

test "a shift that's due is put off until a note is waiting" {
  expect shown([0, 1, 2, 3, 4, 5], [0, 0, 0, 1, 1, 1]) == "0 1 2 3 <3 4 <4 5 <5"
}

test "nothing is shifted before the first rung, and then the shifts that are due catch up" {
  expect shown([0, 1, 2, 3, 4], [0, 1, 1, 1, 1], first_rung: 4) == "0 1 2 3 <1 <2 <3 4 <4"
}

test "the mildest shift comes first, and the leftmost on a tie" {
  expect shown([0, 4, 3, 2, 1], [0, 2, 1, 3, 1], first_rung: 5) == "0 4 3 2 1 <2 <4 <1 <3"
}
