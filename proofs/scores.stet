part of rhythms

proof fn straight_score_is_a_sum(ladder: Ladder, note_count: Positive, count: Int) {
  spec homes = ladder.onsets(note_count)

  require 0 <= count <= note_count <= ladder.order.size

  claim ladder.score(homes, homes, count)
    == homes[..count].sum(home => ladder.straight_points(home, note_count))

  if count > 0 {
    straight_score_is_a_sum(ladder, note_count, count - 1)
    rises_at_each_step(homes)
    spec home = homes[count - 1]
    prove ladder.is_struck(home + 1, note_count) == any other in homes { other == home + 1 }
  }
}

// A new note takes away at most one rest, which is that of a note on the position just before it.
proof fn new_note_costs_one_rest(ladder: Ladder, note_count: Positive, count: Int) {
  spec homes = ladder.order[..count]

  require 0 <= count <= note_count < ladder.order.size

  claim homes.sum(home => ladder.straight_points(home, note_count))
    <= homes.sum(home => ladder.straight_points(home, note_count + 1))
      + if ladder.is_struck(ladder.order[note_count] - 1, count) { rest_points } else { 0 }

  if count > 0 { new_note_costs_one_rest(ladder, note_count, count - 1) }
}

internal proof fn straight_scores_rise(ladder: Ladder, fewer: Positive, more: Positive) {
  require fewer < more <= ladder.order.size
  decreases more
  claim ladder.score(ladder.onsets(fewer), ladder.onsets(fewer), fewer)
    < ladder.score(ladder.onsets(more), ladder.onsets(more), more)

  spec below = more - 1
  if fewer < below { straight_scores_rise(ladder, fewer, below) }
  straight_score_is_a_sum(ladder, below, below)
  straight_score_is_a_sum(ladder, more, more)
  permutation_sum(
    ladder.onsets(below),
    ladder.order[..below],
    home => ladder.straight_points(home, below),
  )
  permutation_sum(
    ladder.onsets(more),
    ladder.order[..more],
    home => ladder.straight_points(home, more),
  )
  new_note_costs_one_rest(ladder, below, below)
}

// A new shift earns more than the one rest that it can take from the note before it.
proof fn new_shifts_add_points(
  ladder: Ladder,
  homes: [Size],
  milder: [Size],
  bolder: [Size],
  count: Int,
) {
  spec gain = ladder.score(homes, bolder, count) - ladder.score(homes, milder, count)
  spec owed = if milder.get(count) == bolder.get(count) { 0 } else { rest_points }

  require 0 <= count <= homes.size, milder.size == homes.size, bolder.size == homes.size
  require every note, start in milder { start == homes[note] or start == bolder[note] }
  require every note, start in bolder { tree.is_run_up(ladder.tree.positions, start, homes[note]) }

  claim gain + owed >= 0
  claim gain + owed > 0 or every note in 0..count { milder[note] == bolder[note] }

  if count > 0 {
    new_shifts_add_points(ladder, homes, milder, bolder, count - 1)

    // A shift never lands on a position that's easier to find.
    prove ladder.tree.positions[bolder[count - 1]].effort
      >= ladder.tree.positions[homes[count - 1]].effort
  }
}

internal proof fn syncopated_scores_rise(
  ladder: Ladder,
  note_count: Int,
  less: Percent,
  more: Percent,
) {
  require less <= more
  claim if ladder.rung(note_count, less) is not none and ladder.rung(note_count, more) is not none {
    homes = ladder.onsets(note_count)
    milder = ladder.starts(note_count, less)
    bolder = ladder.starts(note_count, more)
    milder == bolder
      or ladder.score(homes, milder, note_count) < ladder.score(homes, bolder, note_count)
  } by {
    shifts_are_kept(ladder, note_count, less, more)
    new_shifts_add_points(
      ladder,
      ladder.onsets(note_count),
      ladder.starts(note_count, less),
      ladder.starts(note_count, more),
      note_count,
    )
  }
}
