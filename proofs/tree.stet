part of tree

proof fn beats_are_exact(first: Int, last: Int, subdivisions: [Subdivision], ticks: Ticks) {
  require 0 <= first < last, splits_evenly(ticks.per_beat, subdivisions, ticks.shortest)
  claim is_exact_leaf(first * ticks.per_beat, last * ticks.per_beat, subdivisions, ticks)

  index_splits(first, 0, ticks.per_beat)
  index_splits(last, 0, ticks.per_beat)
  mul_monotonic(first + 1, last, ticks.per_beat)
}

proof fn groups_are_exact(
  positions: [Position],
  end: Int,
  subdivisions: [Subdivision],
  ticks: Ticks,
) {
  require is_spaced(positions, 0, end, 1),
    splits_evenly(ticks.per_beat, subdivisions, ticks.shortest)
  require end % ticks.per_beat == 0,
    every position in positions { position.tick % ticks.per_beat == 0 }
  claim is_exact(positions, end, subdivisions, ticks)

  prove every index, start in positions {
    is_exact_leaf(start.tick, leaf_end(positions, index, end), subdivisions, ticks)
  } by {
    beats_are_exact(
      start.tick / ticks.per_beat,
      leaf_end(positions, index, end) / ticks.per_beat,
      subdivisions,
      ticks,
    )
  }
}

proof fn part_is_exact(
  start: Int,
  step: Int,
  parts: Subdivision,
  part: Int,
  subdivisions: [Subdivision],
  ticks: Ticks,
) {
  require start >= 0, part >= 0, step >= ticks.shortest, step * parts <= ticks.per_beat
  require subdivisions.has(parts), is_exact_leaf(start, start + step * parts, subdivisions, ticks)
  claim is_exact_leaf(start + part * step, start + (part + 1) * step, subdivisions, ticks)

  index_splits(step, 0, parts)
  division_is_unique(start + part * step, step, start / (step * parts) * parts + part, 0)
  prove is_part_of_beat(step, subdivisions, ticks.per_beat)
  prove splits_evenly(step, subdivisions, ticks.shortest)
}

proof fn exact_leaves_join(
  left: [Position],
  right: [Position],
  end: Int,
  subdivisions: [Subdivision],
  ticks: Ticks,
) {
  require right.size >= 1, is_exact(left, right[0].tick, subdivisions, ticks)
  require is_exact(right, end, subdivisions, ticks)
  claim is_exact(left + right, end, subdivisions, ticks)
}
