part of tree

proof fn beats_are_exact(first: Int, last: Int, subdivisions: [Subdivision], ticks: Ticks) {
  require 0 <= first < last, splits_evenly(ticks.per_beat, subdivisions, ticks.shortest)
  claim is_exact_leaf(first * ticks.per_beat, last * ticks.per_beat, subdivisions, ticks)
}

proof fn groups_are_exact(
  positions: [Position],
  end: Int,
  subdivisions: [Subdivision],
  ticks: Ticks,
) {
  require is_spaced(positions, 0, end, 1),
    splits_evenly(ticks.per_beat, subdivisions, ticks.shortest)
  require end % ticks.per_beat == 0,
    every position in positions { position.tick % ticks.per_beat == 0 }
  claim is_exact(positions, end, subdivisions, ticks)
}

proof fn part_is_exact(
  start: Int,
  step: Int,
  parts: Subdivision,
  part: Int,
  subdivisions: [Subdivision],
  ticks: Ticks,
) {
  require start >= 0, part >= 0, step >= ticks.shortest, step * parts <= ticks.per_beat
  require subdivisions.has(parts), is_exact_leaf(start, start + step * parts, subdivisions, ticks)
  claim is_exact_leaf(start + part * step, start + (part + 1) * step, subdivisions, ticks)
}

proof fn exact_leaves_join(
  left: [Position],
  right: [Position],
  end: Int,
  subdivisions: [Subdivision],
  ticks: Ticks,
) {
  require right.size >= 1, is_exact(left, right[0].tick, subdivisions, ticks)
  require is_exact(right, end, subdivisions, ticks)
  claim is_exact(left + right, end, subdivisions, ticks)
}

internal proof fn part_divides_beat(length: Int, subdivisions: [Subdivision], per_beat: Int) {
  require is_part_of_beat(length, subdivisions, per_beat)
  decreases max(per_beat - length, 0)
  claim per_beat % length == 0

  if length < per_beat
      and subdivisions.first_where(parts => is_part_of_beat(length * parts, subdivisions, per_beat))
        is some(parts) {
    part_divides_beat(length * parts, subdivisions, per_beat)
  }
}

proof fn part_has_no_beat_inside(
  start: Int,
  end: Int,
  tick: Int,
  subdivisions: [Subdivision],
  ticks: Ticks,
) {
  require 0 <= start < tick < end <= start + ticks.per_beat,
    is_exact_leaf(start, end, subdivisions, ticks)
  claim tick % ticks.per_beat != 0

  spec length = end - start
  part_divides_beat(length, subdivisions, ticks.per_beat)

  // A beat would be on a multiple of the part's length, and there's none inside it.
  if tick % ticks.per_beat == 0 { timing.divides_in_turn(length, ticks.per_beat, tick) }
}

spec fn beats_take_no_effort(positions: [Position], ticks: Ticks) -> Bool {
  every position in positions { position.tick % ticks.per_beat != 0 or position.effort == 0 }
}

proof fn cuts_keep_efforts(left: [Position], cuts: [Position], right: [Position]) {
  require left.size >= 1, run_ups_take_effort(left + right)
  require (every cut in cuts { cut.effort == 0 })
    or (weaker_is_harder(cuts) and every cut in cuts { cut.depth > left[left.size - 1].depth })

  require right.is_empty() or every cut in cuts { cut.effort >= right[0].effort }

  claim run_ups_take_effort(left + cuts + right)
}

proof fn part_passes_no_beat(
  cuts: [Position],
  start: Int,
  end: Int,
  meter: Meter,
  subdivisions: [Subdivision],
  ticks: Ticks,
) {
  require 0 <= start, end <= start + ticks.per_beat, is_exact_leaf(start, end, subdivisions, ticks)
  claim passes_only_weaker_beats(cuts, start, end, meter, ticks)

  prove every beat in 0..meter.depths.size { not (start < beat * ticks.per_beat < end) } by {
    if start < beat * ticks.per_beat < end {
      part_has_no_beat_inside(start, end, beat * ticks.per_beat, subdivisions, ticks)
    }
  }
}

proof fn cuts_hide_only_weaker_beats(
  left: [Position],
  start: Position,
  cuts: [Position],
  end: Int,
  meter: Meter,
  ticks: Ticks,
) {
  require hides_only_weaker_beats(left, start.tick, meter, ticks),
    outranks_beats_until(start, end, meter, ticks)
  require is_spaced(cuts, start.tick + ticks.shortest, end, ticks.shortest),
    passes_only_weaker_beats(cuts, start.tick, end, meter, ticks)

  claim hides_only_weaker_beats(left + [start] + cuts, end, meter, ticks)
}
