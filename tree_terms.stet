// The terms that the claims about a tree are written in.

part of tree

// Whether the positions are in order from `first` on, each at least `gap` before the next and
// `end`.
pub spec fn is_spaced(positions: [Position], first: Int, end: Int, gap: Int) -> Bool {
  (every position in positions { first <= position.tick and position.tick + gap <= end })
    and every later in 0..positions.size {
      every earlier in 0..later { positions[earlier].tick + gap <= positions[later].tick }
    }
}

// Whether a beat can be split into parts of exactly this length, by one subdivision after another.
pub spec fn is_part_of_beat(length: Int, subdivisions: [Subdivision], per_beat: Int) -> Bool {
  decreases max(per_beat - length, 0)

  1 <= length <= per_beat
    and (length == per_beat
      or any parts in subdivisions { is_part_of_beat(length * parts, subdivisions, per_beat) })
}

// Whether `start..end` is some whole beats, or else an allowed part of one that begins on a
// multiple of its own length.
pub spec fn is_allowed(start: Int, end: Int, subdivisions: [Subdivision], ticks: Ticks) -> Bool {
  length = end - start
  if length > ticks.per_beat {
    return start % ticks.per_beat == 0 and end % ticks.per_beat == 0
  }

  length >= 1 and start % length == 0 and is_part_of_beat(length, subdivisions, ticks.per_beat)
}

// Where the leaf that begins at this index ends, if the last one does at `end`.
pub spec fn leaf_end(positions: [Position], index: Int, end: Int) -> Int {
  if 0 <= index + 1 < positions.size { positions[index + 1].tick } else { end }
}

// Whether every leaf is allowed, and would be however it was split from here on.
pub spec fn is_exact(
  positions: [Position],
  end: Int,
  subdivisions: [Subdivision],
  ticks: Ticks,
) -> Bool {
  every index, start in positions {
    is_exact_leaf(start.tick, leaf_end(positions, index, end), subdivisions, ticks)
  }
}

spec fn is_exact_leaf(start: Int, end: Int, subdivisions: [Subdivision], ticks: Ticks) -> Bool {
  opaque
  is_allowed(start, end, subdivisions, ticks)
    and splits_evenly(min(end - start, ticks.per_beat), subdivisions, ticks.shortest)
}

pub spec fn is_full(
  positions: [Position],
  meter: Meter,
  subdivisions: [Subdivision],
  ticks: Ticks,
) -> Bool {
  every index, start in positions {
    is_final(start.tick, leaf_end(positions, index, ticks.per_bar), meter, subdivisions, ticks)
  }
}

// Whether every way to split `start..end` would leave a part that's too short.
pub spec fn is_final(
  start: Int,
  end: Int,
  meter: Meter,
  subdivisions: [Subdivision],
  ticks: Ticks,
) -> Bool {
  if end - start > ticks.per_beat {
    has_short_part(start / ticks.per_beat, end / ticks.per_beat, meter, ticks)
  } else {
    every parts in subdivisions { (end - start) / parts < ticks.shortest }
  }
}

// Whether splitting the beats `first..end` at the strongest ones would leave a part that's too
// short.
pub spec fn has_short_part(first: Int, end: Int, meter: Meter, ticks: Ticks) -> Bool {
  opaque
  any from in first..end {
    any to in from + 1..=end {
      is_edge(from, first, end, meter)
        and is_edge(to, first, end, meter)
        and (to - from) * ticks.per_beat < ticks.shortest
    }
  }
}

// Whether a beat is one of a group's two ends, or as strong as any between them.
spec fn is_edge(beat: Int, first: Int, end: Int, meter: Meter) -> Bool {
  if beat == first or beat == end { return true }
  0 <= first < beat < end <= meter.depths.size
    and every other in first + 1..end { meter.depths[beat] <= meter.depths[other] }
}

// Whether each position on a beat is as strong as the meter says, and the others are weaker than
// every beat.
pub spec fn follows_meter(positions: [Position], meter: Meter, ticks: Ticks) -> Bool {
  every position in positions {
    if position.tick % ticks.per_beat == 0 {
      meter.depths.get(position.tick / ticks.per_beat) == position.depth
    } else {
      every depth in meter.depths { depth < position.depth }
    }
  }
}

// Whether each beat that isn't a position is weaker than the start of the leaf that it's in.
pub spec fn hides_only_weaker_beats(
  positions: [Position],
  end: Int,
  meter: Meter,
  ticks: Ticks,
) -> Bool {
  opaque
  every index, start in positions {
    outranks_beats_until(start, leaf_end(positions, index, end), meter, ticks)
  }
}

pub spec fn outranks_beats_until(start: Position, end: Int, meter: Meter, ticks: Ticks) -> Bool {
  opaque
  every beat, depth in meter.depths {
    if start.tick < beat * ticks.per_beat < end { start.depth < depth }
  }
}

// Whether each beat inside `start..end` is one of the cuts, or weaker than all of them.
spec fn passes_only_weaker_beats(
  cuts: [Position],
  start: Int,
  end: Int,
  meter: Meter,
  ticks: Ticks,
) -> Bool {
  opaque
  every beat, depth in meter.depths {
    if start < beat * ticks.per_beat < end {
      (any cut in cuts { cut.tick == beat * ticks.per_beat })
        or every cut in cuts { cut.depth < depth }
    }
  }
}

// Whether every position from `from` up to `home` is weaker than `home`.
pub spec fn is_run_up(positions: [Position], from: Int, home: Int) -> Bool {
  0 <= from <= home < positions.size
    and every index in from..home { positions[index].depth > positions[home].depth }
}

// Whether a position that leads up to a stronger one is always at least as hard to find.
pub spec fn run_ups_take_effort(positions: [Position]) -> Bool {
  opaque
  every home in 0..positions.size {
    every from in 0..home {
      if is_run_up(positions, from, home) { positions[from].effort >= positions[home].effort }
    }
  }
}

spec fn weaker_is_harder(cuts: [Position]) -> Bool {
  every weaker in cuts {
    every stronger in cuts {
      weaker.depth <= stronger.depth or weaker.effort > stronger.effort
    }
  }
}

// Whether no depth or effort is more than this many cuts could have made it.
spec fn is_bounded(positions: [Position], cuts: Int) -> Bool {
  every position in positions {
    position.depth <= deepest_beat + cuts and position.effort <= cuts
  }
}
