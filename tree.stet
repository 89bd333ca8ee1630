// The tree of durations. The bar is split at its strongest beats, each part at its own strongest
// beats, and each beat by the allowed subdivisions, until no part can be split again.

part tree_terms, proofs/tree

import random { Rng }
import ./levels { cut_depth, cut_effort, levels_of }
import ./meter { Meter, deepest_beat }
import ./timing { Subdivision, Ticks, splits_evenly }

// A time in the bar at which a note may begin.
pub data Position {
  tick: Int,
  // This is 0 at the downbeat, and greater at weaker positions.
  depth: Size,
  // How hard it is to find from the beat. Each level of n parts on the way adds n - 1.
  effort: Size = 0,
}

// The tree is kept as the start of each leaf, from left to right. The depths give its shape.
pub type Tree { pub readonly positions: List<Position>, pub readonly ticks: Ticks }
  claim @positions.size >= 1 and @positions[0].tick == 0 and @positions[0].depth == 0
  claim is_spaced(@positions, 0, @ticks.per_bar, @ticks.shortest)
  claim run_ups_take_effort(@positions)
  claim is_bounded(@positions, @positions.size)

pub fn Tree.grow(meter: Meter, subdivisions: [Subdivision], ticks: Ticks, edit rng: Rng) -> Tree {
  proved require ticks.per_bar == meter.depths.size * ticks.per_beat
  proved require splits_evenly(ticks.per_beat, subdivisions, ticks.shortest)
  claim result.ticks == ticks
  claim is_exact(result.positions, ticks.per_bar, subdivisions, ticks)
  claim is_full(result.positions, meter, subdivisions, ticks)
  claim follows_meter(result.positions, meter, ticks)
  claim hides_only_weaker_beats(result.positions, ticks.per_bar, meter, ticks)

  barline = Position { tick: ticks.per_bar, depth: 0 }
  weakest_beat = meter.deepest()
  var positions: List<Position> = [Position { tick: 0, depth: 0 }]
  proof beats_are_exact(0, meter.depths.size, subdivisions, ticks)
  loop {
    // Each pass but the last adds a position.
    decreases Int.max_value() - positions.size
    invariant positions.size >= 1 and positions[0].tick == 0 and positions[0].depth == 0
    invariant is_spaced(positions, 0, ticks.per_bar, ticks.shortest)
    invariant is_exact(positions, ticks.per_bar, subdivisions, ticks)
    invariant run_ups_take_effort(positions) and beats_take_no_effort(positions, ticks)
    invariant is_bounded(positions, positions.size)
    invariant hides_only_weaker_beats(positions, ticks.per_bar, meter, ticks)

    var finer = List<Position>()
    for index, start in positions {
      invariant is_spaced(finer, 0, (positions.get(index) else barline).tick, ticks.shortest)
      invariant is_exact(finer, (positions.get(index) else barline).tick, subdivisions, ticks)
      invariant run_ups_take_effort(finer + positions[index..])
        and beats_take_no_effort(finer, ticks)
      invariant finer.size >= index and is_bounded(finer, positions.size + finer.size - index)
      invariant hides_only_weaker_beats(
        finer,
        (positions.get(index) else barline).tick,
        meter,
        ticks,
      )
      invariant finer.size > index or every leaf in 0..index {
        is_final(
          positions[leaf].tick,
          leaf_end(positions, leaf, ticks.per_bar),
          meter,
          subdivisions,
          ticks,
        )
      }

      end = positions.get(index + 1) else barline
      cuts = if end.tick - start.tick > ticks.per_beat {
        cuts_at_beats(start.tick, end.tick, meter, ticks)
      } else {
        subdivide(start, end, weakest_beat, subdivisions, ticks, edit rng)
      }

      prove passes_only_weaker_beats(cuts, start.tick, end.tick, meter, ticks) by {
        if end.tick - start.tick <= ticks.per_beat {
          part_passes_no_beat(cuts, start.tick, end.tick, meter, subdivisions, ticks)
        }
      }

      prove is_exact([start] + cuts, end.tick, subdivisions, ticks) by {
        if end.tick - start.tick > ticks.per_beat {
          groups_are_exact([start] + cuts, end.tick, subdivisions, ticks)
        }
      }

      proof exact_leaves_join(finer, [start] + cuts, end.tick, subdivisions, ticks)
      proof cuts_hide_only_weaker_beats(finer, start, cuts, end.tick, meter, ticks)
      proof cuts_keep_efforts(finer + [start], cuts, positions[index + 1..])
      finer.push(start)
      finer.append(cuts)
    }

    if finer.size == positions.size { return Tree { positions, ticks } }
    positions = finer
  }
}

// Returns the strongest beats inside a group, or none of them if any part would be too short. To
// cut at only some would give a note that's held over a beat as strong as the one it started on.
fn cuts_at_beats(start: Int, end: Int, meter: Meter, ticks: Ticks) -> List<Position> {
  proved require 0 <= start and start + ticks.per_beat < end <= meter.depths.size * ticks.per_beat
  proved require start % ticks.per_beat == 0 and end % ticks.per_beat == 0
  claim is_spaced(result, start + ticks.shortest, end, ticks.shortest)
  claim every cut in result { cut.tick % ticks.per_beat == 0 and cut.effort == 0 }
  claim follows_meter(result, meter, ticks)
  claim passes_only_weaker_beats(result, start, end, meter, ticks)
  claim if result.is_empty() {
    has_short_part(start / ticks.per_beat, end / ticks.per_beat, meter, ticks)
  }

  spec first = start / ticks.per_beat
  spec last = end / ticks.per_beat
  first_inside = start / ticks.per_beat + 1
  inside = meter.depths[first_inside..end / ticks.per_beat]
  strongest = inside.min() else never
  var cuts = List<Position>(), previous = start
  spec var previous_beat = first
  for offset, depth in inside {
    invariant previous >= start and previous == previous_beat * ticks.per_beat
    invariant previous_beat <= first + offset and is_edge(previous_beat, first, last, meter)
    invariant cuts.size > 0 or not inside[..offset].has(strongest)
    invariant every cut in cuts { cut.depth == strongest }
    invariant every beat in first_inside..first_inside + offset {
      meter.depths[beat] > strongest or any cut in cuts { cut.tick == beat * ticks.per_beat }
    }

    invariant is_spaced(
      cuts,
      start + ticks.shortest,
      min(end, previous + ticks.shortest),
      ticks.shortest,
    )

    if depth != strongest { continue }
    tick = (first_inside + offset) * ticks.per_beat
    prove is_edge(first_inside + offset, first, last, meter) and is_edge(last, first, last, meter)
    if tick - previous < ticks.shortest or end - tick < ticks.shortest { return [] }
    cuts.push(Position { tick, depth })
    previous = tick
    spec previous_beat = first_inside + offset
  }

  cuts
}

// Returns the cuts that split a beat, or a part of one, by any subdivision that fits.
fn subdivide(
  start: Position,
  end: Position,
  weakest_beat: Size,
  subdivisions: [Subdivision],
  ticks: Ticks,
  edit rng: Rng,
) -> List<Position> {
  spec depth_above = max(weakest_beat, max(start.depth, end.depth))
  spec effort_above = max(start.effort, end.effort)

  proved require 0 <= start.tick and end.tick - start.tick <= ticks.per_beat
  proved require depth_above <= 2 * Size.max_items() and effort_above <= Size.max_items()
  proved require is_exact_leaf(start.tick, end.tick, subdivisions, ticks)
  claim is_spaced(result, start.tick + ticks.shortest, end.tick, ticks.shortest)
  claim is_exact([start] + result, end.tick, subdivisions, ticks)
  claim every index, cut in result {
    cut.depth == depth_above + cut_depth(index + 1, result.size + 1)
      and cut.effort == effort_above + cut_effort(index + 1, result.size + 1)
  }

  // These bounds keep the whole tree's depths and efforts from overflowing.
  claim every cut in result {
    1 <= cut.depth - depth_above <= result.size and 1 <= cut.effort - effort_above <= result.size
  }

  claim weaker_is_harder(result)

  claim every cut in result { cut.tick % ticks.per_beat != 0 } by {
    part_has_no_beat_inside(start.tick, end.tick, cut.tick, subdivisions, ticks)
  }

  claim if result.is_empty() {
    every parts in subdivisions { (end.tick - start.tick) / parts < ticks.shortest }
  }

  // The parts are equal, with no tick left over, and their number is an allowed one.
  claim result.is_empty() or any parts in subdivisions { parts == result.size + 1 }
  claim every index, cut in result {
    (cut.tick - start.tick) * (result.size + 1) == (index + 1) * (end.tick - start.tick)
  }

  length = end.tick - start.tick
  fitting = subdivisions.filter(parts => length / parts >= ticks.shortest)
  if fitting.is_empty() { return [] }

  parts = fitting[rng.below(fitting.size)]
  step = length / parts
  prove step * parts == length
  prove every part in 0..parts {
    is_exact_leaf(start.tick + part * step, start.tick + (part + 1) * step, subdivisions, ticks)
  } by {
    part_is_exact(start.tick, step, parts, part, subdivisions, ticks)
  }

  // At least one end of a part was made by the weakest level above it.
  var cuts = List.filled_by(parts - 1, cut => Position {
    tick: start.tick + (cut + 1) * step,
    depth: max(weakest_beat, max(start.depth, end.depth)),
    effort: max(start.effort, end.effort),
  })

  // Counting the cuts that were made can't overflow, as adding any `parts` at all could.
  levels = levels_of(cuts.size + 1)
  for index, edit cut in cuts {
    rank = levels.find_where(level => (index + 1) % level.stride == 0) else never
    cut.depth += rank + 1
    cut.effort += levels[rank].effort
  }

  cuts
}

// The tick at which a position begins. The one after the last is the barline.
pub fn Tree.tick(self, index: Size) -> Int {
  require index <= @positions.size

  if index == @positions.size { @ticks.per_bar } else { @positions[index].tick }
}

// Returns the strongest position in `from..to`, or the last such if there are several.
pub fn Tree.strongest(self, from: Size, to: Size) -> Size? {
  require to <= @positions.size
  claim (result is none) == (from >= to)
  claim if result is some(found) { from <= found < to }

  if from >= to { return none }

  var best = from
  for index in from + 1..to {
    if @positions[index].depth <= @positions[best].depth { best = index }
  }

  best
}
