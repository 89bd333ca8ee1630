// Meters, which say how many beats a bar has and how strong each of them is.

part proofs/meter

pub type Positive = Int where it >= 1

// A higher accent is a stronger beat. Only the order of the accents matters.
pub type Accent = u8

pub type MeterProblem = no_beats | weak_downbeat

MeterProblem is Shown {
  fn text(self) -> Text {
    match self {
      :no_beats => "a meter needs at least one beat"
      :weak_downbeat => "the first beat has to be stronger than all the others"
    }
  }
}

// A beat is what the time signature counts, so 6/8 has six, and its unit is 8. Each beat has a
// depth, which is 0 for the downbeat, 1 for the next strongest beats, and so on.
pub type Meter { pub readonly depths: List<Size>, pub readonly unit: Positive }
  where depths.size >= 1
  claim every depth in @depths { depth <= deepest_beat }
  claim has_one_downbeat(@depths)

// There are only this many accents, and no time signature has as many levels.
internal const deepest_beat = 256

Meter is Equal

spec fn has_one_downbeat(depths: [Size]) -> Bool {
  every beat, depth in depths { (depth == 0) == (beat == 0) }
}

spec fn skips_no_depth(depths: [Size]) -> Bool {
  every depth in depths {
    every stronger in 0..depth { depths.has(stronger) }
  }
}

// The usual reading of a time signature. Beats go in threes if they can, and otherwise in twos with
// any three at the end. More than three groups are grouped again in the same way.
pub fn Meter.new(beats: Positive, unit: Positive) -> Meter {
  claim result.depths.size == beats and result.unit == unit

  Meter { depths: usual_depths(beats), unit }
}

// A bar of groups that each begin with a strong beat, such as [3, 2, 2] for a 7/8 of 3+2+2. The
// groups, and the beats inside each, are counted as the beats of a time signature are.
pub fn Meter.grouped(groups: [Positive], unit: Positive) -> Meter fails MeterProblem {
  claim fails == groups.is_empty()
  claim if succeeds { result.depths.size == groups.sum() and result.unit == unit }
  claim if succeeds { skips_no_depth(result.depths) }

  // The groups' first beats rank as the beats of a time signature do.
  claim if succeeds {
    every group in 0..groups.size {
      result.depths[groups[..group].sum()] == Meter(groups.size, unit).depths[group]
    }
  }

  // Any other beat is as far above the weakest as in a time signature the size of its group.
  claim if succeeds {
    every group, size in groups {
      every beat in 1..size {
        result.deepest() - result.depths[groups[..group].sum() + beat]
          == Meter(size, unit).deepest() - Meter(size, unit).depths[beat]
      }
    }
  }

  // No accent that's added here competes with one that the user gave.
  claim if succeeds {
    every group, size in groups {
      every beat in 1..size {
        every other in 0..groups.size {
          result.depths[groups[..other].sum()] < result.depths[groups[..group].sum() + beat]
        }
      }
    }
  }

  if groups.is_empty() { fail MeterProblem.no_beats }
  Meter { depths: grouped_depths(groups), unit }
}

// A bar with an accent for each beat, such as [3, 1, 2, 1] for 4/4.
pub fn Meter.accented(accents: [Accent], unit: Positive) -> Meter fails MeterProblem {
  claim succeeds
    == (accents.size >= 1 and every beat in 1..accents.size { accents[beat] < accents[0] })
  claim if succeeds { result.depths.size == accents.size and result.unit == unit }
  claim if succeeds {
    every beat, depth in result.depths {
      every other, accent in accents { (accents[beat] > accent) == (depth < result.depths[other]) }
    }
  }

  downbeat = accents.first() else fail MeterProblem.no_beats
  if accents[1..].any(accent => accent >= downbeat) { fail MeterProblem.weak_downbeat }

  in_use = Set.of(accents)
  proof pigeonhole_in_range(in_use.keys(), accent => accent, 0, deepest_beat)
  Meter { depths: accents.map(accent => in_use.count(other => other > accent)), unit }
}

pub fn Meter.beats(self) -> Positive { @depths.size }

// The depth of the weakest beats.
internal fn Meter.deepest(self) -> Size { deepest_of(@depths) }

fn deepest_of(depths: [Size]) -> Size {
  claim depths.is_empty() or depths.has(result)
  claim every depth in depths { depth <= result }

  depths.max() else 0
}

// The depth of each beat of a time signature. The groups' first beats are counted as a bar of their
// own, and all the others are one level weaker than the weakest of those.
fn usual_depths(beats: Positive) -> List<Size> {
  decreases beats
  claim result.size == beats
  claim every depth in result { depth < 63 and (1 << depth) <= beats }
  claim has_one_downbeat(result) and skips_no_depth(result)

  if beats <= 3 { return List.filled_by(beats, beat => min(beat, 1)) }

  // A beat that's left over from the twos joins the last of them.
  size: Positive = if beats % 3 == 0 { 3 } else { 2 }
  first_depths = usual_depths(beats / size)
  weakest = deepest_of(first_depths) + 1
  var depths = List<Size>.filled(beats, weakest)
  for group, depth in first_depths {
    invariant every done in 0..group { depths[done * size] == first_depths[done] }
    invariant every other in depths { other <= weakest }

    depths[group * size] = depth
  }

  depths
}

// Counts each group as a bar of its own, and then moves its inner beats down until every group's
// weakest are equally weak, and all are below the groups' first beats.
fn grouped_depths(groups: [Positive]) -> List<Size> {
  proved require groups.size >= 1
  claim result.size == groups.sum() and result.size >= 1
  claim every depth in result { depth <= deepest_beat }
  claim has_one_downbeat(result) and skips_no_depth(result)
  claim every group, size in groups {
    holds_group(
      result,
      groups[..group].sum(),
      usual_depths(groups.size)[group],
      usual_depths(size),
      deepest_of(result) - deepest_of(usual_depths(size)),
    )
  }

  claim every size in groups {
    deepest_of(usual_depths(groups.size)) + deepest_of(usual_depths(size)) <= deepest_of(result)
  }

  first_depths = usual_depths(groups.size)
  bars = groups.map(usual_depths)
  levels = bars.map(deepest_of)

  // The longest group needn't have the most levels, since 8 has more than 9.
  weakest = deepest_of(first_depths) + deepest_of(levels)
  var depths = List<Size>()
  for group, bar in bars {
    invariant depths.size == groups[..group].sum() and depths.size >= group
    invariant has_one_downbeat(depths) and every depth in depths { depth <= weakest }

    // Each finished group is in its place, with its weakest beats at `weakest`.
    invariant every done in 0..group {
      holds_group(
        depths,
        groups[..done].sum(),
        first_depths[done],
        bars[done],
        weakest - levels[done],
      )
    }

    drop = weakest - levels[group]
    depths.push(first_depths[group])
    depths.append(bar[1..].map(depth => Size(depth + drop)))
  }

  proof groups_use_every_depth(
    depths,
    groups,
    first_depths,
    bars,
    levels,
    deepest_of(first_depths),
    weakest,
  )
  depths
}

// Whether the beats from `start` on are those of `bar`, with the first at `first_depth` and the
// others moved down by `drop`.
spec fn holds_group(depths: [Size], start: Int, first_depth: Size, bar: [Size], drop: Int) -> Bool {
  0 <= start < start + bar.size <= depths.size
    and depths[start] == first_depth
    and every beat in 1..bar.size { depths[start + beat] == bar[beat] + drop }
}
