// Exact time. Everything is counted in ticks, which are chosen small enough that each allowed
// subdivision comes out even.

part proofs/timing

import ./meter { Meter, Positive }

// How many equal parts a note may be split into.
pub type Subdivision = Int where it >= 2

// A part of a whole note, in lowest terms. Fraction(1, 12) is a triplet eighth.
pub type Fraction { pub readonly numerator: Int, pub readonly denominator: Positive }
  where numerator >= 0

Fraction is Equal

Fraction is Shown {
  fn text(self) -> Text { fraction_text(@numerator, @denominator) }
}

// Writes a fraction in lowest terms, even if it's negative.
internal fn fraction_text(numerator: Int, denominator: Positive) -> Text {
  // `gcd` doesn't take the lowest Int, but a remainder has the same common divisors.
  common = (numerator % denominator).gcd(denominator)
  if common == denominator {
    "{numerator / common}"
  } else {
    "{numerator / common}/{denominator / common}"
  }
}

pub fn Fraction.new(numerator: Int, denominator: Positive) -> Fraction {
  require numerator >= 0
  claim result.numerator * denominator == numerator * result.denominator

  common = numerator.gcd(denominator)
  Fraction { numerator: numerator / common, denominator: denominator / common }
}

pub type TimingProblem = zero_minimum | bar_too_short | too_many_ticks

TimingProblem is Shown {
  fn text(self) -> Text {
    match self {
      :zero_minimum => "the shortest note has to be longer than zero"
      :bar_too_short => "the whole bar is shorter than the shortest note"
      :too_many_ticks => "exact timings for this meter and these subdivisions don't fit in 64 bits"
    }
  }
}

// How many ticks there are in a bar, a beat and a whole note. `shortest` is the fewest that a note
// or a rest may last.
pub type Ticks {
  pub readonly per_bar: Positive,
  pub readonly per_beat: Positive,
  pub readonly per_whole: Positive,
  pub readonly shortest: Positive,
  // What `shortest` was rounded up from. Finer ticks can come closer to it.
  internal readonly minimum: Fraction,
}
  claim @shortest <= @per_bar
  claim is_whole_beats(@per_bar, @per_beat)
  claim rounds_up(@shortest, @minimum, @per_whole)

Ticks is Equal

// The ticks don't depend on any random choice, so every ladder of one meter and style shares them.
internal fn Ticks.new(meter: Meter, subdivisions: [Subdivision], shortest: Fraction) -> Ticks {
  claim (fails :zero_minimum) == (shortest.numerator == 0)
  claim if fails :bar_too_short { not fits_in_bar(shortest, meter) }
  claim if fails :too_many_ticks { needs_too_many_ticks(meter, subdivisions, shortest) }
  claim if succeeds { fits_in_bar(shortest, meter) }
  claim if succeeds { result.suit(meter, subdivisions, shortest) }
  claim if succeeds {
    splits_evenly(result.per_beat, subdivisions, result.shortest)
  }

  if shortest.numerator == 0 { fail TimingProblem.zero_minimum }

  most_parts = shortest.denominator / shortest.numerator / meter.unit
  per_beat = ticks_per_beat(subdivisions, most_parts)

  // No coarser ticks would do, so if these overflow, any would.
  prove every other: Positive {
    if is_fine_enough(other, meter, subdivisions, shortest) { other >= per_beat }
  }

  per_bar = per_beat.checked_mul(meter.beats()) else fail TimingProblem.too_many_ticks
  per_whole = per_beat.checked_mul(meter.unit) else fail TimingProblem.too_many_ticks
  if per_whole.mul_div(shortest.numerator, shortest.denominator, :ceiling) is some(fewest)
      and fewest <= per_bar {
    proof finer_is_too_short(per_beat, meter.unit, shortest, fewest)
    proof counted_parts_split_evenly(per_beat, 1, subdivisions, most_parts, fewest)
    return Ticks { per_bar, per_beat, per_whole, shortest: fewest, minimum: shortest }
  }

  fail TimingProblem.bar_too_short
}

// Returns ticks that are three times as fine, or none if they don't fit in an Int.
internal fn Ticks.tripled(self) -> Ticks? {
  claim (result is none) == (3 * max(@per_bar, @per_whole) > Int.max_value())
  claim if result is some(finer) { finer.are_triple(self) }

  per_bar = try @per_bar.checked_mul(3)
  per_whole = try @per_whole.checked_mul(3)
  shortest = per_whole.mul_div(@minimum.numerator, @minimum.denominator, :ceiling) else never
  Ticks { per_bar, per_beat: 3 * @per_beat, per_whole, shortest, minimum: @minimum }
}

// This and `rounds_up` are opaque, since their arithmetic would slow every proof that has ticks.
spec fn is_whole_beats(length: Int, per_beat: Positive) -> Bool {
  opaque
  length % per_beat == 0
}

spec fn rounds_up(ticks: Int, length: Fraction, per_whole: Int) -> Bool {
  opaque
  ticks == (per_whole * length.numerator).ceil_div(length.denominator)
}

internal spec fn Ticks.are_triple(self, coarser: Ticks) -> Bool {
  @per_bar == 3 * coarser.per_bar
    and @per_beat == 3 * coarser.per_beat
    and @per_whole == 3 * coarser.per_whole
    and @minimum == coarser.minimum
    and @shortest <= 3 * coarser.shortest
}

internal spec fn fits_in_bar(length: Fraction, meter: Meter) -> Bool {
  length.numerator * meter.unit <= meter.depths.size * length.denominator
}

// Whether any ticks that were fine enough would overflow an Int in a bar or a whole note.
internal spec fn needs_too_many_ticks(
  meter: Meter,
  subdivisions: [Subdivision],
  shortest: Fraction,
) -> Bool {
  every per_beat: Positive {
    if is_fine_enough(per_beat, meter, subdivisions, shortest) {
      per_beat * meter.depths.size > Int.max_value() or per_beat * meter.unit > Int.max_value()
    }
  }
}

// Whether the ticks measure this meter, are fine enough for its subdivisions, and round the minimum
// up by less than a tick.
internal spec fn Ticks.suit(
  self,
  meter: Meter,
  subdivisions: [Subdivision],
  shortest: Fraction,
) -> Bool {
  @per_bar == meter.depths.size * @per_beat
    and @per_whole == meter.unit * @per_beat
    and is_fine_enough(@per_beat, meter, subdivisions, shortest)
    and @minimum == shortest
    and @shortest * shortest.denominator >= shortest.numerator * @per_whole
    and (@shortest - 1) * shortest.denominator < shortest.numerator * @per_whole
}

// Whether each subdivision that fits in this length comes out even, and so on in each of its parts.
internal spec fn splits_evenly(
  length: Int,
  subdivisions: [Subdivision],
  shortest: Positive,
) -> Bool {
  decreases max(length, 0)

  every parts in subdivisions {
    if length / parts >= shortest {
      length % parts == 0 and splits_evenly(length / parts, subdivisions, shortest)
    }
  }
}

// Whether every allowed part of a beat, down to the shortest, would be a whole number of ticks.
internal spec fn is_fine_enough(
  per_beat: Int,
  meter: Meter,
  subdivisions: [Subdivision],
  shortest: Fraction,
) -> Bool {
  shortest.numerator >= 1
    and counts_every_part(
      per_beat,
      1,
      subdivisions,
      shortest.denominator / shortest.numerator / meter.unit,
    )
}

// Whether a beat of this many ticks divides into `parts`, and into every number up to `most_parts`
// that further subdivisions lead to.
internal spec fn counts_every_part(
  per_beat: Int,
  parts: Int,
  subdivisions: [Subdivision],
  most_parts: Int,
) -> Bool {
  decreases max(most_parts - parts, 0)

  parts >= 1 and per_beat % parts == 0 and every subdivision in subdivisions {
    if parts * subdivision <= most_parts {
      counts_every_part(per_beat, parts * subdivision, subdivisions, most_parts)
    }
  }
}

// Returns the least common multiple of all the numbers of parts, up to `most_parts`, that a beat
// can be split into by one subdivision after another.
fn ticks_per_beat(subdivisions: [Subdivision], most_parts: Int) -> Positive {
  claim if succeeds { counts_every_part(result, 1, subdivisions, most_parts) }
  claim every other: Positive {
    if counts_every_part(other, 1, subdivisions, most_parts) { succeeds and other % result == 0 }
  }

  claim if fails { fails :too_many_ticks }

  var ticks: Positive = 1, seen = Set<Positive>(), waiting: List<Positive> = [1]
  spec var done = List<Positive>()
  while waiting.pop() is some(parts) {
    // A number only waits when it's first seen.
    decreases Int.max_value() - seen.size + waiting.size
    invariant every other: Positive {
      if counts_every_part(other, 1, subdivisions, most_parts) { other % ticks == 0 }
    }

    invariant every found in waiting { is_needed(found, subdivisions, most_parts) }
    invariant done.has(1) or waiting.has(1)
    invariant every found in seen { done.has(found) or waiting.has(found) }
    invariant every counted in done { ticks % counted == 0 }
    invariant every counted in done { leads_only_to(seen, counted, subdivisions, most_parts) }

    ticks = least_common_multiple(ticks, parts) else fail TimingProblem.too_many_ticks
    for index, subdivision in subdivisions {
      invariant every found in waiting { is_needed(found, subdivisions, most_parts) }
      invariant parts == 1 or done.has(1) or waiting.has(1)
      invariant every found in seen { found == parts or done.has(found) or waiting.has(found) }
      invariant every counted in done { leads_only_to(seen, counted, subdivisions, most_parts) }
      invariant leads_only_to(seen, parts, subdivisions[..index], most_parts)

      if subdivision <= most_parts / parts and seen.add(parts * subdivision) {
        waiting.push(parts * subdivision)
      }
    }

    spec done = done + [parts]
  }

  proof search_counts_every_part(ticks, 1, subdivisions, most_parts, done, seen)
  ticks
}

fn least_common_multiple(a: Positive, b: Positive) -> Positive? {
  claim if result is some(multiple) {
    multiple % b == 0 and every factor: Positive {
      if a % factor == 0 { multiple % factor == 0 }
    }
  }

  claim every other: Positive {
    if other % a == 0 and other % b == 0 { result is some(multiple) and other % multiple == 0 }
  } by {
    is_least_multiple(a, b, other)
  }

  try (a / a.gcd(b)).checked_mul(b)
}

// Returns a time or a length in ticks as an exact part of a whole note.
pub fn Ticks.fraction(self, ticks: Int) -> Fraction {
  require ticks >= 0
  claim result.numerator * @per_whole == ticks * result.denominator

  Fraction(ticks, @per_whole)
}

// Converts a time in the bar to the nearest of your own units, such as samples or MIDI ticks, given
// how many of those a bar has. To get a length that doesn't drift, convert both ends and subtract.
pub fn Ticks.rescale(self, tick: Int, units_per_bar: Positive) -> Int {
  require 0 <= tick <= @per_bar
  claim -@per_bar <= 2 * (result * @per_bar - tick * units_per_bar) <= @per_bar

  units_per_bar.mul_div(tick, @per_bar, :half_even) else never
}
