part of timing

internal proof fn divides_in_turn(factor: Int, middle: Int, multiple: Int) {
  require factor >= 1, middle >= 1, multiple >= 0, middle % factor == 0, multiple % middle == 0
  claim multiple % factor == 0
}

proof fn is_least_multiple(a: Positive, b: Positive, other: Positive) {
  spec least = a / a.gcd(b) * b

  require other % a == 0, other % b == 0

  claim 1 <= least <= other and other % least == 0

  // a * b divides both other * a and other * b, so it divides other times their common divisor.
  euclid_keeps_divisor(a, b, other, a * b)

  // That divisor is then on both sides, and cancels.
  prove a.gcd(b) * least == a * b
  cancel_factor(other, least, a.gcd(b))
}

// The common divisor that Euclid's algorithm finds.
spec fn euclid(a: Int, b: Int) -> Int {
  require a >= 1, b >= 0
  decreases b
  claim 1 <= result <= a and a % result == 0 and b % result == 0

  if b == 0 { return a }
  common = euclid(b, a % b)
  proof division_is_unique(a, common, a / b * (b / common) + a % b / common, 0)
  common
}

proof fn euclid_keeps_divisor(a: Int, b: Int, scale: Int, divisor: Int) {
  require a >= 1,
    b >= 0,
    scale >= 1,
    divisor >= 1,
    (scale * a) % divisor == 0,
    (scale * b) % divisor == 0
  decreases b
  claim (scale * euclid(a, b)) % divisor == 0

  if b > 0 { euclid_keeps_divisor(b, a % b, scale, divisor) }
}

// Whether any ticks that will do for a beat have to count this many parts of it, and their parts.
spec fn is_needed(parts: Int, subdivisions: [Subdivision], most_parts: Int) -> Bool {
  every ticks: Positive {
    if counts_every_part(ticks, 1, subdivisions, most_parts) {
      counts_every_part(ticks, parts, subdivisions, most_parts)
    }
  }
}

// Whether the search has seen every number of parts that one more subdivision makes of `parts`.
spec fn leads_only_to(
  seen: Set<Positive>,
  parts: Positive,
  subdivisions: [Subdivision],
  most_parts: Int,
) -> Bool {
  every subdivision in subdivisions {
    if parts * subdivision <= min(most_parts, Int.max_value()) { seen.has(parts * subdivision) }
  }
}

proof fn search_counts_every_part(
  ticks: Int,
  parts: Positive,
  subdivisions: [Subdivision],
  most_parts: Int,
  done: [Positive],
  seen: Set<Positive>,
) {
  require done.has(parts), most_parts <= Int.max_value(), every found in seen { done.has(found) }
  require every counted in done {
    ticks % counted == 0 and leads_only_to(seen, counted, subdivisions, most_parts)
  }

  decreases max(most_parts - parts, 0)
  claim counts_every_part(ticks, parts, subdivisions, most_parts)

  prove every subdivision in subdivisions {
    if parts * subdivision <= most_parts {
      counts_every_part(ticks, parts * subdivision, subdivisions, most_parts)
    }
  } by {
    search_counts_every_part(ticks, parts * subdivision, subdivisions, most_parts, done, seen)
  }
}

proof fn finer_is_too_short(per_beat: Positive, unit: Positive, shortest: Fraction, fewest: Int) {
  spec most_parts = shortest.denominator / shortest.numerator / unit

  require shortest.numerator >= 1,
    fewest * shortest.denominator >= shortest.numerator * (per_beat * unit)

  claim fewest >= 1 and per_beat < (most_parts + 1) * fewest

  mul_monotonic(shortest.denominator + 1, (most_parts + 1) * unit * shortest.numerator, fewest)
}

proof fn counted_parts_split_evenly(
  length: Int,
  parts: Int,
  subdivisions: [Subdivision],
  most_parts: Int,
  shortest: Positive,
) {
  require length >= 1, length * parts < (most_parts + 1) * shortest
  require counts_every_part(length * parts, parts, subdivisions, most_parts)
  decreases length
  claim splits_evenly(length, subdivisions, shortest)

  prove every subdivision in subdivisions {
    if length / subdivision >= shortest {
      length % subdivision == 0 and splits_evenly(length / subdivision, subdivisions, shortest)
    }
  } by {
    counted_parts_split_evenly(
      length / subdivision,
      parts * subdivision,
      subdivisions,
      most_parts,
      shortest,
    )
  }
}

internal proof fn cancel_factor(multiple: Int, divisor: Int, factor: Int) {
  require multiple >= 0, divisor >= 1, factor >= 1, (multiple * factor) % (factor * divisor) == 0
  claim multiple % divisor == 0 and multiple / divisor * (factor * divisor) == multiple * factor
}
