part of timing

internal proof fn divides_in_turn(factor: Int, middle: Int, multiple: Int) {
  require factor >= 1, middle >= 1, multiple >= 0, middle % factor == 0, multiple % middle == 0
  claim multiple % factor == 0

  division_is_unique(multiple, factor, (multiple / middle) * (middle / factor), 0)
}

proof fn is_common_multiple(a: Int, b: Int, common: Int) {
  require a >= 1, b >= 1, common >= 1, a % common == 0, b % common == 0
  claim a / common * b >= 1 and (a / common * b) % a == 0 and (a / common * b) % b == 0

  division_is_unique(a / common * b, a, b / common, 0)
  division_is_unique(a / common * b, b, a / common, 0)
}

proof fn is_least_multiple(a: Positive, b: Positive, other: Positive) {
  spec least = a / a.gcd(b) * b

  require other % a == 0, other % b == 0

  claim 1 <= least <= other and other % least == 0

  is_common_multiple(a, b, a.gcd(b))
  division_is_unique(other * a, a * b, other / b, 0)
  division_is_unique(other * b, a * b, other / a, 0)
  euclid_keeps_divisor(a, b, other, a * b)
  prove a.gcd(b) % euclid(a, b) == 0
  division_is_unique(other * a.gcd(b), other * euclid(a, b), a.gcd(b) / euclid(a, b), 0)
  divides_in_turn(a * b, other * euclid(a, b), other * a.gcd(b))
  prove a.gcd(b) * least == a * b
  cancel_factor(other, least, a.gcd(b))
}

// The common divisor that Euclid's algorithm finds.
spec fn euclid(a: Int, b: Int) -> Int {
  require a >= 1, b >= 0
  decreases b
  claim 1 <= result <= a and a % result == 0 and b % result == 0

  if b == 0 { return a }
  common = euclid(b, a % b)
  proof division_is_unique(a, common, a / b * (b / common) + a % b / common, 0)
  common
}

proof fn euclid_keeps_divisor(a: Int, b: Int, scale: Int, divisor: Int) {
  require a >= 1,
    b >= 0,
    scale >= 1,
    divisor >= 1,
    (scale * a) % divisor == 0,
    (scale * b) % divisor == 0
  decreases b
  claim (scale * euclid(a, b)) % divisor == 0

  if b > 0 {
    division_is_unique(
      scale * (a % b),
      divisor,
      scale * a / divisor - a / b * (scale * b / divisor),
      0,
    )
    euclid_keeps_divisor(b, a % b, scale, divisor)
  }
}

// Whether any ticks that will do for a beat have to count this many parts of it, and their parts.
spec fn is_needed(parts: Int, subdivisions: [Subdivision], most_parts: Int) -> Bool {
  every ticks: Positive {
    if counts_every_part(ticks, 1, subdivisions, most_parts) {
      counts_every_part(ticks, parts, subdivisions, most_parts)
    }
  }
}

// Whether the search has seen every number of parts that one more subdivision makes of `parts`.
spec fn leads_only_to(
  seen: Set<Positive>,
  parts: Positive,
  subdivisions: [Subdivision],
  most_parts: Int,
) -> Bool {
  every subdivision in subdivisions {
    if parts * subdivision <= min(most_parts, Int.max_value()) { seen.has(parts * subdivision) }
  }
}

proof fn search_counts_every_part(
  ticks: Int,
  parts: Positive,
  subdivisions: [Subdivision],
  most_parts: Int,
  done: [Positive],
  seen: Set<Positive>,
) {
  require done.has(parts), most_parts <= Int.max_value(), every found in seen { done.has(found) }
  require every counted in done {
    ticks % counted == 0 and leads_only_to(seen, counted, subdivisions, most_parts)
  }

  decreases max(most_parts - parts, 0)
  claim counts_every_part(ticks, parts, subdivisions, most_parts)

  prove every subdivision in subdivisions {
    if parts * subdivision <= most_parts {
      counts_every_part(ticks, parts * subdivision, subdivisions, most_parts)
    }
  } by {
    search_counts_every_part(ticks, parts * subdivision, subdivisions, most_parts, done, seen)
  }
}

proof fn finer_is_too_short(per_beat: Positive, unit: Positive, shortest: Fraction, fewest: Int) {
  spec most_parts = shortest.denominator / shortest.numerator / unit

  require shortest.numerator >= 1,
    fewest * shortest.denominator >= shortest.numerator * (per_beat * unit)

  claim fewest >= 1 and per_beat < (most_parts + 1) * fewest

  quotient_bound(shortest.denominator / shortest.numerator, unit, most_parts + 1)
  quotient_bound(shortest.denominator, shortest.numerator, (most_parts + 1) * unit)
  mul_monotonic(shortest.denominator + 1, (most_parts + 1) * unit * shortest.numerator, fewest)
  if per_beat >= (most_parts + 1) * fewest {
    mul_monotonic((most_parts + 1) * fewest, per_beat, unit * shortest.numerator)
  }
}

proof fn counted_parts_split_evenly(
  length: Int,
  parts: Int,
  subdivisions: [Subdivision],
  most_parts: Int,
  shortest: Positive,
) {
  require length >= 1, length * parts < (most_parts + 1) * shortest
  require counts_every_part(length * parts, parts, subdivisions, most_parts)
  decreases length
  claim splits_evenly(length, subdivisions, shortest)

  prove every subdivision in subdivisions {
    if length / subdivision >= shortest {
      length % subdivision == 0 and splits_evenly(length / subdivision, subdivisions, shortest)
    }
  } by {
    quotient_bound(length, subdivision, shortest)
    mul_monotonic(shortest * subdivision, length, parts)
    prove parts * subdivision <= most_parts
    prove counts_every_part(length * parts, parts * subdivision, subdivisions, most_parts)
    prove (length * parts) % (parts * subdivision) == 0
    cancel_factor(length, subdivision, parts)
    counted_parts_split_evenly(
      length / subdivision,
      parts * subdivision,
      subdivisions,
      most_parts,
      shortest,
    )
  }
}

internal proof fn cancel_factor(multiple: Int, divisor: Int, factor: Int) {
  require multiple >= 0, divisor >= 1, factor >= 1, (multiple * factor) % (factor * divisor) == 0
  claim multiple % divisor == 0 and multiple / divisor * (factor * divisor) == multiple * factor

  division_is_unique(multiple, divisor, (multiple * factor) / (factor * divisor), 0)
}
