// The strong and weak cuts within one split. Four equal parts are heard as two twos, and six as two
// threes, so a split has a level for each of its prime factors, smallest first.

import ./meter { Positive }
import ./timing { Subdivision }

pub data Level {
  // The number of parts from one cut on this level, or a stronger one, to the next.
  stride: Positive,
  // Each factor n down to this level adds n - 1.
  effort: Size,
}

// How many levels down a cut is, if it comes after `cut` of the `parts`. The parts are divided into
// as few equal groups as they can be, and so is each group, until the cut is at the end of one.
pub spec fn cut_depth(cut: Int, parts: Int) -> Int {
  decreases max(parts, 0)

  if parts < 2 or cut % parts == 0 { return 0 }
  1 + cut_depth(cut, parts / smallest_prime(parts))
}

// The same, but each division into n adds n - 1.
pub spec fn cut_effort(cut: Int, parts: Int) -> Int {
  decreases max(parts, 0)

  if parts < 2 or cut % parts == 0 { return 0 }
  smallest_prime(parts) - 1 + cut_effort(cut, parts / smallest_prime(parts))
}

spec fn smallest_prime(number: Int) -> Int {
  require number >= 2
  claim 2 <= result <= number and number % result == 0
  claim every factor in 2..result { number % factor != 0 }

  candidates = range_list(0, number)
  prove every factor in 0..number { candidates[factor] == factor }
  candidates.find_where(factor => factor >= 2 and number % factor == 0) else number
}

// Returns the levels of a split into this many parts, strongest first.
pub fn levels_of(parts: Size) -> List<Level> {
  proved require parts >= 2
  claim result.size >= 1 and result[result.size - 1].stride == 1
  claim every index, level in result { index < level.effort < parts }
  claim every later in 0..result.size {
    every earlier in 0..later { result[earlier].effort < result[later].effort }
  }

  // A cut is on the first level whose stride reaches it.
  claim every cut in 1..parts {
    result.find_where(level => cut % level.stride == 0) is some(rank)
      and rank + 1 == cut_depth(cut, parts)
      and result[rank].effort == cut_effort(cut, parts)
  }

  var levels = List<Level>(), stride: Positive = parts, effort = 0
  while stride > 1 {
    decreases stride
    invariant levels.size <= effort and effort + stride <= parts
    invariant every level in levels { level.effort <= effort }
    invariant every cut in 1..parts {
      if levels.find_where(level => cut % level.stride == 0) is some(rank) {
        rank + 1 == cut_depth(cut, parts) and levels[rank].effort == cut_effort(cut, parts)
      } else {
        cut % stride != 0
          and levels.size + cut_depth(cut, stride) == cut_depth(cut, parts)
          and effort + cut_effort(cut, stride) == cut_effort(cut, parts)
      }
    }

    factor = smallest_factor(stride)
    stride /= factor
    effort += factor - 1
    levels.push(Level { stride, effort })
  }

  levels
}

fn smallest_factor(number: Subdivision) -> Subdivision {
  claim result <= number and number % result == 0
  claim result == smallest_prime(number)

  for factor in 2..number {
    if number % factor == 0 { return factor }
  }

  number
}
