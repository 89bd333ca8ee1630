// The strong and weak cuts within one split. Four equal parts are heard as two twos, and six as two
// threes, so a split has a level for each of its prime factors, smallest first.

import ./meter { Positive }
import ./timing { Subdivision }

pub data Level {
  // The number of parts from one cut on this level, or a stronger one, to the next.
  stride: Positive,
  // Each factor n down to this level adds n - 1.
  effort: Size,
}

// Returns the levels of a split into this many parts, strongest first.
pub fn levels_of(parts: Size) -> List<Level> {
  proved require parts >= 2
  claim result.size >= 1 and result[result.size - 1].stride == 1
  claim every index, level in result { index < level.effort < parts }
  claim every later in 0..result.size {
    every earlier in 0..later { result[earlier].effort < result[later].effort }
  }

  var levels = List<Level>(), stride: Positive = parts, effort = 0
  while stride > 1 {
    decreases stride
    invariant levels.size <= effort and effort + stride <= parts

    factor = smallest_factor(stride)
    stride /= factor
    effort += factor - 1
    levels.push(Level { stride, effort })
  }

  levels
}

fn smallest_factor(number: Subdivision) -> Subdivision {
  claim result <= number and number % result == 0

  for factor in 2..number {
    if number % factor == 0 { return factor }
  }

  number
}
