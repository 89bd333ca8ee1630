// Which steps of a course are its lessons.

part proofs/lessons

import ./meter { Positive }

// Returns the indexes of `count` of these rising difficulties, at even aims from the first to the
// last. There's one aim for each lesson, and a single lesson aims at the last.
pub fn choose(difficulties: [Int], count: Positive) -> List<Size> {
  require count <= difficulties.size
  proved require is_rising(difficulties)
  claim result.size == count and result[count - 1] == difficulties.size - 1
  claim count == 1 or result[0] == 0
  claim every lesson, index in result {
    is_allowed(index, result[..lesson], difficulties.size, count)
  }

  claim count == 1
    or every lesson, index in result { is_nearest(index, result[..lesson], difficulties, count) }

  if count == 1 { return [difficulties.size - 1] }

  // The aims are kept exact by multiplying them, and whatever they're compared with, by `gaps`.
  gaps = i128(count - 1)
  first = i128(difficulties[0])
  last = i128(difficulties[difficulties.size - 1])
  var chosen = List<Size>(), index = 0
  for lesson in 0..count {
    invariant chosen.size == lesson and index == (chosen.last() else -1) + 1

    spec from = index
    aim = first * (gaps - lesson) + last * lesson
    latest = difficulties.size - (count - lesson)

    // The next step is nearer if the aim is more than halfway to it.
    while index < latest
        and (i128(difficulties[index]) + difficulties[index + 1]) * gaps < 2 * aim {
      invariant from <= index <= latest

      // The aim is nearer to this step than to the one that was just passed.
      invariant index == from or (difficulties[index - 1] + difficulties[index]) * gaps < 2 * aim

      index += 1
    }

    proof halfway_points_settle_it(index, chosen, difficulties, count)
    chosen.push(index)
    index += 1
  }

  chosen
}

pub spec fn is_rising(difficulties: [Int]) -> Bool {
  every later in 0..difficulties.size {
    every earlier in 0..later { difficulties[earlier] < difficulties[later] }
  }
}

// Whether a step comes after the `earlier` lessons, and leaves enough steps for those to come.
pub spec fn is_allowed(index: Int, earlier: [Size], steps: Int, count: Int) -> Bool {
  (earlier.last() else -1) < index and steps - 1 - index >= max(count - 1 - earlier.size, 0)
}

// Whether no allowed step is nearer to the next lesson's aim, or as near and easier.
pub spec fn is_nearest(index: Int, earlier: [Size], difficulties: [Int], count: Int) -> Bool {
  opaque
  0 <= index < difficulties.size and every other in 0..difficulties.size {
    if is_allowed(other, earlier, difficulties.size, count) {
      (miss(index, earlier.size, difficulties, count), difficulties[index])
        <= (miss(other, earlier.size, difficulties, count), difficulties[other])
    }
  }
}

// How far a step is from a lesson's aim, times `count - 1`.
spec fn miss(index: Int, lesson: Int, difficulties: [Int], count: Int) -> Int {
  require 0 <= index < difficulties.size

  span = difficulties[difficulties.size - 1] - difficulties[0]
  ((difficulties[index] - difficulties[0]) * (count - 1) - span * lesson).abs()
}
