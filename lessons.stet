// Which steps of a course are its lessons.

import ./meter { Positive }

// Returns the indexes of `count` of these rising difficulties, at even aims from the first to the
// last. There's one aim for each lesson, and a single lesson aims at the last.
pub fn choose(difficulties: [Int], count: Positive) -> List<Size> {
  require count <= difficulties.size

  if count == 1 { return [difficulties.size - 1] }

  // The aims are kept exact by multiplying them, and whatever they're compared with, by `gaps`.
  gaps = i128(count - 1)
  first = i128(difficulties[0])
  last = i128(difficulties[difficulties.size - 1])
  var chosen = List<Size>(), index = 0
  for lesson in 0..count {
    aim = first * (gaps - lesson) + last * lesson
    latest = difficulties.size - (count - lesson)

    // The next step is nearer if the aim is more than halfway to it.
    while index < latest
        and (i128(difficulties[index]) + difficulties[index + 1]) * gaps < 2 * aim {
      index += 1
    }

    chosen.push(index)
    index += 1
  }

  chosen
}
