part of lessons

proof fn halfway_points_settle_it(index: Int, earlier: [Size], difficulties: [Int], count: Int) {
  spec gaps = count - 1
  spec aim =
    difficulties[0] * (gaps - earlier.size) + difficulties[difficulties.size - 1] * earlier.size

  require count >= 2, is_rising(difficulties), is_allowed(index, earlier, difficulties.size, count)
  require not is_allowed(index - 1, earlier, difficulties.size, count)
    or (difficulties[index - 1] + difficulties[index]) * gaps < 2 * aim
  require not is_allowed(index + 1, earlier, difficulties.size, count)
    or (difficulties[index] + difficulties[index + 1]) * gaps >= 2 * aim

  claim is_nearest(index, earlier, difficulties, count)
}
