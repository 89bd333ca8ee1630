part of meter

// The groups' first beats use every depth down to their weakest, and the group with the most levels
// uses all the rest.
proof fn groups_use_every_depth(
  depths: [Size],
  groups: [Positive],
  first_depths: [Size],
  bars: [List<Size>],
  weakest: Int,
) {
  spec levels = bars.map(deepest_of)

  require groups.size >= 1, first_depths.size == bars.size == groups.size
  require weakest == deepest_of(first_depths) + deepest_of(levels)
  require skips_no_depth(first_depths),
    every bar in bars { has_one_downbeat(bar) and skips_no_depth(bar) }
  require every group, bar in bars {
    holds_group(depths, groups[..group].sum(), first_depths[group], bar, weakest)
  }

  claim every depth in 0..=weakest { depths.has(depth) }

  prove every depth in 0..=weakest { depths.has(depth) } by {
    if depth > deepest_of(first_depths) and levels.find(deepest_of(levels)) is some(group) {
      prove bars[group].has(depth - deepest_of(first_depths))
    }
  }
}
