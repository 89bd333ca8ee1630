part of meter

// The groups' first beats use every depth down to their weakest, and the group with the most levels
// uses all the rest. It's given those numbers, since an importer's proof can't take it that
// `deepest_of` returns on a proof's lists, which may be of any size.
proof fn groups_use_every_depth(
  depths: [Size],
  groups: [Positive],
  first_depths: [Size],
  bars: [List<Size>],
  levels: [Size],
  weakest_first: Size,
  weakest: Size,
) {
  require first_depths.size == bars.size == levels.size == groups.size
  require skips_no_depth(first_depths), first_depths.has(weakest_first)
  require weakest_first <= weakest, levels.has(weakest - weakest_first)
  require every group, bar in bars {
    has_one_downbeat(bar) and skips_no_depth(bar) and bar.has(levels[group])
  }

  require every group, bar in bars {
    holds_group(depths, groups[..group].sum(), first_depths[group], bar, weakest - levels[group])
  }

  claim every depth in 0..=weakest { depths.has(depth) }

  prove every depth in 0..=weakest { depths.has(depth) } by {
    if depth > weakest_first and levels.find(weakest - weakest_first) is some(group) {
      prove bars[group].has(depth - weakest_first)
    }
  }
}
