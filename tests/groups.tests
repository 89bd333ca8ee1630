// Tries meters of the user's own groups against the rule in README.md, worked out the slow way.

import random
import rhythms { Meter, Positive, Style }
import ./helpers { any_style }

// These reach 9 and 18, which have fewer levels than 8 and 16.
type Group = Int where 1 <= it <= 18
type Groups = List<Group> where 1 <= it.size <= 18

fn meter_of(groups: Groups) -> Meter { Meter.grouped(groups.map(size => Positive(size)), 8) }

// A rank for each beat, where a lower one is stronger. The groups' first beats come before all the
// others, which go by how many levels they are above the weakest in their own group.
fn ranks_by_rule(groups: Groups) -> List<(Int, Int)> {
  var ranks = List<(Int, Int)>()
  for index, size in groups {
    ranks.push((0, Meter(groups.size, 8).depths[index]))
    inner = Meter(size, 8).depths[1..]
    for depth in inner {
      ranks.push((1, -Set.of(inner).count(other => other > depth)))
    }
  }

  ranks
}

test "a beat's depth is the number of ranks above its own" (groups: Groups) {
  ranks = ranks_by_rule(groups)
  in_use = Set.of(ranks)
  expect meter_of(groups).depths == ranks.map(rank => Size(in_use.count(other => other < rank)))
}

// This judges by the timings, and never asks the meter or the tree how strong a beat is.
test "no straight note is held across a stronger beat" (groups: Groups, seed: Int) {
  var rng = random.new(seed)
  meter = meter_of(groups)
  style = if rng.below(2) == 0 { Style {} } else { any_style(meter, edit rng) }
  ladder = rhythms.grow(meter, edit rng, style) catch :bar_too_short { return }
  ranks = ranks_by_rule(groups)
  for rhythm in ladder.rungs(at_most: 40) {
    per_beat = rhythm.ticks.per_beat
    for note in rhythm.notes {
      beat = note.start / per_beat
      crossed = ranks[beat + 1..(note.start + note.length + note.rest).ceil_div(per_beat)]
      expect crossed.all(rank => note.start % per_beat == 0 and rank >= ranks[beat])
    }
  }
}
