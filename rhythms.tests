// Checks that look inside a ladder, at its tree. With mixed subdivisions, the timings don't say
// which positions are strong, since six equal parts may be two threes or three twos. The tests of
// what a user sees are in tests/.

import ./tests/helpers { Trial, each_mix, fine_trial, trial_for, trials }

// These let the slow model in tests/course_rules.tests see inside a ladder.
pub type TreePosition = tree.Position
pub fn positions_of(ladder: Ladder) -> [TreePosition] { ladder.tree.positions }
pub fn is_detached(ladder: Ladder, home: Size) -> Bool { ladder.is_detached[home] }

// The other tests here trust the tree's depths, so this one checks them.
test "a position is as weak as its beat, or one level weaker for each split above it" {
  Trial { meter, style, ladder } = fine_trial(each(0..12), each_mix(), ties: 0)
  per_beat = ladder.tree.ticks.per_beat
  for beat, depth in meter.depths {
    in_beat = ladder.tree.positions.filter(position => position.tick / per_beat == beat)
    expect in_beat[0] == tree.Position { tick: beat * per_beat, depth, effort: 0 }
    expect is_nested(in_beat, per_beat, style.subdivisions, depth: meter.deepest() + 1, effort: 0)
  }
}

// Whether the positions at `depth` split this length into an allowed number of equal parts, and the
// same goes for each part at the next depth. A split in four is a halving of both halves.
fn is_nested(
  positions: [tree.Position],
  length: Int,
  allowed: [Subdivision],
  depth: Int,
  effort: Int,
  is_half_of_four: Bool = false,
) -> Bool {
  if positions.size == 1 { return not is_half_of_four }

  parts = 1 + positions.count(position => position.depth == depth)
  step = length / parts
  choices: List<Subdivision> = if is_half_of_four { [2] } else { allowed }
  length % parts == 0 and choices.any(chosen => {
    parts == (if chosen == 4 { 2 } else { chosen })
      and List.filled_by(parts, part => part).all(part => {
        from = positions[0].tick + part * step
        inside = positions.filter(position => from <= position.tick < from + step)
        inside.first() is some(first)
          and first.tick == from
          and (part == 0 or (first.depth == depth and first.effort == effort + parts - 1))
          and is_nested(inside, step, allowed, depth + 1, effort + parts - 1, chosen == 4)
      })
  })
}

// The depths of the positions that a note and its rest cover, beginning with its own.
fn Ladder.depths_under(self, note: Note) -> List<Size> {
  end = note.start + note.length + note.rest
  from = @tree.positions.partition_point(position => position.tick < note.start)
  to = @tree.positions.partition_point(position => position.tick < end)
  @tree.positions[from..to].map(position => position.depth)
}

fn Ladder.expect_syncopated_if_shifted(self) {
  for rhythm in @rungs(syncopation: each(0, 60), at_most: 60) {
    for note in rhythm.notes {
      depths = @depths_under(note)
      expect depths.any(depth => depth < depths[0]) == (note.early > 0)
    }
  }
}

test "with any mix of subdivisions, a note is syncopated exactly if it was shifted" {
  fine_trial(each(0..4), each_mix(), ties: each(0, 40, 100)).ladder.expect_syncopated_if_shifted()
}

test "with any minimum, a note is syncopated exactly if it was shifted" {
  trial_for(each(0..trials)).ladder.expect_syncopated_if_shifted()
}

test "with any mix of subdivisions and no ties, strong positions get their notes first" {
  ladder = fine_trial(each(0..8), each_mix(), ties: 0).ladder
  for rhythm in ladder.rungs(at_most: 60) {
    covered = rhythm.notes.map(note => ladder.depths_under(note))
    weakest_struck = covered.map(depths => depths[0]).max() else panic("a rhythm has a note")
    expect covered.all(depths => depths[1..].all(depth => depth >= weakest_struck))
  }
}
