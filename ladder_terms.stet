// The terms that the claims about a ladder are written in.

part of rhythms

// Every position of the tree, for the claims in proved.stet.
internal spec fn Ladder.positions(self) -> [Position] { @tree.positions }

spec fn Ladder.belongs_at(self, note: Note, home: Size) -> Bool {
  home < @tree.positions.size and note.start + note.early == @tree.positions[home].tick
}

// Whether the note starts where a leaf of the tree does, and stops where one does.
spec fn Ladder.is_on_grid(self, note: Note) -> Bool {
  (any position in @tree.positions { position.tick == note.start })
    and any leaf in 0..@tree.positions.size {
      tree.leaf_end(@tree.positions, leaf, @tree.ticks.per_bar) == note.start + note.length
    }
}

// The positions where this rung's notes are struck.
spec fn Ladder.starts(self, note_count: Positive, syncopation: Percent) -> [Size] {
  require note_count <= @order.size

  anticipate(@tree, @pushes, @onsets(note_count), syncopation)
}

// Whether the first note is on the downbeat, and each is struck at its home or on the run-up to it,
// after the home of the one before.
spec fn Ladder.can_strike(self, homes: [Size], starts: [Size]) -> Bool {
  starts.size == homes.size >= 1 and homes[0] == 0 and every index, start in starts {
    tree.is_run_up(@tree.positions, start, homes[index])
      and (index == 0 or homes[index - 1] < start)
  }
}

// Whether the rhythm has just these notes, with their rests and their score.
spec fn Ladder.is_rhythm_of(self, rhythm: Rhythm, homes: [Size], starts: [Size]) -> Bool {
  @can_strike(homes, starts)
    and rhythm.ticks == @tree.ticks
    and rhythm.difficulty == @score(homes, starts, homes.size)
    and rhythm.notes.size == homes.size
    and every index, note in rhythm.notes {
      note == @note(homes[index], starts[index], starts.get(index + 1) else @size())
    }
}

// Whether the notes belong at these positions, in whatever order, and at no others.
spec fn Ladder.has_just_homes(self, rhythm: Rhythm, homes: [Size]) -> Bool {
  (every note in rhythm.notes {
    any home in homes { @belongs_at(note, home) }
  })
    and every home in homes {
      any note in rhythm.notes { @belongs_at(note, home) }
    }
}

// Whether the notes belong at these positions from left to right, and each is on the grid.
spec fn Ladder.is_laid_out_on(self, rhythm: Rhythm, homes: [Size]) -> Bool {
  rhythm.notes.size == homes.size
    and every index, note in rhythm.notes { @belongs_at(note, homes[index]) and @is_on_grid(note) }
}

// The difficulty of the first `count` notes, if they belong at `homes` and are struck at `starts`.
spec fn Ladder.score(self, homes: [Size], starts: [Size], count: Int) -> Int {
  decreases max(count, 0)

  home = homes.get(count - 1) else return 0
  start = starts.get(count - 1) else return 0
  next = starts.get(count) else @order.size
  @score(homes, starts, count - 1) + @points_for(home, start, start + 1 < next)
}

spec fn Ladder.points_for(self, home: Int, start: Int, has_room_to_rest: Bool) -> Int {
  if not (0 <= start <= home < @order.size) { return 0 }
  points(@tree.positions[home], @tree.positions[start], @is_detached[home] and has_room_to_rest)
}

// Whether this many notes could earn the score on a ladder of `safe_size`, which keeps it within an
// Int. A larger ladder's score has no such limit.
spec fn Ladder.is_safe_score(self, score: Int, note_count: Int) -> Bool {
  0 <= score and (@size() > safe_size or score <= most_points(safe_size) * note_count)
}

// The points for the note at `home` on a rung with no syncopation.
spec fn Ladder.straight_points(self, home: Size, note_count: Int) -> Int {
  @points_for(home, home, home + 1 < @order.size and not @is_struck(home + 1, note_count))
}

// Whether the rung with this many notes has one at this position, before any syncopation.
spec fn Ladder.is_struck(self, position: Int, note_count: Int) -> Bool {
  any turn, home in @order { turn < note_count and home == position }
}
