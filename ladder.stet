// How a ladder builds a rhythm, for a rung or for a step of a course.
//
// A note's `home` is the position where it belongs, and its `start` is the one where it's struck.
// Both are indexes into the tree's positions. The home's time in ticks is the note's own place.

part of rhythms

// The positions that have a note on this rung, from left to right.
fn Ladder.onsets(self, note_count: Positive) -> List<Size> {
  require note_count <= @order.size
  claim result.size == note_count and result[0] == 0
  claim is_permutation(result, @order[..note_count])
  claim every onset in result { onset < @order.size }
  claim every index in 1..result.size { result[index - 1] < result[index] }
  claim if note_count == @order.size {
    every index, onset in result { onset == index }
  }

  @order[..note_count].sorted()
}

// The rhythm whose notes belong at the positions `homes`, and are struck at `starts`.
fn Ladder.rhythm(self, homes: [Size], starts: [Size]) -> Rhythm {
  proved require @can_strike(homes, starts)
  claim never panics except [too_large_to_score]
  claim @is_rhythm_of(result, homes, starts)
  claim result.fills_bar() and result.has_nothing_too_short() and result.keeps_notes_apart()
  claim result.is_within_bar()
  claim @is_laid_out_on(result, homes)
  claim result.notes.count(note => note.early > 0)
    == range_list(0, homes.size).count(note => starts[note] != homes[note])

  notes = List.filled_by(homes.size, index => {
    @note(homes[index], starts[index], starts.get(index + 1) else @size())
  })

  prove every index, note in notes { (note.early > 0) == (starts[index] != homes[index]) }
  proof early_notes_are_the_moved_ones(notes, homes, starts, notes.size)
  proof rises_at_each_step(homes)
  prove homes.size <= @size()
  var difficulty = 0
  for index, note in notes {
    invariant difficulty == @score(homes, starts, index)
    invariant @is_safe_score(difficulty, index)

    earned = points(@tree.positions[homes[index]], @tree.positions[starts[index]], note.rest > 0)

    difficulty = difficulty.checked_add(earned) else too_large_to_score(@size())
  }

  Rhythm { notes, ticks: @tree.ticks, difficulty }
}

// The note that belongs at position `home` and is struck at `start`, when the one after it is
// struck at `next`. If it's detached, it stops at the strongest position in between.
fn Ladder.note(self, home: Size, start: Size, next: Size) -> Note {
  require start <= home < next <= @size()
  claim @is_on_grid(result)
  claim (result.rest > 0) == (@is_detached[home] and start + 1 < next)

  stop = if @is_detached[home] { @tree.strongest(start + 1, next) else next } else { next }
  Note {
    start: @tree.tick(start),
    length: @tree.tick(stop) - @tree.tick(start),
    rest: @tree.tick(next) - @tree.tick(stop),
    early: @tree.tick(home) - @tree.tick(start),
  }
}

// The difficulty can grow as the square of a ladder's size, so it's only proved to fit in an Int up
// to this size. That needs `safe_size * most_points(safe_size)` to fit.
const safe_size = 1_000_000_000

fn too_large_to_score(size: Positive) -> never {
  proved require size > safe_size

  panic("the difficulty doesn't fit in 64 bits")
}
