part of rhythms

// Nothing between one home and the next is stronger than the first of them.
proof fn home_is_strongest_until(ladder: Ladder, note_count: Positive, index: Int, end: Int) {
  spec homes = ladder.onsets(note_count)

  require 0 <= index < note_count <= ladder.order.size
  require homes[index] < end <= (homes.get(index + 1) else ladder.order.size)
  decreases end

  claim order.is_strongest_until(ladder.tree.positions, homes[index], end)

  if homes[index] + 1 < end {
    home_is_strongest_until(ladder, note_count, index, end - 1)
    rises_at_each_step(homes)

    // If it were the next stronger position, it would have got its note before this home did.
    prove not order.is_next_stronger(ladder.tree.positions, homes[index], end - 1)
  }
}

proof fn note_is_syncopated_if_early(
  ladder: Ladder,
  note: Note,
  home: Size,
  start: Size,
  next: Size,
) {
  spec positions = ladder.tree.positions

  require tree.is_run_up(positions, start, home), order.is_strongest_until(positions, home, next)
  require note == ladder.note(home, start, next)

  claim note.is_syncopated(positions) == (note.early > 0)
}

internal proof fn only_shifts_syncopate(ladder: Ladder, note_count: Int, syncopation: Percent) {
  claim if ladder.rung(note_count, syncopation) is some(rhythm) {
    every note in rhythm.notes { note.is_syncopated(ladder.positions()) == (note.early > 0) }
  }

  if ladder.rung(note_count, syncopation) is some(rhythm) {
    spec homes = ladder.onsets(note_count)
    spec starts = ladder.starts(note_count, syncopation)
    prove every index, note in rhythm.notes {
      note.is_syncopated(ladder.positions()) == (note.early > 0)
    } by {
      spec next = starts.get(index + 1) else ladder.size()
      home_is_strongest_until(ladder, note_count, index, next)
      note_is_syncopated_if_early(ladder, note, homes[index], starts[index], next)
    }
  }
}

internal proof fn rung_strikes_strongest(ladder: Ladder, note_count: Int) {
  require order.is_by_strength(ladder.order, ladder.tree.positions)
  claim if ladder.rung(note_count) is some(rhythm) { rhythm.strikes_strongest(ladder.positions()) }

  if ladder.rung(note_count) is some(rhythm) {
    prove every index, position in ladder.positions() {
      rhythm.strikes(position) == ladder.is_struck(index, note_count)
    }

    prove every weak, weaker in ladder.positions() {
      every strong, stronger in ladder.positions() {
        if stronger.depth < weaker.depth and ladder.is_struck(weak, note_count) {
          ladder.is_struck(strong, note_count)
        }
      }
    } by {
      order.has_every_position(ladder.order, strong)
    }
  }
}
