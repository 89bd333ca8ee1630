part of rhythms

proof fn rises_at_each_step(homes: [Size]) {
  require every index in 1..homes.size { homes[index - 1] < homes[index] }
  claim every later in 0..homes.size {
    every earlier in 0..=later { homes[later] - homes[earlier] >= later - earlier }
  }

  if homes.size > 0 { rises_at_each_step(homes[..homes.size - 1]) }
}

internal proof fn densest_rung_has_every_leaf(ladder: Ladder) {
  claim if ladder.rung(ladder.size()) is some(densest) {
    every index, note in densest.notes {
      note.start == ladder.tree.tick(index)
        and note.start + note.length == ladder.tree.tick(index + 1)
        and note.rest == 0
    }
  }
}

proof fn early_notes_are_the_moved_ones(notes: [Note], homes: [Size], starts: [Size], count: Int) {
  require 0 <= count <= notes.size, homes.size == notes.size, starts.size == notes.size
  require every index, note in notes { (note.early > 0) == (starts[index] != homes[index]) }
  claim notes[..count].count(note => note.early > 0)
    == range_list(0, count).count(note => starts[note] != homes[note])

  if count > 0 {
    early_notes_are_the_moved_ones(notes, homes, starts, count - 1)
  }
}

internal proof fn shifts_are_kept(ladder: Ladder, note_count: Int, less: Percent, more: Percent) {
  require less <= more
  claim if ladder.rung(note_count, less) is not none and ladder.rung(note_count, more) is not none {
    every index, start in ladder.starts(note_count, less) {
      start == ladder.onsets(note_count)[index] or start == ladder.starts(note_count, more)[index]
    }
  } by {
    more_keeps_every_move(ladder.tree, ladder.pushes, ladder.onsets(note_count), less, more)
  }
}
