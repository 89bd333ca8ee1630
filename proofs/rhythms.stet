part of rhythms

proof fn rises_at_each_step(homes: [Size]) {
  require every index in 1..homes.size { homes[index - 1] < homes[index] }
  claim every later in 0..homes.size {
    every earlier in 0..=later { homes[later] - homes[earlier] >= later - earlier }
  }

  if homes.size > 0 { rises_at_each_step(homes[..homes.size - 1]) }
}

internal proof fn densest_rung_has_every_leaf(ladder: Ladder) {
  claim if ladder.rung(ladder.size()) is some(densest) {
    every index, note in densest.notes {
      note.start == ladder.tree.tick(index)
        and note.start + note.length == ladder.tree.tick(index + 1)
        and note.rest == 0
    }
  }

  if ladder.rung(ladder.size()) is not none {
    prove every index, start in ladder.starts(ladder.size(), 0) { start == index }
  }
}
