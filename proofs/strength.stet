part of rhythms

// Nothing between one home and the next is stronger than the first of them.
proof fn home_is_strongest_until(ladder: Ladder, note_count: Positive, index: Int, end: Int) {
  spec homes = ladder.onsets(note_count)

  require 0 <= index < note_count <= ladder.order.size
  require homes[index] < end <= (homes.get(index + 1) else ladder.order.size)
  decreases end

  claim order.is_strongest_until(ladder.tree.positions, homes[index], end)

  if homes[index] + 1 < end {
    home_is_strongest_until(ladder, note_count, index, end - 1)
    rises_at_each_step(homes)

    // If it were the next stronger position, it would have got its note before this home did.
    prove not order.is_next_stronger(ladder.tree.positions, homes[index], end - 1)
  }
}

proof fn note_is_syncopated_if_early(
  ladder: Ladder,
  note: Note,
  home: Size,
  start: Size,
  next: Size,
) {
  spec positions = ladder.tree.positions

  require tree.is_run_up(positions, start, home), order.is_strongest_until(positions, home, next)
  require note == ladder.note(home, start, next)

  claim note.is_syncopated(positions) == (note.early > 0)
}

internal proof fn only_shifts_syncopate(ladder: Ladder, note_count: Int, syncopation: Percent) {
  claim if ladder.rung(note_count, syncopation) is some(rhythm) {
    every note in rhythm.notes { note.is_syncopated(ladder.positions()) == (note.early > 0) }
  }

  if ladder.rung(note_count, syncopation) is some(rhythm) {
    spec homes = ladder.onsets(note_count)
    spec starts = ladder.starts(note_count, syncopation)
    prove every index, note in rhythm.notes {
      note.is_syncopated(ladder.positions()) == (note.early > 0)
    } by {
      spec next = starts.get(index + 1) else ladder.size()
      home_is_strongest_until(ladder, note_count, index, next)
      note_is_syncopated_if_early(ladder, note, homes[index], starts[index], next)
    }
  }
}

internal proof fn rung_strikes_strongest(ladder: Ladder, note_count: Int) {
  require order.is_by_strength(ladder.order, ladder.tree.positions)
  claim if ladder.rung(note_count) is some(rhythm) { rhythm.strikes_strongest(ladder.positions()) }

  if ladder.rung(note_count) is some(rhythm) {
    prove every index, position in ladder.positions() {
      rhythm.has_note_at(position) == ladder.is_struck(index, note_count)
    }

    prove every weak, weaker in ladder.positions() {
      every strong, stronger in ladder.positions() {
        if stronger.depth < weaker.depth and ladder.is_struck(weak, note_count) {
          ladder.is_struck(strong, note_count)
        }
      }
    } by {
      order.has_every_position(ladder.order, strong)
    }
  }
}

// The last position that isn't after this tick.
spec fn leaf_at(positions: [Position], tick: Int, end: Int) -> Int {
  require 1 <= end <= positions.size, positions[0].tick <= tick
  claim 0 <= result < end and positions[result].tick <= tick
  claim result + 1 == end or tick < positions[result + 1].tick

  if positions[end - 1].tick <= tick { end - 1 } else { leaf_at(positions, tick, end - 1) }
}

proof fn straight_note_crosses_no_stronger_beat(ladder: Ladder, meter: Meter, note: Note) {
  spec positions = ladder.tree.positions
  spec ticks = ladder.tree.ticks

  require follows_meter(positions, meter, ticks),
    hides_only_weaker_beats(positions, ticks.per_bar, meter, ticks)
  require ladder.is_on_grid(note),
    not note.is_syncopated(positions),
    note.start + note.length + note.rest <= ticks.per_bar

  claim not note.crosses_stronger_beat(meter, ticks.per_beat)

  if positions.first_where(position => position.tick == note.start) is some(own) {
    prove every beat, depth in meter.depths {
      if note.start < beat * ticks.per_beat < note.start + note.length + note.rest {
        own.depth <= depth
      }
    } by {
      spec leaf = leaf_at(positions, beat * ticks.per_beat, positions.size)
      prove tree.outranks_beats_until(
        positions[leaf],
        tree.leaf_end(positions, leaf, ticks.per_bar),
        meter,
        ticks,
      )
      prove positions[leaf].depth <= depth
      prove own.tick <= positions[leaf].tick
      prove own.depth <= positions[leaf].depth
    }
  }
}

internal proof fn straight_rung_keeps_to_meter(ladder: Ladder, meter: Meter, note_count: Int) {
  spec ticks = ladder.tree.ticks

  require follows_meter(ladder.tree.positions, meter, ticks),
    hides_only_weaker_beats(ladder.tree.positions, ticks.per_bar, meter, ticks)

  claim if ladder.rung(note_count) is some(rhythm) {
    every note in rhythm.notes { not note.crosses_stronger_beat(meter, rhythm.ticks.per_beat) }
  }

  only_shifts_syncopate(ladder, note_count, 0)
  if ladder.rung(note_count) is some(rhythm) {
    prove every note in rhythm.notes { not note.crosses_stronger_beat(meter, ticks.per_beat) } by {
      straight_note_crosses_no_stronger_beat(ladder, meter, note)
    }
  }
}
