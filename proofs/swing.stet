part of notes

proof fn halving_reaches_the_multiples(
  tick: Int,
  per_beat: Positive,
  odd: Positive,
  halvings: Size,
) {
  require tick >= 0, odd % 2 == 1, per_beat == odd * 2.power(halvings)
  claim halving_reaches(tick, per_beat) == (tick % odd == 0)

  if tick % odd != 0 {
    prove every other: Size { tick * 2.power(other) % per_beat != 0 } by {
      doubling_adds_no_odd_factor(tick, odd, other)
    }
  }
}

proof fn doubling_adds_no_odd_factor(number: Int, odd: Positive, doublings: Size) {
  require number >= 0, odd % 2 == 1, number % odd != 0
  decreases doublings
  claim number * 2.power(doublings) % odd != 0

  if doublings > 0 { doubling_adds_no_odd_factor(2 * number, odd, doublings - 1) }
}

internal proof fn times_keep_their_order(rhythm: Rhythm, shortest: Int, tick: Int, other: Int) {
  require tick >= 0, other >= 0

  claim (rhythm.swung_time(tick, shortest) < rhythm.swung_time(other, shortest)) == (tick < other)
}

proof fn barlines_stay(rhythm: Rhythm, shortest: Int) {
  spec per_bar = rhythm.ticks.per_bar

  claim rhythm.swung_time(0, shortest) == 0 and rhythm.swung_time(per_bar, shortest) == 3 * per_bar
}

proof fn length_stays_long_enough(rhythm: Rhythm, shortest: Positive, from: Int, to: Int) {
  spec per_beat = rhythm.ticks.per_beat

  require from >= 0, 3 * (to - from) >= shortest
  require rhythm.stays_straight(from / per_beat, shortest)
    or not is_cut_short_by(from / per_beat, from, to, per_beat, shortest)

  claim rhythm.swung_time(to, shortest) - rhythm.swung_time(from, shortest) >= shortest
}

proof fn swung_note_is_sound(rhythm: Rhythm, swung: Rhythm, index: Int) {
  require rhythm.is_within_bar(), rhythm.has_nothing_too_short(), rhythm.swung() == some(swung)
  require 0 <= index < rhythm.notes.size

  spec note = rhythm.notes[index]
  spec moved = swung.notes[index]
  spec shortest = swung.ticks.shortest

  claim moved.is_within(swung.ticks.per_bar) and moved.has_marks_of(note)
  claim moved.length >= shortest and (moved.rest == 0 or moved.rest >= shortest)

  prove moved.time(:start) == rhythm.swung_time(note.time(:start), shortest)
  prove moved.time(:stop) == rhythm.swung_time(note.time(:stop), shortest)
  prove moved.time(:end) == rhythm.swung_time(note.time(:end), shortest)
  prove moved.time(:place) == rhythm.swung_time(note.time(:place), shortest)
  barlines_stay(rhythm, shortest)
  times_keep_their_order(rhythm, shortest, note.start, note.time(:place))
  times_keep_their_order(rhythm, shortest, note.time(:place), rhythm.ticks.per_bar)
  times_keep_their_order(rhythm, shortest, rhythm.ticks.per_bar, note.time(:end))
  length_stays_long_enough(rhythm, shortest, note.start, note.time(:stop))
  if note.rest > 0 {
    length_stays_long_enough(rhythm, shortest, note.time(:stop), note.time(:end))
  }
}

internal proof fn swung_rhythm_is_sound(rhythm: Rhythm, swung: Rhythm) {
  spec shortest = swung.ticks.shortest

  require rhythm.is_within_bar(), rhythm.fills_bar(), rhythm.swung() == some(swung)
  require rhythm.has_nothing_too_short(), rhythm.keeps_notes_apart()

  claim swung.is_within_bar() and swung.has_nothing_too_short()
  claim swung.fills_bar()
  claim swung.keeps_notes_apart()
  claim every index, note in rhythm.notes { swung.notes[index].has_marks_of(note) }

  prove every index, moved in swung.notes {
    moved.is_within(swung.ticks.per_bar)
      and moved.has_marks_of(rhythm.notes[index])
      and moved.length >= shortest
      and (moved.rest == 0 or moved.rest >= shortest)
  } by {
    swung_note_is_sound(rhythm, swung, index)
  }

  prove every index, moved in swung.notes {
    moved.time(:start) == rhythm.swung_time(rhythm.notes[index].time(:start), shortest)
      and moved.time(:end) == rhythm.swung_time(rhythm.notes[index].time(:end), shortest)
  }

  prove every index in 1..swung.notes.size {
    swung.notes[index - 1].time(:place) < swung.notes[index].time(:start)
  } by {
    times_keep_their_order(
      rhythm,
      shortest,
      rhythm.notes[index - 1].time(:place),
      rhythm.notes[index].time(:start),
    )
  }
}
