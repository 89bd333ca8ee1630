part of proved

proof fn part_is_counted(length: Int, subdivisions: [Subdivision], per_beat: Int, most_parts: Int) {
  require is_part_of_beat(length, subdivisions, per_beat),
    counts_every_part(per_beat, 1, subdivisions, most_parts)
  decreases max(per_beat - length, 0)
  claim if per_beat / length <= most_parts {
    counts_every_part(per_beat, per_beat / length, subdivisions, most_parts)
  }

  if length < per_beat
      and subdivisions.first_where(parts => is_part_of_beat(length * parts, subdivisions, per_beat))
        is some(parts) {
    tree.part_divides_beat(length * parts, subdivisions, per_beat)
    part_is_counted(length * parts, subdivisions, per_beat, most_parts)
  }
}

// The tree compares whole ticks, which rounds. This shows that rounding never cost it a split.
proof fn final_note_cannot_be_split(note: Note, meter: Meter, style: Style, ticks: Ticks) {
  require ticks.suit(meter, style.subdivisions, style.shortest)
  require is_allowed(note.start, note.start + note.length, style.subdivisions, ticks)
  require is_final(note.start, note.start + note.length, meter, style.subdivisions, ticks)
  claim cannot_be_split(note, meter, style, ticks)

  if note.length <= ticks.per_beat {
    prove every parts in style.subdivisions {
      note.length * style.shortest.denominator < parts * style.shortest.numerator * ticks.per_whole
    } by {
      long_enough_parts_fit(note.length, parts, meter, style, ticks)
    }
  }
}

proof fn long_enough_parts_fit(
  length: Int,
  parts: Subdivision,
  meter: Meter,
  style: Style,
  ticks: Ticks,
) {
  spec numerator = style.shortest.numerator
  spec denominator = style.shortest.denominator

  require ticks.suit(meter, style.subdivisions, style.shortest)
  require style.subdivisions.has(parts), is_part_of_beat(length, style.subdivisions, ticks.per_beat)

  claim if length * denominator >= parts * numerator * ticks.per_whole {
    length / parts >= ticks.shortest
  }

  if length * denominator >= parts * numerator * ticks.per_whole {
    spec most_parts = denominator / numerator / meter.unit
    spec in_beat = ticks.per_beat / length
    tree.part_divides_beat(length, style.subdivisions, ticks.per_beat)
    part_is_counted(length, style.subdivisions, ticks.per_beat, most_parts)
    prove ticks.per_beat == length * in_beat
    prove denominator >= in_beat * parts * meter.unit * numerator
    quotient_bound(denominator, numerator, in_beat * parts * meter.unit)
    quotient_bound(denominator / numerator, meter.unit, in_beat * parts)
    timing.cancel_factor(length, parts, in_beat)
    prove length / parts * denominator >= numerator * ticks.per_whole
  }
}

// Every number up to 32 divides this.
const ordinary_ticks = 144_403_552_893_600

proof fn ordinary_ticks_are_fine_enough(meter: Meter, style: Style) {
  require style.shortest.denominator <= 32 * style.shortest.numerator * meter.unit
  claim timing.is_fine_enough(ordinary_ticks, meter, style.subdivisions, style.shortest)

  spec per_whole = style.shortest.denominator / style.shortest.numerator
  ordinary_ticks_count_every_part(1, style.subdivisions, per_whole / meter.unit)
}

proof fn ordinary_ticks_count_every_part(parts: Int, subdivisions: [Subdivision], most_parts: Int) {
  require 1 <= parts <= 32, most_parts <= 32
  decreases 32 - parts
  claim counts_every_part(ordinary_ticks, parts, subdivisions, most_parts)

  prove every subdivision in subdivisions {
    if parts * subdivision <= most_parts {
      counts_every_part(ordinary_ticks, parts * subdivision, subdivisions, most_parts)
    }
  } by {
    ordinary_ticks_count_every_part(parts * subdivision, subdivisions, most_parts)
  }
}

proof fn time_adds_up(rhythm: Rhythm, count: Int) {
  require rhythm.fills_bar(), 0 <= count <= rhythm.notes.size
  claim total_time(rhythm.notes[..count])
    == if count < rhythm.notes.size { rhythm.notes[count].start } else { rhythm.ticks.per_bar }

  if count > 0 { time_adds_up(rhythm, count - 1) }
}

proof fn rhythm_is_as_asked(rhythm: Rhythm, meter: Meter, style: Style) {
  require rhythm.fills_bar(), rhythm.ticks.per_bar == meter.depths.size * rhythm.ticks.per_beat
  require rhythm.ticks.per_whole == meter.unit * rhythm.ticks.per_beat
  require rhythm.has_nothing_too_short(), is_long_enough(rhythm.ticks.shortest, rhythm, style)
  claim is_as_asked(rhythm, meter, style)

  time_adds_up(rhythm, rhythm.notes.size)
}

proof fn densest_rung_is_final(ladder: Ladder, rhythm: Rhythm, meter: Meter, style: Style) {
  spec ticks = rhythm.ticks

  require ladder.rung(ladder.size()) == some(rhythm),
    ticks.suit(meter, style.subdivisions, style.shortest)
  require tree.is_exact(ladder.positions(), ticks.per_bar, style.subdivisions, ticks)
  require tree.is_full(ladder.positions(), meter, style.subdivisions, ticks)

  claim every note in rhythm.notes {
    note.rest == 0
      and is_allowed(note.start, note.start + note.length, style.subdivisions, ticks)
      and cannot_be_split(note, meter, style, ticks)
  }

  rhythms.densest_rung_has_every_leaf(ladder)

  prove every note in rhythm.notes { cannot_be_split(note, meter, style, ticks) } by {
    final_note_cannot_be_split(note, meter, style, ticks)
  }
}

proof fn swung_rhythm_is_as_asked(rhythm: Rhythm, meter: Meter, style: Style) {
  require rhythm.ticks.suit(meter, style.subdivisions, style.shortest)
  require rhythm.is_within_bar(), rhythm.fills_bar()
  require rhythm.has_nothing_too_short(), rhythm.keeps_notes_apart()
  claim if rhythm.swung() is some(swung) { is_as_asked(swung, meter, style) }

  if rhythm.swung() is some(swung) {
    swing_keeps_a_rhythm_sound(rhythm)
    rhythm_is_as_asked(swung, meter, style)
  }
}
