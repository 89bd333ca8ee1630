// Swing, which moves the middle of a beat to two thirds of the way through it.

part of notes

// Returns the rhythm with swing, in three times as many ticks, or none if those don't fit in an
// Int. A beat stays as it is if it has a tuplet, or if swing would leave a note or a rest that
// begins in it shorter than the minimum.
pub fn Rhythm.swung(self) -> Rhythm? {
  require @is_within_bar()

  finer = try @ticks.tripled()
  swing = Swing { per_beat: @ticks.per_beat, straight: @straight_beats(finer.shortest) }
  Rhythm { notes: @notes.map(note => swing.note(note)), ticks: finer, difficulty: @difficulty }
}

// Whether every time in the rhythm is inside its bar, and no note or rest runs backward. That's
// only false of one that a caller has edited.
pub fn Rhythm.is_within_bar(self) -> Bool {
  @notes.all(note => {
    0 <= note.start < @ticks.per_bar
      and 0 <= note.early < @ticks.per_bar - note.start
      and 0 <= note.length <= @ticks.per_bar - note.start
      and 0 <= note.rest <= @ticks.per_bar - note.start - note.length
  })
}

// The beats that don't swing, counted from 0. `shortest` is in the swung rhythm's ticks.
fn Rhythm.straight_beats(self, shortest: Positive) -> Set<Int> {
  per_beat = @ticks.per_beat
  step = finest_half(per_beat)
  var straight = Set<Int>()
  for note in @notes {
    stop = note.start + note.length
    for tick in [note.start, stop, note.start + note.early] {
      if tick % step != 0 { straight.add(tick / per_beat) }
    }

    for (from, length) in [(note.start, note.length), (stop, note.rest)] {
      if length > 0 and swung_length(from, length, per_beat) < shortest {
        straight.add(from / per_beat)
      }
    }
  }

  straight
}

// Halving a beat again and again reaches the multiples of this many ticks, and no other tick.
fn finest_half(per_beat: Positive) -> Positive {
  var part = per_beat
  while part % 2 == 0 { part /= 2 }
  part
}

// How long a note or a rest would be if just the beat that it begins in were swung. If it ends in a
// later beat, swinging that too can only lengthen it.
fn swung_length(from: Int, length: Int, per_beat: Positive) -> Int {
  to = from + length
  end = if to / per_beat == from / per_beat { swung_tick(to, per_beat) } else { 3 * to }
  end - swung_tick(from, per_beat)
}

// Takes times from a rhythm that has `per_beat` ticks in a beat to its swung version.
type Swing { per_beat: Positive, straight: Set<Int> }

fn Swing.note(self, note: Note) -> Note {
  start = @tick(note.start)
  stop = @tick(note.start + note.length)
  Note {
    start,
    length: stop - start,
    rest: @tick(note.start + note.length + note.rest) - stop,
    early: @tick(note.start + note.early) - start,
  }
}

fn Swing.tick(self, tick: Int) -> Int {
  if @straight.has(tick / @per_beat) { 3 * tick } else { swung_tick(tick, @per_beat) }
}

// Where a time goes if its beat swings, in ticks that are three times as fine. The delay grows
// evenly from nothing at either end of the beat to a sixth of it in the middle.
fn swung_tick(tick: Int, per_beat: Positive) -> Int {
  offset = tick % per_beat
  3 * tick + min(offset, per_beat - offset)
}
