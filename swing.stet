// Swing, which moves the middle of a beat to two thirds of the way through it.

part of notes

// Returns the rhythm with swing, in three times as many ticks, or none if those don't fit in an
// Int. A beat stays as it is if it has a tuplet, or if swing would leave a note or a rest that
// begins in it shorter than the minimum.
pub fn Rhythm.swung(self) -> Rhythm? {
  require @is_within_bar()
  claim never panics
  claim (result is none) == (3 * max(@ticks.per_bar, @ticks.per_whole) > Int.max_value())
  claim if result is some(swung) {
    swung.ticks.are_triple(@ticks) and swung.difficulty == @difficulty
  }

  finer = try @ticks.tripled()
  swing = Swing { ticks: @ticks, straight: @straight_beats(finer.shortest) }
  Rhythm { notes: @notes.map(note => swing.note(note)), ticks: finer, difficulty: @difficulty }
}

// Whether every time in the rhythm is inside its bar, and no note or rest runs backward. That's
// only false of one that a caller has edited.
pub fn Rhythm.is_within_bar(self) -> Bool { @notes.all(note => note.is_within(@ticks.per_bar)) }

fn Note.is_within(self, per_bar: Positive) -> Bool {
  0 <= @start < per_bar
    and 0 <= @early < per_bar - @start
    and 0 <= @length <= per_bar - @start
    and 0 <= @rest <= per_bar - @start - @length
}

// The beats that don't swing, counted from 0. `shortest` is in the swung rhythm's ticks.
fn Rhythm.straight_beats(self, shortest: Positive) -> Set<Int> {
  proved require @is_within_bar() and 3 * @ticks.per_bar <= Int.max_value()

  per_beat = @ticks.per_beat
  step = finest_half(per_beat)
  var straight = Set<Int>()
  for note in @notes {
    stop = note.start + note.length
    for tick in [note.start, stop, note.start + note.early] {
      if tick % step != 0 { straight.add(tick / per_beat) }
    }

    for (from, length) in [(note.start, note.length), (stop, note.rest)] {
      if length > 0 and swung_length(from, length, @ticks) < shortest {
        straight.add(from / per_beat)
      }
    }
  }

  straight
}

// Halving a beat again and again reaches the multiples of this many ticks, and no other tick.
fn finest_half(per_beat: Positive) -> Positive {
  var part = per_beat
  while part % 2 == 0 { part /= 2 }
  part
}

// How long a note or a rest would be if just the beat that it begins in were swung. If it ends in a
// later beat, swinging that too can only lengthen it.
fn swung_length(from: Int, length: Int, ticks: Ticks) -> Int {
  proved require can_swing(from, ticks) and can_swing(from + length, ticks)

  to = from + length
  end = if to / ticks.per_beat == from / ticks.per_beat { swung_tick(to, ticks) } else { 3 * to }
  end - swung_tick(from, ticks)
}

// Takes times from a rhythm that has these ticks to its swung version.
type Swing { ticks: Ticks, straight: Set<Int> }

fn Swing.note(self, note: Note) -> Note {
  proved require note.is_within(@ticks.per_bar) and 3 * @ticks.per_bar <= Int.max_value()

  start = @tick(note.start)
  stop = @tick(note.start + note.length)
  Note {
    start,
    length: stop - start,
    rest: @tick(note.start + note.length + note.rest) - stop,
    early: @tick(note.start + note.early) - start,
  }
}

fn Swing.tick(self, tick: Int) -> Int {
  proved require can_swing(tick, @ticks)

  if @straight.has(tick / @ticks.per_beat) { 3 * tick } else { swung_tick(tick, @ticks) }
}

// Where a time goes if its beat swings, in ticks that are three times as fine. The delay grows
// evenly from nothing at either end of the beat to a sixth of it in the middle.
fn swung_tick(tick: Int, ticks: Ticks) -> Int {
  proved require can_swing(tick, ticks)
  claim 3 * tick <= result <= 3 * ticks.per_bar

  offset = tick % ticks.per_beat
  3 * tick + min(offset, ticks.per_beat - offset)
}

spec fn can_swing(tick: Int, ticks: Ticks) -> Bool {
  0 <= tick <= ticks.per_bar and 3 * ticks.per_bar <= Int.max_value()
}
