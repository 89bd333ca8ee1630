// Grows a ladder of related rhythms for one bar of any meter.

pub module

must only panic explicitly
must terminate

part course
part course_terms
part ladder
part ladder_terms
part proofs/course
part proofs/rhythms
part proofs/scores
part proofs/steps
part proofs/strength

import random { Rng }
import ./chance
import ./difficulty { most_points, points, rest_points }
import ./lessons
import ./meter
import ./notes
import ./order
import ./schedule { PlannedChange }
import ./syncopation { Push, anticipate, choose_pushes, more_keeps_every_move, notes_with_room }
import ./timing
import ./tree { Position, Tree, follows_meter, hides_only_weaker_beats }

pub type ChangeKind = schedule.ChangeKind
pub type Percent = chance.Percent
pub type Meter = meter.Meter
pub type MeterProblem = meter.MeterProblem
pub type Positive = meter.Positive
pub type Note = notes.Note
pub type Rhythm = notes.Rhythm
pub type Fraction = timing.Fraction
pub type Subdivision = timing.Subdivision
pub type Ticks = timing.Ticks
pub type TimingProblem = timing.TimingProblem

pub data Style {
  // How a beat, or a part of one, may be split. One that's listed twice is twice as likely.
  subdivisions: List<Subdivision> = [2],
  // Nothing is shorter than this.
  shortest: Fraction = Fraction(1, 16),
  // The chance that a split is tied over at first, which makes dotted and uneven rhythms.
  ties: Percent = 25,
  // The chance that a note is detached and leaves a rest, where there's room for one.
  rests: Percent = 15,
}

// Rhythms for one bar, from a single note up to as many as fit. Every random choice has been made,
// so a rung is the same whenever it's asked for.
pub type Ladder { tree: Tree, order: List<Size>, is_detached: List<Bool>, pushes: List<Push> }
  claim order.is_order_of(@order, @tree.positions.size)
  claim order.waits_for_stronger(@order, @tree.positions)
  claim @is_detached.size == @order.size and @pushes.size == @order.size
  claim every home, push in @pushes { push.suits(@tree, home) }

pub fn grow(meter: Meter, edit rng: Rng, style: Style = Style {}) -> Ladder fails TimingProblem {
  claim never panics
  claim (fails :zero_minimum) == (style.shortest.numerator == 0)
  claim if fails :bar_too_short { not timing.fits_in_bar(style.shortest, meter) }
  claim if fails :too_many_ticks {
    timing.needs_too_many_ticks(meter, style.subdivisions, style.shortest)
  }

  claim if succeeds { timing.fits_in_bar(style.shortest, meter) }
  claim if succeeds {
    follows_meter(result.tree.positions, meter, result.tree.ticks)
      and hides_only_weaker_beats(
        result.tree.positions, result.tree.ticks.per_bar, meter, result.tree.ticks,
      )
  }

  ticks = timing.Ticks.new(meter, style.subdivisions, style.shortest)
  tree = Tree.grow(meter, style.subdivisions, ticks, edit rng)
  Ladder {
    order: order.strongest_first(tree.positions, style.ties, edit rng),
    is_detached: tree.positions.map(_ => chance.happens(style.rests, edit rng)),
    pushes: choose_pushes(tree, edit rng),
    tree,
  }
}

// The number of rungs, which is also the number of notes in the densest.
pub fn Ladder.size(self) -> Positive {
  claim result == @tree.positions.size

  @order.size
}

// Returns the rhythm that has this many notes, or none if that isn't from 1 to `size()`.
// `syncopation` is the share of its notes that come early, out of those that have room to.
pub fn Ladder.rung(self, note_count: Int, syncopation: Percent = 0) -> Rhythm? {
  // These four are promises to a caller.
  claim never panics except [too_large_to_score]
  claim (result is not none) == (1 <= note_count <= @size())
  claim if result is some(rhythm) {
    rhythm.notes.size == note_count
      and rhythm.fills_bar()
      and rhythm.has_nothing_too_short()
      and rhythm.keeps_notes_apart()
      and rhythm.is_within_bar()
      and every note in rhythm.notes { syncopation > 0 or note.early == 0 }
  }

  claim if result is some(rhythm) {
    rhythm.notes.count(note => note.early > 0)
      == (notes_with_room(@tree, @onsets(note_count)) * syncopation).ceil_div(100)
  }

  // The other three say how the rhythm was made. They only serve the proofs of proved.stet.
  claim if result is some(rhythm) { @has_just_homes(rhythm, @order[..note_count]) }
  claim if result is some(rhythm) { @is_laid_out_on(rhythm, @onsets(note_count)) }
  claim if result is some(rhythm) {
    @is_rhythm_of(rhythm, @onsets(note_count), @starts(note_count, syncopation))
  }

  if not (1 <= note_count <= @size()) { return none }

  homes = @onsets(note_count)
  @rhythm(homes, anticipate(@tree, @pushes, homes, syncopation))
}

// Returns the rungs from the sparsest to the densest. If there are more than `at_most`, it picks
// that many at even steps.
pub fn Ladder.rungs(
  self,
  syncopation: Percent = 0,
  at_most: Positive = Int.max_value(),
) -> List<Rhythm> {
  claim never panics except [too_large_to_score]
  claim result.size == min(at_most, @size())
  claim every rhythm in result { @rung(rhythm.notes.size, syncopation) == some(rhythm) }
  claim result[0].notes.size == 1
  claim if at_most >= 2 { result[result.size - 1].notes.size == @size() }
  claim every later in 0..result.size {
    every earlier in 0..later { result[earlier].notes.size < result[later].notes.size }
  }

  // Each is less than one note short of its even share of the way up.
  claim every step, rhythm in result {
    0
      <= (@size() - 1) * step - (rhythm.notes.size - 1) * (result.size - 1)
      < max(result.size - 1, 1)
  }

  count = min(at_most, @size())
  List.filled_by(count, step => {
    added = (@size() - 1).mul_div(step, max(count - 1, 1), :floor) else never
    @rung(1 + added, syncopation) else never
  })
}
