// What the tests share. It has ladders, calls that panic where the package would return none, and
// random meters and styles.

import random { Rng }
import rhythms {
  Course, Fraction, Ladder, Meter, Percent, Positive, Rhythm, Step, Style, Subdivision,
}

pub data Trial { meter: Meter, style: Style, ladder: Ladder }

pub const trials = 300

// The README's ladder, unless it's given another meter, style or seed.
pub fn ladder_of(meter: Meter = Meter(4, 4), style: Style = Style {}, seed: Int = 7) -> Ladder {
  var rng = random.new(seed)
  rhythms.grow(meter, edit rng, style)
}

pub fn rung(ladder: Ladder, note_count: Int, syncopation: Percent = 0) -> Rhythm {
  ladder.rung(note_count, syncopation) else panic("no such rung")
}

pub fn course_of(
  ladder: Ladder,
  note_count: Int,
  syncopation: Percent = 0,
  start: Int = 1,
) -> Course {
  ladder.course(note_count, syncopation, start) else panic("no such course")
}

pub fn steps(course: Course) -> List<Step> {
  List.filled_by(course.size(), index => course.step(index + 1) else panic("no such step"))
}

pub fn swung(rhythm: Rhythm) -> Rhythm { rhythm.swung() else panic("no swung version") }

pub fn any_meter(edit rng: Rng) -> Meter {
  unit = [2, 3, 4, 8, 16][rng.below(5)]
  match rng.below(3) {
    0 => Meter(rng.between(2, 12), unit)
    1 => Meter.grouped(List.filled_by(rng.between(2, 3), _ => Positive(rng.between(1, 4))), unit)
    else => {
      var accents = List.filled_by(rng.between(2, 8), _ => u8(rng.below(4)))
      accents[0] = 4
      Meter.accented(accents, unit)
    }
  }
}

// The shortest note is from two beats down to a twelfth of one.
pub fn any_style(meter: Meter, edit rng: Rng) -> Style {
  Style {
    subdivisions: List.filled_by(
      rng.below(4),
      _ => Subdivision([2, 2, 3, 3, 4, 5, 7][rng.below(7)]),
    ),
    shortest: Fraction(2, rng.between(1, 24) * meter.unit),
    ties: [0, 25, 60, 100][rng.below(4)],
    rests: [0, 25, 60, 100][rng.below(4)],
  }
}

pub fn trial_for(seed: Int) -> Trial {
  var rng = random.new(seed)
  meter = any_meter(edit rng)
  style = any_style(meter, edit rng)
  Trial { ladder: rhythms.grow(meter, edit rng, style), meter, style }
}

// Every choice among 2, 3, 4, 5 and 7, including none of them.
pub fn each_mix() -> List<Subdivision> {
  var mix = List<Subdivision>()
  for parts in [2, 3, 4, 5, 7] {
    if each(false, true) { mix.push(Subdivision(parts)) }
  }

  mix
}

// The shortest note goes down to a sixtieth of a beat, so that any two subdivisions can nest.
pub fn fine_trial(seed: Int, subdivisions: [Subdivision], ties: Percent) -> Trial {
  var rng = random.new(seed)
  meter = any_meter(edit rng)
  shortest = Fraction(1, [7, 16, 35, 60][seed % 4] * meter.unit)
  style = Style { subdivisions, shortest, ties }
  Trial { ladder: rhythms.grow(meter, edit rng, style), meter, style }
}
