// Draws a few ladders. Give it a whole number to use as the seed.

import random
import rhythms { Fraction, Meter, Rhythm, Style }

// x is a note and > is one that comes early. It's held through each -, and a dot is silence.
fn draw(rhythm: Rhythm, columns: rhythms.Positive) -> Text {
  var line = ""
  for note in rhythm.notes {
    stop = note.start + note.length
    line.add(if note.early > 0 { ">" } else { "x" })
    line = line.pad_end(rhythm.ticks.rescale(stop, columns), '-')
    line = line.pad_end(rhythm.ticks.rescale(stop + note.rest, columns), '.')
  }

  "|{line}| {"{rhythm.difficulty}".pad_start(3)}"
}

fn show(title: Str, meter: Meter, style: Style, columns: rhythms.Positive, seed: Int) {
  var rng = random.new(seed)
  ladder = rhythms.grow(meter, edit rng, style)
  straight = ladder.rungs(at_most: 8)
  syncopated = ladder.rungs(syncopation: 50, at_most: 8)

  Console.print("{title}: straight, and then 50% syncopated, each with its difficulty")
  for index, rhythm in straight {
    Console.print("{draw(rhythm, columns)}   {draw(syncopated[index], columns)}")
  }

  Console.print("")
}

fn seed_from_arguments() -> Int? {
  match Env.args() {
    [] => 1
    [seed] => seed.to_int()
    else => none
  }
}

fn main() -> u8 {
  seed = seed_from_arguments() else {
    Log.line("usage: demo [SEED]")
    return 2
  }

  show("4/4", Meter(4, 4), Style {}, 32, seed)
  show("7/8 as 3+2+2", Meter.grouped([3, 2, 2], 8), Style { rests: 40 }, 28, seed)

  triplets = Style { subdivisions: [2, 3], shortest: Fraction(1, 16), ties: 50 }
  show("3/4 with triplets", Meter(3, 4), triplets, 36, seed)
  0
}
