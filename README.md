# rhythms
A Stet package for rhythms that get busier or trickier by degrees. Give it a meter, the subdivisions that you allow and a random generator. It grows a tree of durations, strong positions first, and returns a *ladder* of related one-bar rhythms. Each rung has one more note than the last, and any rung can be syncopated by as much as you choose.

Add it with `stet add DIR local/rhythms`, where DIR is this folder.

```stet
import random
import local/rhythms { Fraction, Meter, Style }

fn main() {
  var rng = random.new(7)
  style = Style { subdivisions: [2], shortest: Fraction(1, 16) }
  ladder = rhythms.grow(Meter(4, 4), edit rng, style)

  for rhythm in ladder.rungs(at_most: 4) { Console.print("{rhythm.difficulty}: {rhythm}") }

  // Five notes, syncopated, for a player whose bar lasts 2000 ms.
  rhythm = ladder.rung(5, syncopation: 50) else return
  Console.print("{rhythm.difficulty}: {rhythm}")
  for note in rhythm.notes {
    on = rhythm.ticks.rescale(note.start, 2000)
    off = rhythm.ticks.rescale(note.start + note.length, 2000)
    Console.print("{on} to {off} ms")
  }
}
```
```text
2: 1
14: 1/4 1/8 1/8 1/8 1/8 1/4
34: 1/8 1/16 (1/16) 1/16 1/16 1/16 1/16 1/8 1/16 1/16 3/16 1/16
52: 1/16 1/16 1/16 1/16 1/16 1/16 1/16 1/16 1/16 1/16 1/16 1/16 1/16 1/16 1/16 1/16
24: 3/8 1/8 1/16 <1/8 <5/16
0 to 750 ms
750 to 1000 ms
1000 to 1125 ms
1125 to 1375 ms
1375 to 2000 ms
```
Lengths print as parts of a whole note. A rest is in brackets, and `<` marks a note that comes early.

demo/main.stet draws ladders in three meters. Build it with `stet build demo/main.stet -o tmp/demo`, and run `tmp/demo`, or `tmp/demo 7` for another seed.

## Meters
| Call | Meaning |
|-|-|
| `Meter(6, 8)` | The usual reading. Beats go in threes if they can, and otherwise in twos with any three at the end, so 7/8 is 2+2+3. |
| `Meter.grouped([3, 2, 2], 8)` | Your own groups, each of which begins with a strong beat. |
| `Meter.accented([3, 1, 2, 1], 4)` | A strength from 0 to 255 for each beat. The first has to be the highest. |

## Styles
| Field | Default | Meaning |
|-|-|-|
| `subdivisions` | `[2]` | How a beat, or a part of one, may be split. `[2, 3]` mixes in triplets, and `[2, 2, 3]` makes them rarer. |
| `shortest` | `Fraction(1, 16)` | The minimum for a note or a rest, as a part of a whole note. |
| `ties` | 25 | The percent chance that a split is tied over at first, which makes dotted rhythms. At 0, stronger positions always get their notes first. |
| `rests` | 15 | The percent chance that a note stops early and leaves a rest, where there's room for one. |

`grow` fails if the minimum is zero or longer than the bar, or if exact timings wouldn't fit in 64 bits. Its time and memory go by how many of the shortest notes fit in the bar, so limit that if strangers choose it. A million take about 0.3 s and 250 MB. `rungs()` builds every rung, which costs the square of that number, so give it `at_most` for a very fine ladder.

## Ladders and rhythms
| Call | Returns |
|-|-|
| `ladder.size()` | The number of rungs. |
| `ladder.rung(notes, syncopation)` | The rhythm with that many notes, or none if there's no such rung. |
| `ladder.rungs(syncopation, at_most)` | Every rung from sparsest to densest, or that many at even steps. |
| `rhythm.notes` | Each note's `start`, its `length`, the `rest` after it and how `early` it comes, in ticks. |
| `rhythm.ticks` | The ticks `per_bar`, `per_beat` and `per_whole` note. `fraction(n)` gives an exact part of a whole note, and `rescale(tick, units_per_bar)` gives the nearest millisecond, sample or MIDI tick. |
| `rhythm.difficulty` | 2 for each note, 1 for each rest, n − 1 for each split into n between a note and its beat, and 3 for each level that a shift weakens a note. |

`syncopation` is the percentage of notes that come early, out of those that have room to, and is 0 unless you give it. The first note never moves, and the densest rung has no room, so the trickiest rhythms are partway up the ladder.

## What's proved
For every rhythm that's returned, whatever the meter, style and random numbers (proved.stet, and the claims in rhythms.stet):
- Its notes and rests follow one another with no gap or overlap, and add up to exactly one bar.
- No note or rest is shorter than the minimum.
- Rung n has n notes. Before syncopation, it keeps every onset of the rungs below it.
- Syncopation only moves notes earlier, within the bar, and loses none. A shifted note never lands on or passes another, or the place where another was.

## What's only tested
These are tried on examples, and most of them on hundreds of random meters and styles:
- Which beats a meter makes strong, and that without ties the strong positions come first.
- Only the allowed subdivisions are used, their parts are exactly equal, and the last rung can't be split further.
- A note is syncopated only if it was shifted, and more syncopation keeps the shifts that less of it made.
- The difficulty rises with each rung before syncopation, and with each shift on one rung.
- The same random numbers give the same ladder.
- Converting ticks, printing, and when `grow` fails.

That no call panics isn't proved: indexes and sums are checked at run time, and so are the ranges of your arguments, such as a percentage. One that's out of range panics.
