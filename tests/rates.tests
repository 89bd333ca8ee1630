// Counts how often each random choice is made, over many seeds.

import rhythms { Fraction, Ladder, Meter, Percent, Style, Subdivision }
import ./helpers { ladder_of, rung }

const seeds = 4000

fn ladders(meter: Meter, style: Style) -> List<Ladder> {
  List.filled_by(seeds, seed => ladder_of(meter, style, seed))
}

// Whether the hits are within four standard deviations of this chance. So they have to be exact for
// something that never happens, or always does.
fn is_about(hits: Int, chance: Int, out_of: Int) -> Bool {
  (hits * out_of - seeds * chance).pow(2) <= 16 * seeds * chance * (out_of - chance)
}

test "a subdivision is as likely as its share of those in the list that fit" {
  lists: List<List<Subdivision>> = [[2, 3], [2, 2, 3], [3, 2, 3], [2, 3, 2, 2], [5, 2, 5, 3, 2]]
  subdivisions = lists[each(0..lists.size)]
  grown = ladders(Meter(2, 4), Style { subdivisions, shortest: Fraction(1, 12) })
  twos = subdivisions.count(parts => parts == 2)
  threes = subdivisions.count(parts => parts == 3)

  // Each of the two beats is split once, by a choice of its own.
  for (size, chance) in [(4, twos * twos), (5, 2 * twos * threes), (6, threes * threes)] {
    expect is_about(grown.count(ladder => ladder.size() == size), chance, (twos + threes).pow(2))
  }
}

test "notes leave rests at the rate that's asked for, whatever their neighbors do" {
  rests: Percent = each(0, 1, 15, 50, 80, 99, 100)
  bars = ladders(Meter(4, 4), Style { rests, ties: 0 }).map(ladder => rung(ladder, 8).notes)
  for note in 0..8 {
    expect is_about(bars.count(bar => bar[note].rest > 0), rests, 100)
  }

  both = bars.count(bar => bar[0].rest > 0 and bar[1].rest > 0)
  expect is_about(both, rests * rests, 100 * 100)
}

test "a beat, or the middle of one, is tied over at the rate that's asked for" {
  ties: Percent = each(0, 1, 25, 50, 80, 99, 100)
  style = Style { ties, rests: 0, shortest: Fraction(1, 8) }
  grown = ladders(each(Meter(2, 4), Meter(1, 2)), style)
  expect is_about(grown.count(ladder => rung(ladder, 2).notes[0].length == 3), ties, 100)
}

// Whether the tick after this one gets its note on an earlier rung than this one does.
fn is_tied(ladder: Ladder, tick: Int) -> Bool {
  ladder.rungs().any(rhythm => {
    onsets = rhythm.notes.map(note => note.start)
    onsets.has(tick + 1) and not onsets.has(tick)
  })
}

test "each beat is tied over by a choice of its own" {
  grown = ladders(Meter(3, 4), Style { ties: 40, shortest: Fraction(1, 8) })
  expect is_about(grown.count(ladder => is_tied(ladder, 4)), 40, 100)

  // The note that would end a tie on beat 2 leads up to beat 3, so it only comes first if that's
  // untied.
  expect is_about(
    grown.count(ladder => is_tied(ladder, 2) and not is_tied(ladder, 4)),
    40 * 60,
    100 * 100,
  )
}
