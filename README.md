# rhythms
This is a Stet package for making rhythms that get busier or trickier by degrees, as a practice app or an adaptive soundtrack needs.

You give it a meter, the subdivisions that you allow and a random generator. It returns a *ladder* of related one-bar rhythms, each with exact timings and a difficulty score. Each *rung* of the ladder has one more note than the last, and any rung can be syncopated by as much as you choose. A *course* leads up to any of those rhythms, one change at a time, and any rhythm can be played with swing.

## Getting started
In your program's folder, run `stet add DIR local/rhythms`, where DIR is this folder. The first time, that spends some 40 seconds proving the package's indexes and sums. Then save this as src/main.stet, and run it with `stet run src/main.stet`.

```stet
import random
import local/rhythms { Fraction, Meter, Style }

fn main() {
  var rng = random.new(7)
  style = Style { subdivisions: [2], shortest: Fraction(1, 16) }
  ladder = rhythms.grow(Meter(4, 4), edit rng, style)

  for rhythm in ladder.rungs(at_most: 4) { Console.print("{rhythm.difficulty}: {rhythm}") }

  // Five notes, syncopated, for a player whose bar lasts 2000 ms.
  rhythm = ladder.rung(5, syncopation: 50) else return
  Console.print("{rhythm.difficulty}: {rhythm}")
  for note in rhythm.notes {
    on = rhythm.ticks.rescale(note.start, 2000)
    off = rhythm.ticks.rescale(note.start + note.length, 2000)
    Console.print("{on} to {off} ms")
  }
}
```
```text
2: 1
14: 1/4 1/8 1/8 1/8 1/8 1/4
34: 1/8 1/16 (1/16) 1/16 1/16 1/16 1/16 1/8 1/16 1/16 3/16 1/16
52: 1/16 1/16 1/16 1/16 1/16 1/16 1/16 1/16 1/16 1/16 1/16 1/16 1/16 1/16 1/16 1/16
24: 3/8 1/8 1/16 <1/8 <5/16
0 to 750 ms
750 to 1000 ms
1000 to 1125 ms
1125 to 1375 ms
1375 to 2000 ms
```
The first five lines of output are rhythms, each after its difficulty. Lengths print as parts of a whole note. A rest is in brackets, and `<` marks a note that comes early.

In this folder, demo/main.stet draws ladders in three meters. Build it with `stet build demo/main.stet -o tmp/demo`, and run `tmp/demo`, or `tmp/demo 7` for another seed.

## How a ladder grows
The package splits the bar into beats, and each beat into smaller and smaller parts, down to the minimum length that you allow. That makes a tree of durations. The beginning of each part is a *position*, where a note may begin.

Some positions are stronger than others, and the difference is counted in *levels*. In 4/4, the downbeat is the strongest. Beat 3 is one level weaker, beats 2 and 4 are two levels weaker, and the eighths between the beats are three.

The first rung has one note, on the downbeat. Each further rung adds a note, on strong positions first, until the densest rung has one on every position. The time at which a note begins is its *onset*. Syncopation *shifts* a note from its *own place* to a weaker position ahead of it, so that it comes *early*.

## Ladders and rhythms
A ladder makes all of its random choices as it's grown, so a rung is the same whenever you ask for it. Times are counted in *ticks*, which are small enough that every allowed subdivision comes out exact.

| Call | Returns |
|-|-|
| `rhythms.grow(meter, edit rng, style)` | A ladder. You can leave out the style. It fails in the cases under [Limits](#limits). |
| `ladder.size()` | The number of rungs. |
| `ladder.rung(notes, syncopation)` | The rhythm with that many notes, or none if there's no such rung. |
| `ladder.rungs(syncopation, at_most)` | Every rung from sparsest to densest, or that many at even steps. |
| `rhythm.notes` | Each note's `start`, its `length`, the `rest` after it and how `early` it comes, in ticks. |
| `rhythm.ticks` | The ticks `per_bar`, `per_beat` and `per_whole` note. `fraction(n)` gives an exact part of a whole note, and `rescale(tick, units_per_bar)` gives the nearest millisecond, sample or MIDI tick. |
| `rhythm.difficulty` | A score for how hard it is to play. |

`syncopation` is the percentage of notes that come early, out of those that have room to, and is 0 unless you give it. The first note never moves, and the densest rung has no room, so the trickiest rhythms are partway up the ladder. A denser rung can then score lower than a sparser one, and syncopated rungs seldom come in order of difficulty. Use a [course](#courses) if you need that order.

A rhythm's difficulty is the sum of these points:
- Each note earns 2, and each rest earns 1.
- A note earns n − 1 for each split into n parts between it and its beat. This is the note's *effort*.
- An early note earns 3 for each level by which its position is weaker than its own place.

To get lengths that don't drift, rescale both ends of a note and subtract. `rescale` doesn't keep the style's minimum length, so a note of one unit or less can round to nothing.

## Meters
A meter says how many beats a bar has, and how strong each one is. A *beat* is what the time signature counts, so 6/8 has six.

| Call | Meaning |
|-|-|
| `Meter(6, 8)` | The usual reading. Beats go in threes if they can, and otherwise in twos with any three at the end, so 7/8 is 2+2+3. More than three groups are grouped again in the same way. |
| `Meter.grouped([3, 2, 2], 8)` | Your own groups, each of which begins with a strong beat. Long groups, and many groups, get more accents by the rule below. |
| `Meter.accented([3, 1, 2, 1], 4)` | A strength from 0 to 255 for each beat. The first has to be the highest. |

`meter.depths` has a number for each beat, which is 0 for the downbeat and greater for weaker beats. `Meter.grouped` counts as a musician does:
- The groups' first beats rank among themselves as the beats of a time signature with that many beats do. Each is stronger than every beat that doesn't begin a group.
- Inside a group, the other beats rank as in a time signature with as many beats as the group.
- Between groups, count up from the weakest. Every group's weakest inner beats are equally weak, those one level up are equally strong, and so on.
- Depths run from 0 with no number skipped.

So `[4, 3]` has the depths `[0, 3, 2, 3, 1, 3, 3]`, and `[4, 4]` and `[2, 2, 2, 2]` are both `Meter(8, 8)`. Groups can't always tell which accents you meant, so use `Meter.accented` if you want others. For example, `Meter.accented([2, 0, 0, 0, 1, 0, 0], 8)` is 4+3 with no accent inside the four.

## Styles
A style says which rhythms you want. Give just the fields that you want to change, as in `Style { ties: 0 }`.

| Field | Default | Meaning |
|-|-|-|
| `subdivisions` | `[2]` | How a beat, or a part of one, may be split. `[2, 3]` mixes in triplets, and `[2, 2, 3]` makes them rarer. For strength and difficulty, a split in 4 counts as two twos, in 6 as two threes, and so on. |
| `shortest` | `Fraction(1, 16)` | The minimum for a note or a rest, as a part of a whole note. |
| `ties` | 25 | The percent chance that a split is tied over at first. Its position gets a note later than usual, and the note before is held across it, which makes dotted rhythms. At 0, stronger positions always get their notes first. |
| `rests` | 15 | The percent chance that a note stops early and leaves a rest, where there's room for one. |

Subdivisions don't apply above the beat, so 3/4 has three beats even if only halving is allowed.

A subdivision that the minimum leaves no room for is never used, and isn't an error. Sextuplets in 4/4 need a minimum of 1/24 or less, so with the default minimum, `[6]` stops at the four beats.

## Courses
A course leads up to a *goal*, which is a rung with any syncopation. Each step is harder than the one before, and makes one change to it. It adds the ladder's next note on that note's own place, or it brings one note early, to where the goal has it. Rests and difficulty follow the same rules as in a rung.

```stet
import random
import local/rhythms { Meter }

fn main() {
  var rng = random.new(7)
  ladder = rhythms.grow(Meter(4, 4), edit rng)
  course = ladder.course(5, syncopation: 50) else return

  for number in 1..=course.size() {
    step = course.step(number) else return
    var line = "Step {step.number}, difficulty {step.rhythm.difficulty}: {step.rhythm}"
    if step.change is some(change) { line.add(", note {change.note + 1} {change.kind.name}") }
    Console.print(line)
  }

  Console.print("Three lessons are steps {course.lessons(3).map(step => step.number)}")
  if course.hardest_up_to(13) is some(step) { Console.print("At 13, play {step.rhythm}") }
}
```
```text
Step 1, difficulty 2: 1
Step 2, difficulty 4: 1/2 1/2, note 2 added
Step 3, difficulty 6: 1/2 1/4 1/4, note 3 added
Step 4, difficulty 14: 1/2 3/16 <5/16, note 3 early
Step 5, difficulty 17: 3/8 1/8 3/16 <5/16, note 2 added
Step 6, difficulty 20: 3/8 1/8 1/8 1/16 <5/16, note 4 added
Step 7, difficulty 24: 3/8 1/8 1/16 <1/8 <5/16, note 4 early
Three lessons are steps [1, 4, 7]
At 13, play 1/2 1/4 1/4
```

| Call | Returns |
|-|-|
| `ladder.course(notes, syncopation, start)` | The course from `rung(start)` to `rung(notes, syncopation)`, or none unless 1 ≤ `start` ≤ `notes` ≤ `ladder.size()`. `syncopation` is 0 and `start` is 1 unless you give them. It draws no random numbers. |
| `course.size()` | The number of steps. |
| `course.step(number)` | The step with that number, counting from 1, or none if there's no such step. |
| `course.lessons(count)` | That many steps in order, or every step if there aren't so many. The last is the goal. |
| `course.hardest_up_to(difficulty)` | The hardest step at or below that difficulty, or none if every step is harder. |
| `step.number`, `step.rhythm` | Its number and its rhythm. |
| `step.change` | None for the first step. Otherwise its `kind` is `:added` or `:early`, and its `note` is an index into `step.rhythm.notes`, so it counts from 0. |

Shifts are spread along the way. If the goal has n notes and S of them are early, S × k / n shifts are due after a step with k notes, rounded down. A note is *waiting* if it's in the step, and is early in the goal but not yet in the step. If fewer shifts have been made than are due, and a note is waiting, the next step is a shift. Otherwise it adds a note. The waiting note that its shift weakens by the fewest levels goes first, or the leftmost on a tie.

One lesson is the goal. For more, there are that many aims, evenly spaced from the first step's difficulty to the last's. Each aim in turn gets the nearest step, or the easier on a tie, out of those that come after the lesson before and leave enough steps for the rest.

A course keeps its own copy of the ladder, and only builds the steps that you ask for, each in about the time of the goal's rung. Growing a ladder of 65,536 rungs and getting eight lessons from a course of 45,843 steps takes about 20 ms. Getting every step costs the square of the goal's notes, as `rungs()` does.

## Swing
`rhythm.swung()` moves the middle of each beat to two thirds of the way through it. Times in the first half stretch evenly, and those in the second shrink, so an early note is still early. The beats are the meter's own, which in 6/8 are eighths, and 3 needn't be among the subdivisions.

```stet
import random
import local/rhythms { Meter }

fn main() {
  var rng = random.new(7)
  straight = rhythms.grow(Meter(4, 4), edit rng).rung(6) else return
  swung = straight.swung() else return
  Console.print("{straight} becomes {swung}")
  Console.print("{swung.notes.map(note => swung.ticks.rescale(note.start, 2400))} ms")
}
```
```text
1/4 1/8 1/8 1/8 1/8 1/4 becomes 1/4 1/6 1/12 1/6 1/12 1/4
[0, 600, 1000, 1200, 1600, 1800] ms
```

A beat stays as it is in two cases:
- It has a tuplet. That means that a note begins, a rest begins or an early note has its own place at a point that halving the beat again and again never reaches.
- Swing would make a note or a rest shorter than the style's minimum.

**The default minimum gives patchy swing in 4/4 and 6/8,** since no sixteenth may shrink. To swing sixteenths in either, set `shortest` to `Fraction(1, 24)`. For eighths alone in 4/4, use `Fraction(1, 12)`.

The result is a rhythm with the same difficulty. It always has three times as many ticks in a bar, a beat and a whole note, so convert its times with its own `ticks`. `swung` returns none if those wouldn't fit in 64 bits.

## Limits
`grow` fails if the minimum is zero or longer than the bar, or if exact timings wouldn't fit in 64 bits. `Meter.grouped` and `Meter.accented` fail if there are no beats, and `Meter.accented` also fails unless the first beat is stronger than all the others. Each failure prints as its reason.

There's no limit on the size of a meter or a ladder, and one that needs more memory than you have stops the program. The time and memory that `grow` takes go by how many of the shortest notes fit in the bar. A million take about 0.3 s and 250 MB. If strangers choose the meter and style, limit that number, the number of beats and the length of `subdivisions`. `rungs()` builds every rung, which costs the square of that number, so give it `at_most` for a very fine ladder. Beyond a billion rungs, a call panics if a difficulty doesn't fit in 64 bits.

Arguments are checked at run time, and one that's out of range panics. Examples are a percentage over 100, a subdivision below 2, fewer than one lesson, a negative fraction, and a tick outside the bar for `rescale`. `swung` also panics if you've edited a rhythm to have a negative number or a time outside its bar. `rhythm.is_within_bar()` tests for that.

## Rare cases
Some beats are never tied across on the second rung, even with `ties` at 100, such as the start of the three in 4+3. A tie needs a note that's one level weaker to come first, and a note that leads up to the tied beat has to wait for it. In 4+3, the only such note is the middle of the four, which does lead up to it.

A shift counts by its own ladder's positions, so with mixed subdivisions it may sound like a straight rhythm of another ladder. In 2/4 with `[2, 3]` and a minimum of 1/24, one ladder has `3/8 <1/8`, which scores 10 and doesn't swing. Another has `3/8 1/8`, which scores 5 and does.

## What's proved
These hold whatever the meter, style and random numbers, for rhythms that you haven't edited.

The rules go by the package's own strength for each position, and its own difficulty score. Two things about those are only tested: that positions between beats rank rightly when they come from different splits, and that the score has the points given above.

**Every rhythm**, whether it's a rung or a step of a course, before any swing
- Its notes and rests follow one another with no gap or overlap, and add up to exactly one bar.
- No note or rest is shorter than the minimum.
- Each split of a beat, or of a part of one, makes an allowed number of exactly equal parts. Notes start and stop only where those of the densest rung do.

**Converting times**, with or without swing
- `fraction` is exact.
- `rescale` gives the nearest unit, keeps times in order and keeps both barlines exact.

**The ladder**
- `grow` fails exactly when the minimum is zero or longer than the bar, or when timing every allowed split exactly needs more ticks in a bar or a whole note than 64 bits hold.
- It accepts any subdivisions if the minimum is from a 32nd of a beat up to the bar, and neither number of the time signature is over 50,000.
- In the densest rung, no allowed subdivision fits in any beat or part of one. A group of beats stays whole only if cutting it at every one of its strongest beats would leave a part that's too short, even if fewer cuts would fit.
- Rung n has n notes. Before syncopation, it keeps every onset of the rungs below it, and has a higher difficulty.
- `rungs` starts at one note and climbs by even steps, rounded down, with no repeats. Unless `at_most` is 1, it ends at the densest rung.
- Without ties or syncopation, no position has a note while a stronger one has none.

**Syncopation** of a rung
- It only moves notes earlier, within the bar, and loses none. A shifted note never lands on or passes another, or the place where another was.
- A note has room if the position just before it is free and weaker. Of those notes, the share that you ask for is shifted, rounded up. At 0 none is.
- More syncopation keeps every shift that less made, and raises the difficulty unless the rhythm stays the same.
- Every shifted note is syncopated, and no other is. *Syncopated* means that a stronger position goes by before the next note.
- At 0, no note is held across a beat that the meter makes stronger than the note's own, even a beat that the minimum leaves without a note. A note that starts between beats isn't held across any beat.

**Courses**
- There's a course exactly when 1 ≤ `start` ≤ `notes` ≤ `ladder.size()`. It begins on the unsyncopated rung `start`, has one more step for each note to add and each early note of the goal, and ends exactly on the goal.
- Each step is harder than the one before. It keeps every note, and a note that's early stays where it is.
- Each step makes just the one change that it reports, apart from lengths and rests. Those, and its difficulty, are worked out as a rung's are.
- A step has the notes of the rung of its size, each on its own place or where the goal has it. No shifted note lands on or passes another, and just the shifted notes are syncopated.
- Notes and shifts come in the order that's given under [Courses](#courses).
- Lessons are as many steps as you ask for, or all of them, in order and with no repeats. They end on the goal, and each is the step that the rule for lessons gives its aim.
- `hardest_up_to` gives the hardest step at or below the difficulty, and none only if there's no such step.

**Swing**
- A swung rhythm has the same difficulty, and three times as many ticks in a bar, a beat and a whole note. `swung` returns none exactly when those wouldn't fit in 64 bits.
- It keeps every note and every rest, in the same order. The same notes are early as before, and none lands on or passes another.
- Whatever is on a beat stays there, and nothing moves earlier or into another beat.
- It fills exactly one bar, and no note or rest is shorter than the minimum, however often it's swung.
- A beat stays as it was if it has a tuplet, or if swinging that beat alone would make a note or a rest too short. Every other beat swings as a whole, by the rule under [Swing](#swing).

**Strong and weak**
- A position on a beat is as strong as the meter says, and one between beats is weaker than every beat.
- The downbeat is the strongest beat, and a higher accent in `Meter.accented` makes a stronger one.
- `Meter.grouped` follows all four parts of the rule under [Meters](#meters), so every beat that begins a group is stronger than every beat that doesn't. That rule builds on the strong beats of a time signature, which are only tested.
- One split has a level for each prime factor, smallest first, so a split in 6 is a halving and then thirds. Each level is one weaker than the last, and a level of n parts adds n − 1 to the effort.

**Panics and endless loops**
- Every call ends, and no index or sum in the package's own code goes out of range.
- `grow` never panics, and neither does `swung` on a rung, a step or a swung version of one. Nor do `rung`, `rungs`, `course` and a course's own calls, on a ladder of up to a billion rungs.
- `swung` panics exactly when `rhythm.is_within_bar()` is false. That and the difficulty are the two calls of `panic` that `stet add` reports.
- Nothing is proved about time, memory or stack.

## What's only tested
These are tried on hundreds of ladders:
- Judged by its timings alone, a beat has no syncopation unless you ask for it, with any two subdivisions from 2 to 12.
- In the finished tree, a position between beats is one level weaker for each split above it.
- The finished tree nests as its splits do, with every mix of 2, 3, 4, 5 and 7, and down to a thousandth of a beat.
- A course's rests, difficulties and changes match those of a slow model.
- Swing matches a slow model, and the minimum holds back no beat that could have swung together with a later one.
- Subdivisions, ties and rests come at the rates that you ask for, over 4,000 seeds.

These are tried on examples:
- A time signature has its usual strong beats.
- A tie holds a note across a stronger position, a rest begins on the strongest position that its note covers, and a shifted note goes one or two levels down the tree if no other note is in the way.
- Changing `rests` moves no onset.
- A difficulty is made up of the points that are given above.
- The same random numbers give the same ladder.
- `rescale` takes a time that's halfway between two units to the even one.
- Fractions are in lowest terms, rhythms print as shown, and a failure prints as its reason.
- Eight lessons from a course of 45,843 steps take under 10 seconds.
- Each of the three examples above is released as a new program with no warning, and prints what's shown.
- A program that uses any one of the package's calls, or all of them, is released with no warning.

## Changing the package
Begin with rhythms.stet, which has a ladder's public calls. The claims are in proved.stet and beside the code. Most of the terms that they use are in the files whose names end in _terms.stet, and their lemmas are in proofs/. NOTES.md has the rules that a change must keep.

The tests in tests/ make the calls that a user does, and share tests/helpers.tests. Ladders, courses and swing each have a file of examples there, such as swing.tests, and one that tries random meters and styles, such as swing_rules.tests. A .tests file beside a module checks that module from the inside.

Run `stet prove --thorough` and `stet test --thorough --scripts` after any change. If you changed a claim or a proof, run slow/every_call.sh too, which takes about five minutes to release a program for each call. An importer proves claims again by stricter rules, and can fail where the package itself passes.
