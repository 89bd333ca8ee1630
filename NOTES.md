# Notes

## Open questions about the spec
None.

## Rules that must always hold
1. The notes and rests of a rhythm fill exactly one bar, with no gap and no overlap.
2. No note or rest is shorter than the minimum that I asked for, even with swing.
3. Before syncopation, a denser rhythm keeps every onset of the sparser ones.
4. A shifted note never lands on another or passes it, and no note is lost by shifting.
5. I get no syncopation unless I ask for it, and asking for more never gives me less.
6. I only get the subdivisions that I allowed, apart from the thirds that swing makes, and always with exact timings.
7. The same meter, style and random numbers give me the same ladder.
8. A meter and a style are refused only if the minimum is zero or longer than the bar, or if exact timings wouldn't fit in 64 bits. Otherwise the ladder runs from one note up to a bar that can't be split further.
9. Before syncopation, a denser rung scores higher. On one rung, more syncopation scores higher, unless it changes nothing.
10. Without ties or syncopation, no position has a note while a stronger one has none.
11. With syncopation 0, no note in a grouped meter is held across a beat that README.md's rule for groups makes stronger than the note's own.
12. Every beat that I gave as the start of a group is stronger than every beat that I didn't.
13. A saved seed keeps its ladder from one version to the next. There are two exceptions. One is a seed from before `Meter.grouped` added accents, if I gave it four or more groups, or a group of four or more. The other is a seed from before subdivisions that aren't prime were given their levels, if my style has one, such as 4 or 6.
14. Each step of a course is harder than the one before, and undoes nothing. It keeps every note, and a note that's early stays where it is.
15. Every step of a course keeps rules 1, 2 and 4, as any rhythm does.
16. A course ends exactly on its goal, and so do its lessons.
17. Swing keeps every note and every rest, in the same order. An early note is still early, and the difficulty is the same.
18. With swing, whatever is on a beat stays there, and nothing moves earlier or into another beat.
19. A beat is either swung as a whole or left exactly as it was. It's only left if it has a tuplet, or if swinging it would break rule 2.
20. A swung rhythm has three times as many ticks in a bar, a beat and a whole note. There's none only if those wouldn't fit in 64 bits.
21. A program that imports the package can be released, whether it uses one of the package's calls or all of them.
22. README.md's examples work as shown in a new program, with no warning, from adding the package to running the release.

## Other rules that a user would notice
- "Strong positions first" orders the cuts. Ties aside, each new note goes on the strongest position that's still free, and equally strong ones are taken in random order.
- Subdivisions don't apply above the beat, so 3/4 has three beats even if only halving is allowed.
- There's no size limit on a meter or a ladder.
- If any part of a group of beats would be shorter than the minimum, the group isn't split at all. With a minimum of 1/2, a bar of 3/4 has one rung.
- A ladder picks one subdivision for each beat or part of one, and keeps it on every rung.
- A tied position gets its note after the untied positions that are one level weaker. A weak note that leads up to it waits too, so ties never make syncopation.
- A note that leaves a rest stops on the strongest position that it covers, or the last of several. Changing `rests` moves no onset.
- A shifted note moves to a weaker position, one or two levels down the tree, or less far if another note is in the way. In a course it moves to where the goal has it, even if the note that's in its way there hasn't been added yet.
- The number of shifted notes is rounded up, so any syncopation above 0 shifts a note if one has room.
- With syncopation, a denser rung can score lower than a sparser one, since it has less room for shifts.
- Two courses on one ladder needn't share their early steps, since the goal decides which notes come early, and when.
- Every ladder of one meter and style has the same ticks, but with mixed subdivisions their numbers of rungs can differ.
- `ties` is the chance for a split whose part doesn't itself begin with a tie. One whose part does is never tied, so 100 doesn't tie everything.
- `rescale` rounds a time that's halfway between two units to the even one.
- A note that a caller has given a negative length prints with a minus sign.
- Ticks remember the exact minimum, since it decides which beats can swing. So ticks or rhythms from styles with different minimums are never equal, even if they print the same.
- Swinging a second time usually moves nothing, since a swung beat has thirds in it. But a beat whose times all landed where halving reaches, as 3/8 of a beat lands on 1/2, can swing again.
