# Notes

## Open questions about the spec
None.

## Rules that must always hold
1. The notes and rests of every rung and every step of a course fill exactly one bar, with no gap and no overlap. None is shorter than the minimum that I asked for. Both hold with swing too.
2. In a rung or a step, a shifted note never lands on another or passes it, and no note is lost by shifting.
3. Before syncopation, a denser rung keeps every onset of the sparser ones, and scores higher.
4. Without ties or syncopation, no position has a note while a stronger one has none.
5. I get no syncopation unless I ask for it, so at 0 no note is held across a beat that's stronger than its own. In a grouped meter, that goes by README.md's rule for groups.
6. On one rung, asking for more syncopation never gives me less, and it scores higher unless it changes nothing.
7. I only get the subdivisions that I allowed, apart from the thirds that swing makes, and always with exact timings.
8. A meter and a style are refused only if the minimum is zero or longer than the bar, or if exact timings wouldn't fit in 64 bits. Otherwise the ladder runs from one note up to a bar that can't be split further.
9. Every beat that I gave as the start of a group is stronger than every beat that I didn't.
10. The same meter, style and random numbers give me the same ladder, and a saved seed keeps its ladder from one version to the next. There are two exceptions. One is a seed from before `Meter.grouped` added accents, if I gave it four or more groups, or a group of four or more. The other is a seed from before subdivisions that aren't prime were given their levels, if my style has one, such as 4 or 6.
11. Each step of a course is harder than the one before, and undoes nothing. It keeps every note, and a note that's early stays where it is.
12. A course ends exactly on its goal, and so do its lessons.
13. Swing keeps every note and every rest, in the same order and in the same beat. Whatever is on a beat stays there, and nothing moves earlier. An early note is still early, and the difficulty is the same.
14. A beat is either swung as a whole or left exactly as it was. It's only left if it has a tuplet, or if swinging it would make a note or a rest shorter than the minimum.
15. A swung rhythm has three times as many ticks in a bar, a beat and a whole note. There's none only if those wouldn't fit in 64 bits.
16. A program that imports the package can be released with no warning, whether it uses one of the package's calls or all of them. README.md's examples work as shown in a new program, from adding the package to running the release.

## Other rules that a user would notice
- Equally strong positions get their notes in random order.
- If any part of a group of beats would be shorter than the minimum, the group isn't split at all. With a minimum of 1/2, a bar of 3/4 has one rung.
- A ladder picks one subdivision for each beat or part of one, and keeps it on every rung.
- Every ladder of one meter and style has the same ticks, but with mixed subdivisions their numbers of rungs can differ.
- A tied position gets its note after the untied positions that are one level weaker, apart from any that leads up to it.
- `ties` is the chance for a split whose part doesn't itself begin with a tie. One whose part does is never tied, so 100 doesn't tie everything.
- If a rest could begin on several equally strong positions, it begins on the last of them.
- A shifted note moves less far if another note is in the way. In a course, that's so even if the note that's in its way in the goal hasn't been added yet.
- Two courses on one ladder needn't share their early steps, since the goal decides which notes come early, and when.
- A note that a caller has given a negative length prints with a minus sign.
- Ticks remember the exact minimum, since it decides which beats can swing. So ticks or rhythms from styles with different minimums are never equal, even if they print the same.
- Swinging a second time usually moves nothing, since a swung beat has thirds in it. But a beat whose times all landed where halving reaches, as 3/8 of a beat lands on 1/2, can swing again.
