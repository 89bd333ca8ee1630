# Notes

## Open questions about the spec
- **What does "splitting strong positions first" order?** We take it to order the cuts: each new note goes on the strongest position that's still free, and equally strong ones are taken in random order. It could also mean that, of two equal notes, the one on the stronger beat is split first.
- **May the first note be anticipated?** It would start in the bar before, so we say no. Every rhythm begins with a note on the downbeat.
- **Do the subdivisions apply above the beat?** We say no. The meter alone divides the bar into beats, so 3/4 has three beats even if only halving is allowed.
- **Is a sextuplet two threes or three twos?** We say two threes, as in 6/8. A split's strong and weak cuts go by its prime factors, smallest first, so the cuts of a split in 5 or 7 are all equally strong.
- **How is difficulty scored?** The spec gives no formula. Ours is a rule of thumb, which hasn't been tried on players.
- **Should a syncopated ladder get harder on every rung?** Ours only gets denser. In the default 4/4 at 50%, the score falls somewhere in 99 ladders out of 100, and the densest rung is never syncopated. The alternative is to return only the rungs that are harder than the last, which would leave out some note counts.
- **Should one short group stop the whole bar from being split?** It does, so 2+2+2+1 eighths with a minimum of 1/4 have only the rung `7/8`. The alternative is to join the short group to a neighbor, and go on to `1/4 1/4 3/8`.
- **Should `Meter.grouped` add accents that the user didn't give?** We say no. So 4+3 eighths can begin `1/8 1/4 1/8`, and 2+2+2+2 can give `1/4 1/2 1/4`, with no syncopation asked for, though many would hear some. The alternative is to group four or more again, as a time signature does.
- **Should there be a size limit?** There's none, so a tiny minimum or a huge number of beats runs out of memory, which stops the importing program. The alternative is a limit that callers can raise, with a new failure for `grow` and for `Meter(…)`, which can't fail today.

## Rules that must always hold
1. The notes and rests of a rhythm fill exactly one bar, with no gap and no overlap.
2. No note or rest is shorter than the minimum that I asked for.
3. Before syncopation, a denser rhythm keeps every onset of the sparser ones.
4. A shifted note never lands on another or passes it, and no note is lost by shifting.
5. I get no syncopation unless I ask for it, and asking for more never gives me less.
6. I only get the subdivisions that I allowed, with exact timings.
7. The same meter, style and random numbers give me the same ladder.
8. A meter and a style are refused only if the minimum is zero or longer than the bar, or if exact timings wouldn't fit in 64 bits. Otherwise the ladder runs from one note up to a bar that can't be split further.
9. Before syncopation, a denser rung scores higher. On one rung, more syncopation scores higher, unless it changes nothing.
10. Without ties or syncopation, no position has a note while a stronger one has none.

## Other rules that a user would notice
- If any part of a group of beats would be shorter than the minimum, the group isn't split at all. With a minimum of 1/2, a bar of 3/4 has one rung.
- A ladder picks one subdivision for each beat or part of one, and keeps it on every rung.
- A tied position gets its note after the untied positions that are one level weaker. A weak note that leads up to it waits too, so ties never make syncopation.
- A note that leaves a rest stops on the strongest position that it covers, or the last of several. Changing `rests` moves no onset.
- A shifted note moves to a weaker position, one or two levels down the tree, or less far if another note is in the way.
- The number of shifted notes is rounded up, so any syncopation above 0 shifts a note if one has room.
- With syncopation, a denser rung can score lower than a sparser one, since it has less room for shifts.
- Every ladder of one meter and style has the same ticks, but with mixed subdivisions their numbers of rungs can differ.
- `ties` is the chance for a split whose part doesn't itself begin with a tie. One whose part does is never tied, so 100 doesn't tie everything.
- `rescale` rounds a time that's halfway between two units to the even one.
- A note that a caller has given a negative length prints with a minus sign.
