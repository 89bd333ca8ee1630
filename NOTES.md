# Notes

## Open questions about the spec
- **What does "splitting strong positions first" order?** We take it to order the cuts: each new note goes on the strongest position that's still free, and equally strong ones are taken in random order. It could also mean that, of two equal notes, the one on the stronger beat is split first.
- **May the first note be anticipated?** It would start in the bar before, so we say no. Every rhythm begins with a note on the downbeat.
- **Do the subdivisions apply above the beat?** We say no. The meter alone divides the bar into beats, so 3/4 has three beats even if only halving is allowed.
- **How is difficulty scored?** The spec gives no formula. Ours is a rule of thumb, which hasn't been tried on players.

## Rules that must always hold
1. The notes and rests of a rhythm fill exactly one bar, with no gap and no overlap.
2. No note or rest is shorter than the minimum that I asked for.
3. Before syncopation, a denser rhythm keeps every onset of the sparser ones.
4. A shifted note never lands on another or passes it, and no note is lost by shifting.
5. I get no syncopation unless I ask for it, and asking for more never gives me less.
6. I only get the subdivisions that I allowed, with exact timings.
7. The same meter, style and random numbers give me the same ladder.
