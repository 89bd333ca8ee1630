// The order in which a course adds its goal's notes, and brings them early.

pub type ChangeKind = added | early

// `note` is an index into a rhythm's notes, so it counts from 0 at the left.
pub data Change { kind: ChangeKind, note: Size }

// Returns the changes that lead from an empty bar to the goal, whose notes they refer to. The notes
// are added in the order of `arrivals`, and none is shifted until there are `start` of them.
// `weakening` has the levels by which the goal weakens each note, which is 0 unless it's early.
pub fn plan(arrivals: [Size], weakening: [Size], start: Int) -> List<Change> {
  shift_count = weakening.count(levels => levels > 0)
  var changes = List<Change>(), waiting = Heap<Waiting>(), shifts_made = 0
  for turn, note in arrivals {
    changes.push(Change { kind: :added, note })
    if weakening[note] > 0 {
      waiting.push(Waiting { levels: weakening[note], note }, goes_first)
    }

    if turn + 1 < start { continue }

    due = shift_count.mul_div(turn + 1, arrivals.size, :floor) else never
    while shifts_made < due {
      mildest = waiting.pop(goes_first) else break
      changes.push(Change { kind: :early, note: mildest.note })
      shifts_made += 1
    }
  }

  changes
}

// A note that has been added, and is still to be shifted.
type Waiting { levels: Size, note: Size }

fn goes_first(a: Waiting, b: Waiting) -> Bool { (a.levels, a.note) < (b.levels, b.note) }
