// The order in which a course adds its goal's notes, and brings them early.

part proofs/schedule

import ./order { has_every_position, is_order_of }

pub type ChangeKind = added | early

// `goal_note` is an index into the goal's notes, whether or not those to its left have been added.
pub data PlannedChange { kind: ChangeKind, goal_note: Size }

// Returns the changes that lead from an empty bar to the goal. Its notes are added in the order of
// `arrivals`, and none is shifted until there are `first_rung` of them.
// `weakening` has the levels by which the goal weakens each note, which is 0 unless it's early.
pub fn plan(arrivals: [Size], weakening: [Size], first_rung: Int) -> List<PlannedChange> {
  proved require is_order_of(arrivals, weakening.size) and 1 <= first_rung <= arrivals.size
  claim is_plan(result, arrivals, weakening, first_rung)

  shift_count = weakening.count(levels => levels > 0)
  var changes = List<PlannedChange>(), waiting = Heap<Waiting>(), shifts_made = 0
  for turn, note in arrivals {
    invariant follows_rule(changes, arrivals, weakening, first_rung)
    invariant made(changes, :added) == turn and made(changes, :early) == shifts_made
    invariant changes.size == turn + shifts_made
    invariant shifts_made + waiting.size == arrivals[..turn].count(other => weakening[other] > 0)
    invariant every change in changes { arrivals[..turn].has(change.goal_note) }
    invariant every other in arrivals[..turn] { is_made(changes, :added, other) }
    invariant is_heap(waiting.items(), goes_first)
      and are_waiting(waiting.items(), changes, weakening)
    invariant turn < first_rung
      or waiting.size == 0
      or shifts_made >= shift_count * turn / arrivals.size

    changes.push(PlannedChange { kind: :added, goal_note: note })
    if weakening[note] > 0 {
      waiting.push(Waiting { levels: weakening[note], note }, goes_first)
    }

    if turn + 1 < first_rung { continue }

    due = shift_count.mul_div(turn + 1, arrivals.size, :floor) else never
    while shifts_made < due {
      invariant follows_rule(changes, arrivals, weakening, first_rung)
      invariant made(changes, :added) == turn + 1 and made(changes, :early) == shifts_made
      invariant changes.size == turn + 1 + shifts_made
      invariant shifts_made + waiting.size
        == arrivals[..turn + 1].count(other => weakening[other] > 0)
      invariant every change in changes { arrivals[..turn + 1].has(change.goal_note) }
      invariant every other in arrivals[..turn + 1] { is_made(changes, :added, other) }
      invariant is_heap(waiting.items(), goes_first)
        and are_waiting(waiting.items(), changes, weakening)

      mildest = waiting.pop(goes_first) else break
      changes.push(PlannedChange { kind: :early, goal_note: mildest.note })
      shifts_made += 1
    }
  }

  proof every_shift_arrives(arrivals, weakening)
  prove every note in 0..weakening.size { is_made(changes, :added, note) } by {
    has_every_position(arrivals, note)
  }

  changes
}

// A note that has been added, and is still to be shifted.
type Waiting { levels: Size, note: Size }

fn goes_first(a: Waiting, b: Waiting) -> Bool { (a.levels, a.note) < (b.levels, b.note) }

// Whether the changes follow the rule, and go on until every note is where the goal has it.
pub spec fn is_plan(
  changes: [PlannedChange],
  arrivals: [Size],
  weakening: [Size],
  first_rung: Int,
) -> Bool {
  follows_rule(changes, arrivals, weakening, first_rung)
    and changes.size == weakening.size + weakening.count(levels => levels > 0)
    and every note, levels in weakening {
      is_made(changes, :added, note) and (levels == 0 or is_made(changes, :early, note))
    }
}

pub spec fn follows_rule(
  changes: [PlannedChange],
  arrivals: [Size],
  weakening: [Size],
  first_rung: Int,
) -> Bool {
  latest = changes.last() else return true
  done = changes[..changes.size - 1]
  follows_rule(done, arrivals, weakening, first_rung)
    and is_next(latest, done, arrivals, weakening, first_rung)
}

// The rule for which change comes after those that are `done`.
pub spec fn is_next(
  change: PlannedChange,
  done: [PlannedChange],
  arrivals: [Size],
  weakening: [Size],
  first_rung: Int,
) -> Bool {
  opaque
  notes = made(done, :added)
  if arrivals.is_empty() { return false }
  due = weakening.count(levels => levels > 0) * notes / arrivals.size
  if notes >= first_rung
      and made(done, :early) < due
      and any note in 0..weakening.size { is_waiting(note, done, weakening) } {
    change.kind is :early
      and is_waiting(change.goal_note, done, weakening)
      and every other, levels in weakening {
        if is_waiting(other, done, weakening) {
          (weakening[change.goal_note], change.goal_note) <= (levels, other)
        }
      }
  } else {
    change.kind is :added and arrivals.get(notes) == change.goal_note
  }
}

pub spec fn is_waiting(note: Int, done: [PlannedChange], weakening: [Size]) -> Bool {
  0 <= note < weakening.size
    and weakening[note] > 0
    and is_made(done, :added, note)
    and not is_made(done, :early, note)
}

pub spec fn is_made(done: [PlannedChange], kind: ChangeKind, note: Int) -> Bool {
  any change in done { change.kind == kind and change.goal_note == note }
}

pub spec fn made(done: [PlannedChange], kind: ChangeKind) -> Int {
  done.count(change => change.kind == kind)
}
