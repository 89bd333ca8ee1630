// The order in which a tree's positions get their notes, as the ladder gets denser.

part proofs/order

import random { Rng }
import ./chance { Percent, happens }
import ./tree { Position }

// Positions are taken round by round, and by lot within a round.
type Turn { round: Int, lot: u64 }

Turn is Ordered

// Positions that share a turn are taken strongest first, and then by their own lots.
type Queued { turn: Turn, depth: Size, lot: u64, index: Size }

Queued is Ordered

// Returns the index of every position, strongest first apart from ties. A tied position has no note
// at first, so the note before it is held across, as a dotted quarter is held across beat 2.
pub fn strongest_first(positions: [Position], ties: Percent, edit rng: Rng) -> List<Size> {
  require positions.size >= 1
  proved require positions[0].depth == 0
  claim is_order_of(result, positions.size)
  claim if ties == 0 { is_by_strength(result, positions) }
  claim waits_for_stronger(result, positions)

  lots = positions.map(_ => rng.next())
  tied = choose_ties(positions, ties, edit rng)

  // A tied position comes just after the untied ones that are one level weaker.
  var turns = List.filled_by(positions.size, index => Turn {
    round: 2 * positions[index].depth + if tied[index] { 3 } else { 0 },
    lot: lots[index],
  })

  // A note that led up to a stronger position with no note on it would be a syncopation, which
  // nobody has asked for yet. So it waits for that position.
  pairs = last_stronger(positions, :backward)
  for done, (index, following) in pairs {
    invariant every pair in pairs[..done] { turns[pair.1] <= turns[pair.0] }
    invariant ties > 0 or every at, turn in turns { turn.round == 2 * positions[at].depth }

    turns[index] = max(turns[index], turns[following])
  }

  var queue = List.filled_by(positions.size, index => Queued {
    turn: turns[index],
    depth: positions[index].depth,
    lot: lots[index],
    index,
  })

  // The downbeat always comes first.
  queue[1..].sort()
  order = queue.map(queued => queued.index)
  prove is_order_of(order, positions.size)
  prove every queued in queue {
    queued.turn == turns[queued.index] and queued.depth == positions[queued.index].depth
  }

  proof waiting_turns_come_later(order, turns, positions, pairs)
  order
}

// A tie is heard only if a weaker note comes to end it. So the cuts in a part that begins with a
// tie are never tied themselves, or else tying everything would sound like tying nothing.
fn choose_ties(positions: [Position], ties: Percent, edit rng: Rng) -> List<Bool> {
  claim result.size == positions.size
  claim ties > 0 or not result.has(true)

  var tied = List.filled(positions.size, false)
  for (index, part_start) in last_stronger(positions, :forward) {
    tied[index] = happens(ties, edit rng) and not tied[part_start]
  }

  tied
}

type Direction = forward | backward

// Walks through the bar, and pairs each position with the last stronger one that it passed, if any.
fn last_stronger(positions: [Position], direction: Direction) -> List<(Size, Size)> {
  claim result.all(pair => pair.0 < positions.size and pair.1 < positions.size)

  claim if direction is :backward { pairs_each_with_next(result, positions, 0) }

  var pairs = List<(Size, Size)>(), passed = List<Size>()
  for step in 0..positions.size {
    invariant if direction is :backward {
      pairs_each_with_next(pairs, positions, positions.size - step)
        and is_chain(passed, positions)
        and (passed.last() else positions.size) == positions.size - step
    }

    index = if direction is :forward { step } else { positions.size - 1 - step }
    while passed.last() is some(last) and positions[last].depth >= positions[index].depth {
      invariant if direction is :backward {
        is_chain(passed, positions)
          and is_strongest_until(positions, index, passed.last() else positions.size)
      }

      _ = passed.pop()
    }

    if passed.last() is some(stronger) { pairs.push((index, stronger)) }
    passed.push(index)
  }

  pairs
}

pub spec fn is_by_strength(order: [Size], positions: [Position]) -> Bool {
  is_order_of(order, positions.size) and every later in 0..order.size {
    every earlier in 0..later {
      positions[order[earlier]].depth <= positions[order[later]].depth
    }
  }
}

// Whether each position comes later in the order than the first stronger one to its right.
pub spec fn waits_for_stronger(order: [Size], positions: [Position]) -> Bool {
  opaque
  every turn, home in order {
    every following in 0..positions.size {
      if is_next_stronger(positions, home, following) {
        any earlier in 0..turn { order[earlier] == following }
      }
    }
  }
}

pub spec fn is_next_stronger(positions: [Position], home: Int, following: Int) -> Bool {
  is_strongest_until(positions, home, following)
    and following < positions.size
    and positions[following].depth < positions[home].depth
}

// Whether nothing in `home..end` is stronger than `home`.
pub spec fn is_strongest_until(positions: [Position], home: Int, end: Int) -> Bool {
  0 <= home < end <= positions.size
    and every index in home..end { positions[index].depth >= positions[home].depth }
}

// Whether `order` has each index below `size` once, and begins with the downbeat's.
pub spec fn is_order_of(order: [Size], size: Int) -> Bool {
  order.size == size
    and size >= 1
    and order[0] == 0
    and (every index in order { index < size })
    and every later in 0..order.size {
      every earlier in 0..later { order[earlier] != order[later] }
    }
}
