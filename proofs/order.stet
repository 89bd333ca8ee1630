part of order

// Whether each position from `first` on is paired with the next stronger one, if any, from right to
// left.
spec fn pairs_each_with_next(pairs: [(Size, Size)], positions: [Position], first: Int) -> Bool {
  (every pair in pairs {
    first <= pair.0 and is_next_stronger(positions, pair.0, pair.1)
  })
    and (every later in 0..pairs.size {
      every earlier in 0..later { pairs[earlier].0 > pairs[later].0 }
    })
    and every home in first..positions.size {
      is_strongest_until(positions, home, positions.size) or any pair in pairs { pair.0 == home }
    }
}

// Whether each position on the stack is the strongest until the one below it, or the barline.
spec fn is_chain(passed: [Size], positions: [Position]) -> Bool {
  every height, home in passed {
    is_strongest_until(positions, home, passed.get(height - 1) else positions.size)
  }
}

// Whether the positions after the downbeat are in order of their turns, and then of their strength.
spec fn is_by_turn(order: [Size], turns: [Turn], positions: [Position]) -> Bool {
  require is_order_of(order, positions.size), turns.size == positions.size

  every later in 1..order.size {
    every earlier in 1..later {
      (turns[order[earlier]], positions[order[earlier]].depth)
        <= (turns[order[later]], positions[order[later]].depth)
    }
  }
}

proof fn waiting_turns_come_later(
  order: [Size],
  turns: [Turn],
  positions: [Position],
  pairs: [(Size, Size)],
) {
  require is_order_of(order, positions.size), turns.size == positions.size, positions[0].depth == 0
  require is_by_turn(order, turns, positions), pairs_each_with_next(pairs, positions, 0)
  require every pair in pairs { turns[pair.1] <= turns[pair.0] }
  claim waits_for_stronger(order, positions)

  prove every turn, home in order {
    every following in 0..positions.size {
      if is_next_stronger(positions, home, following) {
        any earlier in 0..turn { order[earlier] == following }
      }
    }
  } by {
    has_every_position(order, following)
  }
}

pub proof fn has_every_position(order: [Size], position: Int) {
  require is_order_of(order, order.size), 0 <= position < order.size
  claim any turn in 0..order.size { order[turn] == position }

  pigeonhole_in_range(order, index => index, 0, order.size)
}
