// The order in which a tree's positions get their notes, as the ladder gets denser.

import random { Rng }
import ./tree { Position }

// Returns the index of every position, strongest first. Equally strong ones are in random order.
pub fn strongest_first(positions: [Position], edit rng: Rng) -> List<Size> {
  require positions.size >= 1
  claim is_order_of(result, positions.size)

  lots = positions.map(_ => rng.next())
  downbeat_then_sorted(positions.size, index => (positions[index].depth, lots[index]))
}

fn downbeat_then_sorted<Key: Ordered>(size: Size, key: fn(Size) -> Key) -> List<Size> {
  require size >= 1

  var order: List<Size> = List.filled_by(size, index => index)
  order[1..].sort_by(key)
  order
}

// Whether `order` has each index below `size` once, and begins with the downbeat's.
pub spec fn is_order_of(order: [Size], size: Int) -> Bool {
  order.size == size
    and size >= 1
    and order[0] == 0
    and (every index in order { index < size })
    and every later in 0..order.size {
      every earlier in 0..later { order[earlier] != order[later] }
    }
}
