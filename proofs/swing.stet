part of notes

proof fn halving_reaches_the_multiples(
  tick: Int,
  per_beat: Positive,
  odd: Positive,
  halvings: Size,
) {
  require tick >= 0, odd % 2 == 1, per_beat == odd * 2.power(halvings)
  claim halving_reaches(tick, per_beat) == (tick % odd == 0)

  if tick % odd == 0 {
    division_is_unique(tick * 2.power(halvings), per_beat, tick / odd, 0)
  } else {
    prove every other: Size { tick * 2.power(other) % per_beat != 0 } by {
      doubling_adds_no_odd_factor(tick, odd, other)
      if tick * 2.power(other) % per_beat == 0 {
        timing.divides_in_turn(odd, per_beat, tick * 2.power(other))
      }
    }
  }
}

proof fn doubling_adds_no_odd_factor(number: Int, odd: Positive, doublings: Size) {
  require number >= 0, odd % 2 == 1, number % odd != 0
  decreases doublings
  claim number * 2.power(doublings) % odd != 0

  if doublings > 0 {
    spec carry = if 2 * (number % odd) < odd { 0 } else { 1 }
    division_is_unique(
      2 * number,
      odd,
      2 * (number / odd) + carry,
      2 * (number % odd) - carry * odd,
    )
    doubling_adds_no_odd_factor(2 * number, odd, doublings - 1)
  }
}
