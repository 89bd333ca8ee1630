import system { FakeStdout }

test "a rhythm is drawn to scale, with its rests and shifts" {
  var rng = random.new(1)
  style = Style { shortest: Fraction(1, 8), ties: 0, rests: 100 }
  rungs = rhythms.grow(Meter(2, 4), edit rng, style).rungs(syncopation: 100)
  expect draw(rungs[0], 8) == "|x---....|   3"
  expect draw(rungs[1], 8) == "|x->-....|   9"
}

test "a ladder is shown as a title and eight rungs" {
  var stdout = FakeStdout.new()
  with Console = edit stdout { show("4/4", Meter(4, 4), Style {}, 16, seed: 1) }
  lines = stdout.out.utf8_lossy().lines().map(line => "{line}")
  expect lines.size == 10
  expect lines[8] == "|xxxxxxxxxxxxxxxx|  52   |xxxxxxxxxxxxxxxx|  52"
}
