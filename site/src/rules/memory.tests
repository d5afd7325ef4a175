// What she expects after each of these hearings, which are a bar apart.
fn expectations(hearings: [Loudness]) -> List<Int> {
  var memory = Memory.of([Mix.silence(); steps_per_bar]), levels = List<Int>()
  for loudness in hearings {
    memory.learn(3, Mix.of([(:radiator, loudness)]))
    levels.push(memory.expected(3).level(:radiator))
  }

  levels
}

test "she learns a knock that repeats, and forgets it once it stops" {
  expect expectations([50, 50, 50, 50, 0, 0]) == [0, 20, 32, 40, 24, 14]
}

test "she doesn't wait for a single crash to come again" { expect expectations([100, 0]) == [0, 0] }

// The widest gap closes as 100, 60, 36, 21, 12, 7, 4, 2, 1, 0.
test "whatever repeats is learned exactly within nine repeats" {
  kind = each(Kind.all)
  for start in 0..=100 {
    for heard in 0..=100 {
      var expected: Loudness = start
      for _ in 0..9 { expected = adapt(kind, expected, heard, heard) }
      expect expected == heard
    }
  }
}
