test "she learns a knock where it falls in the bar, and forgets it once it stops" {
  var memory = Memory.blank(), expectations = List<Int>()
  for loudness in [50, 50, 50, 0, 0] {
    memory.learn(3, Mix.of([(:radiator, loudness)]))
    expectations.push(memory.expected(3).level(:radiator))
  }

  expect expectations == [20, 32, 40, 24, 14]
  expect memory.expected(2) == Mix.silence()
}

// The widest gap closes as 100, 60, 36, 21, 12, 7, 4, 2, 1, 0.
test "whatever repeats is learned exactly within nine bars" {
  for start in 0..=100 {
    for heard in 0..=100 {
      var expected: Loudness = start
      for _ in 0..9 { expected = adapt(expected, heard) }
      expect expected == heard
    }
  }
}
