// The step and unrest of each stir, when her unrest goes through these levels.
fn peaks(levels: [Int]) -> List<(Int, Int)> {
  var stirs = Stirs()
  for step, level in levels {
    if stirs.awakenings.size == max_awakenings { break }
    var unrest = Unrest()
    unrest.add(Cause { source: :pan, change: :sound }, level)
    stirs.note(step, unrest)
  }

  stirs.in_order().map(stir => (stir.step, stir.unrest))
}

test "a near awakening begins at the line, and is recorded at its peak" {
  expect peaks([0, 499, 0]) == []
  expect peaks([0, 500, 0]) == [(1, 500)]
  expect peaks([650, 999, 700, 0]) == [(1, 999)]
}

test "hovering at the line is one near awakening, but settling in between makes two" {
  expect peaks([510, 400, 520, 0]) == [(2, 520)]
  expect peaks([510, 399, 520, 0]) == [(0, 510), (2, 520)]
}

test "a stir that wakes her isn't also a near awakening, and one that's still going is" {
  expect peaks([700, 0, 800, 1000, 0, 650]) == [(0, 700), (3, 1000), (5, 650)]
}
