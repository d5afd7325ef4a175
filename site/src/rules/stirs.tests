// The step and unrest of each stir, when her unrest goes through these levels.
fn peaks(levels: [Int]) -> List<(Int, Int)> {
  var stirs = Stirs()
  for step, level in levels {
    if stirs.awakenings.size == max_awakenings { break }
    var unrest = Unrest()
    unrest.add(Cause { source: :pan, change: :sound }, level)
    stirs.note(step, unrest)
  }

  stirs.in_order().map(stir => (stir.step, stir.unrest))
}

test "a near awakening begins at the line, and is recorded at its peak" {
  expect peaks([0, 499, 0]) == []
  expect peaks([0, 500, 0]) == [(1, 500)]
  expect peaks([650, 999, 700, 0]) == [(1, 999)]
}

test "hovering at the line is one near awakening, but settling in between makes two" {
  expect peaks([510, 400, 520, 0]) == [(2, 520)]
  expect peaks([510, 399, 520, 0]) == [(0, 510), (2, 520)]
}

test "a stir that wakes her isn't also a near awakening, and one that's still going is" {
  expect peaks([700, 0, 800, 1000, 0, 650]) == [(0, 700), (3, 1000), (5, 650)]
}

test "a close call keeps its mark if she dips under the line before she wakes" {
  expect peaks([0, 980, 480, 1000]) == [(1, 980), (3, 1000)]
}

test "a dip under the line ends a spell that peaked at 70%, but not one that peaked lower" {
  expect peaks([0, 700, 499, 750, 0]) == [(1, 700), (3, 750)]
  expect peaks([0, 699, 499, 750, 0]) == [(3, 750)]
}

test "a close call goes on while she's right on the line" {
  expect peaks([0, 900, 500, 950, 0]) == [(3, 950)]
}

test "the spell after a close call ends by its own peak" {
  expect peaks([0, 800, 490, 520, 450, 560, 0]) == [(1, 800), (5, 560)]
}
