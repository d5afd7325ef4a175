import ./unrest { Cause }

fn rows(peaks: [(Int, Int)]) -> List<Size> {
  cause = Cause { source: :pan, change: :sound }
  rows_for(peaks.map(((step, unrest)) => Stir { step, unrest, cause }), 72)
}

test "a mark stays on its peak if it's clear of the others, across or up" {
  expect rows([]) == []
  expect rows([(0, 600), (72, 600), (80, 850)]) == [0, 0, 0]
}

test "a mark that would hide another takes the lowest free row" {
  expect rows([(0, 600), (10, 840), (20, 500), (71, 600), (82, 600), (90, 600)])
    == [0, 1, 2, 3, 0, 1]

  // Every awakening is drawn at 100%, however far past the limit she went.
  expect rows([(0, 1000), (32, 1900)]) == [0, 1]
}
