import ./sounds { time_at }

fn Outdoors.steps_with(self, visitor: Source) -> List<Int> {
  List
    .filled_by(672, step => step)
    .filter(step => @mixed_with(Mix.silence(), step).level(visitor) > 0)
}

test "each visitor comes once, and calls on four steps of each of its eight bars" (seed: Int) {
  outdoors = Outdoors(:open, seed)
  expect outdoors.visits.map(visit => time_at(visit.start)) == ["12:30 am", "2:30 am", "4:30 am"]
  expect outdoors.visits.map(visit => visit.visitor.name).sorted() == ["dog", "owl", "train"]
  for visit in outdoors.visits {
    steps = outdoors.steps_with(visit.visitor)
    expect steps.map(step => step / 8) == List.filled_by(32, index => visit.start / 8 + index / 4)
    expect steps.all(
      step => outdoors.mixed_with(Mix.silence(), step) == Mix.of([(visit.visitor, 40)])
    )
  }
}

test "they come in every order, and each bar's steps are drawn afresh" {
  nights = List.filled_by(60, seed => Outdoors(:open, seed))
  expect Set.of(nights.map(night => night.visits.map(visit => visit.visitor))).size == 6

  // There are 70 ways to pick four steps of eight.
  visits = nights.flat_map(night => night.visits)
  expect Set.of(visits.flat_map(visit => visit.bars)).size == 70
  expect visits.all(visit => Set.of(visit.bars).size > 4)
}

test "a visit is announced from 40 minutes before it until it ends" {
  (step, time, start) = each(
    (79, "11:49 pm", none),
    (80, "11:50 pm", some(144)),
    (207, "1:09 am", some(144)),
    (208, "1:10 am", none),
    (271, "1:49 am", none),
    (272, "1:50 am", some(336)),
    (591, "5:09 am", some(528)),
    (592, "5:10 am", none),
  )
  expect time_at(step) == time and Outdoors(:open, 1).announced(step)?.start == start
}

test "with the windows shut, nobody comes" (seed: Int) {
  outdoors = Outdoors(:shut, seed)
  expect visitors.all(visitor => outdoors.steps_with(visitor).is_empty())
  for step in 0..672 { expect outdoors.announced(step) is none }
}
