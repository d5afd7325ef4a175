test "the way to another story is by the stairs, even after a change of mind" {
  var walker = Walker()
  walker.head_for(:radiator)
  walker.walk(1.0)
  expect walker.spot == Spot { x: 300.0, y: 475.0 } and walker.reached() is none

  walker.head_for(:tap)
  walker.walk(1.5)
  expect walker.spot == Spot { x: 450.0, y: 400.0 }

  walker.walk(2.0)
  expect walker.spot == Spot { x: 584.0, y: 325.0 } and walker.reached() == :tap
}

test "hurrying is faster, and lasts for one walk" {
  var walker = Walker()
  walker.head_for(:radiator)
  walker.toggle_hurry()
  walker.walk(0.5)
  expect walker.spot.x == 250.0 and walker.is_hurrying
  walker.walk(0.5)
  expect not walker.is_hurrying
  walker.toggle_hurry()
  expect not walker.is_hurrying
}

test "nobody walks through a floor or gets stuck" (walks: List<(Source, u8)>) {
  var walker = Walker()
  for (goal, hundredths) in walks {
    walker.head_for(goal)
    walker.walk(F64(hundredths) / 100.0)
    expect walker.spot.x == stairs_x or Story.all.any(story => story.floor_y == walker.spot.y)
  }

  walker.walk(7.0)
  expect not walker.is_walking()
}
