const knock = Cause { source: :radiator, change: :sound }
const lost_tick = Cause { source: :clock, change: :silence }

expect knock.describe() == "an unexpected knock from the radiator"
expect lost_tick.describe() == "the missing tick of the clock"
expect Unrest().main_cause() is none

fn unrest_from(jolts: [(Cause, Size)]) -> Unrest {
  var unrest = Unrest()
  for (cause, amount) in jolts { unrest.add(cause, amount) }
  unrest
}

test "the blame goes to the largest share, and not to the largest or the latest jolt" {
  expect unrest_from([(knock, 60), (knock, 60), (lost_tick, 100)]).main_cause() == knock
}

test "a tie goes to the cause that began first" {
  expect unrest_from([(lost_tick, 50), (knock, 50)]).main_cause() == lost_tick
}

test "a jolt that has worn off isn't blamed" {
  var unrest = unrest_from([(knock, 60), (knock, 60), (lost_tick, 100)])
  unrest.ease(70)
  expect unrest.owed_to(knock) == 50 and unrest.main_cause() == lost_tick
  unrest.ease(500)
  expect unrest.total == 0
}
