import ./good_ghost { follow_advice }
import ./night { Move }
import ./report { Tally, players, tally }
import ./staging { open_night, thing_in, wait_in_weather, walk_in_weather }

// The condition that a thing is left in by each move and the wait that follows it.
fn conditions(source: Source, moves: [(Move, Size)]) -> List<Condition> {
  var night = Night(:still, 1), seen = List<Condition>()
  for (move, wait_ms) in moves {
    night.make(move)
    night.advance(wait_ms)
    seen.push(condition_of(night, source))
  }

  seen
}

test "a radiator that's tended goes from trouble to music" {
  story: List<(Move, Size, Condition)> = [
    (:go_to(:radiator), 0, :quiet),
    (:softer, 2400, :swelling),
    (:softer, 0, :out_of_time),
    (:softer, 0, :out_of_time),
    (:nudge, 1200, :out_of_time),
    (:nudge, 1200, :out_of_time),
    (:nudge, 0, :unfamiliar),
    (:nudge, 14_400, :singing),
    (:softer, 7200, :faint),
    (:stop, 0, :missed),
    (:stop, 7200, :off),
  ]
  expect conditions(:radiator, story.map(row => (row.0, row.1))) == story.map(row => row.2)
}

test "a hum covers once she's used to it, and drowns out a softer rhythm" {
  var moves: List<(Move, Size)> = [(:go_to(:clock), 400)]
  moves.grow_by(4, (:softer, 0))
  moves.extend([(:go_to(:radio), 6000), (:louder, 0), (:louder, 0), (:louder, 10_000)])
  expect conditions(:radio, moves)[5..] == [:off, :unfamiliar, :unfamiliar, :covering]
  expect conditions(:clock, moves)[8] == :drowned
}

test "something that's about to give way comes before a noise that's swelling" {
  var night = Night(:still, 1)
  night.advance(16_800)
  urgent = try most_urgent(night)
  expect night.house.thing(urgent).countdown is not none
  expect most_urgent(night, besides: urgent) == :radiator
}

test "a radiator that acts up again at its loudest is out of time, and not getting louder" {
  var night = Night(:still, each(0..20))
  night.make(:go_to(:radiator))
  night.advance(2400)
  for _ in 0..3 {
    night.make(:louder)
    night.make(:nudge)
    night.advance(1200)
  }

  // The weather's next trouble comes now, and on some nights it's the radiator's.
  night.advance(10_800)
  expect night.house.thing(:radiator).is_at_top()
  expect condition_of(night, :radiator) != :swelling
}

test "someone who follows the advice slowly sees a still night out, with all of its music" {
  night = follow_advice(:still, each(0..5), 3000)
  expect night.sleeper.stirs.awakenings.is_empty() and night.sleeper.voices().size == 6
}

test "the frost can be seen out briskly, but not by dawdling" {
  seed = each(0..5)
  expect follow_advice(:frost, seed, 1500).ending() == :dawn
  expect follow_advice(:frost, seed, 6000).ending() == :gave_up
}

test "the gale can be slept through" {
  night = follow_advice(:gale, 2, 400)
  expect night.sleeper.stirs.awakenings.is_empty() and night.sleeper.voices().size == 8
}

test "a hum that's needed comes after a noise that's getting louder, and before one out of time" {
  var night = open_night([:train, :owl, :dog], 80)
  walk_in_weather(edit night, :clock)
  for source in [Source.tap, Source.rocker] { thing_in(edit night, source).act_up(5) }
  thing_in(edit night, :rocker).turn_to(30)
  expect next_errand(night) == :tap

  walk_in_weather(edit night, :tap)
  night.make(:softer)
  for _ in 0..3 { thing_in(edit night, :tap).nudge() }
  expect next_errand(night) == :furnace

  // The refrigerator starts at step 104, and would come first.
  night.make(:go_to(:furnace))
  night.make(:hurry)
  night.advance(2000)
  for _ in 0..3 { night.make(:louder) }
  expect condition_of(night, :furnace) == :needed and most_urgent(night) == :furnace
  night.make(:louder)
  expect not condition_of(night, :furnace).is_trouble
  expect most_urgent(night) == :rocker and next_errand(night) == :rocker
}

test "the advice on a hum that's needed says how far to raise it, unless it's about to stop" {
  var night = open_night([:dog, :owl, :train], 60)
  wait_in_weather(edit night, 80)
  expect what_to_do(night, :fan)
    == "Raise it by 4 notches, to four, to cover the dog. Go gently, a notch at a time."
  thing_in(edit night, :fan).turn_to(30)
  expect what_to_do(night, :fan).starts_with("Raise it by 1 notch, to four")
  thing_in(edit night, :fan).falter(32)
  expect condition_of(night, :fan) == :stopping
}

test "only the visitor's own hum is needed, from the warning until the visit ends" {
  var night = open_night([:owl, :dog, :train], 60)
  wait_in_weather(edit night, 79)
  expect [Source.radio, :fan, :furnace].all(hum => condition_of(night, hum) == :off)
  wait_in_weather(edit night, 80)
  expect [Source.radio, :fan, :furnace].map(hum => condition_of(night, hum))
    == [:needed, :off, :off]

  night = open_night([:owl, :dog, :train], 200)
  thing_in(edit night, :radio).turn_to(30)
  thing_in(edit night, :radio).rescue()
  wait_in_weather(edit night, 207)
  expect condition_of(night, :radio) == :needed
  wait_in_weather(edit night, 208)
  expect condition_of(night, :radio) == :no_longer_needed
}

test "a hum is no longer needed until it's off, and then it's an ordinary hum again" {
  var night = open_night([:dog, :owl, :train], 208)
  walk_in_weather(edit night, :fan)
  for _ in 0..4 {
    expect condition_of(night, :fan) == :no_longer_needed and most_urgent(night) != :fan
    expect what_to_do(night, :fan).contains("Let it fade")
    night.make(:softer)
    night.advance(600)
  }

  expect condition_of(night, :fan) == :missed
  night.make(:louder)
  expect condition_of(night, :fan) != :no_longer_needed
}

test "a fan that covers the dog drowns the radiator, until that's made louder than it" {
  var night = open_night([:owl, :dog, :train], 335)
  thing_in(edit night, :radiator).turn_to(30)

  // Whatever the weather does from here is put right at once.
  for step in 336..=400 {
    wait_in_weather(edit night, step)
    for thing in copy night.house.things {
      thing_in(edit night, thing.source).rescue()
      for _ in 0..thing.strays { thing_in(edit night, thing.source).nudge() }
    }

    expect night.sleeper.diary[step].beat.familiar(:fan) == 40
    if step == 352 {
      expect condition_of(night, :radiator) == :drowned
      expect what_to_do(night, :radiator)
        == "To bring it into the music, lower the fan, or make this louder than it."
      thing_in(edit night, :radiator).turn_to(50)
    }

    if step == 399 {
      expect condition_of(night, :radiator) == :singing and condition_of(night, :fan) == :covering
    }
  }

  expect condition_of(night, :fan) == :no_longer_needed
  expect tally(night.sleeper.diary, :dog) == Tally { calls: 32, startles: 0 }
  expect not players(night.sleeper.diary).has(:dog)
}

test "with the windows shut, a drowned rhythm's advice says only that a hum covers it" {
  var night = Night(:still, 1)
  thing_in(edit night, :clock).turn_to(30)
  thing_in(edit night, :radio).turn_to(30)
  night.advance(14_000)
  expect what_to_do(night, :clock)
    == "A hum in the high range covers it, so it’s no part of the music."
}

test "covering as advised lets her sleep through a still night with the windows open" {
  night = follow_advice(:still, each(0..5), 1500, :open)
  expect night.ending() == :dawn and night.sleeper.stirs.awakenings.is_empty()
}
