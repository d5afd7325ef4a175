import ./good_ghost { follow_advice }
import ./night { Move }

// The condition that a thing is left in by each move and the wait that follows it.
fn conditions(source: Source, moves: [(Move, Size)]) -> List<Condition> {
  var night = Night(:still, 1), seen = List<Condition>()
  for (move, wait_ms) in moves {
    night.make(move)
    night.advance(wait_ms)
    seen.push(condition_of(night, source))
  }

  seen
}

test "a radiator that's tended goes from trouble to music" {
  story: List<(Move, Size, Condition)> = [
    (:go_to(:radiator), 0, :quiet),
    (:softer, 2400, :swelling),
    (:softer, 0, :out_of_time),
    (:softer, 0, :out_of_time),
    (:nudge, 1200, :out_of_time),
    (:nudge, 1200, :out_of_time),
    (:nudge, 0, :unfamiliar),
    (:nudge, 14_400, :singing),
    (:softer, 7200, :faint),
    (:stop, 0, :missed),
    (:stop, 7200, :off),
  ]
  expect conditions(:radiator, story.map(row => (row.0, row.1))) == story.map(row => row.2)
}

test "a hum covers once she's used to it, and drowns out a softer rhythm" {
  var moves: List<(Move, Size)> = [(:go_to(:clock), 400)]
  moves.grow_by(4, (:softer, 0))
  moves.extend([(:go_to(:radio), 6000), (:louder, 0), (:louder, 0), (:louder, 10_000)])
  expect conditions(:radio, moves)[5..] == [:off, :unfamiliar, :unfamiliar, :covering]
  expect conditions(:clock, moves)[8] == :drowned
}

test "something that's about to give way comes before a noise that's swelling" {
  var night = Night(:still, 1)
  night.advance(16_800)
  urgent = try most_urgent(night)
  expect night.house.thing(urgent).countdown is not none
  expect most_urgent(night, besides: urgent) == :radiator
}

test "a radiator that acts up again at its loudest is out of time, and not getting louder" {
  var night = Night(:still, each(0..20))
  night.make(:go_to(:radiator))
  night.advance(2400)
  for _ in 0..3 {
    night.make(:louder)
    night.make(:nudge)
    night.advance(1200)
  }

  // The weather's next trouble comes now, and on some nights it's the radiator's.
  night.advance(10_800)
  expect night.house.thing(:radiator).is_at_top()
  expect condition_of(night, :radiator) != :swelling
}

test "someone who follows the advice slowly sees a still night out, with all of its music" {
  night = follow_advice(:still, each(0..5), 3000)
  expect night.sleeper.stirs.awakenings.is_empty() and night.sleeper.voices().size == 6
}

test "the frost can be seen out briskly, but not by dawdling" {
  seed = each(0..5)
  expect follow_advice(:frost, seed, 1500).ending() == :dawn
  expect follow_advice(:frost, seed, 6000).ending() == :gave_up
}

test "the gale can be slept through" {
  night = follow_advice(:gale, 2, 400)
  expect night.sleeper.stirs.awakenings.is_empty() and night.sleeper.voices().size == 8
}
