import ./house { Weather }
import ./night { Move }

// The condition that a thing is left in by each move and the wait that follows it.
fn conditions(source: Source, moves: [(Move, Size)]) -> List<Condition> {
  var night = Night(:still, 1), seen = List<Condition>()
  for (move, wait_ms) in moves {
    night.make(move)
    night.advance(wait_ms)
    seen.push(condition_of(night, source))
  }

  seen
}

test "a radiator that's tended goes from trouble to music" {
  story: List<(Move, Size, Condition)> = [
    (:go_to(:radiator), 0, :quiet),
    (:softer, 2400, :swelling),
    (:softer, 0, :out_of_time),
    (:softer, 0, :out_of_time),
    (:nudge, 1200, :out_of_time),
    (:nudge, 1200, :out_of_time),
    (:nudge, 0, :unfamiliar),
    (:nudge, 14_400, :singing),
    (:softer, 7200, :faint),
    (:stop, 0, :missed),
    (:stop, 7200, :off),
  ]
  expect conditions(:radiator, story.map(row => (row.0, row.1))) == story.map(row => row.2)
}

test "a hum covers once she's used to it, and drowns out a softer rhythm" {
  var moves: List<(Move, Size)> = [(:go_to(:clock), 400)]
  moves.grow_by(4, (:softer, 0))
  moves.extend([(:go_to(:radio), 6000), (:louder, 0), (:louder, 0), (:louder, 10_000)])
  expect conditions(:radio, moves)[5..] == [:off, :unfamiliar, :unfamiliar, :covering]
  expect conditions(:clock, moves)[8] == :drowned
}

// Plays a night by doing what the advice says, and dithering for a while before each walk.
fn follow_advice(weather: Weather, seed: Int, dither_ms: Size) -> Night {
  var night = Night(weather, seed)
  while night.ending() is none {
    if next_move(night) is some(move) {
      if move is :go_to(_) { night.advance(dither_ms) }
      night.make(move)
    }

    night.advance(400)
  }

  night
}

fn next_move(night: Night) -> Move? {
  if night.walker.is_walking() { return none }
  match condition_of(night, night.walker.reached() else :floor) {
    :falling | :stopping => :rescue
    :swelling => :softer
    :out_of_time => if night.is_on_pulse() { :nudge } else { none }
    else => :go_to(try most_urgent(night))
  }
}

test "someone who follows the advice slowly sees a still night out, with all of its music" {
  night = follow_advice(:still, each(0..5), 3000)
  expect night.sleeper.stirs.awakenings.is_empty() and night.sleeper.voices().size == 6
}

test "the frost can be seen out briskly, but not by dawdling" {
  seed = each(0..5)
  expect follow_advice(:frost, seed, 1500).ending() == :dawn
  expect follow_advice(:frost, seed, 6000).ending() == :gave_up
}

test "the gale can be slept through" {
  night = follow_advice(:gale, 2, 400)
  expect night.sleeper.stirs.awakenings.is_empty() and night.sleeper.voices().size == 8
}
