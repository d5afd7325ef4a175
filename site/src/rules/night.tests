import ../plain_sleeper { Peak, sleep_through }
import ./good_ghost { follow_advice }
import ./report { music_percent, tally }
import ./sounds { time_at }
import ./staging { last_heard }
import ./tune { notes_for }
import ./unrest { Cause, Change }

// No other tests may write to a Night's fields, so staging.tests builds its helpers on these two.
pub fn house_of(night: Night) -> edit House { night.house }

// The house plays its first bar over and over, in which the weather does nothing.
pub fn play_calm_step(edit night: Night) {
  step = night.sleeper.diary.size
  night.elapsed_ms = step * step_ms
  night.walker.walk(0.3)
  night.sleeper.hear(night.outdoors.mixed_with(night.house.play(step % steps_per_bar), step))
}

test "the clock alone doesn't disturb her" {
  var night = Night(:still, 1)
  night.advance(2399)
  expect night.sleeper.diary.map(entry => entry.unrest) == [0; 8]
}

test "a thing can't be tended from across the room" {
  var night = Night(:still, 1)
  night.make(:go_to(:clock))
  night.make(:stop)
  expect night.house.thing(:clock).level == 60
}

test "the floor squeaks only for someone in a hurry" {
  var night = Night(each(Weather.all), 1)
  night.make(:go_to(:chime))
  night.advance(300)
  expect last_heard(night, :floor) == 0
  night.make(:hurry)
  night.advance(300)
  expect last_heard(night, :floor) == 30
}

test "stopping the clock is even worse than dropping the pan" {
  (source, change, peak) =
    each((Source.clock, Change.silence, 971), (Source.pan, Change.sound, 783))
  var house = House(:still, 1)
  var sleeper = Sleeper(used_to(house))
  house.thing(source).falter(1)

  // Playing the first bar over and over keeps the weather out of it.
  for step in 0..32 {
    if not sleeper.has_given_up() { sleeper.hear(house.play(step % steps_per_bar)) }
  }

  [stir] = sleeper.stirs.in_order() else panic("she should stir once")
  expect stir.cause == Cause { source, change } and stir.unrest == peak
}

test "a house that nobody tends wakes her three times" (weather: Weather, seed: u8) {
  var night = Night(weather, seed)
  night.advance(steps_per_night * step_ms)
  expect night.ending() == :gave_up
  expect night.sleeper.stirs.awakenings[2].step == night.sleeper.diary.size - 1
}

test "a fan that's eased up lets her sleep through a radiator that would have woken her" {
  (notches, awakenings) = each((0, 1), (5, 0))
  var night = Night(:still, 1)
  night.make(:go_to(:fan))
  night.advance(1500)
  for bar in 0..10 {
    if bar < notches { night.make(:louder) }
    night.advance(2400)
  }

  expect night.sleeper.stirs.awakenings.size == awakenings
}

test "in a gale that's tended slowly, a close call is marked though she doesn't settle before waking" {
  ida = follow_advice(:gale, 2, 2500).sleeper
  expect ida.diary[48..164].map(entry => entry.unrest).min() == 489
  expect ida.stirs.in_order().map(stir => (time_at(stir.step), stir.unrest))
    == [("11:30 pm", 986), ("12:42 am", 1043), ("1:10 am", 1085), ("1:39 am", 1020)]
}

// These are quicker than the page's nights, and a brisk player gets through a whole gale.
test "in any weather and at any pace, her night follows from its notes" {
  set_time_limit(120s)
  ida = follow_advice(each(Weather.all), each(0..3), each(400, 3000), each(Windows.all)).sleeper
  outcome =
    sleep_through(List.filled_by(ida.diary.size, step => notes_for(ida.diary[step].beat, step)))

  expect ida.diary.map(entry => entry.unrest) == outcome.unrest
  expect ida.diary.map(entry => entry.is_awake) == outcome.is_awake
  expect ida.diary.map(entry => entry.voices) == outcome.voices
  expect music_percent(ida.diary) == outcome.music_percent
  for visitor in [Source.owl, :dog, :train] {
    expect tally(ida.diary, visitor).startles
      == outcome.startled_by.count(source => source == visitor)
  }

  expect ida.stirs.in_order()
      .map(stir => Peak { step: stir.step, unrest: stir.unrest, cause: stir.cause.describe() })
    == outcome.peaks
}

test "picking a visitor sends the ghost to its hum" {
  (visitor, hum) =
    each((Source.owl, Source.radio), (Source.dog, Source.fan), (Source.train, Source.furnace))
  var night = Night(:still, 1, :open)
  night.make(:go_to(visitor))
  night.advance(4000)
  expect night.walker.reached() == hum
}

type WaitMs = Int where 0 <= it < 1200

test "whatever the player does, the windows add the visitors' calls and change nothing else" (
  weather: Weather,
  seed: u8,
  moves: List<(Move, WaitMs)>,
) {
  // The moves begin shortly before the first visit.
  var open = follow_advice(weather, seed, 400, :open, until: 136)
  var shut = Night { ..open, outdoors: Outdoors(:shut, seed) }
  for (move, wait_ms) in moves + [(:hurry, 1199)] {
    if open.ending() is not none or shut.ending() is not none { break }

    // No hum can be left to fade with the windows shut, so that's done by hand.
    if move == :let_fade and open.allows(move) { shut.house.thing(shut.reached()).let_fade() }
    open.make(move)
    shut.make(move)
    open.advance(3 * wait_ms)
    shut.advance(3 * wait_ms)
  }

  for step in 0..min(open.sleeper.diary.size, shut.sleeper.diary.size) {
    expect open.sleeper.diary[step].beat.heard
      == Outdoors(:open, seed).mixed_with(shut.sleeper.diary[step].beat.heard, step)
  }
}

test "a dog that nobody covers wakes her, and is named as the cause" {
  var night = follow_advice(:still, 8, 400, :open, until: 79)
  expect night.outdoors.visits[0].visitor == :dog
  while night.step() < 208 {
    for thing in copy night.house.things {
      if thing.is_troubled() { night.house.thing(thing.source).turn_to(0) }
    }

    night.advance(step_ms)
  }

  expect night.sleeper.stirs.awakenings.map(stir => stir.cause.describe())
    == ["an unexpected bark from the dog"]
}
