import ../plain_sleeper { Peak, sleep_through }
import ./good_ghost { follow_advice }
import ./report { music_percent, tally }
import ./staging { last_heard }
import ./tune { notes_for }
import ./unrest { Cause, Change }

expect [0, 95, 96, 200, 672].map(step => time_at(step))
  == ["11:00 pm", "11:59 pm", "12:00 am", "1:05 am", "6:00 am"]

// No other tests may write to a Night's fields, so staging.tests builds its helpers on these two.
pub fn house_of(night: Night) -> edit House { night.house }

// The house plays its first bar over and over, in which the weather does nothing.
pub fn play_calm_step(edit night: Night) {
  step = night.sleeper.diary.size
  night.elapsed_ms = step * step_ms
  night.walker.walk(0.3)
  night.sleeper.hear(night.outdoors.mixed_with(night.house.play(step % steps_per_bar), step))
}

// The player has reached this thing 2.4 seconds in, on the pulse when the radiator starts.
fn standing_at(source: Source) -> Night {
  var night = Night(:still, 1)
  night.make(:go_to(source))
  night.advance(2400)
  night
}

test "the clock alone doesn't disturb her" {
  var night = Night(:still, 1)
  night.advance(2399)
  expect night.sleeper.diary.map(entry => entry.unrest) == [0; 8]
}

test "a thing can't be tended from across the room" {
  var night = Night(:still, 1)
  night.make(:go_to(:clock))
  night.make(:stop)
  expect night.house.thing(:clock).level == 60
}

test "a nudge works only near the pulse" {
  (wait_ms, strays) = each((0, 2), (260, 2), (261, 3), (1039, 3), (1040, 2))
  var night = standing_at(:radiator)
  night.advance(wait_ms)
  night.make(:nudge)
  night.make(:nudge)
  expect night.house.thing(:radiator).strays == strays
}

test "a miss that comes too late to be half of a double click is a bump" {
  var night = standing_at(:radiator)
  night.make(:nudge)
  night.advance(501)
  night.make(:nudge)
  expect night.last_nudges.get(:radiator)?.is_on_time == false
}

// The player is at the rocking chair, this far into a pulse. It and the chime are out of time.
fn between_chair_and_chime(ms: Size) -> Night {
  var night = Night(:still, 1)
  night.make(:go_to(:rocker))
  night.advance(3600 + ms)
  for source in [Source.rocker, Source.chime] { night.house.thing(source).act_up(5) }
  night
}

fn Night.hurry_to_chime(edit self, ms: Size) {
  @make(:go_to(:chime))
  @make(:hurry)
  @advance(ms)
}

test "the chair and the chime can both be nudged on one pulse" {
  var night = between_chair_and_chime(1050)
  expect night.house.thing(:rocker).strays == 2 and night.house.thing(:chime).strays == 3
  night.make(:nudge)
  night.hurry_to_chime(400)
  night.make(:nudge)
  expect night.house.thing(:rocker).strays == 1 and night.house.thing(:chime).strays == 2
}

type PulseMs = Int where 0 <= it < 1200
type ClickGapMs = Int where 0 <= it <= 500

test "a double click's second half is never a bump" (first_ms: PulseMs, gap_ms: ClickGapMs) {
  var once = standing_at(:radiator)
  once.advance(first_ms)
  was_on_pulse = once.is_on_pulse()
  once.make(:nudge)
  once.advance(gap_ms)
  var twice = copy once
  twice.make(:nudge)

  // It puts one beat right if either half is in time.
  expect twice.house.thing(:radiator).strays
    == if was_on_pulse or once.is_on_pulse() { 2 } else { 3 }

  // Unless it was the second half that did so, the house is just as one click would have left it.
  if was_on_pulse or not once.is_on_pulse() { expect twice.house.things == once.house.things }
}

// Hurrying from the chair to the chime takes 313 ms.
type DashMs = Int where 320 <= it <= 600

test "nudging one thing doesn't change a nudge of the next" (first_ms: PulseMs, dash_ms: DashMs) {
  var chime_only = between_chair_and_chime(first_ms)
  var both = copy chime_only
  both.make(:nudge)
  both.hurry_to_chime(dash_ms)
  both.make(:nudge)
  chime_only.hurry_to_chime(dash_ms)
  chime_only.make(:nudge)
  expect chime_only.last_nudges.has(:chime)
  expect both.house.thing(:chime) == chime_only.house.thing(:chime)
}

// A wait of 0 to 700 ms before a click. Whole hundredths often land just on a limit.
type Hundredths = Int where 0 <= it <= 70
type Lead = wait(Hundredths) | brief_wait(Hundredths) | dash_to_the_other

data Click { source: Source, at_ms: Int, is_lit: Bool, is_bump: Bool }

test "any run of clicks on Nudge does what README.md says" (first_ms: PulseMs, leads: List<Lead>) {
  var night = between_chair_and_chime(first_ms), clicks = List<Click>()
  for lead in leads {
    match lead {
      :wait(hundredths) => night.advance(10 * hundredths)
      :brief_wait(hundredths) => night.advance(3 * hundredths)
      :dash_to_the_other => {
        night.make(:go_to(if night.reached() == :chime { :rocker } else { :chime }))
        night.make(:hurry)
        night.advance(313)
      }
    }

    if night.ending() is not none { break }
    (source, at_ms) = (night.reached(), night.elapsed_ms)
    night.house.thing(source).slip()

    // Nudge is lit for 420 ms, from 160 ms before each pulse.
    is_lit = (at_ms + 160) % 1200 <= 420
    earlier = clicks.filter(click => click.source == source)
    is_first_of_pulse = not earlier.any(click => click.is_lit and at_ms - click.at_ms <= 420)
    is_bump = not is_lit
      and not earlier.any(click => (click.is_lit or click.is_bump) and at_ms - click.at_ms <= 500)
    clicks.push(Click { source, at_ms, is_lit, is_bump })

    var expected = copy night.house
    if is_lit and is_first_of_pulse { expected.thing(source).nudge() }
    if is_bump { expected.thing(source).bump() }
    night.make(:nudge)
    expect night.house.things == expected.things
  }
}

test "a nudge off the pulse makes a noise" {
  var night = standing_at(:radiator)
  night.advance(600)
  var untouched = copy night
  night.make(:nudge)
  night.advance(300)
  untouched.advance(300)
  expect last_heard(night, :radiator) == last_heard(untouched, :radiator) + 30
}

test "the floor squeaks only for someone in a hurry" {
  var night = Night(each(Weather.all), 1)
  night.make(:go_to(:chime))
  night.advance(300)
  expect last_heard(night, :floor) == 0
  night.make(:hurry)
  night.advance(300)
  expect last_heard(night, :floor) == 30
}

test "stopping the clock is even worse than dropping the pan" {
  (source, change, peak) =
    each((Source.clock, Change.silence, 971), (Source.pan, Change.sound, 783))
  var house = House(:still, 1)
  var sleeper = Sleeper(used_to(house))
  house.thing(source).falter(1)

  // Playing the first bar over and over keeps the weather out of it.
  for step in 0..32 {
    if not sleeper.has_given_up() { sleeper.hear(house.play(step % steps_per_bar)) }
  }

  [stir] = sleeper.stirs.in_order() else panic("she should stir once")
  expect stir.cause == Cause { source, change } and stir.unrest == peak
}

test "a house that nobody tends wakes her three times" (weather: Weather, seed: u8) {
  var night = Night(weather, seed)
  night.advance(steps_per_night * step_ms)
  expect night.ending() == :gave_up
  expect night.sleeper.stirs.awakenings[2].step == night.sleeper.diary.size - 1
}

test "a fan that's eased up lets her sleep through a radiator that would have woken her" {
  (notches, awakenings) = each((0, 1), (5, 0))
  var night = Night(:still, 1)
  night.make(:go_to(:fan))
  night.advance(1500)
  for bar in 0..10 {
    if bar < notches { night.make(:louder) }
    night.advance(2400)
  }

  expect night.sleeper.stirs.awakenings.size == awakenings
}

test "in a gale that's tended slowly, a close call is marked though she doesn't settle before waking" {
  ida = follow_advice(:gale, 2, 2500).sleeper
  expect ida.diary[48..164].map(entry => entry.unrest).min() == 489
  expect ida.stirs.in_order().map(stir => (time_at(stir.step), stir.unrest))
    == [("11:30 pm", 986), ("12:42 am", 1043), ("1:10 am", 1085), ("1:39 am", 1020)]
}

// These are quicker than the page's nights, and a brisk player gets through a whole gale.
test "in any weather and at any pace, her night follows from its notes" {
  set_time_limit(120s)
  ida = follow_advice(each(Weather.all), each(0..3), each(400, 3000), each(Windows.all)).sleeper
  outcome =
    sleep_through(List.filled_by(ida.diary.size, step => notes_for(ida.diary[step].beat, step)))

  expect ida.diary.map(entry => entry.unrest) == outcome.unrest
  expect ida.diary.map(entry => entry.is_awake) == outcome.is_awake
  expect ida.diary.map(entry => entry.voices) == outcome.voices
  expect music_percent(ida.diary) == outcome.music_percent
  for visitor in [Source.owl, :dog, :train] {
    expect tally(ida.diary, visitor).startles
      == outcome.startled_by.count(source => source == visitor)
  }

  expect ida.stirs.in_order()
      .map(stir => Peak { step: stir.step, unrest: stir.unrest, cause: stir.cause.describe() })
    == outcome.peaks
}

test "picking a visitor sends the ghost to its hum" {
  (visitor, hum) =
    each((Source.owl, Source.radio), (Source.dog, Source.fan), (Source.train, Source.furnace))
  var night = Night(:still, 1, :open)
  night.make(:go_to(visitor))
  night.advance(4000)
  expect night.walker.reached() == hum
}

test "whatever the player does, the windows add the visitors' calls and change nothing else" (
  weather: Weather,
  seed: u8,
  moves: List<(Move, PulseMs)>,
) {
  // The moves begin shortly before the first visit.
  var open = follow_advice(weather, seed, 400, :open, until: 136)
  var shut = Night { ..open, outdoors: Outdoors(:shut, seed) }
  for (move, wait_ms) in moves + [(:hurry, 1199)] {
    if open.ending() is not none or shut.ending() is not none { break }

    // No hum can be left to fade with the windows shut, so that's done by hand.
    if move == :let_fade and open.allows(move) { shut.house.thing(shut.reached()).let_fade() }
    open.make(move)
    shut.make(move)
    open.advance(3 * wait_ms)
    shut.advance(3 * wait_ms)
  }

  for step in 0..min(open.sleeper.diary.size, shut.sleeper.diary.size) {
    expect open.sleeper.diary[step].beat.heard
      == Outdoors(:open, seed).mixed_with(shut.sleeper.diary[step].beat.heard, step)
  }
}

test "a dog that nobody covers wakes her, and is named as the cause" {
  var night = follow_advice(:still, 8, 400, :open, until: 79)
  expect night.outdoors.visits[0].visitor == :dog
  while night.step() < 208 {
    for thing in copy night.house.things {
      if thing.is_troubled() { night.house.thing(thing.source).turn_to(0) }
    }

    night.advance(step_ms)
  }

  expect night.sleeper.stirs.awakenings.map(stir => stir.cause.describe())
    == ["an unexpected bark from the dog"]
}
