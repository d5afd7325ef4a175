// Letting a hum fade. The dog's visit ends at step 400, which is 3:10 am, and an hour is 96 steps.
import ./advice { Condition, condition_of, next_errand }
import ./house { House }
import ./memory { Memory }
import ./night { Move, Night }
import ./sleeper { Sleeper }
import ./sounds { Mix, Source, time_at }
import ./staging { last_heard, open_night, thing_in, wait_in_calm, walk_in_calm }

expect [392, 408, 424, 504, 512, 520].map(step => time_at(step))
  == ["3:05 am", "3:15 am", "3:25 am", "4:15 am", "4:20 am", "4:25 am"]

// The dog came at 2:30 am, and the fan is at four notches.
fn at_the_fan(step: Int) -> Night {
  var night = open_night([:owl, :dog, :train], 335)
  thing_in(edit night, :radiator).turn_to(30)
  night.make(:go_to(:fan))
  wait_in_calm(edit night, step)
  expect night.walker.reached() == :fan and last_heard(night, :fan) == 40
  night
}

test "a fan that's left to fade at 3:15 reads fading until it's off, which it is by 4:15" {
  var night = at_the_fan(408)
  expect condition_of(night, :fan) == :no_longer_needed
  night.make(:let_fade)
  expect condition_of(night, :fan) == :fading and not Condition.fading.is_trouble
  expect not night.allows(:let_fade)
  night.make(:go_to(:clock))
  for step in 409..=504 {
    before = last_heard(night, :fan)
    wait_in_calm(edit night, step)
    expect before - 1 <= last_heard(night, :fan) <= before
    expect condition_of(night, :fan) == if last_heard(night, :fan) > 0 { :fading } else { :off }
  }

  expect last_heard(night, :fan) == 0 and night.house.thing(:fan).level == 0
}

test "a hum can't be left to fade while its visitor is there, or from across the room" {
  var night = at_the_fan(each(392, 399))
  expect not night.allows(:let_fade)
  wait_in_calm(edit night, 400)
  expect night.allows(:let_fade)
  night.make(:go_to(:clock))
  wait_in_calm(edit night, 401)
  night.make(:go_to(:fan))
  night.make(:let_fade)
  expect condition_of(night, :fan) == :no_longer_needed
}

test "with the windows shut, a fan at four notches can never be left to fade" {
  var night = Night(:still, 1)
  night.make(:go_to(:fan))
  wait_in_calm(edit night, 7)
  for _ in 0..4 { night.make(:louder) }
  for step in 8..671 {
    wait_in_calm(edit night, step)
    expect last_heard(night, :fan) == 40 and not night.allows(:let_fade)
  }

  expect night.ending() is none
}

test "a radiator that the fan drowned is back in the music by 4:20" {
  var night = at_the_fan(408)
  expect night.house.thing(:radiator).level == 30 and condition_of(night, :radiator) == :drowned
  night.make(:let_fade)

  // It comes back as the fan goes, and doesn't wait until that's off.
  wait_in_calm(edit night, 440)
  expect condition_of(night, :radiator) == :singing and condition_of(night, :fan) == :fading
  wait_in_calm(edit night, 512)
  expect condition_of(night, :radiator) == :singing
}

test "Softer, Louder or Stop at 3:25 ends the fade, and leaves the fan on a whole notch" {
  (move, level) = each((Move.louder, 40), (Move.softer, 30), (Move.stop, 0))
  var night = at_the_fan(408)
  night.make(:let_fade)
  wait_in_calm(edit night, 424)
  expect last_heard(night, :fan) == 36
  night.make(move)
  expect condition_of(night, :fan) == if level > 0 { :no_longer_needed } else { :missed }
  for step in 425..=520 {
    wait_in_calm(edit night, step)
    expect last_heard(night, :fan) == level
  }
}

test "a fan that's about to stop has to be kept going before it can fade" {
  var night = at_the_fan(408)
  thing_in(edit night, :fan).falter(32)
  night.make(:let_fade)
  expect condition_of(night, :fan) == :stopping
  night.make(:rescue)
  expect condition_of(night, :fan) == :no_longer_needed and night.house.thing(:fan).level == 40
  night.make(:let_fade)
  expect condition_of(night, :fan) == :fading
}

test "a fan that has faded is an ordinary hum when it's turned on again" {
  var night = at_the_fan(408)
  night.make(:let_fade)
  wait_in_calm(edit night, 504)
  night.make(:louder)
  wait_in_calm(edit night, 540)
  expect last_heard(night, :fan) == 10 and condition_of(night, :fan) == :covering
}

// It's 3:15 am, and the ghost is at the clock. The fan is at four notches, and the furnace has been
// left on too.
fn with_two_hums_left_on(order: [Source], furnace: Int) -> Night {
  var night = open_night(order, 200)
  thing_in(edit night, :fan).turn_to(40)
  thing_in(edit night, :furnace).turn_to(furnace)
  for thing in copy night.house.things {
    edit upset = thing_in(edit night, thing.source)
    upset.rescue()
    upset.turn_to(thing.level)
    for _ in 0..thing.strays { upset.nudge() }
  }

  night.make(:go_to(:clock))
  wait_in_calm(edit night, 408)
  night
}

test "N goes to whatever has a red flag, and then to each hum that's no longer needed" {
  var night = with_two_hums_left_on([:train, :dog, :owl], 50)
  thing_in(edit night, :tap).slip()
  expect condition_of(night, :tap) == :out_of_time and next_errand(night) == :tap

  // It doesn't call the ghost away from a thing that still has its flag.
  walk_in_calm(edit night, :tap)
  expect next_errand(night) is none
  for _ in 0..3 { thing_in(edit night, :tap).nudge() }
  expect next_errand(night) == :furnace

  walk_in_calm(edit night, :furnace)
  night.make(:let_fade)
  expect next_errand(night) == :fan
  walk_in_calm(edit night, :fan)
  night.make(:let_fade)
  night.make(:go_to(:clock))
  expect [Source.fan, :furnace].all(hum => condition_of(night, hum) == :fading)
  expect next_errand(night) is none
}

test "of two such hums N picks the louder, or else the one whose visitor left first" {
  (first, second, furnace, pick) = each(
    (Source.train, Source.dog, 50, Source.furnace),
    (Source.train, Source.dog, 40, Source.furnace),
    (Source.train, Source.dog, 30, Source.fan),
    (Source.dog, Source.train, 50, Source.furnace),
    (Source.dog, Source.train, 40, Source.fan),
    (Source.dog, Source.train, 30, Source.fan),
  )
  var night = with_two_hums_left_on([first, second, :owl], furnace)
  expect next_errand(night) == pick

  // From there it leads to the other.
  night.make(:go_to(pick))
  expect next_errand(night) == if pick == :fan { Source.furnace } else { Source.fan }
}

test "the weather leaves a fading hum alone, though it stops others" {
  (is_fading, stops) = each((true, false), (false, true))
  var has_faltered = false
  for seed in 0..20 {
    var house = House(:gale, seed)
    house.thing(:fan).turn_to(50)
    if is_fading { house.thing(:fan).let_fade() }
    for step in 0..96 {
      _ = house.play(step)
      if house.thing(:fan).countdown is not none { has_faltered = true }
    }
  }

  expect has_faltered == stops
}

// Someone who's used to this house. Playing its first bar over and over keeps the weather out.
fn settled_in(take house: House) -> Sleeper {
  var bar = [Mix.silence(); 8]
  for slot in 0..8 { bar[slot] = house.play(slot) }
  Sleeper(Memory.of(bar))
}

test "in a steady house, no fade raises her meter, even two at once with no music to lull her" {
  set_time_limit(120s)
  (hums, clock) = each(([Source.fan, :furnace][..], 0), ([Source.radio, :fan, :furnace][..], 60))
  (level, first_step) = (each(10, 20, 30, 40, 50), each(8..16))
  var house = House(:still, 1)
  house.thing(:clock).turn_to(clock)
  for hum in hums { house.thing(hum).turn_to(level) }
  var ida = settled_in(house)
  for step in 0..first_step + 128 {
    for hum in hums {
      if step == first_step { house.thing(hum).let_fade() }
      if step == first_step + 96 { expect not house.thing(hum).is_on() }
    }

    ida.hear(house.play(step % 8))
    expect ida.wakefulness() == 0
  }
}

test "nor does one that begins just as its visitor leaves, while she's still listening for it" {
  (visitor, level) = (each(Source.owl, Source.dog, Source.train), each(40, 50))
  hum = visitor.covering_hum()
  var house = House(:still, 1)
  house.thing(hum).turn_to(level)
  var ida = settled_in(house)

  // At worst it called on the same step of every bar. Here it does on all of them.
  for step in 0..192 {
    var heard = house.play(step % 8)
    if step < 64 { heard.set(visitor, 40) }
    ida.hear(heard)
    if step == 64 { house.thing(hum).let_fade() }
    expect ida.wakefulness() == 0
  }
}
