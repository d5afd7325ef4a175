// All the things in the house, and the troubles that the weather brings them.
import random { Rng }
import ./sounds { Mix, Source, steps_per_bar }
import ./thing { Thing }

pub const bars_per_night = 84

// Nothing new goes wrong in the last few bars, so that a good night's music can play out.
const last_troubled_bar = 74

// Something goes wrong every `trouble_bars`. Every `newcomer_bars` that's a new noise, until
// `newcomers` of them have started. A noise that acts up grows by a notch every `swell_bars`.
pub table Weather | trouble_bars: Int | newcomer_bars: Int | newcomers: Int | swell_bars: Int {
  still           | 6                 | 12                 | 5              | 5
  frost           | 4                 | 8                  | 6              | 3
  gale            | 3                 | 9                  | 7              | 2
}

const arrival_order: List<Source> = [:radiator, :fridge, :tap, :rocker, :chime, :pipe, :shutter]

// There's this much warning before something falls or stops, which is enough to tiptoe anywhere.
pub const warning_steps = 4 * steps_per_bar

pub type House { pub readonly weather: Weather, pub readonly things: List<Thing>, rng: Rng }

// Each thing is at its source's number. A House can't claim this, since it lends its things out.
pub spec fn House.is_in_order(self) -> Bool {
  every index, thing in @things { Int(thing.source) == index }
}

// At bedtime only the clock is going.
pub fn House.new(weather: Weather, seed: Int) -> House {
  indoors = Source.all.filter(source => source.kind != :visitor)
  things = indoors.map(source => Thing(source, level: if source == :clock { 60 } else { 0 }))
  House { weather, things, rng: random.new(seed) }
}

pub fn House.thing(self, source: Source) -> edit Thing { @things[Int(source)] }

// Moves on to this step of the night, and returns all that sounds during it.
pub fn House.play(edit self, step: Size) -> Mix {
  proved require @is_in_order()
  claim @is_in_order() and @things.size == old @things.size
  claim every source: Source {
    if source.kind == :visitor { result.level(source) == 0 }
  }

  // Whatever the weather does, each fade goes on by a step, and a hum sounds as loud as it's set.
  claim every index, thing in @things {
    thing.carries_on_from((old @things)[index], 1)
      and (thing.source.kind != :hum or result.level(thing.source) == thing.level)
  }

  slot = step % steps_per_bar
  if slot == 0 { @make_trouble(step / steps_per_bar) }

  var mix = Mix.silence()
  for edit thing in @things { mix.set(thing.source, thing.play(slot, edit @rng)) }
  mix
}

fn House.make_trouble(edit self, bar: Size) {
  proved require @is_in_order()

  if bar % @weather.trouble_bars != 1 or bar > last_troubled_bar { return }

  newcomer = bar / @weather.newcomer_bars
  if bar % @weather.newcomer_bars == 1 and newcomer < @weather.newcomers {
    @thing(arrival_order[newcomer]).act_up(@weather.swell_bars)
  } else if @rng.choice(@things.filter(can_go_wrong)) is some(victim) {
    @upset(victim.source)
  }
}

fn can_go_wrong(thing: Thing) -> Bool {
  is_in_play = match thing.source.kind {
    :rhythm => not thing.is_dormant
    :hum => thing.is_on() and not thing.is_fading()
    :accident => thing.source != :floor
    :visitor => false
  }

  is_in_play and not thing.is_troubled()
}

// A rhythm that was turned off starts up again out of time, even the clock. While the clock is
// going it keeps good time, and only ever runs down.
fn House.upset(edit self, source: Source) {
  proved require @is_in_order() and Int(source) < @things.size and can_go_wrong(@thing(source))

  is_mild = @rng.chance(0.5)
  edit thing = @thing(source)
  if source.kind == :rhythm and not thing.is_on() {
    thing.act_up(@weather.swell_bars)
  } else if source.kind != :rhythm or source == :clock or (source == :fridge and is_mild) {
    thing.falter(warning_steps)
  } else if is_mild {
    thing.slip()
  } else {
    thing.act_up(@weather.swell_bars)
  }
}
