// The visitors who come when the windows are open. All that they do is drawn at bedtime, so nothing
// in the night can change it.
import random { Rng }
import ./sounds { Loudness, Mix, Source, steps_per_bar }

pub type Windows = shut | open

const visitors: List<Source> = Source.all.filter(source => source.kind == :visitor)

// These are 12:30, 2:30 and 4:30 am.
const starting_bars: List<Size> = [18, 42, 66]

const bars_per_visit = 8
const steps_of_notice = 8 * steps_per_bar

pub const call_loudness = 40

// `bars` says on which steps the visitor calls.
pub type Visit {
  pub readonly key visitor: Source,
  pub readonly start: Size,
  bars: List<[Bool; steps_per_bar]>,
}

fn Visit.new(visitor: Source, start: Size, edit rng: Rng) -> Visit {
  var bars = List<[Bool; steps_per_bar]>()
  for _ in 0..bars_per_visit {
    var calls = [true, true, true, true, false, false, false, false]
    rng.shuffle(edit calls)
    bars.push(calls)
  }

  Visit { visitor, start, bars }
}

// The first step after it.
pub fn Visit.end(self) -> Size { @start + bars_per_visit * steps_per_bar }

pub fn Visit.is_under_way(self, step: Size) -> Bool { @start <= step < @end() }

fn Visit.calls_at(self, step: Size) -> Bool {
  @is_under_way(step) and @bars[(step - @start) / steps_per_bar][step % steps_per_bar]
}

pub type Outdoors { pub readonly windows: Windows, pub readonly visits: List<Visit> }

pub fn Outdoors.new(windows: Windows, seed: Int) -> Outdoors {
  if windows == :shut { return Outdoors { windows, visits: [] } }

  // The house draws from stream 0, so its troubles don't depend on the windows.
  var rng = random.stream(seed, 1), order = copy visitors, visits = List<Visit>()
  rng.shuffle(edit order)
  for index, visitor in order {
    visits.push(Visit(visitor, starting_bars[index] * steps_per_bar, edit rng))
  }

  Outdoors { windows, visits }
}

// The visit that the player is being warned of, or that's under way.
pub fn Outdoors.announced(self, step: Size) -> Visit? {
  @visits.first_where(visit => visit.start - steps_of_notice <= step < visit.end())
}

// Adds any call at this step to the sounds of the house.
pub fn Outdoors.mixed_with(self, take sounds: Mix, step: Size) -> Mix {
  for visit in @visits {
    if visit.calls_at(step) { sounds.set(visit.visitor, call_loudness) }
  }

  sounds
}
