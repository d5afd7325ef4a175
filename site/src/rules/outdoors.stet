// The visitors who come when the windows are open. All that they do is drawn at bedtime, so nothing
// in the night can change it.
import random { Rng }
import ./hearing { Beat }
import ./sounds { Loudness, Mix, Source, steps_per_bar }

pub type Windows = shut | open

const visitors: List<Source> = Source.all.filter(source => source.kind == :visitor)

// These are 12:30, 2:30 and 4:30 am.
const starting_bars: List<Size> = [18, 42, 66]

const bars_per_visit = 8
const steps_of_notice = 8 * steps_per_bar

pub const call_loudness = 40

// `bars` says on which steps the visitor calls.
pub type Visit {
  pub readonly key visitor: Source,
  pub readonly start: Size,
  bars: List<[Bool; steps_per_bar]>,
}
  // It lasts for eight bars, and calls on four steps of each.
  claim @visitor.kind == :visitor and @start % 8 == 0 and @bars.size == 8
  claim every bar in @bars { bar.count(is_call => is_call) == 4 }

fn Visit.new(visitor: Source, start: Size, edit rng: Rng) -> Visit {
  require visitor.kind == :visitor and start % steps_per_bar == 0

  var bars = List<[Bool; steps_per_bar]>()
  for _ in 0..bars_per_visit {
    var calls = [true, true, true, true, false, false, false, false]
    rng.shuffle(edit calls)
    bars.push(calls)
  }

  Visit { visitor, start, bars }
}

// The first step after it.
pub fn Visit.end(self) -> Size { @start + bars_per_visit * steps_per_bar }

pub fn Visit.is_under_way(self, step: Size) -> Bool { @start <= step < @end() }

fn Visit.calls_at(self, step: Size) -> Bool {
  @is_under_way(step) and @bars[(step - @start) / steps_per_bar][step % steps_per_bar]
}

pub type Outdoors { pub readonly windows: Windows, pub readonly visits: List<Visit> }
  // With the windows open each visitor comes once, at 12:30, 2:30 or 4:30 am. Otherwise none does.
  claim @visits.size == if @windows == :open { 3 } else { 0 }
  claim every index, visit in @visits { visit.start == 144 + 192 * index }
  claim every later in 0..@visits.size {
    every earlier in 0..later { @visits[earlier].visitor != @visits[later].visitor }
  }

// Whether this source is a visitor that was drawn to call at this step.
pub spec fn Outdoors.has_call(self, source: Source, step: Int) -> Bool {
  any visit in @visits {
    visit.visitor == source
      and visit.start <= step < visit.start + 64
      and visit.bars[(step - visit.start) / 8][step % 8]
  }
}

pub fn Outdoors.new(windows: Windows, seed: Int) -> Outdoors {
  claim result.windows == windows

  if windows == :shut { return Outdoors { windows, visits: [] } }

  // The house draws from stream 0, so its troubles don't depend on the windows.
  var rng = random.stream(seed, 1), order = copy visitors, visits = List<Visit>()
  rng.shuffle(edit order)
  for index, visitor in order {
    visits.push(Visit(visitor, starting_bars[index] * steps_per_bar, edit rng))
  }

  Outdoors { windows, visits }
}

// The visit that the player is being warned of, or that's under way.
pub fn Outdoors.announced(self, step: Size) -> Visit? {
  // Each visit is announced for the 64 steps before it and the 64 that it lasts, and only then.
  claim every visit in @visits {
    (result == some(visit)) == (visit.start - 64 <= step < visit.start + 64)
  }

  claim if result is some(visit) { @visits.has(visit) }

  @visits.first_where(visit => visit.start - steps_of_notice <= step < visit.end())
}

// Adds any call at this step to the sounds of the house.
pub fn Outdoors.mixed_with(self, take sounds: Mix, step: Size) -> Mix {
  claim every source: Source {
    result.level(source) == if @has_call(source, step) { 40 } else { (old sounds).level(source) }
  }

  for visit in @visits {
    if visit.calls_at(step) { sounds.set(visit.visitor, call_loudness) }
  }

  sounds
}

pub spec fn is_quiet_outside(mix: Mix) -> Bool {
  every source in Source.all {
    if source.kind == :visitor { mix.level(source) <= 40 }
  }
}

pub spec fn hums_cover_visitors(beat: Beat) -> Bool {
  covers(beat, :radio, :owl) and covers(beat, :fan, :dog) and covers(beat, :furnace, :train)
}

spec fn covers(beat: Beat, hum: Source, visitor: Source) -> Bool {
  if beat.expected.level(hum) >= 40 and beat.heard.level(hum) >= 40 {
    beat.startle(visitor) == 0
  } else {
    true
  }
}
