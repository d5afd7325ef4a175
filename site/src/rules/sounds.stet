// Everything that can make a sound in the night, and the grid of time that it sounds on.

pub const step_ms = 300
pub const steps_per_bar = 8

// A step's place in its bar.
pub type Slot = Int where 0 <= it < steps_per_bar

// The night runs from 11 pm to 6 am, at five minutes a bar.
pub fn time_at(step: Size) -> Text {
  minutes = step * 5 / steps_per_bar
  hour = (10 + minutes / 60) % 12 + 1
  "{hour}:{(minutes % 60).zero_pad(2)} {if minutes < 60 { "pm" } else { "am" }}"
}

pub type Loudness = Int where 0 <= it <= 100

pub table PitchRange | label: Str {
  high               | "High"
  middle             | "Middle"
  low                | "Low"
}

// A rhythm strikes a few times a bar, a hum never lets up, and an accident is soon over. A visitor
// calls from outside, where it can't be tended.
pub type Kind = rhythm | hum | accident | visitor

// `noise` is the word for one of the source's sounds. The visitors have to come last, since a
// source's number is also its place among the house's things.
pub table Source | label: Str      | noise: Str | range: PitchRange | kind: Kind {
  clock          | "Clock"         | "tick"     | :high             | :rhythm
  tap            | "Tap"           | "drip"     | :high             | :rhythm
  chime          | "Wind chime"    | "jangle"   | :high             | :rhythm
  radio          | "Radio"         | "hiss"     | :high             | :hum
  vase           | "Vase"          | "smash"    | :high             | :accident
  radiator       | "Radiator"      | "knock"    | :middle           | :rhythm
  shutter        | "Shutter"       | "clack"    | :middle           | :rhythm
  rocker         | "Rocking chair" | "creak"    | :middle           | :rhythm
  fan            | "Fan"           | "whir"     | :middle           | :hum
  pan            | "Pan"           | "crash"    | :middle           | :accident
  floor          | "Floor"         | "squeak"   | :middle           | :accident
  fridge         | "Refrigerator"  | "shudder"  | :low              | :rhythm
  pipe           | "Water pipe"    | "thump"    | :low              | :rhythm
  furnace        | "Furnace"       | "rumble"   | :low              | :hum
  door           | "Cellar door"   | "slam"     | :low              | :accident
  owl            | "Owl"           | "hoot"     | :high             | :visitor
  dog            | "Dog"           | "bark"     | :middle           | :visitor
  train          | "Train"         | "clank"    | :low              | :visitor
}

pub const source_count = Source.all.size

// The source's name in the middle of a sentence.
pub fn Source.noun(self) -> Text { "the {@label.lower_ascii()}" }

// The hum that can cover this source, which is the one in its pitch range.
pub fn Source.covering_hum(self) -> Source { hum_of(@range) }

table hum_of(range: PitchRange) -> Source {
  :high   => :radio
  :middle => :fan
  :low    => :furnace
}

// How loud each source is during one step. A Mix holds either what sounded or what was expected.
pub type Mix { levels: [Loudness; source_count] }

pub fn Mix.silence() -> Mix { Mix { levels: [0; source_count] } }

pub fn Mix.of(sounds: [(Source, Loudness)]) -> Mix {
  var mix = Mix.silence()
  for (source, loudness) in sounds { mix.set(source, loudness) }
  mix
}

pub fn Mix.filled_by(level_of: fn(Source) -> Loudness) -> Mix {
  var mix = Mix.silence()
  for source in Source.all { mix.set(source, level_of(source)) }
  mix
}

pub fn Mix.level(self, source: Source) -> Loudness { @levels[Int(source)] }

pub fn Mix.set(edit self, source: Source, loudness: Loudness) { @levels[Int(source)] = loudness }
