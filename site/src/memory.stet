// What the sleeper expects at each step of the bar, and how she learns it.
import ./sounds { Loudness, Mix, Slot, Source, source_count, steps_per_bar }

pub type Memory { bar: [Mix; steps_per_bar] }

pub fn Memory.of(bar: [Mix; steps_per_bar]) -> Memory { Memory { bar } }

pub fn Memory.blank() -> Memory { Memory.of([Mix.silence(); steps_per_bar]) }

pub fn Memory.expected(self, slot: Slot) -> Mix { @bar[slot] }

pub fn Memory.learn(edit self, slot: Slot, heard: Mix) {
  claim every source: Source {
    @expected(slot).level(source)
      == adapt((old self).expected(slot).level(source), heard.level(source))
  }

  claim every other: Slot {
    other == slot or @expected(other) == (old self).expected(other)
  }

  before = @bar[slot]
  @bar[slot] = Mix.filled_by(source => adapt(before.level(source), heard.level(source)))
}

// Each hearing closes two fifths of the gap. That's rounded up, so that no gap lasts forever.
fn adapt(expected: Loudness, heard: Loudness) -> Loudness {
  claim min(expected, heard) <= result <= max(expected, heard)
  claim expected == heard or (result - heard).abs() < (expected - heard).abs()

  change = ((heard - expected).abs() * 2).ceil_div(5)
  if heard > expected { expected + change } else { expected - change }
}
