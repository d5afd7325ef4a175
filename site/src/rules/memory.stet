// What the sleeper expects at each step of the bar, and how she learns it.
import ./sounds { Loudness, Mix, Slot, Source, steps_per_bar }

pub type Memory { expectations: [Mix; steps_per_bar], last_bar: [Mix; steps_per_bar] }

// The memory of someone who has heard this bar over and over.
pub fn Memory.of(bar: [Mix; steps_per_bar]) -> Memory {
  Memory { expectations: bar, last_bar: bar }
}

pub fn Memory.expected(self, slot: Slot) -> Mix { @expectations[slot] }

pub fn Memory.learn(edit self, slot: Slot, heard: Mix) {
  // Whatever repeats, be it a sound or a silence, surprises her less each time.
  claim every source: Source {
    gap_before = ((old self).expected(slot).level(source) - heard.level(source)).abs()
    gap = (@expected(slot).level(source) - heard.level(source)).abs()
    is_repeat = heard.level(source) == (old @last_bar)[slot].level(source)
    if is_repeat and gap_before > 0 { gap < gap_before } else { gap <= gap_before }
  }

  claim every other: Slot {
    other == slot or @expected(other) == (old self).expected(other)
  }

  (expected, last) = (@expectations[slot], @last_bar[slot])
  @expectations[slot] =
    Mix.filled_by(source => adapt(expected.level(source), last.level(source), heard.level(source)))
  @last_bar[slot] = heard
}

// Each hearing closes two fifths of the gap. That's rounded up, so that no gap lasts forever.
fn adapt(expected: Loudness, last: Loudness, heard: Loudness) -> Loudness {
  change = ((heard - expected).abs() * 2).ceil_div(5)
  if heard < expected { return expected - change }

  // A sound has to come twice before she learns it, or she'd be waiting for the pan to fall again.
  if last == 0 { expected } else { expected + change }
}
