// What the sleeper expects at each step of the bar, and how she learns it.
import ./sounds { Kind, Loudness, Mix, Slot, Source, steps_per_bar }

pub type Memory { expectations: [Mix; steps_per_bar], last_bar: [Mix; steps_per_bar] }

// The memory of someone who has heard this bar over and over.
pub fn Memory.of(bar: [Mix; steps_per_bar]) -> Memory {
  Memory { expectations: bar, last_bar: bar }
}

pub fn Memory.expected(self, slot: Slot) -> Mix { @expectations[slot] }

pub fn Memory.learn(edit self, slot: Slot, heard: Mix) {
  // Whatever repeats, be it a sound or a silence, surprises her less each time. A repeat closes at
  // least two fifths of the gap, so nine of them close even the widest.
  claim every source: Source {
    gap_before = ((old self).expected(slot).level(source) - heard.level(source)).abs()
    gap = (@expected(slot).level(source) - heard.level(source)).abs()
    if heard.level(source) == (old @last_bar)[slot].level(source) { 5 * gap <= 3 * gap_before }
  }

  // She never overshoots, and so can't come to miss more of a sound than there ever was.
  claim every source: Source {
    (before, now) = ((old self).expected(slot).level(source), heard.level(source))
    min(before, now) <= @expected(slot).level(source) <= max(before, now)
  }

  // She never waits for a crash to come again, or for anything but a hum that she has heard once.
  claim every source: Source {
    if source.kind != :hum and (old @last_bar)[slot].level(source) == 0 {
      @expected(slot).level(source) <= (old self).expected(slot).level(source)
    }
  }

  // She remembers what she heard, so that she knows it when it repeats.
  claim @last_bar[slot] == heard

  claim every other: Slot {
    other == slot
      or (@expected(other) == (old self).expected(other)
        and @last_bar[other] == (old @last_bar)[other])
  }

  (expected, last) = (@expectations[slot], @last_bar[slot])
  @expectations[slot] = Mix.filled_by(
    source => adapt(source.kind, expected.level(source), last.level(source), heard.level(source))
  )
  @last_bar[slot] = heard
}

// This is for claims, which can't call a function that edits.
pub fn Memory.having_learned(self, slot: Slot, heard: Mix) -> Memory {
  var later = copy self
  later.learn(slot, heard)
  later
}

// Each hearing closes part of the gap between what she expected and what she heard.
fn adapt(kind: Kind, expected: Loudness, last: Loudness, heard: Loudness) -> Loudness {
  if heard < expected { return expected - fifths(2, expected - heard) }

  // A hum repeats on every step, so she takes to it quickly.
  if kind == :hum { return expected + fifths(4, heard - expected) }

  // Any other sound has to come twice, or she'd be waiting for the pan to fall again.
  if last == 0 { expected } else { expected + fifths(2, heard - expected) }
}

// This rounds up, so that no gap lasts forever.
fn fifths(count: Int, gap: Loudness) -> Int { (gap * count).ceil_div(5) }
