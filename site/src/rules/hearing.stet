// How much one step startles the sleeper, given what she expected and what she heard.
import ./sounds { Loudness, Mix, Source }

// The most that one source can startle her in one step: a full crash out of silence.
pub const max_startle = 625

pub type Startle = Int where 0 <= it <= max_startle

// One step of the night. The speaker plays `heard`, and the sleeper is measured against it.
pub data Beat { expected: Mix, heard: Mix }

// The part of a sound that she was ready for.
pub fn Beat.familiar(self, source: Source) -> Loudness {
  min(@expected.level(source), @heard.level(source))
}

// The loudness below which this source is masked. Only the familiar part of a sound masks another,
// or else two crashes at once would hide each other.
pub fn Beat.cover(self, source: Source) -> Loudness {
  claim every other: Source {
    if can_mask(other, source) { result >= @familiar(other) }
  }

  claim result == 0 or any other: Source { can_mask(other, source) and result == @familiar(other) }

  var loudest: Loudness = 0
  for other in Source.all {
    if can_mask(other, source) { loudest = max(loudest, @familiar(other)) }
  }

  loudest
}

fn can_mask(masker: Source, source: Source) -> Bool {
  masker != source and masker.range == source.range
}

// This is positive for a sound that she didn't expect, and negative for one that she missed.
pub fn Beat.surprise(self, source: Source) -> Int { @heard.level(source) - @expected.level(source) }

// A startle grows with the square of the surprise, which is why many small changes are gentler than
// one large one. But she can't notice more of a sound's energy than rises above its cover.
pub fn Beat.startle(self, source: Source) -> Startle {
  spec heard = @heard.level(source)
  spec expected = @expected.level(source)

  // Any change startles her unless it's wholly masked, and nothing else does.
  claim (result == 0) == (heard == expected or max(heard, expected) <= @cover(source))

  // With nothing to cover it, it's a sixteenth of the difference squared, and half that for a hum.
  claim if @cover(source) == 0 {
    result == ((heard - expected) * (heard - expected)).ceil_div(
      if source.kind == :hum { 32 } else { 16 }
    )
  }

  exposed = max(0, energy(@peak(source)) - energy(@cover(source)))
  noticed = min(energy(@surprise(source).abs()), exposed)

  // A hum has no sharp edge, so each of its steps counts for half.
  if source.kind == :hum { noticed.ceil_div(32) } else { noticed.ceil_div(16) }
}

pub fn Beat.peak(self, source: Source) -> Loudness {
  max(@heard.level(source), @expected.level(source))
}

fn energy(loudness: Loudness) -> Int { loudness * loudness }

// How a source struck her in one step.
pub type Impression = nothing | familiar | masked | sudden | missed

// A startle this small wears off within a step.
const slight_startle = 4

pub fn Beat.impression(self, source: Source) -> Impression {
  if @peak(source) == 0 { return :nothing }

  // Two familiar sounds that are equally loud make a chord, and neither is shown as hidden.
  if @peak(source) <= @cover(source) and @familiar(source) < @cover(source) { return :masked }
  if @startle(source) <= slight_startle { return :familiar }
  if @surprise(source) > 0 { :sudden } else { :missed }
}

// Whatever happens in the other pitch ranges, a source startles her just as much.
pub proof fn only_its_own_range_matters(first: Beat, second: Beat, source: Source) {
  require every other: Source {
    if other.range == source.range {
      first.heard.level(other) == second.heard.level(other)
        and first.expected.level(other) == second.expected.level(other)
    }
  }

  claim first.startle(source) == second.startle(source)
}

// A steady sound hides any change in its own range that's no louder than it is.
pub proof fn a_steady_sound_masks(beat: Beat, masker: Source, source: Source) {
  require masker != source and masker.range == source.range
  require beat.heard.level(masker) == beat.expected.level(masker)
  require max(beat.heard.level(source), beat.expected.level(source)) <= beat.heard.level(masker)
  claim beat.startle(source) == 0
}

// Losing a sound is exactly as bad as gaining it.
pub proof fn silence_startles_like_sound(before: Mix, after: Mix, source: Source) {
  claim Beat { expected: before, heard: after }.startle(source)
    == Beat { expected: after, heard: before }.startle(source)
}

// A change never startles her more among other sounds than it would with nothing to cover it.
pub proof fn masking_does_no_harm(covered: Beat, bare: Beat, source: Source) {
  require bare.cover(source) == 0
  require covered.heard.level(source) == bare.heard.level(source)
  require covered.expected.level(source) == bare.expected.level(source)
  claim covered.startle(source) <= bare.startle(source)
}

// With all else the same, a sound that's further from what she expected never startles her less.
pub proof fn a_larger_change_is_no_gentler(small: Beat, large: Beat, source: Source) {
  spec expected = small.expected.level(source)

  require large.expected.level(source) == expected and large.cover(source) == small.cover(source)
  require expected <= small.heard.level(source) <= large.heard.level(source)
    or expected >= small.heard.level(source) >= large.heard.level(source)

  claim small.startle(source) <= large.startle(source)
}

// A change is never hidden unless a sound in its range, which she both expected and heard, is at
// least as loud. So no sound is hidden by a softer one, by a new one, or by one that has stopped.
pub proof fn only_a_familiar_sound_masks(beat: Beat, source: Source) {
  spec loudness = max(beat.heard.level(source), beat.expected.level(source))

  require beat.heard.level(source) != beat.expected.level(source) and beat.startle(source) == 0

  claim any masker: Source {
    masker != source
      and masker.range == source.range
      and beat.heard.level(masker) >= loudness
      and beat.expected.level(masker) >= loudness
  }
}

// However many sounds break a silence at once, she notices every one.
pub proof fn new_sounds_hide_nothing(heard: Mix, source: Source) {
  require heard.level(source) > 0
  claim Beat { expected: Mix.silence(), heard }.startle(source) > 0
}
