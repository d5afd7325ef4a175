// What a night amounted to: when each voice sang, when she lay awake, and how many stars it earned.
import ./night { Night }
import ./outdoors { Visit }
import ./sleeper { Entry }
import ./sounds { Source }
import ./stirs { waking_unrest }

// The steps from `start` up to, but not including, `end`.
pub data Passage { key start: Int, end: Int }

// The stretches of the night in which this source was part of the music.
pub fn passages(diary: [Entry], source: Source) -> List<Passage> {
  claim every step: Int {
    covers(result, step) == (0 <= step < diary.size and diary[step].voices.has(source))
  }

  stretches(diary, entry => entry.voices.has(source))
}

pub fn stretches_awake(diary: [Entry]) -> List<Passage> {
  claim every step: Int {
    covers(result, step) == (0 <= step < diary.size and diary[step].is_awake)
  }

  stretches(diary, entry => entry.is_awake)
}

spec fn covers(found: [Passage], step: Int) -> Bool {
  any passage in found { passage.start <= step < passage.end }
}

fn stretches(diary: [Entry], is_included: fn(Entry) -> Bool) -> List<Passage> {
  claim every step: Int {
    covers(result, step) == (0 <= step < diary.size and is_included(diary[step]))
  }

  var found = List<Passage>()
  for step, entry in diary {
    invariant every passage in found { passage.start < passage.end }

    // The passages so far cover just the included steps that are done.
    invariant every other: Int {
      covers(found, other) == (0 <= other < step and is_included(diary[other]))
    }

    if not is_included(entry) { continue }
    if found.last()?.end == step {
      found[found.size - 1].end += 1
    } else {
      found.push(Passage { start: step, end: step + 1 })
    }
  }

  found
}

// The rhythms that have sounded at all.
pub fn players(diary: [Entry]) -> List<Source> {
  claim every source: Source {
    result.has(source)
      == (source.kind == :rhythm and diary.any(entry => entry.beat.heard.level(source) > 0))
  }

  claim every source: Source { result.count(player => player == source) <= 1 }

  Source.all.filter(source => source.kind == :rhythm and steps_since_entrance(diary, source) > 0)
}

fn steps_since_entrance(diary: [Entry], source: Source) -> Int {
  claim 0 <= result <= diary.size
  claim every entry in diary[..diary.size - result] { entry.beat.heard.level(source) == 0 }
  claim result == 0 or diary[diary.size - result].beat.heard.level(source) > 0

  diary.size - (diary.find_where(entry => entry.beat.heard.level(source) > 0) else diary.size)
}

// How much of their time the rhythms spent in the music. Each counts from its first sound, so
// silencing one doesn't help.
pub fn music_percent(diary: [Entry]) -> Int {
  spec sung = diary.sum(entry => entry.voices.size)
  spec time = players(diary).sum(source => steps_since_entrance(diary, source))

  // It's rounded down, so it never shows a share that wasn't reached.
  claim if time == 0 { result == 0 } else { result * time <= 100 * sung < (result + 1) * time }

  possible = players(diary).sum(source => steps_since_entrance(diary, source))
  if possible == 0 { 0 } else { 100 * diary.sum(entry => entry.voices.size) / possible }
}

// The visits whose first step has sounded.
pub fn visits_begun(night: Night) -> List<Visit> {
  claim every visit in result { night.outdoors.visits.has(visit) }
  claim every visit in night.outdoors.visits {
    result.has(visit) == (visit.start < night.sleeper.diary.size)
  }

  night.outdoors.visits.filter(visit => visit.start < night.sleeper.diary.size)
}

// How often a visitor called, and how many of those calls added to her unrest.
pub data Tally { calls: Int, startles: Int }

pub fn tally(diary: [Entry], visitor: Source) -> Tally {
  claim result.calls == diary.count(entry => entry.beat.heard.level(visitor) > 0)
  claim 0 <= result.startles <= result.calls

  calls = diary.filter(entry => entry.beat.heard.level(visitor) > 0)

  // Nothing adds to her unrest while she lies awake, but the step that wakes her does.
  startles = calls.count(
    entry => entry.beat.startle(visitor) > 0
      and (not entry.is_awake or entry.unrest >= waking_unrest)
  )
  Tally { calls: calls.size, startles }
}

const musical_percent = 75

pub table Star | label: Str {
  dawn         | "Reach the morning"
  unbroken     | "Never wake her"
  musical      | "Make a whole night 75% music"
}

pub fn stars(night: Night) -> List<Star> {
  spec diary = night.sleeper.diary
  spec is_morning = diary.size == 672 and night.sleeper.stirs.awakenings.size < 3

  // Each star is earned once, and just when its label says.
  claim every star: Star { result.count(other => other == star) <= 1 }
  claim result.has(:dawn) == is_morning
  claim result.has(:unbroken) == (is_morning and diary.all(entry => not entry.is_awake))
  claim result.has(:musical) == (is_morning and music_percent(diary) >= 75)

  if night.ending() != :dawn { return [] }
  var earned: List<Star> = [:dawn]
  if night.sleeper.stirs.awakenings.is_empty() { earned.push(:unbroken) }
  if music_percent(night.sleeper.diary) >= musical_percent { earned.push(:musical) }
  earned
}
