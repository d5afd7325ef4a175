// What a night amounted to: when each voice sang, when she lay awake, and how many stars it earned.
import ./night { Night }
import ./sleeper { Entry }
import ./sounds { Source }

// The steps from `start` up to, but not including, `end`.
pub data Passage { key start: Int, end: Int }

// The stretches of the night in which this source was part of the music.
pub fn passages(diary: [Entry], source: Source) -> List<Passage> {
  stretches(diary, entry => entry.voices.has(source))
}

pub fn stretches_awake(diary: [Entry]) -> List<Passage> {
  stretches(diary, entry => entry.is_awake)
}

fn stretches(diary: [Entry], is_included: fn(Entry) -> Bool) -> List<Passage> {
  var found = List<Passage>()
  for step, entry in diary {
    if not is_included(entry) { continue }
    if found.last()?.end == step {
      found[found.size - 1].end += 1
    } else {
      found.push(Passage { start: step, end: step + 1 })
    }
  }

  found
}

// The rhythms that have sounded at all.
pub fn players(diary: [Entry]) -> List<Source> {
  Source.all.filter(source => source.kind == :rhythm and steps_since_entrance(diary, source) > 0)
}

fn steps_since_entrance(diary: [Entry], source: Source) -> Int {
  diary.size - (diary.find_where(entry => entry.beat.heard.level(source) > 0) else diary.size)
}

// How much of their time the rhythms spent in the music. Each counts from its first sound, so
// silencing one doesn't help.
pub fn music_percent(diary: [Entry]) -> Int {
  possible = players(diary).sum(source => steps_since_entrance(diary, source))
  if possible == 0 { 0 } else { 100 * diary.sum(entry => entry.voices.size) / possible }
}

const musical_percent = 75

pub table Star | label: Str {
  dawn         | "Reach the morning"
  unbroken     | "Never wake her"
  musical      | "Make a whole night 75% music"
}

pub fn stars(night: Night) -> List<Star> {
  if night.ending() != :dawn { return [] }
  var earned: List<Star> = [:dawn]
  if night.sleeper.stirs.awakenings.is_empty() { earned.push(:unbroken) }
  if music_percent(night.sleeper.diary) >= musical_percent { earned.push(:musical) }
  earned
}
