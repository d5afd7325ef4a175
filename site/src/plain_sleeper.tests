// A plain model of the sleeper, which is given only the notes that the speaker played. It shares no
// code with the real one, so that one slip can't change both.
import ./rules/sounds { Source }
import ./rules/tune { Note }

pub data Outcome {
  unrest: List<Int> = [],
  is_awake: List<Bool> = [],
  causes: List<Text> = [],
  voices: List<List<Source>> = [],
  peaks: List<Peak> = [],
  music_percent: Int = 0,
  // The source of each sound that added to her unrest.
  startled_by: List<Source> = [],
}

// The first step at the top of a spell that got at least halfway to waking her.
pub data Peak { step: Int, unrest: Int, cause: Text }

type Sound { heard: Int, expected: Int }

pub fn sleep_through(played: [List<Note>]) -> Outcome {
  steps = with_expectations(played)

  // `blame` has one item for each unit of unrest, oldest first.
  var outcome = Outcome {}, blame = Deque<Text>(), woke_at = -99
  var spell = List<Peak>()
  for step, sounds in steps {
    voices = Source.all.filter(source => sings(steps[max(0, step - 7)..step + 1], source))
    if step > woke_at + 31 {
      for _ in 0..5 + blame.size / 50 + voices.size { _ = blame.pop_front() }
      for source in Source.all {
        before = blame.size
        for _ in 0..startle(sounds, source) { blame.push_back(cause(sounds, source)) }
        if blame.size > before and sounds[Int(source)].heard > 0 {
          outcome.startled_by.push(source)
        }
      }
    }

    outcome.unrest.push(blame.size)
    outcome.voices.push(voices)
    if blame.size >= 500 {
      spell.push(Peak { step, unrest: blame.size, cause: commonest(blame) })
    }

    is_close_call = spell.any(peak => peak.unrest >= 700)
    if blame.size < 400 or (is_close_call and blame.size < 500) or step == steps.size - 1 {
      if spell.max_by(peak => peak.unrest) is some(top) { outcome.peaks.push(top) }
      spell.clear()
    }

    if blame.size >= 1000 {
      outcome.causes.push(commonest(replace(edit blame, Deque<Text>())))
      woke_at = step
    }

    // She's awake for the step when she wakes, and the 31 after it.
    outcome.is_awake.push(step <= woke_at + 31)
  }

  outcome.music_percent = 100 * outcome.voices.sum(voices => voices.size) / rhythm_steps(played)
  outcome
}

// At each step, every rhythm that has been heard so far could have been in the music.
fn rhythm_steps(played: [List<Note>]) -> Int {
  var started = Set<Source>(), total = 0
  for notes in played {
    for note in notes {
      if note.source.kind == :rhythm { _ = started.add(note.source) }
    }

    total += started.size
  }

  total
}

fn with_expectations(played: [List<Note>]) -> List<List<Sound>> {
  var steps = List<List<Sound>>()
  for step, notes in played {
    sounds = Source.all[..].map(source => Sound {
      heard: notes.first_where(note => note.source == source)?.loudness else 0,
      expected: expectation(steps, step, source),
    })

    steps.push(sounds)
  }

  steps
}

fn expectation(steps: [List<Sound>], step: Int, source: Source) -> Int {
  at_bedtime = if source == :clock and step % 2 == 0 { 60 } else { 0 }
  if step < 8 { return at_bedtime }
  last = steps[step - 8][Int(source)]
  heard_before = if step < 16 { at_bedtime } else { steps[step - 16][Int(source)].heard }
  if last.heard > last.expected and source.kind == :hum {
    return last.heard - (last.heard - last.expected) / 5
  }

  if last.heard > last.expected and heard_before == 0 { return last.expected }
  last.heard + (last.expected - last.heard) * 3 / 5
}

fn cover(sounds: [Sound], source: Source) -> Int {
  rivals = Source.all.filter(other => other != source and other.range == source.range)
  rivals.map(other => min(sounds[Int(other)].heard, sounds[Int(other)].expected)).max() else 0
}

fn startle(sounds: [Sound], source: Source) -> Int {
  Sound { heard, expected } = sounds[Int(source)]
  exposed = max(heard, expected).pow(2) - cover(sounds, source).pow(2)
  exposed.clamp(0, (heard - expected).pow(2)).ceil_div(if source.kind == :hum { 32 } else { 16 })
}

fn sings(bar: [List<Sound>], source: Source) -> Bool {
  at = Int(source)
  source.kind == :rhythm
    and bar.any(sounds => sounds[at].heard > max(19, cover(sounds, source)))
    and bar.all(sounds => (sounds[at].heard - sounds[at].expected).abs() <= 10)
}

fn cause(sounds: [Sound], source: Source) -> Text {
  Sound { heard, expected } = sounds[Int(source)]
  if heard > expected { return "an unexpected {source.noise} from {source.noun()}" }
  "the missing {source.noise} of {source.noun()}"
}

fn commonest(take blame: Deque<Text>) -> Text {
  var counts = Map<Text, Int>()
  while blame.pop_front() is some(text) { counts.get_or_insert(text, 0) += 1 }
  counts.keys().max_by(text => counts.get(text) else 0) else panic("nothing is to blame")
}
