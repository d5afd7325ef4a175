// Turns each step's sounds into notes. Everything in the house is tuned to one lullaby, so it falls
// into music as it falls into time.
import ./hearing { Beat }
import ./sounds { Loudness, PitchRange, Slot, Source, steps_per_bar }

// `pitch` is a MIDI note number. Of its loudness, `familiar` is the part that she expected.
pub data Note { source: Source, pitch: Int, loudness: Loudness, familiar: Loudness }

pub fn notes_for(beat: Beat, step: Size) -> List<Note> {
  // The player is played each sound that she hears, just as loud, and nothing else.
  claim every note in result { note.loudness == beat.heard.level(note.source) }
  claim every source: Source {
    result.count(note => note.source == source)
      == (if beat.heard.level(source) > 0 { 1 } else { 0 })
  }

  // Each note says how much of it she expected, and is pitched in the range where it masks.
  claim every note in result {
    note.familiar == min(note.loudness, beat.expected.level(note.source))
      and is_in_range(note.pitch, note.source.range)
  }

  var notes = List<Note>()
  for index, source in Source.all {
    invariant every other: Source {
      notes.count(note => note.source == other)
        == (if Int(other) < index and beat.heard.level(other) > 0 { 1 } else { 0 })
    }

    loudness = beat.heard.level(source)
    if loudness == 0 { continue }
    notes.push(Note {
      source,
      pitch: pitch_of(source, step),
      loudness,
      familiar: beat.familiar(source),
    })
  }

  notes
}

// The ranges meet at middle C, and at the C two octaves above it.
spec fn is_in_range(pitch: Int, range: PitchRange) -> Bool {
  match range {
    :low => 36 <= pitch < 60
    :middle => 60 <= pitch < 84
    :high => 84 <= pitch < 108
  }
}

// The lullaby has a chord for each bar: D, F♯m, Bm, G, D, Em, G, A. Each is given as its root,
// third and fifth, in semitones above D.
const chords = [
  [0, 4, 7],
  [4, 7, 11],
  [9, 0, 4],
  [5, 9, 0],
  [0, 4, 7],
  [2, 5, 9],
  [5, 9, 0],
  [7, 11, 2],
]

// Each range starts on a D, and has the two octaves above that to itself.
table lowest_pitch(range: PitchRange) -> Int {
  :low    => 38
  :middle => 62
  :high   => 86
}

fn pitch_of(source: Source, step: Size) -> Int {
  chord = chords[step / steps_per_bar % chords.size]
  rung = rung_of(source, step % steps_per_bar)

  // The bass follows the root. The parts above it take the chord's notes from the bottom of their
  // octave, so that they move by small steps from bar to bar.
  ladder: List<Int> = if source.range == :low { chord[..] } else { chord[..].sorted() }
  lowest_pitch(source.range) + ladder[rung % 3] + 12 * (rung / 3)
}

// Which of the chord's notes a source plays. From 3 up, they're in the next octave.
table rung_of(source: Source, slot: Slot) -> Int {
  :clock                     | 0 or 4           => 1
  :tap                       | 3                => 2
  :tap                       | 6                => 1
  :chime                     | 0                => 1
  :chime                     | 1                => 2
  :chime                     | 5                => 3
  :radiator                  | 3                => 1
  :radiator                  | 6                => 2
  :shutter                   | 2 or 7           => 3
  :shutter                   | 5                => 4
  :rocker                    | 0                => 2
  :rocker                    | 4                => 1
  :fridge                    | 3                => 2
  :pipe                      | 2                => 3
  :pipe                      | 6                => 2
  :pipe                      | 7                => 3
  :radio or :fan or :furnace | 1 or 3 or 5 or 7 => 2
  :owl                       | 0 or 2 or 4 or 6 => 1
  :dog                       | 0 or 1 or 4 or 5 => 1
  :train                     | 0 or 2 or 4 or 6 => 3
  :train                     | _                => 2
  _                          | _                => 0
}

pub fn Note.frequency(self) -> F64 { hertz(@pitch) }

// Where a tone starts, if it slides into tune from `bend` times its frequency. That's never past
// the C where two ranges meet, or a short thump would sound as if it were in the range above.
pub fn Note.bent_frequency(self, bend: F64) -> F64 {
  bottom = lowest_pitch(@source.range) - 2
  (@frequency() * bend).clamp(hertz(bottom), hertz(bottom + 24))
}

fn hertz(pitch: Int) -> F64 { 440.0 * (F64(pitch - 69) / 12.0).exp2() }

// A note that she expected rings sweetly and one that she didn't is rough, so the player can hear
// what surprises her. This runs from 0 to 1.
pub fn Note.sweetness(self) -> F64 { F64(@familiar) / F64(@loudness) }
