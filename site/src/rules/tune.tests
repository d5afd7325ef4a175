import ./sounds { Mix }

test "a note says how much of it was expected, and a missing sound has no note" {
  beat = Beat {
    expected: Mix.of([(:clock, 60), (:radiator, 10)]),
    heard: Mix.of([(:radiator, 40)]),
  }

  expect notes_for(beat, 6) == [Note { source: :radiator, pitch: 69, loudness: 40, familiar: 10 }]
  expect notes_for(beat, 6)[0].frequency() == 440.0
}

test "every note is in D major, and in its source's pitch range" {
  for source in Source.all {
    for step in 0..chords.size * steps_per_bar {
      pitch = pitch_of(source, step)
      expect pitch % 12 is 2 | 4 | 6 | 7 | 9 | 11 | 1
      range: PitchRange = if pitch < 60 { :low } else if pitch < 84 { :middle } else { :high }
      expect range == source.range
    }
  }
}

test "a tone slides into tune from within its own range" {
  (source, pitch, bend, start) = each(
    (Source.pipe, 45, 1.4, "154.0"),
    (Source.pipe, 59, 1.4, "261.6"),
    (Source.tap, 93, 0.75, "1320.0"),
    (Source.tap, 86, 0.75, "1046.5"),
  )
  expect Note { source, pitch, loudness: 40, familiar: 0 }.bent_frequency(bend).to_fixed(1) == start
}
