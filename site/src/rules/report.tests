import ./good_ghost { follow_advice }
import ./hearing { Beat }
import ./memory { Memory }
import ./sleeper { Sleeper }
import ./sounds { Mix }

fn entry(sounding: [Source], voices: [Source]) -> Entry {
  heard = Mix.filled_by(source => if sounding.has(source) { 30 } else { 0 })
  Entry { beat: Beat { expected: heard, heard }, unrest: 0, is_awake: false, voices }
}

test "each rhythm's music is counted from its first sound" {
  diary = [
    entry([:clock, :fan], [:clock]),
    entry([], [:clock]),
    entry([:tap], []),
    entry([], [:clock, :tap]),
  ]
  expect players(diary) == [:clock, :tap]
  expect passages(diary, :clock) == [Passage { start: 0, end: 2 }, Passage { start: 3, end: 4 }]

  // The clock sang for 3 steps of its 4, and the tap for 1 of its 2.
  expect music_percent(diary) == 66
}

expect music_percent([]) == 0

test "the stars follow how the night went" {
  expect stars(follow_advice(:still, 0, 400)) == [:dawn, :unbroken, :musical]
  expect stars(follow_advice(:frost, 0, 1500)) == [:dawn, :musical]
  expect stars(follow_advice(:frost, 1, 3000)) == [:dawn]
  expect stars(follow_advice(:frost, 0, 6000)) == []
}

test "the music star is earned at exactly 75%, as its label says, and not at 74%" {
  (seed, dither_ms, percent, is_earned) = each((0, 3200, 75, true), (1, 3000, 74, false))
  night = follow_advice(:frost, seed, dither_ms)
  expect night.ending() == :dawn and music_percent(night.sleeper.diary) == percent
  expect stars(night).has(:musical) == is_earned
  expect Star.musical.label == "Make a whole night 75% music"
}

test "a call counts as a startle if it wakes her, but not while she lies awake, and nor does a silence" {
  var ida = Sleeper(Memory.of([Mix.silence(); 8]))
  for step in 0..40 {
    ida.hear(match step {
      0 | 8 | 18 => Mix.of([(:dog, 40)])
      17 => Mix.of([(:dog, 40), (:vase, 100), (:door, 100)])
      else => Mix.silence()
    })
  }

  expect ida.diary[16].beat.startle(:dog) == 16 and ida.stirs.awakenings[0].step == 17
  expect tally(ida.diary, :dog) == Tally { calls: 4, startles: 3 }
  expect tally(ida.diary, :owl) == Tally { calls: 0, startles: 0 }
}
