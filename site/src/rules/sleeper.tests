import ./sounds { Loudness }

// Plays bars in which these sounds come on every other step.
fn Sleeper.hear_bars(edit self, count: Int, sounds: [(Source, Loudness)]) {
  for step in 0..count * steps_per_bar {
    if @has_given_up() { return }
    @hear(if step % 2 == 0 { Mix.of(sounds) } else { Mix.silence() })
  }
}

fn used_to(sounds: [(Source, Loudness)]) -> Sleeper {
  (on, off) = (Mix.of(sounds), Mix.silence())
  Sleeper(Memory.of([on, off, on, off, on, off, on, off]))
}

fn Sleeper.last_voices(self) -> List<Source> { @diary[@diary.size - 1].voices }

test "a steady knock disturbs her at first, and then becomes part of the music" {
  var sleeper = used_to([])
  sleeper.hear_bars(1, [(:radiator, 40)])

  // Each knock adds 100, and each step takes away 5 and a fiftieth of what's there.
  expect sleeper.diary.map(entry => entry.unrest) == [100, 93, 187, 179, 271, 261, 351, 339]
  expect sleeper.last_voices() == []

  sleeper.hear_bars(19, [(:radiator, 40)])
  expect sleeper.unrest.total == 0 and sleeper.last_voices() == [:radiator]
}

test "sudden silence wakes her, and is named as the cause" {
  var sleeper = used_to([(:clock, 70)])
  sleeper.hear_bars(1, [(:fridge, 20)])
  expect sleeper.stirs.awakenings.map(stir => stir.cause)
    == [Cause { source: :clock, change: :silence }]
}

test "nothing startles her for four bars after she wakes" {
  var sleeper = used_to([])
  sleeper.hear_bars(1, [(:pan, 100), (:door, 100)])
  sleeper.hear_bars(3, [(:vase, 100)])
  expect sleeper.is_awake() and sleeper.unrest.total == 0 and sleeper.stirs.awakenings.size == 1
  sleeper.hear_bars(1, [(:vase, 100), (:pipe, 100)])
  expect sleeper.stirs.awakenings.map(stir => stir.step) == [0, 34]
}

test "a loud enough crash wakes her again just as she drops off" {
  var sleeper = used_to([])
  for step in 0..=32 {
    sleeper.hear(Mix.of(if step % 32 == 0 { [(:pan, 100), (:door, 100)] } else { [] }))
  }

  expect sleeper.stirs.awakenings.map(stir => stir.step) == [0, 32]
}

test "a crash startles her in the first step that she's asleep again" {
  var sleeper = used_to([])
  sleeper.hear(Mix.of([(:pan, 100), (:door, 100)]))
  for _ in 0..31 { sleeper.hear(Mix.silence()) }
  expect sleeper.mood() == :awake

  sleeper.hear(Mix.of([(:vase, 100)]))
  expect sleeper.wakefulness() == 62 and sleeper.mood() == :stirring
}

test "a close call just as she drops off has its own mark, though the line never came down" {
  var sleeper = used_to([])
  sleeper.hear(Mix.of([(:pan, 100), (:door, 100)]))
  for _ in 0..31 { sleeper.hear(Mix.silence()) }
  sleeper.hear(Mix.of([(:vase, 100), (:tap, 40)]))
  expect sleeper.diary.all(entry => entry.wakefulness() >= 70)
  expect sleeper.stirs.in_order().map(stir => (stir.step, stir.unrest)) == [(0, 1250), (32, 725)]
}

test "a faint rhythm, a masked one and a hum aren't part of the music" {
  sounds: List<(Source, Loudness)> = [(:clock, 10), (:radiator, 30), (:fan, 30), (:fridge, 20)]
  var sleeper = used_to(sounds)
  sleeper.hear_bars(2, sounds)
  expect sleeper.last_voices() == [:fridge]
}

test "each voice helps her to settle" {
  var sleeper = used_to([(:clock, 30), (:fridge, 30)])
  sleeper.hear_bars(1, [(:clock, 30), (:fridge, 30), (:radiator, 40)])
  expect sleeper.diary[1].unrest == 91
}

test "she learns a bark that comes twice on one step, and then misses it" {
  var sleeper = used_to([])
  for step in 0..=19 {
    sleeper.hear(Mix.of(if step is 3 | 11 { [(:dog, 40)] } else { [] }))
  }

  expect [3, 11, 19].map(step => Int(sleeper.diary[step].beat.startle(:dog))) == [100, 100, 16]

  missing = Cause { source: :dog, change: :silence }
  expect sleeper.unrest.owed_to(missing) == 16
  expect missing.describe() == "the missing bark of the dog"
}

test "a visitor is no part of the music, even if she knows its calls by heart" {
  sounds: List<(Source, Loudness)> = [(:owl, 40), (:dog, 40), (:train, 40), (:clock, 60)]
  var sleeper = used_to(sounds)
  sleeper.hear_bars(2, sounds)
  expect sleeper.last_voices() == [:clock]
}
