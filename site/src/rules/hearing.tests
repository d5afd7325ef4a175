fn beat(expected: [(Source, Loudness)], heard: [(Source, Loudness)]) -> Beat {
  Beat { expected: Mix.of(expected), heard: Mix.of(heard) }
}

test "a change that's twice as large startles four times as much" {
  expect beat([], [(:radiator, 20)]).startle(:radiator) == 25
  expect beat([], [(:radiator, 40)]).startle(:radiator) == 100
  expect beat([(:radiator, 40)], [(:radiator, 60)]).startle(:radiator) == 25
}

test "a missing tick is a negative surprise, and startles all the same" {
  missed = beat([(:clock, 40)], [])
  expect missed.surprise(:clock) == -40 and missed.startle(:clock) == 100
}

test "a step of a hum counts for half" { expect beat([], [(:fan, 40)]).startle(:fan) == 50 }

test "the fan covers the radiator, but not the tap or the refrigerator" {
  noisy = beat([(:fan, 40)], [(:fan, 40), (:radiator, 40), (:tap, 40), (:fridge, 40)])
  expect noisy.startle(:radiator) == 0
  expect noisy.startle(:tap) == 100 and noisy.startle(:fridge) == 100
}

test "she hears only the part of a knock that rises above the fan" {
  expect beat([(:fan, 40)], [(:fan, 40), (:radiator, 60)]).startle(:radiator) == 125
}

test "a fan covers nothing if it has just started or just stopped" {
  expect beat([], [(:fan, 40), (:radiator, 40)]).startle(:radiator) == 100
  expect beat([(:fan, 40)], [(:radiator, 40)]).startle(:radiator) == 100
}

test "of two familiar sounds in one range, only a softer one is shown as masked" {
  chord: List<(Source, Loudness)> = [(:radiator, 30), (:rocker, 30), (:shutter, 20)]
  impressions = chord.map(((source, _)) => beat(chord, chord).impression(source))
  expect impressions == [:familiar, :familiar, :masked]
}

test "the radio covers just the high sounds, the fan the middle ones and the furnace the low ones" {
  covered = [Source.radio, :fan, :furnace].map(
    hum => Source.all.filter(
      source => source != hum and beat([(hum, 50)], [(hum, 50), (source, 40)]).startle(source) == 0
    )
  )

  expect covered[0] == [:clock, :tap, :chime, :vase, :owl]
  expect covered[1] == [:radiator, :shutter, :rocker, :pan, :floor, :dog]
  expect covered[2] == [:fridge, :pipe, :door, :train]
}

test "the dog's first bark startles her less as the fan is raised, and not at all at four notches" {
  (level, startle) = each((0, 100), (20, 75), (30, 44), (40, 0))
  expect beat([(:fan, level)], [(:fan, level), (:dog, 40)]).startle(:dog) == startle
}

test "the radio and the furnace don't cover the dog" {
  hums: List<(Source, Loudness)> = [(:radio, 50), (:furnace, 50)]
  expect beat(hums, hums + [(:dog, 40)]).startle(:dog) == 100
}

test "a fan that starts at the very step of a bark only adds to it" {
  both = beat([], [(:fan, 40), (:dog, 40)])
  expect both.startle(:dog) == 100 and both.startle(:fan) == 50
}

test "a bark that she expects masks a softer knock" {
  expect beat([(:dog, 30)], [(:dog, 40), (:radiator, 30)]).startle(:radiator) == 0
}
