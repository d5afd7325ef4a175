fn Thing.play_bars(edit self, count: Int) -> List<List<Loudness>> {
  var rng = random.new(1), bars = List<List<Loudness>>()
  for _ in 0..count {
    var bar = List<Loudness>()
    for slot in 0..steps_per_bar { bar.push(@play(slot, edit rng)) }
    bars.push(bar)
  }

  bars
}

test "a rhythm repeats its pattern, and a hum fills the bar" {
  var clock = Thing(:clock, level: 40), fan = Thing(:fan, level: 20)
  expect clock.play_bars(3).all(bar => bar == [40, 0, 40, 0, 40, 0, 40, 0])
  expect fan.play_bars(1)[0] == [20; 8]
}

test "a new noise swells by a notch every two bars, up to its limit" {
  var radiator = Thing(:radiator)
  radiator.act_up(2)
  _ = radiator.play_bars(4)
  expect radiator.level == 60
  _ = radiator.play_bars(20)
  expect radiator.level == 70 and not radiator.is_swelling()
}

test "a rhythm can't be turned on before it has started by itself" {
  var tap = Thing(:tap)
  tap.turn_to(20)
  expect not tap.is_on()
}

test "easing a noise down stops it from swelling" {
  var radiator = Thing(:radiator, level: 40)
  radiator.act_up(2)
  radiator.turn_to(30)
  _ = radiator.play_bars(8)
  expect radiator.level == 30
}

test "a rhythm is irregular until each of its strays has been nudged" {
  var radiator = Thing(:radiator, level: 30)
  radiator.slip()
  for _ in 0..3 {
    expect Set.of(radiator.play_bars(8)).size > 1
    radiator.nudge()
  }

  expect radiator.play_bars(8).all(bar => bar == [30, 0, 0, 30, 0, 0, 30, 0])
}

test "when its time is up, a pan crashes and a clock stops" {
  var pan = Thing(:pan), clock = Thing(:clock, level: 40)
  pan.falter(3)
  clock.falter(4)
  expect pan.play_bars(1)[0] == [0, 0, 100, 50, 25, 0, 0, 0]
  expect clock.play_bars(1)[0] == [40, 0, 40, 0, 0, 0, 0, 0]
}

test "a pan that's caught makes no sound" {
  var pan = Thing(:pan)
  pan.falter(3)
  pan.rescue()
  expect pan.play_bars(1)[0] == [0; 8]
}

test "each rhythm has a step to itself in its pitch range" {
  for source in Source.all.filter(source => source.kind == :rhythm) {
    rivals = Source.all.filter(other => other != source and other.range == source.range)
    expect pattern(source).any(slot => rivals.all(rival => not pattern(rival).has(slot)))
  }
}
