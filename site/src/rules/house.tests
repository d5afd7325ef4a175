fn House.play_bars(edit self, count: Int) -> List<Mix> {
  var mixes = List<Mix>()
  for step in 0..count * steps_per_bar { mixes.push(@play(step)) }
  mixes
}

fn sources_heard(weather: Weather, bars: Int) -> List<Source> {
  var house = House(weather, 1)
  mixes = house.play_bars(bars)
  Source.all.filter(source => source.kind != :accident and mixes.any(mix => mix.level(source) > 0))
}

test "the clock is joined by the radiator, and then by the refrigerator" {
  expect sources_heard(:still, 1) == [:clock]
  expect sources_heard(:still, 13) == [:clock, :radiator]
  expect sources_heard(:still, 14) == [:clock, :radiator, :fridge]
}

test "worse weather wakes more of the house" {
  expect Weather.all.map(weather => sources_heard(weather, bars_per_night).size) == [6, 7, 8]
}

test "nothing falls or stops without its full warning" (weather: Weather, seed: u8) {
  var house = House(weather, seed), steps_warned = Map<Source, Int>()
  for step in 0..30 * steps_per_bar {
    before = copy house
    mix = house.play(step)
    for thing in house.things {
      has_stopped = before.thing(thing.source).is_on() and not thing.is_on()
      edit warned = steps_warned.get_or_insert(thing.source, 0)
      if has_stopped or mix.level(thing.source) == 100 { expect warned == 31 }
      warned = if thing.countdown is none { 0 } else { warned + 1 }
    }
  }
}

test "the house has a thing for each source but the visitors" {
  house = House(:still, 1)
  source = each(Source.all)
  expect house.things.any(thing => thing.source == source) == (source.kind != :visitor)
  if source.kind != :visitor { expect house.thing(source).source == source }
}
