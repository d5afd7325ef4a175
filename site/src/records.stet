// The most stars that the player has earned in each kind of night, which the browser keeps.
import json { Json }
import storage
import ./rules/house { Weather }

data Records { stars: Map<Text, Int> = Map() }
Records is Json

live saved = storage.slot("records", Records {})

pub fn best_stars(weather: Weather) -> Int { @saved.value.stars.get(weather.name) else 0 }

pub fn add(weather: Weather, stars: Int) {
  if stars <= best_stars(weather) { return }
  @saved.change(it => it.stars[weather.name] = max(stars, it.stars.get(weather.name) else 0))
}
