// The most stars that the player has earned in each kind of night, which the browser keeps.
import json { Json }
import storage
import ./rules/house { Weather }
import ./rules/outdoors { Windows }

data Records { stars: Map<Text, Int> = Map() }
Records is Json

live saved = storage.slot("records", Records {})

// Stars that were earned before the windows could open are under the weather's name alone.
fn key_of(weather: Weather, windows: Windows) -> Text {
  if windows == :open { "{weather.name}-open" } else { weather.name }
}

pub fn best_stars(weather: Weather, windows: Windows) -> Int {
  @saved.value.stars.get(key_of(weather, windows)) else 0
}

pub fn add(weather: Weather, windows: Windows, stars: Int) {
  if stars <= best_stars(weather, windows) { return }
  night = key_of(weather, windows)
  @saved.change(it => it.stars[night] = max(stars, it.stars.get(night) else 0))
}
