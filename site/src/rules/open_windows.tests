// These digests were taken before a hum could be left to fade. A change to one means that a night
// in which "Let it fade" is never pressed no longer sounds or scores as it did.
import ./good_ghost { follow_advice }
import ./house { Weather }
import ./night { Night }
import ./shut_windows { digest, fumble }

// The fumbling begins as the first visitor leaves, so that it finds a hum that's no longer needed.
fn fumble_after_a_visit(weather: Weather, seed: Int) -> Night {
  fumble(follow_advice(weather, seed, 400, :open, until: 208), seed)
}

test "until a hum is left to fade, a night with the windows open sounds and scores as it did" {
  set_time_limit(120s)
  (weather, tended, fumbled) = each(
    (Weather.still, "46cf78ecb9cfae7d", "fe90ebad0a2656b6"),
    (Weather.frost, "59673f59dde9a98e", "ea463cf32e05a5ac"),
    (Weather.gale, "2e997d07c8d16521", "df033aea99ae7107"),
  )
  expect digest(List.filled_by(4, seed => follow_advice(weather, seed, 400 + 500 * seed, :open)))
    == tended
  expect digest(List.filled_by(6, seed => fumble_after_a_visit(weather, seed))) == fumbled
}
