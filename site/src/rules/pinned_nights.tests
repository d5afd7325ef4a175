// Pins 84 whole nights by their digests, so that no change to how the game sounds or scores can go
// unnoticed. A digest should change only when a rule is meant to. No hum is left to fade in them.
import codec
import random
import sha256 { Sha256 }
import ./floor_plan { destinations }
import ./good_ghost { follow_advice }
import ./house { Weather }
import ./night { Move, Night }
import ./report { music_percent, stars }
import ./tune { notes_for }

// Covers every note, her unrest and the music at each step, and then the marks and the stars.
fn digest(nights: [Night]) -> Text {
  var hash = Sha256()
  for night in nights {
    for step, entry in night.sleeper.diary {
      for note in notes_for(entry.beat, step) {
        hash.add("{note.source.name} {note.pitch} {note.loudness} {note.familiar},")
      }

      hash.add("{entry.unrest} {entry.is_awake} {entry.voices.map(voice => voice.name).join(" ")};")
    }

    for stir in night.sleeper.stirs.in_order() { hash.add("{stir.step} {stir.cause.describe()};") }
    hash.add("{music_percent(night.sleeper.diary)} {stars(night).size}.")
  }

  codec.hex(hash.digest()[..8])
}

// Goes from thing to thing, and makes any moves there, which turns the hums on too.
fn fumble(take night: Night, seed: Int) -> Night {
  moves: List<Move> = [:hurry, :softer, :louder, :louder, :stop, :nudge, :rescue]
  var rng = random.new(seed)
  while night.ending() is none {
    if rng.chance(0.1) {
      night.make(:go_to(destinations[rng.below(destinations.size)]))
    }

    night.make(moves[rng.below(moves.size)])
    night.advance(400)
  }

  night
}

test "54 nights with the windows shut match their pinned sounds and scores" {
  set_time_limit(120s)
  (weather, tended, fumbled) = each(
    (Weather.still, "b66332cc59f3f1b7", "2d42252efe0a02ff"),
    (Weather.frost, "5a53a054818604e8", "5117fee54991ba21"),
    (Weather.gale, "19f101aae1a5be0c", "f3272f6419089eca"),
  )
  expect digest(List.filled_by(6, seed => follow_advice(weather, seed, 400 + 500 * seed))) == tended
  expect digest(List.filled_by(12, seed => fumble(Night(weather, seed), seed))) == fumbled
}

// The fumbling begins as the first visitor leaves, so that it finds a hum that's no longer needed.
fn fumble_after_a_visit(weather: Weather, seed: Int) -> Night {
  fumble(follow_advice(weather, seed, 400, :open, until: 208), seed)
}

test "30 nights with the windows open match their pinned sounds and scores" {
  set_time_limit(120s)
  (weather, tended, fumbled) = each(
    (Weather.still, "46cf78ecb9cfae7d", "fe90ebad0a2656b6"),
    (Weather.frost, "59673f59dde9a98e", "ea463cf32e05a5ac"),
    (Weather.gale, "2e997d07c8d16521", "df033aea99ae7107"),
  )
  expect digest(List.filled_by(4, seed => follow_advice(weather, seed, 400 + 500 * seed, :open)))
    == tended
  expect digest(List.filled_by(6, seed => fumble_after_a_visit(weather, seed))) == fumbled
}
