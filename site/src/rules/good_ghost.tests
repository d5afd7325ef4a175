// A player for the tests, who does only what the page advises.
import ./advice { condition_of, most_urgent }
import ./floor_plan { destinations }
import ./house { Weather }
import ./night { Move, Night, steps_per_night }
import ./nudge { is_lit }
import ./outdoors { Windows }
import ./sounds { Source }

// Plays a night by doing what the advice says, and dithering for a while before each walk. It
// stops once the step `until` has sounded.
pub fn follow_advice(
  weather: Weather,
  seed: Int,
  dither_ms: Size,
  windows: Windows = :shut,
  until: Size = steps_per_night,
) -> Night {
  var night = Night(weather, seed, windows)
  while night.ending() is none and night.step() < until {
    if next_move(night) is some(move) {
      if move is :go_to(_) { night.advance(dither_ms) }
      night.make(move)
    }

    night.advance(400)
  }

  night
}

// A bold ghost also makes a drowned rhythm louder than the hum, which risks her sleep for the
// music.
pub fn next_move(night: Night, is_bold: Bool = false) -> Move? {
  if night.walker.is_walking() { return none }
  match condition_of(night, night.walker.reached() else :floor) {
    :falling | :stopping => :rescue
    :swelling | :no_longer_needed => :softer
    :needed => :louder
    :drowned if is_bold => :louder
    :out_of_time => if is_lit(night.elapsed_ms) { :nudge } else { none }
    else => :go_to(most_urgent(night) else try spare_job(night, is_bold))
  }
}

// Neither of these has a red flag, so they wait until nothing else needs the ghost.
fn spare_job(night: Night, is_bold: Bool) -> Source? {
  destinations.first_where(source => match condition_of(night, source) {
    :no_longer_needed => true
    :drowned => is_bold
    else => false
  })
}
