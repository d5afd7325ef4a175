// What each thing needs from the player, and how to say so.
import ./night { Move, Night }
import ./outdoors { call_loudness }
import ./sleeper { faintest_voice }
import ./sounds { Source, steps_per_bar }
import ./thing { Thing, notch }

// `is_trouble` marks the conditions that will disturb her if they're left alone. They come first,
// in order of urgency.
pub table Condition | words: Str       | is_trouble: Bool = false {
  falling           | "about to fall"  | true
  stopping          | "about to stop"  | true
  swelling          | "getting louder" | true
  needed            | "needed"         | true
  out_of_time       | "out of time"    | true
  missed            | "missed"
  unfamiliar        | "settling in"
  singing           | "in the music"
  faint             | "too faint"
  drowned           | "drowned out"
  no_longer_needed  | "no longer needed"
  fading            | "fading"
  covering          | "covering"
  off               | "off"
  quiet             | "quiet"
}

pub fn condition_of(night: Night, source: Source) -> Condition {
  claim (result == :fading) == night.house.thing(source).is_fading()

  thing = night.house.thing(source)
  if thing.is_fading() { return :fading }
  if thing.countdown is not none {
    return if source.kind == :accident { :falling } else { :stopping }
  }

  if source.kind == :accident or thing.is_dormant { return :quiet }
  if thing.is_swelling() { return :swelling }
  if thing.is_out_of_time() { return :out_of_time }
  if visitor_to_cover(night, source) is not none and thing.level < call_loudness { return :needed }
  if night.can_fade(thing) { return :no_longer_needed }

  is_familiar = (thing.level - accustomed_level(night, source)).abs() <= notch / 2
  if not thing.is_on() {
    return if is_familiar or thing.has_faded() { :off } else { :missed }
  }

  if not is_familiar { return :unfamiliar }
  if source.kind == :hum { return :covering }
  if thing.level < faintest_voice { return :faint }
  if night.sleeper.voices().has(source) { return :singing }
  if night.house.things.any(other => drowns(other, thing)) { :drowned } else { :unfamiliar }
}

// The visitor that's coming or here, if this is the hum that covers it.
fn visitor_to_cover(night: Night, source: Source) -> Source? {
  visitor = (try night.announced_visit()).visitor
  if visitor.covering_hum() == source { visitor } else { none }
}

fn drowns(hum: Thing, rhythm: Thing) -> Bool {
  hum.source.kind == :hum and hum.source.range == rhythm.source.range and hum.level >= rhythm.level
}

// The loudest that she expects this source to be.
pub fn accustomed_level(night: Night, source: Source) -> Int {
  var loudest = 0
  for slot in 0..steps_per_bar {
    loudest = max(loudest, night.sleeper.memory.expected(slot).level(source))
  }

  loudest
}

// The thing that most needs tending. Of two with the same trouble, that's the one with less time
// left, or else the louder.
pub fn most_urgent(night: Night, besides: Source? = none) -> Source? {
  troubled = night.house.things.filter(
    thing => condition_of(night, thing.source).is_trouble and besides != thing.source
  )
  troubled.min_by(
    thing => (Int(condition_of(night, thing.source)), thing.countdown else 0, -thing.level)
  )?.source
}

// Where N and the link lead, which is never where the ghost already is or is heading. A hum that's
// no longer needed waits until there's no red flag, even there.
pub fn next_errand(night: Night) -> Source? {
  claim if result is some(source) {
    condition_of(night, source).is_trouble
      or (condition_of(night, source) == :no_longer_needed
        and every thing in night.house.things { not condition_of(night, thing.source).is_trouble })
  }

  claim if result is some(source) { not night.house.thing(source).is_fading() }

  goal = night.walker.goal
  if most_urgent(night) is not none { return most_urgent(night, besides: goal) }

  // The visits are in order, so a tie goes to the hum whose visitor left first.
  night.outdoors.visits
    .map(visit => visit.visitor.covering_hum())
    .filter(hum => goal != hum and condition_of(night, hum) == :no_longer_needed)
    .max_by(hum => night.house.thing(hum).level)
}

// The move that the main button offers, for the thing that the ghost is at or heading for. It's
// still offered once the night has ended, when no move is allowed, so that the button stays put.
pub fn main_move(night: Night) -> Move? {
  if night.walker.is_walking() { return :hurry }
  thing = night.house.thing(try night.walker.goal)
  if thing.countdown is not none { return :rescue }
  if thing.is_out_of_time() { return :nudge }
  if night.can_fade(thing) { :let_fade } else { none }
}

// These words can follow "The clock is".
pub fn summary(source: Source, condition: Condition) -> Str {
  if source == :door and condition == :falling { "about to slam" } else { condition.words }
}

pub fn what_to_do(night: Night, source: Source) -> Text {
  range = source.range.name
  match condition_of(night, source) {
    :falling => "Catch it, or the whole house will hear the {source.noise}."
    :stopping => "Keep it going, or the silence will startle her."
    :swelling => "Make it softer by a notch, and it will stop growing."
    :needed => how_to_cover(night, source)
    :out_of_time => "She can’t learn it like this. Nudge it just as the lights meet."
    :missed => "She’s still listening for its {source.noise}. Bring it back, or ride it out."
    :unfamiliar => "Give her a moment to get used to it before you change it again."
    :singing => "She knows it by heart, and it’s helping her sleep."
    :faint => "It’s too soft to join the music. Make it a notch louder."
    // With the windows open, the game itself asks for the hum, so it also says how to get the music
    // back. With them shut, the hum was the player's own idea, so it only says what that costs.
    :drowned if night.outdoors.windows == :open => "To bring it into the music, lower {source.covering_hum().noun()}, or make this louder than it."
    :drowned => "A hum in the {range} range covers it, so it’s no part of the music."
    :no_longer_needed => "Its visitor has gone. Let it fade, and the music will come through."
    :fading => "It’s dying away too slowly to disturb her. You can leave it now."
    :covering => "It hides any softer {range} sound from her, including the musical ones."
    :off if source.kind == :hum => "Its {source.noise} covers {range} sounds only. Raise it slowly."
    :off => "Turn it up a notch at a time to bring it back into the music."
    :quiet => "There’s nothing to do here for now."
  }
}

fn how_to_cover(night: Night, hum: Source) -> Text {
  visitor = visitor_to_cover(night, hum) else panic("a hum is needed only for its visitor")
  notches = (call_loudness - night.house.thing(hum).level) / notch
  "Raise it by {notches.with_noun("notch", "notches")}, to four, to cover {visitor.noun()}. Go gently, a notch at a time."
}
