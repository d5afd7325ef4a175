// One noisy thing in the house: how it sounds, what goes wrong with it, and how it's tended.
import random { Rng }
import ./sounds { Kind, Loudness, Slot, Source, steps_per_bar }

// A thing is turned up or down by this much at a time.
pub const notch = 10

const starting_level = 40
const bump_loudness = 30

// A fade takes a twentieth of a notch off a hum each step. That's as fast as she can follow, with a
// startle too slight to show on her meter. It lasts an hour at most.
const fade_steps_per_level = 2
const longest_fade_steps = 12 * steps_per_bar

pub table top_level(kind: Kind) -> Loudness {
  :rhythm               => 70
  :hum                  => 50
  :accident or :visitor => 0
}

// Where a rhythm strikes when it's in time. The parts in each pitch range interlock, so each has a
// step that no other can mask.
pub fn pattern(source: Source) -> List<Slot> {
  match source {
    :clock => [0, 2, 4, 6]
    :tap => [3, 6, 7]
    :chime => [0, 1, 5]
    :radiator => [0, 3, 6]
    :shutter => [2, 5, 7]
    :rocker => [0, 4]
    :fridge => [0, 3, 4]
    :pipe => [2, 6, 7]
    :radio | :fan | :furnace | :pan | :vase | :door | :floor | :owl | :dog | :train => []
  }
}

pub type Thing {
  pub readonly source: Source,
  // How loud it's set to be. At 0 it's off.
  pub readonly level: Loudness,
  // A rhythm can't be turned on until it has once started by itself.
  pub readonly is_dormant: Bool,
  // How many of its strikes land somewhere different in each bar.
  pub readonly strays: Size = 0,
  // The steps that are left before it falls, if it's an accident, or else before it stops dead.
  pub readonly countdown: Int? = none,
  steps_between_swells: Int = 0,
  steps_until_swell: Int? = none,
  // This stays at 0 once a fade has run its course, until the hum is turned on again.
  pub readonly fade_steps_left: Size? = none,
  strikes: List<Slot> = [],
  // A crash or a bump that's still dying away.
  pub readonly ringing: Loudness = 0,
}
  // A visitor is no thing, so nothing can tend it or bump it.
  claim @source.kind != :visitor
  // Whatever is said to be getting louder has room to.
  claim @steps_until_swell is none or @level < top_level(@source.kind)
  claim if @is_dormant { @source.kind == :rhythm and @level == 0 }
  // A hum is never out of time, bumped or getting louder.
  claim if @source.kind == :hum {
    @strays == 0 and @ringing == 0 and @steps_until_swell is none
  }
  // Only a hum fades. It's never about to stop, and is off when its time is up, which is within an
  // hour of 96 steps.
  claim if @fade_steps_left is some(steps) {
    @source.kind == :hum and @countdown is none and steps <= 96 and (steps > 0 or @level == 0)
  }

// Whether this is how that thing's fade would stand, so many steps later. A thing that wasn't
// fading hasn't begun to.
pub spec fn Thing.carries_on_from(self, earlier: Thing, steps: Int) -> Bool {
  if earlier.fade_steps_left is some(left) {
    @level <= earlier.level and @fade_steps_left is some(now) and now == max(0, left - steps)
  } else {
    @fade_steps_left is none
  }
}

pub fn Thing.new(source: Source, level: Loudness = 0) -> Thing {
  require source.kind != :visitor

  Thing { source, level, is_dormant: source.kind == :rhythm and level == 0 }
}

pub fn Thing.is_on(self) -> Bool { @level > 0 }

pub fn Thing.is_swelling(self) -> Bool { @steps_until_swell is not none }

pub fn Thing.is_fading(self) -> Bool { @is_on() and @fade_steps_left is not none }

pub fn Thing.has_faded(self) -> Bool { not @is_on() and @fade_steps_left is not none }

pub fn Thing.is_at_top(self) -> Bool { @level >= top_level(@source.kind) }

pub fn Thing.is_out_of_time(self) -> Bool { @is_on() and @strays > 0 }

pub fn Thing.is_troubled(self) -> Bool {
  @is_swelling() or @is_out_of_time() or @countdown is not none
}

// Makes it sound out of time, and grow louder until it's turned up or down.
pub fn Thing.act_up(edit self, swell_bars: Int) {
  proved require @source.kind == :rhythm

  @is_dormant = false
  @level = max(@level, starting_level)
  @steps_between_swells = swell_bars * steps_per_bar
  @start_next_swell()
  @slip()
}

pub fn Thing.slip(edit self) { @strays = pattern(@source).size }

pub fn Thing.falter(edit self, steps: Int) {
  proved require @fade_steps_left is none

  @countdown = steps
}

pub fn Thing.bump(edit self) {
  proved require @source.kind != :hum

  @ringing = max(@ringing, bump_loudness)
}

pub fn Thing.rescue(edit self) { @countdown = none }

pub fn Thing.nudge(edit self) { @strays = max(0, @strays - 1) }

// The hum lingers for a bar first, since she may still be listening for the visitor that it
// covered. At five notches it has neither the time for that nor the need.
pub fn Thing.let_fade(edit self) {
  proved require @source.kind == :hum and @countdown is none

  @fade_steps_left = min(steps_per_bar + @level * fade_steps_per_level, longest_fade_steps)
}

// These go to the next whole notch, since a fading hum may be between two.
pub fn Thing.turn_down(edit self) { @turn_to((@level.ceil_div(notch) - 1) * notch) }

pub fn Thing.turn_up(edit self) { @turn_to((@level / notch + 1) * notch) }

// A thing that's turned off is still out of time when it's turned on again.
pub fn Thing.turn_to(edit self, level: Int) {
  if @is_dormant { return }
  @level = level.clamp(0, top_level(@source.kind))
  @steps_until_swell = none
  @fade_steps_left = none
  if not @is_on() and @source.kind != :accident { @countdown = none }
}

// Moves on by one step, and returns how loud it is during that step.
pub fn Thing.play(edit self, slot: Slot, edit rng: Rng) -> Loudness {
  claim @source == old @source and @carries_on_from(old self, 1)
  claim if @source.kind == :hum { result == @level }

  if slot == 0 { @choose_strikes(edit rng) }
  if count_down(edit @steps_until_swell) { @swell() }
  if count_down(edit @countdown) { @give_way() }
  @fade()

  is_sounding = @source.kind == :hum or @strikes.has(slot)
  loudness = min(100, @ringing + (if is_sounding { @level } else { 0 }))
  @ringing = if @ringing > bump_loudness { @ringing / 2 } else { 0 }
  loudness
}

fn Thing.choose_strikes(edit self, edit rng: Rng) {
  @strikes = pattern(@source)
  for edit slot in @strikes[..@strays] {
    slot = (slot + rng.between(-2, 2)).floor_mod(steps_per_bar)
  }
}

fn Thing.swell(edit self) {
  proved require @source.kind != :hum

  @turn_to(@level + notch)
  @start_next_swell()
}

fn Thing.start_next_swell(edit self) {
  proved require @source.kind != :hum

  if not @is_at_top() { @steps_until_swell = @steps_between_swells }
}

fn Thing.fade(edit self) {
  steps = @fade_steps_left else return
  if steps == 0 { return }
  @fade_steps_left = steps - 1
  @level = min(@level, (steps - 1) / fade_steps_per_level)
}

fn Thing.give_way(edit self) {
  if @source.kind == :accident { @ringing = 100 } else { @turn_to(0) }
}

// Returns true at the step when the timer runs out.
fn count_down(edit timer: Int?) -> Bool {
  steps = timer else return false
  timer = if steps > 1 { steps - 1 } else { none }
  timer is none
}
