// The record of each time that the sleeper woke or nearly did.
import ./unrest { Cause, Unrest }

pub const waking_unrest = 1000
pub const stirring_unrest = 500

// A stir isn't over until her unrest is below this, so that hovering at the line counts only once.
const settled_unrest = 400

// A stir that gets this high is over as soon as she's under the line, so it always keeps its mark.
const close_call_unrest = 700

pub const max_awakenings = 3

pub fn percent_awake(unrest: Int) -> Int { min(100, 100 * unrest / waking_unrest) }

// The worst step of one spell of restlessness.
pub data Stir { key step: Int, unrest: Int, cause: Cause }

pub fn Stir.is_awakening(self) -> Bool { @unrest >= waking_unrest }

fn Stir.is_over_at(self, unrest: Int) -> Bool {
  unrest < if @unrest >= close_call_unrest { stirring_unrest } else { settled_unrest }
}

pub type Stirs {
  pub readonly awakenings: List<Stir>,
  pub readonly past_near_awakenings: List<Stir>,
  // The stir that she hasn't yet settled from, which could still end either way.
  pub readonly current: Stir?,
}
  claim @awakenings.size <= max_awakenings
  claim every stir in @awakenings { stir.unrest >= waking_unrest }
  claim every stir in @past_near_awakenings { stirring_unrest <= stir.unrest < waking_unrest }
  claim if @current is some(stir) { stirring_unrest <= stir.unrest < waking_unrest }

pub fn Stirs.new() -> Stirs {
  Stirs { awakenings: [], past_near_awakenings: [], current: none }
}

// Takes note of how restless she is at one step.
pub fn Stirs.note(edit self, step: Int, unrest: Unrest) {
  proved require @awakenings.size < max_awakenings

  // Each awakening names the main cause of her unrest at that step.
  claim if unrest.total >= waking_unrest {
    unrest.main_cause() is some(cause)
      and @awakenings == old @awakenings + [Stir { step, unrest: unrest.total, cause }]
  } else {
    @awakenings == old @awakenings
  }

  // No stir is missed, understated or later forgotten.
  claim @takes_in(old self, step, unrest.total)
  claim @keeps_the_stirs_of(old self, step, unrest.total)

  // A near awakening is over just when she sinks under its spell's floor.
  claim @past_near_awakenings
    == if old @current is some(worst) and unrest.total < spell_floor(worst.unrest) {
      old @past_near_awakenings + [worst]
    } else {
      old @past_near_awakenings
    }

  // Only this step can gain a mark, and only one.
  claim every other: Int {
    @marks_at(other) <= (old self).marks_at(other) + (if other == step { 1 } else { 0 })
  }

  if @current is some(worst) and worst.is_over_at(unrest.total) {
    @past_near_awakenings.push(worst)
    @current = none
  }

  if unrest.total < stirring_unrest { return }

  cause = unrest.main_cause() else panic("all unrest has a cause")
  now = Stir { step, unrest: unrest.total, cause }
  if now.is_awakening() {
    @awakenings.push(now)
    @current = none
  } else if now.unrest > (@current?.unrest else 0) {
    @current = now
  }
}

pub spec fn Stirs.all(self) -> [Stir] {
  @past_near_awakenings + @awakenings + if @current is some(stir) { [stir] } else { [] }
}

pub spec fn Stirs.marks_at(self, step: Int) -> Int { @all().count(stir => stir.step == step) }

// A spell with this peak lasts for as long as her unrest is at least this much.
pub spec fn spell_floor(peak: Int) -> Int {
  if peak >= 700 { 500 } else { 400 }
}

// If she's half awake or more, either this step is a peak, or the stir that was already going goes
// on and is at least as high.
pub spec fn Stirs.takes_in(self, earlier: Stirs, step: Int, unrest: Int) -> Bool {
  is_under_a_peak = earlier.current is some(stir) and @current == stir and stir.unrest >= unrest
  if unrest >= 500 { @peaks_at(step, unrest) or is_under_a_peak } else { true }
}

// No stir is lost, except that the one that was going gives way to a peak that's at least as high.
pub spec fn Stirs.keeps_the_stirs_of(self, earlier: Stirs, step: Int, unrest: Int) -> Bool {
  every stir in earlier.all() {
    is_overtaken = earlier.current == stir and @peaks_at(step, unrest) and unrest >= stir.unrest
    @all().has(stir) or is_overtaken
  }
}

// Whether this step is the latest awakening, or else the peak of the stir that's going.
spec fn Stirs.peaks_at(self, step: Int, unrest: Int) -> Bool {
  latest = if unrest >= 1000 { @awakenings.last() } else { @current }
  latest is some(stir) and stir.step == step and stir.unrest == unrest
}

pub fn Stirs.near_awakenings(self) -> List<Stir> {
  claim is_permutation(result, @all().filter(stir => stir.unrest < waking_unrest))

  if @current is some(stir) { @past_near_awakenings + [stir] } else { @past_near_awakenings }
}

// Every awakening and near awakening, in the order that they happened.
pub fn Stirs.in_order(self) -> List<Stir> {
  claim is_permutation(result, @all())
  claim every index in 1..result.size { result[index - 1].step <= result[index].step }

  (@near_awakenings() + @awakenings).sorted_by(stir => stir.step)
}
