// When Nudge is lit, and what a click on it does: it puts one of a thing's beats right, or bumps
// the thing, or does nothing.
import ./sounds { Source, step_ms, steps_per_bar }
import ./thing { Thing }

// The pulse comes twice a bar, and Nudge is lit around it. There's more room after it than before,
// since sound takes a moment to reach the player.
pub const pulse_ms = step_ms * steps_per_bar / 2
const lit_before_pulse_ms = 160
const lit_after_pulse_ms = 260

const double_click_ms = 500

fn nearest_pulse(at_ms: Size) -> Int { (at_ms + pulse_ms / 2) / pulse_ms }

// This is negative while the nearest pulse is still to come.
pub fn ms_past_pulse(at_ms: Size) -> Int { at_ms - nearest_pulse(at_ms) * pulse_ms }

pub fn is_lit(at_ms: Size) -> Bool {
  -lit_before_pulse_ms <= ms_past_pulse(at_ms) <= lit_after_pulse_ms
}

// A click on Nudge, whatever came of it.
pub data Click { source: Source, at_ms: Size }

// What has to be remembered of a night's clicks.
pub type Clicks {
  last_lit_ms: Map<Source, Size> = Map(),
  // A thing's last bump is forgotten at its next lit click.
  last_bump_ms: Map<Source, Size> = Map(),
  all_lit: ProofOnly<List<Click>> = proof_only([]),
}
  // The time that's kept for a thing is that of its latest lit click.
  claim every source, at_ms in @last_lit_ms { @all_lit.has(Click { source, at_ms }) }
  claim every click in @all_lit {
    is_lit(click.at_ms) and @last_lit_ms.get(click.source) is some(last) and last >= click.at_ms
  }

pub fn Clicks.new() -> Clicks { Clicks {} }

pub fn Clicks.click_on(edit self, edit thing: Thing, now_ms: Size) {
  proved require thing.is_out_of_time() and @are_no_later_than(now_ms)

  source = thing.source
  if is_lit(now_ms) {
    if not @has_used_this_pulse(source, now_ms) { thing.nudge() }

    // A lit click starts a new half second, even if its pulse has had its nudge.
    @last_lit_ms[source] = now_ms
    _ = @last_bump_ms.swap_remove(source)
    @all_lit = proof_only(@all_lit + [Click { source, at_ms: now_ms }])
  } else if not @ends_double_click(source, now_ms) {
    thing.bump()
    @last_bump_ms[source] = now_ms
  }
}

fn Clicks.has_used_this_pulse(self, source: Source, now_ms: Size) -> Bool {
  @last_lit_ms.get(source) is some(lit_ms) and nearest_pulse(lit_ms) == nearest_pulse(now_ms)
}

// Only a lit click or a bump can be the first half, so clicking away doesn't pay.
fn Clicks.ends_double_click(self, source: Source, now_ms: Size) -> Bool {
  (@last_lit_ms.get(source) is some(lit_ms) and now_ms - lit_ms <= double_click_ms)
    or (@last_bump_ms.get(source) is some(bump_ms) and now_ms - bump_ms <= double_click_ms)
}

// The button owns up to a bump for the rest of its pulse and all of the next, or until a lit click.
pub fn Clicks.has_just_bumped(self, source: Source, now_ms: Size) -> Bool {
  @last_bump_ms.get(source) is some(bump_ms) and nearest_pulse(bump_ms) >= nearest_pulse(now_ms) - 1
}

pub spec fn Clicks.are_no_later_than(self, now_ms: Int) -> Bool {
  every click in @all_lit { click.at_ms <= now_ms }
}

// The rest are Nudge's rules, which `Night.make` claims of every move. `click` is none for a move
// that's no click, `earlier` is the clicks before it, and a thing goes from `before` to `after`.

pub spec fn records_each_lit_click(click: Click?, earlier: Clicks, later: Clicks) -> Bool {
  if click is some(made) and is_lit(made.at_ms) {
    later.all_lit == earlier.all_lit + [made]
  } else {
    later.all_lit == earlier.all_lit
  }
}

// A click within half a second of a lit one on the same thing is never a bump.
pub spec fn forgives_a_double_click(
  click: Click?,
  earlier: Clicks,
  before: Thing,
  after: Thing,
) -> Bool {
  made = click else return true
  every lit in earlier.all_lit {
    if lit.source == after.source and made.at_ms - lit.at_ms <= 500 {
      after.ringing == before.ringing
    }
  }
}

// The first lit click of each pulse puts one of that thing's beats right, and no other move does.
pub spec fn puts_one_beat_right_per_pulse(
  click: Click?,
  earlier: Clicks,
  before: Thing,
  after: Thing,
) -> Bool {
  is_first = click is some(made)
    and made.source == after.source
    and is_lit(made.at_ms)
    and not any lit in earlier.all_lit {
      lit.source == made.source and nearest_pulse(lit.at_ms) == nearest_pulse(made.at_ms)
    }

  after.strays == before.strays - (if is_first { 1 } else { 0 })
}
