import ./night { Night }
import ./staging { last_heard, thing_in }

// The player has reached this thing 2.4 seconds in, on the pulse when the radiator starts.
fn standing_at(source: Source) -> Night {
  var night = Night(:still, 1)
  night.make(:go_to(source))
  night.advance(2400)
  night
}

test "a click puts a beat right only while Nudge is lit" {
  (wait_ms, strays) = each((0, 2), (260, 2), (261, 3), (1039, 3), (1040, 2))
  var night = standing_at(:radiator)
  night.advance(wait_ms)
  night.make(:nudge)
  night.make(:nudge)
  expect night.house.thing(:radiator).strays == strays
}

test "an unlit click that comes too late to be half of a double click is a bump" {
  var night = standing_at(:radiator)
  night.make(:nudge)
  night.advance(501)
  night.make(:nudge)
  expect night.clicks.has_just_bumped(:radiator, night.elapsed_ms)
}

// The player is at the rocking chair, this far into a pulse. It and the chime are out of time.
fn between_chair_and_chime(ms: Size) -> Night {
  var night = Night(:still, 1)
  night.make(:go_to(:rocker))
  night.advance(3600 + ms)
  for source in [Source.rocker, Source.chime] { thing_in(edit night, source).act_up(5) }
  night
}

fn Night.hurry_to_chime(edit self, ms: Size) {
  @make(:go_to(:chime))
  @make(:hurry)
  @advance(ms)
}

test "the chair and the chime can both be nudged on one pulse" {
  var night = between_chair_and_chime(1050)
  expect night.house.thing(:rocker).strays == 2 and night.house.thing(:chime).strays == 3
  night.make(:nudge)
  night.hurry_to_chime(400)
  night.make(:nudge)
  expect night.house.thing(:rocker).strays == 1 and night.house.thing(:chime).strays == 2
}

type PulseMs = Int where 0 <= it < 1200
type ClickGapMs = Int where 0 <= it <= 500

test "a double click's second half is never a bump" (first_ms: PulseMs, gap_ms: ClickGapMs) {
  var once = standing_at(:radiator)
  once.advance(first_ms)
  was_lit = is_lit(once.elapsed_ms)
  once.make(:nudge)
  once.advance(gap_ms)
  var twice = copy once
  twice.make(:nudge)

  // It puts one beat right if either half is in time.
  expect twice.house.thing(:radiator).strays
    == if was_lit or is_lit(once.elapsed_ms) { 2 } else { 3 }

  // Unless it was the second half that did so, the house is just as one click would have left it.
  if was_lit or not is_lit(once.elapsed_ms) { expect twice.house.things == once.house.things }
}

// Hurrying from the chair to the chime takes 313 ms.
type DashMs = Int where 320 <= it <= 600

test "nudging one thing doesn't change a nudge of the next" (first_ms: PulseMs, dash_ms: DashMs) {
  var chime_only = between_chair_and_chime(first_ms)
  var both = copy chime_only
  both.make(:nudge)
  both.hurry_to_chime(dash_ms)
  both.make(:nudge)
  chime_only.hurry_to_chime(dash_ms)
  chime_only.make(:nudge)
  expect chime_only.clicks.last_lit_ms.has(:chime) or chime_only.clicks.last_bump_ms.has(:chime)
  expect both.house.thing(:chime) == chime_only.house.thing(:chime)
}

// A wait of 0 to 700 ms before a click. Whole hundredths often land just on a limit.
type Hundredths = Int where 0 <= it <= 70
type Lead = wait(Hundredths) | brief_wait(Hundredths) | dash_to_the_other

// The next test has its own rule for Nudge, which shares no code with the real one, so that one
// slip can't change both.
data PlainClick { source: Source, at_ms: Int, was_lit: Bool, was_bump: Bool }

test "any run of clicks on Nudge does what README.md says" (first_ms: PulseMs, leads: List<Lead>) {
  var night = between_chair_and_chime(first_ms), clicks = List<PlainClick>()
  for lead in leads {
    match lead {
      :wait(hundredths) => night.advance(10 * hundredths)
      :brief_wait(hundredths) => night.advance(3 * hundredths)
      :dash_to_the_other => {
        night.make(:go_to(if night.walker.reached() == :chime { :rocker } else { :chime }))
        night.make(:hurry)
        night.advance(313)
      }
    }

    if night.ending() is not none { break }
    (source, at_ms) =
      (night.walker.reached() else panic("the ghost is at neither"), night.elapsed_ms)
    thing_in(edit night, source).slip()

    // Nudge is lit for 420 ms, from 160 ms before each pulse.
    was_lit = (at_ms + 160) % 1200 <= 420
    earlier = clicks.filter(click => click.source == source)
    was_first_of_pulse = not earlier.any(click => click.was_lit and at_ms - click.at_ms <= 420)
    was_bump = not was_lit
      and not earlier.any(click => (click.was_lit or click.was_bump) and at_ms - click.at_ms <= 500)
    clicks.push(PlainClick { source, at_ms, was_lit, was_bump })

    var expected = copy night.house
    if was_lit and was_first_of_pulse { expected.thing(source).nudge() }
    if was_bump { expected.thing(source).bump() }
    night.make(:nudge)
    expect night.house.things == expected.things
  }
}

test "a bump makes a noise" {
  var night = standing_at(:radiator)
  night.advance(600)
  var untouched = copy night
  night.make(:nudge)
  night.advance(300)
  untouched.advance(300)
  expect last_heard(night, :radiator) == last_heard(untouched, :radiator) + 30
}
