import test_tabs { BrowserTab, css, wait }
import ../audio/speaker { Speaker }
import ../playing {
  QuietSpeaker, begin_night, begin_with_the_owl_first, loudness_of, meter, played, skip_tabs,
  stop_the_clock, tend, text_of,
}

with test_tabs, Speaker = QuietSpeaker {}

// The dial's reading, and how much of each notch is filled.
fn dial(tab: BrowserTab) -> (Int, List<Text>) {
  fills = List.filled_by(tab.count(css(".notch.lit")), index => {
    style = tab.attribute(css(".notch:nth-child({index + 1})"), "style") else panic("no style")
    Text((style.cut_text("--filled: ").1 else panic("no fill")).cut(';').0)
  })

  (meter(tab, "Loudness"), fills)
}

test "a thing that's quiet has no dial and nothing to do, but a hum that's off has a dial" {
  tab = begin_night()
  tab.press("right")
  expect text_of(tab, ".tending h2, .condition, .advice")
    == "Pan | quiet | There’s nothing to do here for now."
  expect tab.count(css(".dial")) == 0

  tab.click("Tap")
  expect text_of(tab, ".tending h2, .condition, .advice")
    == "Tap | quiet | There’s nothing to do here for now."
  expect tab.count(css(".dial")) == 0

  tab.click("Radio")
  expect text_of(tab, ".tending h2, .condition, .advice")
    == "Radio | off | Its hiss covers high sounds only. Raise it slowly."
  expect tab.count(css(".dial")) == 1
}

test "a rhythm at one notch is too faint, and joins the music at two" {
  tab = begin_night()
  tab.click("Radiator")
  wait(2400ms)
  expect text_of(tab, ".time") == "11:05 pm"
  for _ in 0..3 { tab.click("Softer") }
  for _ in 0..3 {
    tab.click("Nudge")
    wait(1200ms)
  }

  wait(8400ms)
  expect meter(tab, "Loudness") == 1
  expect text_of(tab, ".time, .condition, .advice")
    == "11:30 pm | too faint | It’s too soft to join the music. Make it a notch louder."

  tab.click("Louder")
  wait(7200ms)
  expect text_of(tab, ".time, .condition, .advice")
    == "11:45 pm | in the music | She knows it by heart, and it’s helping her sleep."
}

test "a clock that's stopped is missed, and is simply off once she has forgotten it" {
  tab = begin_night()
  stop_the_clock(tab)
  expect text_of(tab, ".condition, .advice")
    == "missed | She’s still listening for its tick. Bring it back, or ride it out."

  wait(300ms)
  expect text_of(tab, ".gauge h2, .reason") == "Ida is sound asleep | There’s no music to lull her."

  wait(13_800ms)
  expect text_of(tab, ".time, .condition, .advice")
    == "11:30 pm | off | Turn it up a notch at a time to bring it back into the music."
}

// In each of these nights, the weather picks on that thing at 11:35 pm.
test "something that's about to give way is named, and has a button to catch it but no dial" {
  (night, name, flag, noise) = each(
    (0, "Pan", "about to fall", "crash"),
    (1, "Cellar door", "about to slam", "slam"),
    (2, "Vase", "about to fall", "smash"),
  )
  skip_tabs(night)
  tab = begin_night()
  wait(16_800ms)
  expect text_of(tab, "[aria-label='{name}'] .flag") == flag
  tab.click("Go to the {name.lower_ascii()}: it’s {flag}")
  wait(4800ms)
  expect text_of(tab, ".condition, .advice, .main-move")
    == "{flag} | Catch it, or the whole house will hear the {noise}. | Catch it"
  expect tab.is_enabled("Catch it") and tab.count(css(".dial")) == 0
}

test "a hurry can be slowed to a tiptoe, and the floor squeaks only while it lasts" {
  tab = begin_night()
  tab.click("Furnace")
  tab.click("Hurry, and let the floor squeak")
  wait(300ms)
  tab.click("Slow to a tiptoe")
  expect text_of(tab, ".main-move") == "Hurry, and let the floor squeak"

  wait(1800ms)
  expect loudness_of(:floor) == [0, 30, 0, 0, 0, 0, 0, 0]
  expect tab.count(css(".main-move")) == 0 and tab.is_enabled("Louder")
}

test "during a walk the main button hurries, but Space does nothing" {
  tab = begin_night()
  wait(2400ms)
  tab.click("Radiator")
  tab.press("space")
  expect text_of(tab, ".main-move") == "Hurry, and let the floor squeak"

  wait(2400ms)
  expect text_of(tab, ".main-move") == "Nudge it into time: 3 to go"
  expect loudness_of(:floor).all(loudness => loudness == 0)
}

// Left alone, she gives up at step 144, and the report comes two seconds later.
test "when the night ends, the main button stays where it was, and is disabled" {
  tab = begin_night()
  tab.set_frame_rate(5)
  wait(42s)
  tab.click("Shutter")
  wait(2s)
  expect tab.count(css(".eyes .open")) == 3 and tab.is_disabled("Hurry, and let the floor squeak")
}

test "hurrying gets there sooner, and the fan can't go past either end of its dial" {
  tab = begin_night()
  tab.click("Fan")
  tab.click("Hurry, and let the floor squeak")
  wait(600ms)
  expect tab.attribute(css("g.ghost"), "transform") == "translate(401.0 325.0)"
  expect tab.is_disabled("Softer") and tab.is_disabled("Stop")
  for _ in 0..5 { tab.click("Louder") }
  expect tab.is_disabled("Louder") and meter(tab, "Loudness") == 5
}

test "the dial's marker lags behind, at the loudness that she's used to" {
  set_time_limit(120s)
  tab = begin_night()
  tab.click("Fan")
  wait(1500ms)
  tab.click("Louder")

  // After one bar she expects 8 of its 10, on a dial that goes up to 50.
  wait(2400ms)
  expect tab.attribute(css(".accustomed"), "style") == "left: 16%;"
}

test "something that's about to give way shows a burning fuse, until it's rescued" {
  set_time_limit(120s)
  tab = begin_night()
  tend(tab, 14)
  expect tab.count(css(".fuse")) == 1 and text_of(tab, ".flag").starts_with("about to")
  tab.click(css(".elsewhere button"))
  wait(6s)

  // By now 11 of the fuse's 32 steps are left.
  expect tab.attribute(css(".fuse"), "style") == "width: 34%;"
  tab.click(css(".main-move.primary"))
  expect tab.count(css(".flag")) == 0
  wait(4800ms)
  expect tab.count(css(".step.sudden, .step.missed")) == 0
}

// In this night the dog comes second, at 2:30 am.
test "the fan can be left to fade once the dog has gone, and it's off within the hour" {
  set_time_limit(120s)
  tab = begin_with_the_owl_first()
  tend(tab, 92)
  tab.click("Fan")
  wait(7200ms)
  expect text_of(tab, ".time, .condition") == "3:05 am | covering"
  expect tab.count(css(".main-move")) == 0
  tab.press("space")
  wait(4800ms)
  expect text_of(tab, ".time, .condition") == "3:15 am | no longer needed"
  expect text_of(tab, ".advice")
    == "Its visitor has gone. Let it fade, and the music will come through."
  expect dial(tab) == (4, ["100%", "100%", "100%", "100%"])

  tab.click("Let it fade")
  expect text_of(tab, ".condition") == "fading" and tab.count(css(".main-move")) == 0

  // The button had the focus, and the keys still work now that it's gone.
  tab.press("n")
  expect text_of(tab, ".tending h2") == "Wind chime"
  for (pulses, time, condition, lit) in [
    (12, "3:45 am", "fading", 2),
    (6, "4:00 am", "fading", 1),
    (6, "4:15 am", "off", 0),
  ] {
    tend(tab, pulses)
    errand = text_of(tab, ".tending h2")
    tab.click("Fan")
    expect text_of(tab, ".time, .condition") == "{time} | {condition}" and dial(tab).0 == lit
    expect tab.count(css(".notch.lit")) == lit and tab.count(css("[aria-label=Fan] .flag")) == 0
    tab.click(errand)
  }

  fan = loudness_of(:fan)[408..]
  expect fan[0] == 40 and fan[96] == 0 and fan == fan.sorted().reversed()
}

// In this night the weather picks on the fan at 3:35 am.
test "Space keeps the fan going and then lets it fade, which a pause holds and Louder ends" {
  set_time_limit(120s)
  tab = begin_with_the_owl_first()
  tend(tab, 113, leaves_hums_on: true)
  expect text_of(tab, ".tending h2, .condition, .main-move")
    == "Fan | about to stop | Keep it going"
  tab.press("space")
  expect text_of(tab, ".condition, .main-move") == "no longer needed | Let it fade"
  expect meter(tab, "Loudness") == 4
  tab.press("space")
  expect text_of(tab, ".condition") == "fading"

  wait(4800ms)
  expect dial(tab) == (4, ["100%", "100%", "100%", "60%"])
  tab.click("Pause")
  wait(1m)
  expect dial(tab) == (4, ["100%", "100%", "100%", "60%"])
  tab.click("Carry on")
  wait(4900ms)
  expect dial(tab) == (3, ["100%", "100%", "80%"]) and text_of(tab, ".condition") == "fading"

  tab.click("Louder")
  wait(2400ms)
  expect dial(tab) == (3, ["100%", "100%", "100%"])
  expect text_of(tab, ".condition, .main-move") == "no longer needed | Let it fade"
}

// In this night the train comes first, and then the owl.
test "the link and N lead to each hum that was left on, once nothing has a red flag" {
  set_time_limit(120s)
  tab = begin_night(:still, :open)
  tend(tab, 104, leaves_hums_on: true)
  expect text_of(tab, ".time, .flag") == "3:20 am | out of time"
  expect text_of(tab, ".elsewhere") == "Nothing else needs you just now."
  tend(tab, 1, leaves_hums_on: true)
  expect tab.count(css(".flag, .elsewhere .trouble")) == 0
  expect text_of(tab, ".elsewhere") == "Go to the furnace: it’s no longer needed"

  tab.press("n")
  wait(6s)
  expect text_of(tab, ".tending h2, .condition") == "Furnace | no longer needed"
  tab.press("space")

  // The pan has started to slip by now, and comes before the radio.
  expect text_of(tab, ".elsewhere .trouble") == "Go to the pan: it’s about to fall"
  tab.press("n")
  wait(3600ms)
  tab.press("space")
  tab.click("Go to the radio: it’s no longer needed")
  wait(1800ms)
  tab.click("Let it fade")
  tab.click("Clock")
  expect text_of(tab, ".elsewhere") == "Nothing else needs you just now."
  tab.press("n")
  expect text_of(tab, ".tending h2") == "Clock"
}

// In this night the dog comes last.
test "a fade that the dawn cuts short doesn't carry over into the next night" {
  set_time_limit(120s)
  tab = begin_night(:still, :open)
  tend(tab, 160, leaves_hums_on: true)
  tab.click("Fan")
  wait(7200ms)
  expect text_of(tab, ".time") == "5:55 am"
  tab.click("Let it fade")
  wait(5s)
  expect played().size == 672 and loudness_of(:fan)[671] == 40
  expect text_of(tab, ".verdict h2") == "Ida slept right through."

  tab.click("Play this night again")
  tab.click("Fan")
  wait(1500ms)
  expect text_of(tab, ".condition") == "off"
  tab.click("Louder")
  wait(12s)
  expect dial(tab) == (1, ["100%"]) and loudness_of(:fan).last() == 10
}

test "with the windows shut, a fan at four notches has no main button, and Space leaves it be" {
  tab = begin_night()
  tab.click("Fan")
  wait(1500ms)
  for _ in 0..4 { tab.click("Louder") }
  tab.press("space")
  wait(6s)
  expect tab.count(css(".main-move")) == 0 and dial(tab) == (4, ["100%", "100%", "100%", "100%"])
}
