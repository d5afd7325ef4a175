import test_tabs { BrowserTab, css, wait }
import ../audio/speaker { Speaker }
import ../playing {
  QuietSpeaker, begin_night, begin_with_the_owl_first, loudness_of, meter, played, tend, text_of,
}

with test_tabs, Speaker = QuietSpeaker {}

// The dial's reading, and how much of each notch is filled.
fn dial(tab: BrowserTab) -> (Int, List<Text>) {
  fills = List.filled_by(tab.count(css(".notch.lit")), index => {
    style = tab.attribute(css(".notch:nth-child({index + 1})"), "style") else panic("no style")
    Text((style.cut_text("--filled: ").1 else panic("no fill")).cut(';').0)
  })

  (meter(tab, "Loudness"), fills)
}

// In this night the dog comes second, at 2:30 am.
test "the fan can be left to fade once the dog has gone, and it's off within the hour" {
  set_time_limit(120s)
  tab = begin_with_the_owl_first()
  tend(tab, 92)
  tab.click("Fan")
  wait(7200ms)
  expect text_of(tab, ".time, .condition") == "3:05 am | covering"
  expect tab.count(css(".main-move")) == 0
  tab.press("space")
  wait(4800ms)
  expect text_of(tab, ".time, .condition") == "3:15 am | no longer needed"
  expect text_of(tab, ".advice")
    == "Its visitor has gone. Let it fade, and the music will come through."
  expect dial(tab) == (4, ["100%", "100%", "100%", "100%"])

  tab.click("Let it fade")
  expect text_of(tab, ".condition") == "fading" and tab.count(css(".main-move")) == 0

  // The button had the focus, and the keys still work now that it's gone.
  tab.press("n")
  expect text_of(tab, ".tending h2") == "Wind chime"
  for (pulses, time, condition, lit) in [
    (12, "3:45 am", "fading", 2),
    (6, "4:00 am", "fading", 1),
    (6, "4:15 am", "off", 0),
  ] {
    tend(tab, pulses)
    errand = text_of(tab, ".tending h2")
    tab.click("Fan")
    expect text_of(tab, ".time, .condition") == "{time} | {condition}" and dial(tab).0 == lit
    expect tab.count(css(".notch.lit")) == lit and tab.count(css("[aria-label=Fan] .flag")) == 0
    tab.click(errand)
  }

  fan = loudness_of(:fan)[408..]
  expect fan[0] == 40 and fan[96] == 0 and fan == fan.sorted().reversed()
}

// In this night the weather picks on the fan at 3:35 am.
test "Space keeps the fan going and then lets it fade, which a pause holds and Louder ends" {
  set_time_limit(120s)
  tab = begin_with_the_owl_first()
  tend(tab, 113, leaves_hums_on: true)
  expect text_of(tab, ".tending h2, .condition, .main-move")
    == "Fan | about to stop | Keep it going"
  tab.press("space")
  expect text_of(tab, ".condition, .main-move") == "no longer needed | Let it fade"
  expect meter(tab, "Loudness") == 4
  tab.press("space")
  expect text_of(tab, ".condition") == "fading"

  wait(4800ms)
  expect dial(tab) == (4, ["100%", "100%", "100%", "60%"])
  tab.click("Pause")
  wait(1m)
  expect dial(tab) == (4, ["100%", "100%", "100%", "60%"])
  tab.click("Carry on")
  wait(4900ms)
  expect dial(tab) == (3, ["100%", "100%", "80%"]) and text_of(tab, ".condition") == "fading"

  tab.click("Louder")
  wait(2400ms)
  expect dial(tab) == (3, ["100%", "100%", "100%"])
  expect text_of(tab, ".condition, .main-move") == "no longer needed | Let it fade"
}

// In this night the train comes first, and then the owl.
test "the link and N lead to each hum that was left on, once nothing has a red flag" {
  set_time_limit(120s)
  tab = begin_night(:still, :open)
  tend(tab, 104, leaves_hums_on: true)
  expect text_of(tab, ".time, .flag") == "3:20 am | out of time"
  expect text_of(tab, ".elsewhere") == "Nothing else needs you just now."
  tend(tab, 1, leaves_hums_on: true)
  expect tab.count(css(".flag, .elsewhere .trouble")) == 0
  expect text_of(tab, ".elsewhere") == "Go to the furnace: it’s no longer needed"

  tab.press("n")
  wait(6s)
  expect text_of(tab, ".tending h2, .condition") == "Furnace | no longer needed"
  tab.press("space")

  // The pan has started to slip by now, and comes before the radio.
  expect text_of(tab, ".elsewhere .trouble") == "Go to the pan: it’s about to fall"
  tab.press("n")
  wait(3600ms)
  tab.press("space")
  tab.click("Go to the radio: it’s no longer needed")
  wait(1800ms)
  tab.click("Let it fade")
  tab.click("Clock")
  expect text_of(tab, ".elsewhere") == "Nothing else needs you just now."
  tab.press("n")
  expect text_of(tab, ".tending h2") == "Clock"
}

// In this night the dog comes last.
test "a fade that the dawn cuts short doesn't carry over into the next night" {
  set_time_limit(120s)
  tab = begin_night(:still, :open)
  tend(tab, 160, leaves_hums_on: true)
  tab.click("Fan")
  wait(7200ms)
  expect text_of(tab, ".time") == "5:55 am"
  tab.click("Let it fade")
  wait(5s)
  expect played().size == 672 and loudness_of(:fan)[671] == 40
  expect text_of(tab, ".verdict h2") == "Ida slept right through."

  tab.click("Play this night again")
  tab.click("Fan")
  wait(1500ms)
  expect text_of(tab, ".condition") == "off"
  tab.click("Louder")
  wait(12s)
  expect dial(tab) == (1, ["100%"]) and loudness_of(:fan).last() == 10
}

test "with the windows shut, a fan at four notches has no main button, and Space leaves it be" {
  tab = begin_night()
  tab.click("Fan")
  wait(1500ms)
  for _ in 0..4 { tab.click("Louder") }
  tab.press("space")
  wait(6s)
  expect tab.count(css(".main-move")) == 0 and dial(tab) == (4, ["100%", "100%", "100%", "100%"])
}

// The ghost is at the radiator, which has three beats to go, and a pulse is 200 ms away.
fn just_before_a_pulse() -> BrowserTab {
  tab = begin_night()
  tab.click("Radiator")
  wait(3200ms)
  tab.set_frame_rate(100)
  wait(50ms)
  tab
}

fn nudge(tab: BrowserTab, is_by_key: Bool) {
  if is_by_key { tab.press("space") } else { tab.click("Nudge") }
}

test "a double click that begins while Nudge is lit is no bump, though the pulse has had its nudge" {
  is_by_key = each(false, true)
  tab = just_before_a_pulse()
  var now_ms = -200
  for at_ms in each<List<Int>>([-150, 240, 370], [-150, -20, 240, 370]) {
    wait(Duration.from_ms(at_ms - replace(edit now_ms, at_ms)))
    expect tab.count(css(".nudge.now")) == if at_ms == 370 { 0 } else { 1 }
    nudge(tab, is_by_key)
  }

  expect text_of(tab, ".nudge") == "Nudge it into time: 2 to go"

  // A bump would be a knock of 30, by itself or on top of one of these.
  wait(600ms)
  expect loudness_of(:radiator).all(loudness => loudness is 0 | 40)
}

test "clicking Nudge every 200 ms bumps the radiator between two pulses" {
  is_by_key = each(false, true)
  tab = just_before_a_pulse()
  var labels = List<Text>()
  for _ in 0..7 {
    wait(200ms)
    nudge(tab, is_by_key)
    labels.push(text_of(tab, ".nudge"))
  }

  expect labels[..4] == List.filled(4, "Nudge it into time: 2 to go")
  expect labels[4..6] == List.filled(2, "Bumped it! Wait for the lights to meet")
  expect labels[6] == "Nudge it into time: 1 to go"
  wait(600ms)
  expect loudness_of(:radiator).count(loudness => loudness is 30 | 70) == 1
}
