// Nudging on the page, by the button and by Space.
import test_tabs { BrowserTab, css, wait }
import ../audio/speaker { Speaker }
import ../playing { QuietSpeaker, begin_night, loudness_of, meter, text_of }

with test_tabs, Speaker = QuietSpeaker {}

test "a radiator that's eased and nudged into time joins the music" {
  tab = begin_night()
  expect text_of(tab, ".reason") == "Lulled by 1 familiar sound."
  wait(2400ms)
  expect text_of(tab, "[aria-label=Radiator] .flag") == "getting louder"
  tab.click("Go to the radiator: it’s getting louder")
  expect tab.is_disabled("Softer") and tab.is_visible("Nothing else needs you just now.")

  wait(2400ms)
  tab.click("Softer")
  expect meter(tab, "Loudness") == 3 and tab.count(css(".notch.lit")) == 3
  for left in [3, 2, 1] {
    expect text_of(tab, ".nudge.now") == "Nudge it into time: {left} to go"
    tab.click("Nudge")
    wait(1200ms)
  }

  wait(12s)
  expect text_of(tab, ".condition") == "in the music" and text_of(tab, ".time") == "11:42 pm"
  expect text_of(tab, ".reason") == "Lulled by 2 familiar sounds."
}

test "a double click nudges once, and a later click while Nudge is unlit is a bump" {
  tab = begin_night()
  tab.click("Radiator")
  wait(2400ms)
  tab.double_click("Nudge")
  wait(600ms)
  expect tab.count(css(".nudge.now")) == 0
  tab.click("Nudge")
  expect text_of(tab, ".nudge") == "Bumped it! Wait for the lights to meet"
  wait(3s)
  expect text_of(tab, ".nudge") == "Nudge it into time: 2 to go"
}

test "a double click that begins in time is no bump, even if the lights part before it ends" {
  tab = begin_night()
  tab.click("Radiator")
  wait(2500ms)
  tab.click("Nudge")
  wait(150ms)
  expect tab.count(css(".nudge.now")) == 0
  tab.click("Nudge")
  expect text_of(tab, ".nudge") == "Nudge it into time: 2 to go"
}

// The ghost is at the radiator, which has three beats to go, and a pulse is 200 ms away.
fn just_before_a_pulse() -> BrowserTab {
  tab = begin_night()
  tab.click("Radiator")
  wait(3200ms)
  tab.set_frame_rate(100)
  wait(50ms)
  tab
}

fn nudge(tab: BrowserTab, is_by_key: Bool) {
  if is_by_key { tab.press("space") } else { tab.click("Nudge") }
}

test "a double click that begins while Nudge is lit is no bump, though the pulse has had its nudge" {
  is_by_key = each(false, true)
  tab = just_before_a_pulse()
  var now_ms = -200
  for at_ms in each<List<Int>>([-150, 240, 370], [-150, -20, 240, 370]) {
    wait(Duration.from_ms(at_ms - replace(edit now_ms, at_ms)))
    expect tab.count(css(".nudge.now")) == if at_ms == 370 { 0 } else { 1 }
    nudge(tab, is_by_key)
  }

  expect text_of(tab, ".nudge") == "Nudge it into time: 2 to go"

  // A bump would be a knock of 30, by itself or on top of one of these.
  wait(600ms)
  expect loudness_of(:radiator).all(loudness => loudness is 0 | 40)
}

test "clicking Nudge every 200 ms bumps the radiator between two pulses" {
  is_by_key = each(false, true)
  tab = just_before_a_pulse()
  var labels = List<Text>()
  for _ in 0..7 {
    wait(200ms)
    nudge(tab, is_by_key)
    labels.push(text_of(tab, ".nudge"))
  }

  expect labels[..4] == List.filled(4, "Nudge it into time: 2 to go")
  expect labels[4..6] == List.filled(2, "Bumped it! Wait for the lights to meet")
  expect labels[6] == "Nudge it into time: 1 to go"
  wait(600ms)
  expect loudness_of(:radiator).count(loudness => loudness is 30 | 70) == 1
}
