import random
import test_tabs { BrowserTab, css, role, wait }
import ./audio/speaker { Speaker }
import ./playing { QuietSpeaker, begin_night, meter, neglect, played, stop_the_clock, text_of }

with test_tabs, Speaker = QuietSpeaker {}

test "the radiator can be tended with keys alone" {
  tab = begin_night()
  wait(2400ms)
  tab.press("n")
  tab.press("h")
  wait(1200ms)
  for key in ["down", "down", "up", "space"] { tab.press(key) }
  expect meter(tab, "Loudness") == 3 and text_of(tab, ".nudge") == "Nudge it into time: 2 to go"
  tab.press("x")
  expect meter(tab, "Loudness") == 0
}

test "the arrows go along each story, and round from the cellar to the attic" {
  tab = begin_night()
  tab.press("left")
  expect text_of(tab, ".tending h2") == "Clock"
  for name in ["Pan", "Refrigerator", "Furnace", "Water pipe", "Cellar door", "Shutter"] {
    tab.press("right")
    expect text_of(tab, ".tending h2") == name
  }
}

test "Space nudges, and doesn't also press the button that was last clicked" {
  tab = begin_night()
  tab.click("Radiator")
  wait(2400ms)
  tab.click("Softer")
  tab.press("space")
  expect meter(tab, "Loudness") == 3 and text_of(tab, ".nudge") == "Nudge it into time: 2 to go"
}

test "a key that's held down counts once" {
  var keyboard = Listener()
  expect shortcut_for(KeyEvent { key: "ArrowDown" }, :playing, edit keyboard) == :softer
  expect shortcut_for(KeyEvent { key: "ArrowDown", repeat: true }, :playing, edit keyboard) is none
}

test "during the night, Tab reaches a mark on the graph and shows its time and cause" {
  tab = begin_night()
  stop_the_clock(tab)
  wait(3600ms)
  tab.press_in("Cellar door", "tab")
  wait(1s)
  expect tab.texts(role(:tooltip)) == ["11:08 pm: the missing tick of the clock"]
}

test "on each screen, whatever has a tooltip is a stop for the Tab key" {
  pointer_only = css("[data-tip]:not(button, [tabindex='0'])")
  tab = begin_night()
  wait(20s)
  expect tab.count(css(".mark[data-tip]")) > 0 and tab.count(pointer_only) == 0
  neglect(tab)
  expect tab.count(pointer_only) == 0
  tab.click("Choose a night")
  expect tab.count(pointer_only) == 0
}

test "P carries on from the step where it paused, and N in between sends the ghost nowhere" {
  tab = begin_night()
  wait(2400ms)
  before = text_of(tab, ".tending")
  expect text_of(tab, "[aria-label=Radiator] .flag") == "getting louder"
  tab.press("p")
  wait(5s)
  tab.press("n")
  expect is_paused(tab) and played().size == 9
  tab.press("p")
  expect not is_paused(tab) and text_of(tab, ".tending") == before
  wait(350ms)
  expect played().size == 10 and tab.count(css(".hotspot[aria-pressed=true]")) == 0
  tab.press("n")
  expect tab.count(css(".hotspot[aria-pressed=true]")) == 1
}

test "holding P down pauses once, and holding it again carries on once" {
  tab = begin_night()
  for should_pause in [true, false] {
    tab.key_down("p")
    for _ in 0..3 {
      expect is_paused(tab) == should_pause
      tab.key_repeat("p")
    }

    tab.key_up("p")
    expect is_paused(tab) == should_pause
  }
}

test "M mutes and unmutes during a pause, which goes on" {
  tab = begin_night()
  tab.press("p")
  for should_mute in [true, false] {
    tab.press("m")
    expect is_muted(tab) == should_mute and is_paused(tab)
  }
}

test "M mutes and unmutes the morning's replay, which goes on" {
  start = each("by the button", "by the graph")
  tab = begin_night()
  neglect(tab)
  night = played()
  if start == "by the button" {
    tab.click("Listen to the night")
  } else {
    tab.type("Listen from", "0")
  }

  wait(950ms)
  expect played()[night.size..] == night[..3]

  tab.press("m")
  wait(900ms)
  expect played()[night.size..] == night[..3] and tab.value("Listen from") == "5"

  tab.press("m")
  wait(900ms)
  expect played()[night.size..] == night[..3] + night[6..9]
}

// A page takes a while to open, so the keys are drawn from a few seeds.
test "whichever keys are pressed or held, P and M work both ways and a pause holds all else still" {
  set_time_limit(120s)
  var rng = random.new(each(0..4))
  tab = begin_night()
  tab.set_frame_rate(5)
  tab.click("Radiator")
  wait(2400ms)
  tab.press("p")
  var should_pause = true, should_mute = false
  for _ in 0..30 {
    key = try rng.choice(["p", "p", "m", "n", "h", "left", "right", "down", "up", "space", "x"])
    (was_paused, before) = (should_pause, night_on_show(tab))
    tab.key_down(key)
    for _ in 0..rng.below(3) { tab.key_repeat(key) }
    tab.key_up(key)

    if key == "m" { should_mute = not should_mute }
    if key == "p" { should_pause = not should_pause }

    // Space presses "Carry on", which has the focus.
    if key == "space" { should_pause = false }
    expect is_paused(tab) == should_pause and is_muted(tab) == should_mute
    if was_paused { expect night_on_show(tab) == before }

    wait(800ms)
    expect (night_on_show(tab) == before) == should_pause
  }
}

// Her graph, the ghost's place and errand, and the state of each thing.
fn night_on_show(tab: BrowserTab) -> List<Text?> {
  [
    tab.attribute(css(".graph polyline"), "points"),
    tab.attribute(css("g.ghost"), "transform"),
    text_of(tab, ".board"),
    "{tab.count(css(".notch.lit"))}",
  ]
}

test "on the report only M is a shortcut, so the other keys still work its controls" {
  tab = begin_night()
  neglect(tab)
  for shortcut in Shortcut.all {
    was_muted = is_muted(tab)
    tab.press(shortcut.keys)
    expect (is_muted(tab) != was_muted) == (shortcut.keys == "m")
  }

  tab.press_in("Listen from", "left")
  expect tab.value("Listen from") == "143"
  tab.press_in("Stop listening", "space")
  expect tab.is_visible("Listen to the night")
}

fn is_paused(tab: BrowserTab) -> Bool { tab.count(css("dialog")) == 1 }

fn is_muted(tab: BrowserTab) -> Bool {
  tab.attribute(css("[aria-label=Mute]"), "aria-pressed") == "true"
}
