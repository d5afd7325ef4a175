import test_tabs { BrowserTab, css, role, wait }
import ./audio/speaker { Speaker }
import ./playing { QuietSpeaker, begin_night, meter, neglect, played, text_of }

with test_tabs, Speaker = QuietSpeaker {}

test "the radiator can be tended with keys alone" {
  tab = begin_night()
  wait(2400ms)
  tab.press("n")
  tab.press("h")
  wait(1200ms)
  for key in ["down", "down", "up", "space"] { tab.press(key) }
  expect meter(tab, "Loudness") == 3 and text_of(tab, ".nudge") == "Nudge it into time: 2 to go"
  tab.press("x")
  expect meter(tab, "Loudness") == 0
}

test "the arrows go along each story, and round from the cellar to the attic" {
  tab = begin_night()
  tab.press("left")
  expect text_of(tab, ".tending h2") == "Clock"
  for name in ["Pan", "Refrigerator", "Furnace", "Water pipe", "Cellar door", "Shutter"] {
    tab.press("right")
    expect text_of(tab, ".tending h2") == name
  }
}

test "Space nudges, and doesn't also press the button that was last clicked" {
  tab = begin_night()
  tab.click("Radiator")
  wait(2400ms)
  tab.click("Softer")
  tab.press("space")
  expect meter(tab, "Loudness") == 3 and text_of(tab, ".nudge") == "Nudge it into time: 2 to go"
}

test "a key that's held down counts once" {
  var keyboard = Listener()
  expect shortcut_for(KeyEvent { key: "ArrowDown" }, edit keyboard) == :softer
  expect shortcut_for(KeyEvent { key: "ArrowDown", repeat: true }, edit keyboard) is none
}

test "during the night, Tab reaches a mark on the graph and shows its time and cause" {
  tab = begin_night()
  tab.click("Clock")
  wait(300ms)
  tab.click("Stop")
  wait(3600ms)
  tab.press_in("Cellar door", "tab")
  wait(1s)
  expect tab.texts(role(:tooltip)) == ["11:08 pm: the missing tick of the clock"]
}

test "on each screen, whatever has a tooltip is a stop for the Tab key" {
  pointer_only = css("[data-tip]:not(button, [tabindex='0'])")
  tab = begin_night()
  wait(20s)
  expect tab.count(css(".mark[data-tip]")) > 0 and tab.count(pointer_only) == 0
  neglect(tab)
  expect tab.count(pointer_only) == 0
  tab.click("Choose a night")
  expect tab.count(pointer_only) == 0
}

test "P carries on from the step where it paused, and N in between sends the ghost nowhere" {
  tab = begin_night()
  wait(2400ms)
  before = text_of(tab, ".tending")
  expect text_of(tab, "[aria-label=Radiator] .flag") == "getting louder"
  tab.press("p")
  wait(5s)
  tab.press("n")
  expect is_paused(tab) and played().size == 9
  tab.press("p")
  expect not is_paused(tab) and text_of(tab, ".tending") == before
  wait(350ms)
  expect played().size == 10 and tab.count(css(".hotspot[aria-pressed=true]")) == 0
  tab.press("n")
  expect tab.count(css(".hotspot[aria-pressed=true]")) == 1
}

test "holding P down pauses once, and holding it again carries on once" {
  tab = begin_night()
  for should_pause in [true, false] {
    tab.key_down("p")
    for _ in 0..3 {
      expect is_paused(tab) == should_pause
      tab.key_repeat("p")
    }

    tab.key_up("p")
    expect is_paused(tab) == should_pause
  }
}

test "M mutes and unmutes during a pause, which goes on" {
  tab = begin_night()
  tab.press("p")
  for should_mute in [true, false] {
    tab.press("m")
    expect is_muted(tab) == should_mute and is_paused(tab)
  }
}

test "M mutes and unmutes the morning's replay, which goes on" {
  start = each("by the button", "by the graph")
  tab = begin_night()
  neglect(tab)
  night = played()
  if start == "by the button" {
    tab.click("Listen to the night")
  } else {
    tab.type("Listen from", "0")
  }

  wait(950ms)
  expect played()[night.size..] == night[..3]

  tab.press("m")
  wait(900ms)
  expect played()[night.size..] == night[..3] and tab.value("Listen from") == "5"

  tab.press("m")
  wait(900ms)
  expect played()[night.size..] == night[..3] + night[6..9]
}

fn is_paused(tab: BrowserTab) -> Bool { tab.count(css("dialog")) == 1 }

fn is_muted(tab: BrowserTab) -> Bool {
  tab.attribute(css("[aria-label=Mute]"), "aria-pressed") == "true"
}
