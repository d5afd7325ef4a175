import test_tabs { css, role, wait }
import ./audio/speaker { Speaker }
import ./playing { QuietSpeaker, begin_night, meter, neglect, text_of }

with test_tabs, Speaker = QuietSpeaker {}

test "the radiator can be tended with keys alone" {
  tab = begin_night()
  wait(2400ms)
  tab.press("n")
  tab.press("h")
  wait(1200ms)
  for key in ["down", "down", "up", "space"] { tab.press(key) }
  expect meter(tab, "Loudness") == 3 and text_of(tab, ".nudge") == "Nudge it into time: 2 to go"
  tab.press("x")
  expect meter(tab, "Loudness") == 0
}

test "the arrows go along each story, and round from the cellar to the attic" {
  tab = begin_night()
  tab.press("left")
  expect text_of(tab, ".tending h2") == "Clock"
  for name in ["Pan", "Refrigerator", "Furnace", "Water pipe", "Cellar door", "Shutter"] {
    tab.press("right")
    expect text_of(tab, ".tending h2") == name
  }
}

test "Space nudges, and doesn't also press the button that was last clicked" {
  tab = begin_night()
  tab.click("Radiator")
  wait(2400ms)
  tab.click("Softer")
  tab.press("space")
  expect meter(tab, "Loudness") == 3 and text_of(tab, ".nudge") == "Nudge it into time: 2 to go"
}

test "a key that's held down counts once" {
  var keyboard = Listener()
  expect shortcut_for(KeyEvent { key: "ArrowDown" }, edit keyboard) == :softer
  expect shortcut_for(KeyEvent { key: "ArrowDown", repeat: true }, edit keyboard) is none
}

test "during the night, Tab reaches a mark on the graph and shows its time and cause" {
  tab = begin_night()
  tab.click("Clock")
  wait(300ms)
  tab.click("Stop")
  wait(3600ms)
  tab.press_in("Cellar door", "tab")
  wait(1s)
  expect tab.texts(role(:tooltip)) == ["11:08 pm: the missing tick of the clock"]
}

test "on each screen, whatever has a tooltip is a stop for the Tab key" {
  pointer_only = css("[data-tip]:not(button, [tabindex='0'])")
  tab = begin_night()
  wait(20s)
  expect tab.count(css(".mark[data-tip]")) > 0 and tab.count(pointer_only) == 0
  neglect(tab)
  expect tab.count(pointer_only) == 0
  tab.click("Choose a night")
  expect tab.count(pointer_only) == 0
}
