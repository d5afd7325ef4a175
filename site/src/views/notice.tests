import test_tabs { BrowserTab, css, wait }
import ../audio/speaker { Speaker }
import ../playing {
  QuietSpeaker, begin_night, begin_with_the_owl_first, played, steps, tend, text_of,
}

with test_tabs, Speaker = QuietSpeaker {}

fn notice(tab: BrowserTab) -> Text { text_of(tab, ".notice[role=status]") }

fn steps_with_hoots() -> List<Int> {
  night = played()
  steps(0, night.size).filter(step => night[step].any(note => note.source == :owl))
}

test "the owl is announced at 11:50, hoots from 12:30 and has gone by 1:10" {
  set_time_limit(120s)
  tab = begin_with_the_owl_first()
  tend(tab, 18)
  expect text_of(tab, ".time") == "11:45 pm" and notice(tab) == "Nobody is outside."
  expect tab.count(css(".visitor, .outside")) == 0
    and tab.count(css("[aria-label=Radio] .flag")) == 0

  tend(tab, 2)
  expect text_of(tab, ".time") == "11:50 pm" and tab.count(css(".visitor.owl")) == 1
  expect notice(tab) == "Owl due at 12:30 am. Cover it with the radio."
  expect text_of(tab, "[aria-label=Radio].trouble .flag") == "needed"
  expect tab.is_visible("Go to the radio: it’s needed")

  tend(tab, 18)
  expect text_of(tab, ".time") == "12:35 am" and steps_with_hoots()[0] / 8 == 18
  expect notice(tab) == "Owl came at 12:30 am. Cover it with the radio."
  expect text_of(tab, ".score .high .owl") == "Owl" and tab.count(css(".owl .masked")) > 0

  tend(tab, 14)
  expect text_of(tab, ".time") == "1:10 am" and notice(tab) == "Nobody is outside."
  expect tab.count(css(".visitor, .outside")) == 0

  tend(tab, 15)
  expect text_of(tab, ".time") == "1:47 am" and notice(tab) == "Nobody is outside."
  tend(tab, 1)
  expect text_of(tab, ".time") == "1:50 am" and tab.count(css(".visitor.dog")) == 1
  expect notice(tab) == "Dog due at 2:30 am. Cover it with the fan."
  expect steps_with_hoots().size == 32 and steps_with_hoots()[31] < 208
}

test "picking the owl leads to the radio, which is needed until it's at four notches" {
  tab = begin_with_the_owl_first()
  tend(tab, 20)
  tab.click("Owl")
  expect text_of(tab, ".tending h2, .condition") == "Radio | needed"
  wait(3600ms)
  for left in ["4 notches", "3 notches", "2 notches", "1 notch"] {
    expect text_of(tab, ".advice")
      == "Raise it by {left}, to four, to cover the owl. Go gently, a notch at a time."
    expect text_of(tab, "[aria-label=Radio] .flag") == "needed"
    tab.click("Louder")
  }

  expect tab.count(css("[aria-label=Radio] .flag")) == 0
}

test "N goes to a hum that's needed, and the arrows pass the visitor by" {
  tab = begin_with_the_owl_first()
  tend(tab, 20)
  tab.press("n")
  expect text_of(tab, ".tending h2") == "Radio"
  tab.click("Shutter")
  tab.press("left")
  expect text_of(tab, ".tending h2") == "Cellar door"
}

test "after a minute's pause at 12:20, the visit still starts two bars later" {
  set_time_limit(120s)
  tab = begin_with_the_owl_first()
  tend(tab, 32)
  expect text_of(tab, ".time") == "12:20 am"
  tab.click("Pause")
  wait(1m)
  tab.click("Carry on")
  tend(tab, 3)
  expect notice(tab).starts_with("Owl due") and steps_with_hoots().is_empty()
  tend(tab, 3)
  expect notice(tab).starts_with("Owl came") and steps_with_hoots()[0] / 8 == 18
}

test "with the windows shut there's no notice, and nobody comes" {
  tab = begin_night()
  tend(tab, 38)
  expect tab.count(css(".notice, .visitor, .outside")) == 0 and steps_with_hoots().is_empty()
}

test "the keys still work after a visitor that had the focus has gone" {
  set_time_limit(120s)
  tab = begin_with_the_owl_first()
  tend(tab, 51)
  tab.click("Owl")
  wait(1200ms)
  expect tab.count(css(".outside")) == 0
  tab.press("p")
  expect tab.is_visible("Carry on")
}
