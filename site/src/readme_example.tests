// Follows "The first half minute" in README.md, at about a person's pace.
import test_tabs { BrowserTab, becomes_true, css, wait }
import ./audio/speaker { Speaker }
import ./playing { QuietSpeaker, begin_night, skip_tabs, text_of }

with test_tabs, Speaker = QuietSpeaker {}

fn wait_for(tab: BrowserTab, selector: Str, words: Str) {
  expect becomes_true(15s, () => text_of(tab, selector) == words)
}

fn ease_the_radiator(tab: BrowserTab) {
  expect text_of(tab, ".advice") == "Make it softer by a notch, and it will stop growing."
  wait(500ms)
  tab.press("down")
  expect text_of(tab, ".condition, .main-move") == "out of time | Nudge it into time: 3 to go"
}

fn nudge_the_radiator(tab: BrowserTab) {
  for left in [3, 2, 1] {
    wait(600ms)
    wait_for(tab, ".nudge.now", "Nudge it into time: {left} to go")
    tab.press("space")
  }

  expect tab.count(css(".flag")) == 0
}

// Between them, these nights have each of the troubles that can come at 11:35 pm.
test "the first half minute of a still night goes as README.md says" {
  set_time_limit(120s)
  skip_tabs(each(0..7))
  tab = begin_night()
  expect text_of(tab, ".time, .gauge h2, .reason")
    == "11:00 pm | Ida is sound asleep | Lulled by 1 familiar sound."

  wait_for(tab, ".time", "11:05 pm")
  expect text_of(tab, "[aria-label=Radiator] .flag") == "getting louder"
  wait(1s)
  tab.press("n")
  wait(2s)
  ease_the_radiator(tab)
  nudge_the_radiator(tab)
  expect text_of(tab, ".condition") == "settling in"

  wait_for(tab, ".time", "11:35 pm")
  wait(1s)
  match text_of(tab, "[aria-label=Radiator] .flag") {
    "getting louder" => {
      ease_the_radiator(tab)
      nudge_the_radiator(tab)
    }
    "out of time" => nudge_the_radiator(tab)
    else => {
      tab.press("n")
      expect becomes_true(8s, () => text_of(tab, ".main-move") is "Catch it" | "Keep it going")
      tab.press("space")
    }
  }

  wait_for(tab, ".time", "12:00 am")
  expect text_of(tab, ".elsewhere") == "Nothing else needs you just now."
  expect tab.count(css(".flag, .eyes .open")) == 0
}
