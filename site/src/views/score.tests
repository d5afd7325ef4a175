import test_tabs { BrowserTab, css, wait }
import ../audio/speaker { Speaker }
import ../playing { QuietSpeaker, begin_night, text_of }

with test_tabs, Speaker = QuietSpeaker {}

fn radii(tab: BrowserTab, source: Source, shape: Str) -> Text {
  List
    .filled_by(
      8,
      slot => tab.attribute(css("li.{source.name} .slot-{slot} .{shape}"), "r") else "-",
    )
    .join(" ")
}

test "a clock that stops halfway through a bar leaves empty rings, and drops out of the music" {
  tab = begin_night()
  tab.click("Clock")
  wait(900ms)
  expect text_of(tab, ".range.high li.voice") == "Clock"
  tab.click("Stop")
  wait(1200ms)
  expect radii(tab, :clock, "ring") == "7.7 0.0 7.7 0.0 7.7 0.0 7.7 0.0"
  expect radii(tab, :clock, "dot") == "7.7 0.0 7.7 0.0 0.0 0.0 0.0 0.0"
  expect tab.count(css(".step.missed")) == 2 and tab.count(css(".ripple.missed")) == 2
  expect tab.count(css("li.voice")) == 0

  // The next bar writes over this one from the left, and by then she expects 36 where she
  // missed 60.
  wait(1500ms)
  expect radii(tab, :clock, "ring") == "7.7 0.0 7.7 0.0 6.0 0.0 7.7 0.0"
}

test "the fan masks the radiator, and the radio doesn't" {
  (hum, is_masked) = each(("Fan", true), ("Radio", false))
  tab = begin_night()
  tab.click(hum)
  wait(1500ms)
  for _ in 0..5 { tab.click("Louder") }
  wait(12_300ms)
  expect (tab.count(css(".middle li.radiator .masked")) > 0) == is_masked
  expect (tab.count(css(".middle li.radiator .sudden")) == 0) == is_masked
}
