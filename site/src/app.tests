import test_tabs { becomes_true, css, open_tab, wait }
import ./plain_sleeper { sleep_through }
import ./playing {
  QuietSpeaker, begin_night, meter, neglect, played, stop_the_clock, tend, text_of,
}

with test_tabs, Speaker = QuietSpeaker {}

test "at bedtime she's asleep, and only the clock is going" {
  tab = open_tab("/")
  expect tab.count(css(".bed.deep")) == 1
  expect tab.count(css(".prop.on")) == 1 and tab.count(css(".prop.on .pendulum")) == 1
}

test "a radiator that's eased and nudged into time joins the music" {
  tab = begin_night()
  expect text_of(tab, ".reason") == "Lulled by 1 familiar sound."
  wait(2400ms)
  expect text_of(tab, "[aria-label=Radiator] .flag") == "getting louder"
  tab.click("Go to the radiator: it’s getting louder")
  expect tab.is_disabled("Softer") and tab.is_visible("Nothing else needs you just now.")

  wait(2400ms)
  tab.click("Softer")
  expect meter(tab, "Loudness") == 3 and tab.count(css(".notch.lit")) == 3
  for left in [3, 2, 1] {
    expect text_of(tab, ".nudge.now") == "Nudge it into time: {left} to go"
    tab.click("Nudge")
    wait(1200ms)
  }

  wait(12s)
  expect text_of(tab, ".condition") == "in the music" and text_of(tab, ".time") == "11:42 pm"
  expect text_of(tab, ".reason") == "Lulled by 2 familiar sounds."
}

test "a double click nudges once, and a nudge off the pulse is a bump" {
  tab = begin_night()
  tab.click("Radiator")
  wait(2400ms)
  tab.double_click("Nudge")
  wait(600ms)
  expect tab.count(css(".nudge.now")) == 0
  tab.click("Nudge")
  expect text_of(tab, ".nudge") == "Bumped it! Wait for the lights to meet"
  wait(3s)
  expect text_of(tab, ".nudge") == "Nudge it into time: 2 to go"
}

test "a double click that begins in time is no bump, even if the lights part before it ends" {
  tab = begin_night()
  tab.click("Radiator")
  wait(2500ms)
  tab.click("Nudge")
  wait(150ms)
  expect tab.count(css(".nudge.now")) == 0
  tab.click("Nudge")
  expect text_of(tab, ".nudge") == "Nudge it into time: 2 to go"
}

test "stopping the clock wakes her, and the page says why" {
  tab = begin_night()
  stop_the_clock(tab)

  // Two ticks of 60 go missing, at 225 each, and 18 wears off between them.
  wait(900ms)
  expect meter(tab, "How near she is to waking") == 43
  expect text_of(tab, ".gauge h2, .reason")
    == "Ida is restless | Troubled by the missing tick of the clock."

  wait(2700ms)
  expect text_of(tab, ".gauge h2, .reason")
    == "Ida is awake | Woken by the missing tick of the clock."
  expect tab.count(css(".eyes .open")) == 1 and tab.count(css(".bed.awake")) == 1
}

test "each awakening is counted, and announced with its own cause" {
  tab = begin_night()
  stop_the_clock(tab)
  tab.set_frame_rate(5)
  var announced = List<Text>()
  for count in 1..=3 {
    expect tab.attribute(css(".eyes"), "aria-label") == "{count - 1} of 3 awakenings"
    expect becomes_true(1m, () => tab.count(css(".eyes .open")) == count)
    announced.push(text_of(tab, ".reason"))
  }

  expect announced == sleep_through(played()).causes.map(cause => "Woken by {cause}.")
  expect announced[0] != announced[1]
}

test "hurrying gets there sooner, and the fan can't go past either end of its dial" {
  tab = begin_night()
  tab.click("Fan")
  tab.click("Hurry, and let the floor squeak")
  wait(600ms)
  expect tab.attribute(css("g.ghost"), "transform") == "translate(401.0 325.0)"
  expect tab.is_disabled("Softer") and tab.is_disabled("Stop")
  for _ in 0..5 { tab.click("Louder") }
  expect tab.is_disabled("Louder") and meter(tab, "Loudness") == 5
}

test "the dial's marker lags behind, at the loudness that she's used to" {
  set_time_limit(120s)
  tab = begin_night()
  tab.click("Fan")
  wait(1500ms)
  tab.click("Louder")

  // After one bar she expects 8 of its 10, on a dial that goes up to 50.
  wait(2400ms)
  expect tab.attribute(css(".accustomed"), "style") == "left: 16%;"
}

test "on a phone, the night opens with the house and its controls in view" {
  set_time_limit(120s)
  tab = open_tab("/")
  tab.resize(360, 700)
  tab.click("Put out the light")
  wait(1s)
  expect tab.bounding_box(css("h1")).y >= 0.0
  controls = tab.bounding_box(css(".tending"))
  expect controls.y + controls.height <= 700.0
  expect not tab.overflows_horizontally(css("html"))
}

test "something that's about to give way shows a burning fuse, until it's rescued" {
  set_time_limit(120s)
  tab = begin_night()
  tend(tab, 14)
  expect tab.count(css(".fuse")) == 1 and text_of(tab, ".flag").starts_with("about to")
  tab.click(css(".elsewhere button"))
  wait(6s)

  // By now 11 of the fuse's 32 steps are left.
  expect tab.attribute(css(".fuse"), "style") == "width: 34%;"
  tab.click(css(".main-move.primary"))
  expect tab.count(css(".flag")) == 0
  wait(4800ms)
  expect tab.count(css(".step.sudden, .step.missed")) == 0
}

test "the windows are shut at first, and stay as they're set through any night and the next" {
  tab = open_tab("/")
  expect not tab.is_checked("Open the windows") and tab.count(css(".casements")) == 0
  tab.click("Open the windows")
  tab.click(each("A still night", "First frost", "The gale"))
  expect tab.is_checked("Open the windows") and tab.count(css(".casements")) == 3

  for button in ["Put out the light", "Play this night again"] {
    tab.click(button)
    expect tab.count(css("[role=switch]")) == 0 and tab.count(css(".casements")) == 3
    neglect(tab)
    expect text_of(tab, ".verdict hgroup p").ends_with(", with the windows open")
    expect tab.count(css("[role=switch]")) == 0 and tab.count(css(".casements")) == 3
  }

  tab.click("Choose a night")
  expect tab.is_checked("Open the windows")
  tab.click("Open the windows")
  expect tab.count(css(".casements")) == 0
}
